// A page's small lettering. A page has no room to spare, so this has a size that's known in
// advance: its letters are all one width, and the SVG holds each line to that, whatever the font.
import markup
import unicode
import vectors { vec2 }
import ./clipping
import ./picture { Bounds, Pen, Place, Stroke, on_page, thousandths }

// In inches.
pub const font_size = 0.12
pub const line_height = 0.145
const letter_width = 0.6 * font_size

// One line of text. `corner` is its lower left.
pub data Lettering { text: Text, pen: Pen, corner: Place }

fn size_of(text: Str) -> Place {
  vec2(letter_width * F64(unicode.display_width(text)), line_height)
}

fn Lettering.bounds(self) -> Bounds { Bounds { low: @corner, high: @corner + size_of(@text) } }

pub fn Lettering.svg(self) -> Html {
  start = on_page(@corner + vec2(0.0, 0.27 * font_size))  // Tails hang below the base line.
  """
    <text x="{start.x}" y="{start.y}" textLength="{thousandths(size_of(@text).x)}" lengthAdjust="spacingAndGlyphs" fill="{@pen.color}">{@text}</text>

    """
}

// The space left around a label. It's more than half the cutting line's width.
const gap = 0.03

// Labels a level or upright `line`, which is one of a page's `strokes`. The label goes as near it
// as there's room, clear of the cutting line and of what's `taken`, and where the fewest others
// pass.
pub fn label(line: Stroke, window: Bounds, strokes: [Stroke], taken: [Lettering]) -> Lettering {
  cutting = strokes.filter(stroke => stroke.pen is :outline)
  filled = taken.map(other => other.bounds())
  var away = gap + 0.01
  while away < window.size().y {
    free = places_beside(line, away).filter(place => {
      space = place.bounds().grown(gap)
      window.holds(space)
        and not filled.any(other => other.overlaps(space))
        and not cutting.any(stroke => clipping.meets(stroke.points, space))
    })

    if free.min_by(place => lines_near(place, strokes)) is some(best) { return best }
    away += line_height / 2.0
  }

  panic("a page has room to label a level at every sixteenth")
}

// Returns a place every quarter inch along each side of a line, at a distance `away` from it.
fn places_beside(line: Stroke, away: F64) -> List<Lettering> {
  (span, size) = (Bounds.around(line.points), size_of(line.name))
  is_level = span.size().x > span.size().y
  (along, across) = if is_level {
    (vec2(1.0, 0.0), vec2(0.0, 1.0))
  } else {
    (vec2(0.0, 1.0), vec2(1.0, 0.0))
  }

  var places = List<Lettering>()
  for shift in [away, -away - size.dot(across)] {
    var gone = 0.0
    while gone < span.size().dot(along) {
      corner = span.low + along.scale(gone) + across.scale(shift)
      places.push(Lettering { text: line.name, pen: line.pen, corner })
      gone += 0.25
    }
  }

  places
}

fn lines_near(place: Lettering, strokes: [Stroke]) -> Int {
  space = place.bounds().grown(line_height)
  strokes.count(stroke => clipping.meets(stroke.points, space))
}
