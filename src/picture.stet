// Lines and lettering on a sheet, written as SVG. One unit of the SVG is one inch of the boat, so
// that any length can be taken from the file, whatever scale it prints at.
import markup
import vectors { Vec2, vec2 }

// In inches of the boat, with y upward.
pub type Place = Vec2<F64>

pub fn mirrored(place: Place) -> Place { vec2(-place.x, place.y) }

// `weight` is a line's width, as a fraction of the lettering's height.
pub table Pen | color: Str | weight: F64 {
  outline     | "#1d1d1b"  | 0.15
  station     | "#57534b"  | 0.08
  waterline   | "#1668b0"  | 0.08
  buttock     | "#2a8245"  | 0.08
  diagonal    | "#b06a12"  | 0.08
  suspect     | "#d0202a"  | 0.12
  grid        | "#8a6fa8"  | 0.04
}

// A guide is the faint straight line that a curve becomes when it's seen edge-on.
pub data Stroke { name: Text, pen: Pen, points: List<Place>, is_guide: Bool = false }

// Where lettering goes beside its place. The shifts are in letter heights.
pub table Side | anchor: Str | shift_x: F64 | shift_y: F64 {
  above        | "middle"    | 0.0          | 0.5
  below        | "middle"    | 0.0          | -1.3
  left         | "end"       | -0.5         | -0.35
  right        | "start"     | 0.5          | -0.35
}

pub data Label { text: Text, pen: Pen, place: Place, side: Side }

pub data Picture { name: Text, strokes: List<Stroke> = [], labels: List<Label> = [] }

// Draws a straight line, and letters it at its start.
pub fn Picture.add_guide(edit self, label: Label, to: Place) {
  @strokes.push(Stroke {
    name: label.text,
    pen: label.pen,
    points: [label.place, to],
    is_guide: true,
  })

  @labels.push(label)
}

pub data Bounds { low: Place, high: Place }

pub fn Bounds.around(places: [Place]) -> Bounds {
  require places.size > 0

  var bounds = Bounds { low: places[0], high: places[0] }
  for place in places {
    bounds = Bounds { low: bounds.low.min(place), high: bounds.high.max(place) }
  }

  bounds
}

pub fn Bounds.size(self) -> Place { @high - @low }

pub fn Bounds.grown(self, margin: F64) -> Bounds {
  Bounds { low: @low - vec2(margin, margin), high: @high + vec2(margin, margin) }
}

pub fn Bounds.holds(self, other: Bounds) -> Bool {
  @low.x <= other.low.x
    and other.high.x <= @high.x
    and @low.y <= other.low.y
    and other.high.y <= @high.y
}

pub fn Bounds.overlaps(self, other: Bounds) -> Bool {
  @low.x < other.high.x
    and other.low.x < @high.x
    and @low.y < other.high.y
    and other.low.y < @high.y
}

pub fn Bounds.border(self) -> List<Place> {
  [@low, vec2(@high.x, @low.y), @high, vec2(@low.x, @high.y), @low]
}

pub fn Picture.bounds(self) -> Bounds { Bounds.around(@strokes.flat_map(stroke => stroke.points)) }

// A picture, and how far it's moved to its place on the sheet.
pub data Inset { picture: Picture, shift: Place = vec2(0.0, 0.0) }

// `scale` is 12 for a drawing that's a twelfth of full size. `letter_height` is in inches of paper.
pub data Sheet { title: Text, caption: Text, scale: Int, letter_height: F64, insets: List<Inset> }

pub fn extent(insets: [Inset]) -> Bounds {
  Bounds.around(insets.flat_map(inset => {
    bounds = inset.picture.bounds()
    corners: List<Place> = [bounds.low + inset.shift, bounds.high + inset.shift]
    corners
  }))
}

// A thousandth of an inch is far finer than any pencil line. Adding zero turns -0 into 0.
pub fn thousandths(inches: F64) -> F64 { inches.round_to(3) + 0.0 }

// SVG's y runs downward.
pub fn on_page(place: Place) -> Place { vec2(thousandths(place.x), thousandths(-place.y)) }

pub fn stroke_svg(stroke: Stroke, letter: F64) -> Html {
  var places = stroke.points.map(on_page)
  places.dedup()
  points = places.map(place => "{place.x},{place.y}").join(" ")
  width = thousandths(letter * if stroke.is_guide { 0.05 } else { stroke.pen.weight })
  (class, opacity) = if stroke.is_guide { ("guide", 0.45) } else { ("curve", 1.0) }
  """
    <polyline class="{class}" stroke="{stroke.pen.color}" stroke-width="{width}" opacity="{opacity}" points="{points}"><title>{stroke.name}</title></polyline>

    """
}

fn label_svg(label: Label, letter: F64) -> Html {
  place = on_page(label.place + vec2(label.side.shift_x, label.side.shift_y).scale(letter))
  """
    <text x="{place.x}" y="{place.y}" text-anchor="{label.side.anchor}" fill="{label.pen.color}">{label.text}</text>

    """
}

fn inset_svg(inset: Inset, letter: F64) -> Html {
  shift = on_page(inset.shift)
  strokes = inset.picture.strokes.map(stroke => stroke_svg(stroke, letter))
  labels = inset.picture.labels.map(label => label_svg(label, letter))
  """
    <g class="{inset.picture.name}" transform="translate({shift.x} {shift.y})" fill="none" stroke-linejoin="round" stroke-linecap="round">
    {strokes}{labels}</g>

    """
}

pub fn Sheet.svg(self) -> Text {
  letter = thousandths(@letter_height * F64(@scale))
  drawn = extent(@insets)
  heading = on_page(vec2(drawn.low.x, drawn.high.y + 5.5 * letter))
  heading_width = letter * 0.56 * max(1.7 * F64(@title.char_count()), F64(@caption.char_count()))

  // The margins leave room for labels. The paper is a whole number of inches each way.
  corner = on_page(vec2(drawn.low.x - 7.0 * letter, drawn.high.y + 9.0 * letter))
  paper_width = ((max(drawn.size().x, heading_width) + 14.0 * letter) / F64(@scale)).ceil()
  paper_height = ((drawn.size().y + 13.0 * letter) / F64(@scale)).ceil()
  (width, height) = (paper_width * F64(@scale), paper_height * F64(@scale))

  insets = @insets.map(inset => inset_svg(inset, letter))
  page: Html = """
    <svg xmlns="http://www.w3.org/2000/svg" width="{paper_width}in" height="{paper_height}in" viewBox="{corner.x} {corner.y} {width} {height}" font-family="Georgia, serif" font-size="{letter}">
    <title>{@title}</title>
    <rect x="{corner.x}" y="{corner.y}" width="{width}" height="{height}" fill="white"></rect>
    <text x="{heading.x}" y="{heading.y}" font-size="{thousandths(1.7 * letter)}">{@title}</text>
    <text x="{heading.x}" y="{thousandths(heading.y + 1.8 * letter)}" fill="#57534b">{@caption}</text>
    {insets}</svg>

    """
  page.xml()
}
