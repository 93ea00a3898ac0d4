// A page's small lettering. A page has no room to spare, so this has a size that's known in
// advance: its letters are all one width, and the SVG holds each line to that, whatever the font.
import markup
import unicode
import vectors { vec2 }
import ./picture { Pen, Place, on_page, thousandths }

// In inches.
pub const font_size = 0.12
pub const line_height = 0.145
const letter_width = 0.6 * font_size

// One line of text. `corner` is its lower left.
pub data Lettering { text: Text, pen: Pen, corner: Place }

fn size_of(text: Str) -> Place {
  vec2(letter_width * F64(unicode.display_width(text)), line_height)
}

pub fn Lettering.svg(self) -> Html {
  start = on_page(@corner + vec2(0.0, 0.27 * font_size))  // Tails hang below the base line.
  """
    <text x="{start.x}" y="{start.y}" textLength="{thousandths(size_of(@text).x)}" lengthAdjust="spacingAndGlyphs" fill="{@pen.color}">{@text}</text>

    """
}
