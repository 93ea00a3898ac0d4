// Prints one cell of a pattern on a home printer's paper, with a heading above it.
import markup
import unicode
import vectors { vec2 }
import ./clipping
import ./lettering { Lettering }
import ./offsets { Table }
import ./pattern { Pattern }
import ./picture { Bounds, Pen, Place, Stroke, on_page }
import ./tiling { Cell }

// `width` and `height` are in the paper's own `unit`, so that they're exact.
pub table Paper | width: F64 | height: F64 | unit: Str | units_per_inch: F64 {
  letter        | 8.5        | 11.0        | "in"      | 1.0
  a4            | 210.0      | 297.0       | "mm"      | 25.4
}

// How far down the paper the heading and the drawing begin, in inches. The heading has up to six
// lines, and the drawing then ends just clear of letter paper's bottom margin.
const heading_top = 0.28
const drawing_top = 1.19

// This many letters are as wide as the drawing.
const heading_columns = 104

// One unit is one inch, and a point has the same coordinates as on the whole sheet.
pub fn svg(offsets: Table, cut: Pattern, cell: Cell, paper: Paper) -> Text {
  window = cell.bounds.grown(tiling.overlap)
  size = vec2(paper.width, paper.height).map(length => (length / paper.units_per_inch).round_to(6))
  top = window.high.y + drawing_top
  corner = on_page(vec2(window.low.x - (size.x - window.size().x) / 2.0, top))

  lines = cut.lines(offsets)
  guides = clipped(lines.guides.strokes, window)
  strokes = marks(cell) + guides + clipped([lines.outside, lines.edge], window)
  var words = List<Lettering>()
  for i, text in name_lines(offsets.boat) + particulars(cut, cell) {
    foot = top - heading_top - F64(i + 1) * lettering.line_height
    words.push(Lettering { text, pen: :outline, corner: vec2(window.low.x, foot) })
  }

  for guide in guides { words.push(lettering.label(guide, window, strokes, words)) }

  page: Html = """
    <svg xmlns="http://www.w3.org/2000/svg" width="{paper.width}{paper.unit}" height="{paper.height}{paper.unit}" viewBox="{corner.x} {corner.y} {size.x} {size.y}" font-family="monospace" font-size="{lettering.font_size}">
    <title>{offsets.title("mold at {cut.position}, page {cell.name()}")}</title>
    <rect x="{corner.x}" y="{corner.y}" width="{size.x}" height="{size.y}" fill="white"></rect>
    <g class="page" transform="translate(0 0)" fill="none" stroke-linejoin="round" stroke-linecap="round">
    {strokes.map(stroke => picture.stroke_svg(stroke, pattern.letter_height))}{words.map(line => line.svg())}</g>
    </svg>

    """
  page.xml()
}

fn clipped(strokes: [Stroke], window: Bounds) -> List<Stroke> {
  strokes.flat_map(stroke => clipping.within(stroke.points, window)
    .map(points => Stroke { ..stroke, points }))
}

// The cell's border, and a cross at each corner to line the pages up by.
fn marks(cell: Cell) -> List<Stroke> {
  border = cell.bounds.border()
  var strokes: List<Stroke> = [Stroke { name: "border", pen: :grid, points: border }]
  for corner in border[..4] {
    for arm in [vec2(0.2, 0.0), vec2(0.0, 0.2)] {
      strokes.push(Stroke { name: "cross", pen: :station, points: [corner - arm, corner + arm] })
    }
  }

  strokes
}

// A long name gets two lines, broken at a space if there's one near enough, and then it's cut
// short.
fn name_lines(boat: Str) -> List<Text> {
  if boat.is_empty() { return [] }
  if unicode.display_width(boat) <= heading_columns { return [boat] }

  most = unicode.truncate(boat, heading_columns, "").size
  end = if boat.bytes.first_items(most + 1).find_last(' ') is some(space) and space > most / 2 {
    space
  } else {
    most
  }

  [boat[..end], unicode.truncate(boat[end..].trim(), heading_columns)]
}

fn particulars(cut: Pattern, cell: Cell) -> List<Text> {
  [
    "Page {cell.name()} (row {cell.row}, column {cell.column}) of the mold at {cut.position}. Turn the half over for the left side.",
    cut.describe(),
    "Check that the box between the crosses is 7 by 9 inches. Then cut to the heavy line.",
    "Adjoining pages: {neighbors(cut.cells, cell)}.",
  ]
}

table Direction | words: Str     | down: Int | across: Int {
  above         | "above"        | -1        | 0
  left          | "to the left"  | 0         | -1
  right         | "to the right" | 0         | 1
  below         | "below"        | 1         | 0
}

fn neighbors(cells: [Cell], cell: Cell) -> Text {
  found = Direction.all.filter_map(way => {
    next = try cells.first_where(
      other => (other.row - cell.row, other.column - cell.column) == (way.down, way.across)
    )
    some("{next.name()} {way.words}")
  })

  if found.is_empty() { "none" } else { found.join(", ") }
}
