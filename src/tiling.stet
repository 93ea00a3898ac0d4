// Lays a grid over the right half of a mold, and finds the cells that need a page.
import vectors { vec2 }
import ./clipping
import ./mold { Mold }
import ./picture { Bounds, Place }

// In inches.
pub const cell_size: Place = vec2(7.0, 9.0)
pub const overlap = 0.25

const most_pages = 200

pub table Problem | message: Str {
  too_many_pages  | "it would take over 200 pages"
}

// Rows count down from 1, and columns rightward.
pub data Cell { row: Int, column: Int, bounds: Bounds }

pub fn Cell.name(self) -> Text { "r{@row}-c{@column}" }

// `corner` is the top left one.
data Grid { corner: Place }

fn Grid.cell(self, row: Int, column: Int) -> Cell {
  low = @corner + vec2(F64(column - 1), F64(-row)).times(cell_size)
  Cell { row, column, bounds: Bounds { low, high: low + cell_size } }
}

// Returns the cells that a rectangle reaches.
fn Grid.cells_under(self, bounds: Bounds) -> List<Cell> {
  (low, high) = ((bounds.low - @corner).over(cell_size), (bounds.high - @corner).over(cell_size))
  var cells = List<Cell>()
  for row in count_off(-high.y)..=count_off(-low.y) {
    for column in count_off(low.x)..=count_off(high.x) { cells.push(@cell(row, column)) }
  }

  cells
}

fn count_off(cells: F64) -> Int { cells.ceil().to_int() else panic("a mold's size is finite") }

// A mold's corner can overshoot by nearly this much, in inches.
const slop = 0.003

// Returns the cells that the half's outline passes through, row by row.
pub fn cells_for(mold: Mold) -> List<Cell> {
  claim if succeeds { result.size <= 200 }

  keel = vec2(0.0, mold.keel())
  outline = [keel] + mold.inside + [vec2(0.0, mold.top_corner().y), keel]
  grid = Grid { corner: vec2(-0.5, Bounds.around(outline).high.y + 0.5) }

  var nearby = Set<(Int, Int)>()
  for i in 1..outline.size {
    for cell in grid.cells_under(Bounds.around(outline[i - 1..i + 1]).grown(slop)) {
      nearby.add((cell.row, cell.column))
    }
  }

  cells = nearby.keys()
    .sorted()
    .map(((row, column)) => grid.cell(row, column))
    .filter(cell => passes_through(outline, cell.bounds))
  if cells.size > most_pages { fail Problem.too_many_pages }
  cells
}

// Touching a cell isn't enough. But a line that runs along a border needs a page on one side of it,
// and gets the one to its left or above it.
fn passes_through(outline: [Place], cell: Bounds) -> Bool {
  nudge = vec2(slop, -slop)
  nudged = Bounds { low: cell.low + nudge, high: cell.high + nudge }
  clipping.meets(outline, cell.grown(-slop))
    or clipping.within(outline, nudged).any(part => clipping.length(part) > overlap / 4.0)
}
