import ./designs { Design, Form }
import ./hull { Hull }
import ./prisms { prism }
import ./reading

fn names(mold: Mold) -> Text { cells_for(mold).map(cell => cell.name()).join(" ") }

// The half of a mold that's a rectangle, inside half an inch of planking.
fn box(width: F64, height: F64) -> Mold {
  Mold(prism([(0.0, 0.0), (width + 0.5, 0.0), (width + 0.5, height + 0.5)]), 48.0, 0.5)
}

test "the grid begins half an inch left of the centerline, and half an inch above the top" {
  [cell] = cells_for(box(6.0, 8.0)) else panic("it fits in one")
  expect (cell.bounds.low - vec2(-0.5, 0.0)).length() < 1e-6
  expect (cell.bounds.high - vec2(6.5, 9.0)).length() < 1e-6
}

test "a cell that's all wood gets no page, and an edge along a border gets just one" {
  expect names(box(each(13.625, 20.5), each(17.625, 26.5)))
    == "r1-c1 r1-c2 r1-c3 r2-c1 r2-c3 r3-c1 r3-c2 r3-c3"
}

test "an edge that goes right through a corner doesn't pass through the cells beside it" {
  expect names(Mold(prism([(0.0, 0.0), (13.0, 17.0)]), 48.0, 0.0)) == "r1-c1 r1-c2 r2-c1"
  expect names(Mold(prism([(0.0, 0.0), (13.125, 17.0)]), 48.0, 0.0)) == "r1-c1 r1-c2 r2-c1 r2-c2"
}

test "a mold may take 200 pages, but no more" {
  expect cells_for(box(6.0, 1799.5)).size == 200
  expect cells_for(box(6.0, 1799.625)) fails Problem.too_many_pages
  expect cells_for(box(11_999.0, 11_999.0)) fails Problem.too_many_pages

  // Only the pages count, and not the 2,401 cells inside them.
  expect cells_for(box(355.0, 455.0)).size == 200
}

test "any design's cells are the ones that a walk around its outline visits" (
  seed: Int,
  form: Form,
  place: u8,
) {
  set_time_limit(120s)
  design = Design(seed, form)
  mold = Mold(
    Hull(reading.read(design.offsets())),
    design.length * (0.03 + 0.94 * F64(place) / 255.0),
    0.375,
  )
  (bottom, top) = (mold.inside[0].y, mold.inside[mold.inside.size - 1].y)
  walk = mold.inside + [vec2(0.0, top), vec2(0.0, bottom), mold.inside[0]]

  // Its steps are 0.02 inch at most, so it can't tell about a cell that it only grazes.
  var entered = Set<Text>(), grazed = Set<Text>()
  for i in 1..walk.size {
    steps = ((walk[i] - walk[i - 1]).length() * 50.0 + 1.0).to_int() else panic("it's finite")
    for step in 0..steps {
      spot = walk[i - 1].mix(walk[i], F64(step) / F64(steps))
      rows = [-0.02, 0.02].map(more => ((top + 0.5 - spot.y + more) / 9.0).ceil())
      columns = [-0.02, 0.02].map(more => ((spot.x + 0.5 + more) / 7.0).ceil())
      if rows[0] == rows[1] and columns[0] == columns[1] { entered.add("r{rows[0]}-c{columns[0]}") }
      for row in rows { grazed.extend(columns.map(column => "r{row}-c{column}")) }
    }
  }

  cells = cells_for(mold)
  found = Set.of(cells.map(cell => cell.name()))
  expect found.has_all(entered) and grazed.has_all(found) and found.size == cells.size
  expect cells.map(cell => (cell.row, cell.column)).is_sorted()
}
