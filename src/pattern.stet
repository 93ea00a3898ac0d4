// Draws a mold at full size, to be printed and pricked through onto the wood.
import vectors { vec2 }
import ./clipping
import ./finish { Finish }
import ./hull { Hull }
import ./measure { Measure }
import ./mold { Mold }
import ./offsets { Table }
import ./picture { Bounds, Inset, Label, Picture, Place, Sheet, Stroke, mirrored }
import ./tiling { Cell }

pub const letter_height = 0.3

// The mold has had its `finish` already. It has `cells` only if it's to be printed on pages.
pub data Pattern {
  position: Measure,
  plank: Measure,
  finish: Finish,
  mold: Mold,
  cells: List<Cell>,
}

pub fn Pattern.new(
  hull: Hull,
  position: Measure,
  plank: Measure,
  finish: Finish,
  is_paged: Bool,
) -> Pattern {
  mold = finish.apply(Mold(hull, position.in_inches(), plank.in_inches()))
  cells = if is_paged { tiling.cells_for(mold) } else { List<Cell>() }
  Pattern { position, plank, finish, mold, cells }
}

// What the whole sheet and the pages both show. The `guides` are the centerline and the levels, and
// they run right across `bounds`.
pub data Lines { guides: Picture, outside: Stroke, edge: Stroke, bounds: Bounds }

pub fn Pattern.lines(self, offsets: Table) -> Lines {
  (outside, edge) = (both_sides(@mold.outside), both_sides(@mold.inside))
  heights = levels_for(offsets, Bounds.around(outside))
  var covered = outside + heights.map(level => vec2(0.0, level.in_inches()))
  if @finish.strongback is not none { covered.push(@mold.top_corner()) }
  for cell in @cells { covered.extend(cell.bounds.border()) }
  bounds = Bounds.around(covered)

  var guides = Picture { name: "mold" }
  add_guides(edit guides, heights, bounds)
  if @finish.strongback is not none { add_top_levels(edit guides, @mold, bounds) }
  Lines {
    guides,
    outside: Stroke { name: "outside of planking", pen: :station, points: outside, is_guide: true },
    edge: Stroke { name: "mold", pen: :outline, points: edge + [edge[0]] },
    bounds,
  }
}

pub fn Pattern.sheet(self, offsets: Table) -> Sheet {
  lines = @lines(offsets)
  var drawing = lines.guides
  add_ruler(edit drawing, lines.bounds.low - vec2(0.0, ruler_height + 1.5))
  drawing.strokes.append([lines.outside, lines.edge])
  add_key(edit drawing, @cells)

  station =
    offsets.stations.first_where(listed => listed.position.sixteenths() == @position.sixteenths())
  aside = if station is some(found) { " (station {found.name})" } else { "" }
  Sheet {
    title: offsets.title("mold at {@position}{aside}"),
    caption: "{@describe()} Cut to the heavy line. The faint one is the outside of the hull.",
    scale: 1,
    letter_height,
    insets: [Inset { picture: drawing }],
  }
}

pub fn Pattern.describe(self) -> Text {
  var words = "Full size, less {@plank} of planking."
  if @finish.notch is some(notch) { words += " Notch {notch.width} wide, {notch.depth} deep." }
  if @finish.strongback is some(height) { words += " Strongback at {height}." }
  words
}

// Runs from one sheer down to the keel, and up to the other.
fn both_sides(side: [Place]) -> List<Place> { side.reversed().map(mirrored) + side }

// The heights of the level lines, which are the same on every mold so that they can be lined up.
// They're the table's waterlines, or every six inches up to `top` if it has none.
fn levels(offsets: Table, top: F64) -> List<Measure> {
  var heights = List<Measure>()
  for row in offsets.rows {
    if row.line is :waterline(height) { heights.push_unique(height) }
  }

  if heights.is_empty() {
    while measure.from_eighths(48 * heights.size) is some(next) and next.in_inches() <= top {
      heights.push(next)
    }
  }

  heights
}

// The levels that cross a section, or else the nearest one, since a mold can't be set up without.
fn levels_for(offsets: Table, section: Bounds) -> List<Measure> {
  all = levels(offsets, max(section.high.y, 0.0))  // A batten can dip below the base line.
  crossing = all.filter(level => section.low.y <= level.in_inches() <= section.high.y)
  if not crossing.is_empty() { return crossing }

  middle = section.low.mix(section.high, 0.5).y
  [all.min_by(level => (level.in_inches() - middle).abs()) else panic("there's always a level")]
}

// Adds the lines that a mold is set up by.
fn add_guides(edit drawing: Picture, heights: [Measure], bounds: Bounds) {
  drawing.add_guide(
    Label { text: "CL", pen: :station, place: vec2(0.0, bounds.low.y - 0.5), side: :below },
    vec2(0.0, bounds.high.y + 0.5),
  )

  for level in heights {
    place = vec2(bounds.high.x + 0.5, level.in_inches())
    drawing.add_guide(
      Label { text: "WL {level}", pen: :waterline, place, side: :right },
      vec2(bounds.low.x - 0.5, place.y),
    )
  }
}

// Adds the sheer's level and the strongback's. They may be level with a waterline or each other, so
// they're lettered at the left, and at least a line apart.
fn add_top_levels(edit drawing: Picture, mold: Mold, bounds: Bounds) {
  (left, right) = (bounds.low.x - 0.5, bounds.high.x + 0.5)
  (sheer, top) = (mold.sheer(), mold.top_corner().y)
  for (name, height, label_height) in [
    ("sheer", sheer, sheer),
    ("strongback", top, max(top, sheer + 1.25 * letter_height)),
  ] {
    drawing.strokes.push(Stroke {
      name,
      pen: :station,
      points: [vec2(left, height), vec2(right, height)],
      is_guide: true,
    })

    drawing.labels.push(Label {
      text: name,
      pen: :station,
      place: vec2(left, label_height),
      side: :left,
    })
  }
}

// Outlines each page's cell, and numbers it near its middle, where the fewest lines are in the way.
fn add_key(edit drawing: Picture, cells: [Cell]) {
  for cell in cells {
    middle = cell.bounds.low.mix(cell.bounds.high, 0.5)
    steps: List<F64> = [0.0, 1.75, -1.75]
    places = steps.flat_map(across => steps.map(up => middle + vec2(across, up)))
    place = places.min_by(foot => {
      space = Bounds { low: foot - vec2(0.8, 0.0), high: foot + vec2(0.8, 0.5) }
      drawing.strokes.count(stroke => clipping.meets(stroke.points, space))
    }) else panic("there are nine places")

    drawing.labels.push(Label { text: cell.name(), pen: :grid, place, side: :above })
    drawing.strokes.push(Stroke {
      name: cell.name(),
      pen: :grid,
      points: cell.bounds.border(),
      is_guide: true,
    })
  }
}

const ruler_length = 12
const ruler_height = 2.0

// Adds a box to measure, since printers like to shrink a page to fit.
fn add_ruler(edit drawing: Picture, corner: Place) {
  size = vec2(F64(ruler_length), ruler_height)
  box = [vec2(0.0, 0.0), vec2(size.x, 0.0), size, vec2(0.0, size.y), vec2(0.0, 0.0)]
  drawing.strokes.push(Stroke {
    name: "ruler",
    pen: :station,
    points: box.map(place => corner + place),
  })

  for inch in 1..ruler_length {
    foot = corner + vec2(F64(inch), 0.0)
    drawing.add_guide(
      Label { text: "{inch}", pen: :station, place: foot + vec2(0.0, 0.4), side: :above },
      foot,
    )
  }

  drawing.labels.push(Label {
    text: "Before you cut, check that this box is {size.x} inches by {size.y}.",
    pen: :station,
    place: corner + vec2(size.x / 2.0, size.y - 0.2),
    side: :below,
  })
}
