// Turns one column of the table into the shape of the hull at that station.
import vectors { Vec2, vec2, vec3 }
import ./batten { Batten, Point }
import ./offsets { Line, Row, Table }

// A place as it's seen from the end of the boat: x is the half-breadth and y is the height.
pub type Spot = Vec2<F64>

pub fn from_end(point: Point) -> Spot { vec2(point.y, point.z) }

// Returns how far along a segment its nearest point to a spot is, from 0 to 1. The segment has to
// have some length.
pub fn nearest_share(from: Spot, to: Spot, spot: Spot) -> F64 {
  side = to - from
  ((spot - from).dot(side) / side.length_squared()).clamp(0.0, 1.0)
}

// The straight line, seen from the end, along which an entry is measured from `origin`.
pub data Track { origin: Spot, direction: Spot }

pub fn Track.at(self, distance: F64) -> Spot { @origin + @direction.scale(distance) }

// How far a spot is to the left of the track.
pub fn Track.offset(self, spot: Spot) -> F64 { @direction.cross(spot - @origin) }

// An edge has no track, since the table gives both its height and its half-breadth.
pub fn track(line: Line) -> Track? {
  match line {
    :edge(_) => none
    :waterline(height) => Track { origin: vec2(0.0, height.in_inches()), direction: vec2(1.0, 0.0) }
    :buttock(half_breadth) => Track {
      origin: vec2(half_breadth.in_inches(), 0.0),
      direction: vec2(0.0, 1.0),
    }
    :diagonal(height, reach) => Track {
      origin: vec2(0.0, height.in_inches()),
      direction: vec2(reach.in_inches(), -height.in_inches()).normalize()
        else panic("a diagonal has a length"),
    }
  }
}

// The place where a line of the table crosses a station.
pub data Mark { line: Line, spot: Spot }

// Grows all the way around a section from the keel to the sheer, so it puts marks in order. Height
// alone wouldn't on a flat bottom, nor half-breadth on a side that leans inward.
fn progress(spot: Spot) -> F64 { spot.x + spot.y }

fn edge_mark(offsets: Table, edge: Line, station: Size) -> Mark {
  half_breadth = offsets.inches(:half_breadths, edge, station)
  height = offsets.inches(:heights, edge, station)
  (some(x), some(y)) = (half_breadth, height) else panic("an edge is measured at every station")
  Mark { line: edge, spot: vec2(x, y) }
}

// Returns the edges in order, from the keel to the sheer.
pub fn edges(offsets: Table) -> List<Line> {
  lines =
    offsets.rows.filter(row => row.block is :heights and row.line is :edge(_)).map(row => row.line)
  lines.sorted_by(edge => {
    var total = 0.0
    for station in 0..offsets.stations.size {
      total += progress(edge_mark(offsets, edge, station).spot)
    }

    total
  })
}

fn tracked_mark(row: Row, station: Size) -> Mark? {
  if row.block is :ends { return none }
  entry = try row.cells[station]
  Mark { line: row.line, spot: (try track(row.line)).at(entry.in_inches()) }
}

// Returns a station's marks in order, in a list for each panel. A panel runs from one edge to the
// next, and includes both.
pub fn panels(offsets: Table, edge_lines: [Line], station: Size) -> List<List<Mark>> {
  corners = edge_lines.map(edge => edge_mark(offsets, edge, station))
  var found = List.filled_by(corners.size - 1, panel => copy corners[panel..panel + 1])
  marks = offsets.rows.filter_map(row => tracked_mark(row, station))
  for mark in marks.sorted_by(each_mark => progress(each_mark.spot)) {
    panel =
      corners[1..corners.size - 1].count(corner => progress(corner.spot) < progress(mark.spot))
    found[panel].push(mark)
  }

  for panel, edit marks_in_panel in found { marks_in_panel.push(corners[panel + 1]) }
  found
}

// Two marks between which a section turns back on itself. One of them may be beyond the keel or the
// sheer, or the side may lean in further than `progress` can follow.
pub data Tangle { station: Text, from: Text, to: Text }

fn Tangle.new(offsets: Table, station: Size, from: Line, to: Line) -> Tangle {
  Tangle {
    station: offsets.stations[station].name,
    from: offsets.label(from),
    to: offsets.label(to),
  }
}

pub Tangle is Shown {
  fn text(self) -> Text {
    "the section at station {@station} doubles back between {@from} and {@to}"
  }
}

// How far rounding can put a mark beyond an edge that it really meets, in inches.
const slack = 0.125

// Returns the marks that each panel's batten is sprung through. One that's just beyond the keel or
// the sheer is left to that edge, or the batten would hook back at its end.
fn pinned_panels(offsets: Table, edge_lines: [Line], station: Size) -> List<List<Mark>> {
  keel = edge_mark(offsets, edge_lines[0], station).spot
  sheer = edge_mark(offsets, edge_lines[edge_lines.size - 1], station).spot
  panels(offsets, edge_lines, station).map(panel => panel.filter(mark => {
    is_between = progress(keel) <= progress(mark.spot) <= progress(sheer) and mark.spot.y <= sheer.y
    gap = min((mark.spot - keel).length(), (mark.spot - sheer).length())
    mark.line is :edge(_) or is_between or gap > slack
  }))
}

// Finds the first section that doesn't run onward from the keel, up to a sheer that's its top.
pub fn first_tangle(offsets: Table, edge_lines: [Line]) -> Tangle? {
  for station in 0..offsets.stations.size {
    marks = pinned_panels(offsets, edge_lines, station).flat_map(panel => panel)
    sheer = marks[marks.size - 1]
    for i, from in marks[..marks.size - 1] {
      if progress(marks[i + 1].spot) < progress(from.spot) {
        return Tangle(offsets, station, from.line, marks[i + 1].line)
      }

      if from.spot.y > sheer.spot.y { return Tangle(offsets, station, from.line, sheer.line) }
    }

    if first_hook(marks) is some((from, to)) { return Tangle(offsets, station, from, to) }
  }

  none
}

// Above a shoulder that leans in too far, `progress` puts a mark before one that's really below it.
// This finds such a pair, if a waterline shows it.
fn first_hook(marks: [Mark]) -> (Line, Line)? {
  levels = marks.filter(mark => mark.line is :waterline(_))
  for i in 1..levels.size {
    if levels[i].spot.y < levels[i - 1].spot.y { return (levels[i - 1].line, levels[i].line) }
  }

  // The other mark may be a chine's or a diagonal's. A bottom can run downhill too, as at a spray
  // rail, but then the section goes on outward.
  for i in 1..marks.size {
    (from, to) = (marks[i - 1], marks[i])
    if (from.line is :waterline(_) or to.line is :waterline(_))
        and from.spot.y - to.spot.y > slack
        and marks[i + 1..].any(later => later.spot.x < to.spot.x - slack) {
      return (from.line, to.line)
    }
  }

  none
}

// Returns the point where each line that's measured at a station crosses it. At a raked stem or
// transom, those that `ends` doesn't give go on a batten through the ones that it does.
pub fn places(offsets: Table, edge_lines: [Line], station: Size) -> Map<Line, Point> {
  marks = panels(offsets, edge_lines, station).flat_map(panel => panel)
  rake = rake_of(offsets, edge_lines, marks, station)
  Map.of(marks, mark => {
    position = offsets.inches(:ends, mark.line, station) else position_at_height(rake, mark.spot.y)
    (mark.line, vec3(position, mark.spot.x, mark.spot.y))
  })
}

fn position_at_height(rake: Batten, height: F64) -> F64 {
  top = rake.part_way(1.0)
  if height >= top.z { return top.x }

  var low = 0.0, high = 1.0
  for _ in 0..48 {
    middle = (low + high) / 2.0
    if rake.part_way(middle).z < height { low = middle } else { high = middle }
  }

  rake.part_way(low).x
}

// Returns the profile of a stem or a transom, from the bottom up. The sheer and the lowest edge end
// at the station's own position unless the table says otherwise, so any other station is upright.
fn rake_of(offsets: Table, edge_lines: [Line], marks: [Mark], station: Size) -> Batten {
  usual = offsets.stations[station].position.in_inches()
  points = marks.filter_map(mark => {
    is_outermost = mark.line == edge_lines[0] or mark.line == edge_lines[edge_lines.size - 1]
    given = offsets.inches(:ends, mark.line, station)
    if given is none and not is_outermost { return none }
    vec3(given else usual, 0.0, mark.spot.y)
  })

  batten.spring_through(points.sorted_by(point => point.z))
}

// Returns a batten for each panel of a station.
pub fn battens(offsets: Table, edge_lines: [Line], station: Size) -> List<Batten> {
  points = places(offsets, edge_lines, station)
  pinned_panels(offsets, edge_lines, station).map(
    panel => spring_panel(
      panel,
      panel.map(mark => points.get(mark.line) else panic("a mark has a place")),
    )
  )
}

// `points` has the place of each mark.
fn spring_panel(marks: [Mark], points: [Point]) -> Batten {
  var curve = batten.spring_through(points)

  // Pressing it to one mark can move it off the next, but each is pressed only once.
  loop {
    var has_moved = false
    for i, mark in marks {
      direction = (track(mark.line) else continue).direction
      if curve.press_to(points[i], vec3(0.0, -direction.y, direction.x)) { has_moved = true }
    }

    if not has_moved { return curve }
  }
}
