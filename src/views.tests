// These measure the finished SVG files against each other, as a builder would with dividers.
import vectors { vec3 }
import ./designs { Design, Form, distance }
import ./editing { with_entries, with_entry }
import ./fairness { Suspect }
import ./offsets { Address }
import ./reading
import ./samples
import ./svg_reader

const tolerance = 1.0 / 32.0

data Drawn {
  side: List<svg_reader.Curve>,
  top: List<svg_reader.Curve>,
  end: List<svg_reader.Curve>,
}

fn drawn(offsets: Table) -> Drawn {
  made = sheets(offsets, Hull(offsets))

  // The end view's left half is folded onto its right.
  end = svg_reader.curves(made.end.svg()).map(curve => svg_reader.Curve {
    name: curve.name,
    points: curve.points.map(point => vec3(point.x.abs(), point.y, 0.0)),
  })

  Drawn { side: svg_reader.curves(made.side.svg()), top: svg_reader.curves(made.top.svg()), end }
}

fn passes_through(
  view: [svg_reader.Curve],
  name: Str,
  x: F64,
  y: F64,
  within: F64 = tolerance,
) -> Bool {
  view.any(curve => curve.name == name and distance(vec3(x, y, 0.0), curve.points) <= within)
}

// The places where the named curve goes from one side of a straight line to the other. One that
// only grazes the line, within the file's rounding, doesn't count.
fn crossings(view: [svg_reader.Curve], name: Str, level: fn(Point) -> F64) -> List<Point> {
  var found = List<Point>()
  for curve in view.filter(each_curve => each_curve.name == name) {
    var side = 0.0, passed: Point? = none
    for i, point in curve.points {
      here = level(point)
      if i > 0 and (level(curve.points[i - 1]) > 0.0) != (here > 0.0) {
        before = level(curve.points[i - 1])
        passed = curve.points[i - 1].mix(point, before / (before - here))
      }

      if here.abs() < 0.002 { continue }
      if here * side < 0.0 and passed is some(place) { found.push(place) }
      side = here
    }
  }

  found
}

// Checks each point that two views share, and returns how many there were.
fn check_agreement(drawing: Drawn, offsets: Table) -> Int {
  Drawn { side, top, end } = drawing
  var count = 0
  for row in offsets.rows.filter(each_row => each_row.block is not :ends) {
    name = "{row.line}"
    for station in offsets.stations[1..offsets.stations.size - 1] {
      x = station.position.in_inches()
      in_side = crossings(side, name, p => p.x - x).map(p => p.y)
      in_top = crossings(top, name, p => p.x - x).map(p => p.y)
      places: List<Place> = match row.line {
        :edge(_) => [vec2(in_top[0], in_side[0])]
        :waterline(height) => in_top.map(y => vec2(y, height.in_inches()))
        :buttock(out) => in_side.map(z => vec2(out.in_inches(), z))
        :diagonal(height, reach) => {
          angle = height.in_inches().atan2(reach.in_inches())
          in_top.map(below => vec2(-below * angle.cos(), height.in_inches() + below * angle.sin()))
        }
      }

      for place in places {
        expect passes_through(end, "station {station.name}", place.x, place.y)
      }

      count += places.size
    }

    // Between stations, a buttock crosses a waterline at the same place in the side and top views.
    :buttock(out) = row.line else continue
    for other in offsets.rows.filter(each_row => each_row.block is :half_breadths) {
      :waterline(height) = other.line else continue
      for place in crossings(side, name, p => p.y - height.in_inches()) {
        expect passes_through(top, "{other.line}", place.x, out.in_inches())
        count += 1
      }

      for place in crossings(top, "{other.line}", p => p.y - out.in_inches()) {
        expect passes_through(side, name, place.x, height.in_inches())
      }
    }
  }

  count
}

// How far along the boat the side view has a station at some height. At a stem or a transom, that's
// read off its profile.
fn positions_at(side: [svg_reader.Curve], offsets: Table, station: Size, height: F64) -> List<F64> {
  if 0 < station < offsets.stations.size - 1 {
    return [offsets.stations[station].position.in_inches()]
  }

  profile = named(side, "station {offsets.stations[station].name}")
  level = profile.points.min_by(point => (point.y - height).abs()) else panic("it has points")
  [level.x] + crossings([profile], profile.name, point => point.y - height).map(point => point.x)
}

fn named(view: [svg_reader.Curve], name: Str) -> svg_reader.Curve {
  view.first_where(curve => curve.name == name) else panic("{name} isn't drawn")
}

// Checks that the views have one shape for the stem or the transom, and that the edges end on it.
fn check_outline(drawing: Drawn, offsets: Table, station: Size) {
  Drawn { side, top, end } = drawing
  name = "station {offsets.stations[station].name}"
  for point in named(end, name).points {
    expect positions_at(side, offsets, station, point.y)
      .any(x => passes_through(side, name, x, point.y) and passes_through(top, name, x, point.x))
  }

  for row in offsets.rows.filter(
    each_row => each_row.block is :heights and each_row.line is :edge(_)
  ) {
    [in_side, in_top] = [side, top].map(view => {
      points = named(view, "{row.line}").points
      points[if station == 0 { 0 } else { points.size - 1 }]
    }) else panic("there are two")

    expect (in_side.x - in_top.x).abs() <= tolerance
    expect passes_through(side, name, in_side.x, in_side.y)
    expect passes_through(top, name, in_top.x, in_top.y)
    expect passes_through(end, name, in_top.y, in_side.y)
    expect passes_through(end, "{row.line}", in_top.y, in_side.y)
  }
}

// Checks that wherever a section meets a waterline, a buttock or a diagonal in the end view, that
// line's own curve is there too.
fn check_section(drawing: Drawn, offsets: Table, station: Size) {
  Drawn { side, top, end } = drawing
  var section = named(end, "station {offsets.stations[station].name}")

  // It's closed across the top.
  if offsets.is_end(station) { section.points.truncate(section.points.size - 1) }

  for row in offsets.rows.filter(each_row => each_row.block is not :ends) {
    places = crossings([section], section.name, p => match row.line {
      :edge(_) => 1.0
      :waterline(height) => p.y - height.in_inches()
      :buttock(out) => p.x - out.in_inches()
      :diagonal(height, reach) => p.y - height.in_inches() * (1.0 - p.x / reach.in_inches())
    })

    for place in places {
      value = match row.line {
        :waterline(_) => place.x
        :diagonal(height, _) => -place.x.hypot(place.y - height.in_inches())
        :edge(_) | :buttock(_) => place.y
      }

      view = if row.block is :heights { side } else { top }
      expect positions_at(side, offsets, station, place.y)
        .any(x => passes_through(view, "{row.line}", x, value))
    }
  }
}

// Checks that the side or the top view goes through each entry, at the position that `ends` gives.
fn check_entries(drawing: Drawn, offsets: Table) {
  Drawn { side, top, .. } = drawing
  for row in offsets.rows.filter(each_row => each_row.block is not :ends) {
    ends = offsets.rows.first_where(other => other.block is :ends and other.line == row.line)
    for station, cell in row.cells {
      value = (cell else continue).measure.in_inches()
      positions: List<F64> = match (ends?.cells[station], row.line) {
        (some(given), _) => [given.measure.in_inches()]
        (none, :waterline(height)) => positions_at(side, offsets, station, height.in_inches())
        (none, :diagonal(height, reach)) => {
          drop = value * height.in_inches().atan2(reach.in_inches()).sin()
          positions_at(side, offsets, station, height.in_inches() - drop)
        }
        (none, :buttock(_)) => positions_at(side, offsets, station, value)
        (none, :edge(_)) => [offsets.stations[station].position.in_inches()]
      }

      (view, y) = match row.block {
        :heights => (side, value)
        :diagonals => (top, -value)
        :half_breadths | :ends => (top, value)
      }

      expect positions.any(x => passes_through(view, "{row.line}", x, y, 0.125))
    }
  }
}

// Measures the views against each other and against the table. Returns how many points of the side
// and top views were found in another.
fn check_views(text: Str) -> Int {
  offsets = reading.read(text)
  drawing = drawn(offsets)
  check_entries(drawing, offsets)
  for station in 0..offsets.stations.size { check_section(drawing, offsets, station) }
  for station in [0, offsets.stations.size - 1] { check_outline(drawing, offsets, station) }
  check_agreement(drawing, offsets)
}

test "the examples' views agree and go through their entries, misprints and all" {
  expect check_views(each(samples.heron(), samples.fair_heron())) > 100
  expect check_views(samples.skiff()) == 30
}

test "any design's views agree and go through their entries" (seed: Int) {
  set_time_limit(120s)
  design = Design(seed, each(Form.all))
  expect check_views(design.offsets()) > if design.has_slices { 80 } else { 13 }
}

test "the views agree and go through their entries where columns are close" {
  set_time_limit(120s)
  design = Design(each(0..3), each(Form.round, :vee))
  beside = design.stations()[3]
  text = each(design.offsets([beside + 0.25]), design.with_feet_at(0.25).offsets())
  expect check_views(text) > 13
}

// In each of these, a waterline or a buttock meets a panel at a glancing angle, close to another
// mark.
test "a line that grazes the hull still goes through its entry" {
  (seed, form) = each(
    (16, Form.round),
    (4, :vee),
    (705, :vee),
    (284, :flat),
    (1129, :double_chine),
    (1604, :double_chine),
    (3779, :flat),
    (4006, :flat),
  )
  expect check_views(Design(seed, form).offsets()) > 80
}

// Checks that a view prints whole, and that a rule laid on it gives the scale in the caption.
fn check_scale(svg: Str, view: svg_reader.View) {
  paper = svg_reader.paper(svg)
  foot = paper.place(view, vec3(12.0, 12.0, 0.0)) - paper.place(view, vec3(0.0, 0.0, 0.0))
  expect (foot.scale(svg_reader.stated_scale(svg)) - vec2(12.0, 12.0)).length() < 1e-6
  expect paper.holds(view)
}

// A view's guides are the stations and the slices that it sees edge-on, so each has to be where the
// table puts that line.
fn check_guides(
  offsets: Table,
  side: [svg_reader.Curve],
  top: [svg_reader.Curve],
  end: [svg_reader.Curve],
) {
  expect lies_on(side, "base line", p => p.y) and lies_on(end, "base line", p => p.y)
  expect lies_on(top, "centerline", p => p.y) and lies_on(end, "CL", p => p.x)
  for station in offsets.stations {
    x = station.position.in_inches()
    expect lies_on(side, station.name, p => p.x - x) and lies_on(top, station.name, p => p.x - x)
  }

  for row in offsets.rows {
    match row.line {
      :edge(_) => {}
      :waterline(height) => for view in [side, end] {
        expect lies_on(view, "WL {height}", p => p.y - height.in_inches())
      }
      :buttock(out) => {
        expect lies_on(top, "B {out}", p => p.y - out.in_inches())
        expect lies_on(end, "{out}", p => p.x.abs() - out.in_inches())
      }
      :diagonal(height, reach) => {
        slope = height.in_inches() / reach.in_inches()
        expect lies_on(end, "{row.line}", p => p.y - height.in_inches() + p.x.abs() * slope)
      }
    }
  }
}

// Says whether there's a guide of this name, and `level` is zero all along it.
fn lies_on(guides: [svg_reader.Curve], name: Str, level: fn(Point) -> F64) -> Bool {
  points = guides.filter(guide => guide.name == name).flat_map(guide => guide.points)
  points.size >= 2 and points.all(point => level(point).abs() <= tolerance)
}

fn check_sheets(text: Str) {
  offsets = reading.read(text)
  made = sheets(offsets, Hull(offsets))
  lines = made.all.svg()
  [side, top, end] = svg_reader.views(lines) else panic("lines.svg has three views")
  expect [side.name, top.name, end.name] == ["side", "top", "end"]
  check_guides(offsets, side.guides, top.guides, end.guides)

  // Each view is the same on its own sheet, so what's been measured there holds here too.
  for (view, own_sheet) in [(side, made.side), (top, made.top), (end, made.end)] {
    svg = own_sheet.svg()
    [alone] = svg_reader.views(svg) else panic("it has one view")
    expect (alone.name, alone.curves, alone.guides) == (view.name, view.curves, view.guides)
    check_scale(svg, alone)
    check_scale(lines, view)
  }

  // A square carries a point down to the top view, and across to the end view.
  expect side.origin.x == top.origin.x and side.origin.y == end.origin.y
  paper = svg_reader.paper(lines)
  ((side_low, side_high), (_, top_high), (end_low, _)) =
    (paper.extent(side), paper.extent(top), paper.extent(end))
  expect top_high.y < side_low.y and max(side_high.x, top_high.x) < end_low.x
}

test "lines.svg has the same three views in line, and every sheet prints at the scale it states" {
  check_sheets(each(samples.heron(), samples.skiff()))
}

test "any design's views are in line on lines.svg, and print at the scale that's stated" (
  seed: Int,
  form: Form,
) {
  set_time_limit(120s)
  check_sheets(Design(seed, form).offsets())
}

fn spelled(lengths: [F64], size: F64) -> Text {
  lengths.map(length => designs.spell(length * size)).join(" ")
}

test "a model's or a ship's views are in line and to scale, wherever its stations start" {
  (start, size) = (each(0.0, 600.0), each(0.125, 1.0, 3.0, 8.0, 11.0, 20.0, 100.0, 900.0))
  check_sheets("""
    station a b c
    position {[0.0, 6.0, 12.0].map(x => designs.spell(start + x * size)).join(" ")}
    heights
    sheer {spelled([3.0, 2.0, 3.0], size)}
    keel {spelled([1.0, 0.0, 1.0], size)}
    half-breadths
    sheer {spelled([0.0, 2.0, 1.0], size)}
    keel {spelled([0.0, 0.0, 0.0], size)}
    """)
}

test "the end view has the bow on the right and the stern on the left" {
  heron = reading.read(samples.heron())
  end = svg_reader.curves(sheets(heron, Hull(heron)).end.svg())
  expect passes_through(end, "station 2", 18.625, 23.625)
  expect passes_through(end, "station transom", -17.0, 25.0)
  expect passes_through(end, "station 5", each(27.25, -27.25), 21.0)
}

// The center of each ring, to the nearest eighth.
fn rings(view: Sheet) -> List<(F64, F64)> {
  svg_reader.curves(view.svg()).filter(curve => curve.name.starts_with("suspect")).map(ring => {
    center = ring.points[0].mix(ring.points[12], 0.5).map(inches => (inches * 8.0).round() / 8.0)
    (center.x, center.y)
  })
}

test "a suspect is ringed where it's printed, on its section and on its own line" {
  heron = reading.read(samples.heron())
  made = sheets(heron, Hull(heron), fairness.examine(heron))
  expect rings(made.side) == [(126.0, 4.125)]
  expect rings(made.top) == [(84.0, 26.25)]
  expect rings(made.end) == [(-12.0, 4.125), (26.25, 9.0)]
}

test "both entries of a bump are ringed" {
  boat = reading.read(with_entries(samples.runabout, [
    ("half-breadth of sheer at station 1", "2-5-0"),
    ("height of keel at station 2", "0-6-4"),
  ]))
  made = sheets(boat, Hull(boat), fairness.examine(boat))
  expect rings(made.side) == [(32.0, 3.5), (64.0, 6.5)]
  expect rings(made.top) == [(0.0, 0.5), (32.0, 29.0)]
  expect rings(made.end) == [(0.5, 3.5), (0.5, 6.5), (0.5, 38.0), (29.0, 36.5)]
}

test "a suspect position is ringed at its station's sheer, where that's printed" {
  heron = reading.read(with_entry(samples.fair_heron(), "position of station 1", "2-9-0"))
  made = sheets(heron, Hull(heron), fairness.examine(heron))
  expect [made.side, made.top, made.end].map(rings)
    == [[(33.0, 26.0)], [(33.0, 10.875)], [(10.875, 26.0)]]
}

test "a ring at the stem or the transom is on its line's curve, whichever ends are given" (
  seed: Int,
  form: Form,
) {
  set_time_limit(120s)
  design = Design(seed, form)
  offsets = reading.read(each(design.offsets(), design.offsets_with_few_ends()))
  var ringed = List<Suspect>()
  for row, listed in offsets.rows {
    for station in [0, offsets.stations.size - 1] {
      if listed.block is not :ends and listed.cells[station] is some(entry) {
        site = Site.entry(Address { row, station })
        ringed.push(Suspect { site, printed: entry.measure, suggested: entry.measure })
      }
    }
  }

  made = sheets(offsets, Hull(offsets), Findings { suspects: ringed })
  (side, top) = (svg_reader.curves(made.side.svg()), svg_reader.curves(made.top.svg()))
  for suspect in ringed {
    :entry(at) = suspect.site else panic("each is in a row")
    row = offsets.rows[at.row]
    view = if row.block is :heights { side } else { top }
    ring = named(view, "suspect {offsets.place(suspect.site)}")
    center = ring.points[0].mix(ring.points[12], 0.5)
    expect passes_through(view, "{row.line}", center.x, center.y, 0.125)
  }
}
