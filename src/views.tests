// These measure the finished SVG files against each other, as a builder would with dividers.
import vectors { vec3 }
import ./designs { Design, Form, distance }
import ./reading
import ./samples
import ./svg_reader

const tolerance = 1.0 / 32.0

data Drawn {
  side: List<svg_reader.Curve>,
  top: List<svg_reader.Curve>,
  end: List<svg_reader.Curve>,
}

fn drawn(offsets: Table) -> Drawn {
  made = sheets(offsets, Hull(offsets))

  // The end view's left half is folded onto its right.
  end = svg_reader.curves(made.end.svg()).map(curve => svg_reader.Curve {
    name: curve.name,
    points: curve.points.map(point => vec3(point.x.abs(), point.y, 0.0)),
  })

  Drawn { side: svg_reader.curves(made.side.svg()), top: svg_reader.curves(made.top.svg()), end }
}

fn passes_through(
  view: [svg_reader.Curve],
  name: Str,
  x: F64,
  y: F64,
  within: F64 = tolerance,
) -> Bool {
  view.any(curve => curve.name == name and distance(vec3(x, y, 0.0), curve.points) <= within)
}

// The places where the named curve goes from one side of a straight line to the other. One that
// only grazes the line, within the file's rounding, doesn't count.
fn crossings(view: [svg_reader.Curve], name: Str, level: fn(Point) -> F64) -> List<Point> {
  var found = List<Point>()
  for curve in view.filter(each_curve => each_curve.name == name) {
    var side = 0.0, passed: Point? = none
    for i, point in curve.points {
      here = level(point)
      if i > 0 and (level(curve.points[i - 1]) > 0.0) != (here > 0.0) {
        before = level(curve.points[i - 1])
        passed = curve.points[i - 1].mix(point, before / (before - here))
      }

      if here.abs() < 0.002 { continue }
      if here * side < 0.0 and passed is some(place) { found.push(place) }
      side = here
    }
  }

  found
}

// Checks each point that two views share, and returns how many there were.
fn check_agreement(offsets: Table) -> Int {
  Drawn { side, top, end } = drawn(offsets)
  var count = 0
  for row in offsets.rows.filter(each_row => each_row.block is not :ends) {
    name = "{row.line}"
    for station in offsets.stations[1..offsets.stations.size - 1] {
      x = station.position.in_inches()
      in_side = crossings(side, name, p => p.x - x).map(p => p.y)
      in_top = crossings(top, name, p => p.x - x).map(p => p.y)
      places: List<Place> = match row.line {
        :edge(_) => [vec2(in_top[0], in_side[0])]
        :waterline(height) => in_top.map(y => vec2(y, height.in_inches()))
        :buttock(out) => in_side.map(z => vec2(out.in_inches(), z))
        :diagonal(height, reach) => {
          angle = height.in_inches().atan2(reach.in_inches())
          in_top.map(below => vec2(-below * angle.cos(), height.in_inches() + below * angle.sin()))
        }
      }

      for place in places {
        expect passes_through(end, "station {station.name}", place.x, place.y)
      }

      count += places.size
    }

    // Between stations, a buttock crosses a waterline at the same place in the side and top views.
    :buttock(out) = row.line else continue
    for other in offsets.rows.filter(each_row => each_row.block is :half_breadths) {
      :waterline(height) = other.line else continue
      for place in crossings(side, name, p => p.y - height.in_inches()) {
        expect passes_through(top, "{other.line}", place.x, out.in_inches())
        count += 1
      }

      for place in crossings(top, "{other.line}", p => p.y - out.in_inches()) {
        expect passes_through(side, name, place.x, height.in_inches())
      }
    }
  }

  count
}

test "the examples' views agree, misprints and all" {
  expect check_agreement(reading.read(samples.heron())) > 100
  expect check_agreement(reading.read(samples.skiff())) == 30
}

test "any design's views agree" (seed: Int) {
  set_time_limit(120s)
  design = Design(seed, each(Form.all))
  expect check_agreement(reading.read(design.offsets())) > if design.has_slices { 80 } else { 13 }
}

test "the side and top views go through the table's entries" {
  heron = reading.read(samples.fair_heron())
  Drawn { side, top, .. } = drawn(heron)
  for row in heron.rows {
    for station in 1..8 {
      entry = row.cells[station] else continue
      (x, value) = (heron.stations[station].position.in_inches(), entry.measure.in_inches())
      y = if row.block is :diagonals { -value } else { value }
      expect passes_through(
        if row.block is :heights { side } else { top },
        "{row.line}",
        x,
        y,
        0.125,
      )
    }
  }
}

test "the end view has the bow on the right and the stern on the left" {
  heron = reading.read(samples.heron())
  end = svg_reader.curves(sheets(heron, Hull(heron)).end.svg())
  expect passes_through(end, "station 2", 18.625, 23.625)
  expect passes_through(end, "station transom", -17.0, 25.0)
  expect passes_through(end, "station 5", each(27.25, -27.25), 21.0)
}

// The center of each ring, to the nearest eighth.
fn rings(view: Sheet) -> List<(F64, F64)> {
  svg_reader.curves(view.svg()).filter(curve => curve.name.starts_with("suspect")).map(ring => {
    center = ring.points[0].mix(ring.points[12], 0.5).map(inches => (inches * 8.0).round() / 8.0)
    (center.x, center.y)
  })
}

test "a suspect is ringed where it's printed, on its section and on its own line" {
  heron = reading.read(samples.heron())
  made = sheets(heron, Hull(heron), fairness.suspects(heron))
  expect rings(made.side) == [(126.0, 4.125)]
  expect rings(made.top) == [(84.0, 26.25)]
  expect rings(made.end) == [(-12.0, 4.125), (26.25, 9.0)]
}
