import ./designs { Design, Form, distance }
import ./editing { with_entry }
import ./measure { Measure }
import ./reading
import ./samples

// The furthest that any entry is from its station's section, seen from the end of the boat.
fn worst_miss(offsets: Table) -> F64 {
  hull = Hull(offsets)
  var worst = 0.0
  for station in 0..offsets.stations.size {
    curve = hull.station(station).map(point => vec3(0.0, point.y, point.z))
    for row in offsets.rows {
      entry = row.cells[station] else continue
      value = entry.measure.in_inches()
      point = match (row.block, row.line) {
        (:half_breadths, :waterline(height)) => vec3(0.0, value, height.in_inches())
        (:heights, :buttock(out)) => vec3(0.0, out.in_inches(), value)
        (:heights, :edge(_)) => vec3(
          0.0,
          offsets.inches(:half_breadths, row.line, station) else panic("it's an edge"),
          value,
        )
        (:diagonals, :diagonal(top, reach)) => {
          angle = top.in_inches().atan2(reach.in_inches())
          vec3(0.0, value * angle.cos(), top.in_inches() - value * angle.sin())
        }
        else => continue
      }

      worst = max(worst, distance(point, curve))
    }
  }

  worst
}

test "the examples' sections go through their measurements, misprints and all" {
  expect worst_miss(reading.read(each(samples.heron(), samples.skiff()))) < 0.125
  expect worst_miss(reading.read(samples.fair_heron())) < 0.0625
}

test "any design's sections go through its measurements" (seed: Int) {
  expect worst_miss(reading.read(Design(seed, each(Form.all)).offsets())) < 0.125
}

test "the sections go through their measurements even when one is wildly wrong" (
  row: u8,
  station: u8,
  wrong: Measure,
) {
  var heron = reading.read(samples.fair_heron())
  edit cell = heron.rows[Int(row) % 14].cells[Int(station) % 9]
  if edit cell is some(entry) { _ = entry.set(wrong) }
  miss = worst_miss(heron) catch folded {
    // On a raked end, it can throw the batten past the next station, and then there's no hull.
    expect folded.end == heron.stations[Int(station) % 9].name
    return
  }

  expect miss <= 0.125
}

test "a close mark is still met beside one that's hundreds of feet out" {
  text = with_entry(samples.fair_heron(), "height of buttock 1-0-0 at station 3", "891-0-0")
  expect worst_miss(reading.read(text)) < 0.125
}

fn expect_true_shape(design: Design) {
  hull = Hull(reading.read(design.offsets()))
  for share in [0.06, 0.15, 0.27, 0.45, 0.56, 0.71, 0.84, 0.94] {
    // Toward the ends the sections change fastest, and the table has the fewest points on them.
    allowed = design.scale * if 0.2 < share < 0.8 { 0.25 } else { 0.5 }
    position = share * design.length
    truth = design.section(position)
    cut = hull.cut_across(position).map(crossing => crossing.point)

    // An edge that ends on a raked stem or transom may stop short of the cut. The table only gives
    // that end to the nearest eighth.
    outward = position + if share < 0.5 { -0.0625 } else { 0.0625 }
    beyond = design.edge_points(design.section(outward))
    for edge, point in design.edge_points(truth) {
      if beyond[edge].x == outward { expect distance(point, cut) < allowed }
    }

    // A table of edges alone doesn't say how a panel is rounded.
    if not design.has_slices { continue }
    for point in cut { expect distance(point, truth) < allowed }
  }
}

test "between stations, the lofted hull is the one that was measured" (seed: Int) {
  expect_true_shape(Design(seed, each(Form.all)))
}

test "a mark that's rounded to just beside a chine doesn't put a bulge in its panel" {
  (seed, form) =
    each((837, Form.double_chine), (-34131, :double_chine), (2359, :flat), (550, :wedge))
  expect_true_shape(Design(seed, form))
}

test "a cut may fall between an edge's true end and its rounded one" {
  expect_true_shape(Design(17_179_869_218, :flat))
}

test "a cut at a station is that station's section" {
  hull = Hull(reading.read(samples.heron()))
  expect hull.cut_across(84.0).map(crossing => crossing.point) == hull.station(4)
}

test "a cut through a raked end stops at the stem or the transom" {
  skiff = Hull(reading.read(samples.skiff()))
  expect (skiff.cut_across(4.5)[0].point - vec3(4.5, 0.5, 15.5)).length() < 1e-9
  expect (skiff.cut_across(142.0)[0].point - vec3(142.0, 16.75, 13.0)).length() < 1e-9
  expect skiff.cut_across(each(-0.1, 144.1)).is_empty()
}

test "a stem whose curve swings past the next station is refused" {
  text = with_entry(samples.heron(), "end of waterline 0-6-0 at station stem", "1-8-7")
  above = "end of waterline 0-9-0 at station stem"
  expect Hull(reading.read(with_entry(text, above, "1-8-6"))) fails Folded {
    end: "stem",
    neighbor: "1",
  }

  // Between two equal ends it's plumb, so it stays clear of the station, but is too close to it.
  expect Hull(reading.read(with_entry(text, above, "1-8-7"))).flaw is some(:jog(_))
}
