import random
import vectors { Vec3, vec3 }
import ./designs { Design, Form, distance }
import ./editing { with_entries }
import ./measure
import ./offsets { Entry, Station, Table }
import ./prisms { are_alike, has_corners, prism }
import ./reading
import ./samples

const box = [(0.0, 0.0), (40.0, 0.0), (40.0, 20.0)]

test "a box loses a plank from its side and its bottom" {
  plank = each(0.0, 0.5, 6.0)
  expect has_corners(Mold(prism(box), 30.0, plank), [
    (0.0, plank),
    (40.0 - plank, plank),
    (40.0 - plank, 20.0),
  ])
}

test "a side that slants 3 in 4 takes a quarter more" {
  expect has_corners(Mold(prism(box, 36.0), 48.0, 1.0), [(0.0, 1.0), (38.75, 1.0), (38.75, 20.0)])
}

test "a vee stops at the centerline and at the sheer" {
  vee = prism([(0.0, 0.0), (15.0, 20.0)])
  expect has_corners(Mold(vee, 48.0, 0.6), [(0.0, 1.0), (14.25, 20.0)])
}

test "a side that leans inward still reaches the sheer" {
  leaning = prism([(0.0, 0.0), (40.0, 0.0), (25.0, 20.0)])
  expect has_corners(Mold(leaning, 48.0, 1.0), [(0.0, 1.0), (38.0, 1.0), (23.75, 20.0)])
}

// Measures from the mold's edge to the nearest part of the hull, in any direction, and returns the
// most that this differs from the plank's thickness.
fn worst_fit(hull: Hull, position: F64, plank: F64) -> F64 {
  skin = List.filled_by(
    21,
    step => hull.cut_across(position + plank * F64(step - 10) / 12.0)
      .map(crossing => crossing.point),
  )
  edge = Mold(hull, position, plank).inside
  var worst = 0.0
  for i in 1..edge.size {
    middle = edge[i - 1].mix(edge[i], 0.5)
    gaps = skin.map(cut => distance(vec3(position, middle.x, middle.y), cut))
    worst = max(worst, ((gaps.min_by(gap => gap) else panic("there are cuts")) - plank).abs())
  }

  worst
}

const tolerance = 1.0 / 32.0

// A mold that stopped short would still fit. So its edge has to begin on the centerline, or just
// inside the lowest planking, and end level with the sheer.
fn expect_whole(hull: Hull, position: F64, plank: F64) {
  (edge, cut) = (Mold(hull, position, plank).inside, hull.cut_across(position))
  (foot, keel) = (edge[0], cut[0].point)
  expect foot.x < tolerance or (foot.x - keel.y).hypot(foot.y - keel.z) < 1.5 * plank + tolerance
  expect (edge[edge.size - 1].y - cut[cut.size - 1].point.z).abs() < tolerance
}

test "the planking keeps its thickness around a hollow corner" {
  box_keel = prism([(0.0, 0.0), (6.0, 0.0), (6.0, 8.0), (30.0, 8.0), (34.0, 24.0)])
  expect worst_fit(box_keel, 48.0, 1.0) < tolerance
}

test "the examples' molds, once planked, are the size of the hull" {
  hull = Hull(reading.read(each(samples.heron(), samples.skiff())))
  (position, plank) = (each(14.0, 42.0, 84.0, 126.0, 138.0), each(0.375, 1.0))
  expect worst_fit(hull, position, plank) < tolerance
  expect_whole(hull, position, plank)
}

test "any design's molds, once planked, are the size of the hull, wherever they're cut" (
  seed: Int,
  place: u8,
  thickness: u8,
) {
  set_time_limit(120s)
  design = Design(seed, each(Form.all))
  position = design.length * (0.08 + 0.84 * F64(place) / 255.0)
  plank = design.scale * 0.75 * F64(thickness) / 255.0
  hull = Hull(reading.read(design.offsets()))
  expect worst_fit(hull, position, plank) < tolerance
  expect_whole(hull, position, plank)
}

test "every mold from the stem to the transom is whole, under thick planking" {
  set_time_limit(120s)
  design = Design(each(0..25), each(Form.all))
  hull = Hull(reading.read(design.offsets()))
  for place in 0..50 {
    expect_whole(hull, design.length * (0.01 + 0.02 * F64(place)), design.scale * 0.75)
  }
}

test "a mold keeps its corners where the planking's slant changes just beside them" {
  (seed, form, share) = each((113, Form.wedge, 0.95), (118, :wedge, 0.11), (108, :vee, 0.03))
  design = Design(seed, form)
  expect_whole(Hull(reading.read(design.offsets())), design.length * share, design.scale * 0.75)
}

// Each step is a half-breadth, and how far it's above the corner before.
type Steps = List<(u8, u8)> where 1 <= it.size <= 4

test "a mold is cut from the section that was measured, or refused if its top leans in too far" (
  steps: Steps,
) {
  var corners: List<(F64, F64)> = [(0.0, 0.0)], leans_in = false
  for (width, rise) in steps {
    (last_out, last_up) = corners[corners.size - 1]
    (out, up) = (2.0 + F64(width % 32), last_up + 1.0 + F64(rise % 16))
    corners.push((out, up))
    leans_in = last_out - out > up - last_up

    // A section that went out again from here could be read as a hull with a spray rail.
    if leans_in { break }
  }

  mold = Mold(prism(corners), 48.0, 0.0) catch _ {
    expect leans_in
    return
  }

  expect has_corners(mold, corners)
}

// The kinds of line that can measure a point of a section.
type Gauge = waterline | buttock | diagonal | edge

data Gauged { gauge: Gauge, out: F64, up: F64 }

// A hull with one section all along, whose rows are in any order.
fn gauged_hull(points: [Gauged], seed: Int) -> Hull {
  var rows = List<Text>()
  for i, point in [Gauged { gauge: :edge, out: 0.0, up: 0.0 }] + points {
    (out, up) = (designs.spell(point.out), designs.spell(point.up))
    rows.push(match point.gauge {
      :waterline => "half-breadths\nwaterline {up} {out} {out} {out}"
      :buttock => "heights\nbuttock {out} {up} {up} {up}"
      :edge => "heights\nedge{i} {up} {up} {up}\nhalf-breadths\nedge{i} {out} {out} {out}"
      :diagonal => {
        top = point.up + point.out * 0.75
        entries = "{designs.spell(point.out * 1.25)} ".repeat(3)
        "diagonals\ndiagonal {designs.spell(top)} {designs.spell(top / 0.75)} {entries}"
      }
    })
  }

  var rng = random.new(seed)
  rng.shuffle(edit rows)
  Hull(reading.read("station a b c\nposition 0-0-0 4-0-0 8-0-0\n{rows.join("\n")}"))
}

// The points run from the keel up to the sheer. The mold has to pass each in turn, and can be
// refused only if the side leans in by 45 degrees or more.
fn expect_in_order_or_refused(points: [Gauged], seed: Int) {
  mold = Mold(gauged_hull(points, seed), 48.0, 0.0) catch _ {
    expect List
      .filled_by(points.size - 1, i => (points[i], points[i + 1]))
      .any(((below, above)) => below.out - above.out >= above.up - below.up)
    return
  }

  var rest = mold.outside.map(spot => vec3(0.0, spot.x, spot.y))
  for point in points {
    while distance(vec3(0.0, point.out, point.up), rest.first_items(2)) > 0.125 {
      _ = rest.remove(0)
      expect rest.size >= 2
    }
  }
}

test "a mold goes through its waterlines from the lowest up, or is refused" (
  steps: Steps,
  seed: Int,
) {
  var points = List<Gauged>(), up = 0.0
  for (width, rise) in steps {
    up += 1.0 + F64(rise % 8)
    points.push(Gauged { gauge: :waterline, out: 8.0 + F64(width % 16), up })
  }

  points.push(Gauged { gauge: :edge, out: points[points.size - 1].out, up: up + 12.0 })
  expect_in_order_or_refused(points, seed)
}

test "a mold meets a shoulder's waterline and any other line there in order, or is refused" {
  other = each(Gauge.all)
  (below, above) = each((other, Gauge.waterline), (Gauge.waterline, other))
  (tuck, rise) = (each(0.5, 1.5, 2.5, 4.0), each(1.0, 2.0, 3.0))
  expect_in_order_or_refused(
    [
      Gauged { gauge: :waterline, out: 12.0, up: 3.0 },
      Gauged { gauge: below, out: 16.0, up: 9.0 },
      Gauged { gauge: above, out: 16.0 - tuck, up: 9.0 + rise },
      Gauged { gauge: :edge, out: 16.0 - tuck, up: 18.0 },
    ],
    0,
  )
}

test "a bottom may still run down to its chine, past a waterline" {
  expect_in_order_or_refused(
    [
      Gauged { gauge: :edge, out: 18.0, up: 8.0 },
      Gauged { gauge: :waterline, out: 21.0, up: 7.0 },
      Gauged { gauge: :edge, out: 24.0, up: 6.0 },
      Gauged { gauge: :waterline, out: 25.0, up: 12.0 },
      Gauged { gauge: :edge, out: 26.0, up: 18.0 },
    ],
    0,
  )
}

// Returns a row whose one entry is some way past the keel or the sheer, in line with the section.
fn stray_row(offsets: Table, station: Size, edge: Vec3<F64>, outward: Vec3<F64>) -> Text {
  (out, up) =
    (designs.spell(max(edge.y + outward.y, 0.0)), designs.spell(max(edge.z + outward.z, 0.0)))
  is_steep = outward.z.abs() > outward.y.abs()
  (label, entry) = if is_steep {
    ("half-breadths\nwaterline {up}", out)
  } else {
    ("heights\nbuttock {out}", up)
  }

  cells = List.filled_by(offsets.stations.size, i => if i == station { entry } else { "-" })
  "\n{label} {cells.join(" ")}"
}

test "an entry beyond the keel or the sheer is refused, or leaves the mold as it was" (
  seed: Int,
  form: Form,
  place: u8,
  eighths: u8,
) {
  set_time_limit(120s)
  design = Design(seed, form)
  offsets = reading.read(design.offsets())
  station = 1 + Int(place) % (offsets.stations.size - 2)
  position = offsets.stations[station].position.in_inches()
  truth = design.section(position)
  (edge, inner) = each((truth[0], truth[1]), (truth[truth.size - 1], truth[truth.size - 2]))
  reach = F64(eighths % each(6, 64)) / 8.0
  row = stray_row(offsets, station, edge, (edge - inner).scale(reach / (edge - inner).length()))

  // The table may have a line there already.
  strayed = reading.read(design.offsets() + row) catch _ { return }
  found = Mold(Hull(strayed), position, 0.375) catch _ {
    expect reach > 0.0
    return
  }

  expect are_alike(found.inside, Mold(Hull(offsets), position, 0.375).inside, design.scale / 4.0)
}

// Some molds between a table's inner stations, and at `close` positions, have to be like another's.
fn expect_same_molds(offsets: Table, fair: Table, close: [F64], within: F64) {
  (hull, fair_hull) = (Hull(offsets), Hull(fair))
  inner = fair.stations[1..fair.stations.size - 1].map(station => station.position.in_inches())
  between = List.filled_by(inner.size - 1, bay => 0.55 * inner[bay] + 0.45 * inner[bay + 1])
  for position in close + between.filter(x => (x - close[0]).abs() < 1.5 * (inner[1] - inner[0])) {
    (mold, fair_mold) = (Mold(hull, position, 0.75), Mold(fair_hull, position, 0.75))
    expect are_alike(mold.inside, fair_mold.inside, within)
  }
}

test "bulkheads beside a station leave any design's molds within 1/4 inch of what they were" {
  set_time_limit(120s)
  seed = each(0..4)
  design = Design(seed, each(Form.all))
  stations = design.stations()
  beside = stations[1 + seed * 2]
  extra = each([0.125], [-0.25], [1.0], [-2.0], [4.0], [0.25, 0.5], [-0.5, 0.125, 1.0])
    .map(gap => beside + gap)
  expect_same_molds(
    reading.read(design.offsets(extra)),
    reading.read(design.offsets()),
    extra,
    0.25,
  )
}

// Copies a station to a bulkhead that's an odd number of sixteenths away, and moves each row's
// entry.
fn with_copied_station(fair: Table, station: Size, sixteenths: Int, moves: [F64]) -> Table {
  var offsets = copy fair
  at = if sixteenths > 0 { station + 1 } else { station }
  place = fair.stations[station].position.in_inches() + F64(sixteenths) / 16.0
  position = Entry(measure.parse_written(designs.spell(place - 0.0625) + "+"), 0, 0)
  offsets.stations.insert(at, Station { name: "bulkhead", position })
  for i, edit row in offsets.rows {
    row.cells.insert(at, row.cells[station])
    if edit row.cells[at] is some(entry) {
      _ = entry.set(measure.nearest(entry.in_inches() + moves[i]) else entry.measure)
    }
  }

  offsets
}

test "a close copy of a station moves the molds by under 1/4 inch, however it's rounded" (
  seed: Int,
) {
  set_time_limit(120s)
  var rng = random.new(seed)
  fair = reading.read(each(samples.skiff(), samples.fair_heron()))
  station = 1 + rng.below(fair.stations.size - 2)
  moves = fair.rows.map(_ => [-0.125, 0.0, 0.125][rng.below(3)])
  offsets = with_copied_station(fair, station, [-3, -1, 1, 3][rng.below(4)], moves)
  expect_same_molds(offsets, fair, [fair.stations[station].position.in_inches()], 0.25)
}

test "a stem's or a transom's foot beside a station moves the molds by under 1/4 inch" {
  set_time_limit(120s)
  (gap, rise) = (each(0.125, 0.25, 1.0, 3.0), each(-0.125, 0.0, 0.125))
  (foot, height) = (designs.spell(21.0 - gap), designs.spell(3.625 + rise))
  heron = reading.read(samples.fair_heron())
  expect_same_molds(reading.read(samples.heron_with_foot(foot, height)), heron, [21.0, 30.0], 0.25)

  // The skiff's transom, laid down until its foot is just aft of station 5.
  (end, up) = (designs.spell(120.0 + gap), designs.spell(3.5 + gap / 12.0 + rise))
  raked = with_entries(samples.skiff(), [
    ("end of chine at station transom", end),
    ("end of bottom at station transom", end),
    ("height of chine at station transom", up),
    ("height of bottom at station transom", up),
    ("half-breadth of chine at station transom", designs.spell(17.625 - gap / 10.0 + rise)),
  ])
  expect_same_molds(reading.read(raked), reading.read(samples.skiff()), [120.0], 0.25)
}

test "whatever a bulkhead's entry, the molds are refused or move by little more than it does" {
  set_time_limit(120s)
  fair = reading.read(samples.skiff())
  (sixteenths, error) = (each(1, -7, 15, -33, 63), each(0.25, -0.5, 1.0, -2.0, 6.0))
  var moves = fair.rows.map(_ => 0.0)
  moves[each(0, 3, 4)] = error
  offsets = with_copied_station(fair, 3, sixteenths, moves)

  // No fair curve turns aside by 45 degrees amidships.
  is_unfair = error.abs() > 0.25 + F64(sixteenths.abs()) / 16.0
  _ = Mold(Hull(offsets), 84.0, 0.75) catch _ {
    expect error.abs() > 0.25
    return
  }

  expect not is_unfair
  expect_same_molds(offsets, fair, [72.0], error.abs() + 0.25)
}

// Turns a table end for end.
fn reversed(take offsets: Table) -> Table {
  length = offsets.stations[offsets.stations.size - 1].position.in_inches()
  offsets.stations.reverse()
  for edit station in offsets.stations { measure_from_far_end(edit station.position, length) }
  for edit row in offsets.rows {
    row.cells.reverse()
    for edit cell in row.cells {
      if row.block is :ends and edit cell is some(entry) {
        measure_from_far_end(edit entry, length)
      }
    }
  }

  offsets
}

fn measure_from_far_end(edit position: Entry, length: F64) {
  _ = position.set(measure.nearest(length - position.in_inches()) else panic("it's on the boat"))
}

// The heron's waterlines each end some way short of its sheer, most often by nothing. Those are in
// order unless `is_ragged`.
fn expect_full_depth(seed: Int, is_ragged: Bool, is_bow: Bool) {
  var rng = random.new(seed)
  choices: List<F64> = if is_ragged { [0.0, 0.0, 0.125] } else { [0.0, 0.0, 0.0, 0.125, 1.0, 3.0] }
  var short = List.filled_by(5, _ => choices[rng.below(choices.size)])
  if not is_ragged { short.sort_by(inches => inches) }
  ends = short.map(inches => designs.spell(168.0 - inches))
  heron = reading.read(samples.heron_ending_at(ends.map(end => end[..])))
  hull = Hull(if is_bow { reversed(heron) } else { heron })

  // The waterlines' entries at the transom.
  entries = [(15.75, 18.0), (12.75, 15.0), (6.0, 12.0), (2.0, 9.0), (0.875, 6.0)]
  for inside in [0.0, 0.0625, 0.125, 1.0] {
    lowest = short.find_last_where(inches => inches <= inside) else continue
    mold = Mold(hull, if is_bow { inside } else { 168.0 - inside }, 0.0)
    expect mold.keel() < entries[lowest].1 + 0.125 and mold.sheer() > 24.75

    // The hull widens by about half as much as the cut is inside its end.
    outside = mold.outside.map(spot => vec3(0.0, spot.x, spot.y))
    for (out, up) in entries[..lowest + 1] {
      expect distance(vec3(0.0, out, up), outside) < 0.125 + inside / 2.0
    }
  }
}

test "near either end, a mold goes through every entry that's ended at or beyond it" (
  seed: Int,
  is_ragged: Bool,
  is_bow: Bool,
) {
  set_time_limit(120s)
  expect_full_depth(seed, is_ragged, is_bow)
}

test "a mold goes through every entry that reaches it at a transom that's only nearly plumb" {
  expect_full_depth(48, false, false)
}

test "there's no mold off the boat, or where it's all planking" {
  heron = Hull(reading.read(samples.heron()))
  expect Mold(heron, 168.125, 0.375) fails Problem.off_the_boat
  expect Mold(heron, each(0.0, 168.0), 0.375) fails Problem.no_room
  expect Mold(heron, 1.0, 1.5) fails Problem.no_room
  expect Mold(heron, 84.0, each(20.0, 30.0, 10_000.0)) fails Problem.no_room
}
