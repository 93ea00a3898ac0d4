import ../hull { Hull }
import ../offsets { Entry, Station }
import ../reading
import ../samples

fn entry_of(inches: F64) -> Entry {
  Entry(:imperial(measure.nearest(inches) else panic("it's on the boat")), 0, 0)
}

// Adds a bulkhead to a table, with its entries taken off the lofted hull as a builder would.
fn with_lofted_bulkhead(fair: Table, position: F64) -> Table {
  hull = Hull(fair)
  cut = hull.cut_across(position).map(crossing => vec2(crossing.point.y, crossing.point.z))
  at = fair.stations.partition_point(station => station.position.in_inches() < position)
  var offsets = copy fair
  offsets.stations.insert(at, Station { name: "bulkhead", position: entry_of(position) })
  for edit row in offsets.rows {
    inches: F64? = if row.block is :ends {
      none
    } else if section.track(row.line) is some(track) {
      forecast.across(cut, track, 0.0)?.value
    } else {
      spot = cut[
        hull.edges.first_where(edge => edge.line == row.line)?.ribband else panic("it's an edge")
      ]
      if row.block is :heights { spot.y } else { spot.x }
    }

    row.cells.insert(at, inches.map(entry_of))
  }

  offsets
}

// Misprints a table at the station of some name, and describes all that's found.
fn report_on(take offsets: Table, row: Size, name: Str, error: F64) -> List<Text> {
  station = offsets.stations.find_where(listed => listed.name == name) else panic("it's there")
  _ = misprint(edit offsets, row, station, error)
  findings_in(offsets)
}

// A misprint has to be reported just as it is without the bulkhead. If it's missed there, the
// bulkhead may still show it up, as a bump between the two.
fn expect_as_without(fair: Table, position: F64, errors: [F64]) {
  extra = with_lofted_bulkhead(fair, position)
  expect findings_in(extra).is_empty()
  for row, listed in fair.rows {
    if listed.block is :ends { continue }
    for station in fair.stations {
      for error in errors {
        found = report_on(extra, row, station.name, error)
        without = report_on(fair, row, station.name, error)
        bump = "{listed.block.noun} of {listed.label} has a bump at station"
        shown_up = ["{bump} {station.name} or bulkhead", "{bump} bulkhead or {station.name}"]
        expect found == without or (without.is_empty() and found is [only] and shown_up.has(only))
      }
    }
  }
}

test "a fair bulkhead beside any station hides no misprint, and puts none on a good entry" {
  set_time_limit(120s)
  position = 24.0 * F64(each(1..6)) + each(0.125, -0.25, 1.0, 2.0, -4.0, 8.0)
  expect_as_without(reading.read(samples.skiff()), position, [-1.0, 2.0, -4.0, 5.0, 12.0])
}

test "a fair bulkhead in a round hull hides no misprint, and puts none on a good entry" {
  set_time_limit(120s)
  expect_as_without(reading.read(samples.fair_heron()), each(21.25, 41.0, 86.0, 143.0), [-2.0, 5.0])
}

test "with a bulkhead, a misprint in its own entries or in a position is pointed out" {
  var offsets = with_lofted_bulkhead(reading.read(samples.fair_heron()), each(63.25, 65.0, 70.0))
  expect report_on(offsets, each(0..14), "bulkhead", each(3.0, 12.0)) is [only]
    and only.contains("bulkhead")

  _ = offsets.stations[1].position.set(measure.parse("2-0-0"))
  expect findings_in(offsets) == ["position of station 1: 1-9-0"]
}
