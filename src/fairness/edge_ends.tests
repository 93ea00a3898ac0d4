import ../designs { Design }
import ../editing { with_entries, with_entry }
import ../reading
import ../samples

// Returns how many ends of some designs' edges were misprinted, and how many of those were
// suspects. Each of those has to be given its true value.
fn named_at_edge_ends(error: F64, is_keel: Bool) -> (Int, Int) {
  outcomes = misprint_edge_ends(kinds.flat_map(kind => tables(kind, 10, 0)), error, is_keel)
  var named = 0
  for outcome in outcomes {
    suspect = outcome.found.suspects.first_where(listed => listed.site == :entry(outcome.address))
      else continue
    expect suspect.suggested.in_inches() == outcome.truth
    named += 1
  }

  (outcomes.size, named)
}

test "a wrong number of feet at the end of an edge is nearly always mended" {
  (tried, named) = named_at_edge_ends(each(-12.0, 12.0, 24.0), false)
  expect tried > 100 and named * 100 >= tried * 95
}

// These are the limits that README.md and NOTES.md give, so they have to change together.
test "an error at the end of an edge that's well off a whole number of feet gets no suggestion" {
  expect named_at_edge_ends(each(2.0, 6.0, 18.0), each(false, true)).1 == 0
}

test "an edge's end that's out by about a foot is mended with no bump left, or is the bump" {
  set_time_limit(120s)
  fair = reading.read(each(samples.fair_heron(), samples.skiff(), Design(1, :vee).offsets()))
  (end, next) = each((0, 1), (fair.stations.size - 1, fair.stations.size - 2))
  draft = Draft(fair, main_stations(fair))
  for row in 0..fair.rows.size {
    if not is_edge_row(fair, row) { continue }
    for quarters in 34..=62 {
      for sign in [-1.0, 1.0] {
        var offsets = copy fair
        _ = misprint(edit offsets, row, end, sign * F64(quarters) / 4.0) else continue
        found = examine(offsets)
        suspected =
          found.suspects.filter_map(address_of).filter(at => at.row == row).map(at => at.station)
        bumps = found.bumps.filter(bump => bump.row == row).map(bump => bump.stations)
        is_mended = suspected == [end] and bumps.is_empty()
        is_bump = suspected.is_empty() and bumps == [[min(end, next), max(end, next)]]

        // A keel may really sweep up, and an edge round in to the keel's width.
        may_be_real = (sign > 0.0 and draft.is_lowest(row, end))
          or Draft(offsets, main_stations(offsets)).rounds_in(row, end)
        expect is_mended or is_bump or (may_be_real and suspected.is_empty() and bumps.is_empty())
      }
    }
  }
}

test "a keel that ends a foot too high is mended three times in four" {
  (tried, named) = named_at_edge_ends(12.0, true)
  expect tried == 180 and named * 4 >= tried * 3
}

test "a keel that ends a foot too high is named only if the rest of its section is below it" {
  expect report_after("height of rabbet at station transom", "1-2-0")
    == "height of rabbet at station transom: 0-2-0"

  // With no other line that low, it could be a keel that sweeps up.
  bare = designs.without_slices(samples.fair_heron())
  expect report(with_entry(bare, "height of rabbet at station transom", "1-2-0")).is_empty()
}

test "a keel may sweep up at either end, and a flat bottom's chine with it" {
  swept = each(
    with_entry(
      designs.without_slices(samples.fair_heron()),
      "height of rabbet at station stem",
      "0-10-4",
    ),
    with_entry(samples.runabout, "height of keel at station 6", "0-6-0"),
    with_entries(samples.skiff(), [
      ("height of chine at station stem", "0-11-0"),
      ("height of bottom at station stem", "0-11-0"),
    ]),
  )
  expect report(swept).is_empty()
}

test "a keel's end that rises above the rest of its section, or drops, is a bump" {
  expect report_after("height of rabbet at station transom", "0-8-0")
    == "height of rabbet has a bump at station 7 or transom"
  expect report(with_entry(samples.yacht, "height of rabbet at station 6", "0-6-7"))
    .has("height of rabbet has a bump at station 5 or 6")
}

test "a chine that's too low at the stem doesn't make the keel's sweep a bump" {
  expect report(with_entry(samples.runabout, "height of chine at station 0", "1-2-0"))
    == ["height of chine has a bump at station 0 or 1"]
}

test "an end that carries on its edge's curve isn't a bump, though a suggestion nearby is a little out" {
  expect report(with_entry(samples.runabout, "half-breadth of sheer at station 3", "2-7-0"))
    == ["half-breadth of sheer at station 3: 3-1-3"]
  expect report(with_entry(samples.runabout, "half-breadth of sheer at station 3", "3-1-3"))
    .is_empty()
}

test "a full bow may round in to its stem" {
  full = with_entries(samples.runabout, [
    ("half-breadth of chine at station 1", "1-10-0"),
    ("half-breadth of chine at station 2", "2-3-4"),
    ("half-breadth of chine at station 3", "2-6-6"),
  ])
  expect report(full).is_empty()
}
