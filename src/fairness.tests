import random
import vectors { vec3 }
import ./designs { Design, Form, distance }
import ./editing { with_entries, with_entry }
import ./hull { Hull }
import ./reading
import ./samples

fn site_at(row: Size, station: Size) -> Site { :entry(Address { row, station }) }

fn suspects(offsets: Table) -> List<Suspect> { examine(offsets).suspects }

fn report(text: Str) -> List<Text> { findings_in(reading.read(text)) }

fn findings_in(offsets: Table) -> List<Text> {
  found = examine(offsets)
  found.suspects.map(suspect => "{offsets.place(suspect.site)}: {suspect.suggested}")
    + found.bumps.map(bump => bump.describe(offsets))
}

test "finds the heron's two misprints, and what they should have been" {
  expect report(samples.heron()) == [
    "height of buttock 1-0-0 at station 6: 0-4-7",
    "half-breadth of waterline 0-9-0 at station 4: 2-1-2",
  ]
}

test "the fair examples are left alone" {
  expect report(each(samples.fair_heron(), samples.skiff(), samples.runabout)).is_empty()
}

test "a fair yacht with a hollow transom is left alone" { expect report(samples.yacht).is_empty() }

// Misprints one entry of the fair heron.
fn report_after(place: Str, wrong: Str) -> Text {
  report(with_entry(samples.fair_heron(), place, wrong)).join("; ")
}

test report_after {
  "height of sheer at station 3", "1-1-1"                       => "height of sheer at station 3: 1-10-1"
  "height of sheer at station stem", "3-5-0"                    => "height of sheer at station stem: 2-5-0"
  "distance of diagonal 1-9-0 3-0-0 at station 4", "2-4-3"      => "distance of diagonal 1-9-0 3-0-0 at station 4: 2-3-3"  // An eighth out.
  "half-breadth of waterline 1-6-0 at station transom", "1-8-6" => "half-breadth of waterline 1-6-0 at station transom: 1-3-6"
  "end of waterline 1-0-0 at station transom", "13-6-1"         => "end of waterline 1-0-0 at station transom: 13-9-1"
}

test "a misprint in an edge isn't put on the entry beside it" {
  expect report_after("height of rabbet at station 1", "0-4-5")
    == "height of rabbet has a bump at station 1 or 2"
}

test "an edge with just four stations still has a wild entry named" {
  expect report("""
    station a b c d
    position 0-0-0 4-0-0 8-0-0 12-0-0
    heights
    sheer 2-0-0 3-0-0 2-0-0 2-0-0
    keel  0-0-0 0-0-0 0-0-0 0-0-0
    half-breadths
    sheer 1-0-0 1-0-0 1-0-0 1-0-0
    keel  0-0-0 0-0-0 0-0-0 0-0-0
    """)
    == ["height of sheer at station b: 2-0-0"]
}

test "a misprint in a chine's end isn't put on a waterline's" {
  var offsets = reading.read(Design(0, :vee).offsets())
  row = offsets.find_row(:ends, :edge("chine")) else panic("it has a chine")
  _ = misprint(edit offsets, row, 0, each(-2.0, 2.0))
  expect examine(offsets).count() == 0
}

test "a chine with no ends of its own is judged where it meets the raked stem" {
  expect report("""
    station  0     1      2      3      4      5      6      7
    position 0-0-0 1-9-0  3-7-0  5-4-0  7-2-0  8-11-0 10-9-0 12-6-0
    heights
    sheer    2-7-0 2-3-0  2-0-1  1-10-3 1-9-5  1-9-4  1-10-1 1-11-1
    chine    1-2-7 0-10-6 0-7-2  0-6-0  0-5-6  0-6-1  0-6-5  0-7-0
    rabbet   0-4-0 0-3-2  0-2-3  0-2-0  0-2-0  0-2-2  0-2-5  0-2-7
    half-breadths
    sheer    0-0-4 0-10-0 1-6-2  2-0-1  2-3-3  2-3-3  1-11-5 1-4-3
    chine    0-0-4 0-6-0  1-2-6  1-9-3  2-0-4  1-11-6 1-7-4  1-2-2
    rabbet   0-0-4 0-0-4  0-0-4  0-0-4  0-0-4  0-0-4  0-0-4  0-0-4
    ends
    sheer    0-0-0 12-6-0
    rabbet   0-8-0 11-10-7
    """)
    .is_empty()
}

// Moves an entry by some inches, and returns its true value. That's none if the cell is blank, or
// would go below zero.
fn misprint(edit offsets: Table, row: Size, station: Size, error: F64) -> F64? {
  edit entry = offsets.rows[row].cells[station] else return none
  truth = entry.in_inches()
  _ = entry.set(try measure.nearest(truth + error))
  truth
}

fn mends(suspect: Suspect, row: Size, station: Size, truth: F64, within: F64) -> Bool {
  suspect.site == site_at(row, station) and (suspect.suggested.in_inches() - truth).abs() <= within
}

test "a misprint between the skiff's ends is the only entry that's named" {
  var skiff = reading.read(samples.skiff())
  (row, station) = (each(0..6), each(1..6))
  truth = misprint(edit skiff, row, station, each(-12.0, -3.0, 3.0, 12.0)) else return
  expect suspects(skiff) is [only] and mends(only, row, station, truth, 0.5)
  expect examine(skiff).bumps.is_empty()
}

test "a fair line that runs into a chine at a station is left alone" {
  (seed, form) = each((1503, Form.vee), (1481, :vee), (4047, :flat), (3746, :double_chine))
  expect report(Design(seed, form).offsets()).is_empty()
}

// A form of hull, and whether its table has slices as well as edges.
type Kind = (Form, Bool)

const kinds: List<Kind> =
  [(:round, true)] + Form.all[1..].flat_map(form => [(form, true), (form, false)])

// Returns the first designs of a kind, from some seed on.
fn tables(kind: Kind, count: Int, first_seed: Int) -> List<Table> {
  var found = List<Table>(), seed = first_seed
  while found.size < count {
    design = Design(seed, kind.0)
    if design.has_slices == kind.1 { found.push(reading.read(design.offsets())) }
    seed += 1
  }

  found
}

// Telling a bump from a tight turn is a judgment, so these count how often it's right.
test "fewer than one fair design in 200 raises a false alarm" {
  set_time_limit(120s)
  fair = tables(each(kinds), 500, 0)
  expect fair.count(offsets => examine(offsets).count() > 0) * 200 < fair.size
}

test "with ends for only the sheer and the keel, fewer than one fair design in 200 is accused" {
  set_time_limit(120s)
  form = each(Form.all)
  fair = List.filled_by(500, seed => reading.read(Design(seed, form).offsets_with_few_ends()))
  expect fair.count(offsets => examine(offsets).count() > 0) * 200 < fair.size
}

test "with overhangs and a shallow, hollow transom, fewer than one fair design in 25 is accused" {
  set_time_limit(120s)
  lift = each(5.0, 8.0, 11.0)
  fair = List.filled_by(200, seed => reading.read(Design.with_overhangs(seed, lift).offsets()))
  alarms = fair.count(offsets => examine(offsets).count() > 0)
  expect alarms * 25 < fair.size
}

// In percent: how often a misprint alone is named, with a value within a quarter of an inch of the
// truth, and how often a suspect or a bump points only to fair entries.
data Score { mended: F64, accused: F64 }

const trials = 400

// An edge's `ends` are taken as right, so a misprint in one bends that edge there.
fn is_made_by(bump: Bump, offsets: Table, row: Size, station: Size) -> Bool {
  is_own_end =
    offsets.rows[row].block is :ends and offsets.rows[row].line == offsets.rows[bump.row].line
  (bump.row == row or is_own_end) and bump.stations.has(station)
}

// Spoils one entry in each of many designs: at the first or last station, or else between those.
fn score(kind: Kind, error: F64, is_at_end: Bool) -> Score {
  var rng = random.new(1), tried = 0, mended = 0, accused = 0
  while tried < trials {
    design = Design(rng.below(1_000_000), kind.0)
    if design.has_slices != kind.1 { continue }
    var offsets = reading.read(design.offsets())
    (row, last) = (rng.below(offsets.rows.size), offsets.stations.size - 1)
    station = if is_at_end { last * rng.below(2) } else { 1 + rng.below(last - 1) }
    truth = misprint(edit offsets, row, station, [error, -error][rng.below(2)]) else continue

    // The reader refuses an end that's beyond the next station.
    if offsets.rows[row].block is :ends {
      _ = reading.read(offsets.reprint()) catch _ { continue }
    }

    tried += 1
    found = examine(offsets)
    if found.count() == 1 and found.suspects is [only] and mends(only, row, station, truth, 0.25) {
      mended += 1
    }

    if found.suspects.any(suspect => suspect.site != site_at(row, station))
        or found.bumps.any(bump => not is_made_by(bump, offsets, row, station)) {
      accused += 1
    }
  }

  Score { mended: F64(100 * mended) / F64(trials), accused: F64(100 * accused) / F64(trials) }
}

test "most misprints of an inch are mended, nearly all larger ones, and few are put on another entry" {
  set_time_limit(120s)
  (error, least_mended, most_accused) =
    each((0.5, 50.0, 4.0), (1.0, 75.0, 4.0), (2.0, 85.0, 2.0), (12.0, 97.0, 1.0))
  found = score(each(kinds), error, false)
  expect found.mended >= least_mended
  expect found.accused <= most_accused
}

test "a misprint at the first or last station is seldom put on another entry" {
  set_time_limit(120s)
  expect score(each(kinds), each(0.5, 1.0, 2.0, 12.0), true).accused <= 6.0
}

fn address_of(suspect: Suspect) -> Address? {
  if suspect.site is :entry(address) { address } else { none }
}

// The entries that the check points to.
fn named_in(found: Findings) -> List<Address> {
  found.suspects.filter_map(address_of)
    + found.bumps.flat_map(bump => bump.stations.map(station => Address { row: bump.row, station }))
}

fn pointed_out(offsets: Table) -> List<Address> { named_in(examine(offsets)) }

// A lone misprint, the value that it took the place of, and what the check then found.
data Outcome { address: Address, truth: F64, found: Findings }

// Misprints each chosen entry of each table in turn.
fn misprint_each(
  fair_tables: [Table],
  error: F64,
  is_chosen: fn(Table, Size, Size) -> Bool,
) -> List<Outcome> {
  var outcomes = List<Outcome>()
  for fair in fair_tables {
    for row in 0..fair.rows.size {
      for station in 0..fair.stations.size {
        if not is_chosen(fair, row, station) { continue }
        var offsets = copy fair
        truth = misprint(edit offsets, row, station, error) else continue
        outcomes.push(Outcome { address: Address { row, station }, truth, found: examine(offsets) })
      }
    }
  }

  outcomes
}

fn percent_pointed_out(outcomes: [Outcome]) -> F64 {
  pointed = outcomes.count(outcome => named_in(outcome.found).has(outcome.address))
  F64(100 * pointed) / F64(outcomes.size)
}

fn is_edge_row(offsets: Table, row: Size) -> Bool {
  offsets.rows[row].line is :edge(_) and offsets.rows[row].block is not :ends
}

// Misprints each end of each edge. That's the lowest edge's heights if `is_keel`, and otherwise all
// the rest. They're counted apart, since a keel may really sweep up.
fn misprint_edge_ends(fair_tables: [Table], error: F64, is_keel: Bool) -> List<Outcome> {
  misprint_each(fair_tables, error, (fair, row, station) => {
    fair.is_end(station)
      and is_edge_row(fair, row)
      and (row == fair.find_row(:heights, section.edges(fair)[0])) == is_keel
  })
}

test "a misprint of six inches or more in an edge is nearly always pointed out" {
  set_time_limit(120s)
  (fair, error) = (kinds.flat_map(kind => tables(kind, 4, 0)), each(-6.0, 6.0, 18.0))
  inner = misprint_each(fair, error, (offsets, row, station) => {
    is_edge_row(offsets, row) and not offsets.is_end(station)
  })

  expect percent_pointed_out(inner) >= 99.0
  expect percent_pointed_out(misprint_edge_ends(fair, error, is_keel: false)) >= 95.0
}

test "a large misprint in an edge never passes in silence between the examples' ends" {
  text = each(samples.runabout, samples.yacht, samples.fair_heron(), samples.skiff())
  var offsets = reading.read(text)
  (row, station) = (each(0..offsets.rows.size), each(1..offsets.stations.size - 1))
  if offsets.rows[row].line is not :edge(_) { return }
  _ = misprint(edit offsets, row, station, each(-6.0, 6.0, 18.0)) else return
  expect not pointed_out(offsets).is_empty()
}

test "at the heron's inner stations, an entry that's over 2 inches off the section is pointed out, and no other" {
  set_time_limit(120s)
  fair = reading.read(samples.fair_heron())
  station = each(1..8)
  truth = Hull(fair).station(station).map(point => vec3(0.0, point.y, point.z))
  for row, listed in fair.rows {
    track = section.track(listed.line) else continue
    errors = List.filled_by(80, eighths => F64(eighths + 16) / 8.0) + [12.0, 18.0, 24.0, 120.0]
    for error in errors + errors.map(size => -size) {
      var offsets = copy fair
      spot = track.at(error + (misprint(edit offsets, row, station, error) else continue))
      if distance(vec3(0.0, spot.x, spot.y), truth) > 2.0 {
        expect pointed_out(offsets) == [Address { row, station }]
      }
    }
  }
}

test "on generated round hulls, six inches in a waterline, a buttock or a diagonal is nearly always pointed out" {
  set_time_limit(120s)
  fair = tables((:round, true), 12, 0)
  outcomes = [-6.0, 6.0].flat_map(error => misprint_each(fair, error, (offsets, row, station) => {
    offsets.rows[row].line is not :edge(_) and not offsets.is_end(station)
  }))

  expect outcomes.size > 1000 and percent_pointed_out(outcomes) >= 99.0
}

test "an entry whose line and section disagree is a bump if it's off both, and is left if it fits its line" {
  // The section turns too sharply at the canoe's shoulder for a batten to follow.
  expect report(samples.canoe).is_empty()

  // Here it's the buttock that turns too sharply.
  var offsets = reading.read(Design(0).offsets())
  _ = misprint(edit offsets, 4, 4, each(-4.0, 4.0, 18.0))
  found = examine(offsets)
  expect found.suspects.is_empty()
  expect found.bumps.map(bump => bump.describe(offsets))
    == ["height of buttock 2-3-0 has a bump at station 4"]
}

test "bumps are judged with the suggestions accepted, and come in the order of the file" {
  text = with_entries(samples.fair_heron(), [
    ("height of sheer at station stem", "2-11-0"),
    ("height of sheer at station transom", "2-7-0"),
    ("half-breadth of sheer at station 4", "3-2-6"),
    ("half-breadth of sheer at station transom", "1-11-0"),
  ])
  expect report(text) == [
    "half-breadth of sheer at station 4: 2-2-6",
    "height of sheer has a bump at station stem or 1",
    "height of sheer has a bump at station 7 or transom",
    "half-breadth of sheer has a bump at station 7 or transom",
  ]
}

test "a station that's really off the even spacing is left where it is" {
  // Moving it would put a bump in a sloping sheer, and do nothing for a level one.
  sheer = each("3-0-0 2-9-0 2-8-0 2-6-0 2-4-0 2-2-0", "2-0-0 ".repeat(6))
  expect report("""
    station a b c d e f
    position 0-0-0 3-0-0 4-0-0 6-0-0 8-0-0 10-0-0
    heights
    sheer {sheer}
    keel {"0-0-0 ".repeat(6)}
    half-breadths
    sheer {"1-0-0 ".repeat(6)}
    keel {"0-0-0 ".repeat(6)}
    """)
    .is_empty()
}

test "a bump whose only neighbor is a suspect is named by itself" {
  text = with_entries(samples.runabout, [
    ("height of sheer at station 0", "3-4-0"),
    ("height of sheer at station 1", "4-0-4"),
  ])
  expect report(text)
    == ["height of sheer at station 1: 3-0-4", "height of sheer has a bump at station 0"]
}

// Each change is a row, a station and a number of quarter inches.
test "with the suggestions accepted, an edge is off its batten only at or beside a bump" (
  changes: List<(u8, u8, i8)>,
) {
  var offsets = reading.read(each(samples.skiff(), samples.runabout))
  for (row, station, quarters) in changes {
    _ = misprint(edit offsets, Int(row) % 6, Int(station) % 7, F64(quarters) / 4.0)
  }

  named = pointed_out(offsets)
  expect Set.of(named).size == named.size

  found = examine(offsets)
  var draft = Draft(offsets, main_stations(offsets))
  for suspect in found.suspects {
    :entry(address) = suspect.site else panic("the spacing is even")
    _ = draft.put(address, suspect.suggested)
  }

  for row in 0..6 {
    for station in 0..7 {
      if named.has(Address { row, station }) or not draft.is_unfair(row, station) { continue }
      expect found.bumps.any(
        bump => bump.row == row and bump.stations.any(at => (at - station).abs() == 1)
      ) or [(1, 0), (5, 6)].any(((inner, end)) => station == inner and draft.sweeps_up(row, end))
    }
  }
}

test "however wild the table, each suspect is a different entry, quoted as it's printed" (
  changes: List<(u8, u8, Measure)>,
) {
  var heron = reading.read(samples.heron())
  for (row, station, wrong) in changes {
    // The last rows are the ends, which the reader keeps in their own bays.
    if edit heron.rows[Int(row) % 14].cells[Int(station) % 9] is some(entry) {
      _ = entry.set(wrong)
    }
  }

  found = suspects(heron)
  named = pointed_out(heron)
  expect Set.of(named).size == named.size
  for suspect in found {
    :entry(at) = suspect.site else panic("the spacing is even")
    expect heron.rows[at.row].cells[at.station]?.measure == suspect.printed
    expect suspect.suggested.sixteenths() != suspect.printed.sixteenths()
  }
}

test "a keel's foot that's just beside a station hides no misprint further along" {
  design = Design(each(0..4), each(Form.all)).with_feet_at(each(0.125, 0.5, 2.0))
  var offsets = reading.read(design.offsets())
  keel = offsets.find_row(:heights, section.edges(offsets)[0]) else panic("it's an edge")
  station = each(2, 3, offsets.stations.size - 3)
  _ = misprint(edit offsets, keel, station, 3.0)
  expect pointed_out(offsets).has(Address { row: keel, station })
}
