// Finds the entries that spoil the flow of the hull.
//
// Most entries lie on two battens: their own line fore and aft, and their station's section. A
// misprint is off both, and in the same direction, where a real feature of the hull bends just one.
// It also drags the battens away from its neighbors. So each suspect is put right on a copy of the
// table before another is accused.
part bumps, extras

import vectors { vec2 }
import ./batten { Point }
import ./crowding
import ./forecast { Forecast }
import ./measure { Measure }
import ./offsets { Entry, Line, Table }
import ./section { Mark, Track }
import ./spacing

// `row` is none for the station's own position.
pub data Suspect { row: Size?, station: Size, printed: Measure, suggested: Measure }

// The suspects are worst first, after any position. The bumps are those that would be left if every
// suggestion were accepted. No entry is named twice.
pub data Findings { suspects: List<Suspect> = [], bumps: List<Bump> = [] }

pub fn Findings.count(self) -> Int { @suspects.size + @bumps.size }

// A row and a station.
pub type Cell = (Size, Size)

// The entries that are named, which leaves out any position.
pub fn Findings.entries(self) -> List<Cell> {
  @suspects.filter_map(suspect => (try suspect.row, suspect.station))
    + @bumps.flat_map(bump => bump.stations.map(station => (bump.row, station)))
}

// `excess` is how many margins the entry is from its forecast, and is more than 1. A value that
// isn't clear only stands in while the other entries are judged, and the builder is told of a bump.
data Doubt { excess: F64, suggested: Measure, is_clear: Bool = true }

// A copy of the table that trial corrections are made on, with the panels of each station, and the
// places where the lines meet the stem and the transom. It may leave out some of the stations, so
// `inner` has the positions of the whole table's second and second last.
type Draft {
  offsets: Table,
  edges: List<Line>,
  sections: List<List<List<Mark>>>,
  stem: Map<Line, Point>,
  transom: Map<Line, Point>,
  inner: (F64, F64),
}

fn Draft.new(whole: Table, stations: [Size]) -> Draft {
  offsets = whole.with_stations(stations)
  (second, second_last) = (whole.stations[1], whole.stations[whole.stations.size - 2])
  inner = (second.position.in_inches(), second_last.position.in_inches())
  edges = section.edges(offsets)
  sections =
    List.filled_by(offsets.stations.size, station => section.panels(offsets, edges, station))
  stem = section.places(offsets, edges, 0)
  transom = section.places(offsets, edges, offsets.stations.size - 1)
  Draft { offsets, edges, sections, stem, transom, inner }
}

// Returns the value that was there.
fn Draft.put(edit self, row: Size, station: Size, value: Measure) -> Measure {
  edit entry = @offsets.rows[row].cells[station] else panic("only entries are corrected")
  before = replace(edit entry.measure, value)
  @sections[station] = section.panels(@offsets, @edges, station)
  if station == 0 {
    @stem = section.places(@offsets, @edges, station)
  } else if @offsets.is_end(station) {
    @transom = section.places(@offsets, @edges, station)
  }

  before
}

// How far along the boat a line's entry is. That's the station's position, unless the end is raked.
fn Draft.position(self, line: Line, station: Size) -> F64 {
  usual = @offsets.stations[station].position.in_inches()
  if not @offsets.is_end(station) { return usual }
  place = if station == 0 { @stem.get(line) } else { @transom.get(line) }
  raked = (place else panic("an entry has a place")).x

  // A misprint can swing the stem past the next station, which would put the entries out of order.
  if @is_in_end_bay(station, raked) { raked } else { usual }
}

// The cells that share a batten with this one, including itself.
fn Draft.neighbors(self, row: Size, station: Size) -> List<Cell> {
  var cells = List<Cell>()
  for other in 0..@offsets.rows.size { cells.push((other, station)) }
  for other in 0..@offsets.stations.size {
    if other != station { cells.push((row, other)) }
  }

  cells
}

// A station that's out of place puts a bump in every line. But a designer may have meant it, so
// it's a suspect only if the table is fairer with the station moved.
pub fn examine(offsets: Table) -> Findings {
  as_printed = examine_stations(offsets)
  (station, suggested) =
    (spacing.stray(offsets) else stray_among_main(offsets)) else return as_printed

  var respaced = copy offsets
  printed = replace(edit respaced.stations[station].position, suggested)
  var rest = examine_stations(respaced)
  if rest.count() >= as_printed.count() { return as_printed }
  rest.suspects.insert(0, Suspect { row: none, station, printed, suggested })
  rest
}

// Returns the suspects, and the entries that are wrong but have no clear value. It leaves the
// suspects put right in the draft.
fn correct(edit draft: Draft) -> (List<Suspect>, List<Cell>) {
  // `settled` has the printed value of each entry that's been put right.
  var doubts = Map<Cell, Doubt>(), settled = Map<Cell, Measure>()
  for row in 0..draft.offsets.rows.size {
    for station in 0..draft.offsets.stations.size { draft.review(edit doubts, row, station) }
  }

  while draft.culprit(doubts) is some((row, station)) {
    doubt = doubts.swap_remove((row, station)) else panic("the culprit is in doubt")
    settled[(row, station)] = draft.put(row, station, doubt.suggested)
    for cell in draft.neighbors(row, station) {
      if not settled.has(cell) { draft.review(edit doubts, cell.0, cell.1) }
    }
  }

  // Each is heard again with all the others put right, which may clear it or refine its value.
  var confirmed = List<Suspect>(), unclear = List<Cell>()
  for (row, station), printed in settled {
    _ = draft.put(row, station, printed)
    doubt = draft.doubt(row, station) else continue
    _ = draft.put(row, station, doubt.suggested)
    if doubt.is_clear {
      confirmed.push(Suspect { row, station, printed, suggested: doubt.suggested })
    } else {
      unclear.push((row, station))
    }
  }

  unclear.append(withdraw_feet(edit draft, edit confirmed))
  (confirmed, unclear)
}

// An edge's end may have more wrong with it than its feet. Correcting those then leaves a bump in
// its three entries, or goes on to make a suspect of one. Such suggestions are taken back, in the
// draft too, and this returns their ends. The suspects are in the order that they were found.
fn withdraw_feet(edit draft: Draft, edit suspects: List<Suspect>) -> List<Cell> {
  var withdrawn = List<Cell>()
  for first in copy suspects {
    (some(row), some(at)) = (first.row, suspects.find(first)) else continue
    end = first.station
    if not draft.is_edge(row) or not draft.offsets.is_end(end) { continue }

    led_to =
      suspects[at..].filter(suspect => suspect.row == row and (suspect.station - end).abs() < 3)
    bumps = draft.bumps_in(row, [], [])
    if led_to.size > 1
        or bumps.any(bump => bump.stations.any(station => (station - end).abs() < 3)) {
      for suspect in led_to { _ = draft.put(row, suspect.station, suspect.printed) }
      suspects.retain(suspect => not led_to.has(suspect))
      withdrawn.push((row, end))
    }
  }

  withdrawn
}

// Says whether a row has an edge's heights or half-breadths.
fn Draft.is_edge(self, row: Size) -> Bool {
  @offsets.rows[row].line is :edge(_) and @offsets.rows[row].block is not :ends
}

// The entry that's furthest out may only be next to the misprint. So this tries the worst few on
// its battens, and blames the one whose correction clears up the most. Moving either of two marks
// may clear a section, and then their own lines decide.
fn Draft.culprit(edit self, doubts: Map<Cell, Doubt>) -> Cell? {
  entries = doubts.entry_list()
  (row, station) = (try entries.max_by(entry => entry.value.excess)).key
  rivals = entries
    .filter(entry => entry.key.0 == row or entry.key.1 == station)
    .sorted_by(entry => -entry.value.excess)

  var merits = List<(F64, F64)>()
  for rival in rivals.first_items(4) {
    (cell, value) = (rival.key, rival.value.suggested)
    merits.push((@relief(cell.0, cell.1, value), @backing(cell.0, cell.1, value)))
  }

  rivals[try merits.find_max_by(merit => merit)].key
}

// How many margins nearer to its own line's batten a correction would bring an entry.
fn Draft.backing(self, row: Size, station: Size, value: Measure) -> F64 {
  if @offsets.rows[row].block is :ends { return 0.0 }
  fair = @along_line(row, station) else return 0.0
  ((@inches(row, station) - fair.value).abs() - (value.in_inches() - fair.value).abs())
    / fair.margin
}

// How much doubt a correction would remove. The draft is left as it was.
fn Draft.relief(edit self, row: Size, station: Size, value: Measure) -> F64 {
  before = @doubt_around(row, station)
  printed = @put(row, station, value)
  after = @doubt_around(row, station)
  _ = @put(row, station, printed)
  before - after
}

fn Draft.doubt_around(self, row: Size, station: Size) -> F64 {
  @neighbors(row, station).filter_map(cell => @doubt(cell.0, cell.1)?.excess).sum()
}

fn Draft.review(self, edit doubts: Map<(Size, Size), Doubt>, row: Size, station: Size) {
  if @doubt(row, station) is some(doubt) {
    doubts[(row, station)] = doubt
  } else {
    _ = doubts.swap_remove((row, station))
  }
}

fn Draft.doubt(self, row: Size, station: Size) -> Doubt? {
  printed = (try @offsets.rows[row].cells[station]).measure
  line = @offsets.rows[row].line
  if @offsets.rows[row].block is :ends { return @doubt_end(line, station, printed) }
  if line is :edge(_) { return @doubt_edge(row, station, printed) }

  lengthwise = @along_line(row, station)
  match (lengthwise, @around_section(line, station, printed)) {
    (some(along), some(around)) => judge_by_both(printed, along, around)
    (some(only), none) | (none, some(only)) => judge(printed, only)
    (none, none) => none
  }
}

// An entry is far off its section if it's out by this many inches, and by twice the margin.
const far_off = 1.5

// `along` is the forecast of the entry's own line, and `around` is its section's.
fn judge_by_both(printed: Measure, along: Forecast, around: Forecast) -> Doubt? {
  inches = printed.in_inches()
  if along.joined(around) is some(fair)
      and [along, around].all(alone => alone.favors(fair.value, inches)) {
    return judge(printed, fair)
  }

  // A line that curves hard may be inches out itself. So it clears an entry that's far off its
  // section only if it fits the entry, and doesn't fit the section.
  if (inches - around.value).abs() <= max(2.0 * around.margin, far_off) { return none }
  doubt = try judge(printed, around)
  if not is_off(around.value, along) { return doubt }
  if is_off(inches, along) { Doubt { ..doubt, is_clear: false } } else { none }
}

// Anything under a quarter of an inch could be rounding, and is left for the plane.
const least_bump = 0.25

fn is_off(inches: F64, fair: Forecast) -> Bool {
  (inches - fair.value).abs() > max(fair.margin, least_bump)
}

fn judge(printed: Measure, fair: Forecast) -> Doubt? {
  if not is_off(printed.in_inches(), fair) { return none }

  // A misprint is usually one wrong figure, so a value that keeps the others comes first.
  nearest =
    try measure.nearest(if fair.value > -fair.margin { max(fair.value, 0.0) } else { fair.value })
  suggested = one_figure_from(printed, fair.value, fair.margin / 2.0) else nearest
  if suggested.sixteenths() == printed.sixteenths() { return none }
  Doubt { excess: (printed.in_inches() - fair.value).abs() / fair.margin, suggested }
}

// Returns the measurement that's `within` reach of a length by a change of the feet or the inches.
fn one_figure_from(printed: Measure, inches: F64, within: F64) -> Measure? {
  shift = inches - printed.in_inches()
  changes =
    [(shift / 12.0).round() * 12.0, shift.round()].filter_map(change => moved(printed, change))
  changes.first_where(
    value => (value.feet == printed.feet or value.inches == printed.inches)
      and (value.in_inches() - inches).abs() <= within
  )
}

// Moves a measurement by a whole number of inches.
fn moved(printed: Measure, inches: F64) -> Measure? {
  whole = try measure.nearest(Measure { ..printed, shade: :exact }.in_inches() + inches)
  if whole.sixteenths() == 0 { whole } else { Measure { ..whole, shade: printed.shade } }
}

// An edge lies on just one batten, so no section can tell its misprint from the entries beside it.
// An entry is let off if moving one of those would fair the edge better, which leaves a bump.
fn Draft.doubt_edge(self, row: Size, station: Size, printed: Measure) -> Doubt? {
  if @offsets.is_end(station) { return @doubt_feet(row, station, printed) }

  doubt = try judge(printed, try @along_line(row, station))
  samples = @samples(row, 0, @offsets.stations.size - 1, none)

  // With only four stations every entry ties, and rounding mustn't settle that.
  own = forecast.blame(samples, station) * 1.001
  if [station - 1, station + 1].any(other => forecast.blame(samples, other) > own) {
    none
  } else {
    doubt
  }
}

// Nothing lies beyond the end of an edge to hold its batten, so only a wrong number of feet shows.
fn Draft.doubt_feet(self, row: Size, station: Size, printed: Measure) -> Doubt? {
  fair = try @along_line(row, station)
  shift = ((fair.value - printed.in_inches()) / 12.0).round() * 12.0
  suggested = try moved(printed, shift)
  is_clear = shift != 0.0
    and fair.margin < 6.0
    and (suggested.in_inches() - fair.value).abs() <= min(fair.margin, 3.0)
  if is_clear and not @sweeps_up(row, station) {
    Doubt { excess: shift.abs() / fair.margin, suggested }
  } else {
    none
  }
}

// Says whether a row has the lowest edge's heights at one end, as a flat bottom's chine does too.
fn Draft.is_lowest(self, row: Size, end: Size) -> Bool {
  @offsets.rows[row].block is :heights
    and [end, if end == 0 { 1 } else { end - 1 }].all(
      station => @inches(row, station) == @sections[station][0][0].spot.y
    )
}

// A keel may really sweep up at its end. But it can't rise above the rest of its own section,
// unless it's the next edge that's out.
fn Draft.sweeps_up(self, row: Size, station: Size) -> Bool {
  if not @offsets.is_end(station) or not @is_lowest(row, station) { return false }

  fair = @along_line(row, station) else return false
  height = @inches(row, station)
  height > fair.value and @sections[station][0].all(mark => {
    if mark.spot.y > height - 1.0 { return true }
    mark.line is :edge(_)
      and @offsets.find_row(:heights, mark.line) is some(next)
      and @is_off_line(next, station)
  })
}

fn Draft.is_off_line(self, row: Size, station: Size) -> Bool {
  @along_line(row, station) is some(fair) and is_off(@inches(row, station), fair)
}

fn Draft.inches(self, row: Size, station: Size) -> F64 {
  entry = @offsets.rows[row].cells[station] else panic("a blank is never judged")
  entry.measure.in_inches()
}

// A chine's own end is never checked, so a line's end has to be off the profile without it too.
fn Draft.doubt_end(self, line: Line, station: Size, printed: Measure) -> Doubt? {
  chines = @edges[1..@edges.size - 1]
  doubt = try judge(printed, try @along_profile(line, station, printed, []))
  _ = try judge(printed, try @along_profile(line, station, printed, chines))
  if @is_in_end_bay(station, doubt.suggested.in_inches()) { doubt } else { none }
}

// A table can't be read if a line ends at or beyond the next station.
fn Draft.is_in_end_bay(self, station: Size, end: F64) -> Bool {
  if station == 0 { end < @inner.0 } else { end > @inner.1 }
}

// Says whether a line crosses a chine between a station and the next, and so turns a corner.
fn Draft.turns_corner(self, track: Track, bay: Size) -> Bool {
  for panel in 1..@edges.size - 1 {
    (here, next) = (@sections[bay][panel][0].spot, @sections[bay + 1][panel][0].spot)
    if track.offset(here) * track.offset(next) <= 0.0 { return true }
  }

  false
}

// The first and last stations that a line reaches from this one without turning a corner.
fn Draft.smooth_run(self, line: Line, station: Size) -> (Size, Size) {
  end = @offsets.stations.size - 1
  track = section.track(line) else return (0, end)
  if @edges.size == 2 { return (0, end) }

  var first = station, last = station
  while first > 0 and not @turns_corner(track, first - 1) { first -= 1 }
  while last < end and not @turns_corner(track, last) { last += 1 }
  (first, last)
}

// The forecast of the entry's own line, from the other stations as far as a corner each way.
fn Draft.along_line(self, row: Size, station: Size) -> Forecast? {
  (line, cells) = (@offsets.rows[row].line, @offsets.rows[row].cells)
  (first, last) = @smooth_run(line, station)
  is_inside = cells[first..station].any(cell => cell is not none)
    and cells[station + 1..last + 1].any(cell => cell is not none)
  if not is_inside and line is not :edge(_) { return none }

  forecast.along(@samples(row, first, last, station), @position(line, station))
}

// The positions and values of a row's entries, from one station to another. If one is `left_out` to
// be judged, so is an end that crowds some other station, since its rounding would tilt the batten.
fn Draft.samples(self, row: Size, first: Size, last: Size, left_out: Size?) -> List<section.Spot> {
  (line, cells) = (@offsets.rows[row].line, @offsets.rows[row].cells)
  var samples = List<section.Spot>()
  for station in first..=last {
    entry = cells[station] else continue
    is_left_out = left_out is some(judged)
      and (station == judged or ((station - judged).abs() > 1 and @is_crowded_end(line, station)))
    if not is_left_out {
      samples.push(vec2(@position(line, station), entry.measure.in_inches()))
    }
  }

  samples
}

// Says whether a line ends under an eighth of a bay from the next station.
fn Draft.is_crowded_end(self, line: Line, station: Size) -> Bool {
  if not @offsets.is_end(station) { return false }
  inward = if station == 0 { 1 } else { -1 }
  [next, beyond] = [1, 2].map(
    count => @offsets.stations[station + inward * count].position.in_inches()
  ) else panic("there are two")
  8.0 * (next - @position(line, station)).abs() < (beyond - next).abs()
}

// A line that meets a chine, to within rounding, may really cross either panel, and may graze one.
const corner_margin = 0.75

// At the first and last stations no line can back up the section, and a transom may turn sharply.
const end_caution = 1.5

// The forecast of the station's section, from its other marks.
fn Draft.around_section(self, line: Line, station: Size, printed: Measure) -> Forecast? {
  track = try section.track(line)
  found = @sections[station].filter_map(panel => {
    others = panel.filter(mark => mark.line != line).map(mark => mark.spot)
    forecast.across(others, track, printed.in_inches())
  })

  fair = try found.min_by(each_fair => (each_fair.value - printed.in_inches()).abs())
  is_at_corner = @sections[station][1..].any(panel => track.offset(panel[0].spot).abs() <= 0.0625)
  margin = if is_at_corner { max(fair.margin, corner_margin) } else { fair.margin }
  Forecast { ..fair, margin: if @offsets.is_end(station) { margin * end_caution } else { margin } }
}

// The forecast of a line's end, from the profile of the stem or the transom.
fn Draft.along_profile(
  self,
  line: Line,
  station: Size,
  printed: Measure,
  left_out: [Line],
) -> Forecast? {
  marks = @sections[station].flat_map(panel => panel)
  height = (try marks.first_where(mark => mark.line == line)).spot.y
  profile = marks
    .filter(mark => mark.line != line and not left_out.has(mark.line))
    .filter_map(mark => vec2(try @offsets.inches(:ends, mark.line, station), mark.spot.y))
  if profile.size < 2 or line is :edge(_) { return none }
  forecast.across(
    profile,
    Track { origin: vec2(0.0, height), direction: vec2(1.0, 0.0) },
    printed.in_inches(),
  )
}

pub fn Suspect.place(self, offsets: Table) -> Text {
  row = @row else return "position of station {offsets.stations[@station].name}"
  offsets.place(row, @station)
}

pub fn Suspect.entry(self, offsets: Table) -> Entry {
  row = @row else return offsets.stations[@station].entry()
  offsets.rows[row].cells[@station] else panic("a blank is never a suspect")
}
