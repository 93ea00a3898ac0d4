// Asks each batten through an entry where it would lie without that entry.
part of fairness

// The forecast of the entry's own line, from the other stations as far as a corner each way.
fn Draft.along_line(self, row: Size, station: Size) -> Forecast? {
  (line, cells) = (@offsets.rows[row].line, @offsets.rows[row].cells)
  (first, last) = @smooth_run(line, station)
  is_inside = cells[first..station].any(cell => cell is not none)
    and cells[station + 1..last + 1].any(cell => cell is not none)
  if not is_inside and line is not :edge(_) { return none }

  forecast.along(@samples_to_judge(row, station, first, last), @position(line, station))
}

fn Draft.is_off_line(self, row: Size, station: Size) -> Bool {
  @along_line(row, station) is some(fair) and is_off(@inches(row, station), fair)
}

// The first and last stations that a line reaches from this one without turning a corner.
fn Draft.smooth_run(self, line: Line, station: Size) -> (Size, Size) {
  end = @offsets.stations.size - 1
  track = section.track(line) else return (0, end)
  if @edges.size == 2 { return (0, end) }

  var first = station, last = station
  while first > 0 and not @turns_corner(track, first - 1) { first -= 1 }
  while last < end and not @turns_corner(track, last) { last += 1 }
  (first, last)
}

// Says whether a line crosses a chine between a station and the next, and so turns a corner.
fn Draft.turns_corner(self, track: Track, bay: Size) -> Bool {
  for panel in 1..@edges.size - 1 {
    (here, next) = (@sections[bay][panel][0].spot, @sections[bay + 1][panel][0].spot)
    if track.offset(here) * track.offset(next) <= 0.0 { return true }
  }

  false
}

// The positions and values of a row's entries, from one station to another.
fn Draft.samples(self, row: Size, first: Size, last: Size) -> List<Spot> {
  @samples_where(row, first, last, _ => true)
}

// The samples that an entry is judged by, which leave out the entry itself. They also leave out an
// end that's close to another station, since the rounding between those two would tilt the batten.
fn Draft.samples_to_judge(self, row: Size, judged: Size, first: Size, last: Size) -> List<Spot> {
  from = if judged > first + 1 and @is_close_end(row, first) { first + 1 } else { first }
  to = if judged < last - 1 and @is_close_end(row, last) { last - 1 } else { last }
  @samples_where(row, from, to, station => station != judged)
}

fn Draft.samples_where(
  self,
  row: Size,
  first: Size,
  last: Size,
  is_kept: fn(Size) -> Bool,
) -> List<Spot> {
  (line, cells) = (@offsets.rows[row].line, @offsets.rows[row].cells)
  var samples = List<Spot>()
  for station in first..=last {
    entry = cells[station] else continue
    if is_kept(station) {
      samples.push(vec2(@position(line, station), entry.in_inches()))
    }
  }

  samples
}

// Says whether a row's line ends close to the next station, for the length of the bay beyond that.
fn Draft.is_close_end(self, row: Size, station: Size) -> Bool {
  if not @offsets.is_end(station) or @offsets.rows[row].cells[station] is none { return false }
  inward = if station == 0 { 1 } else { -1 }
  [next, beyond] = [1, 2].map(
    count => @offsets.stations[station + inward * count].position.in_inches()
  ) else panic("there are two")
  end = @position(@offsets.rows[row].line, station)
  Job.judging_by_an_end.is_close((next - end).abs(), (beyond - next).abs())
}

// A line that meets a chine, to within rounding, may really cross either panel, and may graze one.
const corner_margin = 0.75

// At the first and last stations no line can back up the section, and a transom may turn sharply.
const end_caution = 1.5

// The forecast of the station's section, from its other marks.
fn Draft.around_section(self, line: Line, station: Size, printed: Measure) -> Forecast? {
  track = try section.track(line)
  found = @sections[station].filter_map(panel => {
    others = panel.filter(mark => mark.line != line).map(mark => mark.spot)
    forecast.across(others, track, printed.in_inches())
  })

  fair = try found.min_by(each_fair => (each_fair.value - printed.in_inches()).abs())
  is_at_corner = @sections[station][1..].any(panel => track.offset(panel[0].spot).abs() <= 0.0625)
  margin = if is_at_corner { max(fair.margin, corner_margin) } else { fair.margin }
  Forecast { ..fair, margin: if @offsets.is_end(station) { margin * end_caution } else { margin } }
}

// The forecast of a line's end, from the profile of the stem or the transom.
fn Draft.along_profile(
  self,
  line: Line,
  station: Size,
  printed: Measure,
  left_out: [Line],
) -> Forecast? {
  marks = @sections[station].flat_map(panel => panel)
  height = (try marks.first_where(mark => mark.line == line)).spot.y
  profile = marks
    .filter(mark => mark.line != line and not left_out.has(mark.line))
    .filter_map(mark => vec2(try @offsets.inches(:ends, mark.line, station), mark.spot.y))
  if profile.size < 2 or line is :edge(_) { return none }
  forecast.across(
    profile,
    Track { origin: vec2(0.0, height), direction: vec2(1.0, 0.0) },
    printed.in_inches(),
  )
}
