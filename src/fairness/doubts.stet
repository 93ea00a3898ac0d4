// Decides from its battens' forecasts whether one entry is in doubt, and what it should be.
part of fairness

// `excess` is how many margins the entry is from its forecast, and is more than 1.
data Doubt { excess: F64, suggested: Measure, clarity: Clarity = :clear }

// How far a doubt's value can be trusted.
type Clarity =
  | clear    // It can be suggested.
  | unclear  // It only stands in while the others are judged, and the entry is a bump.
  // It's new feet for an edge's end, which can't be judged until the rest is settled.
  | provisional

fn Draft.doubt(self, address: Address) -> Doubt? {
  Address { row, station } = address
  printed = (try @offsets.rows[row].cells[station]).measure
  line = @offsets.rows[row].line
  if @offsets.rows[row].block is :ends { return @doubt_end(line, station, printed) }
  if line is :edge(_) { return @doubt_edge(row, station, printed) }

  lengthwise = @along_line(row, station)
  match (lengthwise, @around_section(line, station, printed)) {
    (some(along), some(around)) => judge_by_both(printed, along, around)
    (some(only), none) | (none, some(only)) => judge(printed, only)
    (none, none) => none
  }
}

// An entry is far off its section if it's out by this many inches, and by twice the margin.
const far_off = 1.5

// `along` is the forecast of the entry's own line, and `around` is its section's.
fn judge_by_both(printed: Measure, along: Forecast, around: Forecast) -> Doubt? {
  inches = printed.in_inches()
  if along.joined(around) is some(fair)
      and [along, around].all(alone => alone.favors(fair.value, inches)) {
    return judge(printed, fair)
  }

  // A line that curves hard may be inches out itself. So it clears an entry that's far off its
  // section only if it fits the entry, and doesn't fit the section.
  if (inches - around.value).abs() <= max(2.0 * around.margin, far_off) { return none }
  doubt = try judge(printed, around)
  if not is_off(around.value, along) { return doubt }
  if is_off(inches, along) { Doubt { ..doubt, clarity: :unclear } } else { none }
}

// Anything under a quarter of an inch could be rounding, and is left for the plane.
const least_bump = 0.25

fn is_off(inches: F64, fair: Forecast) -> Bool {
  (inches - fair.value).abs() > max(fair.margin, least_bump)
}

fn judge(printed: Measure, fair: Forecast) -> Doubt? {
  if not is_off(printed.in_inches(), fair) { return none }

  // A misprint is usually one wrong figure, so a value that keeps the others comes first.
  nearest =
    try measure.nearest(if fair.value > -fair.margin { max(fair.value, 0.0) } else { fair.value })
  suggested = one_figure_from(printed, fair.value, fair.margin / 2.0) else nearest
  if suggested.sixteenths() == printed.sixteenths() { return none }
  Doubt { excess: (printed.in_inches() - fair.value).abs() / fair.margin, suggested }
}

// Returns the measurement that's `within` reach of a length by a change of the feet or the inches.
fn one_figure_from(printed: Measure, inches: F64, within: F64) -> Measure? {
  shift = inches - printed.in_inches()
  changes =
    [(shift / 12.0).round() * 12.0, shift.round()].filter_map(change => moved(printed, change))
  changes.first_where(
    value => (value.feet == printed.feet or value.inches == printed.inches)
      and (value.in_inches() - inches).abs() <= within
  )
}

// Moves a measurement by a whole number of inches.
fn moved(printed: Measure, inches: F64) -> Measure? {
  whole = try measure.nearest(Measure { ..printed, shade: :exact }.in_inches() + inches)
  if whole.sixteenths() == 0 { whole } else { Measure { ..whole, shade: printed.shade } }
}

// An edge lies on just one batten, so no section can tell its misprint from the entries beside it.
// An entry is let off if moving one of those would fair the edge better, which leaves a bump.
fn Draft.doubt_edge(self, row: Size, station: Size, printed: Measure) -> Doubt? {
  if @offsets.is_end(station) { return @doubt_feet(row, station, printed) }

  doubt = try judge(printed, try @along_line(row, station))
  samples = @samples(row, 0, @offsets.stations.size - 1)

  // With only four stations every entry ties, and rounding mustn't settle that.
  own = forecast.blame(samples, station) * 1.001
  if [station - 1, station + 1].any(other => forecast.blame(samples, other) > own) {
    none
  } else {
    doubt
  }
}

// A chine's own end is never checked, so a line's end has to be off the profile without it too.
fn Draft.doubt_end(self, line: Line, station: Size, printed: Measure) -> Doubt? {
  chines = @edges[1..@edges.size - 1]
  doubt = try judge(printed, try @along_profile(line, station, printed, []))
  _ = try judge(printed, try @along_profile(line, station, printed, chines))
  if @is_in_end_bay(station, doubt.suggested.in_inches()) { doubt } else { none }
}
