// What happens to an edge's entry at the first or last station.
//
// Nothing lies beyond it to hold its batten, and a real boat often turns hardest there. So an end
// that's off its batten goes one of three ways:
// - It's a suspect if it's out by a whole number of feet (`doubt_feet`), and new feet leave that
//   end of the edge fair (`are_feet_enough`). If they don't, it's a bump.
// - It's let off if a boat could really go there. A keel may sweep up (`sweeps_up`), which rules
//   out new feet too. Any edge may carry on its own curve (`carries_on`) or round in (`rounds_in`).
// - Otherwise it's a bump, with the entry beside it (`is_unfair_end`).
part of fairness

// The forecast at an end is too rough to show anything finer than a wrong number of feet.
fn Draft.doubt_feet(self, row: Size, end: Size, printed: Measure) -> Doubt? {
  fair = try @along_line(row, end)
  shift = ((fair.value - printed.in_inches()) / 12.0).round() * 12.0
  suggested = try moved(printed, shift)
  is_out_by_feet = shift != 0.0
    and fair.margin < 6.0
    and (suggested.in_inches() - fair.value).abs() <= min(fair.margin, 3.0)
  if is_out_by_feet and not @sweeps_up(row, end) {
    Doubt { excess: shift.abs() / fair.margin, suggested, clarity: :provisional }
  } else {
    none
  }
}

// An end may have more wrong with it than its feet. Correcting those then leaves a bump near it, or
// leads to a `later` correction there. The draft has to have all the corrections in it.
fn Draft.are_feet_enough(self, end: Address, later: [Trial]) -> Bool {
  in_bumps = @edge_bumps(end.row, [], []).flat_map(bump => bump.addresses())
  not later.any(trial => is_near_end(trial.address, end))
    and not in_bumps.any(address => is_near_end(address, end))
}

// Says whether an entry is one of the edge's three at that end.
fn is_near_end(address: Address, end: Address) -> Bool {
  address.row == end.row and (address.station - end.station).abs() < 3
}

// Says whether an end is off its batten, in a way that a boat wouldn't really be.
fn Draft.is_unfair_end(self, row: Size, end: Size) -> Bool {
  @is_off_line(row, end)
    and not @carries_on(row, end)
    and not @sweeps_up(row, end)
    and not @rounds_in(row, end)
}

// Beyond its last pin, a batten can be thrown wide by a change of curve further in. So an end is
// let off if the plainer curve through the three entries beside it comes nearer to it than to the
// batten.
fn Draft.carries_on(self, row: Size, end: Size) -> Bool {
  nearest = if end == 0 { @samples(row, 1, 3) } else { @samples(row, end - 3, end - 1) }
  plain = forecast.curve_through(nearest, @position(@offsets.rows[row].line, end))
  @along_line(row, end) is some(fair)
    and (plain - @inches(row, end)).abs() < (plain - fair.value).abs()
}

// Says whether a row has the lowest edge's heights at one end, as a flat bottom's chine does too.
fn Draft.is_lowest(self, row: Size, end: Size) -> Bool {
  @offsets.rows[row].block is :heights
    and [end, if end == 0 { 1 } else { end - 1 }].all(
      station => @inches(row, station) == @sections[station][0][0].spot.y
    )
}

// A keel may really sweep up at its end. But it can't rise above the rest of its own section,
// unless it's the next edge that's out.
fn Draft.sweeps_up(self, row: Size, station: Size) -> Bool {
  if not @offsets.is_end(station) or not @is_lowest(row, station) { return false }

  fair = @along_line(row, station) else return false
  height = @inches(row, station)
  height > fair.value and @sections[station][0].all(mark => {
    if mark.spot.y > height - 1.0 { return true }
    mark.line is :edge(_)
      and @offsets.find_row(:heights, mark.line) is some(next)
      and @is_off_line(next, station)
  })
}

// The first and last stations of an edge, leaving out either end where it's the lowest and rises.
fn Draft.between_sweeps(self, row: Size) -> (Size, Size) {
  var first = 0, last = @offsets.stations.size - 1
  if @is_lowest(row, first) and @inches(row, first) > @inches(row, first + 1) { first += 1 }
  if @is_lowest(row, last) and @inches(row, last) > @inches(row, last - 1) { last -= 1 }
  (first, last)
}

// A full bow may turn in sharply to its stem, where the edge is within an inch of the keel's width.
fn Draft.rounds_in(self, row: Size, end: Size) -> Bool {
  printed = @inches(row, end)
  @offsets.rows[row].block is :half_breadths
    and @offsets.rows[row].line != @edges[0]
    and printed <= @sections[end][0][0].spot.x + 1.0
    and @along_line(row, end) is some(fair)
    and printed < fair.value
}
