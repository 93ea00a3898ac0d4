// The rules for an edge's entries at the first and last stations.
part of fairness

// Nothing lies beyond the end of an edge to hold its batten, so only a wrong number of feet shows.
fn Draft.doubt_feet(self, row: Size, station: Size, printed: Measure) -> Doubt? {
  fair = try @along_line(row, station)
  shift = ((fair.value - printed.in_inches()) / 12.0).round() * 12.0
  suggested = try moved(printed, shift)
  is_clear = shift != 0.0
    and fair.margin < 6.0
    and (suggested.in_inches() - fair.value).abs() <= min(fair.margin, 3.0)
  if is_clear and not @sweeps_up(row, station) {
    Doubt { excess: shift.abs() / fair.margin, suggested }
  } else {
    none
  }
}

// An edge's end may have more wrong with it than its feet. Correcting those then leaves a bump in
// its three entries, or goes on to make a suspect of one. Such suggestions are taken back, in the
// draft too, and this returns their ends. The suspects are in the order that they were found.
fn withdraw_feet(edit draft: Draft, edit suspects: List<Suspect>) -> List<Address> {
  var withdrawn = List<Address>()
  for first in copy suspects {
    (some(row), some(at)) = (first.row, suspects.find(first)) else continue
    end = first.station
    if not draft.is_edge(row) or not draft.offsets.is_end(end) { continue }

    led_to =
      suspects[at..].filter(suspect => suspect.row == row and (suspect.station - end).abs() < 3)
    bumps = draft.bumps_in(row, [], [])
    if led_to.size > 1
        or bumps.any(bump => bump.stations.any(station => (station - end).abs() < 3)) {
      for suspect in led_to {
        _ = draft.put(Address { row, station: suspect.station }, suspect.printed)
      }

      suspects.retain(suspect => not led_to.has(suspect))
      withdrawn.push(Address { row, station: end })
    }
  }

  withdrawn
}

// Beyond its last pin, a batten can be thrown wide by a change of curve further in. So an end is
// let off if the plainer curve through the three entries beside it comes nearer to it than to the
// batten.
fn Draft.carries_on(self, row: Size, end: Size) -> Bool {
  nearest = if end == 0 { @samples(row, 1, 3, none) } else { @samples(row, end - 3, end - 1, none) }
  plain = forecast.curve_through(nearest, @position(@offsets.rows[row].line, end))
  @along_line(row, end) is some(fair)
    and (plain - @inches(row, end)).abs() < (plain - fair.value).abs()
}

// Says whether a row has the lowest edge's heights at one end, as a flat bottom's chine does too.
fn Draft.is_lowest(self, row: Size, end: Size) -> Bool {
  @offsets.rows[row].block is :heights
    and [end, if end == 0 { 1 } else { end - 1 }].all(
      station => @inches(row, station) == @sections[station][0][0].spot.y
    )
}

// A keel may really sweep up at its end. But it can't rise above the rest of its own section,
// unless it's the next edge that's out.
fn Draft.sweeps_up(self, row: Size, station: Size) -> Bool {
  if not @offsets.is_end(station) or not @is_lowest(row, station) { return false }

  fair = @along_line(row, station) else return false
  height = @inches(row, station)
  height > fair.value and @sections[station][0].all(mark => {
    if mark.spot.y > height - 1.0 { return true }
    mark.line is :edge(_)
      and @offsets.find_row(:heights, mark.line) is some(next)
      and @is_off_line(next, station)
  })
}

// A full bow may turn in sharply to its stem, where the edge is within an inch of the keel's width.
fn Draft.rounds_in(self, row: Size, end: Size) -> Bool {
  printed = @inches(row, end)
  @offsets.rows[row].block is :half_breadths
    and @offsets.rows[row].line != @edges[0]
    and printed <= @sections[end][0][0].spot.x + 1.0
    and @along_line(row, end) is some(fair)
    and printed < fair.value
}
