// Searches a draft for its misprints, putting each right before it accuses another.
part of fairness

// Returns the suspects, and the entries that are wrong but have no clear value. It leaves the
// suspects put right in the draft.
fn correct(edit draft: Draft) -> (List<Suspect>, List<Cell>) {
  // `settled` has the printed value of each entry that's been put right.
  var doubts = Map<Cell, Doubt>(), settled = Map<Cell, Measure>()
  for row in 0..draft.offsets.rows.size {
    for station in 0..draft.offsets.stations.size { draft.review(edit doubts, row, station) }
  }

  while draft.culprit(doubts) is some((row, station)) {
    doubt = doubts.swap_remove((row, station)) else panic("the culprit is in doubt")
    settled[(row, station)] = draft.put(row, station, doubt.suggested)
    for cell in draft.neighbors(row, station) {
      if not settled.has(cell) { draft.review(edit doubts, cell.0, cell.1) }
    }
  }

  // Each is heard again with all the others put right, which may clear it or refine its value.
  var confirmed = List<Suspect>(), unclear = List<Cell>()
  for (row, station), printed in settled {
    _ = draft.put(row, station, printed)
    doubt = draft.doubt(row, station) else continue
    _ = draft.put(row, station, doubt.suggested)
    if doubt.is_clear {
      confirmed.push(Suspect { row, station, printed, suggested: doubt.suggested })
    } else {
      unclear.push((row, station))
    }
  }

  unclear.append(withdraw_feet(edit draft, edit confirmed))
  (confirmed, unclear)
}

fn Draft.review(self, edit doubts: Map<(Size, Size), Doubt>, row: Size, station: Size) {
  if @doubt(row, station) is some(doubt) {
    doubts[(row, station)] = doubt
  } else {
    _ = doubts.swap_remove((row, station))
  }
}

// The entry that's furthest out may only be next to the misprint. So this tries the worst few on
// its battens, and blames the one whose correction clears up the most. Moving either of two marks
// may clear a section, and then their own lines decide.
fn Draft.culprit(edit self, doubts: Map<Cell, Doubt>) -> Cell? {
  entries = doubts.entry_list()
  (row, station) = (try entries.max_by(entry => entry.value.excess)).key
  rivals = entries
    .filter(entry => entry.key.0 == row or entry.key.1 == station)
    .sorted_by(entry => -entry.value.excess)

  var merits = List<(F64, F64)>()
  for rival in rivals.first_items(4) {
    (cell, value) = (rival.key, rival.value.suggested)
    merits.push((@relief(cell.0, cell.1, value), @backing(cell.0, cell.1, value)))
  }

  rivals[try merits.find_max_by(merit => merit)].key
}

// How many margins nearer to its own line's batten a correction would bring an entry.
fn Draft.backing(self, row: Size, station: Size, value: Measure) -> F64 {
  if @offsets.rows[row].block is :ends { return 0.0 }
  fair = @along_line(row, station) else return 0.0
  ((@inches(row, station) - fair.value).abs() - (value.in_inches() - fair.value).abs())
    / fair.margin
}

// How much doubt a correction would remove. The draft is left as it was.
fn Draft.relief(edit self, row: Size, station: Size, value: Measure) -> F64 {
  before = @doubt_around(row, station)
  printed = @put(row, station, value)
  after = @doubt_around(row, station)
  _ = @put(row, station, printed)
  before - after
}

fn Draft.doubt_around(self, row: Size, station: Size) -> F64 {
  @neighbors(row, station).filter_map(cell => @doubt(cell.0, cell.1)?.excess).sum()
}
