// Searches a draft for its misprints, putting each right before it accuses another.
part of fairness

// Returns the suspects, and the entries that are wrong but have no clear value. It leaves the
// suspects put right in the draft.
fn correct(edit draft: Draft) -> (List<Suspect>, List<Address>) {
  // `settled` has the printed value of each entry that's been put right.
  var doubts = Map<Address, Doubt>(), settled = Map<Address, Measure>()
  for row in 0..draft.offsets.rows.size {
    for station in 0..draft.offsets.stations.size {
      draft.review(edit doubts, Address { row, station })
    }
  }

  while draft.culprit(doubts) is some(culprit) {
    doubt = doubts.swap_remove(culprit) else panic("the culprit is in doubt")
    settled[culprit] = draft.put(culprit, doubt.suggested)
    for neighbor in draft.neighbors(culprit) {
      if not settled.has(neighbor) { draft.review(edit doubts, neighbor) }
    }
  }

  // Each is heard again with all the others put right, which may clear it or refine its value.
  var confirmed = List<Suspect>(), unclear = List<Address>()
  for address, printed in settled {
    _ = draft.put(address, printed)
    doubt = draft.doubt(address) else continue
    _ = draft.put(address, doubt.suggested)
    if doubt.is_clear {
      confirmed.push(Suspect {
        row: address.row,
        station: address.station,
        printed,
        suggested: doubt.suggested,
      })
    } else {
      unclear.push(address)
    }
  }

  unclear.append(withdraw_feet(edit draft, edit confirmed))
  (confirmed, unclear)
}

fn Draft.review(self, edit doubts: Map<Address, Doubt>, address: Address) {
  if @doubt(address) is some(doubt) {
    doubts[address] = doubt
  } else {
    _ = doubts.swap_remove(address)
  }
}

// The entry that's furthest out may only be next to the misprint. So this tries the worst few on
// its battens, and blames the one whose correction clears up the most. Moving either of two marks
// may clear a section, and then their own lines decide.
fn Draft.culprit(edit self, doubts: Map<Address, Doubt>) -> Address? {
  entries = doubts.entry_list()
  worst = (try entries.max_by(entry => entry.value.excess)).key
  rivals = entries
    .filter(entry => entry.key.row == worst.row or entry.key.station == worst.station)
    .sorted_by(entry => -entry.value.excess)

  var merits = List<(F64, F64)>()
  for rival in rivals.first_items(4) {
    (address, value) = (rival.key, rival.value.suggested)
    merits.push((@relief(address, value), @backing(address, value)))
  }

  rivals[try merits.find_max_by(merit => merit)].key
}

// How many margins nearer to its own line's batten a correction would bring an entry.
fn Draft.backing(self, address: Address, value: Measure) -> F64 {
  Address { row, station } = address
  if @offsets.rows[row].block is :ends { return 0.0 }
  fair = @along_line(row, station) else return 0.0
  ((@inches(row, station) - fair.value).abs() - (value.in_inches() - fair.value).abs())
    / fair.margin
}

// How much doubt a correction would remove. The draft is left as it was.
fn Draft.relief(edit self, address: Address, value: Measure) -> F64 {
  before = @doubt_around(address)
  printed = @put(address, value)
  after = @doubt_around(address)
  _ = @put(address, printed)
  before - after
}

fn Draft.doubt_around(self, address: Address) -> F64 {
  @neighbors(address).filter_map(neighbor => @doubt(neighbor)?.excess).sum()
}
