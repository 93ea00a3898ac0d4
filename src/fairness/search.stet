// Searches a draft for its misprints, putting each right before it accuses another.
part of fairness

// A correction that has been made in the draft.
data Trial { address: Address, printed: Measure, doubt: Doubt }

// The `unclear` entries are wrong, but have no value that can be suggested.
data Verdicts { suspects: List<Trial> = [], unclear: List<Address> = [] }

// Leaves the suspects put right in the draft.
fn Draft.search(edit self) -> Verdicts {
  corrected = @correct_worst_first()
  trials = @hear_again(corrected)
  @give_verdicts(trials)
}

// Corrects entries until no other is in doubt. Returns the printed value of each, in that order.
fn Draft.correct_worst_first(edit self) -> Map<Address, Measure> {
  var doubts = Map<Address, Doubt>(), corrected = Map<Address, Measure>()
  for row in 0..@offsets.rows.size {
    for station in 0..@offsets.stations.size { @review(edit doubts, Address { row, station }) }
  }

  while @culprit(doubts) is some(culprit) {
    doubt = doubts.swap_remove(culprit) else panic("the culprit is in doubt")
    corrected[culprit] = @put(culprit, doubt.suggested)
    for neighbor in @neighbors(culprit) {
      if not corrected.has(neighbor) { @review(edit doubts, neighbor) }
    }
  }

  corrected
}

// Judges each entry again with all the others put right, which may let it off or refine its value.
fn Draft.hear_again(edit self, corrected: Map<Address, Measure>) -> List<Trial> {
  var trials = List<Trial>()
  for address, printed in corrected {
    _ = @put(address, printed)
    doubt = @doubt(address) else continue
    _ = @put(address, doubt.suggested)
    trials.push(Trial { address, printed, doubt })
  }

  trials
}

// Decides which of the corrections to suggest. They're in the order that they were found.
fn Draft.give_verdicts(edit self, take trials: List<Trial>) -> Verdicts {
  var verdicts = Verdicts {}
  while not trials.is_empty() {
    trial = trials.remove(0)
    match trial.doubt.clarity {
      :clear => verdicts.suspects.push(trial)
      :unclear => verdicts.unclear.push(trial.address)
      :provisional if @are_feet_enough(trial.address, trials) => verdicts.suspects.push(trial)
      :provisional => {
        // The wrong feet may have led to the later corrections beside them, so those fall too.
        fallen = [trial] + trials.filter(later => is_near_end(later.address, trial.address))
        for each_trial in fallen { _ = @put(each_trial.address, each_trial.printed) }
        trials.retain(later => not fallen.has(later))
        verdicts.unclear.push(trial.address)
      }
    }
  }

  verdicts
}

fn Draft.review(self, edit doubts: Map<Address, Doubt>, address: Address) {
  if @doubt(address) is some(doubt) {
    doubts[address] = doubt
  } else {
    _ = doubts.swap_remove(address)
  }
}

// The entry that's furthest out may only be next to the misprint. So this tries the worst few on
// its battens, and blames the one whose correction clears up the most. Moving either of two marks
// may clear a section, and then their own lines decide.
fn Draft.culprit(edit self, doubts: Map<Address, Doubt>) -> Address? {
  entries = doubts.entry_list()
  worst = (try entries.max_by(entry => entry.value.excess)).key
  rivals = entries
    .filter(entry => entry.key.row == worst.row or entry.key.station == worst.station)
    .sorted_by(entry => -entry.value.excess)

  var merits = List<(F64, F64)>()
  for rival in rivals.first_items(4) {
    (address, value) = (rival.key, rival.value.suggested)
    merits.push((@relief(address, value), @backing(address, value)))
  }

  rivals[try merits.find_max_by(merit => merit)].key
}

// How many margins nearer to its own line's batten a correction would bring an entry.
fn Draft.backing(self, address: Address, value: Measure) -> F64 {
  Address { row, station } = address
  if @offsets.rows[row].block is :ends { return 0.0 }
  fair = @along_line(row, station) else return 0.0
  ((@inches(row, station) - fair.value).abs() - (value.in_inches() - fair.value).abs())
    / fair.margin
}

// How much doubt a correction would remove. The draft is left as it was.
fn Draft.relief(edit self, address: Address, value: Measure) -> F64 {
  before = @doubt_around(address)
  printed = @put(address, value)
  after = @doubt_around(address)
  _ = @put(address, printed)
  before - after
}

fn Draft.doubt_around(self, address: Address) -> F64 {
  @neighbors(address).filter_map(neighbor => @doubt(neighbor)?.excess).sum()
}
