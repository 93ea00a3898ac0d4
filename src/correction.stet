// Puts suggested values into the text of a table, leaving its layout and comments alone.
import ./fairness { Suspect }
import ./measure { Measure }
import ./offsets { Entry, Table }

// What a corrected copy has to hold, from the byte `from` on: the suggested value in the place of
// each accepted suspect's own entry, and the original text before, between and after those.
pub spec fn rewritten(text: [u8], offsets: Table, accepted: [Suspect], from: Int) -> [u8] {
  suspect = accepted.first() else return between(text, from, text.size)
  entry = entry_of(offsets, suspect) else return []
  between(text, from, entry.start)
    + suspect.suggested.text().bytes
    + rewritten(text, offsets, accepted[1..], entry.end)
}

spec fn between(text: [u8], from: Int, to: Int) -> [u8] {
  if 0 <= from <= to <= text.size { text[from..to] } else { [] }
}

spec fn entry_of(offsets: Table, suspect: Suspect) -> Entry? {
  match suspect.site {
    :position(station) => (try offsets.stations.get(station)).position
    :entry(at) => try (try offsets.rows.get(at.row)).cells.get(at.station)
  }
}

// Returns the text with every accepted suggestion in it. They have to be in the order of the file.
pub fn apply_all(text: [u8], offsets: Table, accepted: [Suspect]) -> List<u8> {
  claim result == rewritten(text, offsets, accepted, 0)

  // Working from the end of the file leaves the entries that are still to do in their places.
  var corrected = copy text, untouched = text.size
  for at, suspect in reverse accepted {
    invariant every from in 0..=untouched {
      rewritten(text, offsets, accepted[at..], from)
        == text[from..untouched] + rewritten(text, offsets, accepted[at..], untouched)
    }

    invariant corrected == text[..untouched] + rewritten(text, offsets, accepted[at..], untouched)

    entry = offsets.entry(suspect.site)
    if entry.end > untouched { panic("the suspects are in the order of the file") }
    corrected = apply(corrected, entry, suspect.suggested)
    untouched = entry.start
  }

  corrected
}

// Returns the text with one entry rewritten. It panics if the entry isn't at its place in the text.
fn apply(text: [u8], entry: Entry, value: Measure) -> List<u8> {
  require entry.start <= entry.end <= text.size
  require spells(text[entry.start..entry.end], entry.measure)

  // Every byte on either side is kept, and what's between them reads as the new value.
  spec value_end = result.size - (text.size - entry.end)
  claim entry.start < value_end <= result.size
  claim result[..entry.start] == text[..entry.start]
  claim result[value_end..] == text[entry.end..]
  claim spells(result[entry.start..value_end], value)

  proof measure.prints_and_reads_back(:imperial(value))
  concat([text[..entry.start], value.text(), text[entry.end..]])
}

fn spells(word: [u8], value: Measure) -> Bool {
  (measure.parse_written(word) catch _ { return false }).measure() == value
}
