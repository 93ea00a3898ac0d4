// Puts a suggested value into the text of a table, leaving its layout and comments alone.
import ./measure { Measure }
import ./offsets { Entry }

// Returns the text with one entry rewritten. It panics if the entry isn't at its place in the text.
pub fn apply(text: [u8], entry: Entry, value: Measure) -> List<u8> {
  require entry.start <= entry.end <= text.size
  require spells(text[entry.start..entry.end], entry.measure)

  // Every byte on either side is kept, and what's between them reads as the new value.
  spec value_end = result.size - (text.size - entry.end)
  claim entry.start < value_end <= result.size
  claim result[..entry.start] == text[..entry.start]
  claim result[value_end..] == text[entry.end..]
  claim spells(result[entry.start..value_end], value)

  proof measure.prints_and_reads_back(value)
  concat([text[..entry.start], value.text(), text[entry.end..]])
}

fn spells(word: [u8], value: Measure) -> Bool {
  (measure.parse(word) catch _ { return false }) == value
}
