// Changes the text of a table by naming what's to change, and leaves the rest as it's laid out. A
// name that fits nothing is a panic, so that no test runs on a table that it failed to spoil.
//
// An entry's name is its place as `check` words it, such as "height of sheer at station 3". A row's
// is the start of that, such as "height of sheer". This uses none of the program's code.

// `place` is none unless the word is an entry, a blank or a position.
pub data Word { text: Text, start: Size, place: Text? }

fn Word.end(self) -> Size { @start + @text.size }

// One line of the text, without its comment. `row` is none unless it has entries or positions.
pub data TextLine { row: Text?, words: List<Word> }

table noun_under(heading: Str) -> Str? {
  "heights"       => "height"
  "half-breadths" => "half-breadth"
  "diagonals"     => "distance"
  "ends"          => "end"
  else            => none
}

fn words_of(line: Str, line_start: Size) -> List<Word> {
  var words = List<Word>(), at = 0
  for word in line.cut('#').0.words() {
    at += line[at..].find_bytes(word) else panic("it's in the line")
    words.push(Word { text: word, start: line_start + at, place: none })
    at += word.size
  }

  words
}

// Returns the lines that have any words.
pub fn lines_of(text: Str) -> List<TextLine> {
  var lines = List<TextLine>(), stations = List<Text>(), noun = "", start = 0
  for line in text.split('\n') {
    var words = words_of(line, start)
    start += line.size + 1
    texts = words.map(word => word.text)
    first = texts.first() else continue
    if first == "station" { stations = copy texts[1..] }
    if noun_under(first) is some(next) { noun = next }

    var row: Text? = none
    if first == "position" {
      row = "position"
      for i, name in stations { words[i + 1].place = "position of station {name}" }
    } else if not noun.is_empty() and words.size > 1 {
      columns = if noun == "end" { [stations[0], stations[stations.size - 1]] } else { stations }
      label_size = words.size - columns.size
      name = "{noun} of {texts[..label_size].join(" ")}"
      for i, column in columns { words[label_size + i].place = "{name} at station {column}" }
      row = name
    }

    lines.push(TextLine { row, words })
  }

  lines
}

// Returns all the words of a row, its label included.
pub fn row_named(text: Str, row: Str) -> List<Word> {
  [only] = lines_of(text).filter(line => line.row == row) else panic("no one row is {row}")
  only.words
}

fn spliced(text: Str, from: Size, to: Size, words: Str) -> Text {
  "{text[..from]}{words}{text[to..]}"
}

pub fn with_entry(text: Str, place: Str, value: Str) -> Text {
  [only] = lines_of(text).flat_map(line => line.words.filter(word => word.place == place))
    else panic("no one entry is {place}")
  spliced(text, only.start, only.end(), value)
}

// Each change is a place and its new value.
pub fn with_entries(text: Str, changes: [(Text, Text)]) -> Text {
  var changed = copy text
  for (place, value) in changes { changed = with_entry(changed, place, value) }
  changed
}

// Gives some rows the same value at every station.
pub fn with_level_rows(text: Str, rows: [Str], value: Str) -> Text {
  places = rows.flat_map(row => row_named(text, row).filter_map(word => word.place))
  with_entries(text, places.map(place => (place, "{value}")))
}

pub fn with_label(text: Str, row: Str, label: Str) -> Text {
  words = row_named(text, row).filter(word => word.place is none)
  spliced(text, words[0].start, words[words.size - 1].end(), label)
}

pub fn without_rows(text: Str, rows: [Str]) -> Text {
  var rest = copy text
  for row in rows {
    words = row_named(rest, row)
    rest = spliced(rest, words[0].start, words[words.size - 1].end(), "")
  }

  rest
}

// Replaces some words wherever they are. It's for what has no place, such as a heading.
pub fn reworded(text: Str, words: Str, replacement: Str) -> Text {
  if not text.contains(words) { panic("the table doesn't say {words}") }
  text.replace(words, replacement)
}

const small = """
  station a b c  # 1-0-0
  position 0-0-0 1-0-0 2-0-0
  heights
  buttock 1-0-0   1-0-0   1-0-0   -
  ends
  buttock 1-0-0   0-1-0   1-0-0
  """

test "only the entry that's named is changed, though others are spelled the same" {
  expect with_entries(small, [
    ("position of station b", "x"),
    ("height of buttock 1-0-0 at station b", "y"),
    ("end of buttock 1-0-0 at station c", "z"),
  ]) == """
    station a b c  # 1-0-0
    position 0-0-0 x 2-0-0
    heights
    buttock 1-0-0   1-0-0   y   -
    ends
    buttock 1-0-0   0-1-0   z
    """
}

test "a row can be leveled, relabeled or left out" {
  row = "height of buttock 1-0-0"
  expect with_level_rows(small, [row], "x").lines()[3] == "buttock 1-0-0   x   x   x"
  expect with_label(small, row, "keel").lines()[3] == "keel   1-0-0   1-0-0   -"
  expect without_rows(small, [row]).lines()[3] == ""
}
