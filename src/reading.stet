// Reads a table of offsets from its text. README.md describes the layout.
import ./measure { Written }
import ./offsets { Block, Entry, Line, Row, Station, Table }

// `line_number` is none for something that's missing from the whole table.
pub data Mistake { line_number: Int?, message: Text }

pub Mistake is Shown {
  fn text(self) -> Text {
    if @line_number is some(number) { "line {number}: {@message}" } else { @message }
  }
}

data Word { text: Text, start: Size }

type Reader {
  boat: Text = "",
  names: List<Text> = [],
  stations: List<Station> = [],
  block: Block? = none,
  rows: List<Row> = [],
  line_number: Int = 0,
}

const byte_order_mark = "\u{feff}"

pub fn read(text: Str) -> Table {
  var reader = Reader {}
  var start = if text.starts_with(byte_order_mark) { byte_order_mark.size } else { 0 }
  for line in text[start..].split('\n') {
    reader.line_number += 1
    reader.read_line(words_of(line, start))
    start += line.size + 1
  }

  if reader.stations.is_empty() {
    fail Mistake { line_number: none, message: "the table needs a station row and a position row" }
  }

  offsets = Table { boat: reader.boat, stations: reader.stations, rows: reader.rows }
  if first_gap(offsets) is some(message) { fail Mistake { line_number: none, message } }
  offsets
}

// Returns the words before any comment, given where in the file the line starts.
fn words_of(line: Str, line_start: Size) -> List<Word> {
  var words = List<Word>(), at = 0
  for word in line.words() {
    if word.starts_with("#") { break }
    at += line[at..].find_bytes(word) else panic("a line holds its own words")
    words.push(Word { text: word, start: line_start + at })
    at += word.size
  }

  words
}

fn Reader.mistake(self, message: Str) -> Mistake { Mistake { line_number: @line_number, message } }

fn Reader.read_line(edit self, words: [Word]) {
  first = words.first() else return
  rest = words[1..]
  if Block.all.first_where(block => block.heading == first.text) is some(block) {
    if not rest.is_empty() { fail @mistake("{block.heading} goes on a line of its own") }
    @block = block
    return
  }

  match first.text {
    "boat" => @boat = rest.map(word => word.text).join(" ")
    "station" => @read_names(rest)
    "position" => @read_positions(rest)
    else => @read_row(first.text, rest)
  }
}

fn Reader.read_names(edit self, words: [Word]) {
  if not @names.is_empty() { fail @mistake("there's already a station row") }
  if words.size < 3 { fail @mistake("a curve needs at least 3 stations") }
  @names = words.map(word => word.text)
}

fn Reader.read_positions(edit self, words: [Word]) {
  if @names.is_empty() { fail @mistake("the station row has to come first") }
  if not @stations.is_empty() { fail @mistake("there's already a position row") }
  if words.size != @names.size {
    fail @mistake("expected {@names.size} positions, but found {words.size}")
  }

  for index, word in words {
    position = @read_entry(word)
    if @stations.last() is some(before) and before.position.sixteenths() >= position.sixteenths() {
      fail @mistake(
        "positions have to increase, but {position.written} comes after {before.position.written}"
      )
    }

    @stations.push(Station { name: @names[index], position })
  }
}

fn Reader.read_length(self, word: Word) -> Written {
  measure.parse_written(word.text) catch problem {
    fail @mistake("can't read {word.text}: {problem.message}")
  }
}

// Returns the line that a row is for, and the lengths that follow the first word of its label.
fn Reader.read_label(self, first: Str, rest: [Word]) -> (Line, List<Written>) {
  match first {
    "waterline" => {
      [word, ..] = rest else fail @mistake("a waterline needs its height")
      height = @read_length(word)
      (:waterline(height.measure()), [height])
    }
    "buttock" => {
      [word, ..] = rest else fail @mistake("a buttock needs its half-breadth")
      half_breadth = @read_length(word)
      (:buttock(half_breadth.measure()), [half_breadth])
    }
    "diagonal" => {
      [top, foot, ..] = rest else fail @mistake("a diagonal needs its height and its reach")
      height = @read_length(top)
      reach = @read_length(foot)
      if height.measure().sixteenths() == 0 or reach.measure().sixteenths() == 0 {
        fail @mistake("a diagonal's height and reach can't be zero")
      }

      (:diagonal(height.measure(), reach.measure()), [height, reach])
    }
    else => (:edge(first), [])
  }
}

table belongs(block: Block, line: Line) -> Bool {
  :ends                      | _               => true
  :heights or :half_breadths | :edge(_)        => true
  :heights                   | :buttock(_)     => true
  :half_breadths             | :waterline(_)   => true
  :diagonals                 | :diagonal(_, _) => true
  _                          | _               => false
}

fn Reader.read_row(edit self, first: Str, rest: [Word]) {
  if @stations.is_empty() {
    fail @mistake("the station and position rows have to come first")
  }

  block = @block else fail @mistake("a row goes under heights, half-breadths, diagonals or ends")
  (line, lengths) = @read_label(first, rest)
  label = first + lengths.map(length => " {length}").join("")
  if not belongs(block, line) {
    fail @mistake("{label} doesn't belong under {block.heading}")
  }

  if @rows.first_where(row => row.block == block and row.line == line) is some(earlier) {
    aside = if earlier.label == label { "" } else { ", as {earlier.label}" }
    fail @mistake("{label} is already under {block.heading}{aside}")
  }

  words = rest[lengths.size..]
  expected = if block is :ends { 2 } else { @stations.size }
  if words.size != expected {
    fail @mistake(
      "expected {expected} entries for {label}, but found {words.size} (write - for a blank)"
    )
  }

  var cells = List<Entry?>()
  for word in words { cells.push(@read_cell(word)) }
  if block is :ends { cells = @spread_ends(cells[0], cells[1]) }
  @rows.push(Row { block, line, label, cells })
}

fn Reader.read_entry(self, word: Word) -> Entry {
  Entry(@read_length(word), word.start, word.start + word.text.size)
}

fn Reader.read_cell(self, word: Word) -> Entry? {
  if word.text == "-" { none } else { @read_entry(word) }
}

// Puts the two ends of a line in the first and last columns.
fn Reader.spread_ends(self, first: Entry?, last: Entry?) -> List<Entry?> {
  second = @stations[1]
  if first is some(entry) and entry.sixteenths() >= second.position.sixteenths() {
    fail @mistake("{entry.written} has to be before station {second.name}")
  }

  second_last = @stations[@stations.size - 2]
  if last is some(entry) and entry.sixteenths() <= second_last.position.sixteenths() {
    fail @mistake("{entry.written} has to be past station {second_last.name}")
  }

  var cells = List<Entry?>()
  cells.grow_to(@stations.size, none)
  cells[0] = first
  cells[cells.size - 1] = last
  cells
}

// Says what the table still needs before it describes a hull.
fn first_gap(offsets: Table) -> Text? {
  for row in offsets.rows {
    if row.line is :edge(_) and edge_gap(offsets, row.line) is some(gap) { return gap }
    if row.block is :ends and end_gap(offsets, row) is some(gap) { return gap }
  }

  if offsets.rows.count(row => row.block is :heights and row.line is :edge(_)) < 2 {
    return "the table needs at least two edges, such as a sheer and a rabbet"
  }

  none
}

fn edge_gap(offsets: Table, edge: Line) -> Text? {
  for block in [Block.heights, :half_breadths] {
    row = offsets.find_row(block, edge) else return "{edge} needs a row under {block.heading}"
    if offsets.rows[row].cells.find_where(cell => cell is none) is some(station) {
      return "{edge} needs a {block.noun} at station {offsets.stations[station].name}"
    }
  }

  none
}

fn end_gap(offsets: Table, ends: Row) -> Text? {
  for index, station in offsets.stations {
    if ends.cells[index] is none { continue }
    is_measured = offsets.rows.any(
      row => row.block is not :ends and row.line == ends.line and row.cells[index] is not none
    )
    if not is_measured {
      return "{ends.label} ends at station {station.name}, but has no entry there"
    }
  }

  none
}
