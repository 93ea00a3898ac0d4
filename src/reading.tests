import ./editing { reworded, with_entries, with_entry, with_label }

const punt = """
  boat Little Punt  # from a magazine
  station   bow    1      stern
  position  0-0-0  4-0-0  8-0-0

  heights
  sheer          1-6-0  1-4-0+  1-5-0
  buttock 0-6-0  -      0-1-2   0-3-7-
  keel           0-6-0  0-0-0   0-3-0

  half-breadths
  sheer            0-10-0  1-10-5  1-4-0
  waterline 1-0-0  0-6-0   1-9-0   1-2-0
  keel             0-0-0   0-0-0   0-0-0

  diagonals
  diagonal 1-6-0 2-0-0  -  1-8-0  -

  ends
  sheer  0-0-0  -
  keel   1-0-0  -
  """

fn complaint(text: Str) -> Text {
  _ = read(text) catch mistake { return "{mistake}" }
  "no complaint"
}

test "reprints every entry as it was written" {
  expect read(punt).reprint() == """
    boat Little Punt

    station                  bow       1   stern
    position               0-0-0   4-0-0   8-0-0

    heights
    sheer                  1-6-0  1-4-0+   1-5-0
    buttock 0-6-0              -   0-1-2  0-3-7-
    keel                   0-6-0   0-0-0   0-3-0

    half-breadths
    sheer                 0-10-0  1-10-5   1-4-0
    waterline 1-0-0        0-6-0   1-9-0   1-2-0
    keel                   0-0-0   0-0-0   0-0-0

    diagonals
    diagonal 1-6-0 2-0-0       -   1-8-0       -

    ends
    sheer                  0-0-0               -
    keel                   1-0-0               -

    """
}

test "any measurements come through reading and reprinting word for word" (cells: [Written?; 3]) {
  row = cells.map(cell => if cell is some(length) { "{length}" } else { "-" }).join(" ")
  text = "{reworded(punt, "# from a magazine", "")}\nheights\nbuttock 1-0-0 {row}"
  expect read(text).reprint().words().list() == text.words().list()
}

test "positions, labels and ends are reprinted in the form that each was written in" {
  var text = with_entries(reworded(punt, "# from a magazine", ""), [
    ("position of station 1", "1220mm"),
    ("height of keel at station bow", "152mm"),
    ("half-breadth of waterline 1-0-0 at station bow", "152mm"),
  ])
  text = with_label(text, "height of buttock 0-6-0", "buttock 152mm")
  diagonal = each("diagonal 457mm 2-0-0", "diagonal 1-6-0 611mm")
  text = with_label(text, "distance of diagonal 1-6-0 2-0-0", diagonal)
  text += "\nwaterline 305mm 77mm -"
  expect read(text).reprint().words().list() == text.words().list()
}

test "a line goes by either form under ends" {
  (listed, ended) =
    each(("305mm", "1-0-0"), ("1-0-0", "305mm"), ("306mm", "307mm"), ("1-0-0+", "306mm"))
  text = with_label(punt, "half-breadth of waterline 1-0-0", "waterline {listed}")
  offsets = read("{text}\nwaterline {ended} 76mm -")
  line = Line.waterline(measure.parse_written(listed).measure())
  expect offsets.inches(:ends, line, 0) == 3.0
  expect offsets.label(line) == "waterline {listed}"
}

test "a position that's given another value is reprinted with that value" {
  var offsets = read(with_entry(punt, "position of station 1", "1220mm"))
  expect offsets.stations[1].position.set(measure.parse("3-0-0")) == measure.parse("4-0-0+")
  expect offsets.reprint() == read(with_entry(punt, "position of station 1", "3-0-0")).reprint()
}

test "each entry knows its place in the file" {
  text =
    each("", "\u{feff}") + punt.replace("\n", each("\n", "\r\n")).replace("  ", each("  ", "\t"))
  for row in read(text).rows {
    for cell in row.cells {
      if cell is some(entry) { expect text[entry.start..entry.end] == "{entry.measure}" }
    }
  }
}

fn complaint_with_entry(place: Str, value: Str) -> Text {
  complaint(with_entry(punt, place, value))
}

test complaint_with_entry {
  "half-breadth of sheer at station 1", "1-13-5"   => "line 11: can't read 1-13-5: the inches go up to 11"
  "half-breadth of sheer at station 1", ""         => "line 11: expected 3 entries for sheer, but found 2 (write - for a blank)"
  "half-breadth of sheer at station 1", "-"        => "sheer needs a half-breadth at station 1"
  "position of station 1", "8-0-0"                 => "line 3: positions have to increase, but 8-0-0 comes after 8-0-0"
  "position of station 1", ""                      => "line 3: expected 3 positions, but found 2"
  "end of keel at station bow", "4-0-0"            => "line 20: 4-0-0 has to be before station 1"
  "end of sheer at station stern", "4-0-0"         => "line 19: 4-0-0 has to be past station 1"
  "half-breadth of sheer at station 1", "304800mm" => "line 11: can't read 304800mm: the millimeters go up to 304799"
  "half-breadth of sheer at station 1", "575"      => "line 11: can't read 575: write feet-inches-eighths, as in 2-10-5, or whole millimeters, as in 880mm"
  "end of keel at station bow", "1219mm"           => "line 20: 1219mm has to be before station 1"
  "end of sheer at station stern", "1219mm"        => "line 19: 1219mm has to be past station 1"
}

test "two positions that round to the same sixteenth are refused" {
  text = with_entries(punt, [
    ("position of station 1", "2438mm"),
    ("position of station stern", "2439mm"),
  ])
  expect complaint(text) == "line 3: positions have to increase, but 2439mm comes after 2438mm"
}

fn complaint_with_label(row: Str, label: Str) -> Text { complaint(with_label(punt, row, label)) }

test complaint_with_label {
  "height of buttock 0-6-0", "waterline 0-6-0"               => "line 7: waterline 0-6-0 doesn't belong under heights"
  "height of buttock 0-6-0", "sheer"                         => "line 7: sheer is already under heights"
  "distance of diagonal 1-6-0 2-0-0", "diagonal 1-6-0 0-0-0" => "line 16: a diagonal's height and reach can't be zero"
  "end of keel", "chine"                                     => "chine needs a row under heights"
  "end of keel", "buttock 0-6-0"                             => "buttock 0-6-0 ends at station bow, but has no entry there"
  "height of buttock 0-6-0", "waterline 152mm"               => "line 7: waterline 152mm doesn't belong under heights"
  "height of buttock 0-6-0", "buttock 152mm -"               => "line 7: expected 3 entries for buttock 152mm, but found 4 (write - for a blank)"
  "distance of diagonal 1-6-0 2-0-0", "diagonal 0mm 2-0-0"   => "line 16: a diagonal's height and reach can't be zero"
  "end of keel", "buttock 152mm"                             => "buttock 152mm ends at station bow, but has no entry there"
}

fn complaint_with_word(word: Str, other: Str) -> Text { complaint(reworded(punt, word, other)) }

test complaint_with_word {
  "stern", ""                          => "line 2: a curve needs at least 3 stations"
  "station", "#"                       => "line 3: the station row has to come first"
  "position", "station"                => "line 3: there's already a station row"
  "heights", "position"                => "line 5: there's already a position row"
  "position", "#"                      => "line 6: the station and position rows have to come first"
  "heights", ""                        => "line 6: a row goes under heights, half-breadths, diagonals or ends"
  "heights", "heights 1"               => "line 5: heights goes on a line of its own"
  "keel", "#"                          => "the table needs at least two edges, such as a sheer and a rabbet"
  "diagonals", "waterline 305mm - - -" => "line 15: waterline 305mm is already under half-breadths, as waterline 1-0-0"
}

expect complaint("") == "the table needs a station row and a position row"
