const punt = """
  boat Little Punt  # from a magazine
  station   bow    1      stern
  position  0-0-0  4-0-0  8-0-0

  heights
  sheer          1-6-0  1-4-0+  1-5-0
  buttock 0-6-0  -      0-1-2   0-3-7-
  keel           0-6-0  0-0-0   0-3-0

  half-breadths
  sheer            0-10-0  1-10-5  1-4-0
  waterline 1-0-0  0-6-0   1-9-0   1-2-0
  keel             0-0-0   0-0-0   0-0-0

  diagonals
  diagonal 1-6-0 2-0-0  -  1-8-0  -

  ends
  sheer  0-0-0  -
  keel   1-0-0  -
  """

fn complaint(text: Str) -> Text {
  _ = read(text) catch mistake { return "{mistake}" }
  "no complaint"
}

test "reprints every entry as it was written" {
  expect read(punt).reprint() == """
    boat Little Punt

    station                  bow       1   stern
    position               0-0-0   4-0-0   8-0-0

    heights
    sheer                  1-6-0  1-4-0+   1-5-0
    buttock 0-6-0              -   0-1-2  0-3-7-
    keel                   0-6-0   0-0-0   0-3-0

    half-breadths
    sheer                 0-10-0  1-10-5   1-4-0
    waterline 1-0-0        0-6-0   1-9-0   1-2-0
    keel                   0-0-0   0-0-0   0-0-0

    diagonals
    diagonal 1-6-0 2-0-0       -   1-8-0       -

    ends
    sheer                  0-0-0               -
    keel                   1-0-0               -

    """
}

test "any measurements come through reading and reprinting word for word" (cells: [Written?; 3]) {
  row = cells.map(cell => if cell is some(length) { "{length}" } else { "-" }).join(" ")
  text = "{punt.replace("# from a magazine", "")}\nheights\nbuttock 1-0-0 {row}"
  expect read(text).reprint().words().list() == text.words().list()
}

test "positions, labels and ends are reprinted in the form that each was written in" {
  text = punt
    .replace("# from a magazine", "")
    .replace("4-0-0", "1220mm")
    .replace("0-6-0", "152mm")
    .replace("1-6-0 2-0-0", each("457mm 2-0-0", "1-6-0 611mm"))
    .replace("keel   1-0-0", "waterline 305mm 77mm -\nkeel 1-0-0")
  expect read(text).reprint().words().list() == text.words().list()
}

test "a line goes by either form under ends" {
  (listed, ended) =
    each(("305mm", "1-0-0"), ("1-0-0", "305mm"), ("306mm", "307mm"), ("1-0-0+", "306mm"))
  offsets =
    read(punt.replace("waterline 1-0-0", "waterline {listed}") + "\nwaterline {ended} 76mm -")
  line = Line.waterline(measure.parse_written(listed).measure())
  expect offsets.inches(:ends, line, 0) == 3.0
  expect offsets.label(line) == "waterline {listed}"
}

test "each entry knows its place in the file" {
  text =
    each("", "\u{feff}") + punt.replace("\n", each("\n", "\r\n")).replace("  ", each("  ", "\t"))
  for row in read(text).rows {
    for cell in row.cells {
      if cell is some(entry) { expect text[entry.start..entry.end] == "{entry.measure}" }
    }
  }
}

fn complaint_after(before: Str, after: Str) -> Text { complaint(punt.replace(before, after)) }

test complaint_after {
  "1-10-5", "1-13-5"                    => "line 11: can't read 1-13-5: the inches go up to 11"
  "1-10-5", ""                          => "line 11: expected 3 entries for sheer, but found 2 (write - for a blank)"
  "1-10-5", "-"                         => "sheer needs a half-breadth at station 1"
  "4-0-0", "8-0-0"                      => "line 3: positions have to increase, but 8-0-0 comes after 8-0-0"
  "4-0-0", ""                           => "line 3: expected 3 positions, but found 2"
  "stern", ""                           => "line 2: a curve needs at least 3 stations"
  "station", "#"                        => "line 3: the station row has to come first"
  "position", "station"                 => "line 3: there's already a station row"
  "heights", "position"                 => "line 5: there's already a position row"
  "position", "#"                       => "line 6: the station and position rows have to come first"
  "heights", ""                         => "line 6: a row goes under heights, half-breadths, diagonals or ends"
  "heights", "heights 1"                => "line 5: heights goes on a line of its own"
  "buttock", "waterline"                => "line 7: waterline 0-6-0 doesn't belong under heights"
  "buttock 0-6-0", "sheer"              => "line 7: sheer is already under heights"
  "1-6-0 2-0-0", "1-6-0 0-0-0"          => "line 16: a diagonal's height and reach can't be zero"
  "keel   1-0-0", "keel 4-0-0"          => "line 20: 4-0-0 has to be before station 1"
  "0-0-0  -", "0-0-0 4-0-0"             => "line 19: 4-0-0 has to be past station 1"
  "keel   1-0-0", "chine 1-0-0"         => "chine needs a row under heights"
  "keel   1-0-0", "buttock 0-6-0 1-0-0" => "buttock 0-6-0 ends at station bow, but has no entry there"
  "keel", "#"                           => "the table needs at least two edges, such as a sheer and a rabbet"
  "1-10-5", "304800mm"                  => "line 11: can't read 304800mm: the millimeters go up to 304799"
  "1-10-5", "575"                       => "line 11: can't read 575: write feet-inches-eighths, as in 2-10-5, or whole millimeters, as in 880mm"
  "4-0-0  8-0-0", "2438mm 2439mm"       => "line 3: positions have to increase, but 2439mm comes after 2438mm"
  "buttock 0-6-0", "waterline 152mm"    => "line 7: waterline 152mm doesn't belong under heights"
  "buttock 0-6-0", "buttock 152mm -"    => "line 7: expected 3 entries for buttock 152mm, but found 4 (write - for a blank)"
  "diagonals", "waterline 305mm - - -"  => "line 15: waterline 305mm is already under half-breadths, as waterline 1-0-0"
  "1-6-0 2-0-0", "0mm 2-0-0"            => "line 16: a diagonal's height and reach can't be zero"
  "keel   1-0-0", "keel 1219mm"         => "line 20: 1219mm has to be before station 1"
  "0-0-0  -", "0-0-0 1219mm"            => "line 19: 1219mm has to be past station 1"
  "keel   1-0-0", "buttock 152mm 1-0-0" => "buttock 152mm ends at station bow, but has no entry there"
}

expect complaint("") == "the table needs a station row and a position row"
