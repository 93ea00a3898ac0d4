// These tests run the real main on a simulated machine.
import random
import server/scenarios { CommandResult, read_file, run_command, write_file }
import ./designs
import ./samples
import ./svg_reader

fn with_tool(scene: fn()) {
  scenarios.run(main, autostart: false, () => {
    write_file("heron", samples.heron())
    write_file("skiff", samples.skiff())
    write_file("punt", samples.punt)
    write_file("barge", samples.barge)
    scene()
  })
}

fn refusal(message: Str) -> CommandResult {
  CommandResult { exit_code: 2, stderr: "loft: {message}\n" }
}

test "table reprints every word but the comments" with scenarios {
  with_tool(() => {
    printed = run_command("table heron")
    (_, some(after_comment)) = samples.heron().cut('\n') else panic("it has several lines")
    expect printed.exit_code == 0
    expect printed.stdout.words().list() == after_comment.words().list()
  })
}

test "a table that can't be read is refused, with the place and the reason" with scenarios {
  with_tool(() => {
    write_file("bad", samples.heron().replace("1-11-5", "1-11-9"))
    expect run_command("table bad")
      == refusal("bad: line 8: can't read 1-11-9: the eighths go up to 7")
    expect run_command("table x") == refusal("\"x\": no such file or folder")
  })
}

test "check lists the suspects with their suggested values, and changes nothing" with scenarios {
  with_tool(() => {
    expect run_command("check heron") == CommandResult {
      exit_code: 1,
      stdout: """
        height of buttock 1-0-0 at station 6 is 0-4-1, but the batten suggests 0-4-7
        half-breadth of waterline 0-9-0 at station 4 is 2-2-2, but the batten suggests 2-1-2
        2 suspect entries

        """,
    }

    expect read_file("heron") == samples.heron()
    expect run_command("check skiff") == CommandResult { stdout: "0 suspect entries\n" }
  })
}

// Runs `check` on a table that has one misprint.
fn expect_mended(text: Str, place: Str, wrong: Str, right: Str) {
  with_tool(() => {
    write_file("spoiled", text)
    expect run_command("check spoiled") == CommandResult {
      exit_code: 1,
      stdout: "{place} is {wrong}, but the batten suggests {right}\n1 suspect entry\n",
    }
  })
}

test "check mends a large misprint in a line that curves hard" with scenarios {
  (place, wrong, right, after) = each(
    ("height of buttock 1-6-0 at station 3", "0-9-6", "0-5-6", "   0-4-2"),
    ("half-breadth of waterline 0-6-0 at station 7", "0-11-7", "0-4-7", "   0-0-7"),
    ("half-breadth of waterline 0-6-0 at station 6", "0-10-7", "1-3-7", "   0-4-7"),
  )

  expect_mended(samples.fair_heron().replace(right + after, wrong + after), place, wrong, right)
}

test "and one that's some way from a bulkhead" with scenarios {
  (position, width, station, wrong, right) =
    each(("6-1-0", "1-6-1", 5, "1-10-5", "1-5-5"), ("6-2-0", "1-6-2", 1, "0-10-5", "0-6-5"))
  text = """
    station   stem      1     2     3 bulkhead     4      5 transom
    position 0-0-0  2-0-0 4-0-0 6-0-0 {position} 8-0-0 10-0-0  12-0-0
    heights
    sheer    2-2-0 1-10-1 1-7-4 1-6-0    1-6-0 1-5-4  1-6-2   1-8-0
    chine    0-5-0  0-3-3 0-1-6 0-1-3    0-1-3 0-2-0  0-3-4   0-6-0
    half-breadths
    sheer    0-0-4  1-0-5 1-8-4 2-0-4    2-0-5 2-1-1 1-11-0   1-7-0
    chine    0-0-4  0-6-5 1-1-7 1-6-0  {width} 1-7-0  1-5-5   1-2-4
    ends
    chine    0-9-0 11-8-0
    """
  place = "half-breadth of chine at station {station}"
  expect_mended(text.replace(right, wrong), place, wrong, right)
}

test "check points out a bump that either of two entries could have made" with scenarios {
  (runabout, heron) = (samples.runabout, samples.fair_heron())
  (text, bump) = each(
    (runabout.replace("1-11-0", "2-5-0"), "half-breadth of sheer has a bump at station 0 or 1"),
    (runabout.replace("1-3-0", "1-9-0"), "half-breadth of chine has a bump at station 0 or 1"),
    (runabout.replace("3-4 0-0-4", "3-4 0-6-4"), "height of keel has a bump at station 1 or 2"),
    (runabout.replace("0-4 0-0-0", "0-4 0-6-0"), "height of keel has a bump at station 3 or 4"),
    (heron.replace("7   2-1-0", "7   2-7-0"), "height of sheer has a bump at station 7 or transom"),
  )

  with_tool(() => {
    write_file("bumpy", text)
    expect run_command("check bumpy")
      == CommandResult { exit_code: 1, stdout: "{bump}\n0 suspect entries, 1 bump\n" }
  })
}

test "the feet of an edge's end aren't corrected if that would leave a bump" with scenarios {
  with_tool(() => {
    write_file("bumpy", samples.fair_heron().replace("7   2-1-0", "7   {each("365mm", "3-3-0")}"))
    ran = run_command("check bumpy")
    expect (ran.exit_code, ran.stdout)
      == (1, "height of sheer has a bump at station 7 or transom\n0 suspect entries, 1 bump\n")
  })
}

// The fair heron with one suspect and two bumps.
fn bumpy_heron() -> Text {
  samples.fair_heron()
    .replace("1-9-6   2-1-2", "1-9-6   2-2-2")
    .replace("1-10-7   2-1-0", "1-10-7   2-7-0")
    .replace("1-10-2   1-5-0", "1-10-2  1-11-0")
}

test "bumps come after the suspects, and fix neither asks about them nor changes them"
    with scenarios {
  suspect = "half-breadth of waterline 0-9-0 at station 4 is 2-2-2, but the batten suggests 2-1-2"
  bumps = """
    height of sheer has a bump at station 7 or transom
    half-breadth of sheer has a bump at station 7 or transom
    """

  with_tool(() => {
    write_file("bumpy", bumpy_heron())
    expect run_command("check bumpy")
      == CommandResult { exit_code: 1, stdout: "{suspect}\n{bumps}\n1 suspect entry, 2 bumps\n" }
    expect run_command("fix bumpy -o fixed", input: "y\ny\ny\n") == CommandResult {
      stdout: "{suspect}. Accept? [y/N]\n{bumps}\naccepted 1 of 1 suggestion\nwrote fixed\n",
    }

    expect read_file("fixed") == bumpy_heron().replace("1-9-6   2-2-2", "1-9-6   2-1-2")
    expect run_command("fix fixed -o again", input: "y\n")
      == CommandResult { stdout: "{bumps}\naccepted 0 of 0 suggestions\nwrote nothing\n" }
  })
}

test "with fewer than six stations, check and fix warn, and answer as usual" with scenarios {
  stderr = "loft: warning: too few stations to check well, so a good entry may be blamed\n"
  with_tool(() => {
    write_file("short", samples.short_runabout)
    expect run_command("check short") == CommandResult { stdout: "0 suspect entries\n", stderr }
    expect run_command("draw short -o plans").stderr == ""

    write_file("spoiled", samples.short_runabout.replace("2-11-0", "3-11-0"))
    fixed = run_command("fix spoiled -o fair", input: "y\n")
    expect (fixed.exit_code, fixed.stderr) == (0, stderr)
    expect read_file("fair") == samples.short_runabout

    write_file("six", samples.canoe)
    expect run_command("fix six -o fair").stderr == ""

    // A station that's just beside another is no help.
    write_file("extra", samples.punt.replace("4-0-0 6-0-0 8-0-0 10-0-0", "4-0-0 4-1-0 6-0-0 8-0-0"))
    expect run_command("check extra") == CommandResult { stdout: "0 suspect entries\n", stderr }
  })
}

test "fix asks about each suspect, and its copy then passes the check" with scenarios {
  with_tool(() => {
    expect run_command("fix heron --out fair", input: "y\nYes \r\n") == CommandResult {
      stdout: """
        height of buttock 1-0-0 at station 6 is 0-4-1, but the batten suggests 0-4-7. Accept? [y/N]
        half-breadth of waterline 0-9-0 at station 4 is 2-2-2, but the batten suggests 2-1-2. Accept? [y/N]
        accepted 2 of 2 suggestions
        wrote fair

        """,
    }

    expect read_file("fair") == samples.fair_heron()
    expect read_file("heron") == samples.heron()
    expect run_command("check fair").exit_code == 0
  })
}

test "a misprinted position is asked about first, and the rest are judged as if it were accepted"
    with scenarios {
  position = "position of station 1 is 2-9-0, but the spacing suggests 1-9-0"
  buttock = "height of buttock 1-0-0 at station 6 is 0-4-1, but the batten suggests 0-4-7"
  waterline = "half-breadth of waterline 0-9-0 at station 4 is 2-2-2, but the batten suggests 2-1-2"
  questions = [position, buttock, waterline].map(line => "{line}. Accept? [y/N]\n").join("")
  with_tool(() => {
    write_file("moved", samples.heron().replace("1-9-0   3-6-0", "2-9-0   3-6-0"))
    expect run_command("check moved") == CommandResult {
      exit_code: 1,
      stdout: "{position}\n{buttock}\n{waterline}\n3 suspect entries\n",
    }

    expect run_command("fix moved -o back", input: "y\nn\nn\n")
      == CommandResult { stdout: "{questions}accepted 1 of 3 suggestions\nwrote back\n" }
    expect read_file("back") == samples.heron()

    expect run_command("fix moved -o left", input: "n\ny\ny\n").exit_code == 0
    expect read_file("left") == samples.fair_heron().replace("1-9-0   3-6-0", "2-9-0   3-6-0")
  })
}

test "whichever position is misprinted, accepting every suggestion spoils nothing" with scenarios {
  fair = each(samples.fair_heron(), samples.skiff(), samples.runabout, samples.yacht)
  row = fair.lines().first_where(line => line.starts_with("position")) else panic("it has one")
  words = row.words().list()
  right = words[each(2..words.size - 1)]
  wrong = designs.spell(measure.parse(right).in_inches() + each(-8.0, -1.0, 3.0, 12.0))
  with_tool(() => {
    write_file("moved", fair.replace(row, row.replace(" {right}", " {wrong}")))
    ran = run_command("fix moved -o back", input: "y\n".repeat(99))
    expect ran.exit_code == 0 and not ran.stdout.contains("bump")
    expect (read_file("back") else fair) == fair
  })
}

test "fix changes just the accepted entries, even when their lengths change" with scenarios {
  // These are in the order of the file.
  misprints = [("1-10-1", "1-1-1"), ("2-1-6", "2-11-6"), ("1-4-6", "11-4-6")]
  answers = [each("y", "n"), each("y", "", "yesterday"), each("y", "no")]
  var printed = "\u{feff}" + samples.fair_heron().replace("\n", "\r\n")
  var expected = copy printed
  for i, (right, wrong) in misprints {
    printed = printed.replace(right, wrong)
    if answers[i] != "y" { expected = expected.replace(right, wrong) }
  }

  with_tool(() => {
    write_file("printed", printed)
    expect run_command("fix printed -o fixed", input: answers.join("\n")).exit_code == 0
    expect read_file("fixed") == if answers.has("y") { some(expected) } else { none }
  })
}

// A word of a table, and the spacing or comments after it. An entry has its `place`, as `fix` would
// name it.
data Piece { word: Text, after: Text, place: Text? }

// Takes a table apart without the program's reader, and spaces it out at random.
fn pieces_of(text: Str, edit rng: random.Rng) -> List<Piece> {
  nouns = Map.of_pairs([
    ("heights", "height"),
    ("half-breadths", "half-breadth"),
    ("diagonals", "distance"),
    ("ends", "end"),
  ])
  var pieces = List<Piece>(), stations = List<Str>(), noun = ""
  for line in text.lines().filter(each_line => not each_line.starts_with("#")) {
    words = line.words().list()
    first = words.first() else continue
    if first == "station" { stations = copy words[1..] }
    if nouns.get(first) is some(next) { noun = next }

    columns = if noun == "end" { [stations[0], stations[stations.size - 1]] } else { stations }
    label_size = if noun.is_empty() or words.size == 1 {
      words.size
    } else {
      words.size - columns.size
    }

    for i, word in words {
      place: Text? = if i >= label_size and word != "-" {
        "{noun} of {words[..label_size].join(" ")} at station {columns[i - label_size]}"
      } else if first == "position" and i > 0 {
        "position of station {stations[i - 1]}"
      } else {
        none
      }

      gaps: List<Text> = if i + 1 < words.size {
        [" ", "\t", "    "]
      } else {
        ["\n", "\r\n", " # ½ {line}\n\n"]
      }

      pieces.push(Piece { word, after: gaps[rng.below(3)], place })
    }
  }

  pieces
}

fn joined(pieces: [Piece]) -> Text { pieces.map(piece => piece.word + piece.after).join("") }

// Misprints some entries by a few inches or by feet, and gives some others a leading zero.
fn spoil(edit pieces: List<Piece>, edit rng: random.Rng) {
  for edit piece in pieces {
    place = piece.place else continue

    // The reader would refuse stations out of order, or a line that begins aft of the second.
    is_start = place.starts_with("end") and (place.ends_with(" stem") or place.ends_with(" 0"))
    errors: List<F64> = if place.starts_with("position") { [2.0] } else { [2.0, 5.0, 12.0, 120.0] }
    if not is_start and rng.below(12) == 0 {
      inches = measure.parse(piece.word).in_inches() + errors[rng.below(errors.size)]
      piece.word = designs.spell(inches) + ["", "+", "-"][rng.below(3)]
    }

    if rng.below(8) == 0 { piece.word = "0{piece.word}" }
  }
}

test "whatever the misprints and the answers, fix does just what its questions say" (seed: Int)
    with scenarios {
  set_time_limit(120s)
  var rng = random.new(seed)
  tables = [samples.heron(), samples.skiff(), designs.Design(seed).offsets()]
  var pieces = pieces_of(tables[rng.below(3)], edit rng)
  spoil(edit pieces, edit rng)
  printed = joined(pieces)
  answers = List.filled_by(pieces.size, _ => ["y", "YES", "n", "", "yy"][rng.below(5)])

  with_tool(() => {
    write_file("printed", printed)
    ran = run_command("fix printed -o fixed", input: answers.join("\n"))
    expect ran.exit_code == 0

    var expected = copy pieces, asked = List<Int>()
    for i, question in ran.stdout.lines().filter(line => line.ends_with("[y/N]")) {
      at = pieces.find_where(
        piece => piece.place is some(place) and question.starts_with("{place} is ")
      ) else panic("no entry fits: {question}")
      expect question.contains(" is {measure.parse(pieces[at].word)}, but ")
      expect asked.all(earlier => earlier < at)
      asked.push(at)

      (_, some(suggestion)) = question.cut_text(" suggests ") else panic("it has a suggestion")
      if answers[i] == "y" or answers[i] == "YES" { expected[at].word = suggestion.cut('.').0 }
    }

    expect read_file("fixed") == if expected == pieces { none } else { some(joined(expected)) }
    expect read_file("printed") == printed
    expect expected == pieces or run_command("table fixed").exit_code == 0
  })
}

test "with nobody to answer, fix writes nothing" with scenarios {
  with_tool(() => {
    expect run_command("fix heron -o fair").stdout.ends_with("0 of 2 suggestions\nwrote nothing\n")
    expect read_file("fair") is none
  })
}

test "fix refuses to replace the table, before it asks anything" with scenarios {
  with_tool(() => {
    expect run_command("fix heron -o ./heron", input: "y\ny\n")
      == refusal("the corrected copy needs a name of its own")
    expect read_file("heron") == samples.heron()
  })
}

test "a crash never leaves half of a corrected copy" with scenarios {
  with_tool(() => scenarios.check_all_or_nothing("fix heron -o fair", input: "y\ny\n"))
}

test "draw writes the three views, and a sheet with all of them" with scenarios {
  with_tool(() => {
    expect run_command("draw skiff --out plans") == CommandResult {
      stdout: "wrote plans/side.svg\nwrote plans/top.svg\nwrote plans/end.svg\nwrote plans/lines.svg\n",
    }

    shown = ["side", "top", "end", "lines"].map(name => {
      svg = read_file("plans/{name}.svg") else panic("it was written")
      svg_reader.views(svg).map(view => view.name).join(" ")
    })

    expect shown == ["side", "top", "end", "side top end"]
  })
}

// Runs a command on a table that has the name of one of its outputs.
fn expect_spared(command: Str, name: Str) {
  with_tool(() => {
    write_file(name, samples.skiff())
    ran = run_command("{command} {name} --out .")
    expect (ran.exit_code, ran.stderr) == (2, "loft: ./{name} would overwrite the table\n")
    expect not ran.stdout.contains(name)
    expect read_file(name) == samples.skiff()
  })
}

test "a drawing never replaces the table" with scenarios {
  expect_spared("draw", each("side.svg", "top.svg", "end.svg", "lines.svg"))
}

test "a mold never replaces the table" with scenarios {
  expect_spared("molds --plank 0-0-3", each("mold-2-0-0.svg", "mold-10-0-0.svg"))
  expect_spared("molds --plank 0-0-3 --at 3-1-4", "mold-3-1-4.svg")
}

test "molds are cut at the inner stations, or wherever the builder asks" with scenarios {
  with_tool(() => {
    expect run_command("molds skiff --plank 0-0-3 -o m") == CommandResult {
      stdout: [2, 4, 6, 8, 10].map(feet => "wrote m/mold-{feet}-0-0.svg\n").join(""),
    }

    expect run_command("molds skiff --plank 0-0-5 --at 3-1-4 --at 0-6-0+ -o m")
      == CommandResult { stdout: "wrote m/mold-3-1-4.svg\nwrote m/mold-0-6-0+.svg\n" }

    expect read_file("m/mold-3-1-4.svg") is some(svg)
      and svg.contains("mold at 3-1-4<")
      and svg.contains("less 0-0-5 of planking")

    // The bottom is 1 3/8 inches up at station 3, so the mold's is 1 3/4.
    expect read_file("m/mold-6-0-0.svg") is some(middle) and middle.contains(" 0,-1.75 ")
  })
}

test "if one mold can't be cut, none is written" with scenarios {
  with_tool(() => {
    expect run_command("molds skiff --plank 0-0-3 --at 4-0-0 --at 12-0-1 -o m")
      == refusal("can't cut a mold at 12-0-1: that's beyond the end of the hull")
    expect run_command("molds skiff --plank 3-0-0 --at 4-0-0 -o m")
      == refusal("can't cut a mold at 4-0-0: there's no room inside the planking")
    unreadable = run_command("molds skiff --plank 3/8 -o m")
    expect unreadable.exit_code == 2 and unreadable.stderr.contains("feet-inches-eighths")
    expect read_file("m/mold-4-0-0.svg") is none
  })
}

test "a section that doubles back gets no molds, and a warning from check and draw" with scenarios {
  // Without the edge down its middle, the skiff has no planking where this buttock is.
  open_bottom = samples.skiff().lines().filter(line => not line.starts_with("bottom")).join("\n")
  reason = "the section at station 2 doubles back between chine and buttock 1-0-0"
  with_tool(() => {
    write_file("open", "{open_bottom}\nheights\nbuttock 1-0-0  - - 0-1-6 0-1-3 0-2-0 0-3-4 -")
    expect run_command("molds open --plank 0-0-3 -o m") == refusal("open: {reason}")
    expect read_file("m/mold-6-0-0.svg") is none

    (command, exit_code) = each(("check open", 1), ("draw open -o plans", 0))
    ran = run_command(command)
    expect (Int(ran.exit_code), ran.stderr) == (exit_code, "loft: warning: {reason}\n")
  })
}

test "so it is for a section that would meet its waterlines out of order" with scenarios {
  reason = "the section at station c doubles back between waterline 0-11-0 and waterline 0-9-0"
  with_tool(() => {
    write_file("canoe", samples.canoe)
    expect run_command("molds canoe --plank 0-0-2 -o m") == refusal("canoe: {reason}")
    expect read_file("m/mold-6-0-0.svg") is none
    expect run_command(each("check canoe", "draw canoe -o plans")).stderr
      .ends_with("loft: warning: {reason}\n")
  })
}

test "close columns that differ only by rounding leave the molds as they were" with scenarios {
  (bulkhead, foot) =
    (samples.skiff_with_bulkhead("6-0-2"), samples.heron_with_foot("1-8-7", "0-3-6"))
  (text, position, strongback, measured) = each(
    (bulkhead, "3-4-0", "2-6-0", "width 2-11-7, sheer 0-9-6, keel 2-3-4"),
    (bulkhead, "7-0-0", "2-6-0", "width 4-1-5, sheer 1-0-3, keel 2-4-0"),
    (foot, "2-6-0", "3-0-0", "width 2-4-2, sheer 0-11-1, keel 2-8-4"),
  )

  with_tool(() => {
    write_file("close", text)
    expect run_command("check close") == CommandResult { stdout: "0 suspect entries\n" }
    expect run_command("molds close --plank 0-0-3 --at {position} --strongback {strongback} -o m")
      == CommandResult { stdout: "wrote m/mold-{position}.svg\nmold at {position}: {measured}\n" }
  })
}

test "close columns that differ by too much get no molds, and a warning from check and draw"
    with scenarios {
  reason = "station stem is too close to station 1 for rabbet to run fair between them"
  with_tool(() => {
    write_file("close", samples.heron_with_foot("1-8-7", "0-4-4"))
    cut = run_command("molds close --plank 0-0-3 --at 2-6-0 --strongback 3-0-0 -o m")
    expect (cut.exit_code, cut.stdout) == (2, "")
      and cut.stderr.ends_with("loft: close: {reason}\n")
    expect read_file("m/mold-2-6-0.svg") is none

    (command, exit_code) = each(("check close", 1), ("draw close -o plans", 0))
    ran = run_command(command)
    expect Int(ran.exit_code) == exit_code and ran.stderr.ends_with("loft: warning: {reason}\n")
  })
}

test "drawing from a table with suspects gives a warning" with scenarios {
  with_tool(() => {
    for command in ["draw heron -o plans", "molds heron --plank 0-0-3 --at 7-0-0 -o plans"] {
      ran = run_command(command)
      expect ran.exit_code == 0
      expect ran.stderr == "loft: warning: using 2 suspect entries as printed (see loft check)\n"
    }

    expect read_file("plans/lines.svg") is some(svg) and svg.contains("Red rings")
  })
}

test "so does one that has only a bump" with scenarios {
  with_tool(() => {
    write_file("bumpy", samples.runabout.replace("1-11-0", "2-5-0"))
    for command in ["draw bumpy -o plans", "molds bumpy --plank 0-0-3 -o plans"] {
      ran = run_command(command)
      expect ran.exit_code == 0
      expect ran.stderr
        == "loft: warning: using 0 suspect entries, 1 bump as printed (see loft check)\n"
    }

    expect read_file("plans/top.svg") is some(svg) and svg.contains("Red rings")
  })
}

test "a strongback below any mold's sheer is refused, and nothing is written" with scenarios {
  with_tool(() => {
    expect run_command("molds skiff --plank 0-0-3 --at 6-0-0 --at 2-0-0 --strongback 1-9-0 -o m")
      == refusal("can't cut a mold at 2-0-0: the strongback is below the sheer")
    expect read_file("m/mold-6-0-0.svg") is none
  })
}

test "on a strongback, each mold's measurements follow the files, in the same order"
    with scenarios {
  with_tool(() => {
    expect run_command("molds skiff --plank 0-0-3 --at 7-0-0 --at 2-0-0 --strongback 2-6-0 -o m")
      == CommandResult {
        stdout: """
          wrote m/mold-7-0-0.svg
          wrote m/mold-2-0-0.svg
          mold at 7-0-0: width 4-1-5, sheer 1-0-3, keel 2-4-0
          mold at 2-0-0: width 2-0-3, sheer 0-7-7, keel 2-2-2

          """,
      }
  })
}

test "the mold at a plumb transom goes down to the lowest line that ends there" with scenarios {
  box = """
    boat Box stern
    station 0 1 2 3 4 5
    position 0-0-0 2-0-0 4-0-0 6-0-0 8-0-0 10-0-0
    heights
    sheer {"2-0-0 ".repeat(6)}
    chine {"0-3-0 ".repeat(6)}
    half-breadths
    sheer {"1-6-0 ".repeat(6)}
    waterline 1-6-0 {"1-6-0 ".repeat(6)}
    waterline 1-0-0 {"1-6-0 ".repeat(6)}
    waterline 0-6-0 {"1-6-0 ".repeat(6)}
    chine {"1-6-0 ".repeat(6)}
    ends
    sheer - 10-0-0
    waterline 1-6-0 - 10-0-0
    waterline 1-0-0 - 10-0-0
    waterline 0-6-0 - 10-0-0
    chine - 9-6-0
    """
  plumb = "14-0-0"
  (text, options, measured) = each(
    (box, "--plank 0-0-4 --at 10-0-0", "width 2-11-0, sheer 0-6-0, keel 2-0-0"),
    (
      samples.heron_ending_at([plumb, plumb, plumb, plumb, plumb]),
      "--plank 0-0-0 --at 14-0-0",
      "width 2-10-0, sheer 0-5-0, keel 2-0-0",
    ),
    (
      samples.heron_ending_at([plumb, plumb, plumb, plumb, "13-11-0"]),
      "--plank 0-0-0 --at 14-0-0",
      "width 2-10-0, sheer 0-5-0, keel 1-9-0",
    ),
  )

  with_tool(() => {
    write_file("plumb", text)
    ran = run_command("molds plumb {options} --strongback 2-6-0 -o m")
    expect (ran.exit_code, ran.stderr) == (0, "") and ran.stdout.ends_with(": {measured}\n")
  })
}

test "a mold can be wider than any length in a table" with scenarios {
  with_tool(() => {
    write_file("wide", samples.barge.replace("1-4-0", "999-0-0"))
    expect run_command("molds wide --plank 0-0-0 --at 4-0-0 --strongback 999-11-7+ -o m").stdout
      .ends_with("width 1998-0-0, sheer 998-0-0, keel 1000-0-0\n")
  })
}

test "the keel is measured to the notch's floor" with scenarios {
  with_tool(() => {
    options = "--strongback 2-0-0 --notch-width 0-3-0 --notch-depth 0-1-4"
    expect run_command("molds barge --plank 0-0-4 --at 4-0-0 {options} -o m") == CommandResult {
      stdout: "wrote m/mold-4-0-0.svg\nmold at 4-0-0: width 2-7-0, sheer 0-0-0, keel 1-9-7\n",
    }
  })
}

fn expect_refused(options: Str, reason: Str) {
  with_tool(() => {
    ran = run_command("molds punt --plank 0-0-4 --at 4-0-0 {options} -o m")
    expect (ran.exit_code, ran.stdout) == (2, "")
    expect ran.stderr.contains(reason)
    expect read_file("m/mold-4-0-0.svg") is none
  })
}

test "a notch needs a width and a depth above zero, and room below the sheer" with scenarios {
  expect_refused(each("--notch-width 0-3-0", "--notch-depth 0-1-0"), "needs both")
  expect_refused("--notch-width 0-0-0 --notch-depth 0-1-0", "--notch-width: must be above zero")
  expect_refused("--notch-width 0-3-0 --notch-depth 0-0-0", "--notch-depth: must be above zero")
  expect_refused("--notch-width 0mm --notch-depth 1mm", "--notch-width: must be above zero")
  expect_refused("--notch-width 1mm --notch-depth 0mm", "--notch-depth: must be above zero")
  expect_refused(
    "--strongback 2-6-0 --notch-width 0-3-0 --notch-depth 1-6-0",
    "mold at 4-0-0: there's no room for the notch",
  )
}

// The lines that a mold's whole sheet and its pages get. Each row is given by its columns.
fn wrote(position: Str, rows: Str) -> Text {
  var lines = "wrote m/mold-{position}.svg\n"
  for row, columns in rows.words().list() {
    for column in columns.chars {
      lines += "wrote m/mold-{position}-r{row + 1}-c{column}.svg\n"
    }
  }

  lines
}

test "a mold's pages follow its whole sheet, with or without a strongback and a notch"
    with scenarios {
  (options, stdout) = each(
    (
      "punt --plank 0-0-4 --at 4-0-0 --strongback 2-6-0 --paper letter",
      wrote("4-0-0", "1234 14 14 1234") + "mold at 4-0-0: width 3-11-0, sheer 0-10-0, keel 2-3-4\n",
    ),
    (
      "barge --plank 0-0-4 --at 4-0-0 --at 5-0-0 --paper a4",
      wrote("4-0-0", "123 123 12") + wrote("5-0-0", "123 123 12"),
    ),
    (
      "barge --plank 0-0-4 --at 4-0-0 --strongback 2-4-0 --notch-width 0-6-0 --notch-depth 0-1-4 --paper letter",
      wrote("4-0-0", "123 123 12") + "mold at 4-0-0: width 2-7-0, sheer 0-4-0, keel 2-1-7\n",
    ),
    (
      "fair --plank 0-0-3 --at 3-6-0 --at 7-0-0 --strongback 2-6-0 --notch-width 0-3-0 --notch-depth 0-0-6 --paper a4",
      wrote("3-6-0", "123 13 123 1")
        + wrote("7-0-0", "1234 14 1234 12")
        + "mold at 3-6-0: width 3-0-4, sheer 0-6-3, keel 2-2-2\n"
        + "mold at 7-0-0: width 4-4-6, sheer 0-8-6, keel 2-2-6\n",
    ),
  )

  with_tool(() => {
    write_file("fair", samples.fair_heron())
    expect run_command("molds {options} -o m") == CommandResult { stdout }
    for line in stdout.lines().filter(each_line => each_line.contains("-r")) {
      (_, some(page)) = line.trim_suffix(".svg").cut_text("-r") else panic("it has a row")
      expect read_file(line.trim_prefix("wrote ")) is some(svg)
        and svg.contains(">Page r{page} ")
        and svg.contains("210mm") == options.ends_with("a4")
    }
  })
}

test "another paper is refused, and so is a mold of over 200 pages" with scenarios {
  expect_refused("--paper legal", "letter")
  expect_refused("--paper a4 --strongback 80-0-0", "mold at 4-0-0: it would take over 200 pages")
}

test "a mold with too many pages stops the ones before it too" with scenarios {
  with_tool(() => {
    options = "--plank 0-0-3 --strongback 90-0-0 --paper letter -o m --at 0-6-0"
    expect run_command("molds skiff {options} --at 6-0-0")
      == refusal("can't cut a mold at 6-0-0: it would take over 200 pages")
    expect read_file("m/mold-0-6-0.svg") is none
  })
}

test "every option takes millimeters, and makes the same files as their nearest sixteenths"
    with scenarios {
  metric =
    "--plank 8mm --at 1219mm --at 611mm --strongback 762mm --notch-width 76mm --notch-depth 19mm"
  imperial = "--plank 0-0-2+ --at 4-0-0 --at 2-0-0+ --strongback 2-6-0 --notch-width 0-3-0 --notch-depth 0-0-6"
  with_tool(() => {
    made = outputs("molds skiff {metric} --paper a4 -o m")
    expect made == outputs("molds skiff {imperial} --paper a4 -o m")
  })
}

// What a command prints, and then each file that it writes. It has to succeed.
fn outputs(command: Str) -> List<Text> {
  ran = run_command(command)
  expect ran.exit_code == 0
  var texts: List<Text> = [ran.stdout]
  for line in ran.stdout.lines() {
    name = line.strip_prefix("wrote ") else continue
    texts.push(read_file(name) else panic("it was written"))
  }

  texts
}

test "an option that can't be read is refused, with both ways to write a length" with scenarios {
  option = each("--plank", "--at", "--strongback", "--notch-width", "--notch-depth")
  forms = "feet-inches-eighths, as in 2-10-5, or whole millimeters, as in 880mm"
  with_tool(() => {
    for word in ["9.5mm", "9", "304800mm"] {
      expect run_command("molds punt --plank 9mm {option} {word} -o m")
        == refusal("{option} must be {forms} (see --help)")
    }
  })
}

test "a suspect is quoted as it's written, and only an accepted one leaves millimeters"
    with scenarios {
  text = samples.heron()
    .replace("1-9-0   3-6-0", "838mm   1067mm")
    .replace("0-4-1   0-9-0", "105mm   229mm")
    .replace("waterline 0-9-0         0-0-4", "waterline 229mm 13mm")
    .replace("1-9-6   2-2-2", "552mm   667mm")
  lines = [
    "position of station 1 is 838mm, but the spacing suggests 1-9-0",
    "height of buttock 1-0-0 at station 6 is 105mm, but the batten suggests 0-4-7",
    "half-breadth of waterline 229mm at station 4 is 667mm, but the batten suggests 2-1-2",
  ]
  questions = lines.map(line => "{line}. Accept? [y/N]\n").join("")
  with_tool(() => {
    write_file("mixed", text)
    expect run_command("check mixed")
      == CommandResult { exit_code: 1, stdout: "{lines.join("\n")}\n3 suspect entries\n" }
    expect run_command("fix mixed -o fixed", input: "y\nn\ny\n")
      == CommandResult { stdout: "{questions}accepted 2 of 3 suggestions\nwrote fixed\n" }
    expect read_file("fixed") == text.replace("838mm", "1-9-0").replace("667mm", "2-1-2")
  })
}

test "a section that doubles back has its lines named as they're written" with scenarios {
  reason = "the section at station c doubles back between waterline 279mm and waterline 229mm"
  with_tool(() => {
    write_file("canoe", samples.canoe.replace("0-11-0", "279mm").replace("0-9-0", "229mm"))
    expect run_command("molds canoe --plank 6mm -o m") == refusal("canoe: {reason}")
  })
}

test "the help says how to write millimeters" with scenarios {
  with_tool(() => {
    expect run_command("--help").stdout.contains("millimeters, as in 880mm")
    expect run_command("molds --help").stdout.contains("9mm")
  })
}

test "a table in millimeters is checked and fixed in feet-inches-eighths" with scenarios {
  buttock = "height of buttock 1-0-0 at station 6 is 0-4-1, but the batten suggests 0-4-7"
  waterline = "half-breadth of waterline 0-9-0 at station 4 is 2-2-2, but the batten suggests 2-1-2"
  questions = "{buttock}. Accept? [y/N]\n{waterline}. Accept? [y/N]\n"
  with_tool(() => {
    write_file("skiff", samples.metric_skiff)
    expect run_command("check skiff") == CommandResult { stdout: "0 suspect entries\n" }

    write_file("heron", samples.metric_heron)
    expect run_command("check heron")
      == CommandResult { exit_code: 1, stdout: "{buttock}\n{waterline}\n2 suspect entries\n" }
    expect run_command("fix heron --out fair", input: "y\ny\n")
      == CommandResult { stdout: "{questions}accepted 2 of 2 suggestions\nwrote fair\n" }
    expect run_command("check fair") == CommandResult { stdout: "0 suspect entries\n" }
  })
}

test "a mold from millimeters is named and measured in feet-inches-eighths" with scenarios {
  options = "--plank 9mm --strongback 762mm --notch-width 76mm --notch-depth 19mm"
  with_tool(() => {
    write_file("punt", samples.metric_punt.replace("4-0-0", each("4-0-0", "1219mm")))
    expect run_command("molds punt {options} --out m") == CommandResult {
      stdout: "wrote m/mold-4-0-0.svg\nmold at 4-0-0: width 3-11-3, sheer 0-10-0, keel 2-2-7\n",
    }
  })
}

test "a table is refused for a row that's in both forms, or for too many millimeters"
    with scenarios {
  (text, reason) = each(
    (
      "{samples.metric_punt}\nwaterline 305mm 611mm 611mm 611mm\nwaterline 1-0-0 2-0-0+ 2-0-0+ 2-0-0+",
      "line 13: waterline 1-0-0 is already under half-breadths, as waterline 305mm",
    ),
    (
      samples.metric_punt.replace("chine 611mm 611mm", "chine 611mm 304800mm"),
      "line 10: can't read 304800mm: the millimeters go up to 304799",
    ),
  )

  with_tool(() => {
    write_file("punt", text)
    expect run_command("check punt") == refusal("punt: {reason}")
  })
}

// Rewrites about half of the lengths, labels included, to the nearest millimeter. That's less than
// half a sixteenth away, so each still stands for the same sixteenth. A minus is left alone, since
// it would come back as a plus.
fn partly_metric(pieces: [Piece], edit rng: random.Rng) -> List<Piece> {
  var mixed = copy pieces
  for edit piece in mixed {
    length = measure.parse(piece.word) catch _ { continue }
    if length.shade is not :under and rng.below(2) == 0 {
      piece.word = "{(length.in_inches() * 25.4).round()}mm"
    }
  }

  mixed
}

test "any mix of millimeters gives the suspects, bumps, curves and molds of its sixteenths" (
  seed: Int,
) {
  set_time_limit(120s)
  var rng = random.new(seed)
  tables = [samples.heron(), samples.skiff(), samples.yacht, designs.Design(seed).offsets()]
  var pieces = pieces_of(tables[rng.below(4)], edit rng)
  if rng.below(2) == 0 { spoil(edit pieces, edit rng) }
  imperial = reading.read(joined(pieces))
  mixed = reading.read(joined(partly_metric(pieces, edit rng)))

  expect fairness.examine(mixed) == fairness.examine(imperial)
  expect drawings(mixed) == drawings(imperial)
}

// The three views and the middle station's mold, as far as they can be made.
fn drawings(offsets: Table) -> List<Text> {
  hull = Hull(offsets) catch _ { return [] }
  lines = views.sheets(offsets, hull).all.svg()
  middle = offsets.stations[offsets.stations.size / 2].position
  plank = measure.parse("0-0-3")
  cut = Pattern(hull, middle, plank, Finish {}, is_paged: false) catch _ { return [lines] }
  [lines, cut.sheet(offsets).svg()]
}
