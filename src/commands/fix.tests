// What `fix` asks, and what it saves.
import random
import server/scenarios { CommandResult, read_file, run_command, write_file }
import ../editing { row_named, with_entries, with_entry }
import ../main { refusal, with_tool }
import ../samples
import ../designs
import ../measure
import ../scrambler { joined, pieces_of, spoil }

test "fix asks about each suspect, and its copy then passes the check" with scenarios {
  with_tool(() => {
    expect run_command("fix heron --out fair", input: "y\nYes \r\n") == CommandResult {
      stdout: """
        height of buttock 1-0-0 at station 6 is 0-4-1, but the batten suggests 0-4-7. Accept? [y/N]
        half-breadth of waterline 0-9-0 at station 4 is 2-2-2, but the batten suggests 2-1-2. Accept? [y/N]
        accepted 2 of 2 suggestions
        wrote fair

        """,
    }

    expect read_file("fair") == samples.fair_heron()
    expect read_file("heron") == samples.heron()
    expect run_command("check fair").exit_code == 0
  })
}

// The fair heron with one suspect and two bumps.
fn bumpy_heron() -> Text {
  with_entries(samples.fair_heron(), [
    ("half-breadth of waterline 0-9-0 at station 4", "2-2-2"),
    ("height of sheer at station transom", "2-7-0"),
    ("half-breadth of sheer at station transom", "1-11-0"),
  ])
}

test "bumps come after the suspects, and fix neither asks about them nor changes them"
    with scenarios {
  suspect = "half-breadth of waterline 0-9-0 at station 4 is 2-2-2, but the batten suggests 2-1-2"
  bumps = """
    height of sheer has a bump at station 7 or transom
    half-breadth of sheer has a bump at station 7 or transom
    """

  with_tool(() => {
    write_file("bumpy", bumpy_heron())
    expect run_command("check bumpy")
      == CommandResult { exit_code: 1, stdout: "{suspect}\n{bumps}\n1 suspect entry, 2 bumps\n" }
    expect run_command("fix bumpy -o fixed", input: "y\ny\ny\n") == CommandResult {
      stdout: "{suspect}. Accept? [y/N]\n{bumps}\naccepted 1 of 1 suggestion\nwrote fixed\n",
    }

    expect read_file("fixed")
      == with_entry(bumpy_heron(), "half-breadth of waterline 0-9-0 at station 4", "2-1-2")
    expect run_command("fix fixed -o again", input: "y\n")
      == CommandResult { stdout: "{bumps}\naccepted 0 of 0 suggestions\nwrote nothing\n" }
  })
}

test "a misprinted position is asked about first, and the rest are judged as if it were accepted"
    with scenarios {
  position = "position of station 1 is 2-9-0, but the spacing suggests 1-9-0"
  buttock = "height of buttock 1-0-0 at station 6 is 0-4-1, but the batten suggests 0-4-7"
  waterline = "half-breadth of waterline 0-9-0 at station 4 is 2-2-2, but the batten suggests 2-1-2"
  questions = [position, buttock, waterline].map(line => "{line}. Accept? [y/N]\n").join("")
  with_tool(() => {
    write_file("moved", with_entry(samples.heron(), "position of station 1", "2-9-0"))
    expect run_command("check moved") == CommandResult {
      exit_code: 1,
      stdout: "{position}\n{buttock}\n{waterline}\n3 suspect entries\n",
    }

    expect run_command("fix moved -o back", input: "y\nn\nn\n")
      == CommandResult { stdout: "{questions}accepted 1 of 3 suggestions\nwrote back\n" }
    expect read_file("back") == samples.heron()

    expect run_command("fix moved -o left", input: "n\ny\ny\n").exit_code == 0
    expect read_file("left") == with_entry(samples.fair_heron(), "position of station 1", "2-9-0")
  })
}

test "whichever position is misprinted, accepting every suggestion spoils nothing" with scenarios {
  fair = each(samples.fair_heron(), samples.skiff(), samples.runabout, samples.yacht)
  words = row_named(fair, "position")
  right = words[each(2..words.size - 1)]
  wrong = designs.spell(measure.parse(right.text).in_inches() + each(-8.0, -1.0, 3.0, 12.0))
  with_tool(() => {
    write_file("moved", with_entry(fair, right.place else panic("it's a position"), wrong))
    ran = run_command("fix moved -o back", input: "y\n".repeat(99))
    expect ran.exit_code == 0 and not ran.stdout.contains("bump")
    expect (read_file("back") else fair) == fair
  })
}

test "fix changes just the accepted entries, even when their lengths change" with scenarios {
  // These are in the order of the file.
  misprints = [
    ("height of sheer at station 3", "1-1-1"),
    ("half-breadth of sheer at station 6", "2-11-6"),
    ("distance of diagonal 1-3-0 1-3-0 at station 4", "11-4-6"),
  ]
  answers = [each("y", "n"), each("y", "", "yesterday"), each("y", "no")]
  var printed = "\u{feff}" + samples.fair_heron().replace("\n", "\r\n")
  var expected = copy printed
  for i, (place, wrong) in misprints {
    printed = with_entry(printed, place, wrong)
    if answers[i] != "y" { expected = with_entry(expected, place, wrong) }
  }

  with_tool(() => {
    write_file("printed", printed)
    expect run_command("fix printed -o fixed", input: answers.join("\n")).exit_code == 0
    expect read_file("fixed") == if answers.has("y") { some(expected) } else { none }
  })
}

test "whatever the misprints and the answers, fix does just what its questions say" (seed: Int)
    with scenarios {
  set_time_limit(120s)
  var rng = random.new(seed)
  tables = [samples.heron(), samples.skiff(), designs.Design(seed).offsets()]
  var pieces = pieces_of(tables[rng.below(3)], edit rng)
  spoil(edit pieces, edit rng)
  printed = joined(pieces)
  answers = List.filled_by(pieces.size, _ => ["y", "YES", "n", "", "yy"][rng.below(5)])

  with_tool(() => {
    write_file("printed", printed)
    ran = run_command("fix printed -o fixed", input: answers.join("\n"))
    expect ran.exit_code == 0

    var expected = copy pieces, asked = List<Int>()
    for i, question in ran.stdout.lines().filter(line => line.ends_with("[y/N]")) {
      at = pieces.find_where(
        piece => piece.place is some(place) and question.starts_with("{place} is ")
      ) else panic("no entry fits: {question}")
      expect question.contains(" is {measure.parse(pieces[at].word)}, but ")
      expect asked.all(earlier => earlier < at)
      asked.push(at)

      (_, some(suggestion)) = question.cut_text(" suggests ") else panic("it has a suggestion")
      if answers[i] == "y" or answers[i] == "YES" { expected[at].word = suggestion.cut('.').0 }
    }

    expect read_file("fixed") == if expected == pieces { none } else { some(joined(expected)) }
    expect read_file("printed") == printed
    expect expected == pieces or run_command("table fixed").exit_code == 0
  })
}

test "with nobody to answer, fix writes nothing" with scenarios {
  with_tool(() => {
    expect run_command("fix heron -o fair").stdout.ends_with("0 of 2 suggestions\nwrote nothing\n")
    expect read_file("fair") is none
  })
}

test "fix refuses to replace the table, before it asks anything" with scenarios {
  with_tool(() => {
    expect run_command("fix heron -o ./heron", input: "y\ny\n")
      == refusal("the corrected copy needs a name of its own")
    expect read_file("heron") == samples.heron()
  })
}

test "a crash never leaves half of a corrected copy" with scenarios {
  with_tool(() => scenarios.check_all_or_nothing("fix heron -o fair", input: "y\ny\n"))
}
