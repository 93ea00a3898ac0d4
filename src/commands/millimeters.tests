// Lengths in millimeters, in a table and in the options of each command.
import random
import server/scenarios { CommandResult, read_file, run_command, write_file }
import ../main { refusal, with_tool }
import ../samples
import ../designs
import ../editing { with_entries, with_entry, with_label }
import ../fairness
import ../finish { Finish }
import ../hull { Hull }
import ../measure
import ../offsets { Table }
import ../pattern { Pattern }
import ../reading
import ../scrambler { joined, partly_metric, pieces_of, spoil }
import ../views

test "every option takes millimeters, and makes the same files as their nearest sixteenths"
    with scenarios {
  metric =
    "--plank 8mm --at 1219mm --at 611mm --strongback 762mm --notch-width 76mm --notch-depth 19mm"
  imperial = "--plank 0-0-2+ --at 4-0-0 --at 2-0-0+ --strongback 2-6-0 --notch-width 0-3-0 --notch-depth 0-0-6"
  with_tool(() => {
    made = outputs("molds skiff {metric} --paper a4 -o m")
    expect made == outputs("molds skiff {imperial} --paper a4 -o m")
  })
}

// What a command prints, and then each file that it writes. It has to succeed.
fn outputs(command: Str) -> List<Text> {
  ran = run_command(command)
  expect ran.exit_code == 0
  var texts: List<Text> = [ran.stdout]
  for line in ran.stdout.lines() {
    name = line.strip_prefix("wrote ") else continue
    texts.push(read_file(name) else panic("it was written"))
  }

  texts
}

test "an option that can't be read is refused, with both ways to write a length" with scenarios {
  option = each("--plank", "--at", "--strongback", "--notch-width", "--notch-depth")
  forms = "feet-inches-eighths, as in 2-10-5, or whole millimeters, as in 880mm"
  with_tool(() => {
    for word in ["9.5mm", "9", "304800mm"] {
      expect run_command("molds punt --plank 9mm {option} {word} -o m")
        == refusal("{option} must be {forms} (see --help)")
    }
  })
}

test "a suspect is quoted as it's written, and only an accepted one leaves millimeters"
    with scenarios {
  relabeled = with_label(samples.heron(), "half-breadth of waterline 0-9-0", "waterline 229mm")
  text = with_entries(relabeled, [
    ("position of station 1", "838mm"),
    ("position of station 2", "1067mm"),
    ("height of buttock 1-0-0 at station 6", "105mm"),
    ("height of buttock 1-0-0 at station 7", "229mm"),
    ("half-breadth of waterline 229mm at station stem", "13mm"),
    ("half-breadth of waterline 229mm at station 3", "552mm"),
    ("half-breadth of waterline 229mm at station 4", "667mm"),
  ])
  lines = [
    "position of station 1 is 838mm, but the spacing suggests 1-9-0",
    "height of buttock 1-0-0 at station 6 is 105mm, but the batten suggests 0-4-7",
    "half-breadth of waterline 229mm at station 4 is 667mm, but the batten suggests 2-1-2",
  ]
  questions = lines.map(line => "{line}. Accept? [y/N]\n").join("")
  with_tool(() => {
    write_file("mixed", text)
    expect run_command("check mixed")
      == CommandResult { exit_code: 1, stdout: "{lines.join("\n")}\n3 suspect entries\n" }
    expect run_command("fix mixed -o fixed", input: "y\nn\ny\n")
      == CommandResult { stdout: "{questions}accepted 2 of 3 suggestions\nwrote fixed\n" }
    expect read_file("fixed") == with_entries(text, [
      ("position of station 1", "1-9-0"),
      ("half-breadth of waterline 229mm at station 4", "2-1-2"),
    ])
  })
}

test "a section that doubles back has its lines named as they're written" with scenarios {
  reason = "the section at station c doubles back between waterline 279mm and waterline 229mm"
  with_tool(() => {
    canoe = with_label(samples.canoe, "half-breadth of waterline 0-11-0", "waterline 279mm")
    write_file("canoe", with_label(canoe, "half-breadth of waterline 0-9-0", "waterline 229mm"))
    expect run_command("molds canoe --plank 6mm -o m") == refusal("canoe: {reason}")
  })
}

test "the help says how to write millimeters" with scenarios {
  with_tool(() => {
    expect run_command("--help").stdout.contains("millimeters, as in 880mm")
    expect run_command("molds --help").stdout.contains("9mm")
  })
}

test "a table in millimeters is checked and fixed in feet-inches-eighths" with scenarios {
  buttock = "height of buttock 1-0-0 at station 6 is 0-4-1, but the batten suggests 0-4-7"
  waterline = "half-breadth of waterline 0-9-0 at station 4 is 2-2-2, but the batten suggests 2-1-2"
  questions = "{buttock}. Accept? [y/N]\n{waterline}. Accept? [y/N]\n"
  with_tool(() => {
    write_file("skiff", samples.metric_skiff)
    expect run_command("check skiff") == CommandResult { stdout: "0 suspect entries\n" }

    write_file("heron", samples.metric_heron)
    expect run_command("check heron")
      == CommandResult { exit_code: 1, stdout: "{buttock}\n{waterline}\n2 suspect entries\n" }
    expect run_command("fix heron --out fair", input: "y\ny\n")
      == CommandResult { stdout: "{questions}accepted 2 of 2 suggestions\nwrote fair\n" }
    expect run_command("check fair") == CommandResult { stdout: "0 suspect entries\n" }
  })
}

test "a mold from millimeters is named and measured in feet-inches-eighths" with scenarios {
  options = "--plank 9mm --strongback 762mm --notch-width 76mm --notch-depth 19mm"
  with_tool(() => {
    write_file(
      "punt",
      with_entry(samples.metric_punt, "position of station b", each("4-0-0", "1219mm")),
    )
    expect run_command("molds punt {options} --out m") == CommandResult {
      stdout: "wrote m/mold-4-0-0.svg\nmold at 4-0-0: width 3-11-3, sheer 0-10-0, keel 2-2-7\n",
    }
  })
}

test "a table is refused for a row that's in both forms, or for too many millimeters"
    with scenarios {
  (text, reason) = each(
    (
      "{samples.metric_punt}\nwaterline 305mm 611mm 611mm 611mm\nwaterline 1-0-0 2-0-0+ 2-0-0+ 2-0-0+",
      "line 13: waterline 1-0-0 is already under half-breadths, as waterline 305mm",
    ),
    (
      with_entry(samples.metric_punt, "half-breadth of chine at station b", "304800mm"),
      "line 10: can't read 304800mm: the millimeters go up to 304799",
    ),
  )

  with_tool(() => {
    write_file("punt", text)
    expect run_command("check punt") == refusal("punt: {reason}")
  })
}

test "any mix of millimeters gives the suspects, bumps, curves and molds of its sixteenths" (
  seed: Int,
) {
  set_time_limit(120s)
  var rng = random.new(seed)
  tables = [samples.heron(), samples.skiff(), samples.yacht, designs.Design(seed).offsets()]
  var pieces = pieces_of(tables[rng.below(4)], edit rng)
  if rng.below(2) == 0 { spoil(edit pieces, edit rng) }
  imperial = reading.read(joined(pieces))
  mixed = reading.read(joined(partly_metric(pieces, edit rng)))

  expect fairness.examine(mixed) == fairness.examine(imperial)
  expect drawings(mixed) == drawings(imperial)
}

// The three views and the middle station's mold, as far as they can be made.
fn drawings(offsets: Table) -> List<Text> {
  hull = Hull(offsets) catch _ { return [] }
  lines = views.sheets(offsets, hull).all.svg()
  middle = offsets.stations[offsets.stations.size / 2].position.measure
  plank = measure.parse("0-0-3")
  cut = Pattern(hull, middle, plank, Finish {}, is_paged: false) catch _ { return [lines] }
  [lines, cut.sheet(offsets).svg()]
}
