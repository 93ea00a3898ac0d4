// Which molds `molds` cuts or refuses, and the files and measurements that it gives for them.
import server/scenarios { CommandResult, read_file, run_command, write_file }
import ../editing { with_level_rows }
import ../main { refusal, with_tool }
import ../samples

test "molds are cut at the inner stations, or wherever the builder asks" with scenarios {
  with_tool(() => {
    expect run_command("molds skiff --plank 0-0-3 -o m") == CommandResult {
      stdout: [2, 4, 6, 8, 10].map(feet => "wrote m/mold-{feet}-0-0.svg\n").join(""),
    }

    expect run_command("molds skiff --plank 0-0-5 --at 3-1-4 --at 0-6-0+ -o m")
      == CommandResult { stdout: "wrote m/mold-3-1-4.svg\nwrote m/mold-0-6-0+.svg\n" }

    expect read_file("m/mold-3-1-4.svg") is some(svg)
      and svg.contains("mold at 3-1-4<")
      and svg.contains("less 0-0-5 of planking")

    // The bottom is 1 3/8 inches up at station 3, so the mold's is 1 3/4.
    expect read_file("m/mold-6-0-0.svg") is some(middle) and middle.contains(" 0,-1.75 ")
  })
}

test "if one mold can't be cut, none is written" with scenarios {
  with_tool(() => {
    expect run_command("molds skiff --plank 0-0-3 --at 4-0-0 --at 12-0-1 -o m")
      == refusal("can't cut a mold at 12-0-1: that's beyond the end of the hull")
    expect run_command("molds skiff --plank 3-0-0 --at 4-0-0 -o m")
      == refusal("can't cut a mold at 4-0-0: there's no room inside the planking")
    unreadable = run_command("molds skiff --plank 3/8 -o m")
    expect unreadable.exit_code == 2 and unreadable.stderr.contains("feet-inches-eighths")
    expect read_file("m/mold-4-0-0.svg") is none
  })
}

test "close columns that differ only by rounding leave the molds as they were" with scenarios {
  (bulkhead, foot) =
    (samples.skiff_with_bulkhead("6-0-2"), samples.heron_with_foot("1-8-7", "0-3-6"))
  (text, position, strongback, measured) = each(
    (bulkhead, "3-4-0", "2-6-0", "width 2-11-7, sheer 0-9-6, keel 2-3-4"),
    (bulkhead, "7-0-0", "2-6-0", "width 4-1-5, sheer 1-0-3, keel 2-4-0"),
    (foot, "2-6-0", "3-0-0", "width 2-4-2, sheer 0-11-1, keel 2-8-4"),
  )

  with_tool(() => {
    write_file("close", text)
    expect run_command("check close") == CommandResult { stdout: "0 suspect entries\n" }
    expect run_command("molds close --plank 0-0-3 --at {position} --strongback {strongback} -o m")
      == CommandResult { stdout: "wrote m/mold-{position}.svg\nmold at {position}: {measured}\n" }
  })
}

test "a strongback below any mold's sheer is refused, and nothing is written" with scenarios {
  with_tool(() => {
    expect run_command("molds skiff --plank 0-0-3 --at 6-0-0 --at 2-0-0 --strongback 1-9-0 -o m")
      == refusal("can't cut a mold at 2-0-0: the strongback is below the sheer")
    expect read_file("m/mold-6-0-0.svg") is none
  })
}

test "on a strongback, each mold's measurements follow the files, in the same order"
    with scenarios {
  with_tool(() => {
    expect run_command("molds skiff --plank 0-0-3 --at 7-0-0 --at 2-0-0 --strongback 2-6-0 -o m")
      == CommandResult {
        stdout: """
          wrote m/mold-7-0-0.svg
          wrote m/mold-2-0-0.svg
          mold at 7-0-0: width 4-1-5, sheer 1-0-3, keel 2-4-0
          mold at 2-0-0: width 2-0-3, sheer 0-7-7, keel 2-2-2

          """,
      }
  })
}

test "the mold at a plumb transom goes down to the lowest line that ends there" with scenarios {
  box = """
    boat Box stern
    station 0 1 2 3 4 5
    position 0-0-0 2-0-0 4-0-0 6-0-0 8-0-0 10-0-0
    heights
    sheer {"2-0-0 ".repeat(6)}
    chine {"0-3-0 ".repeat(6)}
    half-breadths
    sheer {"1-6-0 ".repeat(6)}
    waterline 1-6-0 {"1-6-0 ".repeat(6)}
    waterline 1-0-0 {"1-6-0 ".repeat(6)}
    waterline 0-6-0 {"1-6-0 ".repeat(6)}
    chine {"1-6-0 ".repeat(6)}
    ends
    sheer - 10-0-0
    waterline 1-6-0 - 10-0-0
    waterline 1-0-0 - 10-0-0
    waterline 0-6-0 - 10-0-0
    chine - 9-6-0
    """
  plumb = "14-0-0"
  (text, plank, position, measured) = each(
    (box, "0-0-4", "10-0-0", "width 2-11-0, sheer 0-6-0, keel 2-0-0"),
    (
      samples.heron_ending_at([plumb, plumb, plumb, plumb, plumb]),
      "0-0-0",
      plumb,
      "width 2-10-0, sheer 0-5-0, keel 2-0-0",
    ),
    (
      samples.heron_ending_at([plumb, plumb, plumb, plumb, "13-11-0"]),
      "0-0-0",
      plumb,
      "width 2-10-0, sheer 0-5-0, keel 1-9-0",
    ),
  )

  with_tool(() => {
    write_file("plumb", text)
    expect run_command("molds plumb --plank {plank} --at {position} --strongback 2-6-0 -o m")
      == CommandResult { stdout: "wrote m/mold-{position}.svg\nmold at {position}: {measured}\n" }
  })
}

test "a mold can be wider than any length in a table" with scenarios {
  with_tool(() => {
    sides = ["half-breadth of sheer", "half-breadth of chine"]
    write_file("wide", with_level_rows(samples.barge, sides, "999-0-0"))
    expect run_command("molds wide --plank 0-0-0 --at 4-0-0 --strongback 999-11-7+ -o m").stdout
      .ends_with("width 1998-0-0, sheer 998-0-0, keel 1000-0-0\n")
  })
}

test "the keel is measured to the notch's floor" with scenarios {
  with_tool(() => {
    options = "--strongback 2-0-0 --notch-width 0-3-0 --notch-depth 0-1-4"
    expect run_command("molds barge --plank 0-0-4 --at 4-0-0 {options} -o m") == CommandResult {
      stdout: "wrote m/mold-4-0-0.svg\nmold at 4-0-0: width 2-7-0, sheer 0-0-0, keel 1-9-7\n",
    }
  })
}

fn expect_refused(options: Str, reason: Str) {
  with_tool(() => {
    ran = run_command("molds punt --plank 0-0-4 --at 4-0-0 {options} -o m")
    expect (ran.exit_code, ran.stdout) == (2, "")
    expect ran.stderr.contains(reason)
    expect read_file("m/mold-4-0-0.svg") is none
  })
}

test "a notch needs a width and a depth above zero, and room below the sheer" with scenarios {
  expect_refused(each("--notch-width 0-3-0", "--notch-depth 0-1-0"), "needs both")
  expect_refused("--notch-width 0-0-0 --notch-depth 0-1-0", "--notch-width: must be above zero")
  expect_refused("--notch-width 0-3-0 --notch-depth 0-0-0", "--notch-depth: must be above zero")
  expect_refused("--notch-width 0mm --notch-depth 1mm", "--notch-width: must be above zero")
  expect_refused("--notch-width 1mm --notch-depth 0mm", "--notch-depth: must be above zero")
  expect_refused(
    "--strongback 2-6-0 --notch-width 0-3-0 --notch-depth 1-6-0",
    "mold at 4-0-0: there's no room for the notch",
  )
}

// The lines that a mold's whole sheet and its pages get. Each row is given by its columns.
fn wrote(position: Str, rows: Str) -> Text {
  var lines = "wrote m/mold-{position}.svg\n"
  for row, columns in rows.words().list() {
    for column in columns.chars {
      lines += "wrote m/mold-{position}-r{row + 1}-c{column}.svg\n"
    }
  }

  lines
}

test "a mold's pages follow its whole sheet, with or without a strongback and a notch"
    with scenarios {
  (options, stdout) = each(
    (
      "punt --plank 0-0-4 --at 4-0-0 --strongback 2-6-0 --paper letter",
      wrote("4-0-0", "1234 14 14 1234") + "mold at 4-0-0: width 3-11-0, sheer 0-10-0, keel 2-3-4\n",
    ),
    (
      "barge --plank 0-0-4 --at 4-0-0 --at 5-0-0 --paper a4",
      wrote("4-0-0", "123 123 12") + wrote("5-0-0", "123 123 12"),
    ),
    (
      "barge --plank 0-0-4 --at 4-0-0 --strongback 2-4-0 --notch-width 0-6-0 --notch-depth 0-1-4 --paper letter",
      wrote("4-0-0", "123 123 12") + "mold at 4-0-0: width 2-7-0, sheer 0-4-0, keel 2-1-7\n",
    ),
    (
      "fair --plank 0-0-3 --at 3-6-0 --at 7-0-0 --strongback 2-6-0 --notch-width 0-3-0 --notch-depth 0-0-6 --paper a4",
      wrote("3-6-0", "123 13 123 1")
        + wrote("7-0-0", "1234 14 1234 12")
        + "mold at 3-6-0: width 3-0-4, sheer 0-6-3, keel 2-2-2\n"
        + "mold at 7-0-0: width 4-4-6, sheer 0-8-6, keel 2-2-6\n",
    ),
  )

  with_tool(() => {
    write_file("fair", samples.fair_heron())
    expect run_command("molds {options} -o m") == CommandResult { stdout }
    for line in stdout.lines().filter(each_line => each_line.contains("-r")) {
      (_, some(page)) = line.trim_suffix(".svg").cut_text("-r") else panic("it has a row")
      expect read_file(line.trim_prefix("wrote ")) is some(svg)
        and svg.contains(">Page r{page} ")
        and svg.contains("210mm") == options.ends_with("a4")
    }
  })
}

test "another paper is refused, and so is a mold of over 200 pages" with scenarios {
  expect_refused("--paper legal", "letter")
  expect_refused("--paper a4 --strongback 80-0-0", "mold at 4-0-0: it would take over 200 pages")
}

test "a mold with too many pages stops the ones before it too" with scenarios {
  with_tool(() => {
    options = "--plank 0-0-3 --strongback 90-0-0 --paper letter -o m --at 0-6-0"
    expect run_command("molds skiff {options} --at 6-0-0")
      == refusal("can't cut a mold at 6-0-0: it would take over 200 pages")
    expect read_file("m/mold-0-6-0.svg") is none
  })
}
