// What `check` reports, and its exit code.
import server/scenarios { CommandResult, read_file, run_command, write_file }
import ../editing { with_entries, with_entry, without_rows }
import ../main { with_tool }
import ../samples

test "check lists the suspects with their suggested values, and changes nothing" with scenarios {
  with_tool(() => {
    expect run_command("check heron") == CommandResult {
      exit_code: 1,
      stdout: """
        height of buttock 1-0-0 at station 6 is 0-4-1, but the batten suggests 0-4-7
        half-breadth of waterline 0-9-0 at station 4 is 2-2-2, but the batten suggests 2-1-2
        2 suspect entries

        """,
    }

    expect read_file("heron") == samples.heron()
    expect run_command("check skiff") == CommandResult { stdout: "0 suspect entries\n" }
  })
}

// Misprints one entry of a table, and runs `check` on it.
fn expect_mended(fair: Str, place: Str, wrong: Str, right: Str) {
  with_tool(() => {
    write_file("spoiled", with_entry(fair, place, wrong))
    expect run_command("check spoiled") == CommandResult {
      exit_code: 1,
      stdout: "{place} is {wrong}, but the batten suggests {right}\n1 suspect entry\n",
    }
  })
}

test "check mends a large misprint in a line that curves hard" with scenarios {
  (place, wrong, right) = each(
    ("height of buttock 1-6-0 at station 3", "0-9-6", "0-5-6"),
    ("half-breadth of waterline 0-6-0 at station 7", "0-11-7", "0-4-7"),
    ("half-breadth of waterline 0-6-0 at station 6", "0-10-7", "1-3-7"),
  )

  expect_mended(samples.fair_heron(), place, wrong, right)
}

// The skiff with a bulkhead that's taken off its drawings, and with no rows that it can do without.
fn bare_skiff_with_bulkhead(position: Str, chine_width: Str) -> Text {
  bare =
    without_rows(samples.without_bottom(samples.skiff_with_bulkhead(position)), ["end of sheer"])
  with_entries(bare, [
    ("height of chine at station bulkhead", "0-1-3"),
    ("half-breadth of chine at station bulkhead", chine_width),
  ])
}

test "check mends a misprint that's some way from a bulkhead" with scenarios {
  (position, width, station, wrong, right) =
    each(("6-1-0", "1-6-1", 5, "1-10-5", "1-5-5"), ("6-2-0", "1-6-2", 1, "0-10-5", "0-6-5"))
  place = "half-breadth of chine at station {station}"
  expect_mended(bare_skiff_with_bulkhead(position, width), place, wrong, right)
}

test "check mends the end of a waterline at a raked transom" with scenarios {
  place = "end of waterline 1-0-0 at station transom"
  expect_mended(samples.fair_heron(), place, "13-6-1", "13-9-1")
}

test "check finds a stray position, though a bulkhead breaks the even spacing too" with scenarios {
  skiff = bare_skiff_with_bulkhead("6-2-0", "1-6-2")
  with_tool(() => {
    write_file("moved", with_entry(skiff, "position of station 1", "3-0-0"))
    expect run_command("check moved") == CommandResult {
      exit_code: 1,
      stdout: "position of station 1 is 3-0-0, but the spacing suggests 2-0-0\n1 suspect entry\n",
    }
  })
}

test "a step at a bulkhead is both a suspect and a warning that it's too close" with scenarios {
  box = """
    boat Box with a bulkhead
    station 0 1 2 bulkhead 3 4 5 6
    position 0-0-0 2-0-0 4-0-0 4-1-0 6-0-0 8-0-0 10-0-0 12-0-0
    heights
    sheer {"1-8-0 ".repeat(8)}
    chine {"0-2-0 ".repeat(8)}
    half-breadths
    sheer {"2-0-0 ".repeat(8)}
    chine {"1-6-0 ".repeat(8)}
    """
  place = "half-breadth of sheer at station bulkhead"
  reason = "station 2 is too close to station bulkhead for sheer to run fair between them"
  with_tool(() => {
    write_file("box", with_entry(box, place, "2-0-5"))
    expect run_command("check box") == CommandResult {
      exit_code: 1,
      stdout: "{place} is 2-0-5, but the batten suggests 2-0-0\n1 suspect entry\n",
      stderr: "loft: warning: {reason}\n",
    }
  })
}

test "a table with no suspects still fails the check if a section doubles back" with scenarios {
  with_tool(() => {
    write_file("canoe", samples.canoe)
    ran = run_command("check canoe")
    expect (ran.exit_code, ran.stdout) == (1, "0 suspect entries\n")
    expect ran.stderr.contains("doubles back")
  })
}

test "check points out a bump that either of two entries could have made" with scenarios {
  (runabout, heron) = (samples.runabout, samples.fair_heron())
  (fair, row, station, wrong, stations) = each(
    (runabout, "half-breadth of sheer", "1", "2-5-0", "0 or 1"),
    (runabout, "half-breadth of chine", "1", "1-9-0", "0 or 1"),
    (runabout, "height of keel", "2", "0-6-4", "1 or 2"),
    (runabout, "height of keel", "3", "0-6-0", "3 or 4"),
    (heron, "height of sheer", "transom", "2-7-0", "7 or transom"),
  )

  bump = "{row} has a bump at station {stations}"
  with_tool(() => {
    write_file("bumpy", with_entry(fair, "{row} at station {station}", wrong))
    expect run_command("check bumpy")
      == CommandResult { exit_code: 1, stdout: "{bump}\n0 suspect entries, 1 bump\n" }
  })
}

test "the feet of an edge's end aren't corrected if that would leave a bump" with scenarios {
  with_tool(() => {
    wrong = each("365mm", "3-3-0")
    write_file(
      "bumpy",
      with_entry(samples.fair_heron(), "height of sheer at station transom", wrong),
    )
    ran = run_command("check bumpy")
    expect (ran.exit_code, ran.stdout)
      == (1, "height of sheer has a bump at station 7 or transom\n0 suspect entries, 1 bump\n")
  })
}

test "with fewer than six stations, check and fix warn, and answer as usual" with scenarios {
  stderr = "loft: warning: too few stations to check well, so a good entry may be blamed\n"
  with_tool(() => {
    write_file("short", samples.short_runabout)
    expect run_command("check short") == CommandResult { stdout: "0 suspect entries\n", stderr }
    expect run_command("draw short -o plans").stderr == ""

    write_file(
      "spoiled",
      with_entry(samples.short_runabout, "height of sheer at station 2", "3-11-0"),
    )
    fixed = run_command("fix spoiled -o fair", input: "y\n")
    expect (fixed.exit_code, fixed.stderr) == (0, stderr)
    expect read_file("fair") == samples.short_runabout

    write_file("six", samples.canoe)
    expect run_command("fix six -o fair").stderr == ""

    // A station that's just beside another is no help.
    extra = with_entries(samples.punt, [
      ("position of station 3", "4-1-0"),
      ("position of station 4", "6-0-0"),
      ("position of station 5", "8-0-0"),
    ])
    write_file("extra", extra)
    expect run_command("check extra") == CommandResult { stdout: "0 suspect entries\n", stderr }
  })
}
