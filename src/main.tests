// These tests run the real main on a simulated machine. Here are the ones for `table` and `draw`,
// and for what several commands share. The rest are in commands/.
import server/scenarios { CommandResult, read_file, run_command, write_file }
import ./editing { with_entry }
import ./samples
import ./svg_reader

pub fn with_tool(scene: fn()) {
  scenarios.run(main, autostart: false, () => {
    write_file("heron", samples.heron())
    write_file("skiff", samples.skiff())
    write_file("punt", samples.punt)
    write_file("barge", samples.barge)
    scene()
  })
}

pub fn refusal(message: Str) -> CommandResult {
  CommandResult { exit_code: 2, stderr: "loft: {message}\n" }
}

test "table reprints every word but the comments" with scenarios {
  with_tool(() => {
    printed = run_command("table heron")
    (_, some(after_comment)) = samples.heron().cut('\n') else panic("it has several lines")
    expect printed.exit_code == 0
    expect printed.stdout.words().list() == after_comment.words().list()
  })
}

test "table lines up its columns, and keeps each length's form but not its leading zeros"
    with scenarios {
  ragged = """
    # Copied from a magazine.
    boat Little   Punt
    station bow 1 stern
    position 0-0-0 1219mm 08-00-0

    heights
    sheer 1-6-0 1-4-0+ 1-5-0  # at the top of the planking
    buttock 152mm - 0-1-2 0-3-7-
    keel 0-6-0 0-0-0 0-3-0
    half-breadths
    sheer 0-10-0 575mm 1-4-0
    keel 0-0-0 0-0-0 0-0-0
    ends
    keel 1-0-0 -
    """
  neat = """
    boat Little Punt

    station           bow       1   stern
    position        0-0-0  1219mm   8-0-0

    heights
    sheer           1-6-0  1-4-0+   1-5-0
    buttock 152mm       -   0-1-2  0-3-7-
    keel            0-6-0   0-0-0   0-3-0

    half-breadths
    sheer          0-10-0   575mm   1-4-0
    keel            0-0-0   0-0-0   0-0-0

    ends
    keel            1-0-0               -

    """

  with_tool(() => {
    write_file("ragged", ragged)
    expect run_command("table ragged") == CommandResult { stdout: neat }
  })
}

test "a table that can't be read is refused, with the place and the reason" with scenarios {
  with_tool(() => {
    write_file("bad", with_entry(samples.heron(), "height of sheer at station 2", "1-11-9"))
    expect run_command("table bad")
      == refusal("bad: line 8: can't read 1-11-9: the eighths go up to 7")
    expect run_command("table x") == refusal("\"x\": no such file or folder")
  })
}

test "draw writes the three views, and a sheet with all of them" with scenarios {
  with_tool(() => {
    expect run_command("draw skiff --out plans") == CommandResult {
      stdout: "wrote plans/side.svg\nwrote plans/top.svg\nwrote plans/end.svg\nwrote plans/lines.svg\n",
    }

    shown = ["side", "top", "end", "lines"].map(name => {
      svg = read_file("plans/{name}.svg") else panic("it was written")
      svg_reader.views(svg).map(view => view.name).join(" ")
    })

    expect shown == ["side", "top", "end", "side top end"]
  })
}

test "draw writes all four sheets for a table that has suspects" with scenarios {
  with_tool(() => {
    expect run_command("draw heron --out plans") == CommandResult {
      stdout: ["side", "top", "end", "lines"].map(name => "wrote plans/{name}.svg\n").join(""),
      stderr: "loft: warning: using 2 suspect entries as printed (see loft check)\n",
    }
  })
}

// Runs a command on a table that has the name of one of its outputs.
fn expect_spared(command: Str, name: Str) {
  with_tool(() => {
    write_file(name, samples.skiff())
    ran = run_command("{command} {name} --out .")
    expect (ran.exit_code, ran.stderr) == (2, "loft: ./{name} would overwrite the table\n")
    expect not ran.stdout.contains(name)
    expect read_file(name) == samples.skiff()
  })
}

test "a drawing never replaces the table" with scenarios {
  expect_spared("draw", each("side.svg", "top.svg", "end.svg", "lines.svg"))
}

test "a mold never replaces the table" with scenarios {
  expect_spared("molds --plank 0-0-3", each("mold-2-0-0.svg", "mold-10-0-0.svg"))
  expect_spared("molds --plank 0-0-3 --at 3-1-4", "mold-3-1-4.svg")
}

test "a section that doubles back gets no molds, and a warning from check and draw" with scenarios {
  // Without the edge down its middle, the skiff has no planking where this buttock is.
  open_bottom = samples.without_bottom(samples.skiff())
  reason = "the section at station 2 doubles back between chine and buttock 1-0-0"
  with_tool(() => {
    write_file("open", "{open_bottom}\nheights\nbuttock 1-0-0  - - 0-1-6 0-1-3 0-2-0 0-3-4 -")
    expect run_command("molds open --plank 0-0-3 -o m") == refusal("open: {reason}")
    expect read_file("m/mold-6-0-0.svg") is none

    (command, exit_code) = each(("check open", 1), ("draw open -o plans", 0))
    ran = run_command(command)
    expect (Int(ran.exit_code), ran.stderr) == (exit_code, "loft: warning: {reason}\n")
  })
}

test "a section that would meet its waterlines out of order gets no molds, and a warning"
    with scenarios {
  reason = "the section at station c doubles back between waterline 0-11-0 and waterline 0-9-0"
  with_tool(() => {
    write_file("canoe", samples.canoe)
    expect run_command("molds canoe --plank 0-0-2 -o m") == refusal("canoe: {reason}")
    expect read_file("m/mold-6-0-0.svg") is none
    expect run_command(each("check canoe", "draw canoe -o plans")).stderr
      .ends_with("loft: warning: {reason}\n")
  })
}

test "close columns that differ by too much get no molds, and a warning from check and draw"
    with scenarios {
  reason = "station stem is too close to station 1 for rabbet to run fair between them"
  with_tool(() => {
    write_file("close", samples.heron_with_foot("1-8-7", "0-4-4"))
    cut = run_command("molds close --plank 0-0-3 --at 2-6-0 --strongback 3-0-0 -o m")
    expect (cut.exit_code, cut.stdout) == (2, "")
      and cut.stderr.ends_with("loft: close: {reason}\n")
    expect read_file("m/mold-2-6-0.svg") is none

    (command, exit_code) = each(("check close", 1), ("draw close -o plans", 0))
    ran = run_command(command)
    expect Int(ran.exit_code) == exit_code and ran.stderr.ends_with("loft: warning: {reason}\n")
  })
}

test "drawing from a table with suspects gives a warning" with scenarios {
  with_tool(() => {
    for command in ["draw heron -o plans", "molds heron --plank 0-0-3 --at 7-0-0 -o plans"] {
      ran = run_command(command)
      expect ran.exit_code == 0
      expect ran.stderr == "loft: warning: using 2 suspect entries as printed (see loft check)\n"
    }

    expect read_file("plans/lines.svg") is some(svg) and svg.contains("Red rings")
  })
}

test "drawing from a table that has only a bump gives a warning" with scenarios {
  with_tool(() => {
    write_file("bumpy", with_entry(samples.runabout, "half-breadth of sheer at station 1", "2-5-0"))
    for command in ["draw bumpy -o plans", "molds bumpy --plank 0-0-3 -o plans"] {
      ran = run_command(command)
      expect ran.exit_code == 0
      expect ran.stderr
        == "loft: warning: using 0 suspect entries, 1 bump as printed (see loft check)\n"
    }

    expect read_file("plans/top.svg") is some(svg) and svg.contains("Red rings")
  })
}
