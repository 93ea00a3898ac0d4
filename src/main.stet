// The loft command. Only this module reads files, writes them or talks to the builder.
import cli
import io
import printf
import system
import ./correction
import ./fairness { Findings, Suspect }
import ./finish { Finish, Notch, NotchSize }
import ./hull { Flaw, Hull, first_flaw }
import ./measure { Measure }
import ./mold
import ./offsets { Site, Table }
import ./pages { Paper }
import ./pattern { Pattern }
import ./picture { Sheet }
import ./reading
import ./tiling
import ./views

// Lofts a boat from its table of offsets. Lengths are feet-inches-eighths, as in 2-10-5, or whole
// millimeters, as in 880mm.
type Command =
  | table(file: cli.File)         // reprint the table in neat columns
  | check(file: cli.File)         // list the entries that spoil the flow
  | fix(file: cli.File, Fix)      // ask about each of those, and save a corrected copy
  | draw(file: cli.File, Draw)    // draw the side, top and end views
  | molds(file: cli.File, Molds)  // draw full-size patterns for the building frames

data Fix {
  out: cli.File,  // the file for the corrected copy
}

data Draw {
  out: cli.File,  // the folder for the drawings
}

data Molds {
  plank: Measure,           // how thick the planking is, as in 0-0-3 or 9mm
  at: List<Measure>,        // where to cut a mold, in place of the inner stations
  strongback: Measure?,     // carry each mold up to this height above the base line
  notch_width: NotchSize?,  // cut a notch this wide for the keelson
  notch_depth: NotchSize?,  // how deep that is, on the centerline
  paper: Paper?,            // also print each mold's right half on pages of this size
  out: cli.File,            // the folder for the patterns
}

Command is cli.Cli
Fix is cli.Cli { out as "-o --out FILE" }
Draw is cli.Cli { out as "-o --out FOLDER" }

Molds is cli.Cli {
  plank as "--plank THICKNESS",
  at as "--at POSITION",
  strongback as "--strongback HEIGHT",
  notch_width as "--notch-width WIDTH",
  notch_depth as "--notch-depth DEPTH",
  paper as "--paper",
  out as "-o --out FOLDER"
}

fn Molds.finish(self) -> Finish {
  notch: Notch? = match (@notch_width, @notch_depth) {
    (some(width), some(depth)) => Notch { width, depth }
    (none, none) => none
    else => fail Refusal { message: "a notch needs both --notch-width and --notch-depth" }
  }

  Finish { notch, strongback: @strongback }
}

// A reason to stop, in words for the builder.
data Refusal { message: Text }

fn parse_table(file: cli.File, text: Str) -> Table {
  reading.read(text) catch mistake { fail Refusal { message: "{file.text()}: {mistake}" } }
}

fn read_table(file: cli.File) -> Table { parse_table(file, io.read_text(file.path())) }

fn loft(file: cli.File, offsets: Table) -> Hull {
  Hull(offsets) catch folded { fail Refusal { message: "{file.text()}: {folded}" } }
}

// Prints a line that may have the table's own words in it.
fn say(line: Str) { io.write_stdout("{printf.replace_control_chars(line)}\n") }

table witness(site: Site) -> Str {
  :position(_) => "spacing"
  :entry(_)    => "batten"
}

fn describe(offsets: Table, suspect: Suspect) -> Text {
  written = offsets.entry(suspect.site).written
  "{offsets.place(suspect.site)} is {written}, but the {witness(suspect.site)} suggests {suspect.suggested}"
}

fn tally(found: Findings) -> Text {
  suspects = found.suspects.size.with_noun("suspect entry", "suspect entries")
  if found.bumps.is_empty() { return suspects }
  "{suspects}, {found.bumps.size.with_noun("bump", "bumps")}"
}

fn warn_of_flaw(flaw: Flaw?) {
  if flaw is some(found) { io.print_error("loft: warning: {found}") }
}

// With fewer, a line has too few entries to tell a misprint from the ones beside it.
const enough_stations = 6

fn warn_if_short(offsets: Table) {
  if fairness.main_stations(offsets).size < enough_stations {
    io.print_error("loft: warning: too few stations to check well, so a good entry may be blamed")
  }
}

// Returns the exit code.
fn check(file: cli.File) -> u8 {
  // A table passes just when it's been examined and searched for a flaw, and nothing was found.
  claim if succeeds {
    any fairness.examine(_) returned findings {
      any first_flaw(_) returned flaw {
        result
          == if findings.suspects.is_empty() and findings.bumps.is_empty() and flaw is none {
            0
          } else {
            1
          }
      }
    }
  }

  offsets = read_table(file)
  warn_if_short(offsets)
  found = fairness.examine(offsets)
  for suspect in found.suspects { say(describe(offsets, suspect)) }
  for bump in found.bumps { say(bump.describe(offsets)) }
  say(tally(found))
  flaw = first_flaw(offsets)
  warn_of_flaw(flaw)
  if found.count() == 0 and flaw is none { 0 } else { 1 }
}

// The builder's own table is never written to: no command saves over a file that it has read.
claim never uses files except [io.read_text, io.make_folders, io.is_same_file, save]

claim before io.save(saved, _, _) {
  io.read_text returned _ and every io.read_text(table_file, _) returned _ {
    io.is_same_file(saved, table_file) returned false
  }
}

fn save(table_file: Path, path: Path, contents: [u8]) {
  claim before io.save(saved, _, _) { io.is_same_file(saved, table_file) returned false }
  claim before io.save(saved, bytes, _) { saved == path and bytes == contents }
  claim if succeeds { io.save returned _ }
  claim never uses files except [files.read, io.save]

  if io.is_same_file(path, table_file) {
    fail Refusal { message: "{path.display()} would overwrite the table" }
  }

  io.save(path, contents)
  say("wrote {path.display()}")
}

spec fn is_yes(answer: [u8]) -> Bool {
  answer.trim().lower_ascii() == "y".bytes or answer.trim().lower_ascii() == "yes".bytes
}

// Anything short of a yes is a no, including the end of the input.
fn is_accepted(offsets: Table, suspect: Suspect) -> Bool {
  claim io.read_stdin_line.calls.size <= 1
  claim before io.read_stdin_line(_) {
    any describe(_, shown) returned words {
      shown == suspect and any say(line) returned _ { line.starts_with(words) }
    }
  }

  claim if succeeds {
    result == any io.read_stdin_line(_) returned line { line is some(answer) and is_yes(answer) }
  }

  say("{describe(offsets, suspect)}. Accept? [y/N]")
  answer = io.read_stdin_line(system.no_limit) else return false
  ["y", "yes"].any(yes => answer.trim().equals_no_case_ascii(yes))
}

// Returns the suspects whose suggestions the builder accepts.
fn ask_about(offsets: Table, suspects: [Suspect]) -> List<Suspect> {
  claim if succeeds {
    every chosen in result { is_accepted(suspect: chosen) returned true }
  }

  claim if succeeds {
    every is_accepted(_, asked) returned answer {
      if answer { result.has(asked) }
    }
  }

  var accepted = List<Suspect>()
  for suspect in suspects {
    if is_accepted(offsets, suspect) { accepted.push(suspect) }
  }

  accepted
}

fn fix(file: cli.File, out: Path) {
  // The copy is the text that was read, with the accepted suggestions and no other change.
  claim before save(_, _, contents) {
    any io.read_text(_, _) returned text {
      any parse_table(_, parsed) returned offsets {
        any ask_about(asked_of, _) returned accepted {
          parsed == text
            and asked_of == offsets
            and contents == correction.rewritten(text.bytes, offsets, accepted, 0)
        }
      }
    }
  }

  claim before save(_, _, _) { is_accepted returned true }
  claim if succeeds {
    after is_accepted(_, _) returned true { save(path: out) returned _ }
  }

  claim ask_about.calls.size <= 1

  text = io.read_text(file.path())
  offsets = parse_table(file, text)
  if io.is_same_file(out, file.path()) {
    fail Refusal { message: "the corrected copy needs a name of its own" }
  }

  warn_if_short(offsets)
  found = fairness.examine(offsets)
  suspects = found.suspects.sorted_by(suspect => offsets.entry(suspect.site).start)
  accepted = ask_about(offsets, suspects)
  for bump in found.bumps { say(bump.describe(offsets)) }
  say("accepted {accepted.size} of {suspects.size.with_noun("suggestion", "suggestions")}")
  if accepted.is_empty() { return say("wrote nothing") }
  save(file.path(), out, correction.apply_all(text, offsets, accepted))
}

// Drawings and molds follow the table as it's printed, so the builder should know if it has bumps.
fn warn_of_suspects(offsets: Table) -> Findings {
  found = fairness.examine(offsets)
  if found.count() > 0 {
    io.print_error("loft: warning: using {tally(found)} as printed (see loft check)")
  }

  found
}

fn save_sheet(table_file: Path, folder: Path, name: Str, sheet: Sheet) {
  io.make_folders(folder)
  save(table_file, "{folder}/{name}", sheet.svg())
}

fn draw(file: cli.File, folder: Path) {
  offsets = read_table(file)
  found = warn_of_suspects(offsets)
  hull = loft(file, offsets)
  warn_of_flaw(hull.flaw)
  sheets = views.sheets(offsets, hull, found)
  save_sheet(file.path(), folder, "side.svg", sheets.side)
  save_sheet(file.path(), folder, "top.svg", sheets.top)
  save_sheet(file.path(), folder, "end.svg", sheets.end)
  save_sheet(file.path(), folder, "lines.svg", sheets.all)
}

fn cut_mold(file: cli.File, hull: Hull, position: Measure, options: Molds) -> Pattern {
  finishing = options.finish()
  Pattern(hull, position, options.plank, finishing, is_paged: options.paper is not none) catch e {
    reason = match e {
      mold.Problem(problem) => problem.message
      finish.Problem(problem) => problem.message
      tiling.Problem(problem) => problem.message
      Flaw(flaw) => fail Refusal { message: "{file.text()}: {flaw}" }
    }

    fail Refusal { message: "can't cut a mold at {position}: {reason}" }
  }
}

fn molds(file: cli.File, options: Molds) {
  // Every mold is cut before any is saved, so nothing is written if one is refused.
  claim before cut_mold(_, _, _, _) { save never called and io.make_folders never called }
  claim if cut_mold failed _ { save never called and io.make_folders never called }

  offsets = read_table(file)
  _ = warn_of_suspects(offsets)
  hull = loft(file, offsets)
  inner_stations =
    offsets.stations[1..offsets.stations.size - 1].map(station => station.position.measure)
  positions = if options.at.is_empty() { inner_stations } else { options.at }

  patterns = positions.map(position => cut_mold(file, hull, position, options))
  for cut in patterns {
    save_sheet(file.path(), options.out.path(), "mold-{cut.position}.svg", cut.sheet(offsets))
    paper = options.paper else continue
    for cell in cut.cells {
      name = "mold-{cut.position}-{cell.name()}.svg"
      save(file.path(), "{options.out.path()}/{name}", pages.svg(offsets, cut, cell, paper))
    }
  }

  if options.strongback is not none {
    for cut in patterns {
      say("mold at {cut.position}: {finish.measurements(cut.mold)}")
    }
  }
}

fn run(command: Command) -> u8 {
  match command {
    :table(file) => io.write_stdout(read_table(file).reprint())
    :check(file) => return check(file)
    :fix(file, options) => fix(file, options.out.path())
    :draw(file, options) => draw(file, options.out.path())
    :molds(file, options) => molds(file, options)
  }

  0
}

fn main() -> u8 {
  command = cli.read<Command>("loft") catch e { return cli.report(e) }
  run(command) catch e {
    match e {
      Refusal(refusal) => io.report(2, "loft: {system.unquoted_line(refusal.message)}")
      io.Error(reason) => io.report(2, "loft: {reason}")
    }
  }
}
