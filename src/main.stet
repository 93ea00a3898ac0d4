// The loft command. Only this module reads files, writes them or talks to the builder.
import cli
import io
import printf
import system
import ./fairness { Suspect }
import ./hull { Hull }
import ./offsets { Table }
import ./picture { Sheet }
import ./reading
import ./views

// Lofts a boat from its table of offsets. Lengths are feet-inches-eighths, as in 2-10-5.
type Command =
  | table(file: cli.File)       // reprint the table in neat columns
  | check(file: cli.File)       // list the entries that spoil the flow
  | draw(file: cli.File, Draw)  // draw the side, top and end views

data Draw {
  out: cli.File,  // the folder for the drawings
}

Command is cli.Cli
Draw is cli.Cli { out as "-o --out FOLDER" }

// A reason to stop, in words for the builder.
data Refusal { message: Text }

fn read_table(file: cli.File) -> Table {
  reading.read(io.read_text(file.path())) catch reading.Mistake(mistake) {
    fail Refusal { message: "{file.text()}: {mistake}" }
  }
}

fn loft(file: cli.File, offsets: Table) -> Hull {
  Hull(offsets) catch folded { fail Refusal { message: "{file.text()}: {folded}" } }
}

// Prints a line that may have the table's own words in it.
fn say(line: Str) { io.write_stdout("{printf.replace_control_chars(line)}\n") }

fn describe(offsets: Table, suspect: Suspect) -> Text {
  "{suspect.place(offsets)} is {suspect.printed}, but the batten suggests {suspect.suggested}"
}

// Returns the exit code, which is 1 if there are suspects.
fn check(file: cli.File) -> u8 {
  offsets = read_table(file)
  suspects = fairness.suspects(offsets)
  for suspect in suspects { say(describe(offsets, suspect)) }
  say(suspects.size.with_noun("suspect entry", "suspect entries"))
  if suspects.is_empty() { 0 } else { 1 }
}

fn save_sheet(table_file: Path, folder: Path, name: Str, sheet: Sheet) {
  path: Path = "{folder}/{name}"
  if io.is_same_file(path, table_file) {
    fail Refusal { message: "{name} would overwrite the table" }
  }

  io.make_folders(folder)
  io.save(path, sheet.svg())
  say("wrote {path.display()}")
}

fn draw(file: cli.File, folder: Path) {
  offsets = read_table(file)
  sheets = views.sheets(offsets, loft(file, offsets))
  save_sheet(file.path(), folder, "side.svg", sheets.side)
  save_sheet(file.path(), folder, "top.svg", sheets.top)
  save_sheet(file.path(), folder, "end.svg", sheets.end)
  save_sheet(file.path(), folder, "lines.svg", sheets.all)
}

fn run(command: Command) -> u8 {
  match command {
    :table(file) => io.write_stdout(read_table(file).reprint())
    :check(file) => return check(file)
    :draw(file, options) => draw(file, options.out.path())
  }

  0
}

fn main() -> u8 {
  command = cli.read<Command>("loft") catch e { return cli.report(e) }
  run(command) catch e {
    match e {
      Refusal(refusal) => io.report(2, "loft: {system.unquoted_line(refusal.message)}")
      io.Error(reason) => io.report(2, "loft: {reason}")
    }
  }
}
