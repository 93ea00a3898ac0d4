// The loft command. Only this module reads files, writes them or talks to the builder.
import cli
import io
import system
import ./offsets { Table }
import ./reading

// Lofts a boat from its table of offsets. Lengths are feet-inches-eighths, as in 2-10-5.
type Command =
  | table(file: cli.File)  // reprint the table in neat columns

Command is cli.Cli

// A reason to stop, in words for the builder.
data Refusal { message: Text }

fn read_table(file: cli.File) -> Table {
  reading.read(io.read_text(file.path())) catch reading.Mistake(mistake) {
    fail Refusal { message: "{file.text()}: {mistake}" }
  }
}

fn run(command: Command) -> u8 {
  match command {
    :table(file) => io.write_stdout(read_table(file).reprint())
  }

  0
}

fn main() -> u8 {
  command = cli.read<Command>("loft") catch e { return cli.report(e) }
  run(command) catch e {
    match e {
      Refusal(refusal) => io.report(2, "loft: {system.unquoted_line(refusal.message)}")
      io.Error(reason) => io.report(2, "loft: {reason}")
    }
  }
}
