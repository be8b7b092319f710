// The command line. Only this module touches files and streams.
import cli
import io
import system
import ./listing
import ./tzif

// Builds, inspects, trims and compares TZif time zone files, and converts times with them.
type Command =
  | inspect(file: cli.File, Inspect)  // list a file's transitions and closing rule

data Inspect {
  narrow: Bool,  // list the 32-bit section, which is all that an old reader sees
}

Command is cli.Cli
Inspect is cli.Cli { narrow as "--32-bit" }

const exit_success: u8 = 0
const exit_trouble: u8 = 2

// What's wrong with a file's contents.
type FileError { name: Text, problem: Text }

FileError is Shown {
  fn text(self) -> Text { "\"{@name}\": {@problem}" }
}

fn load(file: cli.File) -> tzif.File {
  bytes = io.read(file.path())
  tzif.decode(bytes) catch e {
    fail FileError { name: file.text(), problem: "invalid file: {e}" }
  }
}

fn inspect(name: cli.File, options: Inspect) -> u8 {
  file = load(name)
  list = listing.format(if options.narrow { file.narrow.contents } else { file.contents() })
  io.with_stdout(add => add(listing.summary(file) + list))
  exit_success
}

fn run(command: Command) -> u8 {
  match command {
    :inspect(file, options) => inspect(file, options)
  }
}

fn main() -> u8 {
  command = cli.read<Command>("tztrim") catch e { return cli.report(e) }
  run(command) catch e {
    io.report(exit_trouble, "tztrim: {system.unquoted_line("{e}")}")
  }
}
