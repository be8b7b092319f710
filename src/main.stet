// The command line. Only this module changes files or touches streams.
part failed_save, file_writer, tree_commands, tree_writer

import cli
import error
import file_details
import file_trees
import io
import system
import ./choice { Choice }
import ./compare
import ./convert
import ./image { Image }
import ./lending
import ./listing
import ./merge
import ./mismatch { Mismatch }
import ./misreading
import ./names
import ./span { Span, WholeYear }
import ./times { Instant }
import ./tree { Tree }
import ./trim
import ./tzif { Contents, Layout }
import ./zone { Zone, earliest_portable_instant }

// Builds, inspects, trims and compares TZif time zone files, and converts times with them.
type Command =
  | build(list: cli.FileOrDash, Build)  // make a file from a list, in the form that inspect prints
  | inspect(file: cli.File, Inspect)    // list a file's transitions and closing rule
  | trim(file: cli.File, Trim)          // keep a span of years, in few transitions
  // convert an instant, such as 2024-03-10T07:00:00Z or @1710054000
  | to_local(file: cli.File, instant: Text)
  // find the instants of a local time, such as 2024-11-03T01:30:00
  | to_utc(file: cli.File, time: Text)
  | compare(left: cli.File, right: cli.File, Compare)  // list the instants where two files disagree
  // trim a folder's zones into a new folder, storing equal ones once
  | trim_tree(source: cli.File, TrimTree)
  // list the zones that differ between two folders
  | compare_tree(left: cli.File, right: cli.File, CompareTree)

data Build {
  out: cli.File,  // the file to write
  fat: Bool,      // fill in the 32-bit section too, for old readers
}

data Inspect {
  narrow: Bool,  // list the 32-bit section, which is all that an old reader sees
}

data Trim {
  from: WholeYear?,  // the first year to keep
  to: WholeYear?,    // the last year to keep
  out: cli.File,     // the file to write
  fat: Bool,         // fill in the 32-bit section too, for old readers
} where span.is_in_order(from, to), "--from is after --to"

data Compare {
  from: WholeYear?,    // the first year to compare
  to: WholeYear?,      // the last year to compare
  limit: Limit = 100,  // list at most this many differences
  narrow: Bool,        // read RIGHT by its 32-bit section alone, as an old reader does
} where span.is_in_order(from, to), "--from is after --to"

type Limit = Size where it >= 1

Command is cli.Cli
Build is cli.Cli { out as "-o --out" }
Inspect is cli.Cli { narrow as "--32-bit" }
Trim is cli.Cli { from as "--from YEAR", to as "--to YEAR", out as "-o --out" }

Compare is cli.Cli {
  from as "--from YEAR", to as "--to YEAR", narrow as "--32-bit"
}

// Files are only changed by `write_output` and `save_tree`.
claim never uses files except [files.read, write_output, save_tree]
claim never uses write_output except [build, trim_file]
claim never uses save_tree except [trim_tree]

const exit_success: u8 = 0
const exit_no_match: u8 = 1
const exit_trouble: u8 = 2

// What's wrong with a file's contents.
type FileError { name: Text, problem: Text }

FileError is Shown {
  fn text(self) -> Text { "\"{@name}\": {@problem}" }
}

table BadArgument | message: Str {
  instant         | "expected an instant such as 2024-03-10T07:00:00Z, 2024-03-10T02:00-05:00 or @1710054000"
  local_time      | "expected a local time with no offset, such as 2024-11-03T01:30:00"
}

BadArgument is Shown {
  fn text(self) -> Text { @message }
}

fn load(file: cli.File) -> tzif.File { decode(io.read(file.path()), file.text()) }

fn decode(bytes: [u8], name: Str) -> tzif.File {
  tzif.decode(bytes) catch e { fail FileError { name, problem: "invalid file: {e}" } }
}

fn chosen_contents(file: tzif.File, is_narrow: Bool) -> read Contents {
  if is_narrow { file.narrow.contents } else { file.contents() }
}

fn asked_layout(has_fat_option: Bool) -> Layout {
  claim (result is :fat) == has_fat_option

  if has_fat_option { :fat } else { :slim }
}

// With no path, the input is standard input, which can only name its file before it's read.
fn check_not_input(out: cli.File, source: Path?) {
  claim if succeeds and source is not none { io.is_same_file returned false }

  is_input = if source is some(path) {
    io.is_same_file(path, out.path())
  } else {
    Stdin.stat_file() is :ok(input)
      and io.stat(out.path()) is some(output)
      and input.is_same_file(output)
  }

  if is_input {
    fail FileError { name: out.text(), problem: "the output would replace the input" }
  }
}

fn build(list: cli.FileOrDash, options: Build) -> u8 {
  claim before write_output(_, bytes) {
    any listing.parse(_) returned listed {
      any built: Contents {
        tzif.encodes(bytes, built, asked_layout(options.fat))
          and says_what_was_listed(built, listed)
      }
    }
  }

  claim if succeeds { write_output returned _ }
  claim if succeeds {
    any listing.parse(_) returned listed {
      is_safe =
        misreading.reasons(listed).is_empty() and misreading.obstacles(listed.zone).is_empty()
      warn.calls.size == if is_safe { 0 } else { 1 }
    }
  }

  check_not_input(options.out, list.path())
  text = io.reader_or_stdin(list.path()).read_all().utf8_lossy()
  listed = listing.parse(text) catch e { fail FileError { name: list.text(), problem: "{e}" } }
  zone = listed.zone.anchored(earliest_portable_instant)
  built = Contents { zone, leaps: listed.leaps }
  write_output(options.out, tzif.encode(built, asked_layout(options.fat), span.all_time))
  if misreading.warning(listed) is some(message) { warn(message, options.out) }
  exit_success
}

spec fn says_what_was_listed(built: Contents, listed: Contents) -> Bool {
  has_only_a_rule = listed.zone.transitions.size == 0 and listed.zone.rule is not none
  built.leaps == listed.leaps and every instant: Instant {
    built.zone.type_at(instant) == listed.zone.type_at(instant)
      or (has_only_a_rule and instant < -(1 << 59))
  }
}

// Says nothing if standard error is known to lead to the output, as with `-o /dev/stdout 2>&1`.
fn warn(message: Str, out: cli.File) {
  would_damage_output = io.is_same_file(out.path(), "/dev/stderr") catch _ { false }
  if not would_damage_output { io.print_error("tztrim: warning: {message}") }
}

fn inspect(name: cli.File, options: Inspect) -> u8 {
  file = load(name)
  io.with_stdout(add => {
    add(listing.summary(file))
    listing.write(chosen_contents(file, options.narrow), line => add(line))
  })

  exit_success
}

fn trim_file(name: cli.File, options: Trim) -> u8 {
  claim before write_output(_, bytes) {
    any load(_) returned file {
      trim.is_trim_of(
        bytes,
        file,
        Span.of_years(options.from, options.to),
        asked_layout(options.fat),
      )
    }
  }

  claim if succeeds { write_output returned _ }

  check_not_input(options.out, name.path())
  years = Span.of_years(options.from, options.to)
  write_output(options.out, trim.trimmed_bytes(load(name), years, asked_layout(options.fat)))
  exit_success
}

fn to_local(file: cli.File, text: Str) -> u8 {
  instant = times.parse_instant(text) else fail BadArgument.instant
  time_type = load(file).contents().zone.type_at(instant)
  io.with_stdout(add => add("{times.format_local(instant, time_type.offset)}{time_type}\n"))
  exit_success
}

fn to_utc(name: cli.File, text: Str) -> u8 {
  local = times.parse_local(text) else fail BadArgument.local_time
  file = load(name)
  zone = file.contents().zone
  instants = convert.instants_showing(zone, local)
  if instants.is_empty() { return report(exit_no_match, "the clocks skip {text}") }
  io.with_stdout(
    add => for instant in instants { add("{times.format_utc(instant)} {zone.type_at(instant)}\n") }
  )

  exit_success
}

fn compare_files(left: cli.File, right: cli.File, options: Compare) -> u8 {
  claim before compare.compare(reference, _, _, _) {
    any load(name) returned file {
      name.text() == left.text() and reference == file.contents().zone
    }
  }

  claim before compare.compare(_, checked, _, _) {
    any load(name) returned file {
      name.text() == right.text()
        and checked == if options.narrow { file.narrow.contents.zone } else { file.contents().zone }
    }
  }

  claim before compare.compare(_, checked, _, _) { not options.narrow or checked.rule is none }
  claim before compare.compare(_, _, compared, limit) {
    compared == Span.of_years(options.from, options.to) and limit == options.limit
  }

  comparison = compare.compare(
    load(left).contents().zone,
    chosen_contents(load(right), options.narrow).zone,
    Span.of_years(options.from, options.to),
    options.limit,
  )

  io.with_stdout(add => {
    for difference in comparison.differences { add("{difference}\n") }
    if comparison.more_from is some(instant) {
      add("and more from {times.format_utc(instant)} on: use --from or --limit to see them\n")
    }
  })

  if comparison.differences.is_empty() { exit_success } else { exit_no_match }
}

fn report(exit_code: u8, message: Str) -> u8 {
  io.report(exit_code, "tztrim: {system.unquoted_line(message)}")
}

fn print_help(lines: [LogLine]) -> u8 {
  io.with_stdout(add => for line in lines { add("{line}\n") }) catch e {
    return report(exit_trouble, "{e}")
  }

  exit_success
}

fn run(command: Command) -> u8 {
  // A command only prints in ways that fail if the output is lost.
  claim never uses Console except [io.with_stdout, io.write_stdout, write_output]

  // The one write comes last, so a run that fails for any other reason has changed nothing.
  claim write_output.calls.size <= 1
  claim if write_output returned _ { succeeds and result == exit_success }
  claim before write_output(_, _) { check_not_input returned _ }
  claim write_output.calls.size + save_tree.calls.size <= 1
  claim if save_tree returned _ { succeeds and result == exit_success }
  claim before save_tree(_, _, _) { io.exists returned false and io.is_within returned false }

  // A warning comes too late to change the file or the exit code.
  claim before warn(_, _) { command is :build(_, _) and write_output returned _ }

  match command {
    :build(list, options) => build(list, options)
    :inspect(file, options) => inspect(file, options)
    :trim(file, options) => trim_file(file, options)
    :to_local(file, instant) => to_local(file, instant)
    :to_utc(file, time) => to_utc(file, time)
    :compare(left, right, options) => compare_files(left, right, options)
    :trim_tree(source, options) => trim_tree(source, options)
    :compare_tree(left, right, options) => compare_trees(left, right, options)
  }
}

fn main() -> u8 {
  // cli doesn't report lost output, so it's never left to print the help.
  claim never uses Console except [
    io.with_stdout,
    io.write_stdout,
    write_output,
    cli.read,
    cli.report,
  ]
  claim before cli.read(prints_help: prints_help) { not prints_help }
  claim before cli.report(stop) { stop.reason is not :help }

  command = cli.read<Command>("tztrim", prints_help: false) catch e {
    return if e.reason is :help { print_help(e.help) } else { cli.report(e) }
  }

  run(command) catch e { report(exit_trouble, "{e}") }
}
