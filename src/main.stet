// The command line. This is the only module that reads or writes anything.
import cli
import io
import system
import ./editions
import ./flags { Flag }
import ./report
import ./schedule { Schedule, in_line_order }
import ./tracing { trace_code }
import ./tree { Tree }

// Spells out what each code in a printed tariff schedule means.
type Command =
  | describe(schedule: cli.FileOrDash, DescribeOptions)      // give every code its full description
  | compare(earlier: cli.FileOrDash, later: cli.FileOrDash)  // list the codes whose meaning changed
  // list where each old code's goods may go
  | trace(earlier: cli.FileOrDash, later: cli.FileOrDash, TraceOptions)

data DescribeOptions {
  codes: List<Text>,  // only this code and those that start with its digits
  csv: Bool,          // write a row for each code, for a spreadsheet
}

data TraceOptions {
  codes: List<Text>,  // only this old code and those that start with its digits
  csv: Bool,          // write a row for each pair of codes, for a spreadsheet
  changed: Bool,      // leave out the codes that are kept at the same rates, with no flag
}

Command is cli.Cli
DescribeOptions is cli.Cli { codes as "-c --code CODE" }
TraceOptions is cli.Cli { codes as "-c --code CODE" }

table Outcome | exit_code: u8 {
  certain     | 0
  flagged     | 1
  bad_input   | 2
  output_lost | 3
}

type Failure { outcome: Outcome, message: Text }

fn read_schedule(file: cli.FileOrDash) -> Schedule {
  bytes = io.reader_or_stdin(file.path()).read_all() catch e {
    fail Failure { outcome: :bad_input, message: e.unquoted().text() }
  }

  if bytes.starts_with("%PDF-") {
    fail refusal(file, "this is a PDF, so convert it to text with its layout first")
  }

  schedule = Schedule.read(bytes.utf8() else fail refusal(file, "this isn't UTF-8 text"))
  if schedule.meanings.is_empty() { fail refusal(file, "no tariff codes were found") }
  schedule
}

fn refusal(file: cli.FileOrDash, reason: Str) -> Failure {
  Failure { outcome: :bad_input, message: "{file.text()}: {reason}" }
}

fn print(text: Str) {
  io.with_stdout(add => add(text)) catch e {
    fail Failure { outcome: :output_lost, message: "the output is incomplete: {e.text()}" }
  }
}

fn print_flags(file: cli.FileOrDash, flags: [Flag]) {
  for flag in flags {
    io.print_error("{file.text()}:{flag.line}: {flag.message()}")
  }
}

// The codes that were typed after `--code`. With none, every code is chosen.
type Choice { typed: List<Text> }

// Returns the items whose codes are chosen. The choice is refused if any part of it picks none.
fn Choice.pick<T: Copy>(
  self,
  items: [T],
  starts_with: fn(T, Str) -> Bool,
  file: cli.FileOrDash,
  noun: Str,
) -> List<T> {
  for wanted in @typed {
    if not items.any(item => starts_with(item, wanted)) {
      fail refusal(file, "no {noun} starts with \"{wanted}\"")
    }
  }

  items.filter(item => @typed.is_empty() or @typed.any(wanted => starts_with(item, wanted)))
}

// A run on chosen codes lists only the flags that it shows. A whole run lists all of the
// schedule's, even those that bear on no code.
fn Choice.flags_to_list<T>(
  self,
  schedule: Schedule,
  items: [T],
  flags_of: fn(T) -> List<Flag>,
) -> List<Flag> {
  if @typed.is_empty() { schedule.flags } else { in_line_order(items.flat_map(flags_of)) }
}

fn describe(file: cli.FileOrDash, options: DescribeOptions) -> Outcome {
  schedule = read_schedule(file)
  choice = Choice { typed: options.codes }
  meanings = choice.pick(
    schedule.meanings.values(),
    (each, typed) => each.code.starts_with(typed),
    file,
    "code",
  )
  print(
    if options.csv { report.to_csv(meanings) } else { meanings.map(report.describe).join("\n") }
  )

  flags = choice.flags_to_list(schedule, meanings, meaning => meaning.flags)
  print_flags(file, flags)
  if flags.is_empty() { :certain } else { :flagged }
}

// Every flag is listed, since a misread line may hide a change as well as make one up.
fn compare(earlier_file: cli.FileOrDash, later_file: cli.FileOrDash) -> Outcome {
  (earlier, later) = (read_schedule(earlier_file), read_schedule(later_file))
  changes = editions.compare(earlier, later).entry_list().sorted_by(entry => entry.key[..])
  print(changes.map(entry => report.describe_change(entry.value)).join("\n"))
  print_flags(earlier_file, earlier.flags)
  print_flags(later_file, later.flags)
  if earlier.flags.is_empty() and later.flags.is_empty() { :certain } else { :flagged }
}

fn trace_codes(
  earlier_file: cli.FileOrDash,
  later_file: cli.FileOrDash,
  options: TraceOptions,
) -> Outcome {
  (earlier, later) = (read_schedule(earlier_file), read_schedule(later_file))
  (earlier_tree, later_tree) = (Tree.of(earlier), Tree.of(later))
  choice = Choice { typed: options.codes }
  finals = choice.pick(
    earlier_tree.finals(),
    (at, typed) => earlier_tree.meaning(at).code.starts_with(typed),
    earlier_file,
    "final code",
  )
  traces = finals
    .map(at => trace_code(earlier_tree, at, later_tree))
    .filter(traced => not options.changed or traced.needs_work())
  print(
    if options.csv {
      report.traces_to_csv(traces)
    } else {
      traces.map(report.describe_trace).join("\n")
    }
  )

  old_flags = choice.flags_to_list(earlier, traces, traced => traced.was.flags)
  new_flags = choice.flags_to_list(later, traces, traced => traced.later_flags())
  print_flags(earlier_file, old_flags)
  print_flags(later_file, new_flags)
  if old_flags.is_empty() and new_flags.is_empty() { :certain } else { :flagged }
}

fn run(command: Command) -> Outcome {
  match command {
    :describe(file, options) => describe(file, options)
    :compare(earlier, later) => compare(earlier, later)
    :trace(earlier, later, options) => trace_codes(earlier, later, options)
  }
}

fn main() -> u8 {
  command = cli.read<Command>("other-means") catch e { return cli.report(e) }
  outcome = run(command) catch failure {
    return io.report(
      failure.outcome.exit_code,
      "other-means: {system.unquoted_line(failure.message)}",
    )
  }

  outcome.exit_code
}
