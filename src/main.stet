// nightly [--threads N] [--max-seconds SECONDS] [--machines M] [--night SECONDS] [FILE]
//
// Reads a suite, and prints the tests to run on standard output and a summary on standard error.
import cli
import cores
import io
import system
import ./coverage
import ./input
import ./machines { MachineCount }
import ./plan { Plan }
import ./report
import ./seconds { Length, Seconds, seconds_of }
import ./suite { Suite }
import ./timetable { Capacity, Workload }

// Picks a cheap subset of a test suite that reaches the same checkpoints.
// Each line of FILE, or of standard input, is: NAME SECONDS [required] CHECKPOINT...
data Options {
  file: cli.FileOrDash?,
  threads: ThreadCount?,    // use at most N threads, instead of one for each core
  max_seconds: Length?,     // pass over longer tests, unless required or needed for a checkpoint
  machines: MachineCount?,  // print a timetable for M machines, instead of a list
  night: Length?,           // print a timetable for nights of this length, instead of a list
}

type ThreadCount = Int where it >= 1

Options is cli.Cli {
  file as "FILE",
  threads as "-j --threads N",
  max_seconds as "--max-seconds SECONDS",
  machines as "--machines M",
  night as "--night SECONDS"
}

// Returns none unless one of the options asks for a timetable.
fn Options.capacity(self) -> Capacity? {
  if @machines is none and @night is none { return none }
  Capacity { machine_count: @machines else 1, night_length: seconds_of(@night) }
}

const bad_suite: u8 = 1
const unreadable_input: u8 = 2
const lost_output: u8 = 3
const no_timetable: u8 = 4

fn main() -> u8 {
  // Nothing is printed until the suite has been read without a mistake.
  claim before io.with_stdout(_) { input.read_suite returned _ and plan.make_plan returned _ }

  // The list is that suite's, with the limit that was given.
  claim before report.list(listed, _) {
    any input.read_suite(_) returned whole { identical(whole, listed) }
  }

  claim before report.list(listed, chosen) {
    any cli.read<Options>(_) returned given {
      chosen.is_right_for(listed.entries(), seconds_of(given.max_seconds))
    }
  }

  // So is the timetable.
  claim before print_timetable(listed, _, _, _) {
    any input.read_suite(_) returned whole { identical(whole, listed) }
  }

  claim before print_timetable(_, limit, _, _) {
    any cli.read<Options>(_) returned given { limit == seconds_of(given.max_seconds) }
  }

  // A night must never pass because its suite was empty.
  claim before report.list(listed, _) { not listed.tests.is_empty() }

  options = cli.read<Options>("nightly") catch e { return cli.report(e) }
  if options.threads is some(count) { cores.at_most(count) }

  suite = input.read_suite(options.file?.path()) catch e {
    return match e {
      input.Mistake(mistake) => stop(bad_suite, "line {mistake.line_number}: {mistake.message}")
      input.NoTests(_) => stop(bad_suite, "the suite has no tests")
      io.Error(reason) => stop(unreadable_input, "{reason}")
    }
  }

  limit = seconds_of(options.max_seconds)
  chosen = plan.make_plan(suite, limit)
  match options.capacity() {
    none => print_list(suite, limit, chosen)
    some(capacity) => print_timetable(suite, limit, chosen, capacity)
  }
}

fn print_list(suite: Suite, limit: Seconds?, chosen: Plan) -> u8 {
  io.with_stdout(add => add(report.list(suite, chosen))) catch e {
    return stop(lost_output, "the list is incomplete: {e}")
  }

  summarize(suite, limit, chosen)
  0
}

fn print_timetable(suite: Suite, limit: Seconds?, chosen: Plan, capacity: Capacity) -> u8 {
  proved require chosen.is_right_for(suite.entries(), limit), not suite.tests.is_empty()

  // What's printed is a sound timetable for this list, with its true counts of checkpoints.
  claim before report.timetable(listed, kept, printed, _) {
    identical(listed, suite)
      and kept == chosen
      and printed.is_sound_for(Workload.of(suite, chosen), capacity)
      and timetable.has_no_spare_night(printed.nights)
  }

  claim before report.night_summaries(printed, counts) {
    coverage.are_true(counts, suite.entries(), coverage.picks_by_night(chosen, printed))
  }

  // Nothing is still unreached after the last night.
  claim before report.night_summaries(_, counts) { counts.last()?.unreached == 0 }

  // A refusal prints nothing on standard output.
  claim before io.with_stdout(_) { timetable.make_timetable returned _ }

  work = Workload.of(suite, chosen)
  planned = timetable.make_timetable(work, capacity) catch e {
    return stop(no_timetable, report.refusal(suite, chosen, e))
  }

  proof coverage.nights_lose_nothing(suite.entries(), limit, chosen, work, capacity, planned)
  coverages = coverage.of_timetable(suite, chosen, planned)
  io.with_stdout(add => report.timetable(suite, chosen, planned, add)) catch e {
    return stop(lost_output, "the timetable is incomplete: {e}")
  }

  summarize(suite, limit, chosen)
  for line in report.night_summaries(planned, coverages) { say(line) }
  0
}

fn summarize(suite: Suite, limit: Seconds?, chosen: Plan) {
  say(report.summary(suite, chosen))
  if report.over_limit(suite, chosen, limit) is some(line) { say(line) }
}

fn stop(exit_code: u8, message: Str) -> u8 {
  say(message)
  exit_code
}

// Prints the message on standard error, with any control characters escaped.
fn say(message: Str) { Log.line("nightly: {system.unquoted_line(message)}") }
