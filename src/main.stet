// nightly [--threads N] [FILE]
//
// Reads a suite, and prints the tests to run on standard output and a summary on standard error.
import cli
import cores
import io
import system
import ./input
import ./plan
import ./report

// Picks a cheap subset of a test suite that reaches the same checkpoints.
// Each line of FILE, or of standard input, is: NAME SECONDS [required] CHECKPOINT...
data Options {
  file: cli.FileOrDash?,
  threads: ThreadCount?,  // use at most N threads, instead of one for each core
}

type ThreadCount = Int where it >= 1

Options is cli.Cli { file as "FILE", threads as "-j --threads N" }

const bad_suite: u8 = 1
const unreadable_input: u8 = 2
const lost_output: u8 = 3

fn main() -> u8 {
  // The list is printed only once the suite has been read without a mistake, and it's that suite's.
  claim before io.with_stdout(_) { input.read_suite returned _ and plan.make_plan returned _ }
  claim before report.list(listed, chosen) { chosen.is_right_for(listed.entries()) }
  claim before report.list(listed, _) {
    any input.read_suite(_) returned whole { identical(whole, listed) }
  }

  // A night must never pass because its suite was empty.
  claim before report.list(listed, _) { not listed.tests.is_empty() }

  options = cli.read<Options>("nightly") catch e { return cli.report(e) }
  if options.threads is some(count) { cores.at_most(count) }

  suite = input.read_suite(options.file?.path()) catch e {
    return match e {
      input.Mistake(mistake) => stop(bad_suite, "line {mistake.line_number}: {mistake.message}")
      input.NoTests(_) => stop(bad_suite, "the suite has no tests")
      io.Error(reason) => stop(unreadable_input, "{reason}")
    }
  }

  chosen = plan.make_plan(suite)
  io.with_stdout(add => add(report.list(suite, chosen))) catch e {
    return stop(lost_output, "the list is incomplete: {e}")
  }

  stop(0, report.summary(suite, chosen))
}

// Prints the message on standard error, with any control characters escaped, and returns the code.
fn stop(exit_code: u8, message: Str) -> u8 {
  io.report(exit_code, "nightly: {system.unquoted_line(message)}")
}
