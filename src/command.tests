// What the tests of the whole command share. Each `expect_` helper calls `with_tool` itself.
import server/scenarios { CommandResult, run_command, write_file }
import ./main

pub const sample = """
  # name  seconds  checkpoints
  boot    30       required 1 2
  smoke   0.5      2 3 4
  alu     4        3 5 6
  cache   6        4 7 8 900
  soak    3600     1 2 3 4 5 6 7 8 900

  """

pub fn sample_result() -> CommandResult {
  CommandResult {
    stdout: "boot\t30\trequired\n"
      + "alu\t4\tpick 2 added 2; only it reaches checkpoint 3 and 2 more\n"
      + "cache\t6\tpick 3 added 3; only it reaches checkpoint 4 and 3 more\n",
    stderr: "nightly: kept 3 of 5 tests, 40 of 3640.5 seconds, reaching 9 checkpoints; "
      + "removed 1 redundant pick\n",
  }
}

// With this comment in it, a file is large enough to be read in pieces.
pub fn long_comment() -> Text { "#{"x".repeat(1 << 20)}\n" }

// Runs the real main on a simulated machine, which has the sample in a file named "in".
pub fn with_tool(scene: fn()) {
  scenarios.run(main.main, autostart: false, files: [("in", sample)], scene)
}

pub fn no_tests() -> CommandResult {
  CommandResult { exit_code: 1, stderr: "nightly: the suite has no tests\n" }
}

pub fn mistake_at(line_number: Int, message: Str) -> CommandResult {
  CommandResult { exit_code: 1, stderr: "nightly: line {line_number}: {message}\n" }
}

pub fn cut_short_at(line_number: Int) -> CommandResult {
  mistake_at(line_number, "the line has no line ending, so the input may have been cut short")
}

pub fn no_timetable_for(message: Str) -> CommandResult {
  CommandResult { exit_code: 4, stderr: "nightly: {message}\n" }
}

// Checks that a run prints these rows, this summary and any line about what's over the limit, from
// a file and from standard input.
pub fn expect_list(options: Str, input: Str, rows: [Text], summary: Str, over: Str = "") {
  over_line = if over.is_empty() { "" } else { "nightly: over --max-seconds: {over}\n" }
  expected = CommandResult {
    stdout: rows.map(row => "{row}\n").join(""),
    stderr: "nightly: {summary}\n{over_line}",
  }

  with_tool(() => {
    write_file("in", input)
    expect run_command("{options} in") == expected
    expect run_command(options, input: input) == expected
  })
}

// Checks that a run prints these rows, and the plain list's summary followed by these lines.
pub fn expect_timetable(options: Str, input: Str, rows: [Text], nights: [Str]) {
  with_tool(() => {
    expect run_command(options, input: input) == CommandResult {
      stdout: rows.map(row => "{row}\n").join(""),
      stderr: run_command("", input: input).stderr
        + nights.map(night => "nightly: night {night}\n").join(""),
    }
  })
}
