// The whole command, on a file that changes while it's being read.
import sim
import tasks
import server/scenarios { CommandResult, run_command, write_file }
import ./command { long_comment, with_tool }

// Runs the tool once for each of its file operations. The file has `before` until just ahead of
// that one, when `after` is written over it.
fn runs_with_change(before: Str, after: Str) -> List<CommandResult> {
  var runs = List<CommandResult>()
  loop {
    write_file("in", before)
    _ = tasks.sleep(1s)
    (run, change) = sim.pause_at_file_operation(
      runs.size + 1,
      1m,
      () => run_command("in"),
      _ => write_file("in", after),
    )

    if change is none { return runs }
    runs.push(run)
  }
}

test "a file that's written again during the run gets no list that mixes the two" with scenarios {
  before = "a 1 required\n{long_comment()}b 1 required\n"
  after = "c 1 required\n{long_comment()}d 1 required\n"
  with_tool(() => {
    for run in runs_with_change(before, after) {
      expect run.stdout != "a\t1\trequired\nd\t1\trequired\n"
    }
  })
}

test "whenever a file changes, it gets the new suite's list or none" with scenarios {
  middle = each("", long_comment())
  ending = each("\n", "")
  before = "a 1 1\n{middle}b 1 12{ending}"
  after = each(
    "a 1 1\n{middle}b 1 12345\nc 1 required\n",
    "c 1 2\n{middle}d 1 34{ending}",
    "c 1 required 1 2 3\n{middle}b 1 12\nd 1 4\n",
    "c 1 1\n{middle}",
    "",
  )

  refusal = CommandResult {
    exit_code: 2,
    stderr: "nightly: \"in\": it has changed since it was read\n",
  }

  with_tool(() => {
    expected = run_command("", input: after)
    runs = runs_with_change(before, after)
    expect runs[0] == expected
    expect expected.exit_code == if after.ends_with("\n") { 0 } else { 1 }
    for run in runs { expect run == expected or run == refusal }
  })
}

test "a line that's only half written isn't called a mistake once it's finished" with scenarios {
  before = "a 1 1\n{each("", long_comment())}b 1 requ"
  with_tool(() => {
    for run in runs_with_change(before, "{before}ired\n") { expect run.exit_code is 0 | 2 }
  })
}
