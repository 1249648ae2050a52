// The whole command's list, on a simulated machine. Each main_*.tests file has another subject, and
// command.tests has their helpers.
import server/scenarios { CommandResult, run_command, start_command }
import ./command { expect_list, no_tests, sample, sample_result, with_tool }
import ./generators { random_tests }
import ./model { plain_list }
import ./samples { text_of }

test "it lists the tests that stay, with their reasons" with scenarios {
  with_tool(() => {
    expect run_command(each("in", "in --threads 1", "-j 3 in")) == sample_result()
  })
}

test "it reads standard input if there's no file" with scenarios {
  with_tool(() => {
    expect run_command(each("", "-"), input: sample) == sample_result()
  })
}

test "several tabs are fine anywhere but after a name" with scenarios {
  expect_list(
    "",
    "#\t\tname\t\tseconds\nalu \t 4\t\t3\t\t5\t\t\n\t\tboot\t6\t\trequired\t\t7\n",
    ["boot\t6\trequired", "alu\t4\tpick 1 added 2; only it reaches checkpoint 3 and 1 more"],
    "kept 2 of 2 tests, 10 of 10 seconds, reaching 3 checkpoints; removed 0 redundant picks",
  )
}

test "a suite whose tests reach nothing has an empty list" with scenarios {
  summary = "kept 0 of 1 test, 0 of 2 seconds, reaching 0 checkpoints; removed 0 redundant picks"
  with_tool(() => {
    expect run_command("", input: "idle 2\n") == CommandResult { stderr: "nightly: {summary}\n" }
  })
}

test "the largest numbers are printed exactly" with scenarios {
  input = "a 9223372036.854775807 18446744073709551615\nb 9223372036.854775807 required\n"
  with_tool(() => {
    expect run_command("", input: input) == CommandResult {
      stdout: "b\t9223372036.854775807\trequired\n"
        + "a\t9223372036.854775807\tpick 1 added 1; only it reaches checkpoint 18446744073709551615\n",
      stderr: "nightly: kept 2 of 2 tests, 18446744073.709551614 of 18446744073.709551614 seconds, "
        + "reaching 1 checkpoint; removed 0 redundant picks\n",
    }
  })
}

test "the whole list is the plain version's" (seed: u64) with scenarios {
  tests = random_tests(seed, 20)
  with_tool(() => {
    run = run_command("", input: text_of(tests))
    if tests.is_empty() {
      expect run == no_tests()
    } else {
      expect run.exit_code == 0 and run.stdout == plain_list(tests)
    }
  })
}

test "a reader that goes away ends the tool with 141" with scenarios {
  with_tool(() => {
    process = start_command("in")
    process.close_output()
    expect process.wait_for_exit(1m) == 141
  })
}
