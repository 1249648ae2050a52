// The whole command, with --max-seconds.
import server/scenarios { CommandResult, run_command }
import ./command { expect_list, no_timetable_for, with_tool }
import ./generators { random_limit, random_tests }
import ./model { plain_list, plain_over_line, plain_timetable_text }
import ./samples { text_of }
import ./seconds { Seconds }

const with_soak =
  "boot 3 required 1\nsoak 12 1 2 3 4 5 6 7 8 9\nalu 5 2 3 4\ncache 8 5 6 7\nfpu 4 8 9\n"

// Passing over a test

test "a test over the limit is passed over, but counts in the suite's totals" with scenarios {
  expect_list(
    "--max-seconds 10",
    with_soak,
    [
      "boot\t3\trequired",
      "alu\t5\tpick 1 added 3; only it reaches checkpoint 2 and 2 more",
      "fpu\t4\tpick 2 added 2; only it reaches checkpoint 8 and 1 more",
      "cache\t8\tpick 3 added 3; only it reaches checkpoint 5 and 2 more",
    ],
    "kept 4 of 5 tests, 20 of 32 seconds, reaching 9 checkpoints; removed 0 redundant picks",
  )
}

test "a test of just the limit's length is within it" with scenarios {
  expect_list(
    "--max-seconds 12",
    with_soak,
    ["boot\t3\trequired", "soak\t12\tpick 1 added 8; only it reaches checkpoint 2 and 7 more"],
    "kept 2 of 5 tests, 15 of 32 seconds, reaching 9 checkpoints; removed 0 redundant picks",
  )
}

test "a test that's a nanosecond over the limit is passed over" with scenarios {
  expect_list(
    "--threads 4 --max-seconds 25e-1",
    "slow 2.500000001 1 2 3 4\nleft 2.5 1 2\nright 2 3 4\nidle 900\n",
    [
      "right\t2\tpick 1 added 2; only it reaches checkpoint 3 and 1 more",
      "left\t2.5\tpick 2 added 2; only it reaches checkpoint 1 and 1 more",
    ],
    "kept 2 of 4 tests, 4.5 of 907.000000001 seconds, reaching 4 checkpoints; "
      + "removed 0 redundant picks",
  )
}

test "a test that's passed over takes no pick number, and isn't a removed pick" with scenarios {
  expect_list(
    "--max-seconds 10",
    "boot 2 required 1\nsoak 20 2 3 4 5 6 7 8 9 10 11 12 13\nsmoke 0.5 2\nalu 7 2 3 4 5\n"
      + "cache 8 6 7 8 9\nfpu 9 10 11 12 13\n",
    [
      "boot\t2\trequired",
      "cache\t8\tpick 2 added 4; only it reaches checkpoint 6 and 3 more",
      "fpu\t9\tpick 3 added 4; only it reaches checkpoint 10 and 3 more",
      "alu\t7\tpick 4 added 3; only it reaches checkpoint 2 and 3 more",
    ],
    "kept 4 of 6 tests, 26 of 46.5 seconds, reaching 13 checkpoints; removed 1 redundant pick",
  )
}

// Tests that stay though they're over the limit

test "a required test stays though it's over the limit, and what it reaches isn't new"
    with scenarios {
  expect_list(
    "--max-seconds 10",
    "smoke 1 1\nboot 30 required 1 2\nalu 4 2 3\n",
    ["boot\t30\trequired", "alu\t4\tpick 1 added 1; only it reaches checkpoint 3"],
    "kept 2 of 3 tests, 34 of 35 seconds, reaching 3 checkpoints; removed 0 redundant picks",
    over: "1 required test and 0 picks; the longest takes 30 seconds",
  )
}

test "a long test stays for a checkpoint that no short one reaches, and may replace one"
    with scenarios {
  expect_list(
    "--max-seconds 10",
    "soak 20 1 2 3 4\nburn 30 4\nalu 9 1 2 3\nfpu 10 5\n",
    [
      "fpu\t10\tpick 2 added 1; only it reaches checkpoint 5",
      "soak\t20\tpick 3 added 1; only it reaches checkpoint 1 and 3 more",
    ],
    "kept 2 of 4 tests, 30 of 69 seconds, reaching 5 checkpoints; removed 1 redundant pick",
    over: "0 required tests and 1 pick; the longest takes 20 seconds",
  )
}

test "a required test doesn't raise the limit, but is counted as over it" with scenarios {
  expect_list(
    "--max-seconds 10 --threads 4",
    "boot 50 required 1\nalu 12 2\ncache 20 2 3 4\nfpu 15 5\nsmoke 10 6\n"
      + "soak 20.000000001 1 2 3 4 5 6\n",
    [
      "boot\t50\trequired",
      "smoke\t10\tpick 1 added 1; only it reaches checkpoint 6",
      "cache\t20\tpick 2 added 3; only it reaches checkpoint 2 and 2 more",
      "fpu\t15\tpick 3 added 1; only it reaches checkpoint 5",
    ],
    "kept 4 of 6 tests, 95 of 127.000000001 seconds, reaching 6 checkpoints; "
      + "removed 0 redundant picks",
    over: "1 required test and 2 picks; the longest takes 50 seconds",
  )
}

test "a limit doesn't bring in a longer test that nothing needs" with scenarios {
  input = "quick 10 1 2\na 11 1 3 4\nb 11 2 5 6\nsoak 21 3 4 5 6\n"
  with_tool(() => {
    run = run_command("--max-seconds 10 --night 20", input: input)
    expect run.exit_code == 0
      and run.stdout.lines() == [
        "1\t1\t0\ta\t11\tpick 2 added 2; only it reaches checkpoint 1 and 2 more",
        "2\t1\t0\tb\t11\tpick 3 added 2; only it reaches checkpoint 2 and 2 more",
      ]
    expect run.stderr.contains(
      "nightly: over --max-seconds: 0 required tests and 2 picks; the longest takes 11 seconds\n"
        + "nightly: night 1:"
    )
  })
}

// The line about those tests

test "a removed pick isn't counted as over the limit" with scenarios {
  expect_list(
    "--max-seconds 10",
    "quick 1 1\nmid 11 2 3\nsoak 99.50 2 3 4\nhuge 100 2 3 4\n",
    [
      "quick\t1\tpick 1 added 1; only it reaches checkpoint 1",
      "soak\t99.5\tpick 3 added 1; only it reaches checkpoint 2 and 2 more",
    ],
    "kept 2 of 4 tests, 100.5 of 211.5 seconds, reaching 4 checkpoints; removed 1 redundant pick",
    over: "0 required tests and 1 pick; the longest takes 99.5 seconds",
  )
}

test "a long test is counted once, however many nights it runs" with scenarios {
  input = "boot 6 required 1\nalu 4 2 3\nfpu 3 4\n"
  with_tool(() => {
    run = run_command("--max-seconds 5 --night 10", input: input)
    expect run.exit_code == 0 and run.stdout == run_command("--night 10", input: input).stdout
    expect run.stderr.lines()[1..] == [
      "nightly: over --max-seconds: 1 required test and 0 picks; the longest takes 6 seconds",
      "nightly: night 1: 2 tests, ends at 10 seconds, reaches 3 checkpoints, 1 still unreached",
      "nightly: night 2: 2 tests, ends at 9 seconds, reaches 2 checkpoints, 0 still unreached",
    ]
  })
}

test "the counts of long tests have commas, and the longest always takes \"seconds\""
    with scenarios {
  (seconds, limit) = each((1, "0.5"), (1200, "600"))
  input = List.filled_by(1000, i => "r{i} {seconds} required\np{i} {seconds} {i}\n").join("")
  with_tool(() => {
    expect run_command("--max-seconds {limit}", input: input).stderr
      .ends_with(": 1,000 required tests and 1,000 picks; the longest takes {seconds} seconds\n")
  })
}

// Timetables, and any suite

test "a timetable is planned from the limited list, and a night sets no limit" with scenarios {
  rows = [
    "1\t1\t0\tboot\t3\trequired",
    "1\t1\t3\tfpu\t4\tpick 2 added 2; only it reaches checkpoint 8 and 1 more",
    "1\t2\t0\talu\t5\tpick 1 added 3; only it reaches checkpoint 2 and 2 more",
    "2\t1\t0\tboot\t3\trequired",
    "2\t2\t0\tcache\t8\tpick 3 added 3; only it reaches checkpoint 5 and 2 more",
  ]

  with_tool(() => {
    run = run_command("--max-seconds 8 --machines 2 --night 10", input: with_soak)
    expect run.exit_code == 0 and run.stdout.lines() == rows
    expect run.stderr.ends_with(
      "night 2: 2 tests, ends at 8 seconds, reaches 4 checkpoints, 0 still unreached\n"
    )

    refusal = no_timetable_for("\"soak\" does not fit in a night: it would end at 12 seconds")
    expect run_command("--machines 2 --night 10", input: with_soak) == refusal
    expect run_command("--max-seconds 8 --night 10", input: "soak 12 1\n") == refusal
  })
}

test "with a limit, the whole list and timetable are the plain version's" (seed: u64)
    with scenarios {
  tests = random_tests(seed, 20)
  longest = tests.map(each => each.nanoseconds).max() else return
  limit = random_limit(seed, tests)
  length = 1 + each(longest / 2, 2 * longest)
  option = "--max-seconds {Seconds.units(limit)}"
  with_tool(() => {
    list = run_command(option, input: text_of(tests))
    expect list.exit_code == 0 and list.stdout == plain_list(tests, limit)
    expect list.stderr.cut('\n').1 == plain_over_line(tests, limit)

    run = run_command(
      "{option} --machines 2 --night {Seconds.units(length)}",
      input: text_of(tests),
    )
    if plain_timetable_text(tests, 2, length, limit) is some((rows, lines)) {
      expect run == CommandResult { stdout: rows, stderr: list.stderr + lines }
    } else {
      expect run.exit_code == 4 and run.stdout == "" and run.stderr.lines().size == 1
    }
  })
}
