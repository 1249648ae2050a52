// The whole command's list, on a simulated machine. Each main_*.tests file has another subject, and
// command.tests has their helpers.
import random
import server/scenarios { CommandResult, run_command, start_command }
import ./command {
  cut_short_at, expect_list, expect_timetable, no_tests, no_timetable_for, sample, sample_result,
  with_tool,
}
import ./generators { random_limit, random_tests }
import ./model { plain_list, plain_over_line, plain_timetable_text }
import ./samples { text_of }
import ./seconds { Seconds }

test "it lists the tests that stay, with their reasons" with scenarios {
  with_tool(() => {
    expect run_command(each("in", "in --threads 1", "-j 3 in")) == sample_result()
  })
}

test "it reads standard input if there's no file" with scenarios {
  with_tool(() => {
    expect run_command(each("", "-"), input: sample) == sample_result()
  })
}

test "several tabs are fine anywhere but after a name" with scenarios {
  expect_list(
    "",
    "#\t\tname\t\tseconds\nalu \t 4\t\t3\t\t5\t\t\n\t\tboot\t6\t\trequired\t\t7\n",
    ["boot\t6\trequired", "alu\t4\tpick 1 added 2; only it reaches checkpoint 3 and 1 more"],
    "kept 2 of 2 tests, 10 of 10 seconds, reaching 3 checkpoints; removed 0 redundant picks",
  )
}

test "a suite whose tests reach nothing has an empty list" with scenarios {
  summary = "kept 0 of 1 test, 0 of 2 seconds, reaching 0 checkpoints; removed 0 redundant picks"
  with_tool(() => {
    expect run_command("", input: "idle 2\n") == CommandResult { stderr: "nightly: {summary}\n" }
  })
}

test "the largest numbers are printed exactly" with scenarios {
  input = "a 9223372036.854775807 18446744073709551615\nb 9223372036.854775807 required\n"
  with_tool(() => {
    expect run_command("", input: input) == CommandResult {
      stdout: "b\t9223372036.854775807\trequired\n"
        + "a\t9223372036.854775807\tpick 1 added 1; only it reaches checkpoint 18446744073709551615\n",
      stderr: "nightly: kept 2 of 2 tests, 18446744073.709551614 of 18446744073.709551614 seconds, "
        + "reaching 1 checkpoint; removed 0 redundant picks\n",
    }
  })
}

test "the whole list is the plain version's" (seed: u64) with scenarios {
  tests = random_tests(seed, 20)
  with_tool(() => {
    run = run_command("", input: text_of(tests))
    if tests.is_empty() {
      expect run == no_tests()
    } else {
      expect run.exit_code == 0 and run.stdout == plain_list(tests)
    }
  })
}

test "a reader that goes away ends the tool with 141" with scenarios {
  with_tool(() => {
    process = start_command("in")
    process.close_output()
    expect process.wait_for_exit(1m) == 141
  })
}

test "machines share the list, and one that's idle has no rows" with scenarios {
  boot = "boot\t30\trequired"
  alu = "alu\t4\tpick 2 added 2; only it reaches checkpoint 3 and 2 more"
  cache = "cache\t6\tpick 3 added 3; only it reaches checkpoint 4 and 3 more"
  (options, rows, end) = each(
    ("--machines 2 in", ["1\t1\t0\t{boot}", "1\t2\t0\t{cache}", "1\t2\t6\t{alu}"], 30),
    ("--machines 1000000", ["1\t1\t0\t{boot}", "1\t2\t0\t{cache}", "1\t3\t0\t{alu}"], 30),
    ("--machines 1", ["1\t1\t0\t{boot}", "1\t1\t30\t{cache}", "1\t1\t36\t{alu}"], 40),
  )

  expect_timetable(options, sample, rows, [
    "1: 3 tests, ends at {end} seconds, reaches 9 checkpoints, 0 still unreached",
  ])
}

test "picks that don't fit wait for the next night, which runs the required tests too"
    with scenarios {
  expect_timetable(
    "--machines 2 --night 10",
    "boot 2 required 1\na 6 10 11 12 13 14 15 16 17 18 19 20 21\n"
      + "b 7 30 31 32 33 34 35 36 37 38 39\nc 5 10 40 41 42 43 44\nd 3 50 51\ne 2 60\n"
      + "soak 99 1 10 30\n",
    [
      "1\t1\t0\tboot\t2\trequired",
      "1\t1\t2\tb\t7\tpick 2 added 10; only it reaches checkpoint 30 and 9 more",
      "1\t2\t0\ta\t6\tpick 1 added 12; only it reaches checkpoint 11 and 10 more",
      "1\t2\t6\td\t3\tpick 4 added 2; only it reaches checkpoint 50 and 1 more",
      "2\t1\t0\tboot\t2\trequired",
      "2\t1\t2\te\t2\tpick 5 added 1; only it reaches checkpoint 60",
      "2\t2\t0\tc\t5\tpick 3 added 5; only it reaches checkpoint 40 and 4 more",
    ],
    [
      "1: 4 tests, ends at 9 seconds, reaches 25 checkpoints, 6 still unreached",
      "2: 3 tests, ends at 5 seconds, reaches 8 checkpoints, 0 still unreached",
    ],
  )
}

test "picks that all fit longest first take one night" with scenarios {
  expect_timetable(
    "--machines 2 --night 4",
    "a 2 1 2 3\nb 2 4 5\nc 4 6\n",
    [
      "1\t1\t0\tc\t4\tpick 3 added 1; only it reaches checkpoint 6",
      "1\t2\t0\ta\t2\tpick 1 added 3; only it reaches checkpoint 1 and 2 more",
      "1\t2\t2\tb\t2\tpick 2 added 2; only it reaches checkpoint 4 and 1 more",
    ],
    ["1: 3 tests, ends at 4 seconds, reaches 6 checkpoints, 0 still unreached"],
  )
}

test "no spare night follows picks that all fit in the list's order" with scenarios {
  expect_timetable(
    "--machines 2 --night 7",
    "boot 1 required 1\nreset 1 required 2\nalu 3 10 11 12 13 14 15 16\nfpu 2 20 21 22 23\n"
      + "dma 2 30 31 32\nmmu 3 40 41 42\nuart 2 50\n",
    [
      "1\t1\t0\tboot\t1\trequired",
      "1\t1\t1\talu\t3\tpick 1 added 7; only it reaches checkpoint 10 and 6 more",
      "1\t1\t4\tmmu\t3\tpick 4 added 3; only it reaches checkpoint 40 and 2 more",
      "1\t2\t0\treset\t1\trequired",
      "1\t2\t1\tfpu\t2\tpick 2 added 4; only it reaches checkpoint 20 and 3 more",
      "1\t2\t3\tdma\t2\tpick 3 added 3; only it reaches checkpoint 30 and 2 more",
      "1\t2\t5\tuart\t2\tpick 5 added 1; only it reaches checkpoint 50",
    ],
    ["1: 7 tests, ends at 7 seconds, reaches 20 checkpoints, 0 still unreached"],
  )
}

test "fractions of a second add up exactly" with scenarios {
  expect_timetable(
    "--night {each("0.3", "3e-1")}",
    "boot 0.1 required 1\nfree 0 2\na 0.2 3 4 5\nb 0.15 5 6 7\nc 0.05 8\n",
    [
      "1\t1\t0\tboot\t0.1\trequired",
      "1\t1\t0.1\tfree\t0\tpick 1 added 1; only it reaches checkpoint 2",
      "1\t1\t0.1\tb\t0.15\tpick 2 added 3; only it reaches checkpoint 6 and 1 more",
      "1\t1\t0.25\tc\t0.05\tpick 3 added 1; only it reaches checkpoint 8",
      "2\t1\t0\tboot\t0.1\trequired",
      "2\t1\t0.1\ta\t0.2\tpick 4 added 2; only it reaches checkpoint 3 and 1 more",
    ],
    [
      "1: 4 tests, ends at 0.3 seconds, reaches 6 checkpoints, 2 still unreached",
      "2: 2 tests, ends at 0.3 seconds, reaches 4 checkpoints, 0 still unreached",
    ],
  )
}

test "each machine runs its required tests ahead of its picks" with scenarios {
  expect_timetable(
    "--machines 2 --threads 3",
    "r1 1 required\nr2 3 required 1\nr3 1 required 2\nr4 1 required\nx 2 3\ny 2 4 5\n",
    [
      "1\t1\t0\tr2\t3\trequired",
      "1\t1\t3\ty\t2\tpick 1 added 2; only it reaches checkpoint 4 and 1 more",
      "1\t2\t0\tr1\t1\trequired",
      "1\t2\t1\tr3\t1\trequired",
      "1\t2\t2\tr4\t1\trequired",
      "1\t2\t3\tx\t2\tpick 2 added 1; only it reaches checkpoint 3",
    ],
    ["1: 6 tests, ends at 5 seconds, reaches 5 checkpoints, 0 still unreached"],
  )
}

test "an empty list has one night, with no tests" with scenarios {
  expect_timetable(
    "--night 1",
    "idle 2\n",
    [],
    ["1: 0 tests, ends at 0 seconds, reaches 0 checkpoints, 0 still unreached"],
  )
}

test "a night's line has the summary's commas and plurals" with scenarios {
  many = List.filled_by(1200, n => " {n + 1}").join("")
  with_tool(() => {
    expect run_command("--night 2000", input: "a 1 0\nb 2000{many}\n").stderr.lines()[1..] == [
      "nightly: night 1: 1 test, ends at 1 seconds, reaches 1 checkpoint, 1,200 still unreached",
      "nightly: night 2: 1 test, ends at 2000 seconds, reaches 1,200 checkpoints, 0 still unreached",
    ]
  })
}

test "a test that doesn't fit is named, with the time when it would end" with scenarios {
  required = "r1 3 required 1\nr2 3 required 2\nr3 3 required 3\nalu 1 4\n"
  with_tool(() => {
    expect run_command("--machines 2 --night 5", input: required)
      == no_timetable_for("\"r3\" does not fit in a night: it would end at 6 seconds")
    expect run_command("--night 10", input: "boot 3 required 1\nalu 4 2 3\ncache 8 4\n")
      == no_timetable_for("\"cache\" does not fit in a night: it would end at 11 seconds")
    expect run_command("--night 5", input: "{required}cut 1") == cut_short_at(5)
  })
}

test "a timetable may take 365 nights, but no more" with scenarios {
  input = List.filled_by(365, n => "t{n} 1 {n}\n").join("")
  with_tool(() => {
    run = run_command("--night 1", input: input)
    expect run.exit_code == 0 and run.stdout.lines().size == 365 and run.stderr.lines().size == 366
    expect run_command("--night 1", input: "{input}last 1 365\n")
      == no_timetable_for("the timetable would take more than 365 nights")
  })
}

test "the whole timetable is the plain version's" (seed: u64) with scenarios {
  tests = random_tests(seed, 20)
  longest = tests.map(each => each.nanoseconds).max() else return
  var rng = random.new(seed)
  machines = 1 + rng.below(3)
  length = 1 + longest + rng.below(2 * longest + 1)
  with_tool(() => {
    run = run_command(
      "--machines {machines} --night {Seconds.units(length)}",
      input: text_of(tests),
    )
    if plain_timetable_text(tests, machines, length) is some((rows, lines)) {
      expect run.exit_code == 0 and run.stdout == rows and run.stderr.cut('\n').1 == lines
    } else {
      expect run.exit_code == 4 and run.stdout == ""
    }
  })
}

const with_soak =
  "boot 3 required 1\nsoak 12 1 2 3 4 5 6 7 8 9\nalu 5 2 3 4\ncache 8 5 6 7\nfpu 4 8 9\n"

test "a test over the limit is passed over, but counts in the suite's totals" with scenarios {
  expect_list(
    "--max-seconds 10",
    with_soak,
    [
      "boot\t3\trequired",
      "alu\t5\tpick 1 added 3; only it reaches checkpoint 2 and 2 more",
      "fpu\t4\tpick 2 added 2; only it reaches checkpoint 8 and 1 more",
      "cache\t8\tpick 3 added 3; only it reaches checkpoint 5 and 2 more",
    ],
    "kept 4 of 5 tests, 20 of 32 seconds, reaching 9 checkpoints; removed 0 redundant picks",
  )
}

test "a test of just the limit's length is within it" with scenarios {
  expect_list(
    "--max-seconds 12",
    with_soak,
    ["boot\t3\trequired", "soak\t12\tpick 1 added 8; only it reaches checkpoint 2 and 7 more"],
    "kept 2 of 5 tests, 15 of 32 seconds, reaching 9 checkpoints; removed 0 redundant picks",
  )
}

test "a test that's a nanosecond over the limit is passed over" with scenarios {
  expect_list(
    "--threads 4 --max-seconds 25e-1",
    "slow 2.500000001 1 2 3 4\nleft 2.5 1 2\nright 2 3 4\nidle 900\n",
    [
      "right\t2\tpick 1 added 2; only it reaches checkpoint 3 and 1 more",
      "left\t2.5\tpick 2 added 2; only it reaches checkpoint 1 and 1 more",
    ],
    "kept 2 of 4 tests, 4.5 of 907.000000001 seconds, reaching 4 checkpoints; "
      + "removed 0 redundant picks",
  )
}

test "a test that's passed over takes no pick number, and isn't a removed pick" with scenarios {
  expect_list(
    "--max-seconds 10",
    "boot 2 required 1\nsoak 20 2 3 4 5 6 7 8 9 10 11 12 13\nsmoke 0.5 2\nalu 7 2 3 4 5\n"
      + "cache 8 6 7 8 9\nfpu 9 10 11 12 13\n",
    [
      "boot\t2\trequired",
      "cache\t8\tpick 2 added 4; only it reaches checkpoint 6 and 3 more",
      "fpu\t9\tpick 3 added 4; only it reaches checkpoint 10 and 3 more",
      "alu\t7\tpick 4 added 3; only it reaches checkpoint 2 and 3 more",
    ],
    "kept 4 of 6 tests, 26 of 46.5 seconds, reaching 13 checkpoints; removed 1 redundant pick",
  )
}

test "a required test stays though it's over the limit, and what it reaches isn't new"
    with scenarios {
  expect_list(
    "--max-seconds 10",
    "smoke 1 1\nboot 30 required 1 2\nalu 4 2 3\n",
    ["boot\t30\trequired", "alu\t4\tpick 1 added 1; only it reaches checkpoint 3"],
    "kept 2 of 3 tests, 34 of 35 seconds, reaching 3 checkpoints; removed 0 redundant picks",
    over: "1 required test and 0 picks; the longest takes 30 seconds",
  )
}

test "a long test stays for a checkpoint that no short one reaches, and may replace one"
    with scenarios {
  expect_list(
    "--max-seconds 10",
    "soak 20 1 2 3 4\nburn 30 4\nalu 9 1 2 3\nfpu 10 5\n",
    [
      "fpu\t10\tpick 2 added 1; only it reaches checkpoint 5",
      "soak\t20\tpick 3 added 1; only it reaches checkpoint 1 and 3 more",
    ],
    "kept 2 of 4 tests, 30 of 69 seconds, reaching 5 checkpoints; removed 1 redundant pick",
    over: "0 required tests and 1 pick; the longest takes 20 seconds",
  )
}

test "a timetable is planned from the limited list, and a night sets no limit" with scenarios {
  rows = [
    "1\t1\t0\tboot\t3\trequired",
    "1\t1\t3\tfpu\t4\tpick 2 added 2; only it reaches checkpoint 8 and 1 more",
    "1\t2\t0\talu\t5\tpick 1 added 3; only it reaches checkpoint 2 and 2 more",
    "2\t1\t0\tboot\t3\trequired",
    "2\t2\t0\tcache\t8\tpick 3 added 3; only it reaches checkpoint 5 and 2 more",
  ]

  with_tool(() => {
    run = run_command("--max-seconds 8 --machines 2 --night 10", input: with_soak)
    expect run.exit_code == 0 and run.stdout.lines() == rows
    expect run.stderr.ends_with(
      "night 2: 2 tests, ends at 8 seconds, reaches 4 checkpoints, 0 still unreached\n"
    )

    refusal = no_timetable_for("\"soak\" does not fit in a night: it would end at 12 seconds")
    expect run_command("--machines 2 --night 10", input: with_soak) == refusal
    expect run_command("--max-seconds 8 --night 10", input: "soak 12 1\n") == refusal
  })
}

test "a limit doesn't bring in a longer test that nothing needs" with scenarios {
  input = "quick 10 1 2\na 11 1 3 4\nb 11 2 5 6\nsoak 21 3 4 5 6\n"
  with_tool(() => {
    run = run_command("--max-seconds 10 --night 20", input: input)
    expect run.exit_code == 0
      and run.stdout.lines() == [
        "1\t1\t0\ta\t11\tpick 2 added 2; only it reaches checkpoint 1 and 2 more",
        "2\t1\t0\tb\t11\tpick 3 added 2; only it reaches checkpoint 2 and 2 more",
      ]
    expect run.stderr.contains(
      "nightly: over --max-seconds: 0 required tests and 2 picks; the longest takes 11 seconds\n"
        + "nightly: night 1:"
    )
  })
}

test "a required test doesn't raise the limit, but is counted as over it" with scenarios {
  expect_list(
    "--max-seconds 10 --threads 4",
    "boot 50 required 1\nalu 12 2\ncache 20 2 3 4\nfpu 15 5\nsmoke 10 6\n"
      + "soak 20.000000001 1 2 3 4 5 6\n",
    [
      "boot\t50\trequired",
      "smoke\t10\tpick 1 added 1; only it reaches checkpoint 6",
      "cache\t20\tpick 2 added 3; only it reaches checkpoint 2 and 2 more",
      "fpu\t15\tpick 3 added 1; only it reaches checkpoint 5",
    ],
    "kept 4 of 6 tests, 95 of 127.000000001 seconds, reaching 6 checkpoints; "
      + "removed 0 redundant picks",
    over: "1 required test and 2 picks; the longest takes 50 seconds",
  )
}

test "a removed pick isn't counted as over the limit" with scenarios {
  expect_list(
    "--max-seconds 10",
    "quick 1 1\nmid 11 2 3\nsoak 99.50 2 3 4\nhuge 100 2 3 4\n",
    [
      "quick\t1\tpick 1 added 1; only it reaches checkpoint 1",
      "soak\t99.5\tpick 3 added 1; only it reaches checkpoint 2 and 2 more",
    ],
    "kept 2 of 4 tests, 100.5 of 211.5 seconds, reaching 4 checkpoints; removed 1 redundant pick",
    over: "0 required tests and 1 pick; the longest takes 99.5 seconds",
  )
}

test "a long test is counted once, however many nights it runs" with scenarios {
  input = "boot 6 required 1\nalu 4 2 3\nfpu 3 4\n"
  with_tool(() => {
    run = run_command("--max-seconds 5 --night 10", input: input)
    expect run.exit_code == 0 and run.stdout == run_command("--night 10", input: input).stdout
    expect run.stderr.lines()[1..] == [
      "nightly: over --max-seconds: 1 required test and 0 picks; the longest takes 6 seconds",
      "nightly: night 1: 2 tests, ends at 10 seconds, reaches 3 checkpoints, 1 still unreached",
      "nightly: night 2: 2 tests, ends at 9 seconds, reaches 2 checkpoints, 0 still unreached",
    ]
  })
}

test "the counts of long tests have commas, and the longest always takes \"seconds\""
    with scenarios {
  (seconds, limit) = each((1, "0.5"), (1200, "600"))
  input = List.filled_by(1000, i => "r{i} {seconds} required\np{i} {seconds} {i}\n").join("")
  with_tool(() => {
    expect run_command("--max-seconds {limit}", input: input).stderr
      .ends_with(": 1,000 required tests and 1,000 picks; the longest takes {seconds} seconds\n")
  })
}

test "with a limit, the whole list and timetable are the plain version's" (seed: u64)
    with scenarios {
  tests = random_tests(seed, 20)
  longest = tests.map(each => each.nanoseconds).max() else return
  limit = random_limit(seed, tests)
  length = 1 + each(longest / 2, 2 * longest)
  option = "--max-seconds {Seconds.units(limit)}"
  with_tool(() => {
    list = run_command(option, input: text_of(tests))
    expect list.exit_code == 0 and list.stdout == plain_list(tests, limit)
    expect list.stderr.cut('\n').1 == plain_over_line(tests, limit)

    run = run_command(
      "{option} --machines 2 --night {Seconds.units(length)}",
      input: text_of(tests),
    )
    if plain_timetable_text(tests, 2, length, limit) is some((rows, lines)) {
      expect run == CommandResult { stdout: rows, stderr: list.stderr + lines }
    } else {
      expect run.exit_code == 4 and run.stdout == "" and run.stderr.lines().size == 1
    }
  })
}
