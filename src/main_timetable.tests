// The whole command, with --machines or --night.
import random
import server/scenarios { run_command }
import ./command { cut_short_at, expect_timetable, no_timetable_for, sample, with_tool }
import ./generators { random_tests }
import ./model { plain_timetable_text }
import ./samples { text_of }
import ./seconds { Seconds }

// Placing tests

test "machines share the list, and one that's idle has no rows" with scenarios {
  boot = "boot\t30\trequired"
  alu = "alu\t4\tpick 2 added 2; only it reaches checkpoint 3 and 2 more"
  cache = "cache\t6\tpick 3 added 3; only it reaches checkpoint 4 and 3 more"
  (options, rows, end) = each(
    ("--machines 2 in", ["1\t1\t0\t{boot}", "1\t2\t0\t{cache}", "1\t2\t6\t{alu}"], 30),
    ("--machines 1000000", ["1\t1\t0\t{boot}", "1\t2\t0\t{cache}", "1\t3\t0\t{alu}"], 30),
    ("--machines 1", ["1\t1\t0\t{boot}", "1\t1\t30\t{cache}", "1\t1\t36\t{alu}"], 40),
  )

  expect_timetable(options, sample, rows, [
    "1: 3 tests, ends at {end} seconds, reaches 9 checkpoints, 0 still unreached",
  ])
}

test "each machine runs its required tests ahead of its picks" with scenarios {
  expect_timetable(
    "--machines 2 --threads 3",
    "r1 1 required\nr2 3 required 1\nr3 1 required 2\nr4 1 required\nx 2 3\ny 2 4 5\n",
    [
      "1\t1\t0\tr2\t3\trequired",
      "1\t1\t3\ty\t2\tpick 1 added 2; only it reaches checkpoint 4 and 1 more",
      "1\t2\t0\tr1\t1\trequired",
      "1\t2\t1\tr3\t1\trequired",
      "1\t2\t2\tr4\t1\trequired",
      "1\t2\t3\tx\t2\tpick 2 added 1; only it reaches checkpoint 3",
    ],
    ["1: 6 tests, ends at 5 seconds, reaches 5 checkpoints, 0 still unreached"],
  )
}

test "picks that all fit longest first take one night" with scenarios {
  expect_timetable(
    "--machines 2 --night 4",
    "a 2 1 2 3\nb 2 4 5\nc 4 6\n",
    [
      "1\t1\t0\tc\t4\tpick 3 added 1; only it reaches checkpoint 6",
      "1\t2\t0\ta\t2\tpick 1 added 3; only it reaches checkpoint 1 and 2 more",
      "1\t2\t2\tb\t2\tpick 2 added 2; only it reaches checkpoint 4 and 1 more",
    ],
    ["1: 3 tests, ends at 4 seconds, reaches 6 checkpoints, 0 still unreached"],
  )
}

test "picks that don't fit wait for the next night, which runs the required tests too"
    with scenarios {
  expect_timetable(
    "--machines 2 --night 10",
    "boot 2 required 1\na 6 10 11 12 13 14 15 16 17 18 19 20 21\n"
      + "b 7 30 31 32 33 34 35 36 37 38 39\nc 5 10 40 41 42 43 44\nd 3 50 51\ne 2 60\n"
      + "soak 99 1 10 30\n",
    [
      "1\t1\t0\tboot\t2\trequired",
      "1\t1\t2\tb\t7\tpick 2 added 10; only it reaches checkpoint 30 and 9 more",
      "1\t2\t0\ta\t6\tpick 1 added 12; only it reaches checkpoint 11 and 10 more",
      "1\t2\t6\td\t3\tpick 4 added 2; only it reaches checkpoint 50 and 1 more",
      "2\t1\t0\tboot\t2\trequired",
      "2\t1\t2\te\t2\tpick 5 added 1; only it reaches checkpoint 60",
      "2\t2\t0\tc\t5\tpick 3 added 5; only it reaches checkpoint 40 and 4 more",
    ],
    [
      "1: 4 tests, ends at 9 seconds, reaches 25 checkpoints, 6 still unreached",
      "2: 3 tests, ends at 5 seconds, reaches 8 checkpoints, 0 still unreached",
    ],
  )
}

test "no spare night follows picks that all fit in the list's order" with scenarios {
  expect_timetable(
    "--machines 2 --night 7",
    "boot 1 required 1\nreset 1 required 2\nalu 3 10 11 12 13 14 15 16\nfpu 2 20 21 22 23\n"
      + "dma 2 30 31 32\nmmu 3 40 41 42\nuart 2 50\n",
    [
      "1\t1\t0\tboot\t1\trequired",
      "1\t1\t1\talu\t3\tpick 1 added 7; only it reaches checkpoint 10 and 6 more",
      "1\t1\t4\tmmu\t3\tpick 4 added 3; only it reaches checkpoint 40 and 2 more",
      "1\t2\t0\treset\t1\trequired",
      "1\t2\t1\tfpu\t2\tpick 2 added 4; only it reaches checkpoint 20 and 3 more",
      "1\t2\t3\tdma\t2\tpick 3 added 3; only it reaches checkpoint 30 and 2 more",
      "1\t2\t5\tuart\t2\tpick 5 added 1; only it reaches checkpoint 50",
    ],
    ["1: 7 tests, ends at 7 seconds, reaches 20 checkpoints, 0 still unreached"],
  )
}

test "fractions of a second add up exactly" with scenarios {
  expect_timetable(
    "--night {each("0.3", "3e-1")}",
    "boot 0.1 required 1\nfree 0 2\na 0.2 3 4 5\nb 0.15 5 6 7\nc 0.05 8\n",
    [
      "1\t1\t0\tboot\t0.1\trequired",
      "1\t1\t0.1\tfree\t0\tpick 1 added 1; only it reaches checkpoint 2",
      "1\t1\t0.1\tb\t0.15\tpick 2 added 3; only it reaches checkpoint 6 and 1 more",
      "1\t1\t0.25\tc\t0.05\tpick 3 added 1; only it reaches checkpoint 8",
      "2\t1\t0\tboot\t0.1\trequired",
      "2\t1\t0.1\ta\t0.2\tpick 4 added 2; only it reaches checkpoint 3 and 1 more",
    ],
    [
      "1: 4 tests, ends at 0.3 seconds, reaches 6 checkpoints, 2 still unreached",
      "2: 2 tests, ends at 0.3 seconds, reaches 4 checkpoints, 0 still unreached",
    ],
  )
}

// A night's line

test "an empty list has one night, with no tests" with scenarios {
  expect_timetable(
    "--night 1",
    "idle 2\n",
    [],
    ["1: 0 tests, ends at 0 seconds, reaches 0 checkpoints, 0 still unreached"],
  )
}

test "a night's line has the summary's commas and plurals" with scenarios {
  many = List.filled_by(1200, n => " {n + 1}").join("")
  with_tool(() => {
    expect run_command("--night 2000", input: "a 1 0\nb 2000{many}\n").stderr.lines()[1..] == [
      "nightly: night 1: 1 test, ends at 1 seconds, reaches 1 checkpoint, 1,200 still unreached",
      "nightly: night 2: 1 test, ends at 2000 seconds, reaches 1,200 checkpoints, 0 still unreached",
    ]
  })
}

// When there's no timetable

test "a test that doesn't fit is named, with the time when it would end" with scenarios {
  required = "r1 3 required 1\nr2 3 required 2\nr3 3 required 3\nalu 1 4\n"
  with_tool(() => {
    expect run_command("--machines 2 --night 5", input: required)
      == no_timetable_for("\"r3\" does not fit in a night: it would end at 6 seconds")
    expect run_command("--night 10", input: "boot 3 required 1\nalu 4 2 3\ncache 8 4\n")
      == no_timetable_for("\"cache\" does not fit in a night: it would end at 11 seconds")
    expect run_command("--night 5", input: "{required}cut 1") == cut_short_at(5)
  })
}

test "a timetable may take 365 nights, but no more" with scenarios {
  input = List.filled_by(365, n => "t{n} 1 {n}\n").join("")
  with_tool(() => {
    run = run_command("--night 1", input: input)
    expect run.exit_code == 0 and run.stdout.lines().size == 365 and run.stderr.lines().size == 366
    expect run_command("--night 1", input: "{input}last 1 365\n")
      == no_timetable_for("the timetable would take more than 365 nights")
  })
}

// Any suite

test "the whole timetable is the plain version's" (seed: u64) with scenarios {
  tests = random_tests(seed, 20)
  longest = tests.map(each => each.nanoseconds).max() else return
  var rng = random.new(seed)
  machines = 1 + rng.below(3)
  length = 1 + longest + rng.below(2 * longest + 1)
  with_tool(() => {
    run = run_command(
      "--machines {machines} --night {Seconds.units(length)}",
      input: text_of(tests),
    )
    if plain_timetable_text(tests, machines, length) is some((rows, lines)) {
      expect run.exit_code == 0 and run.stdout == rows and run.stderr.cut('\n').1 == lines
    } else {
      expect run.exit_code == 4 and run.stdout == ""
    }
  })
}
