// The whole command, on suites that it refuses.
import server/scenarios { CommandResult, run_command, write_file }
import ./command {
  cut_short_at, long_comment, mistake_at, no_tests, sample, sample_result, with_tool,
}

// A mistake in a line

test "a suite with a mistake gets no list" with scenarios {
  message = "\"x\" isn't a checkpoint: expected a whole number from 0 to 18446744073709551615"
  with_tool(() => {
    expect run_command("", input: "a 1 1\nb 1 x\n")
      == CommandResult { exit_code: 1, stderr: "nightly: line 2: {message}\n" }
  })
}

test "a message says what's wrong, and can't send control characters to a terminal" with scenarios {
  with_tool(() => {
    expect run_command("", input: "a -1\n").stderr.contains("line 1: \"-1\" isn't a duration")
    expect run_command("", input: "a{Char(u8(27))}[2J 1\n").stderr
      == "nightly: line 1: the name \"a\\x1b[2J\" isn't printable UTF-8\n"
  })
}

test "an empty cell for a duration can't turn a checkpoint into one" with scenarios {
  message = "the name is followed by an empty duration: "
    + "put just one tab, or spaces, between a name and its seconds"
  with_tool(() => {
    expect run_command("", input: "cache\t6\t5\t6\nalu\t\t3\t5\t6\n") == mistake_at(2, message)
  })
}

test "zeros that start in a comment can't hide the tests that they overwrote" with scenarios {
  message = "the comment has a zero byte, so the input may be damaged"
  var damaged = List.filled_by(1000, n => "# test {n}\nt{n} 5 required {n}\n").join("").into_bytes()
  for edit byte in damaged[12_288..12_288 + 4096] { byte = 0 }

  with_tool(() => {
    write_file("in", damaged)
    expect run_command("in")
      == mistake_at(damaged[..12_288].count(byte => byte == '\n') + 1, message)

    zeros = "\u{0}".repeat(12)
    write_file("in", "# test 1\nt1 5 required 1\n# te{zeros}quired 2\n# test 3\nt3 5 required 3\n")
    expect run_command("in") == mistake_at(3, message)
  })
}

// A suite that's cut short

test "a suite that stops in the middle of a number gets no list" with scenarios {
  with_tool(() => {
    write_file("in", "alu 4 3 5\ncache 6 12")
    expect run_command("in") == cut_short_at(2)

    write_file("in", "alu 4 3 5\r\ncache 6 12345\r\nboot 30 required 1 2\r\n")
    expect run_command("in") == CommandResult {
      stdout: "boot\t30\trequired\n"
        + "alu\t4\tpick 1 added 2; only it reaches checkpoint 3 and 1 more\n"
        + "cache\t6\tpick 2 added 1; only it reaches checkpoint 12345\n",
      stderr: "nightly: kept 3 of 3 tests, 40 of 40 seconds, reaching 5 checkpoints; "
        + "removed 0 redundant picks\n",
    }
  })
}

test "a cut replaces any mistake on its own line, but not an earlier one" with scenarios {
  with_tool(() => {
    expect run_command("--threads 4", input: "# name seconds checkpoints\nalu 4 3 5\nboot 30 requ")
      == cut_short_at(3)
    expect run_command("", input: "alu 4 3 5\n\n# the cache te") == cut_short_at(3)
    expect run_command("", input: "alu 4 3 5\nalu 6 12") == cut_short_at(2)

    run = run_command("", input: "alu four 3 5\ncache 6 12")
    expect run.exit_code == 1 and run.stdout == ""
    expect run.stderr.starts_with("nightly: line 1: \"four\" isn't a duration")
  })
}

// A suite with no tests

test "an empty suite gets no list" with scenarios {
  with_tool(() => {
    expect run_command("", input: "") == no_tests()

    write_file("in", "# name seconds checkpoints\n\n")
    expect run_command("in") == no_tests()
  })
}

test "a suite is refused as empty just if it has no test and no other mistake" with scenarios {
  start = each("", "\u{feff}") + each("", "\n", " \t\r\n# a 1 2\n", long_comment())
  (end, expected) = each(
    ("", no_tests()),
    ("\r\n#\n", no_tests()),
    ("# a", cut_short_at(start.count("\n") + 1)),
    (" ", cut_short_at(start.count("\n") + 1)),
    (sample, sample_result()),
  )

  with_tool(() => {
    write_file("in", start + end)
    expect run_command("in") == expected
    expect run_command("", input: start + end) == expected
  })
}
