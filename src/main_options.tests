// The whole command's help, and the options that it refuses.
import server/scenarios { CommandResult, run_command }
import ./command { with_tool }

// Checks that a run exits with 2 and no list, and that its message has each of these.
fn expect_bad_option(run: CommandResult, words: [Text]) {
  expect run.exit_code == 2 and run.stdout == ""
  for word in words { expect run.stderr.contains(word) }
}

test "the help gives the input's format" with scenarios {
  with_tool(() => { expect run_command("--help").stdout.contains("[required]") })
}

test "the help describes the limit" with scenarios {
  with_tool(() => {
    help = run_command("--help").stdout
    expect help.contains("--max-seconds SECONDS") and help.contains("pass over longer tests")
  })
}

test "a missing file and a bad option exit with 2" with scenarios {
  with_tool(() => {
    expect run_command("x")
      == CommandResult { exit_code: 2, stderr: "nightly: \"x\": no such file or folder\n" }
    expect run_command("in --threads 0").exit_code == 2
  })
}

test "a bad count of machines exits with 2" with scenarios {
  value = each("0", "1000001", "1.5")
  with_tool(() => {
    expect_bad_option(run_command("--machines {value}", input: "alu 4 3 5\n"), ["--machines"])
  })
}

test "a bad length exits with 2, and is told why" with scenarios {
  (others, option) = each(("", "--night"), ("--machines 2 ", "--night"), ("", "--max-seconds"))
  input = each("alu 4 3 5\n", "alu 0 1\n")
  (value, why) = each(
    ("0", "more than 0"),
    ("-1", "more than 0"),
    ("8h", "a number of seconds"),
    ("9.3e9", "9.2e9"),
    ("1e10", "9.2e9"),
    ("1.0000000001", "9 decimal places"),
  )

  with_tool(() => {
    expect_bad_option(run_command("{others}{option} {value}", input: input), [option, why])
  })
}

test "a length is accepted, or else told each rule that it breaks" with scenarios {
  option = each("--night", "--max-seconds")
  digits: i128 = each(0, 1, 93, 9_223_372_036_854_775_807, 9_223_372_036_854_775_808)
  exponent = each(-10, -9, -8, 0, 8)

  // It's counted in tenths of a nanosecond.
  var tenths = digits
  for _ in -10..exponent { tenths *= 10 }

  var broken_rules = List<Text>()
  if tenths == 0 { broken_rules.push("more than 0") }
  if tenths % 10 != 0 { broken_rules.push("9 decimal places") }
  if tenths / 10 > Int.max_value() { broken_rules.push("9.2e9") }

  with_tool(() => {
    run = run_command("{option} {digits}e{exponent}", input: "alu 0 1\n")
    if broken_rules.is_empty() {
      expect run.exit_code == 0
    } else {
      expect_bad_option(run, broken_rules + [option])
    }
  })
}
