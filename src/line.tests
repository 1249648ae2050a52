data Line { name: Text, duration: Seconds, is_required: Bool, checkpoints: List<Checkpoint> }

fn read_line(line: [u8]) -> Line? {
  (Heading { name, duration, is_required }, start) = try parse_heading(line)
  Line { name, duration, is_required, checkpoints: parse_checkpoints(line[start..]) }
}

fn parsed(line: Str) -> Line { read_line(line) else panic("the line has a test") }

test "a line has a name, a duration and checkpoints" {
  expect read_line("alu/add[8] 1.5 70 3 3")
    == Line { name: "alu/add[8]", duration: 1.5, is_required: false, checkpoints: [70, 3, 3] }
}

test "the word after the duration can mark a test as required" {
  expect parsed("boot 2 required 7").is_required
  expect parsed("boot 2 required 7").checkpoints == [7]
  expect parsed("boot 2 required").is_required
  expect not parsed("required 2 7").is_required
}

test "a test may reach nothing" { expect parsed("idle 2").checkpoints.is_empty() }

test "spaces and tabs can be mixed" {
  expect read_line(" \ta\t1  2\t\t3 \t") == read_line("a 1 2 3")
}

test "blank lines and comments have no test" {
  expect read_line(each("", " \t", "# a 1 2", "  #")) is none
}

test "a comment's lone CR is reported ahead of its zero byte" {
  expect parse_heading(each("# \u{0} \r a\n", "# \r \u{0}\r\n")) fails Problem.cr_in_comment
  expect parse_heading(" # \u{0}\r\n") fails Problem.zero_in_comment
}

test "a duration is read exactly" {
  expect parsed("a 0").duration == 0
  expect parsed("a 0.000000001").duration.units == 1
  expect parsed("a 2.5e-3").duration.units == 2_500_000
  expect parsed("a 9223372036.854775807").duration.units == Int.max_value()
}

test "a bad duration is refused, and never rounded" {
  field = each("-1", "1s", "1,5", "nan", "required", "0.0000000001", "9223372036.854775808")
  expect read_line("a {field} 1") fails Problem.bad_duration(field)
}

test "a name needs a duration" { expect read_line("a ") fails Problem.no_duration }

test "two tabs after a name are an empty duration, whatever field follows" {
  gap = each("\t\t", " \t  \t ", "\t\t\t")
  expect read_line("a{gap}{each("3 5", "required 5", "x")}") fails Problem.empty_duration
  expect read_line("a\u{a0}{gap}3 5") fails Problem.bad_name(_)
  expect read_line("a{gap}{each("", "\r\n\t3")}") fails Problem.no_duration
}

test "a table's row is read by its columns or refused, whichever cells after the name are empty" {
  padding = each("", " ")
  (duration, flag) = (each("", "4"), each("", "required"))
  checkpoints = [each("", "3"), each("", "5")]
  cells: List<Str> = ["alu", duration, flag, checkpoints[0], checkpoints[1]]
  row = cells.map(cell => "{padding}{cell}{padding}").join("\t")
  if duration.is_empty() {
    expect read_line(row) fails _
  } else {
    expect read_line(row) == Line {
      name: "alu",
      duration: 4,
      is_required: not flag.is_empty(),
      checkpoints: checkpoints.filter_map(cell => cell.to_u64()),
    }
  }
}

test "a bad checkpoint is refused" {
  field =
    each("-1", "+1", "1.0", "1-3", "1,2", "x", "#", "1\r2", "18446744073709551616", "required")
  expect read_line("a 1 5 {field} 6") fails Problem.bad_checkpoint(field)
}

test "a misspelled mark is refused, so that its test isn't quietly left out" {
  field = each("Required", "require", "required1")
  expect read_line("a 1 {field} 6") fails Problem.bad_checkpoint(field)
}

test "a name is printable UTF-8" {
  expect parsed("größe 1").name == "größe"
  expect read_line(concat([[u8(27)], "[2J 1"])) fails Problem.bad_name(_)
  expect read_line(concat([[u8(255)], " 1"])) fails Problem.bad_name(_)
}

test "no name has a space, or anything that's unsafe to print" {
  for code in 0..0x11_0000 {
    c = Char.of(u32(code)) else continue
    if c != ' ' and (c.is_space() or c.is_unsafe_to_print()) { expect parse_name("a{c}") is none }
  }
}

test "a space that isn't ASCII can't join a name to its duration" {
  space = each("\u{a0}", "\u{2003}", "\u{202f}", "\u{3000}")
  expect read_line("boot{space}30 1 2") fails Problem.bad_name(_)
}

// Joining two files leaves the second one's byte order mark at the start of a line.
test "an invisible mark can't disguise a name, or turn a comment into a test" {
  mark = each("\u{feff}", "\u{200b}")
  expect read_line(mark + each("boot 30 1", "# 2027 01 07")) fails Problem.bad_name(_)
}

test "a message shows a character that can't be seen" {
  expect Problem.bad_name("\u{feff}größe").message().contains(`"\u{feff}größe"`)
  expect Problem.bad_duration("30\u{a0}1").message().contains(`"30\u{00a0}1"`)
  expect Problem.bad_checkpoint("1\u{200b}").message().contains(`"1\u{200b}"`)
}

test "a message quotes only the start of a long field" {
  start = "x".repeat(60) + "..."
  expect read_line("a 1 {"x".repeat(999)}") fails Problem.bad_checkpoint(start)
}

test "any checkpoints are read back" (checkpoints: List<Checkpoint>) {
  line = "a 1 " + checkpoints.map(checkpoint => "{checkpoint}").join(" ")
  expect parsed(line).checkpoints == checkpoints
}

// The plain version of parse_checkpoints.
fn plain_checkpoints(text: [u8]) -> List<Checkpoint> {
  text.split_in(blanks)
    .filter(field => not field.is_empty())
    .map(field => field.parse_digits_u64(10) else fail Problem.bad_checkpoint(excerpt(field)))
}

fn expect_plain_answer(text: [u8]) {
  expected = plain_checkpoints(text) catch problem {
    expect parse_checkpoints(text) fails problem
    return
  }

  expect parse_checkpoints(text) == expected
}

test "numbers of every length are read, wherever a window ends" {
  for digit_count in 1..=21 {
    number = "109876543210987654321"[..digit_count]
    for indent in 0..=window_bytes {
      expect_plain_answer("{" ".repeat(indent)}{number}\t0{number} \t{number} 99999999 {number}")
    }
  }
}

test "any byte in any place of a number is treated as the plain version treats it" {
  for at in 0..20 {
    for byte in 0..256 {
      var text = copy "90817263 4 5607189 {"23 ".repeat(20)}".bytes
      text[at] = u8(byte)
      expect_plain_answer(text)
    }
  }
}
