import random
import sim
import tasks
import ./samples { joined, stored_checkpoints }
import ./suite { Suite }

data Reading { checkpoints: List<List<u64>>, line_count: Size, problem: Problem? }

// The plain version, for lines that all begin with this heading.
const heading = "test_0 1"

fn plain_reading(text: [u8]) -> Reading {
  var reading = Reading { checkpoints: [], line_count: 0, problem: none }
  for i, whole_line in text.lines() {
    if i == text.count(byte => byte == '\n') { return Reading { ..reading, problem: :cut_short } }

    fields = whole_line.split_in(ascii_set(" \t")).filter(field => not field.is_empty())
    if fields[1] != "1".bytes {
      return Reading { ..reading, problem: :bad_duration(fields[1].utf8_lossy()) }
    }

    var found = Set<u64>()
    for field in fields[2..] {
      found.add(field.parse_digits_u64(10)
        else return Reading { ..reading, problem: :bad_checkpoint(field.utf8_lossy()) })
    }

    reading.checkpoints.push(found.keys().sorted())
    reading.line_count += 1
  }

  reading
}

fn expect_plain_reading(text: [u8]) {
  var batch = Batch.new(), problem: Problem? = none
  batch.read_lines(text) catch found { problem = found }

  Output { part, line_count, .. } = batch.take_output()
  checkpoints = stored_checkpoints(joined([part]))
  expect Reading { checkpoints, line_count, problem } == plain_reading(text)
}

// Most of a line is in the usual form, and now and then a field or a blank isn't.
fn random_line(edit rng: random.Rng) -> Text {
  var text: Text = heading, rising = rng.below(2000)
  blank = [" ", " ", "\t"][rng.below(3)]
  bound = [10, 100, 2000, 20_000, 200_000][rng.below(5)]
  is_rising = rng.below(3) == 0
  rarity = [30, 300, 30_000][rng.below(3)]
  for _ in 0..rng.below([5, 60, 1500][rng.below(3)]) {
    rising += rng.below(5)
    number = if is_rising { rising } else { rng.below(bound) }
    text.add(match rng.below(rarity) {
      0 => "  {number}"
      1 => "\t{number}"
      2 => " {number.zero_pad(1 + rng.below(30))}"
      3 => " {number + 100_000_000 * rng.below(2)}"
      else => "{blank}{number}"
    })
  }

  text + ["\n", "\n", "\r\n", " \n"][rng.below(4)]
}

test "lines are read as the plain version reads them" (seed: u64) {
  var rng = random.new(seed)
  text = List.filled_by(3, _ => random_line(edit rng)).join("")
  expect_plain_reading(text[..text.size - rng.below(2)])
}

test "a last line that's cut between its CR and its LF has no ending" {
  expect_plain_reading("{heading}{each("", " 5")}\r")
}

test "a number of any length is read, wherever it is in a window" {
  for digit_count in 1..=21 {
    number = "100000000000000000000"[..digit_count - 1] + "7"
    lines = List.filled_by(64, lead => {
      "{heading}{" 1".repeat(lead / 2)} {["2", "33"][lead % 2]} {number}{" 4567".repeat(26)}\n"
    })

    expect_plain_reading(lines.join(""))
  }
}

test "any byte is treated as the plain version treats it" {
  for byte in 0..256 {
    if byte == '\n' { continue }
    for at in [9, 14, 70, 71, 72, 73] {
      var text = copy "{heading}{" 123".repeat(50)}\n".bytes
      text[at] = u8(byte)
      expect_plain_reading(text)
    }
  }
}

test "blank lines and comments are counted, whatever they end in" {
  var batch = Batch.new()
  batch.read_lines("\r\n \r\n# 1 x\r\na 1\r\nb 1 required\r\n\nc 1 \r\n")
  expect batch.test_lines == [3, 4, 6] and batch.line_count == 7
  expect batch.tests.map(one => one.is_required) == [false, true, false]
}

test "a CR is part of a field unless an LF follows it" {
  var batch = Batch.new()
  expect batch.read_lines("a 1\r") fails Problem.cut_short
  expect batch.read_lines("a 1\r \n") fails Problem.bad_duration("1\r")
  expect batch.read_lines("a 1 2\r\r\n") fails Problem.bad_checkpoint("2\r")
  expect batch.read_lines("a\r\n1") fails Problem.no_duration
}

test "a test loses only what an earlier required test reaches, even in another batch" {
  padding = " 5".repeat(each(0, 100))
  var first = Batch.new()
  first.read_lines("a 1 1 2 3\nb 1 required 2 5 900{padding}\nc 1 1 2 900 901{padding}\n")
  var second = Batch.new()
  second.learn(first.known())
  second.read_lines("d 1 required 1 2{padding}\ne 1 1 3 900 70000{padding}\n")

  expect stored_checkpoints(joined([first.take_output().part, second.take_output().part]))
    == [[1, 2, 3], [2, 5, 900], [1, 901], [1], [3, 70_000]]
}

test "a required test with a far checkpoint keeps the rest" {
  var batch = Batch.new()
  batch.read_lines("a 1 required{" 5".repeat(100)} {near_limit}\nb 1 6\nc 1 5\n")
  expect stored_checkpoints(joined([batch.take_output().part])) == [[5, near_limit], [6], [5]]
}

test "a line with a problem leaves no checkpoint behind for the next test" {
  var batch = Batch.new()
  expect batch.read_lines("test_0 1{" 5".repeat(100)} x\n") fails Problem.bad_checkpoint("x")
  batch.read_lines("b 1 6\n")
  expect stored_checkpoints(joined([batch.take_output().part])) == [[6]]
}

// The first line is read by one batch, and the second by another that has learned from it.
fn suite_from_second_batch(first_line: Str, keeps_first: Bool) -> Suite {
  var first = Batch.new(), second = Batch.new()
  first.read_lines(first_line)
  second.learn(first.known())
  second.read_lines("b 1 1 70000\n")
  (first_part, second_part) = (first.take_output().part, second.take_output().part)
  if keeps_first { joined([first_part, second_part]) } else { joined([second_part]) }
}

test "no suite is made if a checkpoint was left out that no required test in it reaches" {
  line = "a 1 required {each(1, 70_000)}\n"
  expect suite_from_second_batch(line, true).tests.size == 2

  sim.allow_panics(1)
  expect tasks.isolated(
    () => suite_from_second_batch(line, false).tests.size
  ) fails tasks.StopReport { .. }
}
