// batch.tests compares whole lines with a plain version. But a scan that always gave up would pass.
test "checkpoints in their usual form are read here, up to the last window" {
  blank = each(" ", "\t", " \t ")
  first = each(0, 95, 99_990, 999_990, 9_999_000)
  text = "test_0 1" + List.filled_by(200, i => "{blank}{first + i}").join("") + "\n"
  var scanner = Scanner.new()
  run = scanner.read_run(text, 8)
  expect run.end > text.size - row_size - 2 * field_size

  expected = text[8..run.end].words().map(word => u32(word.to_int() else panic("it's a number")))
  expect scanner.numbers[..run.count] == expected
}

test "the most numbers that a run can have all fit" {
  var scanner = Scanner.new()
  run = scanner.read_run("test_0 1" + " 7".repeat(2 * enough_numbers), 8)
  expect run == Run { count: enough_numbers + 31, end: 8 + 2 * run.count }
  expect scanner.numbers[..run.count].all(number => number == 7)
}

test "the end of the heading isn't read as part of the first number" {
  var scanner = Scanner.new()
  run = scanner.read_run("a 1 required" + " 5".repeat(100), 12)
  expect run.count > 0 and scanner.numbers[0] == 5
}
