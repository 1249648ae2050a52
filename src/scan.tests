// batch.tests compares whole lines with a plain version. But a scan that always gave up would pass.
test "checkpoints in their usual form are read here, up to the last window" {
  blank = each(" ", "\t")
  first = each(0, 95, 99_990, 999_990, 9_999_000)
  text = "t" + List.filled_by(200, i => "{blank}{first + i}").join("") + "\n"
  var numbers = [u32(0); numbers_size]
  run = read_run(text, 1, edit numbers)
  expect run.end > text.size - row_size - stride

  expected = text[1..run.end].words().map(word => u32(word.to_int() else panic("it's a number")))
  expect numbers[..run.count] == expected
}

test "the most numbers that a run can have all fit" {
  var numbers = [u32(0); numbers_size]
  run = read_run("t" + " 7".repeat(max_windows * row_size), 1, edit numbers)
  expect run == Run { count: stride / 2 * max_windows, end: 1 + stride * max_windows }
  expect numbers[..run.count].all(number => number == 7)
}
