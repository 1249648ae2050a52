import system { FakeDisk }

with Fs, Disk, FileInfo, FileControl = FakeDisk.new()

fn saved(text: [u8]) -> io.File {
  io.save("suite", text)
  io.open("suite")
}

fn expect_whole_lines(text: [u8], range_bytes: Size) {
  file = saved(text)
  var seen = List<u8>()
  for start in 0..text.size by range_bytes {
    range = Range { start, end: min(start + range_bytes, text.size) }
    read_lines(file, text.size, range, (lines, is_first) => {
      expect is_first == seen.is_empty()
      seen.extend(lines)
      expect lines.ends_with("\n") or seen.size == text.size
    })
  }

  expect seen == text
}

test "every line is read once, however the file is cut" (is_line_end: List<Bool>) {
  expect_whole_lines(is_line_end.map(ends => if ends { u8('\n') } else { 'x' }), each(1, 2, 7))
}

test "a line may be longer than the buffer, and than a range" {
  text = "a\n{"b".repeat(2 * buffer_bytes + 5)}\n{"c c\n".repeat(buffer_bytes / 3)}d"
  expect_whole_lines(text, each(buffer_bytes / 2, 1 << 20))
}

test "what's added to a file during the run is left out" {
  read_lines(saved("a 1\nb 1"), 4, Range { start: 0, end: 4 }, (lines, _) => {
    expect lines == "a 1\n".bytes
  })
}

test "a file that has become shorter isn't taken for a whole one" {
  expect read_lines(saved("a 1\n"), 8, Range { start: 0, end: 8 }, (_, _) => {}) fails io.Error {
    reason: :busy,
    ..,
  }
}
