import shared_memory { FakeMemory }
import system { FakeDisk }

with Fs, Disk, FileInfo, FileControl = FakeDisk.new()
with SharedMemory = FakeMemory.new()

fn saved(text: [u8]) -> Stat {
  io.save("suite", text)
  io.stat("suite") else panic("it was just saved")
}

fn expect_whole_lines(text: [u8], range_bytes: Size) {
  stat = saved(text)
  var seen = List<u8>()
  for start in 0..text.size by range_bytes {
    range = Range { start, end: min(start + range_bytes, text.size) }
    read_lines("suite", stat, range, (lines, is_first, upcoming) => {
      expect is_first == seen.is_empty() and upcoming.size >= lines.size
      seen.extend(lines)
      expect lines.ends_with("\n") or seen.size == text.size
    })
  }

  expect seen == text
}

test "every line is read once, however the file is cut" (is_line_end: List<Bool>) {
  expect_whole_lines(is_line_end.map(ends => if ends { u8('\n') } else { 'x' }), each(1, 2, 7))
}

test "a line may be longer than the buffer, and than a range" {
  text = "a\n{"b".repeat(2 * buffer_bytes + 5)}\n{"c c\n".repeat(buffer_bytes / 3)}d"
  expect_whole_lines(text, each(buffer_bytes / 2, 1 << 20))
}

test "lines aren't taken from a file that has replaced the first" {
  stat = saved("a 1\n")
  _ = saved("b 1\n")
  expect read_lines("suite", stat, Range { start: 0, end: 4 }, (_, _, _) => {}) fails Unmappable {}
}
