// Reads a part of a file, so that each thread can fetch its own text.
import io

// The lines that start in start..end.
pub data Range { start: Size, end: Size }

// It's small enough that the text is still in the cache when it's parsed.
const buffer_bytes = 256 << 10

// Passes on the lines a few at a time, and says if they're the first in the file. Anything that's
// been added to the file since it had `size` bytes is left out.
pub fn read_lines<E>(
  file: io.File,
  size: Size,
  range: Range,
  read_some: fn([u8], Bool) fails E | io.Error,
) {
  var start = line_start(file, range.start, range.end)
  if start == range.end { return }

  // The buffer begins with the first `held` bytes of the line at `start`.
  end = line_start(file, range.end, size)
  var buffer = List.filled(min(buffer_bytes, end - start), u8(0)), held: Size = 0
  while start < end {
    if held == buffer.size { buffer.grow_by(held, 0) }
    filled = min(buffer.size, end - start)
    fill(file, start + held, edit buffer[held..filled])

    whole = if start + filled == end { filled } else { (buffer.find_last('\n') else -1) + 1 }
    if whole > 0 { read_some(buffer[..whole], start == 0) }
    held = filled - whole
    buffer.copy_items(whole, 0, held)
    start += whole
  }
}

// Returns the start of the first line that starts in from..to, or else `to`.
fn line_start(file: io.File, from: Size, to: Size) -> Size {
  if from == 0 { return 0 }

  var buffer = [u8(0); 16 << 10]
  for at in from - 1..to by buffer.size {
    edit text = buffer[..min(buffer.size, to - at)]
    fill(file, at, edit text)
    if text.find('\n') is some(offset) { return at + offset + 1 }
  }

  to
}

// It fails as an io.Reader does if the file has become shorter.
fn fill(file: io.File, at: Size, edit buffer: [u8]) {
  if file.read_at(at, edit buffer) < buffer.size { fail file.error(:busy) }
}
