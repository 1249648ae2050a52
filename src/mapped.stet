// Reads a part of a file by mapping it into memory, so that each thread fetches its own text.
import io
import shared_memory { Region }
import system { Stat }

// The file can't be mapped, or its name no longer leads to it. It can still be read in order.
pub data Unmappable {}

// The lines that start in start..end.
pub data Range { start: Size, end: Size }

// The text is parsed from a copy, which has to fit in the cache along with the next one's source.
const buffer_bytes = 128 << 10

// Passes on the lines a few at a time, and says if they're the first in the file. As `read_some`
// works through them it should load from the same offsets of its third argument. That's the text to
// come, which then arrives from memory while this is being parsed.
//
// Each call maps the file anew, because a mapping keeps all that it has touched resident.
pub fn read_lines<E>(
  path: Path,
  stat: Stat,
  range: Range,
  read_some: fn([u8], Bool, Region) fails E | shared_memory.Lost,
) {
  mapping = map(path, stat)
  file = mapping.all()
  {
    var at = line_start(file, range.start, range.end)
    if at == range.end { return }

    end = line_start(file, range.end, file.size)
    var buffer = List.filled(min(buffer_bytes, end - at), u8(0))
    while at < end {
      edit text = buffer[..min(buffer.size, end - at)]
      file.copy_to(at, edit text)
      last = if at + text.size == end { text.size - 1 } else { text.find_last('\n') }
      if last is some(last_byte) {
        upcoming = file.part(min(at + text.size, end - text.size), text.size)
          else panic("it's before the end")
        read_some(text[..=last_byte], at == 0, upcoming)
        at += last_byte + 1
      } else {
        buffer.grow_by(buffer.size, 0)
      }
    }
  } catch shared_memory.Lost(_) {
    fail Unmappable {}
  }
}

fn map(path: Path, stat: Stat) -> shared_memory.Mapping {
  {
    file = io.open(path)
    now = file.stat()
    if not now.is_same_file(stat) or now.size < stat.size { fail Unmappable {} }
    shared_memory.map(file.into_handle(), stat.size, :in_order)
  } catch _ {
    fail Unmappable {}
  }
}

// Returns the start of the first line that starts in from..limit, or else the limit.
fn line_start(file: Region, from: Size, limit: Size) -> Size {
  if from == 0 { return 0 }

  var buffer = [u8(0); 4096]
  for at in from - 1..limit by buffer.size {
    edit text = buffer[..min(buffer.size, limit - at)]
    file.copy_to(at, edit text)
    if text.find('\n') is some(offset) { return at + offset + 1 }
  }

  limit
}
