// Parses one line of a suite: NAME SECONDS [required] CHECKPOINT...
import ./score { Seconds, SignedSeconds }
import ./words { Checkpoint }

// What a line says ahead of its checkpoints.
pub data Heading { name: Str, duration: Seconds, is_required: Bool }

pub type Problem = bad_name(Text) | no_duration | bad_duration(Text) | bad_checkpoint(Text)

pub fn Problem.message(self) -> Text {
  match self {
    :bad_name(name) => "the name \"{name}\" isn't printable UTF-8"
    :no_duration => "the name has no duration after it"
    :bad_duration(field) =>
      "\"{field}\" isn't a duration: expected seconds from 0 to 9.2e9, with up to 9 decimal places"
    :bad_checkpoint(field) =>
      "\"{field}\" isn't a checkpoint: expected a whole number from 0 to {u64.max_value()}"
  }
}

const blanks = ascii_set(" \t")
const field_ends = ascii_set(" \t\n")
const window_bytes = 64

// A damaged file can have a field of any length, so a message quotes only its start.
const max_quoted_bytes = 60

// Parses the start of the text's first line, and also returns where its checkpoints start. Returns
// none for a blank line or a comment.
pub fn parse_heading(text: [u8]) -> (Heading, Size)? {
  (name_field, after_name) = next_field(text, 0)
  if name_field.is_empty() or name_field.starts_with("#") { return none }
  name = parse_name(name_field) else fail Problem.bad_name(excerpt(name_field))

  (duration_field, after_duration) = next_field(text, after_name)
  if duration_field.is_empty() { fail Problem.no_duration }
  duration = parse_duration(duration_field) else fail Problem.bad_duration(excerpt(duration_field))

  (flag, after_flag) = next_field(text, after_duration)
  is_required = flag == "required".bytes
  (Heading { name, duration, is_required }, if is_required { after_flag } else { after_duration })
}

// Returns the line's next field, which is empty if there's none, and where to look for another.
fn next_field(text: [u8], from: Size) -> ([u8], Size) {
  start = text.skip(from, blanks)
  end = start + text[start..].find_in_or_end(field_ends)
  (without_cr(text, start, end), end)
}

// Returns text[start..end], but leaves off the CR of a line that ends there in CR LF.
pub fn without_cr(text: [u8], start: Size, end: Size) -> [u8] {
  part = text[start..end]
  if text.get(end) == '\n' { part.strip_suffix("\r") else part } else { part }
}

// A name is printed as it is, so it can't hold anything that would garble the list.
fn parse_name(field: [u8]) -> Str? {
  name = try field.utf8()
  if name.chars.any(c => c.is_unsafe_to_print()) { none } else { name }
}

fn parse_duration(field: [u8]) -> Seconds? { Seconds.of(try SignedSeconds.read(try field.utf8())) }

// Parses checkpoints in any form. Finding a window's blanks at once lets the processor work on
// several numbers at a time, as none has to wait to learn where it starts.
pub simd fn parse_checkpoints(text: [u8]) -> List<Checkpoint> {
  var checkpoints = List<Checkpoint>(), start = 0
  checkpoints.reserve(text.size / 2)
  for window in 0..text.size by window_bytes {
    var ends = blanks_in_window(text, window)
    while ends != 0 {
      end = window + ends.trailing_zeros()
      ends &= ends - 1
      if end > start { checkpoints.push(parse_checkpoint(text, start, end)) }
      start = end + 1
    }
  }

  if start < text.size { checkpoints.push(parse_checkpoint(text, start, text.size)) }
  checkpoints
}

// Bit k is set if text[window + k] is a blank.
inline fn blanks_in_window(text: [u8], window: Size) -> u64 {
  var found: u64 = 0
  if window + window_bytes <= text.size {
    for k in 0..window_bytes {
      byte = text[window + k]
      found |= if (byte == ' ') | (byte == '\t') { u64(1) << k } else { 0 }
    }
  } else {
    for k, byte in text[window..] { found |= u64(blanks.has(byte)) << k }
  }

  found
}

inline fn parse_checkpoint(text: [u8], start: Int, end: Int) -> Checkpoint {
  require 0 <= start < end <= text.size

  if end - start <= 8
      and start + 8 <= text.size
      and short_number(text.load_le64(start), end - start) is some(number) {
    return number
  }

  field = text[start..end]
  field.parse_digits_u64(10) else fail Problem.bad_checkpoint(excerpt(field))
}

// Reads the lowest `size` bytes of a word as digits, all at once. Returns none if any isn't one.
inline fn short_number(bytes: u64, size: Int) -> u64? {
  require 1 <= size <= 8

  // The shift drops the bytes that follow the number, and gives it leading zeros.
  digits = (bytes ^ 0x3030_3030_3030_3030) <<% (64 - 8 * size)
  if (digits | (digits +% 0x7676_7676_7676_7676)) & 0x8080_8080_8080_8080 != 0 { return none }

  pairs = ((digits *% 10) +% (digits >> 8)) & 0x00ff_00ff_00ff_00ff
  fours = ((pairs *% 100) +% (pairs >> 16)) & 0x0000_ffff_0000_ffff
  ((fours *% 10_000) +% (fours >> 32)) & 0xffff_ffff
}

fn excerpt(field: [u8]) -> Text {
  if field.size <= max_quoted_bytes { return field.utf8_lossy() }
  field[..max_quoted_bytes].trim_partial_char().utf8_lossy() + "..."
}
