// Parses one line of a suite: NAME SECONDS [required] CHECKPOINT...
part proofs/line

import unicode
import ./digits {
  has_number, has_number_in, has_only_numbers, is_blank_at, is_digit_at, numbers_fit,
}
import ./seconds { Seconds }
import ./words { Checkpoint }

// What a line says ahead of its checkpoints.
pub data Heading { name: Str, duration: Seconds, is_required: Bool }

pub type Problem =
  | cut_short
  | cr_in_comment
  | zero_in_comment
  | bad_name(Text)
  | no_duration
  | empty_duration
  | bad_duration(Text)
  | bad_checkpoint(Text)

pub fn Problem.message(self) -> Text {
  match self {
    :cut_short => "the line has no line ending, so the input may have been cut short"
    :cr_in_comment => "the comment has a CR with no LF after it: lines have to end in LF or CR LF"
    :zero_in_comment => "the comment has a zero byte, so the input may be damaged"
    :bad_name(name) => "the name \"{visible(name)}\" isn't printable UTF-8"
    :no_duration => "the name has no duration after it"
    :empty_duration => "the name is followed by an empty duration: "
      + "put just one tab, or spaces, between a name and its seconds"
    :bad_duration(field) => "\"{visible(field)}\" isn't a duration: {seconds.expected_in_line}"
    :bad_checkpoint(field) =>
      "\"{visible(field)}\" isn't a checkpoint: expected a whole number from 0 to {u64.max_value()}"
  }
}

// Spells out the characters that would look like a blank or like nothing. Those that are unsafe to
// print are escaped later, with the rest of the message.
fn visible(field: Str) -> Text {
  var text = ""
  for c in field.chars {
    is_hidden = not unicode.is_printable(c) and not c.is_unsafe_to_print()
    if is_hidden { text.add("\\u\{{Int(c).hex(4)}}") } else { text.push_char(c) }
  }

  text
}

const blanks = ascii_set(" \t")
const field_ends = ascii_set(" \t\n")
const window_bytes = 64

// A damaged file can have a field of any length, so a message quotes only its start.
const max_quoted_bytes = 60

// Parses the start of the text's first line, and also returns where its checkpoints start. Returns
// none for a blank line or a comment.
pub fn parse_heading(text: [u8]) -> (Heading, Size)? {
  claim if succeeds and result is some((_, size)) { ends_field(text, size) }

  (name_field, after_name) = next_field(text, 0)
  if name_field.is_empty() { return none }
  if name_field.starts_with("#") {
    // Tests may be hidden after a CR that was meant to end the line, or under a crash's zeros.
    comment = without_cr(text, 0, text.find_or_end('\n'))
    if comment.has('\r') { fail Problem.cr_in_comment }
    if comment.has(0) { fail Problem.zero_in_comment }
    return none
  }

  name = parse_name(name_field) else fail Problem.bad_name(excerpt(name_field))

  (duration_field, after_duration) = next_field(text, after_name)
  if duration_field.is_empty() { fail Problem.no_duration }

  // In a table with tabs, the field after an empty cell belongs to a later column.
  if text[after_name..after_duration].count(byte => byte == '\t') > 1 {
    fail Problem.empty_duration
  }

  duration = parse_duration(duration_field) else fail Problem.bad_duration(excerpt(duration_field))

  (flag, after_flag) = next_field(text, after_duration)
  is_required = flag == "required".bytes
  (Heading { name, duration, is_required }, if is_required { after_flag } else { after_duration })
}

pub spec fn ends_field(text: [u8], at: Int) -> Bool {
  at == text.size or 0 <= at < text.size and (text[at] == '\n' or is_blank_at(text, at))
}

// Returns the line's next field, which is empty if there's none, and where to look for another.
fn next_field(text: [u8], from: Size) -> ([u8], Size) {
  claim ends_field(text, result.1)

  start = text.skip(from, blanks)
  end = start + text[start..].find_in_or_end(field_ends)
  (without_cr(text, start, end), end)
}

// Returns text[start..end], but leaves off the CR of a line that ends there in CR LF.
pub fn without_cr(text: [u8], start: Size, end: Size) -> [u8] {
  claim result == text[start..end] or result + "\r" == text[start..end]

  part = text[start..end]
  if text.get(end) == '\n' { part.strip_suffix("\r") else part } else { part }
}

// A name is printed as it is, so it can't hold anything that would garble the list, or that looks
// like a blank or like nothing.
fn parse_name(field: [u8]) -> Str? {
  name = try field.utf8()
  if name.chars.all(c => unicode.is_printable(c)) { name } else { none }
}

fn parse_duration(field: [u8]) -> Seconds? { seconds.parse(try field.utf8()) }

// Parses checkpoints in any form. Finding a window's blanks at once lets the processor work on
// several numbers at a time, as none has to wait to learn where it starts.
pub simd fn parse_checkpoints(text: [u8]) -> List<Checkpoint> {
  claim if succeeds { has_only_numbers(text, 0, text.size) }
  claim if succeeds {
    every number: u64 { result.has(number) == has_number(text, number) }
  }

  claim if succeeds { numbers_fit(text, 0, text.size) }

  var checkpoints = List<Checkpoint>(), start = 0
  checkpoints.reserve(text.size / 2)
  for index in 0..text.size.ceil_div(window_bytes) {
    invariant start <= index * window_bytes

    window = index * window_bytes
    var ends = blanks_in_window(text, window)
    while ends != 0 {
      invariant every k in 0..window_bytes {
        has_bit(ends, k) == (window + k >= start and is_blank_at(text, window + k))
      }

      end = window + ends.trailing_zeros()

      ends &= ends - 1
      spec before = checkpoints
      if end > start { checkpoints.push(parse_checkpoint(text, start, end)) }
      proof field_is_read(text, start, end, before, checkpoints)
      start = end + 1
    }
  }

  spec before = checkpoints
  if start < text.size { checkpoints.push(parse_checkpoint(text, start, text.size)) }
  proof field_is_read(text, start, text.size, before, checkpoints)
  checkpoints
}

// Bit k is set if text[window + k] is a blank.
inline fn blanks_in_window(text: [u8], window: Size) -> u64 {
  claim every k in 0..window_bytes { has_bit(result, k) == is_blank_at(text, window + k) }

  var found: u64 = 0
  if window + window_bytes <= text.size {
    for k in 0..window_bytes {
      byte = text[window + k]
      found |= if (byte == ' ') | (byte == '\t') { u64(1) << k } else { 0 }
    }
  } else {
    for k, byte in text[window..] {
      invariant every j in 0..window_bytes {
        has_bit(found, j) == (j < k and is_blank_at(text, window + j))
      }

      found |= if blanks.has(byte) { u64(1) << k } else { 0 }
    }
  }

  found
}

inline fn parse_checkpoint(text: [u8], start: Int, end: Int) -> Checkpoint {
  require 0 <= start < end <= text.size
  claim if succeeds { spells(text[start..end], result) }

  if end - start <= 8
      and start + 8 <= text.size
      and short_number(text.load_le64(start), end - start) is some(number) {
    proof word_has_field(text, start, end - start)
    return number
  }

  field = text[start..end]
  field.parse_digits_u64(10) else fail Problem.bad_checkpoint(excerpt(field))
}

// Reads the lowest `size` bytes of a word as digits, all at once. Returns none if any isn't one.
inline fn short_number(bytes: u64, size: Int) -> u64? {
  require 1 <= size <= 8
  claim if result is some(number) { spells(low_bytes(bytes, size), number) }

  // The shift drops the bytes that follow the number, and gives it leading zeros.
  digits = (bytes ^ 0x3030_3030_3030_3030) <<% (64 - 8 * size)
  if not are_digits(digits) { return none }

  proof shift_keeps_number(bytes, size, digits)
  number_of(digits)
}

inline fn are_digits(digits: u64) -> Bool {
  claim if result {
    every k in 0..8 { byte_of(digits, k) < 10 }
  } by bits

  (digits | (digits +% 0x7676_7676_7676_7676)) & 0x8080_8080_8080_8080 == 0
}

inline fn number_of(digits: u64) -> u64 {
  proved require every k in 0..8 { byte_of(digits, k) < 10 }
  claim result == first_digits(digits, 8)

  pairs = ((digits *% 10) +% (digits >> 8)) & 0x00ff_00ff_00ff_00ff
  fours = ((pairs *% 100) +% (pairs >> 16)) & 0x0000_ffff_0000_ffff
  ((fours *% 10_000) +% (fours >> 32)) & 0xffff_ffff
}

fn excerpt(field: [u8]) -> Text {
  if field.size <= max_quoted_bytes { return field.utf8_lossy() }
  field[..max_quoted_bytes].trim_partial_char().utf8_lossy() + "..."
}
