// Reads a run of checkpoints in their usual form, which is numbers of up to 7 digits. It stops
// short of anything else, even the line's end, and leaves that to line.parse_checkpoints.
//
// One loop finds the blanks that end numbers, 64 bytes at a time, and copies out the 8 bytes ahead
// of each. Another turns those fields into numbers, 16 at a time.
import masks
import ./row { load_row, row_of, row_of_words, row_size, words_of_row }

const field_size = 8

// A run ends once it has this many numbers, which keeps its fields in the fastest cache.
const enough_numbers = 1024

pub const lanes = 16

// A window has at most 32 numbers, and whole rows are read and written past the last.
pub const capacity = enough_numbers + 2 * row_size

pub type Numbers = [u32; capacity]

pub type Scanner {
  fields: [u8; capacity * field_size] = [0; capacity * field_size],
  pub readonly numbers: Numbers = [0; capacity],
}

pub fn Scanner.new() -> Box<Scanner> { Box.of(Scanner {}) }

// The first `count` numbers are all of the checkpoints that come before text[end].
pub data Run { count: Size, end: Size }

// Reads the checkpoints after text[start], which is a blank or ends the line. The run may be empty.
pub fn Scanner.read_run(edit self, text: [u8], start: Size) -> Run {
  if start < field_size or start >= text.size or text[start] == '\n' {
    return Run { count: 0, end: start }
  }

  run = @copy_fields(text, start)
  if run.count > 0 and @convert_fields(run.count) { run } else { Run { count: 0, end: start } }
}

// A branch on how many numbers a window has can't be predicted, so at least this many are copied.
const usual_count = 12

simd fn Scanner.copy_fields(edit self, text: [u8], start: Size) -> Run {
  require field_size <= start < text.size

  var at = start, count: Size = 0, follows_digit: u64 = 0
  while at + row_size <= text.size and count < enough_numbers {
    window = load_row(text, at)
    digits = masks.bitmask_x64(k => window[k] -% '0' < 10)
    blanks = masks.bitmask_x64(k => (window[k] == ' ') | (window[k] == '\t'))
    if (digits | blanks) != ~u64(0) { break }

    var ends = ~digits & ((digits <<% 1) | follows_digit)
    found = ends.count_ones()
    source = text[at - field_size..at + row_size]
    edit target = @fields[count * field_size..(count + row_size / 2) * field_size]
    copy_some(source, edit ends, edit target, 0, usual_count)
    if found > usual_count {
      copy_some(source, edit ends, edit target, usual_count, 17)
      if found > 17 { copy_some(source, edit ends, edit target, 17, row_size / 2) }
    }

    count += found
    follows_digit = digits >> 63
    at += row_size
  }

  while at > start and text[at - 1].is_digit() { at -= 1 }
  Run { count, end: max(at - 1, start) }
}

// Once `ends` has no more bits, it copies bytes that won't be used.
inline fn copy_some(source: [u8], edit ends: u64, edit target: [u8], first: Size, limit: Size) {
  for i in first..limit {
    target.store_le64(i * field_size, source.load_le64(ends.trailing_zeros()))
    ends &= ends -% 1
  }
}

// Returns false if a field is all digits, since its number may be longer.
simd fn Scanner.convert_fields(edit self, count: Size) -> Bool {
  require 0 < count <= capacity - lanes

  @fields[count * field_size..(count + lanes) * field_size].fill(' ')
  var all_kept = [u64(0); 8]
  for at in 0..count by lanes {
    low = four_digit_parts(@fields, at * field_size, edit all_kept)
    high = four_digit_parts(@fields, at * field_size + row_size, edit all_kept)
    var parts = [i16(0); 2 * lanes], sums = [i32(0); lanes]
    for k in 0..lanes { parts[k] = i16.wrap(low[k]) }
    for k in 0..lanes { parts[lanes + k] = i16.wrap(high[k]) }
    for k in 0..lanes { sums[k] = i32(parts[2 * k]) + i32(parts[2 * k + 1]) * 10_000 }
    for k in 0..lanes { @numbers[at + k] = u32.wrap(sums[k]) }
  }

  all_kept.all(kept => kept >> 63 == 0)
}

// For each of 8 fields, returns the value of its last four digits and then of those before them.
inline fn four_digit_parts(fields: [u8], at: Size, edit all_kept: [u64; 8]) -> [i32; lanes] {
  // Once a field is reversed, its number's digits are below its lowest blank. Every digit has the
  // bit 0x10 and no blank does, so subtracting 1 from those bits sets the low half of just those
  // digits' bytes.
  row = load_row(fields, at)
  reversed = row_of(k => row[k ^ 7])
  words = words_of_row(reversed)
  var kept = [u64(0); 8]
  for k in 0..8 { kept[k] = (~words[k] & 0x1010_1010_1010_1010) -% 1 }
  for k in 0..8 { all_kept[k] |= kept[k] }
  mask = row_of_words(kept)
  digits = row_of(k => reversed[k].saturating_sub('0') & mask[k] & 0x0f)

  var pairs = [i16(0); 2 * lanes], parts = [i32(0); lanes]
  for k in 0..2 * lanes { pairs[k] = i16(digits[2 * k]) + i16(digits[2 * k + 1]) * 10 }
  for k in 0..lanes { parts[k] = i32(pairs[2 * k]) + i32(pairs[2 * k + 1]) * 100 }
  parts
}
