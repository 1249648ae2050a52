// Reads a run of checkpoints in their usual form, which is numbers of up to 7 digits. It stops
// short of anything else, even the line's end, and leaves that to line.parse_checkpoints.
//
// One loop finds the blanks that end numbers, 64 bytes at a time, and copies out the 8 bytes ahead
// of each. Another turns those fields into numbers, 16 at a time.
part proofs/scan

import masks
import ./bits { byte_at, is_among, without_first }
import ./digits {
  ends_number, has_number_in, has_only_numbers, is_blank_at, is_digit_at, number_before,
  numbers_fit,
}
import ./row { Row, load_row, row_of, row_of_words, row_size, words_of_row }

const field_size = 8

// A run ends once it has this many numbers, which keeps its fields in the fastest cache.
const enough_numbers = 1024

pub const lanes = 16

// A window has at most 32 numbers, and whole rows are read and written past the last.
pub const capacity = enough_numbers + 2 * row_size

pub type Numbers = [u32; capacity]
type Fields = [u8; capacity * field_size]

pub type Scanner {
  fields: Fields = [0; capacity * field_size],
  pub readonly numbers: Numbers = [0; capacity],
}

pub fn Scanner.new() -> Box<Scanner> { Box.of(Scanner {}) }

// The first `count` numbers are all of the checkpoints that come before text[end].
pub data Run { count: Size, end: Size }

// Reads the checkpoints after text[start], which is a blank or ends the line. The run may be empty.
pub fn Scanner.read_run(edit self, text: [u8], start: Size) -> Run {
  proved require start >= text.size or text[start] == '\n' or is_blank_at(text, start)
  claim if result.count > 0 {
    start < result.end < text.size
      and is_blank_at(text, result.end)
      and has_only_numbers(text, start, result.end)
      and numbers_fit(text, start, result.end)
      and every number: Int {
        is_among(@numbers, 0, result.count, number)
          == has_number_in(text, start, result.end, number)
      }
  }

  // They're short enough to be near.
  claim every i in 0..result.count { i < capacity and @numbers[i] < 10_000_000 }

  if start < field_size or start >= text.size or text[start] == '\n' {
    return Run { count: 0, end: start }
  }

  run = copy_fields(edit @fields, text, start)
  spec fields = @fields
  if run.count == 0 or not convert_fields(edit @fields, edit @numbers, run.count) {
    return Run { count: 0, end: start }
  }

  proof fields_are_numbers(text, start, run.end, fields, @numbers)
  proof numbers_are_listed(text, start, run.end, @numbers)
  run
}

// A branch on just how many numbers a window has can't be predicted, so they're copied in up to
// three fixed steps, whose sizes only affect the speed. The first is enough for numbers of five
// digits or more. The second is enough for 16 of three digits, or 17 with a shorter one among them.
const usual_count = 12
const crowded_count = 17

simd fn copy_fields(edit fields: Fields, text: [u8], start: Size) -> Run {
  require field_size <= start < text.size
  proved require is_blank_at(text, start)
  claim start <= result.end < text.size and is_blank_at(text, result.end)
  claim has_only_numbers(text, start, result.end)
  claim result.count == count_ends(text, start, result.end + 1)
  claim has_fields(fields, text, start, result.end + 1)

  var at = start, count: Size = 0, follows_digit: u64 = 0
  while at + row_size <= text.size and count < enough_numbers {
    invariant start <= at <= text.size and has_only_numbers(text, start, at)
    invariant count == count_ends(text, start, at) and has_fields(fields, text, start, at)

    window = load_row(text, at)
    digits = masks.bitmask_x64(k => window[k] -% '0' < 10)
    blanks = masks.bitmask_x64(k => (window[k] == ' ') | (window[k] == '\t'))
    if (digits | blanks) != ~u64(0) { break }

    ends = ~digits & ((digits <<% 1) | follows_digit)
    proof window_has_ends(text, start, at, digits, blanks, follows_digit)
    spec before = fields
    copy_window(
      text[at - field_size..at + row_size],
      ends,
      edit fields[count * field_size..(count + row_size / 2) * field_size],
    )
    proof window_is_copied(before, fields, text, start, at, ends)

    count += ends.count_ones()
    follows_digit = digits >> 63
    at += row_size
  }

  while at > start and text[at - 1].is_digit() { at -= 1 }

  Run { count, end: max(at - 1, start) }
}

inline fn copy_window(source: [u8], ends: u64, edit target: [u8]) {
  claim has_copied(source, ends, target, min(ends.count_ones(), row_size / 2))

  var left = ends
  found = ends.count_ones()
  copy_some(source, edit left, edit target, 0, usual_count, proof_only(ends))
  if found > usual_count {
    copy_some(source, edit left, edit target, usual_count, crowded_count, proof_only(ends))
    if found > crowded_count {
      copy_some(source, edit left, edit target, crowded_count, row_size / 2, proof_only(ends))
    }
  }
}

// Once `left` has no more bits, it copies bytes that won't be used.
inline fn copy_some(
  source: [u8],
  edit left: u64,
  edit target: [u8],
  first: Size,
  stop: Size,
  ends: ProofOnly<u64>,
) {
  proved require first <= stop
    and left == without_first(ends, first)
    and has_copied(source, ends, target, first)
  claim left == without_first(ends, stop) and has_copied(source, ends, target, stop)

  for i in first..stop {
    spec before = target
    copy_field(source, left.trailing_zeros(), edit target, i * field_size)
    prove every j in 0..i {
      field_at(target, j * field_size) == field_at(before, j * field_size)
    }

    left &= left -% 1
  }
}

inline fn copy_field(source: [u8], from: Size, edit target: [u8], to: Size) {
  claim to + field_size <= target.size and target[..to] == (old target)[..to]
  claim field_at(target, to) == field_at(source, from)

  target.store_le64(to, source.load_le64(from))
}

// Returns false if a field is all digits, since its number may be longer.
simd fn convert_fields(edit fields: Fields, edit numbers: Numbers, count: Size) -> Bool {
  require 0 < count <= capacity - lanes
  claim if result {
    every i in 0..count {
      is_converted(field_at(old fields, i * field_size), numbers[i])
    }
  }

  fields[count * field_size..(count + lanes) * field_size].fill(' ')
  prove every i in 0..count {
    field_at(fields, i * field_size) == field_at(old fields, i * field_size)
  }

  var all_kept = [u64(0); 8]
  for group in 0..count.ceil_div(lanes) {
    at = group * lanes
    converted = convert_lanes(fields, at, edit all_kept)
    for k in 0..lanes { numbers[at + k] = converted[k] }
  }

  all_kept.all(kept => kept >> 63 == 0)
}

inline fn convert_lanes(fields: Fields, at: Size, edit all_kept: [u64; 8]) -> [u32; lanes] {
  claim if are_short(all_kept) {
    are_short(old all_kept) and every i in at..at + lanes {
      is_converted(field_at(fields, i * field_size), result[i - at])
    }
  }

  low = four_digit_parts(fields, at * field_size, edit all_kept)
  high = four_digit_parts(fields, at * field_size + row_size, edit all_kept)
  var parts = [i16(0); 2 * lanes], sums = [i32(0); lanes], numbers = [u32(0); lanes]
  for k in 0..lanes { parts[k] = i16.wrap(low[k]) }
  for k in 0..lanes { parts[lanes + k] = i16.wrap(high[k]) }
  for k in 0..lanes { sums[k] = i32(parts[2 * k]) + i32(parts[2 * k + 1]) * 10_000 }
  for k in 0..lanes { numbers[k] = u32.wrap(sums[k]) }

  numbers
}

// For each of 8 fields, returns the value of its last four digits and then of those before them.
inline fn four_digit_parts(fields: [u8], at: Size, edit all_kept: [u64; 8]) -> [i32; lanes] {
  claim every k in 0..8 {
    result[2 * k] == four_digits(field_at(fields, at + k * field_size), 0)
  }

  claim every k in 0..8 {
    result[2 * k + 1] == four_digits(field_at(fields, at + k * field_size), 4)
  }

  claim if are_short(all_kept) {
    are_short(old all_kept) and every k in 0..8 { is_short(field_at(fields, at + k * field_size)) }
  }

  // Once a field is reversed, its number's digits are below its lowest blank. Every digit has the
  // bit 0x10 and no blank does, so subtracting 1 from those bits sets the low half of just those
  // digits' bytes.
  reversed = reversed_fields(fields, at)
  words = words_of_row(reversed)
  var kept = [u64(0); 8]
  for k in 0..8 { kept[k] = (~words[k] & 0x1010_1010_1010_1010) -% 1 }
  for k in 0..8 { all_kept[k] |= kept[k] }
  mask = row_of_words(kept)
  digits = row_of(k => reversed[k].saturating_sub('0') & mask[k] & 0x0f)
  prove every k in 0..row_size { digits[k] == digit_in(words[k / 8], k % 8) } by {
    loaded_word_has_bytes(reversed, k / 8 * 8)
    prove reversed[k] == byte_of(words[k / 8], k % 8)
      and mask[k] == byte_of(kept_of(words[k / 8]), k % 8)
  }

  parts = join_in_fours(digits)
  prove every k in 0..8 {
    parts[2 * k] == four_digits(words[k], 0) and parts[2 * k + 1] == four_digits(words[k], 4)
  }

  parts
}

inline fn reversed_fields(fields: [u8], at: Size) -> Row {
  claim every k in 0..8 {
    result.load_le64(8 * k) == field_at(fields, at + k * field_size)
  }

  row = load_row(fields, at)
  row_of(k => row[k ^ 7])
}

inline fn join_in_fours(digits: Row) -> [i32; lanes] {
  claim every k in 0..lanes {
    result[k]
      == digits[4 * k]
        + 10 * Int(digits[4 * k + 1])
        + 100 * Int(digits[4 * k + 2])
        + 1000 * Int(digits[4 * k + 3])
  }

  var pairs = [i16(0); 2 * lanes], parts = [i32(0); lanes]
  for k in 0..2 * lanes { pairs[k] = i16(digits[2 * k]) + i16(digits[2 * k + 1]) * 10 }
  for k in 0..lanes { parts[k] = i32(pairs[2 * k]) + i32(pairs[2 * k + 1]) * 100 }
  parts
}
