// Reads a run of checkpoints in their usual form: numbers of up to 7 digits, with one blank between
// them, and the same blank each time. It stops short of anything else, even the line's end, and
// leaves that to line.parse_checkpoints.
//
// The text is read in windows of 64 bytes, a fixed stride apart, so that none has to wait to learn
// where it starts. They overlap, and each gives the numbers that start before the next one does.
import hint
import masks
import cpu/simd
import cpu/simd512
import ./row { Row, load_row, row_of, row_size }

const max_digits = 7

// A number whose leading blank is within the stride has its trailing blank within the window.
const stride = row_size - max_digits - 1

// One call reads only so much, which keeps its numbers in the fastest cache.
const max_windows = 128

// A row of results has 16 numbers, and a window has at most two rows of them.
pub const lanes = 16

pub const numbers_size = max_windows * 2 * lanes + lanes
pub type Numbers = [u32; numbers_size]

// The first `count` numbers are all of the checkpoints that come before text[end].
pub data Run { count: Size, end: Size }

// Reads from the blank at text[start], which can't be the first byte. The run may be empty.
pub simd fn read_run(text: [u8], start: Size, edit numbers: Numbers) -> Run {
  require 0 < start < text.size

  blank = if text[start] == '\t' { u8('\t') } else { ' ' }
  last_window = min(text.size - row_size, start + stride * (max_windows - 1))
  var at = start, count: Size = 0, longest = [u8(0); row_size]
  while at <= last_window {
    (window, earlier) = (load_row(text, at), load_row(text, at - 1))
    blanks = masks.bitmask_x64(k => window[k] == blank)
    digits = masks.bitmask_x64(k => window[k] -% '0' < 10)
    pairs = digit_pairs(window, earlier, blank)
    first = fields_between(blanks)
    store_numbers(edit numbers, count, first.values(pairs))
    if (blanks | digits) != ~u64(0) or blanks < 1 << stride or blanks & (blanks <<% 1) != 0 {
      break
    }

    first.note_sizes(edit longest)
    starting = (blanks <<% (row_size - stride)).count_ones()
    if starting > lanes {
      hint.cold_path()
      second = fields_between(simd.deposit_bits(~u64(0) <<% lanes, blanks))
      second.note_sizes(edit longest)
      store_numbers(edit numbers, count + lanes, second.values(pairs))
    }

    count += starting
    at += stride
  }

  if at == start or masks.bitmask_x64(k => longest[k] > max_digits + 1) != 0 {
    return Run { count: 0, end: start }
  }

  Run { count, end: at + text[at..].find_or_end(blank) }
}

const times_ten = row_of(k => u8(if '0' <= k <= '9' { (k - '0') * 10 } else { 0 }))

// Each digit becomes the two-digit number that ends with it, and each blank becomes 0.
inline fn digit_pairs(window: Row, earlier: Row, blank: u8) -> Row {
  tens = simd512.permute_u8x64(times_ten, earlier)
  row_of(k => if window[k] == blank { 0 } else { tens[k] +% (window[k] -% '0') })
}

// The positions of the blanks on each side of up to 16 numbers. Each is there four times.
data Fields { before: Row, after: Row }

const positions = row_of(k => u8(k))
const own_lane = row_of(k => u8(k / 4))
const next_lane = row_of(k => u8(k / 4 + 1))

inline fn fields_between(blanks: u64) -> Fields {
  found = simd512.compress_u8x64(positions, blanks)
  Fields {
    before: simd512.permute_u8x64(found, own_lane),
    after: simd512.permute_u8x64(found, next_lane),
  }
}

inline fn Fields.note_sizes(self, edit longest: Row) {
  for k in 0..row_size {
    longest[k] = max(longest[k], @after[k].saturating_sub(@before[k]))
  }
}

// A number's four pairs of digits end this far ahead of the blank that follows it.
const pair_distances = row_of(k => u8(7 - 2 * (k % 4)))

const pair_weights = weights_of_pairs()

fn weights_of_pairs() -> [i8; row_size] {
  var weights = [i8(1); row_size]
  for k in 0..row_size by 2 { weights[k] = 100 }
  weights
}

inline fn Fields.values(self, pairs: Row) -> [u32; lanes] {
  // In place of a pair that a short number lacks, this takes the 0 at its leading blank.
  places = row_of(k => max(@after[k].saturating_sub(pair_distances[k]), @before[k]))
  fours = simd512.mul_add_pairs_u8x64(simd512.permute_u8x64(pairs, places), pair_weights)
  var sums = [i32(0); lanes], values = [u32(0); lanes]
  for k in 0..lanes { sums[k] = i32(fours[2 * k]) * 10_000 + i32(fours[2 * k + 1]) }
  for k in 0..lanes { values[k] = u32.wrap(sums[k]) }
  values
}

inline fn store_numbers(edit numbers: Numbers, at: Size, values: [u32; lanes]) {
  edit part = numbers[at..at + lanes]
  for k in 0..lanes { part[k] = values[k] }
}
