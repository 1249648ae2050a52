// The words that claims use for sets of bits, and what's true of them. None of this is compiled.

// Says whether a bitmap has a bit. A position is always a bit's, and 0 is the first byte's lowest.
pub spec fn has_position(bytes: [u8], position: Int) -> Bool {
  0 <= position < 8 * bytes.size and has_bit(bytes[position / 8], position % 8)
}

// A bitmap is taken to be 0 outside its bytes.
pub spec fn byte_at(bytes: [u8], at: Int) -> u8 {
  if 0 <= at < bytes.size { bytes[at] } else { 0 }
}

pub spec fn is_all_zero(bytes: [u8], from: Int, to: Int) -> Bool {
  every at in from..to { byte_at(bytes, at) == 0 }
}

// Says whether a number is among numbers[from..to].
pub spec fn is_among(numbers: [u32], from: Int, to: Int, number: Int) -> Bool {
  any i in from..to { 0 <= i < numbers.size and numbers[i] == number }
}

// Every position of every bitmap is below this.
pub const position_limit = 1 << 60

pub spec fn count_in(from: Int, to: Int, is_counted: fn(Int) -> Bool) -> Int {
  decreases to - from
  claim 0 <= result <= max(to - from, 0)

  if to <= from { 0 } else { count_in(from, to - 1, is_counted) + Int(is_counted(to - 1)) }
}

pub spec fn count_positions(is_counted: fn(Int) -> Bool) -> Int {
  count_in(0, position_limit, is_counted)
}

pub proof fn count_splits(from: Int, middle: Int, to: Int, f: fn(Int) -> Bool) {
  require from <= middle <= to
  claim count_in(from, to, f) == count_in(from, middle, f) + count_in(middle, to, f)
}

pub proof fn count_is_zero(from: Int, to: Int, f: fn(Int) -> Bool) {
  claim (count_in(from, to, f) == 0) == every position in from..to { not f(position) }
}

pub proof fn count_is_same(from: Int, to: Int, f: fn(Int) -> Bool, g: fn(Int) -> Bool) {
  require every position in from..to { f(position) == g(position) }
  claim count_in(from, to, f) == count_in(from, to, g)
}

pub proof fn counts_add_up(
  from: Int,
  to: Int,
  f: fn(Int) -> Bool,
  g: fn(Int) -> Bool,
  both: fn(Int) -> Bool,
) {
  require every position in from..to { Int(f(position)) + Int(g(position)) == Int(both(position)) }
  claim count_in(from, to, f) + count_in(from, to, g) == count_in(from, to, both)
}

// The processor's count of a word's bits is the count of the positions that they stand for.
pub proof fn word_counts_positions(word: u64, start: Int, width: Int, f: fn(Int) -> Bool) {
  require 0 <= width <= 64
  require every position in start..start + width { f(position) == has_bit(word, position - start) }
  decreases width
  claim count_in(start, start + width, f) == count_ones(word, width)

  if width > 0 { word_counts_positions(word, start, width - 1, f) }
}

pub proof fn counts_ones(word: u64, byte: u8) {
  claim word.count_ones() == count_ones(word, 64)
  claim byte.count_ones() == count_ones(byte, 8)
}

pub proof fn byte_has_word_bit(word: u64, byte: Int, bit: Int) {
  require 0 <= byte < 8, 0 <= bit < 8
  claim has_bit(u8.wrap(word >> (8 * byte)), bit) == has_bit(word, 8 * byte + bit)
}

pub proof fn loaded_word_has_positions(bytes: [u8], at: Int) {
  require 0 <= at <= bytes.size - 8
  claim every position in 8 * at..8 * at + 64 {
    has_position(bytes, position) == has_bit(bytes.load_le64(at), position - 8 * at)
  } by {
    byte_has_word_bit(bytes.load_le64(at), position / 8 - at, position % 8)
  }
}

// A later bit has a higher rank than any set bit before it.
pub proof fn ranks_rise(mask: u64, low: Int, high: Int) {
  require 0 <= low < high <= 64
  decreases high
  claim count_ones(mask, low) + Int(has_bit(mask, low))
    <= count_ones(mask, high)
    <= count_ones(mask, low) + high - low

  if low + 1 < high { ranks_rise(mask, low, high - 1) }
}

// This is one step of a loop over a word's bits.
pub proof fn lowest_bit_is_cleared(word: u64) {
  require word != 0
  claim word.trailing_zeros() < 64 and has_bit(word, word.trailing_zeros())
  claim every k in 0..word.trailing_zeros() { not has_bit(word, k) }
  claim every k in 0..64 {
    has_bit(word & (word - 1), k) == (has_bit(word, k) and k != word.trailing_zeros())
  }
}

pub proof fn clear_bits_add_nothing(mask: u64, low: Int, high: Int) {
  require 0 <= low <= high <= 64, every k in low..high { not has_bit(mask, k) }
  decreases high
  claim count_ones(mask, high) == count_ones(mask, low)

  if low < high { clear_bits_add_nothing(mask, low, high - 1) }
}

// The word without its lowest `count` set bits.
pub spec fn without_first(word: u64, count: Int) -> u64 {
  decreases count

  if count <= 0 { word } else { without_lowest(without_first(word, count - 1)) }
}

pub spec fn without_lowest(word: u64) -> u64 { word & (word -% 1) }

proof fn lower_bits_go_first(word: u64, n: Int) {
  require 0 <= n <= 64
  decreases n
  claim every k in 0..64 {
    has_bit(without_first(word, count_ones(word, n)), k) == (k >= n and has_bit(word, k))
  }

  if n == 0 { return }
  lower_bits_go_first(word, n - 1)
  left = without_first(word, count_ones(word, n - 1))
  if has_bit(word, n - 1) {
    lowest_bit_is_cleared(left)
    prove without_first(word, count_ones(word, n)) == left & (left - 1)
  }
}

// A loop over a word's bits comes to each one after as many steps as there are bits below it.
pub proof fn bit_comes_in_turn(word: u64, bit: Int) {
  require has_bit(word, bit)
  claim without_first(word, count_ones(word, bit)).trailing_zeros() == bit

  lower_bits_go_first(word, bit)
}
