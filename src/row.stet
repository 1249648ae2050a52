// A row is 64 bytes that are worked on at once, as one vector if the processor has AVX-512.
import ./bits { byte_at, has_position, is_all_zero }

pub const row_size = 64
pub const row_bits = 8 * row_size

pub type Row = [u8; row_size]

// Says that a row, placed at `start`, is exactly the part of a bitmap in the bytes from..to.
pub spec fn is_part(bitmap: [u8], from: Int, to: Int, start: Int, row: Row) -> Bool {
  0 <= from <= start < to <= start + row_size
    and is_all_zero(bitmap, from, start)
    and every k in 0..row_size {
      row[k] == if start + k < to { byte_at(bitmap, start + k) } else { 0 }
    }
}

pub inline fn row_of(byte: fn(Int) -> u8) -> Row {
  var row = [u8(0); row_size]
  for k in 0..row_size { row[k] = byte(k) }
  row
}

pub inline fn load_row(bytes: [u8], at: Size) -> Row {
  claim at + row_size <= bytes.size and every k in 0..row_size { result[k] == bytes[at + k] }

  part = bytes[at..at + row_size]
  var row = [u8(0); row_size]
  for k in 0..row_size { row[k] = part[k] }
  row
}

pub inline fn store_row(edit bytes: [u8], at: Size, row: Row) {
  claim at + row_size <= bytes.size and bytes.size == old bytes.size
  claim every i, byte in bytes {
    byte == if at <= i < at + row_size { row[i - at] } else { (old bytes)[i] }
  }

  edit part = bytes[at..at + row_size]
  for k in 0..row_size { part[k] = row[k] }
}

// Returns the bits of `row` that aren't in `other`.
pub inline fn without(row: Row, other: Row) -> Row {
  claim every k in 0..row_size { result[k] == row[k] & ~other[k] }

  var rest = [u8(0); row_size]
  for k in 0..row_size { rest[k] = row[k] & ~other[k] }
  rest
}

// Bit k of the result is set if row[k] isn't 0.
pub inline fn nonzero_bytes(row: Row) -> u64 {
  claim every k in 0..row_size { has_bit(result, k) == (row[k] != 0) }

  var found: u64 = 0
  for k in 0..row_size {
    found |= if row[k] != 0 { u64(1) << k } else { 0 }
  }

  found
}

// The rest of the row is 0.
pub inline fn row_of_word(word: u64) -> Row {
  claim every k in 0..row_size {
    result[k] == if k < 8 { u8.wrap(word >> (8 * k)) } else { 0 }
  }

  var words = [u64(0); 8]
  for k in 0..8 {
    words[k] = if k == 0 { word } else { 0 }
  }

  row_of_words(words)
}

pub inline fn row_of_byte(byte: u8) -> Row {
  claim every k in 0..row_size {
    result[k] == if k == 0 { byte } else { 0 }
  }

  row_of_word(byte)
}

pub inline fn row_of_words(words: [u64; 8]) -> Row {
  claim every k in 0..row_size { result[k] == u8.wrap(words[k / 8] >> (8 * (k % 8))) }

  row_of(k => u8.wrap(words[k / 8] >> (8 * (k % 8))))
}

pub inline fn words_of_row(row: Row) -> [u64; 8] {
  claim every k in 0..8 { result[k] == row.load_le64(8 * k) }

  var words = [u64(0); 8]
  for k in 0..8 { words[k] = row.load_le64(8 * k) }
  words
}

// Adds the number of the row's bits to `counts`, in any of its lanes.
pub inline fn count_bits(row: Row, edit counts: [u64; 8]) {
  claim total_of(counts) == total_of(old counts) +% u64(ones_in(row))

  words = words_of_row(row)
  for k in 0..8 { counts[k] +%= u64(words[k].count_ones()) }
}

// ORs `more` into `bytes`, which grows if it's shorter.
pub simd fn add_bits(edit bytes: List<u8>, more: [u8]) {
  claim bytes.size == max(old bytes.size, more.size)
  claim every position: Int {
    has_position(bytes, position)
      == (has_position(old bytes, position) or has_position(more, position))
  }

  bytes.grow_to(more.size, 0)
  edit part = bytes[..more.size]
  for i, bits in more { part[i] |= bits }
}

pub spec fn total_of(counts: [u64; 8]) -> u64 {
  counts[0]
    +% counts[1]
    +% counts[2]
    +% counts[3]
    +% counts[4]
    +% counts[5]
    +% counts[6]
    +% counts[7]
}

pub spec fn ones_in(row: Row) -> Int {
  claim 0 <= result <= row_bits

  range_list(0, 8).sum(k => row.load_le64(8 * k).count_ones())
}
