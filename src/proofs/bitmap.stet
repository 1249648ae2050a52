// Why a row's bits, and the processor's counts of them, stand for the right positions.
part of bitmap

proof fn part_has_positions(bitmap: [u8], from: Int, to: Int, start: Int, row: Row) {
  require is_part(bitmap, from, to, start, row)
  claim every position: Int {
    has_position(row, position - 8 * start)
      == (8 * from <= position < 8 * to and has_position(bitmap, position))
  } by {
    if 8 * start <= position < 8 * start + row_bits {
      prove (position - 8 * start) / 8 == position / 8 - start
        and (position - 8 * start) % 8 == position % 8
      prove row[position / 8 - start]
        == if position / 8 < to { bits.byte_at(bitmap, position / 8) } else { 0 }
    }
  }
}

// Counting

proof fn rest_is_uncounted(end: Int, f: fn(Int) -> Bool) {
  require 0 <= end <= position_limit, every position in end..position_limit { not f(position) }
  claim count_positions(f) == count_in(0, end, f)

  bits.count_splits(0, end, position_limit, f)
  bits.count_is_zero(end, position_limit, f)
}

proof fn bytes_count_positions(bytes: [u8], count: Int) {
  require 0 <= count <= bytes.size
  decreases count
  claim bytes[..count].sum(byte => byte.count_ones())
    == count_in(0, 8 * count, position => has_position(bytes, position))

  if count == 0 { return }
  bytes_count_positions(bytes, count - 1)
  bits.counts_ones(0, bytes[count - 1])
  bits.word_counts_positions(
    bytes[count - 1],
    8 * (count - 1),
    8,
    position => has_position(bytes, position),
  )
  bits.count_splits(0, 8 * (count - 1), 8 * count, position => has_position(bytes, position))
}

spec fn is_missing(bytes: [u8], set: [u8], position: Int) -> Bool {
  has_position(set, position) and not has_position(bytes, position)
}

// How many of the set's checkpoints in its first `count` bytes aren't in the bitmap.
spec fn missing_below(bytes: [u8], set: [u8], count: Int) -> Int {
  opaque

  claim 0 <= result <= max(8 * count, 0)

  count_in(0, 8 * count, position => is_missing(bytes, set, position))
}

proof fn missing_is_defined(bitmap: Bitmap, set: Packed) {
  claim every done in 0..bitmap.bytes.size + 1 {
    if is_blank(set.bitmap, done, set.bitmap.size) {
      missing_below(bitmap.bytes, set.bitmap, done)
        == count_positions(position => set.has(position) and not bitmap.has(position))
    }
  } by {
    rest_is_uncounted(8 * done, position => is_missing(bitmap.bytes, set.bitmap, position))
    bits.count_is_same(
      0,
      position_limit,
      position => is_missing(bitmap.bytes, set.bitmap, position),
      position => set.has(position) and not bitmap.has(position),
    )
  }
}

proof fn blank_is_uncounted(bytes: [u8], set: [u8], from: Int, to: Int) {
  require 0 <= from <= to, is_blank(set, from, to)
  claim missing_below(bytes, set, to) == missing_below(bytes, set, from)

  bits.count_splits(0, 8 * from, 8 * to, position => is_missing(bytes, set, position))
  bits.count_is_zero(8 * from, 8 * to, position => is_missing(bytes, set, position))
}

proof fn byte_is_counted(bytes: [u8], set: [u8], from: Int, at: Int) {
  require 0 <= from <= at < bytes.size, is_blank(set, from, at)
  claim missing_below(bytes, set, at + 1)
    == missing_below(bytes, set, from) + (bits.byte_at(set, at) & ~bytes[at]).count_ones()

  missing = bits.byte_at(set, at) & ~bytes[at]
  blank_is_uncounted(bytes, set, from, at)
  bits.counts_ones(0, missing)
  bits.word_counts_positions(missing, 8 * at, 8, position => is_missing(bytes, set, position))
  bits.count_splits(0, 8 * at, 8 * at + 8, position => is_missing(bytes, set, position))
}

proof fn row_counts_positions(row: Row, start: Int, count: Int, f: fn(Int) -> Bool) {
  require 0 <= count <= 8
  require every position in start..start + row_bits {
    f(position) == has_position(row, position - start)
  }

  decreases count
  claim count_in(start, start + 64 * count, f)
    == range_list(0, count).sum(k => row.load_le64(8 * k).count_ones())

  if count == 0 { return }
  row_counts_positions(row, start, count - 1, f)
  word = row.load_le64(8 * (count - 1))
  bits.loaded_word_has_positions(row, 8 * (count - 1))
  bits.counts_ones(word, 0)
  bits.word_counts_positions(word, start + 64 * (count - 1), 64, f)
  bits.count_splits(start, start + 64 * (count - 1), start + 64 * count, f)
}

proof fn row_is_counted(
  bytes: [u8],
  set: [u8],
  from: Int,
  to: Int,
  start: Int,
  row: Row,
  missing: Row,
) {
  require is_part(set, from, to, start, row),
    to == start + row_size <= bytes.size <= Size.max_items()
  require every position in 8 * start..8 * start + row_bits {
    has_position(missing, position - 8 * start)
      == (has_position(row, position - 8 * start) and not has_position(bytes, position))
  }

  claim missing_below(bytes, set, to) == missing_below(bytes, set, from) + ones_in(missing)

  part_has_positions(set, from, to, start, row)
  blank_is_uncounted(bytes, set, from, start)
  row_counts_positions(missing, 8 * start, 8, position => is_missing(bytes, set, position))
  bits.count_splits(0, 8 * start, 8 * to, position => is_missing(bytes, set, position))
}
