// A set of checkpoints that many tests are compared with. It has a bit for every checkpoint.
part proofs/bitmap

import ./bits { count_in, count_positions, has_position, is_blank, position_limit }
import ./packed { Packed }
import ./row {
  Row, count_bits, is_part, load_row, ones_in, row_bits, row_of, row_size, store_row, total_of,
  without, words_of_row,
}

pub type Bitmap { bytes: List<u8> }

// Some of the bits in the 8 bytes from `start`. A few checkpoints are quickest to work on as these.
pub data Patch { start: Size, bits: u64 }

pub fn Patch.first_position(self) -> Size { 8 * @start + @bits.trailing_zeros() }

// Its size in bytes has to be enough for every span that it's used with.
pub fn Bitmap.new(size: Size) -> Bitmap {
  claim every position: Int { not result.has(position) }

  Bitmap { bytes: List.filled(size, u8(0)) }
}

pub spec fn Bitmap.has(self, position: Int) -> Bool { has_position(@bytes, position) }

pub simd fn Bitmap.add(edit self, set: Packed) {
  // It gains the set's checkpoints, and no others.
  claim every position: Int {
    @has(position) == ((old self).has(position) or set.has(position))
  }

  set.each_row((from, _to, start, row) => {
    invariant from >= 0 and every position: Int {
      @has(position) == ((old self).has(position) or position < 8 * from and set.has(position))
    }

    proof part_has_positions(set.bitmap, from, _to, start, row)
    add_row(edit @bytes, start, row)
  })
}

inline fn add_row(edit bytes: [u8], start: Size, row: Row) {
  claim every position: Int {
    has_position(bytes, position)
      == (has_position(old bytes, position) or has_position(row, position - 8 * start))
  }

  had = load_row(bytes, start)
  store_row(edit bytes, start, row_of(k => had[k] | row[k]))
}

// Returns the bits of a row that the bitmap doesn't have from `start` on.
inline fn missing_in_row(bytes: [u8], start: Size, row: Row) -> Row {
  claim start + row_size <= bytes.size
  claim every position in 8 * start..8 * start + row_bits {
    has_position(result, position - 8 * start)
      == (has_position(row, position - 8 * start) and not has_position(bytes, position))
  }

  without(row, load_row(bytes, start))
}

// Adds the checkpoints of `set` that are also in `other`.
pub simd fn Bitmap.add_if_in(edit self, other: Bitmap, set: Packed) {
  claim every position: Int {
    @has(position) == ((old self).has(position) or set.has(position) and other.has(position))
  }

  set.each_row((from, _to, start, row) => {
    invariant from >= 0 and every position: Int {
      @has(position)
        == ((old self).has(position)
          or position < 8 * from and set.has(position) and other.has(position))
    }

    proof part_has_positions(set.bitmap, from, _to, start, row)
    add_row(edit @bytes, start, shared_in_row(other.bytes, start, row))
  })
}

// Returns the bits of a row that the bitmap has too, from `start` on.
inline fn shared_in_row(bytes: [u8], start: Size, row: Row) -> Row {
  claim every position in 8 * start..8 * start + row_bits {
    has_position(result, position - 8 * start)
      == (has_position(row, position - 8 * start) and has_position(bytes, position))
  }

  had = load_row(bytes, start)
  row_of(k => row[k] & had[k])
}

pub simd fn Bitmap.count(self) -> Size {
  claim result == count_positions(position => @has(position))

  proof bytes_count_positions(@bytes, @bytes.size)
  proof rest_is_uncounted(8 * @bytes.size, position => has_position(@bytes, position))
  proof bits.count_is_same(
    0,
    position_limit,
    position => @has(position),
    position => has_position(@bytes, position),
  )
  @bytes.sum(byte => byte.count_ones())
}

// Counts the checkpoints of `set` that aren't in the bitmap.
pub simd fn Bitmap.count_missing(self, set: Packed) -> Size {
  claim result == count_positions(position => set.has(position) and not @has(position))

  proof missing_is_defined(self, set)
  if set.is_loose() {
    var missing: Size = 0
    set.each_byte((from, _to, position, byte) => {
      invariant 0 <= from <= @bytes.size and missing == missing_below(@bytes, set.bitmap, from)

      missing += (byte & ~@bytes[position]).count_ones()
      proof byte_is_counted(@bytes, set.bitmap, from, position)
    })

    return missing
  }

  var counts = [u64(0); 8]
  set.each_row((from, _to, start, row) => {
    invariant 0 <= from <= @bytes.size
      and total_of(counts) == missing_below(@bytes, set.bitmap, from)

    missing = missing_in_row(@bytes, start, row)
    proof row_is_counted(@bytes, set.bitmap, from, _to, start, row, missing)
    count_bits(missing, edit counts)
  })

  var count: u64 = 0
  for k in 0..8 { count +%= counts[k] }
  Int(count)
}

// Returns them, in rising order. No patch is empty.
pub simd fn Bitmap.missing(self, set: Packed) -> List<Patch> {
  var missing = List<Patch>()
  set.each_row((_, _, start, row) => {
    words = words_of_row(without(row, load_row(@bytes, start)))
    var found: u8 = 0
    for k in 0..8 {
      found |= if words[k] != 0 { u8(1) << k } else { 0 }
    }

    while found != 0 {
      k = found.trailing_zeros()
      missing.push(Patch { start: start + 8 * k, bits: words[k] })
      found &= found - 1
    }
  })

  missing
}

pub fn Bitmap.add_patches(edit self, patches: [Patch]) {
  for patch in patches {
    @bytes.store_le64(patch.start, @bytes.load_le64(patch.start) | patch.bits)
  }
}

pub simd fn Bitmap.count_missing_in_patches(self, patches: [Patch]) -> Size {
  var count: Size = 0
  for patch in patches {
    count += (patch.bits & ~@bytes.load_le64(patch.start)).count_ones()
  }

  count
}
