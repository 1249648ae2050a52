// A set of checkpoints that many tests are compared with. It has a bit for every checkpoint.
import ./packed { Packed }
import ./row { count_bits, load_row, row_of, store_row, without, words_of_row }

pub type Bitmap { bytes: List<u8> }

// Some of the bits in the 8 bytes from `start`. A few checkpoints are quickest to work on as these.
pub data Patch { start: Size, bits: u64 }

pub fn Patch.first_position(self) -> Size { 8 * @start + @bits.trailing_zeros() }

// Its size in bytes has to be enough for every span that it's used with.
pub fn Bitmap.new(size: Size) -> Bitmap {
  claim every position: Int { not result.has(position) }

  Bitmap { bytes: List.filled(size, u8(0)) }
}

pub spec fn Bitmap.has(self, position: Int) -> Bool {
  0 <= position < 8 * @bytes.size and has_bit(@bytes[position / 8], position % 8)
}

pub simd fn Bitmap.add(edit self, set: Packed) {
  // It gains the set's checkpoints, and no others.
  tested claim every position in set.positions() { @has(position) }
  tested claim @count()
    == (old self).count() + Set.of(set.positions()).count(position => not (old self).has(position))

  set.each_row((start, row) => {
    had = load_row(@bytes, start)
    store_row(edit @bytes, start, row_of(k => had[k] | row[k]))
  })
}

// Adds the checkpoints of `set` that are also in `other`.
pub simd fn Bitmap.add_if_in(edit self, other: Bitmap, set: Packed) {
  set.each_row((start, row) => {
    (had, allowed) = (load_row(@bytes, start), load_row(other.bytes, start))
    store_row(edit @bytes, start, row_of(k => had[k] | (row[k] & allowed[k])))
  })
}

pub simd fn Bitmap.count(self) -> Size { @bytes.sum(bits => bits.count_ones()) }

// Counts the checkpoints of `set` that aren't in the bitmap.
pub simd fn Bitmap.count_missing(self, set: Packed) -> Size {
  tested claim result == set.positions().count(position => not @has(position))

  if set.is_loose() {
    var missing: Size = 0
    set.each_byte((position, bits) => { missing += (bits & ~@bytes[position]).count_ones() })
    return missing
  }

  var counts = [u64(0); 8]
  set.each_row((start, row) => count_bits(without(row, load_row(@bytes, start)), edit counts))

  var count: u64 = 0
  for k in 0..8 { count +%= counts[k] }
  Int(count)
}

// Returns them, in rising order. No patch is empty.
pub simd fn Bitmap.missing(self, set: Packed) -> List<Patch> {
  var missing = List<Patch>()
  set.each_row((start, row) => {
    words = words_of_row(without(row, load_row(@bytes, start)))
    var found: u8 = 0
    for k in 0..8 {
      found |= if words[k] != 0 { u8(1) << k } else { 0 }
    }

    while found != 0 {
      k = found.trailing_zeros()
      missing.push(Patch { start: start + 8 * k, bits: words[k] })
      found &= found - 1
    }
  })

  missing
}

pub fn Bitmap.add_patches(edit self, patches: [Patch]) {
  for patch in patches {
    @bytes.store_le64(patch.start, @bytes.load_le64(patch.start) | patch.bits)
  }
}

pub simd fn Bitmap.count_missing_in_patches(self, patches: [Patch]) -> Size {
  var count: Size = 0
  for patch in patches {
    count += (patch.bits & ~@bytes.load_le64(patch.start)).count_ones()
  }

  count
}
