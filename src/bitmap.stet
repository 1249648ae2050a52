// A set of checkpoints that many tests are compared with. It has a bit for every checkpoint.
import cpu/simd512
import ./packed { Packed, Packer }
import ./row { count_bits, load_row, nonzero_bytes, row_of, store_row, without }

pub type Bitmap { bytes: List<u8> }

// Its size in bytes has to be enough for every span that it's used with.
pub fn Bitmap.new(size: Size) -> Bitmap { Bitmap { bytes: List.filled(size, u8(0)) } }

pub simd fn Bitmap.add(edit self, set: Packed) {
  simd512.enable()
  set.each_row((start, row) => {
    had = load_row(@bytes, start)
    store_row(edit @bytes, start, row_of(k => had[k] | row[k]))
  })
}

// Adds the checkpoints of `set` that are also in `other`.
pub simd fn Bitmap.add_if_in(edit self, other: Bitmap, set: Packed) {
  simd512.enable()
  set.each_row((start, row) => {
    (had, allowed) = (load_row(@bytes, start), load_row(other.bytes, start))
    store_row(edit @bytes, start, row_of(k => had[k] | (row[k] & allowed[k])))
  })
}

pub simd fn Bitmap.count(self) -> Size { @bytes.sum(bits => bits.count_ones()) }

// Counts the checkpoints of `set` that aren't in the bitmap.
pub simd fn Bitmap.count_missing(self, set: Packed) -> Size {
  simd512.enable()
  var counts = [u64(0); 8]
  set.each_row((start, row) => count_bits(without(row, load_row(@bytes, start)), edit counts))

  var count: u64 = 0
  for k in 0..8 { count +%= counts[k] }
  Int(count)
}

// Returns the position of the lowest of them.
pub simd fn Bitmap.first_missing(self, set: Packed) -> Size? {
  simd512.enable()
  var first: Size? = none
  set.each_row((start, row) => {
    missing = without(row, load_row(@bytes, start))
    found = nonzero_bytes(missing)
    if first is none and found != 0 {
      first =
        8 * (start + found.trailing_zeros()) + missing[found.trailing_zeros()].trailing_zeros()
    }
  })

  first
}

// Adds them to the set that `packer` is making.
pub simd fn Bitmap.pack_missing(self, set: Packed, edit packer: Packer) {
  simd512.enable()
  set.each_row((start, row) => packer.add_row(start, without(row, load_row(@bytes, start))))
}
