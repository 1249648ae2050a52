// Collects one test's checkpoints in a bitmap, which sorts them and drops any repeats. It remembers
// which rows it has touched, so that only those have to be packed and cleared.
import cpu/simd512
import ./packed { Packer }
import ./row { load_row, nonzero_bytes, row_bits, row_size, store_row }

pub type Marks {
  bytes: List<u8> = [],
  touched: List<u8> = [],  // It has a byte for each row of `bytes`, and is whole rows itself.
}

pub fn Marks.new() -> Marks { Marks {} }

pub simd fn Marks.add(edit self, checkpoints: [u32]) {
  simd512.enable()
  var highest: u32 = 0
  for checkpoint in checkpoints { highest = max(highest, checkpoint) }
  if highest / row_bits >= @touched.size { @grow(highest) }

  edit bytes = @bytes[..]
  edit touched = @touched[..]
  for checkpoint in checkpoints {
    bytes[checkpoint / 8] |= u8(1) << Int(checkpoint % 8)
    touched[checkpoint / row_bits] = 1
  }
}

fn Marks.grow(edit self, highest: Int) {
  row_count = (highest / row_bits + 1).round_up(row_size)
  @touched.grow_to(row_count, 0)
  @bytes.grow_to(row_count * row_size, 0)
}

pub fn Marks.clear(edit self) {
  var unwanted = Packer.new()
  @move_to(edit unwanted)
}

// Adds the marks to the set that `packer` is making, and clears them.
pub simd fn Marks.move_to(edit self, edit packer: Packer) {
  simd512.enable()
  for first_row in 0..@touched.size by row_size {
    var rows = nonzero_bytes(load_row(@touched, first_row))
    store_row(edit @touched, first_row, [0; row_size])
    while rows != 0 {
      start = (first_row + rows.trailing_zeros()) * row_size
      rows &= rows - 1
      packer.add_row(start, load_row(@bytes, start))
      store_row(edit @bytes, start, [0; row_size])
    }
  }
}
