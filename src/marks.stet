// Collects one test's checkpoints in a bitmap, which sorts them and drops any repeats. It remembers
// which rows it has touched, so that only those have to be packed and cleared.
//
// It leaves out the checkpoints that a required test is known to reach. Those are never new, and
// never a reason for a pick to stay, so it makes no difference which of them are left out.
import cpu/simd512
import ./bundles { word_bits }
import ./packed { Packer }
import ./row { load_row, nonzero_bytes, row_bits, row_of, row_size, store_row, without }

const row_words = row_bits / word_bits

pub type Marks {
  bytes: List<u8>,
  pub readonly known: List<u8>,  // What required tests reach. It's as long as `bytes`.
  touched: List<u8>,             // It has a byte for each row of `bytes`, and is whole rows itself.
}

// `known` is empty, or comes from other Marks.
pub fn Marks.new(take known: List<u8>) -> Marks {
  var marks = Marks {
    bytes: List.filled(known.size, u8(0)),
    touched: List.filled(known.size / row_size, u8(0)),
    known,
  }

  marks.make_room(0)
  marks
}

pub simd fn Marks.add(edit self, checkpoints: [u32]) {
  @make_room(highest(checkpoints) / word_bits)
  edit bytes = @bytes[..]
  edit touched = @touched[..]
  for checkpoint in checkpoints {
    mark(edit bytes, edit touched, checkpoint / word_bits, u32(1) << Int(checkpoint % word_bits))
  }
}

pub simd fn Marks.add_bundles(edit self, words: [u32], bits: [u32]) {
  require words.size == bits.size

  simd512.enable()
  @make_room(highest(words))
  edit bytes = @bytes[..]
  edit touched = @touched[..]
  mark_all(edit bytes, edit touched, words, bits)
}

inline fn mark_all(edit bytes: [u8], edit touched: [u8], words: [u32], bits: [u32]) {
  require words.size == bits.size, bytes.size == touched.size * row_size

  var at: Size = 0
  while at + 4 <= words.size {
    for k in 0..4 { mark(edit bytes, edit touched, words[at + k], bits[at + k]) }
    at += 4
  }

  for i in at..words.size { mark(edit bytes, edit touched, words[i], bits[i]) }
}

inline fn mark(edit bytes: [u8], edit touched: [u8], word: u32, bits: u32) {
  touched[word / row_words] = 1
  bytes.store_le32(4 * Int(word), bytes.load_le32(4 * Int(word)) | bits)
}

inline fn highest(numbers: [u32]) -> u32 {
  var found: u32 = 0
  for number in numbers { found = max(found, number) }
  found
}

// There's always a word to spare, so that the last one stays 0.
inline fn Marks.make_room(edit self, word: Int) {
  if word + 1 >= @touched.size * row_words { @grow(word + 1) }
}

fn Marks.grow(edit self, word: Int) {
  row_count = (word / row_words + 1).round_up(row_size)
  @touched.grow_to(row_count, 0)
  @bytes.grow_to(row_count * row_size, 0)
  @known.grow_to(row_count * row_size, 0)
}

pub fn Marks.clear(edit self) {
  var unwanted = Packer.new()
  @move_to(edit unwanted, false)
}

// Adds the marks to the set that `packer` is making, and clears them.
pub simd fn Marks.move_to(edit self, edit packer: Packer, is_required: Bool) {
  simd512.enable()
  for first_row in 0..@touched.size by row_size {
    var rows = nonzero_bytes(load_row(@touched, first_row))
    store_row(edit @touched, first_row, [0; row_size])
    while rows != 0 {
      start = (first_row + rows.trailing_zeros()) * row_size
      rows &= rows - 1
      (marked, known) = (load_row(@bytes, start), load_row(@known, start))
      packer.add_row(start, without(marked, known))
      store_row(edit @bytes, start, [0; row_size])
      if is_required {
        store_row(edit @known, start, row_of(k => marked[k] | known[k]))
      }
    }
  }
}
