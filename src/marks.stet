// Collects one test's checkpoints in a bitmap, which sorts them and drops any repeats. It remembers
// which rows it has touched, so that only those have to be packed and cleared.
//
// It leaves out the checkpoints that a required test is known to reach. Those are never new, and
// never a reason for a pick to stay, so it makes no difference which of them are left out.
import ./bundles { word_bits }
import ./packed { Packer, Place }
import ./row { load_row, nonzero_bytes, row_bits, row_of, row_size, store_row, without }
import ./scan { Numbers }

const row_words = row_bits / word_bits

pub type Marks {
  bytes: List<u8> = [],
  pub readonly known: List<u8> = [],  // What required tests reach. It's as long as `bytes`.
  touched: List<u8> = [],  // It has a byte for each row of `bytes`, and is whole rows itself.
  added_count: Size = 0,  // It includes any repeats.
  touched_groups: List<u16> = [],
  touched_rows: List<u16> = [],
}

pub fn Marks.new() -> Marks { Marks {} }

// Adds what other Marks know.
pub fn Marks.learn(edit self, known: [u8]) {
  if known.size > @known.size { @grow(known.size / 4 - 1) }
  row.add_bits(edit @known, known)
}

pub simd fn Marks.add(edit self, checkpoints: [u32]) {
  @make_room(highest(checkpoints) / word_bits)
  @added_count += checkpoints.size
  mark_each(edit @bytes, edit @touched, checkpoints)
}

// Adds the first `count` numbers.
pub simd fn Marks.add_run(edit self, numbers: Numbers, count: Size) {
  @make_room(highest(numbers[..count]) / word_bits)
  @added_count += count
  if bundles.seem_to_rise(numbers, count) {
    mark_bundles(edit @bytes, edit @touched, numbers, count)
  } else {
    mark_each(edit @bytes, edit @touched, numbers[..count])
  }
}

inline fn mark_bundles(edit bytes: [u8], edit touched: [u8], numbers: Numbers, count: Size) {
  require bytes.size == touched.size * row_size

  bundles.each_bundle(numbers, count, (word, bits) => mark(edit bytes, edit touched, word, bits))
}

inline fn mark_each(edit bytes: [u8], edit touched: [u8], checkpoints: [u32]) {
  require bytes.size == touched.size * row_size

  var at: Size = 0
  while at + 4 <= checkpoints.size {
    for k in 0..4 { mark_one(edit bytes, edit touched, checkpoints[at + k]) }
    at += 4
  }

  for checkpoint in checkpoints[at..] { mark_one(edit bytes, edit touched, checkpoint) }
}

inline fn mark_one(edit bytes: [u8], edit touched: [u8], checkpoint: u32) {
  mark(edit bytes, edit touched, checkpoint / word_bits, u32(1) << Int(checkpoint % word_bits))
}

inline fn mark(edit bytes: [u8], edit touched: [u8], word: u32, bits: u32) {
  touched[word / row_words] = 1
  bytes.store_le32(4 * Int(word), bytes.load_le32(4 * Int(word)) | bits)
}

inline fn highest(numbers: [u32]) -> u32 {
  var found: u32 = 0
  for number in numbers { found = max(found, number) }
  found
}

inline fn Marks.make_room(edit self, word: Int) {
  if word >= @touched.size * row_words { @grow(word) }
}

fn Marks.grow(edit self, word: Int) {
  row_count = (word / row_words + 1).round_up(row_size)
  @touched.grow_to(row_count, 0)
  @touched_groups.grow_to(row_count / row_size, 0)
  @touched_rows.grow_to(row_count + row_size, 0)
  @bytes.grow_to(row_count * row_size, 0)
  @known.grow_to(row_count * row_size, 0)
}

pub fn Marks.clear(edit self) {
  var unwanted = Packer.new()
  _ = @move_to(edit unwanted, false)
}

// Packs the marks as a set, and clears them.
pub simd fn Marks.move_to(edit self, edit packer: Packer, is_required: Bool) -> Place {
  count = @take_touched_rows()
  rows = @touched_rows[..count]
  edit bytes = @bytes[..]
  edit known = @known[..]
  packer.add(count, replace(edit @added_count, 0), i => {
    start = Int(rows[i]) * row_size
    (marked, reached) = (load_row(bytes, start), load_row(known, start))
    store_row(edit bytes, start, [0; row_size])
    if is_required {
      store_row(edit known, start, row_of(k => marked[k] | reached[k]))
    }

    (start, without(marked, reached))
  })
}

// Clears `touched`, lists its rows in `touched_rows`, and returns how many there are. Which they
// are can't be predicted, so it lists the groups that have any, and then their rows in fours.
inline fn Marks.take_touched_rows(edit self) -> Size {
  edit touched = @touched[..]
  edit groups = @touched_groups[..]
  edit rows = @touched_rows[..]
  var group_count: Size = 0, count: Size = 0
  for first in 0..touched.size by row_size {
    groups[group_count] = u16(first)
    group_count += Int(nonzero_bytes(load_row(touched, first)) != 0)
  }

  for first in groups[..group_count] {
    var found = nonzero_bytes(load_row(touched, first))
    store_row(edit touched, first, [0; row_size])
    while found != 0 {
      edit four = rows[count..count + 4]
      count += min(found.count_ones(), 4)
      for k in 0..4 {
        four[k] = first +% u16(found.trailing_zeros())
        found &= found -% 1
      }
    }
  }

  count
}
