// Collects one test's checkpoints in a bitmap, which sorts them and drops any repeats. It remembers
// which rows it has touched, so that only those have to be packed and cleared.
//
// It leaves out the checkpoints that a required test is known to reach. Those are never new, and
// never a reason for a pick to stay, so it makes no difference which of them are left out.
part proofs/marks

import ./bits as bit_facts {
  byte_at, has_position, is_among, is_all_zero, without_first, without_lowest,
}
import ./bundles { word_bits }
import ./packed { Cutting, Packer, Place, is_stored }
import ./row { Row, load_row, nonzero_bytes, row_bits, row_of, row_size, store_row, without }
import ./scan { Numbers }

const word_bytes = word_bits / 8
const row_words = row_bits / word_bits

pub type Marks {
  bytes: List<u8> = [],
  pub readonly known: List<u8> = [],  // What required tests reach. It's as long as `bytes`.
  touched: List<u8> = [],  // It has a byte for each row of `bytes`, and is whole rows itself.
  added_count: Size = 0,  // It includes any repeats.
  touched_groups: List<u16> = [],
  touched_rows: List<u16> = [],
}
  claim @bytes.size == @known.size and @touched.size % row_size == 0
  claim is_tracked(@bytes, @touched)

// Every row that has a mark has been touched.
spec fn is_tracked(bytes: [u8], touched: [u8]) -> Bool {
  bytes.size == touched.size * row_size
    and every at, byte in bytes { byte == 0 or touched[at / row_size] != 0 }
}

pub spec fn Marks.has(self, checkpoint: Int) -> Bool { has_position(@bytes, checkpoint) }

pub spec fn Marks.knows(self, checkpoint: Int) -> Bool { has_position(@known, checkpoint) }

pub fn Marks.new() -> Marks {
  claim every checkpoint: Int { not result.has(checkpoint) and not result.knows(checkpoint) }

  Marks {}
}

// Adds what other Marks know.
pub fn Marks.learn(edit self, known: [u8]) {
  claim every checkpoint: Int { @has(checkpoint) == (old self).has(checkpoint) }
  claim every checkpoint: Int {
    @knows(checkpoint) == ((old self).knows(checkpoint) or has_position(known, checkpoint))
  }

  if known.size > @known.size { @grow((known.size - 1) / word_bytes) }
  row.add_bits(edit @known, known)
}

pub simd fn Marks.add(edit self, checkpoints: [u32]) {
  claim every checkpoint: Int { @knows(checkpoint) == (old self).knows(checkpoint) }
  claim every checkpoint: Int {
    @has(checkpoint)
      == ((old self).has(checkpoint) or is_among(checkpoints, 0, checkpoints.size, checkpoint))
  }

  @make_room(highest(checkpoints) / word_bits)
  @added_count += checkpoints.size
  mark_each(edit @bytes, edit @touched, checkpoints)
}

// Adds the first `count` numbers.
pub simd fn Marks.add_run(edit self, numbers: Numbers, count: Size) {
  claim every checkpoint: Int { @knows(checkpoint) == (old self).knows(checkpoint) }
  claim every checkpoint: Int {
    @has(checkpoint) == ((old self).has(checkpoint) or is_among(numbers, 0, count, checkpoint))
  }

  @make_room(highest(numbers[..count]) / word_bits)
  @added_count += count
  if bundles.seem_to_rise(numbers, count) {
    mark_bundles(edit @bytes, edit @touched, numbers, count)
  } else {
    mark_each(edit @bytes, edit @touched, numbers[..count])
  }
}

// Says that the first `count` numbers have been marked, and nothing else has changed.
spec fn has_marked(before: [u8], after: [u8], numbers: [u32], count: Int) -> Bool {
  every checkpoint: Int {
    has_position(after, checkpoint)
      == (has_position(before, checkpoint) or is_among(numbers, 0, count, checkpoint))
  }
}

inline fn mark_bundles(edit bytes: [u8], edit touched: [u8], numbers: Numbers, count: Size) {
  require bytes.size == touched.size * row_size
  proved require is_tracked(bytes, touched)
  claim is_tracked(bytes, touched) and has_marked(old bytes, bytes, numbers, count)

  bundles.each_bundle(numbers, count, (from, _to, word, bits) => {
    invariant is_tracked(bytes, touched)
      and from >= 0
      and has_marked(old bytes, bytes, numbers, from)

    prove bundles.is_bundle(numbers, from, _to, word, bits)
    mark(edit bytes, edit touched, word, bits)
    prove has_marked(old bytes, bytes, numbers, _to) by {
      unfold bundles.is_bundle(numbers, from, _to, word, bits)
    }
  })
}

inline fn mark_each(edit bytes: [u8], edit touched: [u8], checkpoints: [u32]) {
  require bytes.size == touched.size * row_size
  proved require is_tracked(bytes, touched)
  claim is_tracked(bytes, touched) and has_marked(old bytes, bytes, checkpoints, checkpoints.size)

  var at: Size = 0
  while at + 4 <= checkpoints.size {
    for k in 0..4 { mark_one(edit bytes, edit touched, checkpoints[at + k]) }

    at += 4
  }

  for i in at..checkpoints.size { mark_one(edit bytes, edit touched, checkpoints[i]) }
}

inline fn mark_one(edit bytes: [u8], edit touched: [u8], checkpoint: u32) {
  proved require is_tracked(bytes, touched)
  claim is_tracked(bytes, touched)
  claim every other: Int {
    has_position(bytes, other) == (has_position(old bytes, other) or other == checkpoint)
  }

  mark(edit bytes, edit touched, checkpoint / word_bits, u32(1) << Int(checkpoint % word_bits))
}

inline fn mark(edit bytes: [u8], edit touched: [u8], word: u32, bits: u32) {
  proved require is_tracked(bytes, touched)
  claim is_tracked(bytes, touched)
  claim every checkpoint: Int {
    has_position(bytes, checkpoint)
      == (has_position(old bytes, checkpoint) or has_bit(bits, checkpoint - word_bits * word))
  }

  touched[word / row_words] = 1
  bytes.store_le32(word_bytes * Int(word), bytes.load_le32(word_bytes * Int(word)) | bits)
  proof word_is_marked(old bytes, bytes, word, bits)
}

inline fn highest(numbers: [u32]) -> u32 {
  var found: u32 = 0
  for number in numbers { found = max(found, number) }
  found
}

inline fn Marks.make_room(edit self, word: Int) {
  claim every checkpoint: Int { @has(checkpoint) == (old self).has(checkpoint) }
  claim every checkpoint: Int { @knows(checkpoint) == (old self).knows(checkpoint) }

  if word >= @touched.size * row_words { @grow(word) }
}

// Makes room for every word up to this one.
fn Marks.grow(edit self, word: Int) {
  claim word < @touched.size * row_words
  claim every checkpoint: Int { @has(checkpoint) == (old self).has(checkpoint) }
  claim every checkpoint: Int { @knows(checkpoint) == (old self).knows(checkpoint) }

  row_count = (word / row_words + 1).round_up(row_size)
  @touched.grow_to(row_count, 0)
  @touched_groups.grow_to(row_count / row_size, 0)
  @touched_rows.grow_to(row_count + row_size, 0)
  @bytes.grow_to(row_count * row_size, 0)
  @known.grow_to(row_count * row_size, 0)
}

// Drops the marks, and learns nothing from them.
pub simd fn Marks.clear(edit self) {
  claim every checkpoint: Int {
    not @has(checkpoint) and @knows(checkpoint) == (old self).knows(checkpoint)
  }

  count = take_touched_rows(edit @touched, edit @touched_groups, edit @touched_rows)
  rows = @touched_rows[..count]
  proof rows_are_pieces(@bytes, @known, old @touched, rows)
  clear_rows(edit @bytes, edit @known, rows, false)
  @added_count = 0
}

// Packs the marks as a set, and clears them.
pub simd fn Marks.move_to(edit self, edit packer: Packer, is_required: Bool) -> Place {
  claim is_stored(packer.stored(), result) and (old packer).stored().is_prefix_of(packer.stored())
  claim every checkpoint: Int {
    has_position(result.bitmap, checkpoint)
      == ((old self).has(checkpoint) and not (old self).knows(checkpoint))
  }

  // Only a required test adds to what's known, and no mark reaches the next test.
  claim every checkpoint: Int {
    @knows(checkpoint)
      == ((old self).knows(checkpoint) or is_required and (old self).has(checkpoint))
  }

  claim every checkpoint: Int { not @has(checkpoint) }

  count = take_touched_rows(edit @touched, edit @touched_groups, edit @touched_rows)
  rows = @touched_rows[..count]
  edit bytes = @bytes[..]
  edit known = @known[..]
  proof rows_are_pieces(bytes, known, old @touched, rows)
  place = packer.add(
    count,
    replace(edit @added_count, 0),
    proof_only(cutting_of(bytes, known, rows)),
    i => piece_of(bytes, known, rows[i]),
  )

  clear_rows(edit bytes, edit known, rows, is_required)
  place
}

inline fn piece_of(bytes: [u8], known: [u8], row: u16) -> (Size, Row) {
  require Int(row) * row_size + row_size <= min(bytes.size, known.size)
  claim never panics
  claim is_piece(bytes, known, row, result)

  start = Int(row) * row_size
  (start, without(load_row(bytes, start), load_row(known, start)))
}

inline fn clear_rows(edit bytes: [u8], edit known: [u8], rows: [u16], is_required: Bool) {
  proved require bytes.size == known.size
  proved require every at, byte in bytes {
    byte == 0 or any row in rows { row == at / row_size }
  }

  claim every byte in bytes { byte == 0 }
  claim every at, byte in known {
    byte == if is_required { (old known)[at] | (old bytes)[at] } else { (old known)[at] }
  }

  if is_required {
    for i, row in rows {
      invariant every at, byte in known {
        byte == (old known)[at] | bytes[at]
          or byte == (old known)[at] and every j in 0..i { rows[j] != at / row_size }
      }

      start = Int(row) * row_size
      (marked, reached) = (load_row(bytes, start), load_row(known, start))
      store_row(edit known, start, row_of(k => marked[k] | reached[k]))
    }
  }

  for row in rows { store_row(edit bytes, Int(row) * row_size, [0; row_size]) }
}

// Clears `touched`, lists its rows in `rows`, and returns how many there are. Which they are can't
// be predicted, so it lists the groups that have any, and then their rows in fours.
inline fn take_touched_rows(edit touched: [u8], edit groups: [u16], edit rows: [u16]) -> Size {
  claim result <= rows.size and lists_rows(rows[..result], old touched, touched.size)

  group_count = list_groups(touched, edit groups)
  var count: Size = 0
  for i, first in groups[..group_count] {
    spec done = after_group(groups[..group_count], i)

    invariant done <= touched.size
      and every at in done..touched.size { touched[at] == (old touched)[at] }
    invariant count <= rows.size and lists_rows(rows[..count], old touched, done)

    var found = nonzero_bytes(load_row(touched, first))
    store_row(edit touched, first, [0; row_size])
    while found != 0 {
      invariant count <= rows.size and is_listing(rows[..count], old touched, first, found)

      spec (listed, was_found) = (rows[..count], found)
      found_count = min(found.count_ones(), 4)
      list_four(edit rows[count..count + 4], first, edit found)
      count += found_count
      proof some_are_listed(listed, old touched, first, was_found, 4)
    }
  }

  count
}

// Once `found` has no more bits, it lists rows that won't be used.
inline fn list_four(edit four: [u16], first: u16, edit found: u64) {
  require four.size == 4
  claim four == four_rows(first, old found)
  claim found == without_first(old found, 4)

  for k in 0..4 {
    invariant found == without_first(old found, k)

    four[k] = first +% u16(found.trailing_zeros())
    found &= found -% 1
  }
}

inline fn list_groups(touched: [u8], edit groups: [u16]) -> Size {
  claim result <= groups.size and lists_groups(groups[..result], touched, touched.size)

  var count: Size = 0
  for group in 0..touched.size.ceil_div(row_size) {
    invariant count <= groups.size and lists_groups(groups[..count], touched, group * row_size)

    first = group * row_size
    groups[count] = u16(first)
    count += Int(nonzero_bytes(load_row(touched, first)) != 0)
  }

  count
}
