// Why the rows that were touched are all of a test's marks.
part of marks

spec fn after_group(groups: [u16], count: Int) -> Int {
  if 0 < count <= groups.size { groups[count - 1] + row_size } else { 0 }
}

// The groups rise, and no row below `done` was touched outside them.
spec fn lists_groups(groups: [u16], touched: [u8], done: Int) -> Bool {
  (every j, first in groups {
    first % row_size == 0
      and first + row_size <= touched.size
      and after_group(groups, j) <= first
      and is_all_zero(touched, after_group(groups, j), first)
  })
    and after_group(groups, groups.size) <= done
    and is_all_zero(touched, after_group(groups, groups.size), done)
}

spec fn after_row(rows: [u16], count: Int) -> Int {
  if 0 < count <= rows.size { rows[count - 1] + 1 } else { 0 }
}

// The rows rise, and no other below `done` was touched.
spec fn lists_rows(rows: [u16], touched: [u8], done: Int) -> Bool {
  (every j, row in rows {
    after_row(rows, j) <= row < touched.size and is_all_zero(touched, after_row(rows, j), row)
  })
    and after_row(rows, rows.size) <= done
    and is_all_zero(touched, after_row(rows, rows.size), done)
}

// `found` has the rows of the group at `first` that are still to be listed.
spec fn is_listing(rows: [u16], touched: [u8], first: u16, found: u64) -> Bool {
  done = after_row(rows, rows.size)
  first % row_size == 0
    and done <= first + row_size
    and lists_rows(rows, touched, max(done, Int(first)))
    and every k in 0..row_size {
      has_bit(found, k) == (first + k >= done and byte_at(touched, first + k) != 0)
    }
}

spec fn four_rows(first: u16, found: u64) -> List<u16> {
  range_list(0, 4).map(j => lowest_row(first, without_first(found, j)))
}

spec fn lowest_row(first: u16, found: u64) -> u16 { first +% u16(found.trailing_zeros()) }

proof fn one_is_listed(rows: [u16], touched: [u8], first: u16, found: u64) {
  require is_listing(rows, touched, first, found), found != 0
  claim is_listing(rows + [lowest_row(first, found)], touched, first, without_lowest(found))

  bit_facts.lowest_bit_is_cleared(found)
  prove every at in after_row(rows, rows.size)..lowest_row(first, found) {
    byte_at(touched, at) == 0
  }
}

proof fn one_fewer(found: u64) {
  claim without_lowest(found).count_ones() == max(found.count_ones() - 1, 0)
  claim (found == 0) == (found.count_ones() == 0)
}

proof fn some_are_listed(rows: [u16], touched: [u8], first: u16, found: u64, count: Int) {
  require is_listing(rows, touched, first, found), 0 <= count <= 4
  decreases count
  claim without_first(found, count).count_ones() == max(found.count_ones() - count, 0)
  claim is_listing(
    rows + four_rows(first, found)[..min(found.count_ones(), count)],
    touched,
    first,
    without_first(found, count),
  )

  if count == 0 {
    prove rows + four_rows(first, found)[..0] == rows
    return
  }

  some_are_listed(rows, touched, first, found, count - 1)
  left = without_first(found, count - 1)
  one_fewer(left)
  if left != 0 {
    earlier = rows + four_rows(first, found)[..count - 1]
    one_is_listed(earlier, touched, first, left)
    prove rows + four_rows(first, found)[..count] == earlier + [lowest_row(first, left)]
  }
}

spec fn cutting_of(bytes: [u8], known: [u8], rows: [u16]) -> Cutting {
  opaque
  Cutting {
    bitmap: range_list(0, bytes.size).map(at => byte_at(bytes, at) & ~byte_at(known, at)),
    cuts: range_list(0, rows.size + 1).map(i => after_row(rows, i) * row_size),
  }
}

spec fn is_piece(bytes: [u8], known: [u8], row: u16, piece: (Size, Row)) -> Bool {
  piece.0 == row * row_size and every k in 0..row_size {
    piece.1[k] == byte_at(bytes, piece.0 + k) & ~byte_at(known, piece.0 + k)
  }
}

proof fn rows_are_pieces(bytes: [u8], known: [u8], touched: [u8], rows: [u16]) {
  require bytes.size == known.size,
    is_tracked(bytes, touched),
    lists_rows(rows, touched, touched.size)

  spec set = cutting_of(bytes, known, rows)
  claim set.is_whole(rows.size)
  claim every i, row in rows {
    every piece: (Size, Row) {
      if is_piece(bytes, known, row, piece) { set.has_piece(i, piece) }
    }
  }

  claim every checkpoint: Int {
    has_position(set.bitmap, checkpoint)
      == (has_position(bytes, checkpoint) and not has_position(known, checkpoint))
  }

  claim every at, byte in bytes {
    byte == 0 or any row in rows { row == at / row_size }
  }

  prove every at, byte in bytes {
    byte == 0 or any row in rows { row == at / row_size }
  }

  prove every at, byte in bytes { byte_at(set.bitmap, at) == byte & ~known[at] }
}

proof fn word_is_marked(before: [u8], after: [u8], word: u32, bits: u32) {
  spec at = 4 * word

  require at + 4 <= before.size, after.size == before.size
  require every i, byte in after { at <= i < at + 4 or byte == before[i] }
  require after.load_le32(at) == before.load_le32(at) | bits

  claim every checkpoint: Int {
    has_position(after, checkpoint)
      == (has_position(before, checkpoint) or has_bit(bits, checkpoint - word_bits * word))
  } by {
    if 8 * at <= checkpoint < 8 * at + word_bits {
      short_word_has_position(before, at, checkpoint - 8 * at)
      short_word_has_position(after, at, checkpoint - 8 * at)
    }
  }
}

proof fn short_word_has_position(bytes: [u8], at: Int, bit: Int) {
  require 0 <= at <= bytes.size - 4, 0 <= bit < word_bits
  claim has_position(bytes, 8 * at + bit) == has_bit(bytes.load_le32(at), bit)

  bit_facts.byte_has_word_bit(bytes.load_le32(at), bit / 8, bit % 8)
}
