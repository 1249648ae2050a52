// Why a row's bits, and the processor's counts of them, stand for the right positions.
part of bitmap

proof fn part_has_positions(bitmap: [u8], from: Int, to: Int, start: Int, row: Row) {
  require is_part(bitmap, from, to, start, row)
  claim every position: Int {
    has_position(row, position - 8 * start)
      == (8 * from <= position < 8 * to and has_position(bitmap, position))
  }
}

// Counting

proof fn rest_is_uncounted(end: Int, f: fn(Int) -> Bool) {
  require 0 <= end <= position_limit, every position in end..position_limit { not f(position) }
  claim count_positions(f) == count_in(0, end, f)
}

proof fn bytes_count_positions(bytes: [u8], count: Int) {
  require 0 <= count <= bytes.size
  decreases count
  claim bytes[..count].sum(byte => byte.count_ones())
    == count_in(0, 8 * count, position => has_position(bytes, position))

  if count == 0 { return }
  bytes_count_positions(bytes, count - 1)
  bits.word_counts_positions(
    bytes[count - 1],
    8 * (count - 1),
    8,
    position => has_position(bytes, position),
  )
}

spec fn is_missing(bytes: [u8], set: [u8], position: Int) -> Bool {
  has_position(set, position) and not has_position(bytes, position)
}

// How many of the set's checkpoints in its first `count` bytes aren't in the bitmap.
spec fn missing_below(bytes: [u8], set: [u8], count: Int) -> Int {
  opaque

  claim 0 <= result <= max(8 * count, 0)

  count_in(0, 8 * count, position => is_missing(bytes, set, position))
}

proof fn missing_is_defined(bitmap: Bitmap, set: Packed) {
  claim every done in 0..bitmap.bytes.size + 1 {
    if is_all_zero(set.bitmap, done, set.bitmap.size) {
      missing_below(bitmap.bytes, set.bitmap, done)
        == count_positions(position => set.has(position) and not bitmap.has(position))
    }
  } by {
    rest_is_uncounted(8 * done, position => is_missing(bitmap.bytes, set.bitmap, position))
    bits.count_is_same(
      0,
      position_limit,
      position => is_missing(bitmap.bytes, set.bitmap, position),
      position => set.has(position) and not bitmap.has(position),
    )
  }
}

proof fn blank_is_uncounted(bytes: [u8], set: [u8], from: Int, to: Int) {
  require 0 <= from <= to, is_all_zero(set, from, to)
  claim missing_below(bytes, set, to) == missing_below(bytes, set, from)
}

proof fn byte_is_counted(bytes: [u8], set: [u8], from: Int, at: Int) {
  require 0 <= from <= at < bytes.size, is_all_zero(set, from, at)
  claim missing_below(bytes, set, at + 1)
    == missing_below(bytes, set, from) + (bits.byte_at(set, at) & ~bytes[at]).count_ones()

  missing = bits.byte_at(set, at) & ~bytes[at]
  blank_is_uncounted(bytes, set, from, at)
  bits.word_counts_positions(missing, 8 * at, 8, position => is_missing(bytes, set, position))
  bits.count_splits(0, 8 * at, 8 * at + 8, position => is_missing(bytes, set, position))
}

proof fn row_counts_positions(row: Row, start: Int, count: Int, f: fn(Int) -> Bool) {
  require 0 <= count <= 8
  require every position in start..start + row_bits {
    f(position) == has_position(row, position - start)
  }

  decreases count
  claim count_in(start, start + 64 * count, f)
    == range_list(0, count).sum(k => row.load_le64(8 * k).count_ones())

  if count == 0 { return }
  row_counts_positions(row, start, count - 1, f)
  word = row.load_le64(8 * (count - 1))
  bits.loaded_word_has_positions(row, 8 * (count - 1))
  bits.counts_ones(word, 0)
  bits.word_counts_positions(word, start + 64 * (count - 1), 64, f)
  bits.count_splits(start, start + 64 * (count - 1), start + 64 * count, f)
}

proof fn row_is_counted(
  bytes: [u8],
  set: [u8],
  from: Int,
  to: Int,
  start: Int,
  row: Row,
  missing: Row,
) {
  require is_part(set, from, to, start, row),
    to == start + row_size <= bytes.size <= Size.max_items()
  require every position in 8 * start..8 * start + row_bits {
    has_position(missing, position - 8 * start)
      == (has_position(row, position - 8 * start) and not has_position(bytes, position))
  }

  claim missing_below(bytes, set, to) == missing_below(bytes, set, from) + ones_in(missing)

  blank_is_uncounted(bytes, set, from, start)
  row_counts_positions(missing, 8 * start, 8, position => is_missing(bytes, set, position))
  bits.count_splits(0, 8 * start, 8 * to, position => is_missing(bytes, set, position))
}

// Patches

proof fn words_have_positions(row: Row, start: Int) {
  claim every position in 8 * start..8 * start + row_bits {
    has_position(row, position - 8 * start)
      == has_bit(row.load_le64((position - 8 * start) / 64 * 8), (position - 8 * start) % 64)
  } by {
    bits.loaded_word_has_positions(row, (position - 8 * start) / 64 * 8)
  }
}

proof fn patch_is_pushed(patches: [Patch], patch: Patch) {
  require are_in_order(patches), patch.bits != 0, patch.start <= Size.max_items()
  require every earlier: Int, position: Int {
    if any_has(patches, earlier) and patch.has(position) { earlier < position }
  }

  claim are_in_order(patches + [patch])
  claim every position: Int {
    any_has(patches + [patch], position) == (any_has(patches, position) or patch.has(position))
  }
}

proof fn first_patch_is_lowest(patches: [Patch]) {
  require are_in_order(patches), patches.size > 0

  spec lowest = patches[0].first_position()
  claim any_has(patches, lowest)
    and every position: Int { position >= lowest or not any_has(patches, position) }
}

spec fn missing_in(bytes: [u8], patches: [Patch]) -> Int {
  opaque
  count_positions(position => any_has(patches, position) and not has_position(bytes, position))
}

proof fn word_counts_all(word: u64, start: Int, f: fn(Int) -> Bool) {
  require 0 <= start <= position_limit - 64
  require every position in 0..position_limit { f(position) == has_bit(word, position - start) }
  claim count_positions(f) == word.count_ones()

  rest_is_uncounted(start + 64, f)
  bits.count_splits(0, start, start + 64, f)
  bits.count_is_zero(0, start, f)
  bits.word_counts_positions(word, start, 64, f)
}

proof fn patch_is_counted(bytes: [u8], patches: [Patch], i: Int, missing: u64) {
  require are_in_order(patches), 0 <= i < patches.size
  require is_missing_part(bytes, patches[i], missing)
  claim missing_in(bytes, patches[..i + 1])
    == missing_in(bytes, patches[..i]) + missing.count_ones()

  new_patch_is_counted(bytes, patches[..i], patches[i], missing)
}

spec fn is_missing_part(bytes: [u8], patch: Patch, missing: u64) -> Bool {
  every position in 8 * patch.start..8 * patch.start + 64 {
    has_bit(missing, position - 8 * patch.start)
      == (patch.has(position) and not has_position(bytes, position))
  }
}

proof fn loaded_word_gives_missing(bytes: [u8], patch: Patch) {
  require patch.start + 8 <= bytes.size
  claim is_missing_part(bytes, patch, patch.bits & ~bytes.load_le64(patch.start))

  bits.loaded_word_has_positions(bytes, patch.start)
}

proof fn new_patch_is_counted(bytes: [u8], earlier: [Patch], patch: Patch, missing: u64) {
  require patch.start <= Size.max_items(), is_missing_part(bytes, patch, missing)
  require every position in 0..position_limit {
    not (any_has(earlier, position) and patch.has(position))
  }

  claim missing_in(bytes, earlier + [patch]) == missing_in(bytes, earlier) + missing.count_ones()

  all = earlier + [patch]
  prove every position in 0..position_limit {
    any_has(all, position) == (any_has(earlier, position) or patch.has(position))
  }

  word_counts_all(
    missing,
    8 * patch.start,
    position => patch.has(position) and not has_position(bytes, position),
  )
  bits.counts_add_up(
    0,
    position_limit,
    position => any_has(earlier, position) and not has_position(bytes, position),
    position => patch.has(position) and not has_position(bytes, position),
    position => any_has(all, position) and not has_position(bytes, position),
  )
}

proof fn first_patches_are_counted(patches: [Patch], count: Int) {
  require are_in_order(patches), 0 <= count <= patches.size
  decreases count
  claim patches[..count].sum(patch => patch.bits.count_ones()) == missing_in([], patches[..count])

  if count == 0 { return }

  first_patches_are_counted(patches, count - 1)
  patch_is_counted([], patches, count - 1, patches[count - 1].bits)
}

proof fn patches_are_counted(patches: Patches) {
  claim patches.list.sum(patch => patch.bits.count_ones())
    == count_positions(position => patches.has(position))

  first_patches_are_counted(patches.list, patches.list.size)
  bits.count_is_same(
    0,
    position_limit,
    position => any_has(patches.list, position) and not has_position([], position),
    position => patches.has(position),
  )
}
