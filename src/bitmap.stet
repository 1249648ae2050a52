// A set of checkpoints that many tests are compared with. It has a bit for every checkpoint.
part proofs/bitmap

import ./bits { count_in, count_positions, has_position, is_all_zero, position_limit }
import ./packed { Packed }
import ./row {
  Row, count_bits, is_part, load_row, ones_in, row_bits, row_of, row_size, store_row, total_of,
  without, words_of_row,
}

pub type Bitmap { bytes: List<u8> }

// A set of a few checkpoints, which are quickest to work on a word at a time.
pub type Patches { list: List<Patch> }
  claim are_in_order(@list)

// Some of the bits in the 8 bytes from `start`.
data Patch { start: Size, bits: u64 }

spec fn Patch.has(self, position: Int) -> Bool { has_bit(@bits, position - 8 * @start) }

spec fn any_has(patches: [Patch], position: Int) -> Bool {
  any patch in patches { patch.has(position) }
}

// No patch is empty, and each begins after all of the earlier ones' checkpoints.
spec fn are_in_order(patches: [Patch]) -> Bool {
  opaque
  every j, patch in patches {
    patch.bits != 0
      and patch.start <= Size.max_items()
      and every i in 0..j { patches[i].is_below(patch.first_position()) }
  }
}

spec fn Patch.is_below(self, end: Int) -> Bool {
  every position in 8 * @start..8 * @start + 64 { position < end or not @has(position) }
}

spec fn Patch.first_position(self) -> Int { 8 * @start + @bits.trailing_zeros() }

pub spec fn Patches.has(self, position: Int) -> Bool { any_has(@list, position) }

pub fn Patches.count(self) -> Size {
  claim result == count_positions(position => @has(position))

  proof patches_are_counted(self)
  @list.sum(patch => patch.bits.count_ones())
}

pub fn Patches.lowest(self) -> Size? {
  claim match result {
    some(lowest) => @has(lowest)
      and every position: Int { position >= lowest or not @has(position) }
    none => every position: Int { not @has(position) }
  }

  first = try @list.first()
  proof first_patch_is_lowest(@list)
  8 * first.start + first.bits.trailing_zeros()
}

// Its size in bytes has to be enough for every span that it's used with.
pub fn Bitmap.new(size: Size) -> Bitmap {
  claim every position: Int { not result.has(position) }

  Bitmap { bytes: List.filled(size, u8(0)) }
}

pub spec fn Bitmap.has(self, position: Int) -> Bool { has_position(@bytes, position) }

pub simd fn Bitmap.add(edit self, set: Packed) {
  // It gains the set's checkpoints, and no others.
  claim every position: Int {
    @has(position) == ((old self).has(position) or set.has(position))
  }

  set.each_row((from, _to, start, row) => {
    invariant from >= 0 and every position: Int {
      @has(position) == ((old self).has(position) or position < 8 * from and set.has(position))
    }

    proof part_has_positions(set.bitmap, from, _to, start, row)
    add_row(edit @bytes, start, row)
  })
}

inline fn add_row(edit bytes: [u8], start: Size, row: Row) {
  claim every position: Int {
    has_position(bytes, position)
      == (has_position(old bytes, position) or has_position(row, position - 8 * start))
  }

  had = load_row(bytes, start)
  store_row(edit bytes, start, row_of(k => had[k] | row[k]))
}

// Returns the bits of a row that the bitmap doesn't have from `start` on.
inline fn missing_in_row(bytes: [u8], start: Size, row: Row) -> Row {
  claim start + row_size <= bytes.size
  claim every position in 8 * start..8 * start + row_bits {
    has_position(result, position - 8 * start)
      == (has_position(row, position - 8 * start) and not has_position(bytes, position))
  }

  without(row, load_row(bytes, start))
}

// Adds the checkpoints of `set` that are also in `other`.
pub simd fn Bitmap.add_if_in(edit self, other: Bitmap, set: Packed) {
  claim every position: Int {
    @has(position) == ((old self).has(position) or set.has(position) and other.has(position))
  }

  set.each_row((from, _to, start, row) => {
    invariant from >= 0 and every position: Int {
      @has(position)
        == ((old self).has(position)
          or position < 8 * from and set.has(position) and other.has(position))
    }

    proof part_has_positions(set.bitmap, from, _to, start, row)
    add_row(edit @bytes, start, shared_in_row(other.bytes, start, row))
  })
}

// Returns the bits of a row that the bitmap has too, from `start` on.
inline fn shared_in_row(bytes: [u8], start: Size, row: Row) -> Row {
  claim every position in 8 * start..8 * start + row_bits {
    has_position(result, position - 8 * start)
      == (has_position(row, position - 8 * start) and has_position(bytes, position))
  }

  had = load_row(bytes, start)
  row_of(k => row[k] & had[k])
}

// Says whether it has all of another bitmap, which may be of any size.
pub fn Bitmap.has_all(self, other: [u8]) -> Bool {
  claim result == every position: Int {
    if has_position(other, position) { @has(position) }
  }

  for at, byte in other {
    missing = byte & ~(@bytes.get(at) else 0)
    if missing != 0 { return false }
  }

  true
}

pub simd fn Bitmap.count(self) -> Size {
  claim result == count_positions(position => @has(position))

  proof bytes_count_positions(@bytes, @bytes.size)
  proof rest_is_uncounted(8 * @bytes.size, position => has_position(@bytes, position))
  proof bits.count_is_same(
    0,
    position_limit,
    position => @has(position),
    position => has_position(@bytes, position),
  )
  @bytes.sum(byte => byte.count_ones())
}

// Counts the checkpoints of `set` that aren't in the bitmap.
pub simd fn Bitmap.count_missing(self, set: Packed) -> Size {
  claim result == count_positions(position => set.has(position) and not @has(position))

  proof missing_is_defined(self, set)
  if set.is_loose() {
    var missing: Size = 0
    set.each_byte((from, _to, offset, byte) => {
      invariant 0 <= from <= @bytes.size and missing == missing_below(@bytes, set.bitmap, from)

      missing += (byte & ~@bytes[offset]).count_ones()
      proof byte_is_counted(@bytes, set.bitmap, from, offset)
    })

    return missing
  }

  var counts = [u64(0); 8]
  set.each_row((from, _to, start, row) => {
    invariant 0 <= from <= @bytes.size
      and total_of(counts) == missing_below(@bytes, set.bitmap, from)

    missing = missing_in_row(@bytes, start, row)
    proof row_is_counted(@bytes, set.bitmap, from, _to, start, row, missing)
    count_bits(missing, edit counts)
  })

  var count: u64 = 0
  for k in 0..8 { count +%= counts[k] }
  Int(count)
}

// Returns the checkpoints of `set` that aren't in the bitmap.
pub simd fn Bitmap.missing(self, set: Packed) -> Patches {
  claim every position: Int {
    result.has(position) == (set.has(position) and not @has(position))
  }

  var missing = List<Patch>()
  set.each_row((from, _to, start, row) => {
    invariant from >= 0 and are_in_order(missing) and every position: Int {
      any_has(missing, position)
        == (position < 8 * from and set.has(position) and not @has(position))
    }

    proof part_has_positions(set.bitmap, from, _to, start, row)
    push_patches(edit missing, start, missing_in_row(@bytes, start, row))
  })

  Patches { list: missing }
}

inline fn push_patches(edit patches: List<Patch>, start: Size, row: Row) {
  proved require are_in_order(patches), start + row_size <= Size.max_items()
  proved require every earlier: Int, position: Int {
    if any_has(patches, earlier) and has_position(row, position - 8 * start) { earlier < position }
  }

  claim are_in_order(patches)
  claim every position: Int {
    any_has(patches, position)
      == (any_has(old patches, position) or has_position(row, position - 8 * start))
  }

  words = words_of_row(row)
  var found = nonzero_words(words)
  spec var done = 0
  proof words_have_positions(row, start)
  while found != 0 {
    invariant 0 <= done <= 8
      and every k in 0..64 { has_bit(found, k) == (done <= k < 8 and words[k] != 0) }
    invariant are_in_order(patches) and every position: Int {
      any_has(patches, position)
        == (any_has(old patches, position)
          or position < 8 * start + 64 * done and has_position(row, position - 8 * start))
    }

    k = found.trailing_zeros()
    patch = Patch { start: start + 8 * k, bits: words[k] }

    proof patch_is_pushed(patches, patch)
    patches.push(patch)
    found &= found - 1
    spec done = k + 1
  }
}

// Bit k of the result is set if words[k] isn't 0.
inline fn nonzero_words(words: [u64; 8]) -> u8 {
  claim every k in 0..8 { has_bit(result, k) == (words[k] != 0) }

  var found: u8 = 0
  for k in 0..8 {
    found |= if words[k] != 0 { u8(1) << k } else { 0 }
  }

  found
}

pub fn Bitmap.add_patches(edit self, patches: Patches) {
  claim every position: Int {
    @has(position) == ((old self).has(position) or patches.has(position))
  }

  for patch in patches.list { add_patch(edit @bytes, patch) }
}

inline fn add_patch(edit bytes: [u8], patch: Patch) {
  claim every position: Int {
    has_position(bytes, position) == (has_position(old bytes, position) or patch.has(position))
  }

  bytes.store_le64(patch.start, bytes.load_le64(patch.start) | patch.bits)
  proof bits.loaded_word_has_positions(old bytes, patch.start)
  proof bits.loaded_word_has_positions(bytes, patch.start)
}

pub fn Bitmap.remove_patches(edit self, patches: Patches) {
  claim every position: Int {
    @has(position) == ((old self).has(position) and not patches.has(position))
  }

  for patch in patches.list { remove_patch(edit @bytes, patch) }
}

inline fn remove_patch(edit bytes: [u8], patch: Patch) {
  claim every position: Int {
    has_position(bytes, position) == (has_position(old bytes, position) and not patch.has(position))
  }

  bytes.store_le64(patch.start, bytes.load_le64(patch.start) & ~patch.bits)
  proof bits.loaded_word_has_positions(old bytes, patch.start)
  proof bits.loaded_word_has_positions(bytes, patch.start)
}

// Counts the checkpoints of `patches` that aren't in the bitmap.
pub simd fn Bitmap.count_missing_in_patches(self, patches: Patches) -> Size {
  claim result == count_positions(position => patches.has(position) and not @has(position))

  var count: Size = 0
  for i, patch in patches.list {
    invariant count == missing_in(@bytes, patches.list[..i])

    missing = patch.bits & ~@bytes.load_le64(patch.start)
    proof loaded_word_gives_missing(@bytes, patch)
    proof patch_is_counted(@bytes, patches.list, i, missing)
    count += missing.count_ones()
  }

  count
}
