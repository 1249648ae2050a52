// The full suite of tests, in the form that selection works on.
part draft, proofs/draft, proofs/suite

import parallel
import ./bitmap { Bitmap }
import ./bits { count_positions, has_position, position_limit }
import ./digits { has_number }
import ./names { Names }
import ./numbering as positions { FarBlock, Numbering, Renumberer, near_blocks, near_limit }
import ./packed { Packed, Packer, Place, is_stored }
import ./row { row_size }
import ./rules { Entry }
import ./seconds { Seconds }
import ./words { Checkpoint, Word, are_rising, words_have }

pub data Test {
  duration: Seconds,
  is_required: Bool,
  // For claims, this is the part of its line that lists its checkpoints.
  text: ProofOnly<List<u8>>,
  store: Size,
  place: Place,
}

// Says that two lists have the same tests, wherever they're stored.
pub spec fn are_alike(a: [Test], b: [Test]) -> Bool {
  a.size == b.size and every i, each in a {
    each.duration == b[i].duration
      and each.is_required == b[i].is_required
      and each.text == b[i].text
  }
}

pub type Suite {
  pub readonly tests: List<Test>,
  pub readonly names: Names,
  pub readonly numbering: Numbering,
  pub readonly reached_by_required: Bitmap,
  stores: List<List<u8>>,
  bitmap_size: Size,
  left_out: ProofOnly<List<u8>>,
}
  // What's stored of each test is what its line lists, less some of what required tests reach.
  claim every each in @tests { each.is_finished(@stores, @numbering, @left_out) }
  claim every position: Int {
    if has_position(@left_out, position) { @reached_by_required.has(position) }
  }
  claim every position: Int {
    @reached_by_required.has(position) == is_stored_by_required(@tests, position)
  }

spec fn Test.is_finished(self, stores: [List<u8>], numbering: Numbering, left_out: [u8]) -> Bool {
  @is_stored_in(stores) and is_faithful(@text, @place.bitmap, numbering, left_out)
}

spec fn Test.is_stored_in(self, stores: [List<u8>]) -> Bool {
  @store < stores.size and is_stored(stores[@store], @place)
}

// Each number in the text has a position. The bitmap has no others, and lacks only some that are in
// `left_out`.
spec fn is_faithful(text: [u8], bitmap: [u8], numbering: Numbering, left_out: [u8]) -> Bool {
  opaque
  (every checkpoint: u64 {
    if has_number(text, checkpoint) { numbering.has_place_for(checkpoint) }
  })
    and every position: Int {
      if 0 <= position < numbering.end() and has_number(text, numbering.checkpoint_of(position)) {
        has_position(bitmap, position) or has_position(left_out, position)
      } else {
        not has_position(bitmap, position)
      }
    }
}

spec fn is_stored_by_required(tests: [Test], position: Int) -> Bool {
  any each in tests {
    each.is_required and has_position(each.place.bitmap, position)
  }
}

// The tests as the input gives them.
pub spec fn Suite.entries(self) -> List<Entry> {
  opaque

  claim result.size == @tests.size and every i, each in @tests { result[i] == each.entry() }

  @tests.map(each => each.entry())
}

pub spec fn Test.entry(self) -> Entry {
  Entry { nanoseconds: @duration.units, is_required: @is_required, text: @text }
}

// For claims, this says whether a test's stored set has a position.
pub spec fn Suite.holds(self, test_index: Int, position: Int) -> Bool {
  0 <= test_index < @tests.size and has_position(@tests[test_index].place.bitmap, position)
}

// A required test or one of `others` has the position.
pub spec fn Suite.covers(self, others: [Int], position: Int) -> Bool {
  @reached_by_required.has(position) or any other in others { @holds(other, position) }
}

// Counts the checkpoints that a test would add to `reached`, which has those of `others`.
pub inline fn Suite.gain(
  self,
  reached: Bitmap,
  others: ProofOnly<List<Int>>,
  test_index: Int,
) -> Size {
  proved require every position: Int { reached.has(position) == @covers(others, position) }
  claim 0 <= test_index < @tests.size and result == rules.gain(@entries(), others, test_index)

  set = @checkpoints(test_index)
  proof gain_is_counted(
    self,
    others,
    test_index,
    position => set.has(position) and not reached.has(position),
  )
  reached.count_missing(set)
}

pub inline fn Suite.checkpoints(self, test_index: Int) -> Packed {
  claim 0 <= test_index < @tests.size and result.bitmap == @tests[test_index].place.bitmap

  each = @tests[test_index]
  Packed.at(@stores[each.store], each.place)
}

// Calls `visit` with each index into `test_indexes` and that test's checkpoints. The tests are
// scattered in memory, so it fetches each a little ahead of its turn.
pub inline fn Suite.each_set(self, test_indexes: [Int], visit: fn(Int, Packed)) {
  for i in -2 * fetch_distance..0 { @fetch_ahead(test_indexes, i) }
  for i, test_index in test_indexes {
    @fetch_ahead(test_indexes, i)
    visit(i, @checkpoints(test_index))
  }
}

inline fn Suite.fetch_ahead(self, test_indexes: [Int], i: Int) {
  if test_indexes.get(i + 2 * fetch_distance) is some(test_index) { @tests.prefetch(test_index) }
  if test_indexes.get(i + fetch_distance) is some(test_index) { @prefetch(test_index) }
}

const fetch_distance = 2

inline fn Suite.prefetch(self, test_index: Int) {
  each = @tests[test_index]
  store = @stores[each.store]
  for at in each.place.start..each.place.end + row_size by row_size { store.prefetch(at) }
}

pub fn Suite.empty_bitmap(self) -> Bitmap {
  claim every position: Int { not result.has(position) }

  Bitmap.new(@bitmap_size)
}

// Returns their indexes, in the input's order.
pub fn Suite.required_tests(self) -> List<Int> {
  claim every test_index, each in @tests { result.has(test_index) == each.is_required }
  claim rules.lists_in_order(result, @tests.size)

  var required = List<Int>()
  for test_index, each in @tests {
    if each.is_required { required.push(test_index) }
  }

  required
}
