// The full suite of tests, in the form that selection works on.
import parallel
import ./bitmap { Bitmap }
import ./names { Names }
import ./packed { Packed, Packer, Place }
import ./row { row_size }
import ./score { Seconds }
import ./words { Checkpoint, Word, block_size }

pub data Test { duration: Seconds, is_required: Bool, store: Size, place: Place }

// A checkpoint below this limit is near, and its number is its position in a Bitmap.
pub const near_limit = 1 << 24
const near_blocks = near_limit / block_size

// If the others are far apart, as addresses and hashes are, a Bitmap of them wouldn't fit in
// memory. Then their blocks are renumbered from `near_blocks`, in the same order.
pub type Suite {
  pub readonly tests: List<Test>,
  pub readonly names: Names,
  stores: List<List<u8>>,
  bitmap_size: Size,
  original_blocks: List<Int>?,  // It's none if they weren't renumbered.
}

// A test with a far checkpoint can't be packed until the whole suite is known.
pub data FarTest { test_index: Size, words: List<Word>, place: Place = Place {} }

// Some tests that follow one another, with the store of those that aren't far.
pub data Part { tests: List<Test>, far: List<FarTest>, store: List<u8>, bitmap_size: Size }

// The parts so far.
pub type Draft {
  tests: List<Test> = [],
  stores: List<List<u8>> = [],
  bitmap_size: Size = row_size,
  far_groups: List<FarGroup> = [],
}

// One part's far tests, and the store that they're packed into.
data FarGroup { tests: List<FarTest>, store: List<u8> = [], bitmap_size: Size = 0 }

pub fn Draft.new() -> Draft { Draft {} }

pub fn Draft.add(edit self, take part: Part) {
  Part { tests, far, store, bitmap_size } = take part
  var group = FarGroup { tests: far }
  for edit each in group.tests { each.test_index += @tests.size }
  if not group.tests.is_empty() { @far_groups.push(group) }

  for each in take tests { @tests.push(Test { ..each, store: @stores.size }) }
  @bitmap_size = max(@bitmap_size, bitmap_size)
  @stores.push(store)
}

pub fn Draft.finish(take self, take names: Names) -> Suite {
  original_blocks = renumber(edit @far_groups)
  @far_groups.parallel_each((_, edit group) => group.pack())
  for group in replace(edit @far_groups, []) {
    for far in group.tests {
      edit each = @tests[far.test_index]
      (each.store, each.place) = (@stores.size, far.place)
    }

    @bitmap_size = max(@bitmap_size, group.bitmap_size)
    @stores.push(group.store)
  }

  Suite { tests: @tests, names, stores: @stores, bitmap_size: @bitmap_size, original_blocks }
}

fn FarGroup.pack(edit self) {
  var packer = Packer.new()
  for edit far in @tests { far.place = packer.add_words(replace(edit far.words, [])) }

  (@store, @bitmap_size) = (packer.take_store(), packer.bitmap_size)
}

// Returns the far blocks' original numbers, or none if they're close enough together to stay.
fn renumber(edit groups: [FarGroup]) -> List<Int>? {
  highest_block =
    groups.flat_map(group => group.tests.filter_map(far => far.words.last()?.block)).max()
  word_count = groups.sum(group => group.tests.sum(far => far.words.size))
  if (try highest_block) < near_blocks + word_count { return none }

  original_blocks = far_blocks(groups)
  var renumbered = Map<Int, Int>()
  for rank, original in original_blocks { renumbered[original] = near_blocks + rank }

  groups.parallel_each((_, edit group) => {
    for edit far in group.tests {
      for edit word in far.words {
        if word.block < near_blocks { continue }
        word.block = renumbered.get(word.block) else panic("every far block was listed")
      }
    }
  })

  original_blocks
}

// How many parts a pass over every test is cut into, for the threads to share.
const part_count = 16

fn far_blocks(groups: [FarGroup]) -> List<Int> {
  blocks = parallel.fold(
    groups.size,
    part_count,
    Set<Int>(),
    (edit found, i) => {
      for far in groups[i].tests {
        for word in far.words {
          if word.block >= near_blocks { found.add(word.block) }
        }
      }
    },
    (edit found, take later) => found.add_all(later),
  )

  blocks.keys().sorted()
}

pub inline fn Suite.checkpoints(self, test_index: Int) -> Packed {
  each = @tests[test_index]
  Packed.at(@stores[each.store], each.place)
}

// Calls `visit` with each position in `test_indexes` and that test's checkpoints. The tests are
// scattered in memory, so it fetches each a little ahead of its turn.
pub inline fn Suite.each_set(self, test_indexes: [Int], visit: fn(Int, Packed)) {
  for i in -2 * fetch_distance..test_indexes.size {
    if test_indexes.get(i + 2 * fetch_distance) is some(test_index) { @tests.prefetch(test_index) }
    if test_indexes.get(i + fetch_distance) is some(test_index) { @prefetch(test_index) }
    if i >= 0 { visit(i, @checkpoints(test_indexes[i])) }
  }
}

const fetch_distance = 2

inline fn Suite.prefetch(self, test_index: Int) {
  each = @tests[test_index]
  store = @stores[each.store]
  for at in each.place.start..each.place.end + row_size by row_size { store.prefetch(at) }
}

pub fn Suite.empty_bitmap(self) -> Bitmap { Bitmap.new(@bitmap_size) }

// Returns their positions, in the input's order.
pub fn Suite.required_tests(self) -> List<Int> {
  claim every test_index, each in @tests { result.has(test_index) == each.is_required }

  var required = List<Int>()
  for test_index, each in @tests {
    if each.is_required { required.push(test_index) }
  }

  required
}

pub fn Suite.reached_by_required(self) -> Bitmap {
  var reached = @empty_bitmap()
  for test_index in @required_tests() { reached.add(@checkpoints(test_index)) }
  reached
}

// Returns the number that the input gave to the checkpoint at a position of a Bitmap.
pub fn Suite.checkpoint_at(self, position: Size) -> Checkpoint {
  some(originals) = @original_blocks else return u64(position)
  if position < near_limit { return u64(position) }
  u64(originals[position / block_size - near_blocks]) * block_size + u64(position % block_size)
}
