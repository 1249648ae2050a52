// The full suite of tests, in the form that selection works on.
import parallel
import ./bitmap { Bitmap, Checkpoint, Word, block_size }
import ./score { Seconds }

pub data Test { name: Text, duration: Seconds, is_required: Bool, words: List<Word> }

// If the checkpoints are far apart, as addresses and hashes are, a Bitmap of them wouldn't fit in
// memory. Then the words' blocks are renumbered from 0, in the same order.
pub type Suite {
  pub readonly tests: List<Test>,
  block_count: Size,
  original_blocks: List<Int>? = none,  // It's none if they weren't renumbered.
}

// How many parts a pass over every test is cut into, for the threads to share.
const part_count = 16

// Each test's words have to be in rising order.
pub fn Suite.new(take tests: List<Test>) -> Suite {
  highest_block = tests.filter_map(each => each.words.last()?.block).max() else -1
  word_count = tests.sum(each => each.words.size)
  if highest_block < word_count { return Suite { tests, block_count: highest_block + 1 } }

  original_blocks = blocks_in_use(tests)
  var renumbered = Map<Int, Int>()
  for block, original in original_blocks { renumbered[original] = block }

  tests.parallel_each((_, edit each) => {
    for edit word in each.words {
      word.block = renumbered.get(word.block) else panic("every block in use was listed")
    }
  })

  Suite { tests, block_count: original_blocks.size, original_blocks }
}

fn blocks_in_use(tests: [Test]) -> List<Int> {
  blocks = parallel.fold(
    tests.size,
    part_count,
    Set<Int>(),
    (edit found, i) => {
      for word in tests[i].words { found.add(word.block) }
    },
    (edit found, take later) => found.add_all(later),
  )

  blocks.keys().sorted()
}

pub fn Suite.empty_bitmap(self) -> Bitmap { Bitmap.new(@block_count) }

// Returns their positions, in the input's order.
pub fn Suite.required_tests(self) -> List<Int> {
  claim every test_index, each in @tests { result.has(test_index) == each.is_required }

  var required = List<Int>()
  for test_index, each in @tests {
    if each.is_required { required.push(test_index) }
  }

  required
}

pub fn Suite.reached_by_required(self) -> Bitmap {
  var reached = @empty_bitmap()
  for each in @tests {
    if each.is_required { reached.add(each.words) }
  }

  reached
}

// Returns the number that the input gave to a word's lowest checkpoint.
pub fn Suite.first_checkpoint(self, word: Word) -> Checkpoint {
  require word.bits != 0

  block = if @original_blocks is some(originals) { originals[word.block] } else { word.block }
  u64(block) * block_size + u64(word.bits.trailing_zeros())
}
