// Sets of checkpoints, kept as bits. The checkpoints are divided into blocks of 64.
//
// A test reaches a small part of them, so it has a list of Words, one for each block that it
// touches. A set that many tests are compared with is a Bitmap, which has every block.
import sorted/numbers

pub type Checkpoint = u64

pub const block_size = 64

// Bit i stands for checkpoint 64 * block + i.
pub data Word { block: Int, bits: u64 }

// Returns one word for each block, in rising order. The checkpoints may be in any order, and may
// repeat.
pub fn words_of(checkpoints: [Checkpoint]) -> List<Word> {
  if checkpoints.is_sorted() { return words_of_sorted(checkpoints) }

  var sorted = copy checkpoints
  numbers.sort_u64s(edit sorted)
  words_of_sorted(sorted)
}

simd fn words_of_sorted(checkpoints: [Checkpoint]) -> List<Word> {
  // The words are most of the program's memory, so they're counted first, and get no spare room.
  var word_count = min(checkpoints.size, 1)
  for i in 1..checkpoints.size {
    word_count += Int(checkpoints[i] / block_size != checkpoints[i - 1] / block_size)
  }

  // Where a block ends can't be predicted, so each checkpoint stores its word, with no branch.
  var words = List.filled(word_count, Word { block: 0, bits: 0 })
  var at = -1, last = Word { block: -1, bits: 0 }
  for checkpoint in checkpoints {
    block = Int(checkpoint / block_size)
    starts_word = block != last.block
    earlier_bits = last.bits * u64(not starts_word)
    last = Word { block, bits: earlier_bits | (u64(1) << Int(checkpoint % block_size)) }
    at += Int(starts_word)
    words[at] = last
  }

  words
}

pub type Bitmap { blocks: List<u64> }

// For claims, a checkpoint is a block and a bit.
pub spec fn reaches(words: [Word], block: Int, bit: Int) -> Bool {
  0 <= bit < block_size and any word in words { word.block == block and has_bit(word.bits, bit) }
}

pub spec fn Bitmap.has(self, block: Int, bit: Int) -> Bool {
  0 <= block < @blocks.size and 0 <= bit < block_size and has_bit(@blocks[block], bit)
}

pub fn Bitmap.new(block_count: Size) -> Bitmap {
  claim every block: Int, bit: Int { not result.has(block, bit) }

  Bitmap { blocks: List.filled(block_count, u64(0)) }
}

pub fn Bitmap.add(edit self, words: [Word]) {
  claim every block: Int, bit: Int {
    @has(block, bit) == ((old self).has(block, bit) or reaches(words, block, bit))
  }

  for word in words { @blocks[word.block] |= word.bits }
}

pub simd fn Bitmap.count(self) -> Size { @blocks.sum(bits => bits.count_ones()) }

// Counts the checkpoints of `words` that aren't in the bitmap.
pub simd fn Bitmap.count_missing(self, words: [Word]) -> Size {
  claim if result == 0 {
    every block: Int, bit: Int {
      if reaches(words, block, bit) { @has(block, bit) }
    }
  }

  var count = 0
  for at, word in words {
    invariant count >= 0
    invariant if count == 0 {
      every block: Int, bit: Int {
        if reaches(words[..at], block, bit) { @has(block, bit) }
      }
    }

    count += (word.bits & ~@blocks[word.block]).count_ones()
  }

  count
}

// Returns the checkpoints of `words` that aren't in the bitmap. No word of the result is empty.
pub fn Bitmap.missing(self, words: [Word]) -> List<Word> {
  var missing = List<Word>()
  for word in words {
    bits = word.bits & ~@blocks[word.block]
    if bits != 0 { missing.push(Word { block: word.block, bits }) }
  }

  missing
}

// Adds the checkpoints of `words` that are also in `other`.
pub fn Bitmap.add_if_in(edit self, other: Bitmap, words: [Word]) {
  for word in words { @blocks[word.block] |= word.bits & other.blocks[word.block] }
}
