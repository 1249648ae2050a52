// Checkpoints of any size, as a list of Words: one for each block of 64 that has any of them.
// Only a test with a far checkpoint is held this way, until it can be packed.
part proofs/words

import sorted/numbers

pub type Checkpoint = u64

pub const block_size = 64
pub const block_limit = 1 << 58

// Bit i stands for checkpoint 64 * block + i.
pub data Word { block: Int, bits: u64 }

pub spec fn words_have(words: [Word], checkpoint: Int) -> Bool {
  any word in words { has_bit(word.bits, checkpoint - block_size * word.block) }
}

pub spec fn are_rising(words: [Word]) -> Bool {
  every j, word in words {
    word.block >= 0 and every i in 0..j { words[i].block < word.block }
  }
}

// Returns one word for each block, in rising order. The checkpoints may be in any order, and may
// repeat.
pub fn words_of(checkpoints: [Checkpoint]) -> List<Word> {
  claim are_rising(result)
  claim every checkpoint: u64 {
    words_have(result, checkpoint) == checkpoints.has(checkpoint)
  }

  claim every word in result { word.block < block_limit }

  if checkpoints.is_sorted() { return words_of_sorted(checkpoints) }

  var sorted = copy checkpoints
  numbers.sort_u64s(edit sorted)
  words_of_sorted(sorted)
}

simd fn words_of_sorted(checkpoints: [Checkpoint]) -> List<Word> {
  proved require every i in 1..checkpoints.size { checkpoints[i - 1] <= checkpoints[i] }
  claim are_rising(result)
  claim every checkpoint: u64 {
    words_have(result, checkpoint) == checkpoints.has(checkpoint)
  }

  claim every word in result { word.block < block_limit }

  // Every far test's words are kept until reading ends, so they're counted first, and get no
  // spare room.
  var word_count = min(checkpoints.size, 1)
  for i in 1..checkpoints.size {
    invariant word_count == blocks_in(checkpoints, i)

    word_count += Int(checkpoints[i] / block_size != checkpoints[i - 1] / block_size)
  }

  // Where a block ends can't be predicted, so each checkpoint stores its word, with no branch.
  var words = List.filled(word_count, Word { block: 0, bits: 0 })
  var at = -1, last = Word { block: -1, bits: 0 }
  for i, checkpoint in checkpoints {
    invariant if i == 0 {
      last.block == -1
    } else {
      last == words[at] and last.block == checkpoints[i - 1] / block_size
    }

    spec before = words[..at + 1]
    block = Int(checkpoint / block_size)
    starts_word = block != last.block
    earlier_bits = last.bits * u64(not starts_word)
    last = Word { block, bits: earlier_bits | (u64(1) << Int(checkpoint % block_size)) }
    at += Int(starts_word)
    words[at] = last
    proof checkpoint_is_added(before, words[..at + 1], checkpoints[..i], checkpoint)
  }

  words
}
