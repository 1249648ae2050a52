// Why sorted checkpoints make one word for each block.
part of words

// How many blocks the first `count` checkpoints are in, if they're sorted.
spec fn blocks_in(checkpoints: [u64], count: Int) -> Int {
  decreases count
  claim result >= 0

  if not (0 < count <= checkpoints.size) { return 0 }
  is_new = count == 1 or checkpoints[count - 1] / block_size != checkpoints[count - 2] / block_size
  blocks_in(checkpoints, count - 1) + Int(is_new)
}

spec fn are_words_of(words: [Word], checkpoints: [u64]) -> Bool {
  are_rising(words)
    and (every word in words { word.block < block_limit })
    and every checkpoint: u64 { words_have(words, checkpoint) == checkpoints.has(checkpoint) }
}

proof fn checkpoint_is_added(before: [Word], after: [Word], earlier: [u64], checkpoint: u64) {
  spec (block, bit) = (Int(checkpoint / block_size), Int(checkpoint % block_size))

  require are_words_of(before, earlier)
  require if before.last() is some(last) and last.block >= block {
    last.block == block
      and after == before[..before.size - 1] + [Word { block, bits: last.bits | (u64(1) << bit) }]
  } else {
    after == before + [Word { block, bits: u64(1) << bit }]
  }

  claim are_words_of(after, earlier + [checkpoint])
}
