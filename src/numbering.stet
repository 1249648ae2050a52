// Which checkpoint each position of a Bitmap stands for.
part proofs/numbering

import ./bits { count_in, count_positions, position_limit }
import ./words { Checkpoint, Word, are_rising, block_limit, block_size, words_have }

// A checkpoint below this limit is near, and its number is its position.
pub const near_limit = 1 << 24
pub const near_blocks = near_limit / block_size

pub type FarBlock = Int where near_blocks <= it < block_limit

// If the others are far apart, as addresses and hashes are, a Bitmap of them wouldn't fit in
// memory. Then their blocks are renumbered from `near_blocks`, in the same order.
pub type Numbering { pub readonly original_blocks: List<FarBlock>? }
  claim if @original_blocks is some(blocks) {
    every j, block in blocks {
      every i in 0..j { blocks[i] < block }
    }
  }

pub fn Numbering.unchanged() -> Numbering { Numbering { original_blocks: none } }

pub fn Numbering.of(far_blocks: Set<FarBlock>) -> Numbering {
  Numbering { original_blocks: far_blocks.keys().sorted() }
}

// The positions below this stand for checkpoints.
pub spec fn Numbering.end(self) -> Int {
  claim near_limit <= result <= position_limit

  some(blocks) = @original_blocks else return position_limit
  min(near_limit + block_size * blocks.size, position_limit)
}

pub spec fn Numbering.original_block(self, block: Int) -> Int {
  some(blocks) = @original_blocks else return block
  if near_blocks <= block < near_blocks + blocks.size { blocks[block - near_blocks] } else { block }
}

pub spec fn Numbering.checkpoint_of(self, position: Int) -> Int {
  opaque

  claim if position < near_limit { result == position }
  claim if 0 <= position < @end() { 0 <= result <= u64.max_value() }

  block_size * @original_block(position / block_size) + position % block_size
}

pub spec fn Numbering.has_place_for(self, checkpoint: Int) -> Bool {
  any position in 0..@end() { @checkpoint_of(position) == checkpoint }
}

// Different positions stand for different checkpoints, in the same order.
pub proof fn order_is_kept(numbering: Numbering, low: Int, high: Int) {
  require 0 <= low < high < numbering.end()
  claim numbering.checkpoint_of(low) < numbering.checkpoint_of(high)
}

// Returns the number that the input gave to the checkpoint at a position.
pub fn Numbering.checkpoint_at(self, position: Size) -> Checkpoint {
  claim result == @checkpoint_of(position)

  some(originals) = @original_blocks else return u64(position)
  if position < near_limit { return u64(position) }
  u64(originals[position / block_size - near_blocks]) * block_size + u64(position % block_size)
}

// A Numbering, with an index that goes the other way.
pub type Renumberer { pub readonly numbering: Numbering, new_blocks: Map<Int, Int> }
  claim every original, block in @new_blocks { @numbering.puts(original, block) }

spec fn Numbering.puts(self, original: Int, block: Int) -> Bool {
  block >= 0
    and @original_block(block) == original
    and if @original_blocks is some(blocks) { block < near_blocks + blocks.size }
}

pub fn Renumberer.new(take numbering: Numbering) -> Renumberer {
  var new_blocks = Map<Int, Int>()
  if numbering.original_blocks is some(blocks) {
    for rank, original in blocks { new_blocks[original] = near_blocks + rank }
  }

  Renumberer { numbering, new_blocks }
}

pub spec fn Numbering.renumbers(self, before: [Word], after: [Word]) -> Bool {
  after.size == before.size and every i, word in after {
    word.bits == before[i].bits and @puts(before[i].block, word.block)
  }
}

pub fn Renumberer.renumber(self, edit words: [Word]) {
  proved require are_rising(words)
  claim @numbering.renumbers(old words, words) and are_rising(words)

  if @numbering.original_blocks is none { return }
  for i in 0..words.size {
    if words[i].block < near_blocks { continue }
    words[i].block = @new_blocks.get(words[i].block) else panic("every far block was listed")
  }
}
