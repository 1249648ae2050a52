// Why renumbering keeps each set's checkpoints, and every count of them.
part of numbering

// Renumbered words have a position just if the original ones had its checkpoint, and none is lost.
pub proof fn checkpoints_are_kept(numbering: Numbering, before: [Word], after: [Word]) {
  require numbering.renumbers(before, after)
  require every word in after { word.block < position_limit / block_size }
  claim every position: Int {
    words_have(after, position)
      == (0 <= position < numbering.end() and words_have(before, numbering.checkpoint_of(position)))
  }

  claim every checkpoint: u64 {
    if words_have(before, checkpoint) { numbering.has_place_for(checkpoint) }
  } by {
    if before.find_where(word => has_bit(word.bits, checkpoint - block_size * word.block))
        is some(i) {
      position = block_size * after[i].block + (checkpoint - block_size * before[i].block)
      prove numbering.checkpoint_of(position) == checkpoint and 0 <= position < numbering.end()
    }
  }
}

// If `f` picks out the positions of the checkpoints that `g` does, they count the same.
pub proof fn counts_agree(numbering: Numbering, f: fn(Int) -> Bool, g: fn(Int) -> Bool) {
  require every position in 0..position_limit {
    f(position) == (position < numbering.end() and g(numbering.checkpoint_of(position)))
  }

  require every checkpoint in 0..1 << 64 {
    if g(checkpoint) { numbering.has_place_for(checkpoint) }
  }

  claim count_positions(f) == count_in(0, 1 << 64, g)

  end = numbering.end()
  after = numbering.checkpoint_of(end - 1) + 1
  first_counts_agree(numbering, f, g, end)
  bits.count_splits(0, end, position_limit, f)
  bits.count_is_zero(end, position_limit, f)
  prove every position in 0..end - 1 { numbering.checkpoint_of(position) < after }
}

proof fn first_counts_agree(
  numbering: Numbering,
  f: fn(Int) -> Bool,
  g: fn(Int) -> Bool,
  count: Int,
) {
  require every position in 0..numbering.end() {
    f(position) == g(numbering.checkpoint_of(position))
  }

  require every checkpoint in 0..1 << 64 {
    if g(checkpoint) { numbering.has_place_for(checkpoint) }
  }

  require 0 <= count <= numbering.end()
  decreases count
  claim count_in(0, count, f) == count_in(0, numbering.checkpoint_of(count - 1) + 1, g)

  if count == 0 { return }
  first_counts_agree(numbering, f, g, count - 1)
  (from, last) = (numbering.checkpoint_of(count - 2) + 1, numbering.checkpoint_of(count - 1))
  prove every position in 0..numbering.end() {
    not (from <= numbering.checkpoint_of(position) < last)
  }

  bits.count_splits(0, from, last, g)
  bits.count_is_zero(from, last, g)
}
