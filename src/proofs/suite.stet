// Why counting a stored set's positions is counting the checkpoints that the input lists.
part of suite

// Apart from what required tests reach, a test holds a position just if it reaches its checkpoint.
pub proof fn position_is_checkpoint(suite: Suite, position: Int) {
  spec checkpoint = suite.numbering.checkpoint_of(position)
  spec is_used = 0 <= position < suite.numbering.end()

  require Int.min_value() <= position <= Int.max_value()

  claim suite.reached_by_required.has(position)
    == (is_used and rules.required_reach(suite.entries(), checkpoint))
  claim every test in 0..suite.tests.size {
    if suite.holds(test, position) { is_used and rules.reaches(suite.entries(), test, checkpoint) }
  }

  claim every test in 0..suite.tests.size {
    if is_used and rules.reaches(suite.entries(), test, checkpoint) {
      suite.holds(test, position) or suite.reached_by_required.has(position)
    }
  }
}

pub proof fn checkpoint_has_position(suite: Suite, test: Int, checkpoint: Int) {
  require rules.reaches(suite.entries(), test, checkpoint)
  claim suite.numbering.has_place_for(checkpoint)
}

pub proof fn adds_the_same(suite: Suite, others: [Int], test: Int, position: Int) {
  require Int.min_value() <= position <= Int.max_value()
  claim (suite.holds(test, position) and not suite.covers(others, position))
    == (0 <= position < suite.numbering.end()
      and rules.adds(suite.entries(), others, test, suite.numbering.checkpoint_of(position)))
}

// Any count of the positions that a test would add is its gain.
pub proof fn gain_is_counted(suite: Suite, others: [Int], test: Int, f: fn(Int) -> Bool) {
  require every position: Int {
    f(position) == (suite.holds(test, position) and not suite.covers(others, position))
  }

  claim count_positions(f) == rules.gain(suite.entries(), others, test)

  entries = suite.entries()
  prove every position in 0..position_limit {
    f(position)
      == (position < suite.numbering.end()
        and rules.adds(entries, others, test, suite.numbering.checkpoint_of(position)))
  } by {
    adds_the_same(suite, others, test, position)
  }

  positions.counts_agree(
    suite.numbering,
    f,
    checkpoint => rules.adds(entries, others, test, checkpoint),
  )
}
