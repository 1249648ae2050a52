// Why two sweeps over the turns remove the same picks as taking each turn in full would.
part of redundant

// It has each number in 0..count once.
spec fn is_order_of(order: [Int], count: Int) -> Bool {
  order.size == count
    and (every j, number in order {
      0 <= number < count and every i in 0..j { order[i] != number }
    })
    and every number in 0..count { order.has(number) }
}

spec fn is_removal_order(entries: [rules.Entry], picks: [Int], turns: [Int]) -> Bool {
  is_order_of(turns, picks.size) and every j, later in turns {
    every i in 0..j { rules.goes_first(entries, picks, turns[i], later) }
  }
}

// A required test has the position, or the test of some turn from `first` on does.
spec fn is_held_from(suite: Suite, turn_tests: [Int], first: Int, position: Int) -> Bool {
  suite.reached_by_required.has(position)
    or any turn, test in turn_tests { turn >= first and suite.holds(test, position) }
}

// A test that stayed at some turn before `end` has the position.
spec fn is_held(suite: Suite, turn_tests: [Int], staying: [Int], end: Int, position: Int) -> Bool {
  any turn, test in turn_tests {
    turn < end and staying.has(turn) and suite.holds(test, position)
  }
}

spec fn is_last_chance(suite: Suite, turn_tests: [Int], turn: Int, position: Int) -> Bool {
  0 <= turn < turn_tests.size
    and suite.holds(turn_tests[turn], position)
    and not is_held_from(suite, turn_tests, turn + 1, position)
}

spec fn are_last_chances(suite: Suite, turn_tests: [Int], turn: Int, patches: Patches) -> Bool {
  opaque
  every position: Int {
    patches.has(position) == is_last_chance(suite, turn_tests, turn, position)
  }
}

spec fn is_needed_for(
  suite: Suite,
  turn_tests: [Int],
  staying: [Int],
  turn: Int,
  position: Int,
) -> Bool {
  is_last_chance(suite, turn_tests, turn, position)
    and not is_held(suite, turn_tests, staying, turn, position)
}

spec fn is_needed_at(suite: Suite, turn_tests: [Int], staying: [Int], turn: Int) -> Bool {
  opaque
  any position in 0..position_limit { is_needed_for(suite, turn_tests, staying, turn, position) }
}

proof fn count_says_if_needed(
  suite: Suite,
  turn_tests: [Int],
  staying: [Int],
  turn: Int,
  patches: Patches,
  reached: bitmap.Bitmap,
) {
  require are_last_chances(suite, turn_tests, turn, patches)
  require every position: Int {
    reached.has(position) == is_held(suite, turn_tests, staying, turn, position)
  }

  claim (bits.count_positions(position => patches.has(position) and not reached.has(position)) > 0)
    == is_needed_at(suite, turn_tests, staying, turn)
}

proof fn later_turn_changes_nothing(suite: Suite, turn_tests: [Int], staying: [Int], turn: Int) {
  claim every earlier in 0..turn + 1 {
    is_needed_at(suite, turn_tests, staying + [turn], earlier)
      == is_needed_at(suite, turn_tests, staying, earlier)
  }
}

spec fn are_turns(
  suite: Suite,
  picks: [Int],
  turns: [Int],
  turn_tests: [Int],
  staying_turns: [Int],
  staying: [Int],
) -> Bool {
  is_removal_order(suite.entries(), picks, turns)
    and turn_tests.size == turns.size
    and every turn, pick in turns {
      turn_tests[turn] == picks[pick] and staying.has(pick) == staying_turns.has(turn)
    }
}

proof fn position_is_needed_alike(
  suite: Suite,
  picks: [Int],
  turns: [Int],
  turn_tests: [Int],
  staying_turns: [Int],
  staying: [Int],
  turn: Int,
  position: Int,
) {
  require are_turns(suite, picks, turns, turn_tests, staying_turns, staying),
    0 <= turn < turns.size,
    0 <= position < position_limit

  spec checkpoint = suite.numbering.checkpoint_of(position)
  claim is_needed_for(suite, turn_tests, staying_turns, turn, position)
    == (position < suite.numbering.end()
      and rules.is_last_to_reach(suite.entries(), picks, staying, turns[turn], checkpoint))

  suites.position_is_checkpoint(suite, position)
  prove every other, pick in turns {
    rules.goes_first(suite.entries(), picks, turns[turn], pick) == (turn < other)
  }
}

proof fn turn_is_needed_alike(
  suite: Suite,
  picks: [Int],
  turns: [Int],
  turn_tests: [Int],
  staying_turns: [Int],
  staying: [Int],
  turn: Int,
) {
  require are_turns(suite, picks, turns, turn_tests, staying_turns, staying), 0 <= turn < turns.size
  claim is_needed_at(suite, turn_tests, staying_turns, turn)
    == rules.is_needed(suite.entries(), picks, staying, turns[turn])

  prove every position in 0..position_limit {
    is_needed_for(suite, turn_tests, staying_turns, turn, position)
      == (position < suite.numbering.end()
        and rules.is_last_to_reach(
          suite.entries(),
          picks,
          staying,
          turns[turn],
          suite.numbering.checkpoint_of(position),
        ))
  } by {
    position_is_needed_alike(
      suite, picks, turns, turn_tests, staying_turns, staying, turn, position,
    )
  }
}

proof fn turns_are_picks(
  suite: Suite,
  picks: [Int],
  turns: [Int],
  turn_tests: [Int],
  staying_turns: [Int],
  staying: [Int],
) {
  require are_turns(suite, picks, turns, turn_tests, staying_turns, staying)
  require every turn in 0..turns.size {
    staying_turns.has(turn) == is_needed_at(suite, turn_tests, staying_turns, turn)
  }

  claim every pick in 0..picks.size {
    staying.has(pick) == rules.is_needed(suite.entries(), picks, staying, pick)
  } by {
    if turns.find(pick) is some(turn) {
      turn_is_needed_alike(suite, picks, turns, turn_tests, staying_turns, staying, turn)
    }
  }
}
