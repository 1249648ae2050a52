// Why a remainder counts as its whole test does, a pick keeps the earlier ones right, and the limit
// is raised just far enough.
part of progress

proof fn remainder_is_counted(progress: Progress, patches: Patches, test_index: Int) {
  require progress.is_remainder(patches, test_index), not progress.passes_over(test_index)

  spec reached = progress.reached
  claim count_positions(position => patches.has(position) and not reached.has(position))
    == progress.true_gain(test_index)

  suite.gain_is_counted(
    progress.suite,
    tests_of(progress.picks),
    test_index,
    position => patches.has(position) and not reached.has(position),
  )
}

proof fn pick_is_right(progress: Progress, pick: Pick) {
  spec (entries, picks) = (progress.suite.entries(), progress.picks)

  require rules.is_next_pick(entries, progress.limit, tests_of(picks), pick.test_index),
    pick.gain == progress.true_gain(pick.test_index)

  claim tests_of(picks + [pick]) == tests_of(picks) + [Int(pick.test_index)]
  claim are_right(entries, progress.limit, picks + [pick])
}

spec fn Progress.are_long_and_sorted(self, tests: [Int]) -> Bool {
  entries = @suite.entries()
  every j, test in tests {
    0 <= test < entries.size and rules.is_over(entries, @limit, test) and every i in 0..j {
      rules.nanoseconds(entries, tests[i]) <= rules.nanoseconds(entries, test)
    }
  }
}

// Only tests in `rest` add anything to `taken`. That's the picks, and then any longer tests that
// were needed, of which the longest takes `length`.
spec fn Progress.has_taken(self, taken: [Int], length: Seconds?, rest: [Int]) -> Bool {
  opaque
  entries = @suite.entries()
  (every test in 0..entries.size { rest.has(test) or rules.gain(entries, taken, test) == 0 })
    and match length {
      some(longest) => @limit is some(given)
        and longest > given
        and rules.needs_length(entries, longest.units)
        and (every test in taken { rules.nanoseconds(entries, test) <= longest.units })
        and every test in rest { rules.nanoseconds(entries, test) >= longest.units }
      none => taken == tests_of(@picks)
    }
}

proof fn next_is_taken(progress: Progress, taken: [Int], length: Seconds?, useful: [Int], i: Int) {
  require 0 <= i < useful.size, progress.raised_limit is none
  require progress.are_long_and_sorted(useful), progress.has_taken(taken, length, useful[i..])

  spec (entries, next) = (progress.suite.entries(), useful[i])
  claim if rules.gain(entries, taken, next) > 0 {
    progress.has_taken(taken + [next], progress.suite.tests[next].duration, useful[i + 1..])
  } else {
    progress.has_taken(taken, length, useful[i + 1..])
  }

  if rules.gain(entries, taken, next) == 0 { return }
  rules.shortest_useful_test_is_needed(entries, taken, next)
  rules.gains_stay_zero(entries, taken, next)
}

proof fn all_are_taken(progress: Progress, taken: [Int], length: Seconds?) {
  require progress.needs_none_within_limit(), progress.has_taken(taken, length, [])

  spec entries = progress.suite.entries()
  claim match length {
    some(longest) => progress.can_raise_limit_to(longest)
    none => every test in 0..entries.size {
      rules.gain(entries, tests_of(progress.picks), test) == 0
    }
  }

  if length is some(longest) { rules.length_is_enough(entries, taken, longest.units) }
}
