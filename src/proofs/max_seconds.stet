// Why one sweep from the shortest test up raises the limit just far enough.
part of max_seconds

spec fn are_over_and_sorted(suite: [Entry], limit: Seconds?, tests: [Int]) -> Bool {
  every j, test in tests {
    0 <= test < suite.size and rules.is_over(suite, limit, test) and every i in 0..j {
      rules.nanoseconds(suite, tests[i]) <= rules.nanoseconds(suite, test)
    }
  }
}

// Only tests in `rest` add anything to `taken`. That's `picked`, and then any tests over the limit
// that were needed, of which the longest takes `length`.
spec fn has_taken(
  suite: [Entry],
  limit: Seconds?,
  picked: [Int],
  taken: [Int],
  length: Seconds?,
  rest: [Int],
) -> Bool {
  opaque
  (every test in 0..suite.size { rest.has(test) or rules.gain(suite, taken, test) == 0 })
    and match length {
      some(longest) => limit is some(given)
        and longest > given
        and rules.needs_length(suite, longest.units)
        and (every test in taken { rules.nanoseconds(suite, test) <= longest.units })
        and every test in rest { rules.nanoseconds(suite, test) >= longest.units }
      none => taken == picked
    }
}

proof fn next_is_taken(
  suite: Suite,
  limit: Seconds?,
  picked: [Int],
  taken: [Int],
  length: Seconds?,
  useful: [Int],
  i: Int,
) {
  spec entries = suite.entries()

  require 0 <= i < useful.size, every test in picked { not rules.is_over(entries, limit, test) }
  require are_over_and_sorted(entries, limit, useful)
  require has_taken(entries, limit, picked, taken, length, useful[i..])

  spec next = useful[i]
  claim if rules.gain(entries, taken, next) > 0 {
    has_taken(entries, limit, picked, taken + [next], suite.tests[next].duration, useful[i + 1..])
  } else {
    has_taken(entries, limit, picked, taken, length, useful[i + 1..])
  }

  if rules.gain(entries, taken, next) == 0 { return }
  rules.shortest_useful_test_is_needed(entries, taken, next)
  rules.gains_stay_zero(entries, taken, next)
}

proof fn all_are_taken(
  suite: [Entry],
  limit: Seconds?,
  picked: [Int],
  taken: [Int],
  length: Seconds?,
) {
  require is_used_up(suite, limit, picked), has_taken(suite, limit, picked, taken, length, [])
  claim match length {
    some(longest) => Limit { given: limit, in_force: longest }.is_rightly_raised(suite, picked)
    none => is_used_up(suite, none, picked)
  }

  // `has_taken` says that the length is needed. This is why no greater one is.
  if length is some(longest) { rules.length_is_enough(suite, taken, longest.units) }
}

// Once a raised limit is used up, no test at all adds anything.
pub proof fn raised_limit_is_enough(suite: [Entry], limit: Limit, picked: [Int]) {
  require limit.is_rightly_raised(suite, picked), is_used_up(suite, limit.in_force, picked)
  claim is_used_up(suite, none, picked)

  if limit.in_force is some(length) { rules.longer_tests_add_nothing(suite, picked, length.units) }
}
