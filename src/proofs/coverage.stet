// Why counting a bitmap's positions is counting what some tests reach.
part of coverage

import ../bits { count_positions, position_limit }
import ../numbering
import ../packed { Packed }

spec fn size_of(bitmap: Bitmap) -> Int { count_positions(position => bitmap.has(position)) }

spec fn is_reach_of(reached: Bitmap, suite: Suite, tests: [Int]) -> Bool {
  every position: Int { reached.has(position) == suite.covers(tests, position) }
}

proof fn reach_is_counted(suite: Suite, tests: [Int], reached: Bitmap) {
  require is_reach_of(reached, suite, tests)
  claim size_of(reached) == rules.reached_count(suite.entries(), tests)

  entries = suite.entries()

  numbering.counts_agree(
    suite.numbering,
    position => reached.has(position),
    checkpoint => rules.run_reaches(entries, tests, checkpoint),
  )
}

proof fn the_rest_is_unreached(suite: [Entry], tests: [Int]) {
  claim rules.reached_count(suite, tests) + rules.unreached_count(suite, tests)
    == rules.checkpoint_count(suite)
}

proof fn missing_is_added(before: Bitmap, set: Packed, after: Bitmap) {
  require every position: Int {
    after.has(position) == (before.has(position) or set.has(position))
  }

  claim size_of(after)
    == size_of(before) + count_positions(position => set.has(position) and not before.has(position))

  bits.counts_add_up(
    0,
    position_limit,
    position => before.has(position),
    position => set.has(position) and not before.has(position),
    position => after.has(position),
  )
}
