// Why a plan's reasons and counts are true.
part of plan

import ../numbering

// A required test has the position, or two of the first `count` kept tests do.
spec fn is_shared(suite: Suite, kept: [Int], count: Int, position: Int) -> Bool {
  suite.reached_by_required.has(position) or any j, test in kept {
    j < count and suite.holds(test, position) and any i in 0..j { suite.holds(kept[i], position) }
  }
}

spec fn has_once(kept: [Int], test: Int) -> Bool {
  kept.has(test) and every j, later in kept {
    every i in 0..j { kept[i] != later }
  }
}

proof fn lowest_is_lowest(suite: Suite, others: [Int], test: Int, lowest: Size) {
  spec checkpoint = suite.numbering.checkpoint_of(lowest)

  require suite.holds(test, lowest) and not suite.covers(others, lowest)
  require every position: Int {
    position >= lowest or not suite.holds(test, position) or suite.covers(others, position)
  }

  claim rules.adds(suite.entries(), others, test, checkpoint)
  claim every lower in 0..checkpoint { not rules.adds(suite.entries(), others, test, lower) } by {
    suites.checkpoint_has_position(suite, test, lower)
  }

  suites.adds_the_same(suite, others, test, lowest)
}

proof fn nothing_is_missing(suite: Suite, kept: [Int], reached: Bitmap) {
  require rules.lose_nothing(suite.entries(), kept)
  require every position: Int { reached.has(position) == suite.covers(kept, position) }
  claim every test in 0..suite.tests.size { has_test(reached, suite, test) } by {
    prove every position: Int {
      if suite.holds(test, position) { reached.has(position) }
    } by {
      suites.adds_the_same(suite, kept, test, position)
    }
  }
}

proof fn all_are_counted(suite: Suite, kept: [Int], reached: Bitmap) {
  require every test in 0..suite.tests.size { has_test(reached, suite, test) }
  require every position: Int { reached.has(position) == suite.covers(kept, position) }
  claim count_positions(position => reached.has(position))
    == rules.checkpoint_count(suite.entries())

  entries = suite.entries()

  numbering.counts_agree(
    suite.numbering,
    position => reached.has(position),
    checkpoint => rules.is_reached(entries, checkpoint),
  )
}

proof fn list_loses_nothing(suite: [Entry], required: [Int], kept: [Int]) {
  require rules.lose_nothing(suite, kept),
    every test, entry in suite { required.has(test) == entry.is_required }
  claim every test in 0..suite.size {
    every checkpoint: u64 {
      if rules.reaches(suite, test, checkpoint) {
        any chosen in required + kept { rules.reaches(suite, chosen, checkpoint) }
      }
    }
  }
}

proof fn picked_is_decided(
  suite: [Entry],
  limit: Seconds?,
  a: Plan,
  picks: [Int],
  staying: [Int],
  b: Plan,
  other_picks: [Int],
  other_staying: [Int],
) {
  require a.is_right_for(suite, limit), a.has_picks(suite, limit, picks, staying)
  require b.is_right_for(suite, limit), b.has_picks(suite, limit, other_picks, other_staying)
  claim a.picked == b.picked and a.removed_count == b.removed_count

  rules.picks_are_decided(suite, limit, picks, other_picks)
  rules.staying_is_decided(suite, picks, staying, other_staying)
}
