// Why a plan's reasons and counts are true.
part of plan

// A required test has the position, or two of the first `count` kept tests do.
spec fn is_shared(suite: Suite, kept: [Int], count: Int, position: Int) -> Bool {
  suite.reached_by_required.has(position) or any j, test in kept {
    j < count and suite.holds(test, position) and any i in 0..j { suite.holds(kept[i], position) }
  }
}

spec fn has_once(kept: [Int], test: Int) -> Bool {
  kept.has(test) and every j, later in kept {
    every i in 0..j { kept[i] != later }
  }
}

proof fn unshared_is_own(suite: Suite, kept: [Int], test: Int) {
  require has_once(kept, test)

  spec others = kept.filter(other => other != test)
  claim every position: Int {
    if suite.holds(test, position) {
      is_shared(suite, kept, kept.size, position) == suite.covers(others, position)
    }
  }
}

proof fn lowest_is_lowest(suite: Suite, others: [Int], test: Int, lowest: Size) {
  spec checkpoint = suite.numbering.checkpoint_of(lowest)

  require suite.holds(test, lowest) and not suite.covers(others, lowest)
  require every position: Int {
    position >= lowest or not suite.holds(test, position) or suite.covers(others, position)
  }

  claim rules.adds(suite.entries(), others, test, checkpoint)
  claim every lower in 0..checkpoint { not rules.adds(suite.entries(), others, test, lower) } by {
    suites.checkpoint_has_position(suite, test, lower)
  }

  suites.adds_the_same(suite, others, test, lowest)
  prove every position in 0..suite.numbering.end() {
    suite.numbering.checkpoint_of(position) >= checkpoint
      or not rules.adds(suite.entries(), others, test, suite.numbering.checkpoint_of(position))
  } by {
    suites.adds_the_same(suite, others, test, position)
    if position > lowest { numbering.order_is_kept(suite.numbering, lowest, position) }
  }
}

proof fn nothing_is_missing(suite: Suite, kept: [Int], reached: Bitmap) {
  require rules.lose_nothing(suite.entries(), kept)
  require every position: Int { reached.has(position) == suite.covers(kept, position) }
  claim every test in 0..suite.tests.size { has_test(reached, suite, test) } by {
    prove every position: Int {
      if suite.holds(test, position) { reached.has(position) }
    } by {
      suites.adds_the_same(suite, kept, test, position)
    }
  }
}

proof fn all_are_counted(suite: Suite, kept: [Int], reached: Bitmap) {
  require every test in 0..suite.tests.size { has_test(reached, suite, test) }
  require every position: Int { reached.has(position) == suite.covers(kept, position) }
  claim count_positions(position => reached.has(position))
    == rules.checkpoint_count(suite.entries())

  entries = suite.entries()
  prove every position in 0..position_limit {
    reached.has(position)
      == (position < suite.numbering.end()
        and rules.is_reached(entries, suite.numbering.checkpoint_of(position)))
  } by {
    suites.position_is_checkpoint(suite, position)
  }

  prove every checkpoint in 0..1 << 64 {
    if rules.is_reached(entries, checkpoint) { suite.numbering.has_place_for(checkpoint) }
  } by {
    prove every test in 0..entries.size {
      if rules.reaches(entries, test, checkpoint) { suite.numbering.has_place_for(checkpoint) }
    } by {
      suites.checkpoint_has_position(suite, test, checkpoint)
    }
  }

  numbering.counts_agree(
    suite.numbering,
    position => reached.has(position),
    checkpoint => rules.is_reached(entries, checkpoint),
  )
}

proof fn list_loses_nothing(suite: [Entry], required: [Int], kept: [Int]) {
  require rules.lose_nothing(suite, kept),
    every test, entry in suite { required.has(test) == entry.is_required }
  claim every test in 0..suite.size {
    every checkpoint: u64 {
      if rules.reaches(suite, test, checkpoint) {
        any chosen in required + kept { rules.reaches(suite, chosen, checkpoint) }
      }
    }
  }

  prove every chosen in required { (required + kept).has(chosen) }
  prove every chosen in kept { (required + kept).has(chosen) }
}

proof fn picked_is_decided(
  suite: [Entry],
  a: Plan,
  picks: [Int],
  staying: [Int],
  b: Plan,
  other_picks: [Int],
  other_staying: [Int],
) {
  require a.is_right_for(suite), a.has_picks(suite, picks, staying)
  require b.is_right_for(suite), b.has_picks(suite, other_picks, other_staying)
  claim a.picked == b.picked and a.removed_count == b.removed_count

  unfold a.has_picks(suite, picks, staying)
  unfold b.has_picks(suite, other_picks, other_staying)
  rules.picks_are_decided(suite, picks, other_picks)
  rules.staying_is_decided(suite, picks, staying, other_staying)
  prove a.kept() == b.kept() and a.picked.size == b.picked.size
  prove every j, pick in a.picked { pick == b.picked[j] } by {
    other = b.picked[j]
    prove pick.test_index == a.kept()[j] == other.test_index
    unfold rules.alone_reaches(
      suite,
      a.kept(),
      pick.test_index,
      pick.only_by.count,
      pick.only_by.lowest,
    )
    unfold rules.alone_reaches(
      suite,
      a.kept(),
      pick.test_index,
      other.only_by.count,
      other.only_by.lowest,
    )
  }
}
