// Why the best fresh score of the highest tier is the best of all.
part of greedy

// Every score in a tier above `top` has a better ratio than this gain and duration have.
spec fn is_at_most(gain: Int, nanoseconds: Int, top: Int) -> Bool {
  opaque
  every higher: Score {
    if tier_of(higher) > top { higher.gain * nanoseconds > gain * higher.duration.units }
  }
}

proof fn score_is_at_most(own: Score, top: Int) {
  claim is_at_most(own.gain, own.duration.units, top) == (tier_of(own) <= top)

  prove every higher: Score {
    if tier_of(higher) > tier_of(own) {
      higher.gain * own.duration.units > own.gain * higher.duration.units
    }
  } by {
    tier.higher_tier_has_better_ratio(higher, own)
  }
}

// The test's true score is in the tier `top` or a lower one.
spec fn is_in_or_below(progress: Progress, test_index: Int, top: Int) -> Bool {
  is_at_most(
    progress.gain_within_limit(test_index),
    rules.nanoseconds(progress.suite.entries(), test_index),
    top,
  )
}

proof fn fresh_score_gives_tier(progress: Progress, fresh: Score, top: Int) {
  require progress.is_fresh(fresh)
  claim is_in_or_below(progress, fresh.test_index, top) == (tier_of(fresh) <= top)

  score_is_at_most(fresh, top)
}

proof fn bound_caps_tier(progress: Progress, bound: Score) {
  require progress.is_bound(bound)
  claim is_in_or_below(progress, bound.test_index, tier_of(bound))

  score_is_at_most(bound, tier_of(bound))
}

// It waits in a tier below `ceiling`, which is no lower than its true one.
spec fn is_waiting(
  progress: Progress,
  waiting: [List<Int>],
  ceiling: Int,
  test_index: Int,
) -> Bool {
  any k, tests in waiting {
    k < ceiling and tests.has(test_index) and is_in_or_below(progress, test_index, k)
  }
}

spec fn has_test(candidates: [Candidate], test_index: Int) -> Bool {
  any candidate in candidates { candidate.score.test_index == test_index }
}

spec fn can_contend(progress: Progress, current: Int, candidate: Candidate) -> Bool {
  progress.is_sound(candidate) and tier_of(candidate.score) == current
}

spec fn Selection.is_sound(self) -> Bool {
  every candidate in @contenders.all() { can_contend(@progress, @current_tier, candidate) }
}

// The test adds nothing, or it's a contender, or it waits in a lower tier.
spec fn Selection.has_filed(self, test_index: Int) -> Bool {
  opaque
  @progress.gain_within_limit(test_index) == 0
    or has_test(@contenders.all(), test_index)
    or is_waiting(@progress, @waiting, @current_tier, test_index)
}

spec fn Selection.has_filed_all(self) -> Bool {
  every test_index in 0..@progress.suite.tests.size { @has_filed(test_index) }
}

// Nothing has been picked since, and no test has been forgotten.
spec fn Selection.keeps(self, before: Selection) -> Bool {
  identical(@progress, before.progress)
    and @current_tier == before.current_tier
    and every test_index: Int {
      if before.has_filed(test_index) { @has_filed(test_index) }
    }
}

// Each test that adds anything waits in a tier below `ceiling`.
spec fn Selection.all_wait(self, ceiling: Int) -> Bool {
  @contenders.all().is_empty() and every test_index in 0..@progress.suite.tests.size {
    @progress.gain_within_limit(test_index) == 0
      or is_waiting(@progress, @waiting, ceiling, test_index)
  }
}

// The job has filed the test, if that's in the current tier or a lower one.
spec fn CountedJob.has_filed(self, progress: Progress, current: Int, test_index: Int) -> Bool {
  progress.gain_within_limit(test_index) == 0
    or not is_in_or_below(progress, test_index, current)
    or has_test(@contenders, test_index)
    or any entry in @lowered { entry.1 == test_index and entry.0 < current }
}

spec fn CountedJob.is_sound(self, progress: Progress, current: Int) -> Bool {
  (every candidate in @contenders { can_contend(progress, current, candidate) })
    and every entry in @lowered { is_in_or_below(progress, entry.1, entry.0) }
}

spec fn CountedJob.has_counted(self, progress: Progress, current: Int, job: [Int]) -> Bool {
  opaque
  @is_sound(progress, current)
    and every test_index in job { @has_filed(progress, current, test_index) }
}

spec fn Selection.has_filed_batch(self, batch: [Int]) -> Bool {
  every test_index in batch {
    if is_in_or_below(@progress, test_index, @current_tier) { @has_filed(test_index) }
  }
}

// `rest` is the selection with its best contender taken out.
proof fn best_is_next_pick(rest: Selection, best: Candidate) {
  spec (entries, picked, index) =
    (rest.progress.suite.entries(), tests_of(rest.progress.picks), best.score.test_index)

  require rest.is_sound(),
    can_contend(rest.progress, rest.current_tier, best),
    rest.progress.is_fresh(best.score)
  require every other in rest.contenders.all() { not score.beats(other.score, best.score) }
  require every other in 0..entries.size { other == index or rest.has_filed(other) }

  claim rules.is_next_pick(entries, rest.progress.limit.given, picked, index)

  prove every other in 0..entries.size {
    other == index
      or rules.gain(entries, picked, other) == 0
      or rules.is_over_raised_limit(entries, rest.progress.limit.given, other)
      or rules.is_ahead(entries, rest.progress.limit.given, picked, index, other)
  } by {
    if rest.contenders.all().first_where(each => each.score.test_index == other) is some(rival) {
      best_beats_rival(rest.progress, best.score, rival.score)
    }
  }
}

proof fn best_beats_rival(progress: Progress, best: Score, rival: Score) {
  require progress.is_fresh(best), progress.is_bound(rival), best.test_index != rival.test_index
  require not score.beats(rival, best), progress.gain_within_limit(rival.test_index) > 0
  claim rules.is_better(
    progress.suite.entries(),
    tests_of(progress.picks),
    best.test_index,
    rival.test_index,
  )

  // The rival's score may be stale, but its true one is no better.
  score.stale_score_is_a_bound(best, rival, progress.gain_within_limit(rival.test_index))
}

proof fn pick_keeps_the_rest(before: Selection, after: Selection, picked: Int) {
  require after.progress.follows(before.progress, picked), before.is_sound()
  require after.current_tier == before.current_tier, after.waiting == before.waiting
  require identical(after.contenders, before.contenders)
  require every other in 0..before.progress.suite.tests.size {
    other == picked or before.has_filed(other)
  }

  claim after.is_sound() and after.has_filed_all()

  progress.pick_keeps_bounds(before.progress, after.progress, picked)
  prove every other in 0..before.progress.suite.tests.size { after.has_filed(other) } by {
    prove every k in 0..before.waiting.size {
      if is_in_or_below(before.progress, other, k) { is_in_or_below(after.progress, other, k) }
    }
  }
}
