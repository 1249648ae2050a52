// The picks so far, and what a test would add to them. Only the right pick can be made here.
part proofs/progress

import ./bitmap { Bitmap, Patches }
import ./bits { count_positions }
import ./max_seconds { Limit }
import ./rules
import ./score { Gain, Score }
import ./seconds { Seconds }
import ./suite { Suite }

pub data Pick { test_index: Size, gain: Gain }

pub spec fn tests_of(picks: [Pick]) -> List<Int> { picks.map(pick => Int(pick.test_index)) }

// Each is the pick that plain greedy selection makes after the earlier ones, with its true gain.
pub spec fn are_right(entries: [rules.Entry], limit: Seconds?, picks: [Pick]) -> Bool {
  opaque
  every i, pick in picks {
    rules.is_next_pick(entries, limit, tests_of(picks)[..i], pick.test_index)
      and pick.gain == rules.gain(entries, tests_of(picks)[..i], pick.test_index)
  }
}

pub type Progress {
  pub readonly suite: read Suite,
  pub readonly limit: Limit,
  reached: Bitmap,
  pub readonly picks: List<Pick>,
}
  claim are_right(@suite.entries(), @limit.given, @picks)
  claim @limit.in_force == @limit.given
    or @limit.is_rightly_raised(@suite.entries(), tests_of(@picks))
  claim every test_index in tests_of(@picks) { not @is_over(test_index) }
  claim every position: Int {
    @reached.has(position) == @suite.covers(tests_of(@picks), position)
  }

// A test that may be picked soon. Its score is fresh if no test has been picked since it was
// counted.
pub data Candidate {
  score: Score,
  picks_when_counted: Size,

  // The checkpoints that were new when it became a candidate, unless they'd take more memory than
  // the whole test does. Counting just these is what keeps one thread's share of the work small.
  remainder: Patches? = none,
}

const patch_bytes = 16

// The test is over the limit that's in force.
pub spec fn Progress.is_over(self, test_index: Int) -> Bool {
  rules.is_over(@suite.entries(), @limit.in_force, test_index)
}

// It's what the test would add now, or 0 if it's over the limit that's in force.
pub spec fn Progress.gain_within_limit(self, test_index: Int) -> Int {
  if @is_over(test_index) { return 0 }
  rules.gain(@suite.entries(), tests_of(@picks), test_index)
}

pub spec fn Progress.is_fresh(self, score: Score) -> Bool {
  @is_bound(score) and score.gain == @gain_within_limit(score.test_index)
}

// It's the test's score, or one that it had earlier.
pub spec fn Progress.is_bound(self, score: Score) -> Bool {
  score.test_index < @suite.tests.size
    and not @is_over(score.test_index)
    and score.duration == @suite.tests[score.test_index].duration
    and score.gain >= @gain_within_limit(score.test_index)
}

// The patches would add just what the whole test would.
pub spec fn Progress.is_remainder(self, remainder: Patches?, test_index: Int) -> Bool {
  opaque
  some(patches) = remainder else return true
  every position: Int {
    @reached.has(position) or patches.has(position) == @suite.holds(test_index, position)
  }
}

pub spec fn Progress.is_sound(self, candidate: Candidate) -> Bool {
  @is_bound(candidate.score)
    and @is_remainder(candidate.remainder, candidate.score.test_index)
    and candidate.picks_when_counted <= @picks.size
    and if candidate.picks_when_counted == @picks.size { @is_fresh(candidate.score) }
}

// The required tests count as already picked.
pub fn Progress.new(suite: Suite, limit: Seconds?) -> Progress {
  claim identical(result.suite, suite) and result.picks.is_empty()
  claim result.limit.given == limit and result.limit.in_force == limit

  Progress { suite, limit: Limit.new(limit), reached: suite.reached_by_required, picks: [] }
}

// Returns false, and leaves the limit alone, if no checkpoint is still unreached.
pub fn Progress.raise_limit(edit self) -> Bool {
  proved require @limit.in_force == @limit.given
  proved require max_seconds.is_used_up(@suite.entries(), @limit.given, tests_of(@picks))
  claim identical(@suite, old @suite) and @picks == old @picks and @limit.given == old @limit.given
  claim if result {
    @limit.is_rightly_raised(@suite.entries(), tests_of(@picks))
  } else {
    @limit == old @limit and max_seconds.is_used_up(@suite.entries(), none, tests_of(@picks))
  }

  @limit = @limit.raised(@suite, @reached, proof_only(tests_of(@picks))) else return false
  true
}

// A test that adds nothing, or is over the limit that's in force, has no score.
pub inline fn Progress.score_of(self, test_index: Int) -> Score? {
  claim match result {
    some(found) => found.test_index == test_index and @is_fresh(found)
    none => @gain_within_limit(test_index) == 0
  }

  each = @suite.tests[test_index]
  if max_seconds.is_over(each, @limit.in_force) { return none }
  gain = try Gain.of(@suite.gain(@reached, proof_only(tests_of(@picks)), test_index))
  Score { gain, duration: each.duration, test_index }
}

pub fn Progress.candidate(self, fresh: Score) -> Candidate {
  proved require @is_fresh(fresh)
  claim result.score == fresh and @is_sound(result)

  checkpoints = @suite.checkpoints(fresh.test_index)
  var candidate = Candidate { score: fresh, picks_when_counted: @picks.size }
  if fresh.gain <= checkpoints.size / patch_bytes {
    candidate.remainder = @reached.missing(checkpoints)
  }

  candidate
}

pub fn Progress.gain_of(self, candidate: Candidate) -> Size {
  proved require @is_sound(candidate)

  // Its remainder gives the same gain as its whole test.
  claim result == @gain_within_limit(candidate.score.test_index)

  test_index = candidate.score.test_index
  some(patches) =
    candidate.remainder else return @suite.gain(@reached, proof_only(tests_of(@picks)), test_index)
  proof remainder_is_counted(self, patches, test_index)
  @reached.count_missing_in_patches(patches)
}

pub fn Progress.pick(edit self, best: Candidate) {
  proved require @is_sound(best) and @is_fresh(best.score)
  proved require rules.is_next_pick(
    @suite.entries(),
    @limit.given,
    tests_of(@picks),
    best.score.test_index,
  )
  claim @follows(old self, best.score.test_index)

  spec before = self
  match best.remainder {
    some(patches) => @reached.add_patches(patches)
    none => @reached.add(@suite.checkpoints(best.score.test_index))
  }

  pick = Pick { test_index: best.score.test_index, gain: best.score.gain }
  proof pick_is_right(before, pick)
  proof rules.gains_stay_zero(@suite.entries(), tests_of(@picks), pick.test_index)
  @picks.push(pick)
}

// It picks from the same tests.
pub spec fn Progress.has_same_choice(self, before: Progress) -> Bool {
  identical(@suite, before.suite) and @limit == before.limit
}

// It has one more pick than it had.
pub spec fn Progress.follows(self, before: Progress, test_index: Int) -> Bool {
  @has_same_choice(before) and tests_of(@picks) == tests_of(before.picks) + [test_index]
}

// A pick lowers gains, so every score is still a bound, and every remainder is still right.
pub proof fn pick_keeps_bounds(before: Progress, after: Progress, picked: Int) {
  require after.follows(before, picked)
  claim every test_index: Int {
    after.gain_within_limit(test_index) <= before.gain_within_limit(test_index)
  }

  claim after.gain_within_limit(picked) == 0
  claim every candidate: Candidate {
    if before.is_sound(candidate) { after.is_sound(candidate) }
  }
}

pub fn Progress.into_picks(take self) -> List<Pick> { @picks }
