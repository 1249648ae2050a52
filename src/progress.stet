// The picks so far, and what a test would add to them. Only the right pick can be made here.
part proofs/progress

import parallel
import ./bitmap { Bitmap, Patches }
import ./bits { count_positions }
import ./rules
import ./score { Gain, Score, Seconds }
import ./suite { Suite }

pub data Pick { test_index: Size, gain: Gain }

pub spec fn tests_of(picks: [Pick]) -> List<Int> { picks.map(pick => Int(pick.test_index)) }

// Each is the pick that plain greedy selection makes after the earlier ones, with its true gain.
pub spec fn are_right(entries: [rules.Entry], limit: Seconds?, picks: [Pick]) -> Bool {
  opaque
  every i, pick in picks {
    rules.is_next_pick(entries, limit, tests_of(picks)[..i], pick.test_index)
      and pick.gain == rules.gain(entries, tests_of(picks)[..i], pick.test_index)
  }
}

pub type Progress {
  pub readonly suite: read Suite,
  pub readonly limit: Seconds?,
  pub readonly raised_limit: Seconds? = none,
  reached: Bitmap,
  pub readonly picks: List<Pick>,
}
  claim are_right(@suite.entries(), @limit, @picks)
  claim if @raised_limit is some(length) { @can_raise_limit_to(length) }
  claim every test_index in tests_of(@picks) { not @passes_over(test_index) }
  claim every position: Int {
    @reached.has(position) == @suite.covers(tests_of(@picks), position)
  }

// A test that may be picked soon. Its score is fresh if no test has been picked since it was
// counted.
pub data Candidate {
  score: Score,
  picks_when_counted: Size,

  // The checkpoints that were new when it became a candidate, unless they'd take more memory than
  // the whole test does. Counting just these is what keeps one thread's share of the work small.
  remainder: Patches? = none,
}

const patch_bytes = 16

// No test within the limit adds anything.
pub spec fn Progress.needs_none_within_limit(self) -> Bool {
  every test_index in 0..@suite.tests.size {
    rules.is_over(@suite.entries(), @limit, test_index)
      or rules.gain(@suite.entries(), tests_of(@picks), test_index) == 0
  }
}

pub spec fn Progress.can_raise_limit_to(self, length: Seconds) -> Bool {
  @needs_none_within_limit()
    and @limit is some(given)
    and length > given
    and rules.is_least_length(@suite.entries(), length.units)
}

pub spec fn Progress.passes_over(self, test_index: Int) -> Bool {
  rules.is_over(@suite.entries(), @raised_limit else @limit, test_index)
}

// To selection, a test that's passed over adds nothing.
pub spec fn Progress.true_gain(self, test_index: Int) -> Int {
  if @passes_over(test_index) { return 0 }
  rules.gain(@suite.entries(), tests_of(@picks), test_index)
}

pub spec fn Progress.is_fresh(self, score: Score) -> Bool {
  @is_bound(score) and score.gain == @true_gain(score.test_index)
}

// It's the test's score, or one that it had earlier.
pub spec fn Progress.is_bound(self, score: Score) -> Bool {
  score.test_index < @suite.tests.size
    and not @passes_over(score.test_index)
    and score.duration == @suite.tests[score.test_index].duration
    and score.gain >= @true_gain(score.test_index)
}

// The patches would add just what the whole test would.
pub spec fn Progress.is_remainder(self, remainder: Patches?, test_index: Int) -> Bool {
  opaque
  some(patches) = remainder else return true
  every position: Int {
    @reached.has(position) or patches.has(position) == @suite.holds(test_index, position)
  }
}

pub spec fn Progress.is_sound(self, candidate: Candidate) -> Bool {
  @is_bound(candidate.score)
    and @is_remainder(candidate.remainder, candidate.score.test_index)
    and candidate.picks_when_counted <= @picks.size
    and if candidate.picks_when_counted == @picks.size { @is_fresh(candidate.score) }
}

// The required tests count as already picked.
pub fn Progress.new(suite: Suite, limit: Seconds?) -> Progress {
  claim identical(result.suite, suite) and result.limit == limit and result.picks.is_empty()
  claim result.raised_limit is none

  Progress { suite, limit, reached: suite.reached_by_required, picks: [] }
}

// Returns the least length at which the tests within it reach all that's still unreached, or none
// if nothing is. Going from the shortest test up, it's that of the last one to add anything.
pub fn Progress.needed_length(self) -> Seconds? {
  proved require @raised_limit is none and @needs_none_within_limit()
  claim match result {
    some(length) => @can_raise_limit_to(length)
    none => every test_index in 0..@suite.tests.size {
      rules.gain(@suite.entries(), tests_of(@picks), test_index) == 0
    }
  }

  useful = @useful_tests()
  var reached = copy @reached, length: Seconds? = none
  spec var taken = tests_of(@picks)
  @suite.each_set(useful, (i, checkpoints) => {
    invariant every position: Int { reached.has(position) == @suite.covers(taken, position) }

    // The tests before this one add nothing now, and `length` was needed to get that far.
    invariant @has_taken(taken, length, useful[i..])

    proof suite.gain_is_counted(
      @suite,
      taken,
      useful[i],
      position => checkpoints.has(position) and not reached.has(position),
    )
    proof next_is_taken(self, taken, length, useful, i)
    if reached.count_missing(checkpoints) > 0 {
      reached.add(checkpoints)
      length = @suite.tests[useful[i]].duration
      spec taken = taken + [useful[i]]
    }
  })

  proof all_are_taken(self, taken, length)
  length
}

// Returns the tests that add anything, shortest first. They're counted on all cores.
fn Progress.useful_tests(self) -> List<Int> {
  proved require @needs_none_within_limit()
  claim @are_long_and_sorted(result)
  claim every test_index in 0..@suite.tests.size {
    result.has(test_index) == (rules.gain(@suite.entries(), tests_of(@picks), test_index) > 0)
  }

  picked: ProofOnly<List<Int>> = proof_only(tests_of(@picks))
  is_useful = parallel.filled_by(@suite.tests.size, test_index => {
    @suite.tests[test_index].is_over(@limit) and @suite.gain(@reached, picked, test_index) > 0
  })

  var useful = List<Int>()
  for test_index in 0..is_useful.size {
    if is_useful[test_index] { useful.push(test_index) }
  }

  prove every test_index in 0..is_useful.size { useful.has(test_index) == is_useful[test_index] }
  prove every test_index in useful { 0 <= test_index < is_useful.size and is_useful[test_index] }
  parallel.sort_by_int(edit useful, test_index => @suite.tests[test_index].duration.units)

  useful
}

pub fn Progress.raise_limit(edit self, length: Seconds) {
  proved require @raised_limit is none and @can_raise_limit_to(length)
  claim identical(@suite, old @suite) and @limit == old @limit and @raised_limit == length

  @raised_limit = length
}

// A test that adds nothing, or is passed over, has no score.
pub inline fn Progress.score_of(self, test_index: Int) -> Score? {
  claim match result {
    some(found) => found.test_index == test_index and @is_fresh(found)
    none => @true_gain(test_index) == 0
  }

  each = @suite.tests[test_index]
  if each.is_over(@raised_limit else @limit) { return none }
  gain = try Gain.of(@suite.gain(@reached, proof_only(tests_of(@picks)), test_index))
  Score { gain, duration: each.duration, test_index }
}

pub fn Progress.candidate(self, fresh: Score) -> Candidate {
  proved require @is_fresh(fresh)
  claim result.score == fresh and @is_sound(result)

  checkpoints = @suite.checkpoints(fresh.test_index)
  var candidate = Candidate { score: fresh, picks_when_counted: @picks.size }
  if fresh.gain <= checkpoints.size / patch_bytes {
    candidate.remainder = @reached.missing(checkpoints)
  }

  candidate
}

pub fn Progress.gain_of(self, candidate: Candidate) -> Size {
  proved require @is_sound(candidate)

  // Its remainder gives the same gain as its whole test.
  claim result == @true_gain(candidate.score.test_index)

  test_index = candidate.score.test_index
  some(patches) =
    candidate.remainder else return @suite.gain(@reached, proof_only(tests_of(@picks)), test_index)
  proof remainder_is_counted(self, patches, test_index)
  @reached.count_missing_in_patches(patches)
}

pub fn Progress.pick(edit self, best: Candidate) {
  proved require @is_sound(best) and @is_fresh(best.score)
  proved require rules.is_next_pick(
    @suite.entries(),
    @limit,
    tests_of(@picks),
    best.score.test_index,
  )
  claim @follows(old self, best.score.test_index)

  spec before = self
  match best.remainder {
    some(patches) => @reached.add_patches(patches)
    none => @reached.add(@suite.checkpoints(best.score.test_index))
  }

  pick = Pick { test_index: best.score.test_index, gain: best.score.gain }
  proof pick_is_right(before, pick)
  proof rules.gains_stay_zero(@suite.entries(), tests_of(@picks), pick.test_index)
  @picks.push(pick)
}

// It picks from the same tests.
pub spec fn Progress.has_same_choice(self, before: Progress) -> Bool {
  identical(@suite, before.suite)
    and @limit == before.limit
    and @raised_limit == before.raised_limit
}

// It has one more pick than it had.
pub spec fn Progress.follows(self, before: Progress, test_index: Int) -> Bool {
  @has_same_choice(before) and tests_of(@picks) == tests_of(before.picks) + [test_index]
}

// A pick lowers gains, so every score is still a bound, and every remainder is still right.
pub proof fn pick_keeps_bounds(before: Progress, after: Progress, picked: Int) {
  require after.follows(before, picked)
  claim every test_index: Int { after.true_gain(test_index) <= before.true_gain(test_index) }

  claim after.true_gain(picked) == 0
  claim every candidate: Candidate {
    if before.is_sound(candidate) { after.is_sound(candidate) }
  }
}

pub fn Progress.into_picks(take self) -> List<Pick> { @picks }
