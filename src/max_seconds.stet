// The limit that `--max-seconds` puts on picks. rules.stet has its rules, in the same words.
//
// A test that takes longer than a limit is over it, and any other is within it. Selection picks
// only from the tests within the limit that's in force, which starts as the given one. If they
// leave a checkpoint unreached, it's raised, once, to the least length that reaches everything.
part proofs/max_seconds

import parallel
import ./bitmap { Bitmap }
import ./rules { Entry }
import ./seconds { Seconds }
import ./suite as suites { Suite, Test }

// Both are none if the option wasn't given.
pub data Limit { given: Seconds?, in_force: Seconds? }

pub fn Limit.new(given: Seconds?) -> Limit { Limit { given, in_force: given } }

pub inline fn is_over(each: Test, limit: Seconds?) -> Bool {
  limit is some(longest) and each.duration > longest
}

// No test within the limit adds anything to `picked`.
pub spec fn is_used_up(suite: [Entry], limit: Seconds?, picked: [Int]) -> Bool {
  every test in 0..suite.size {
    rules.is_over(suite, limit, test) or rules.gain(suite, picked, test) == 0
  }
}

// The given limit is used up, and the one in force is the least length that reaches everything.
pub spec fn Limit.is_rightly_raised(self, suite: [Entry], picked: [Int]) -> Bool {
  is_used_up(suite, @given, picked)
    and @given is some(given)
    and @in_force is some(length)
    and length > given
    and rules.is_least_length(suite, length.units)
}

// Returns the raised limit, or none if no checkpoint is still unreached. `reached` has those of the
// required tests and `picked`.
pub fn Limit.raised(self, suite: Suite, reached: Bitmap, picked: ProofOnly<List<Int>>) -> Limit? {
  proved require every position: Int { reached.has(position) == suite.covers(picked, position) }
  proved require is_used_up(suite.entries(), @given, picked)
  proved require every test in picked { not rules.is_over(suite.entries(), @given, test) }
  claim match result {
    some(raised) => raised.given == @given and raised.is_rightly_raised(suite.entries(), picked)
    none => is_used_up(suite.entries(), none, picked)
  }

  if not suite.tests.any(each => is_over(each, @given)) { return none }

  // Going from the shortest test up, the least length is that of the last one to add anything.
  useful = useful_tests(suite, @given, reached, picked)
  var so_far = copy reached, length: Seconds? = none
  spec var taken: List<Int> = picked
  suite.each_set(useful, (i, checkpoints) => {
    invariant every position: Int { so_far.has(position) == suite.covers(taken, position) }

    // The tests before this one add nothing now, and `length` was needed to get that far.
    invariant has_taken(suite.entries(), @given, picked, taken, length, useful[i..])

    proof suites.gain_is_counted(
      suite,
      taken,
      useful[i],
      position => checkpoints.has(position) and not so_far.has(position),
    )
    proof next_is_taken(suite, @given, picked, taken, length, useful, i)
    if so_far.count_missing(checkpoints) > 0 {
      so_far.add(checkpoints)
      length = suite.tests[useful[i]].duration
      spec taken = taken + [useful[i]]
    }
  })

  proof all_are_taken(suite.entries(), @given, picked, taken, length)
  Limit { given: @given, in_force: try length }
}

// Returns the tests that add anything, shortest first. They're counted on all cores.
fn useful_tests(
  suite: Suite,
  limit: Seconds?,
  reached: Bitmap,
  picked: ProofOnly<List<Int>>,
) -> List<Int> {
  proved require every position: Int { reached.has(position) == suite.covers(picked, position) }
  proved require is_used_up(suite.entries(), limit, picked)
  claim are_over_and_sorted(suite.entries(), limit, result)
  claim every test_index in 0..suite.tests.size {
    result.has(test_index) == (rules.gain(suite.entries(), picked, test_index) > 0)
  }

  is_useful = parallel.filled_by(suite.tests.size, test_index => {
    is_over(suite.tests[test_index], limit) and suite.gain(reached, picked, test_index) > 0
  })

  var useful = List<Int>()
  for test_index in 0..is_useful.size {
    if is_useful[test_index] { useful.push(test_index) }
  }

  prove every test_index in 0..is_useful.size { useful.has(test_index) == is_useful[test_index] }
  prove every test_index in useful { 0 <= test_index < is_useful.size and is_useful[test_index] }
  parallel.sort_by_int(edit useful, test_index => suite.tests[test_index].duration.units)

  useful
}
