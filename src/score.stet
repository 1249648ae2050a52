// How good a pick a test would be: its new checkpoints per second, compared without rounding.
import ./seconds { Seconds }

// A test that adds nothing is never picked, so it has no score.
pub type Gain = Size where it > 0

pub data Score {
  gain: Gain,  // The number of new checkpoints.
  duration: Seconds,
  test_index: Size,  // The test's index in the input, which settles ties.
}

// Says whether `a` would be picked ahead of `b`. Multiplying across needs no division, so it's
// exact, and a duration of 0 needs no special case.
pub inline fn beats(a: Score, b: Score) -> Bool {
  claim never panics
  claim if a.gain * b.duration.units > b.gain * a.duration.units { result }
  claim if a.gain * b.duration.units < b.gain * a.duration.units { not result }
  claim if a.gain * b.duration.units == b.gain * a.duration.units {
    result == (a.test_index < b.test_index)
  }

  left = i128(a.gain) * b.duration.units
  right = i128(b.gain) * a.duration.units
  left > right or (left == right and a.test_index < b.test_index)
}

// Gains only fall as tests are picked. So a score that beats a stale one beats its true one too,
// which is why the stale one needn't be refreshed.
pub proof fn stale_score_is_a_bound(best: Score, stale: Score, gain_now: Gain) {
  require beats(best, stale), gain_now <= stale.gain
  claim beats(best, Score { ..stale, gain: gain_now })
}

// The night's time is never spent on a test while a shorter one would add as much. No proof
// calls this. It's a check on `beats` that doesn't rest on how the rule for ratios is worded.
pub proof fn longer_test_must_add_more(a: Score, b: Score) {
  require beats(a, b), a.duration > b.duration
  claim a.gain > b.gain
}
