// What SPEC.md and NOTES.md ask for, in terms of the input alone. It says nothing of bitmaps, tiers
// or threads. Claims use it, and none of it is compiled.
part proofs/rules

import ./bits { count_in }
import ./digits { has_number }
import ./seconds { Seconds }

// A test as its line gives it. `text` is the part of the line that lists its checkpoints.
pub spec data Entry { nanoseconds: Int, is_required: Bool, text: List<u8> }

// A test is named by its index in the input.
pub spec fn reaches(suite: [Entry], test: Int, checkpoint: Int) -> Bool {
  0 <= test < suite.size
    and 0 <= checkpoint <= u64.max_value()
    and has_number(suite[test].text, checkpoint)
}

pub spec fn nanoseconds(suite: [Entry], test: Int) -> Int {
  if 0 <= test < suite.size { suite[test].nanoseconds } else { 0 }
}

pub spec fn is_reached(suite: [Entry], checkpoint: Int) -> Bool {
  any test in 0..suite.size { reaches(suite, test, checkpoint) }
}

pub spec fn required_reach(suite: [Entry], checkpoint: Int) -> Bool {
  any test, entry in suite { entry.is_required and reaches(suite, test, checkpoint) }
}

// The test reaches the checkpoint, and neither a required test nor any of `others` does.
pub spec fn adds(suite: [Entry], others: [Int], test: Int, checkpoint: Int) -> Bool {
  reaches(suite, test, checkpoint)
    and not required_reach(suite, checkpoint)
    and every other in others { not reaches(suite, other, checkpoint) }
}

pub spec fn count_checkpoints(is_counted: fn(Int) -> Bool) -> Int {
  count_in(0, 1 << 64, is_counted)
}

pub spec fn gain(suite: [Entry], others: [Int], test: Int) -> Int {
  opaque

  claim result >= 0

  count_checkpoints(checkpoint => adds(suite, others, test, checkpoint))
}

// The limit from `--max-seconds`. Its code is in max_seconds.stet.

// The test takes longer than the limit. Otherwise it's within it.
pub spec fn is_over(suite: [Entry], limit: Seconds?, test: Int) -> Bool {
  limit is some(longest) and nanoseconds(suite, test) > longest.units
}

// The test reaches a checkpoint that no required test does, nor any test within the limit.
pub spec fn is_last_resort(suite: [Entry], limit: Seconds?, test: Int) -> Bool {
  any checkpoint: u64 {
    reaches(suite, test, checkpoint)
      and not required_reach(suite, checkpoint)
      and every other in 0..suite.size {
        is_over(suite, limit, other) or not reaches(suite, other, checkpoint)
      }
  }
}

// Some checkpoint is reached by no required test, and only by tests that take at least this long.
pub spec fn needs_length(suite: [Entry], length: Int) -> Bool {
  any checkpoint: u64 {
    is_reached(suite, checkpoint)
      and not required_reach(suite, checkpoint)
      and every other in 0..suite.size {
        nanoseconds(suite, other) >= length or not reaches(suite, other, checkpoint)
      }
  }
}

// With the required tests, those within this length reach everything, and no lower one would do.
pub spec fn is_least_length(suite: [Entry], length: Int) -> Bool {
  needs_length(suite, length) and not needs_length(suite, length + 1)
}

// The test is over the limit, even once that's been raised to the least length that would do.
pub spec fn is_over_raised_limit(suite: [Entry], limit: Seconds?, test: Int) -> Bool {
  is_over(suite, limit, test) and not needs_length(suite, nanoseconds(suite, test))
}

// Greedy selection. Its `limit` is the given one.

// Test `a` adds more checkpoints per second than `b`, or as many and comes first in the input.
pub spec fn is_better(suite: [Entry], picked: [Int], a: Int, b: Int) -> Bool {
  left = gain(suite, picked, a) * nanoseconds(suite, b)
  right = gain(suite, picked, b) * nanoseconds(suite, a)
  left > right or left == right and a < b
}

// A test within the limit goes ahead of any that's over it. Otherwise the better one does.
pub spec fn is_ahead(suite: [Entry], limit: Seconds?, picked: [Int], a: Int, b: Int) -> Bool {
  if is_over(suite, limit, a) != is_over(suite, limit, b) { return is_over(suite, limit, b) }
  is_better(suite, picked, a, b)
}

// It adds something and isn't over the raised limit, and goes ahead of every other such test.
pub spec fn is_next_pick(suite: [Entry], limit: Seconds?, picked: [Int], test: Int) -> Bool {
  opaque
  0 <= test < suite.size
    and gain(suite, picked, test) > 0
    and not is_over_raised_limit(suite, limit, test)
    and every other in 0..suite.size {
      other == test
        or gain(suite, picked, other) == 0
        or is_over_raised_limit(suite, limit, other)
        or is_ahead(suite, limit, picked, test, other)
    }
}

// Plain sequential greedy selection picks these, in order, and then no test adds anything.
pub spec fn are_greedy_picks(suite: [Entry], limit: Seconds?, picks: [Int]) -> Bool {
  (every i, test in picks { is_next_pick(suite, limit, picks[..i], test) })
    and every test in 0..suite.size { gain(suite, picks, test) == 0 }
}

// The final pass. A pick is named by its index in `picks`.

// The longer pick has its turn to be removed first, or the later one if they take the same time.
pub spec fn goes_first(suite: [Entry], picks: [Int], a: Int, b: Int) -> Bool {
  if not (0 <= a < picks.size and 0 <= b < picks.size) { return false }
  (left, right) = (nanoseconds(suite, picks[a]), nanoseconds(suite, picks[b]))
  left > right or left == right and a > b
}

// At the pick's turn, no other test that's left reaches this checkpoint of its. Those are the
// required tests, the picks that stay, and the ones whose turn is still to come.
pub spec fn is_last_to_reach(
  suite: [Entry],
  picks: [Int],
  staying: [Int],
  pick: Int,
  checkpoint: Int,
) -> Bool {
  0 <= pick < picks.size
    and reaches(suite, picks[pick], checkpoint)
    and not required_reach(suite, checkpoint)
    and every other, test in picks {
      if other != pick and (staying.has(other) or goes_first(suite, picks, pick, other)) {
        not reaches(suite, test, checkpoint)
      }
    }
}

pub spec fn is_needed(suite: [Entry], picks: [Int], staying: [Int], pick: Int) -> Bool {
  opaque
  any checkpoint: u64 { is_last_to_reach(suite, picks, staying, pick, checkpoint) }
}

// Just the picks that are needed at their turn stay, in the order of picking.
pub spec fn are_staying(suite: [Entry], picks: [Int], staying: [Int]) -> Bool {
  lists_in_order(staying, picks.size)
    and every pick in 0..picks.size { staying.has(pick) == is_needed(suite, picks, staying, pick) }
}

// The numbers rise, and are all in 0..count.
pub spec fn lists_in_order(numbers: [Int], count: Int) -> Bool {
  every j, number in numbers {
    0 <= number < count and every i in 0..j { numbers[i] < number }
  }
}

// The picks that stay, as indexes in the input.
pub spec fn kept_tests(picks: [Int], staying: [Int]) -> List<Int> {
  staying.map(pick => picks.get(pick) else -1)
}

// What a list and a night reach.

// Every checkpoint that the suite reaches is reached by a required test or one of `kept`.
pub spec fn lose_nothing(suite: [Entry], kept: [Int]) -> Bool {
  every test in 0..suite.size {
    every checkpoint: u64 { not adds(suite, kept, test, checkpoint) }
  }
}

// No required test and no other of `kept` reaches `count` of the test's checkpoints, of which this
// is the lowest.
pub spec fn alone_reaches(suite: [Entry], kept: [Int], test: Int, count: Int, lowest: Int) -> Bool {
  opaque
  others = kept.filter(other => other != test)
  count == gain(suite, others, test)
    and adds(suite, others, test, lowest)
    and every lower in 0..lowest { not adds(suite, others, test, lower) }
}

pub spec fn checkpoint_count(suite: [Entry]) -> Int {
  opaque
  count_checkpoints(checkpoint => is_reached(suite, checkpoint))
}

// A required test or one of `tests` reaches the checkpoint.
pub spec fn run_reaches(suite: [Entry], tests: [Int], checkpoint: Int) -> Bool {
  required_reach(suite, checkpoint) or any test in tests { reaches(suite, test, checkpoint) }
}

pub spec fn reached_count(suite: [Entry], tests: [Int]) -> Int {
  opaque
  count_checkpoints(checkpoint => run_reaches(suite, tests, checkpoint))
}

pub spec fn unreached_count(suite: [Entry], tests: [Int]) -> Int {
  opaque
  count_checkpoints(
    checkpoint => is_reached(suite, checkpoint) and not run_reaches(suite, tests, checkpoint)
  )
}
