// What follows from the rules, whatever code keeps them.
part of rules

// A pick isn't required, and wasn't picked before.
pub proof fn picks_are_new(suite: [Entry], limit: Seconds?, picks: [Int]) {
  require are_greedy_picks(suite, limit, picks)
  claim every j, test in picks {
    0 <= test < suite.size and not suite[test].is_required and every i in 0..j { picks[i] != test }
  }
}

pub proof fn kept_tests_are_new(suite: [Entry], limit: Seconds?, picks: [Int], staying: [Int]) {
  require are_greedy_picks(suite, limit, picks), lists_in_order(staying, picks.size)

  spec kept = kept_tests(picks, staying)
  claim every j, test in kept {
    0 <= test < suite.size and not suite[test].is_required and every i in 0..j { kept[i] != test }
  }

  picks_are_new(suite, limit, picks)
}

// A test over the limit is never picked, even to be removed later, unless it's needed.
pub proof fn long_picks_are_last_resorts(suite: [Entry], limit: Seconds?, picks: [Int]) {
  require are_greedy_picks(suite, limit, picks)
  claim every i, test in picks {
    if is_over(suite, limit, test) { is_last_resort(suite, limit, test) }
  } by {
    long_pick_is_last_resort(suite, limit, picks[..i], test)
  }
}

proof fn long_pick_is_last_resort(suite: [Entry], limit: Seconds?, picked: [Int], test: Int) {
  require is_next_pick(suite, limit, picked, test)
  claim if is_over(suite, limit, test) { is_last_resort(suite, limit, test) }

  if not is_over(suite, limit, test) { return }

  // What it adds is new, and no test within the limit adds anything.
  prove every other in 0..suite.size {
    is_over(suite, limit, other) or gain(suite, picked, other) == 0
  }

  gain_is_zero(suite, picked, test)
}

proof fn gain_is_zero(suite: [Entry], picked: [Int], test: Int) {
  claim (gain(suite, picked, test) == 0)
    == every checkpoint: u64 { not adds(suite, picked, test, checkpoint) }
}

// A test that adds nothing never will, and nor will one that's been picked.
pub proof fn gains_stay_zero(suite: [Entry], picked: [Int], next: Int) {
  claim every test: Int {
    if test == next or gain(suite, picked, test) == 0 { gain(suite, picked + [next], test) == 0 }
  }
}

pub proof fn shortest_useful_test_is_needed(suite: [Entry], picked: [Int], test: Int) {
  require gain(suite, picked, test) > 0
  require every other in 0..suite.size {
    nanoseconds(suite, other) >= nanoseconds(suite, test) or gain(suite, picked, other) == 0
  }

  claim needs_length(suite, nanoseconds(suite, test))

  gain_is_zero(suite, picked, test)
}

// If tests within a length reach everything, no checkpoint needs a longer one.
pub proof fn length_is_enough(suite: [Entry], picked: [Int], length: Int) {
  require every test in 0..suite.size { gain(suite, picked, test) == 0 }
  require every test in picked { nanoseconds(suite, test) <= length }
  claim not needs_length(suite, length + 1)
}

// Once no test within a length that's enough adds anything, no longer one does.
pub proof fn longer_tests_add_nothing(suite: [Entry], picked: [Int], length: Int) {
  require not needs_length(suite, length + 1)
  require every test in 0..suite.size {
    nanoseconds(suite, test) > length or gain(suite, picked, test) == 0
  }

  claim every test in 0..suite.size { gain(suite, picked, test) == 0 } by {
    gain_is_zero(suite, picked, test)
  }
}

// Of the picks below `count` that `is_among` accepts, this has the first turn or else the last.
// It's -1 if there are none.
spec fn outermost(
  suite: [Entry],
  picks: [Int],
  is_among: fn(Int) -> Bool,
  is_first: Bool,
  count: Int,
) -> Int {
  require 0 <= count <= picks.size
  decreases count
  claim -1 <= result < count and (result == -1 or is_among(result))
  claim every pick in 0..count {
    if is_among(pick) and pick != result {
      result >= 0 and goes_first(suite, picks, result, pick) == is_first
    }
  }

  if count == 0 { return -1 }
  earlier = outermost(suite, picks, is_among, is_first, count - 1)
  if is_among(count - 1)
      and (earlier == -1 or goes_first(suite, picks, count - 1, earlier) == is_first) {
    count - 1
  } else {
    earlier
  }
}

// Greedy selection and the final pass never lose a checkpoint.
pub proof fn rules_lose_nothing(suite: [Entry], limit: Seconds?, picks: [Int], staying: [Int]) {
  require are_greedy_picks(suite, limit, picks), are_staying(suite, picks, staying)
  claim lose_nothing(suite, kept_tests(picks, staying))

  prove every test in 0..suite.size {
    every checkpoint: u64 {
      not adds(suite, kept_tests(picks, staying), test, checkpoint)
    }
  } by {
    some_reacher_stays(suite, picks, staying, checkpoint)
  }
}

// Of the picks that reach a checkpoint, the last to have its turn stays if no other has.
proof fn some_reacher_stays(suite: [Entry], picks: [Int], staying: [Int], checkpoint: u64) {
  require are_staying(suite, picks, staying)
  claim if not required_reach(suite, checkpoint)
      and any test in picks { reaches(suite, test, checkpoint) } {
    any test in kept_tests(picks, staying) { reaches(suite, test, checkpoint) }
  }

  last = outermost(
    suite,
    picks,
    pick => reaches(suite, picks.get(pick) else -1, checkpoint),
    false,
    picks.size,
  )
  unfold is_needed(suite, picks, staying, last)
}

// No pick stays without need: each has a checkpoint that no other test of the list reaches.
pub proof fn each_kept_test_is_needed(suite: [Entry], picks: [Int], staying: [Int], j: Int) {
  spec kept = kept_tests(picks, staying)

  require are_staying(suite, picks, staying), 0 <= j < staying.size

  claim gain(suite, kept.filter(other => other != kept[j]), kept[j]) > 0

  test = kept[j]
  others = kept.filter(other => other != test)
  prove every checkpoint: u64 {
    if is_last_to_reach(suite, picks, staying, staying[j], checkpoint) {
      adds(suite, others, test, checkpoint)
    }
  }
}

// The rules leave no choice.

pub proof fn picks_are_decided(suite: [Entry], limit: Seconds?, a: [Int], b: [Int]) {
  require are_greedy_picks(suite, limit, a), are_greedy_picks(suite, limit, b)
  claim a == b

  shorter = min(a.size, b.size)
  first_picks_are_decided(suite, limit, a, b, shorter)
  if shorter < a.size { unfold is_next_pick(suite, limit, a[..shorter], a[shorter]) }

  if shorter < b.size { unfold is_next_pick(suite, limit, b[..shorter], b[shorter]) }
}

proof fn first_picks_are_decided(suite: [Entry], limit: Seconds?, a: [Int], b: [Int], count: Int) {
  require are_greedy_picks(suite, limit, a),
    are_greedy_picks(suite, limit, b),
    0 <= count <= min(a.size, b.size)
  decreases count
  claim a[..count] == b[..count]

  if count == 0 { return }
  first_picks_are_decided(suite, limit, a, b, count - 1)
}

// If two final passes differed, there'd be a first turn at which they did.
pub proof fn staying_is_decided(suite: [Entry], picks: [Int], a: [Int], b: [Int]) {
  require are_staying(suite, picks, a), are_staying(suite, picks, b)
  claim a == b

  first = outermost(suite, picks, pick => a.has(pick) != b.has(pick), true, picks.size)
  if first >= 0 {
    prove is_needed(suite, picks, a, first) == is_needed(suite, picks, b, first)
  }

  order_is_decided(a, b, picks.size)
}

pub proof fn order_is_decided(a: [Int], b: [Int], count: Int) {
  require lists_in_order(a, count), lists_in_order(b, count)
  require every number in 0..count { a.has(number) == b.has(number) }
  decreases a.size
  claim a == b

  if a.is_empty() or b.is_empty() {
    prove a.is_empty() or b.has(a[0])
    prove b.is_empty() or a.has(b[0])
    return
  }

  prove b.has(a[a.size - 1]) and a.has(b[b.size - 1])
  order_is_decided(a[..a.size - 1], b[..b.size - 1], a[a.size - 1])
}
