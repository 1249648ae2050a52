// What follows from the rules, whatever code keeps them.
part of rules

pub proof fn gain_only_falls(suite: [Entry], picked: [Int], next: Int, test: Int) {
  claim gain(suite, picked + [next], test) <= gain(suite, picked, test)

  more = picked + [next]
  prove every checkpoint in 0..1 << 64 {
    if adds(suite, more, test, checkpoint) { adds(suite, picked, test, checkpoint) }
  }

  bits.count_is_at_most(
    0,
    1 << 64,
    checkpoint => adds(suite, more, test, checkpoint),
    checkpoint => adds(suite, picked, test, checkpoint),
  )
}

pub proof fn no_gain_adds_nothing(suite: [Entry], others: [Int], test: Int) {
  claim (gain(suite, others, test) == 0)
    == every checkpoint: u64 { not adds(suite, others, test, checkpoint) }

  bits.count_is_zero(0, 1 << 64, checkpoint => adds(suite, others, test, checkpoint))
}

// A pick isn't required, and wasn't picked before.
pub proof fn picks_are_new(suite: [Entry], picks: [Int]) {
  require are_greedy_picks(suite, picks)
  claim every j, test in picks {
    0 <= test < suite.size and not suite[test].is_required and every i in 0..j { picks[i] != test }
  } by {
    unfold is_next_pick(suite, picks[..j], test)
    no_gain_adds_nothing(suite, picks[..j], test)
    prove not picks[..j].has(test)
  }
}

pub proof fn kept_tests_are_new(suite: [Entry], picks: [Int], staying: [Int]) {
  require are_greedy_picks(suite, picks), lists_in_order(staying, picks.size)

  spec kept = kept_tests(picks, staying)
  claim every j, test in kept {
    0 <= test < suite.size and not suite[test].is_required and every i in 0..j { kept[i] != test }
  }

  picks_are_new(suite, picks)
  prove every j, test in kept { test == picks[staying[j]] }
}

// Of the picks below `count` that `is_among` accepts, this has the first turn or else the last.
// It's
// -1 if there are none.
spec fn outermost(
  suite: [Entry],
  picks: [Int],
  is_among: fn(Int) -> Bool,
  is_first: Bool,
  count: Int,
) -> Int {
  require 0 <= count <= picks.size
  decreases count
  claim -1 <= result < count and (result == -1 or is_among(result))
  claim every pick in 0..count {
    if is_among(pick) and pick != result {
      result >= 0 and goes_first(suite, picks, result, pick) == is_first
    }
  }

  if count == 0 { return -1 }
  earlier = outermost(suite, picks, is_among, is_first, count - 1)
  if is_among(count - 1)
      and (earlier == -1 or goes_first(suite, picks, count - 1, earlier) == is_first) {
    count - 1
  } else {
    earlier
  }
}

// Greedy selection and the final pass never lose a checkpoint.
pub proof fn rules_lose_nothing(suite: [Entry], picks: [Int], staying: [Int]) {
  require are_greedy_picks(suite, picks), are_staying(suite, picks, staying)
  claim lose_nothing(suite, kept_tests(picks, staying))

  prove every test in 0..suite.size {
    every checkpoint: u64 {
      not adds(suite, kept_tests(picks, staying), test, checkpoint)
    }
  } by {
    no_gain_adds_nothing(suite, picks, test)
    some_reacher_stays(suite, picks, staying, checkpoint)
  }
}

// Of the picks that reach a checkpoint, the last to have its turn stays if no other has.
proof fn some_reacher_stays(suite: [Entry], picks: [Int], staying: [Int], checkpoint: u64) {
  require are_staying(suite, picks, staying)
  claim if not required_reach(suite, checkpoint)
      and any test in picks { reaches(suite, test, checkpoint) } {
    any test in kept_tests(picks, staying) { reaches(suite, test, checkpoint) }
  }

  last = outermost(
    suite,
    picks,
    pick => reaches(suite, picks.get(pick) else -1, checkpoint),
    false,
    picks.size,
  )
  unfold is_needed(suite, picks, staying, last)
  prove every j, pick in staying { kept_tests(picks, staying)[j] == picks[pick] }
  prove last == -1
    or required_reach(suite, checkpoint)
    or is_last_to_reach(suite, picks, staying, last, checkpoint)
    or any pick in staying { reaches(suite, picks[pick], checkpoint) }
}

// No pick stays without need: each has a checkpoint that no other test of the list reaches.
pub proof fn each_kept_test_is_needed(suite: [Entry], picks: [Int], staying: [Int], j: Int) {
  spec kept = kept_tests(picks, staying)

  require are_staying(suite, picks, staying), 0 <= j < staying.size

  claim gain(suite, kept.filter(other => other != kept[j]), kept[j]) > 0

  test = kept[j]
  others = kept.filter(other => other != test)
  prove staying.has(staying[j])
    and every i, pick in staying { kept[i] == picks[pick] and staying.has(pick) }
  unfold is_needed(suite, picks, staying, staying[j])
  prove every checkpoint: u64 {
    if is_last_to_reach(suite, picks, staying, staying[j], checkpoint) {
      adds(suite, others, test, checkpoint)
    }
  }

  no_gain_adds_nothing(suite, others, test)
}
