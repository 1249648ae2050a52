// What follows from the rules, whatever code keeps them.
part of rules

pub proof fn gain_only_falls(suite: [Entry], picked: [Int], next: Int, test: Int) {
  claim gain(suite, picked + [next], test) <= gain(suite, picked, test)

  more = picked + [next]
  prove every checkpoint in 0..1 << 64 {
    if adds(suite, more, test, checkpoint) { adds(suite, picked, test, checkpoint) }
  }

  bits.count_is_at_most(
    0,
    1 << 64,
    checkpoint => adds(suite, more, test, checkpoint),
    checkpoint => adds(suite, picked, test, checkpoint),
  )
}

pub proof fn no_gain_adds_nothing(suite: [Entry], others: [Int], test: Int) {
  claim (gain(suite, others, test) == 0)
    == every checkpoint: u64 { not adds(suite, others, test, checkpoint) }

  bits.count_is_zero(0, 1 << 64, checkpoint => adds(suite, others, test, checkpoint))
}

// A pick isn't required, and wasn't picked before.
pub proof fn picks_are_new(suite: [Entry], picks: [Int]) {
  require are_greedy_picks(suite, picks)
  claim every j, test in picks {
    0 <= test < suite.size and not suite[test].is_required and every i in 0..j { picks[i] != test }
  } by {
    unfold is_next_pick(suite, picks[..j], test)
    no_gain_adds_nothing(suite, picks[..j], test)
    prove not picks[..j].has(test)
  }
}

pub proof fn kept_tests_are_new(suite: [Entry], picks: [Int], staying: [Int]) {
  require are_greedy_picks(suite, picks), lists_in_order(staying, picks.size)

  spec kept = kept_tests(picks, staying)
  claim every j, test in kept {
    0 <= test < suite.size and not suite[test].is_required and every i in 0..j { kept[i] != test }
  }

  picks_are_new(suite, picks)
  prove every j, test in kept { test == picks[staying[j]] }
}

// Of the picks below `count` that `is_among` accepts, this has the first turn or else the last.
// It's
// -1 if there are none.
spec fn outermost(
  suite: [Entry],
  picks: [Int],
  is_among: fn(Int) -> Bool,
  is_first: Bool,
  count: Int,
) -> Int {
  require 0 <= count <= picks.size
  decreases count
  claim -1 <= result < count and (result == -1 or is_among(result))
  claim every pick in 0..count {
    if is_among(pick) and pick != result {
      result >= 0 and goes_first(suite, picks, result, pick) == is_first
    }
  }

  if count == 0 { return -1 }
  earlier = outermost(suite, picks, is_among, is_first, count - 1)
  if is_among(count - 1)
      and (earlier == -1 or goes_first(suite, picks, count - 1, earlier) == is_first) {
    count - 1
  } else {
    earlier
  }
}

// Greedy selection and the final pass never lose a checkpoint.
pub proof fn rules_lose_nothing(suite: [Entry], picks: [Int], staying: [Int]) {
  require are_greedy_picks(suite, picks), are_staying(suite, picks, staying)
  claim lose_nothing(suite, kept_tests(picks, staying))

  prove every test in 0..suite.size {
    every checkpoint: u64 {
      not adds(suite, kept_tests(picks, staying), test, checkpoint)
    }
  } by {
    no_gain_adds_nothing(suite, picks, test)
    some_reacher_stays(suite, picks, staying, checkpoint)
  }
}

// Of the picks that reach a checkpoint, the last to have its turn stays if no other has.
proof fn some_reacher_stays(suite: [Entry], picks: [Int], staying: [Int], checkpoint: u64) {
  require are_staying(suite, picks, staying)
  claim if not required_reach(suite, checkpoint)
      and any test in picks { reaches(suite, test, checkpoint) } {
    any test in kept_tests(picks, staying) { reaches(suite, test, checkpoint) }
  }

  last = outermost(
    suite,
    picks,
    pick => reaches(suite, picks.get(pick) else -1, checkpoint),
    false,
    picks.size,
  )
  unfold is_needed(suite, picks, staying, last)
  prove every j, pick in staying { kept_tests(picks, staying)[j] == picks[pick] }
  prove last == -1
    or required_reach(suite, checkpoint)
    or is_last_to_reach(suite, picks, staying, last, checkpoint)
    or any pick in staying { reaches(suite, picks[pick], checkpoint) }
}

// No pick stays without need: each has a checkpoint that no other test of the list reaches.
pub proof fn each_kept_test_is_needed(suite: [Entry], picks: [Int], staying: [Int], j: Int) {
  spec kept = kept_tests(picks, staying)

  require are_staying(suite, picks, staying), 0 <= j < staying.size

  claim gain(suite, kept.filter(other => other != kept[j]), kept[j]) > 0

  test = kept[j]
  others = kept.filter(other => other != test)
  prove staying.has(staying[j])
    and every i, pick in staying { kept[i] == picks[pick] and staying.has(pick) }
  unfold is_needed(suite, picks, staying, staying[j])
  prove every checkpoint: u64 {
    if is_last_to_reach(suite, picks, staying, staying[j], checkpoint) {
      adds(suite, others, test, checkpoint)
    }
  }

  no_gain_adds_nothing(suite, others, test)
}

// The rules leave no choice.

pub proof fn picks_are_decided(suite: [Entry], a: [Int], b: [Int]) {
  require are_greedy_picks(suite, a), are_greedy_picks(suite, b)
  claim a == b

  shorter = min(a.size, b.size)
  first_picks_are_decided(suite, a, b, shorter)
  prove a[..a.size] == a and b[..b.size] == b
  if shorter < a.size {
    unfold is_next_pick(suite, a[..shorter], a[shorter])
    prove gain(suite, b, a[shorter]) > 0
  }

  if shorter < b.size {
    unfold is_next_pick(suite, b[..shorter], b[shorter])
    prove gain(suite, a, b[shorter]) > 0
  }
}

proof fn first_picks_are_decided(suite: [Entry], a: [Int], b: [Int], count: Int) {
  require are_greedy_picks(suite, a), are_greedy_picks(suite, b), 0 <= count <= min(a.size, b.size)
  decreases count
  claim a[..count] == b[..count]

  if count == 0 { return }
  first_picks_are_decided(suite, a, b, count - 1)
  unfold is_next_pick(suite, a[..count - 1], a[count - 1])
  unfold is_next_pick(suite, b[..count - 1], b[count - 1])
  prove a[count - 1] == b[count - 1]
}

// If two final passes differed, there'd be a first turn at which they did.
pub proof fn staying_is_decided(suite: [Entry], picks: [Int], a: [Int], b: [Int]) {
  require are_staying(suite, picks, a), are_staying(suite, picks, b)
  claim a == b

  first = outermost(suite, picks, pick => a.has(pick) != b.has(pick), true, picks.size)
  if first >= 0 {
    prove every other in 0..picks.size {
      other == first or a.has(other) == b.has(other) or goes_first(suite, picks, first, other)
    }

    prove every checkpoint: u64 {
      is_last_to_reach(suite, picks, a, first, checkpoint)
        == is_last_to_reach(suite, picks, b, first, checkpoint)
    }

    prove is_needed(suite, picks, a, first) == is_needed(suite, picks, b, first)
  }

  order_is_decided(a, b, picks.size)
}

pub proof fn order_is_decided(a: [Int], b: [Int], limit: Int) {
  require lists_in_order(a, limit), lists_in_order(b, limit)
  require every number in 0..limit { a.has(number) == b.has(number) }
  decreases a.size
  claim a == b

  if a.is_empty() or b.is_empty() {
    prove a.is_empty() or b.has(a[0])
    prove b.is_empty() or a.has(b[0])
    return
  }

  prove b.has(a[a.size - 1]) and a.has(b[b.size - 1])
  prove a[a.size - 1] == b[b.size - 1]
  order_is_decided(a[..a.size - 1], b[..b.size - 1], a[a.size - 1])
}
