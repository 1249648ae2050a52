// The night's plan: which tests stay, in what order, and why.
part proofs/plan

import parallel
import ./bitmap { Bitmap }
import ./bits { count_positions, position_limit }
import ./greedy
import ./progress { tests_of }
import ./redundant
import ./rules { Entry }
import ./score { Gain }
import ./seconds { Seconds }
import ./suite as suites { Suite }
import ./words { Checkpoint }

pub data Plan {
  required: List<Int>,     // Their indexes in the input, in its order.
  picked: List<KeptPick>,  // In the order of picking.
  removed_count: Size,
  checkpoint_count: Size,
}

pub data KeptPick {
  number: Size,  // It counts from 1, and includes the picks that were removed.
  test_index: Size,
  gain: Gain,
  only_by: OnlyBy,
}

// The checkpoints that no other chosen test reaches.
pub data OnlyBy { count: Size, lowest: Checkpoint }

// The indexes in the input of all the tests that stay, in the order of running.
pub fn Plan.test_indexes(self) -> List<Int> {
  @required + @picked.map(pick => Int(pick.test_index))
}

pub spec fn Plan.kept(self) -> List<Int> { @picked.map(pick => Int(pick.test_index)) }

// The plan lists the picks that the rules keep, and says truly when each was made and what it
// added.
pub spec fn Plan.has_picks(
  self,
  suite: [Entry],
  limit: Seconds?,
  picks: [Int],
  staying: [Int],
) -> Bool {
  opaque
  rules.are_greedy_picks(suite, limit, picks)
    and rules.are_staying(suite, picks, staying)
    and @kept() == rules.kept_tests(picks, staying)
    and @removed_count == picks.size - staying.size
    and every j, pick in @picked {
      pick.number == staying[j] + 1
        and pick.gain == rules.gain(suite, picks[..staying[j]], pick.test_index)
    }
}

// All that a plan says is what the rules give for this input.
pub spec fn Plan.is_right_for(self, suite: [Entry], limit: Seconds?) -> Bool {
  rules.lists_in_order(@required, suite.size)
    and (every test_index, entry in suite { @required.has(test_index) == entry.is_required })
    and (any picks: List<Int>, staying: List<Int> { @has_picks(suite, limit, picks, staying) })
    and (every pick in @picked {
      rules.alone_reaches(suite, @kept(), pick.test_index, pick.only_by.count, pick.only_by.lowest)
    })
    and @checkpoint_count == rules.checkpoint_count(suite)
}

// An input has just one right plan. So the plan can't depend on the number of threads, or on which
// checkpoints their timing left out.
pub proof fn plan_is_decided(suite: [Entry], limit: Seconds?, a: Plan, b: Plan) {
  require a.is_right_for(suite, limit), b.is_right_for(suite, limit)
  claim a == b

  rules.order_is_decided(a.required, b.required, suite.size)
  prove every a_picks: List<Int>, a_staying: List<Int>, b_picks: List<Int>, b_staying: List<Int> {
    if a.has_picks(suite, limit, a_picks, a_staying)
        and b.has_picks(suite, limit, b_picks, b_staying) {
      a.picked == b.picked and a.removed_count == b.removed_count
    }
  } by {
    picked_is_decided(suite, limit, a, a_picks, a_staying, b, b_picks, b_staying)
  }
}

// A limit that no test exceeds changes nothing.
pub proof fn high_limit_changes_nothing(
  suite: [Entry],
  limit: Seconds,
  limited: Plan,
  plain: Plan,
) {
  require every entry in suite { entry.nanoseconds <= limit.units }
  require limited.is_right_for(suite, limit), plain.is_right_for(suite, none)
  claim limited == plain

  prove every picks: List<Int>, staying: List<Int> {
    if limited.has_picks(suite, limit, picks, staying) {
      limited.has_picks(suite, none, picks, staying)
    }
  }

  plan_is_decided(suite, none, limited, plain)
}

// A test that takes longer than `limit` is picked only as a last resort, and the limit is then
// raised no further than it has to be.
pub fn make_plan(suite: Suite, limit: Seconds? = none) -> Plan {
  spec entries = suite.entries()
  claim result.is_right_for(entries, limit)

  // A required test always stays.
  claim every test_index, each in suite.tests {
    result.required.has(test_index) == each.is_required
  }

  // The plan reaches every checkpoint that the suite does.
  claim every test_index in 0..entries.size {
    every checkpoint: u64 {
      if rules.reaches(entries, test_index, checkpoint) {
        any chosen in result.required + result.kept() { rules.reaches(entries, chosen, checkpoint) }
      }
    }
  }

  // A pick is over the limit only if a checkpoint would be lost with just the tests within it.
  claim every chosen in result.kept() {
    if rules.is_over(entries, limit, chosen) { rules.is_last_resort(entries, limit, chosen) }
  }

  // Nor is it there if the required tests and the shorter ones would reach everything.
  claim every chosen in result.kept() {
    if rules.is_over(entries, limit, chosen) {
      rules.needs_length(entries, rules.nanoseconds(entries, chosen))
    }
  }

  // It has only the suite's tests, and runs none twice.
  claim every j, chosen in result.required + result.kept() {
    0 <= chosen < entries.size
      and every i in 0..j { (result.required + result.kept())[i] != chosen }
  }

  picks = greedy.pick_tests(suite, limit)
  staying = redundant.picks_that_stay(suite, picks)
  kept = staying.map(pick_index => Int(picks[pick_index].test_index))
  prove kept == rules.kept_tests(tests_of(picks), staying)
  proof rules.kept_tests_are_new(entries, limit, tests_of(picks), staying)
  proof rules.long_picks_are_last_resorts(entries, limit, tests_of(picks))
  proof rules.rules_lose_nothing(entries, limit, tests_of(picks), staying)

  (reached, reached_twice) = reach_of(suite, kept)

  // This shows that the check passes, so that no claim rests on it.
  proof nothing_is_missing(suite, kept, reached)
  if not has_every_checkpoint(reached, suite) { panic("the chosen tests miss a checkpoint") }

  all_kept: ProofOnly<List<Int>> = proof_only(kept)
  plan = Plan {
    required: suite.required_tests(),
    picked: parallel.filled_by(staying.size, j => KeptPick {
      number: staying[j] + 1,
      test_index: kept[j],
      gain: picks[staying[j]].gain,
      only_by: find_only_by(suite, all_kept, kept[j], reached_twice),
    }),
    removed_count: picks.size - staying.size,
    checkpoint_count: reached.count(),
  }

  prove plan.kept() == kept
  prove plan.has_picks(entries, limit, tests_of(picks), staying)
  proof all_are_counted(suite, kept, reached)
  proof list_loses_nothing(entries, plan.required, kept)
  plan
}

// Returns what the required and the kept tests reach. The second bitmap leaves out what's reached
// by just one kept test and no required one.
fn reach_of(suite: Suite, kept: [Int]) -> (Bitmap, Bitmap) {
  claim every position: Int { result.0.has(position) == suite.covers(kept, position) }
  claim every position: Int {
    result.1.has(position) == is_shared(suite, kept, kept.size, position)
  }

  var reached = copy suite.reached_by_required, reached_twice = copy reached
  suite.each_set(kept, (i, checkpoints) => {
    invariant every position: Int { reached.has(position) == suite.covers(kept[..i], position) }

    reached_twice.add_if_in(reached, checkpoints)
    reached.add(checkpoints)
  })

  (reached, reached_twice)
}

// A gap in coverage wouldn't show in the output, so every run checks for one, though it's proved
// that there's none.
fn has_every_checkpoint(reached: Bitmap, suite: Suite) -> Bool {
  claim result == every test_index in 0..suite.tests.size { has_test(reached, suite, test_index) }

  parallel
    .filled_by(suite.tests.size, i => has_all_of(reached, suite, i))
    .all(is_reached => is_reached)
}

spec fn has_test(reached: Bitmap, suite: Suite, test_index: Int) -> Bool {
  every position: Int {
    if suite.holds(test_index, position) { reached.has(position) }
  }
}

fn has_all_of(reached: Bitmap, suite: Suite, test_index: Int) -> Bool {
  claim result == has_test(reached, suite, test_index)

  set = suite.checkpoints(test_index)
  proof bits.count_is_zero(
    0,
    position_limit,
    position => set.has(position) and not reached.has(position),
  )
  prove every position: Int {
    if suite.holds(test_index, position) { position < position_limit }
  }

  reached.count_missing(set) == 0
}

fn find_only_by(
  suite: Suite,
  kept: ProofOnly<List<Int>>,
  test_index: Size,
  reached_twice: Bitmap,
) -> OnlyBy {
  spec others = kept.filter(other => other != test_index)
  proved require has_once(kept, test_index)
  proved require every position: Int {
    reached_twice.has(position) == is_shared(suite, kept, kept.size, position)
  }

  claim rules.alone_reaches(suite.entries(), kept, test_index, result.count, result.lowest)

  own = reached_twice.missing(suite.checkpoints(test_index))
  proof suites.gain_is_counted(suite, others, test_index, position => own.has(position))
  lowest = own.lowest() else panic("the final pass left a redundant test")
  proof lowest_is_lowest(suite, others, test_index, lowest)
  OnlyBy { count: own.count(), lowest: suite.numbering.checkpoint_at(lowest) }
}
