import ./generators { random_limit, random_tests }
import ./model { plain_only_by, plain_survivors, plain_union }
import ./numbering { near_limit }
import ./samples { optional, required, suite_of }

test "a plan numbers its picks, and says what only each one reaches" {
  tests = [optional(1, [1, 2]), optional(5, [1, 3, 700]), required(9, [9]), optional(5, [2, 4, 9])]
  expect make_plan(suite_of(tests)) == Plan {
    required: [2],
    picked: [
      KeptPick { number: 2, test_index: 1, gain: 2, only_by: OnlyBy { count: 3, lowest: 1 } },
      KeptPick { number: 3, test_index: 3, gain: 1, only_by: OnlyBy { count: 2, lowest: 2 } },
    ],
    removed_count: 1,
    checkpoint_count: 6,
  }
}

test "a required test stays even if it's redundant, or reaches nothing" {
  tests = [required(9, [1]), required(9, [1]), optional(1, [1, 2]), required(9, [])]
  expect make_plan(suite_of(tests)).test_indexes() == [0, 1, 3, 2]
}

test "no checkpoint and no required test is lost, and no test runs twice" (seed: u64) {
  tests = random_tests(seed, 80)
  plan = make_plan(suite_of(tests))
  chosen = plan.test_indexes()
  everything = plain_union(tests)
  expect plain_union(chosen.map(index => tests[index])) == everything
  expect plan.checkpoint_count == everything.size
  expect Set.of(chosen).size == chosen.size
  for index, each in tests { expect plan.required.has(index) == each.is_required }
}

test "every reason is true" (seed: u64) {
  tests = random_tests(seed, 80)
  plan = make_plan(suite_of(tests))
  for pick in plan.picked {
    own = plain_only_by(tests, plan.test_indexes(), pick.test_index)
    expect own.first() == pick.only_by.lowest and own.size == pick.only_by.count
  }
}

test "far checkpoints that share a block, or lie at either side of the near limit, are told apart" {
  edge: u64 = near_limit
  far: u64 = each(edge + 64, 1 << 40, u64.max_value() - 1)
  tests = [
    required(1, [edge - 1, far]),
    optional(1, [edge - 1, edge, far]),
    optional(1, [far, far + 1]),
  ]
  plan = make_plan(suite_of(tests))
  expect plan.checkpoint_count == 4
  expect plan.picked.map(pick => pick.only_by)
    == [OnlyBy { count: 1, lowest: edge }, OnlyBy { count: 1, lowest: far + 1 }]
}

test "the check of coverage notices one missing checkpoint" {
  built = suite_of([optional(1, [1, 64]), optional(1, [1, 65])])
  var reached = built.empty_bitmap()
  reached.add(built.checkpoints(0))
  expect not has_every_checkpoint(reached, built)

  reached.add(built.checkpoints(1))
  expect has_every_checkpoint(reached, built)
}

test "a limit loses no checkpoint and no required test, and keeps no long test without need" (
  seed: u64,
) {
  tests = random_tests(seed, 80)
  limit = random_limit(seed, tests)
  plan = make_plan(suite_of(tests), Seconds.units(limit))
  chosen = plan.test_indexes()
  expect plain_union(chosen.map(index => tests[index])) == plain_union(tests)
  for index, each in tests { expect plan.required.has(index) == each.is_required }
  expect chosen[plan.required.size..] == plain_survivors(tests, limit)

  within = List.filled_by(tests.size, i => i).filter(i => tests[i].nanoseconds <= limit)
  for pick in plan.picked {
    if not within.has(pick.test_index) {
      expect not plain_only_by(tests, within + chosen, pick.test_index).is_empty()
    }
  }
}

test "a pick is over the limit only if the required and the shorter tests would lose a checkpoint" (
  seed: u64,
) {
  tests = random_tests(seed, 80)
  limit = each(1, random_limit(seed, tests))
  everything = plain_union(tests)
  for pick in make_plan(suite_of(tests), Seconds.units(limit)).picked {
    length = tests[pick.test_index].nanoseconds
    others = tests.filter(each => each.is_required or each.nanoseconds < length)
    expect length <= limit or plain_union(others) != everything
  }
}
