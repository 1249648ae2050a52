// What each night reaches, and what's still unreached after it.
part proofs/coverage

import ./bitmap { Bitmap }
import ./plan { Plan }
import ./rules { Entry }
import ./seconds { Seconds }
import ./suite { Suite }
import ./timetable { Capacity, Timetable, Workload }

pub data Coverage {
  reached: Size,    // By the night's own tests, including the required ones.
  unreached: Size,  // By this night and all the earlier ones.
}

// Each night has the indexes in the input of the tests that it runs, besides the required ones.
pub spec fn are_true(coverages: [Coverage], suite: [Entry], nights: [List<Int>]) -> Bool {
  coverages.size == nights.size and every night, each in coverages {
    each.reached == rules.reached_count(suite, nights[night])
      and each.unreached
        == rules.unreached_count(suite, nights[..night + 1].flat_map(tests => tests))
  }
}

pub spec fn picks_by_night(plan: Plan, planned: Timetable) -> List<List<Int>> {
  listed = plan.required + plan.kept()
  planned.nights.map(slots => slots.map(slot => listed.get(slot.list_index) else -1))
}

// Between them, the nights reach every checkpoint that the suite does.
pub proof fn nights_lose_nothing(
  suite: [Entry],
  limit: Seconds?,
  plan: Plan,
  work: Workload,
  capacity: Capacity,
  planned: Timetable,
) {
  spec have_run = picks_by_night(plan, planned).flat_map(tests => tests)

  require plan.is_right_for(suite, limit), planned.is_sound_for(work, capacity)
  require work.required_count == plan.required.size,
    work.durations.size == plan.required.size + plan.picked.size

  claim rules.unreached_count(suite, have_run) == 0

  prove every picks: List<Int>, staying: List<Int> {
    if plan.has_picks(suite, limit, picks, staying) { rules.lose_nothing(suite, plan.kept()) }
  } by {
    rules.rules_lose_nothing(suite, limit, picks, staying)
  }

  prove every j, test in plan.kept() { have_run.has(test) } by {
    prove timetable.times_run_in(planned.nights, plan.required.size + j) == 1
    prove any slots in planned.nights { timetable.times_run(slots, plan.required.size + j) > 0 }
  }

  bits.count_is_zero(
    0,
    1 << 64,
    checkpoint => rules.is_reached(suite, checkpoint)
      and not rules.run_reaches(suite, have_run, checkpoint),
  )
}

pub fn of_timetable(suite: Suite, plan: Plan, planned: Timetable) -> List<Coverage> {
  proved require plan.checkpoint_count == rules.checkpoint_count(suite.entries())
  claim are_true(result, suite.entries(), picks_by_night(plan, planned))

  listed = plan.test_indexes()
  nights = planned.nights.map(slots => slots.map(slot => listed[slot.list_index]))
  of_nights(suite, plan.checkpoint_count, nights)
}

fn of_nights(suite: Suite, checkpoint_count: Size, nights: [List<Int>]) -> List<Coverage> {
  claim if checkpoint_count == rules.checkpoint_count(suite.entries()) {
    are_true(result, suite.entries(), nights)
  }

  by_required = suite.reached_by_required.count()
  var tonight = copy suite.reached_by_required, so_far = copy suite.reached_by_required
  var unreached = checkpoint_count - by_required, coverages = List<Coverage>()
  for night, tests in nights {
    invariant is_reach_of(tonight, suite, []) and size_of(tonight) == by_required
    invariant is_reach_of(so_far, suite, nights[..night].flat_map(each => each))
    invariant unreached == checkpoint_count - size_of(so_far)

    spec have_run = nights[..night + 1].flat_map(each => each)
    reached = by_required + add_tests(suite, edit tonight, tests)
    unreached -= add_tests(suite, edit so_far, tests)
    proof reach_is_counted(suite, tests, tonight)
    proof reach_is_counted(suite, have_run, so_far)
    proof the_rest_is_unreached(suite.entries(), have_run)
    coverages.push(Coverage { reached, unreached })

    // A whole bitmap can be too large to copy for each night.
    remove_tests(suite, edit tonight, tests)
    proof reach_is_counted(suite, [], tonight)
  }

  coverages
}

// Returns the number of checkpoints that were new.
fn add_tests(suite: Suite, edit reached: Bitmap, tests: [Int]) -> Size {
  claim result == size_of(reached) - size_of(old reached)
  claim every position: Int {
    reached.has(position)
      == ((old reached).has(position) or any test in tests { suite.holds(test, position) })
  }

  var added: Size = 0
  for test_index in tests {
    spec before = reached
    checkpoints = suite.checkpoints(test_index)
    added += reached.count_missing(checkpoints)
    reached.add(checkpoints)
    proof missing_is_added(before, checkpoints, reached)
  }

  added
}

// What the required tests reach stays.
fn remove_tests(suite: Suite, edit reached: Bitmap, tests: [Int]) {
  claim every position: Int {
    reached.has(position)
      == ((old reached).has(position)
        and (suite.reached_by_required.has(position)
          or every test in tests { not suite.holds(test, position) }))
  }

  for test_index in tests {
    reached.remove_patches(suite.reached_by_required.missing(suite.checkpoints(test_index)))
  }
}
