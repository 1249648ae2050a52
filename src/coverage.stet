// What each night reaches, and what's still unreached after it.
import ./bitmap { Bitmap }
import ./plan { Plan }
import ./suite { Suite }
import ./timetable { Timetable }

pub data Coverage {
  reached: Size,    // By the night's own tests, including the required ones.
  unreached: Size,  // By this night and all the earlier ones.
}

pub fn of_timetable(suite: Suite, plan: Plan, planned: Timetable) -> List<Coverage> {
  listed = plan.test_indexes()
  nights = planned.nights.map(slots => slots.map(slot => listed[slot.position]))
  of_nights(suite, plan.checkpoint_count, nights)
}

// Each night has the positions in the input of the tests that it runs, besides the required ones.
fn of_nights(suite: Suite, checkpoint_count: Size, nights: [List<Int>]) -> List<Coverage> {
  by_required = suite.reached_by_required.count()
  var tonight = copy suite.reached_by_required, so_far = copy suite.reached_by_required
  var unreached = checkpoint_count - by_required, coverages = List<Coverage>()
  for tests in nights {
    reached = by_required + add_tests(suite, edit tonight, tests)
    unreached -= add_tests(suite, edit so_far, tests)
    coverages.push(Coverage { reached, unreached })

    // A whole bitmap can be too large to copy for each night.
    remove_tests(suite, edit tonight, tests)
  }

  coverages
}

// Returns the number of checkpoints that were new.
fn add_tests(suite: Suite, edit reached: Bitmap, tests: [Int]) -> Size {
  var added: Size = 0
  for test_index in tests {
    checkpoints = suite.checkpoints(test_index)
    added += reached.count_missing(checkpoints)
    reached.add(checkpoints)
  }

  added
}

// What the required tests reach stays.
fn remove_tests(suite: Suite, edit reached: Bitmap, tests: [Int]) {
  for test_index in tests {
    reached.remove_patches(suite.reached_by_required.missing(suite.checkpoints(test_index)))
  }
}
