// The night's plan: which tests stay, in what order, and why.
import parallel
import ./bitmap { Bitmap }
import ./greedy
import ./progress { Pick }
import ./redundant
import ./score { Gain }
import ./suite { Suite }
import ./words { Checkpoint }

pub data Plan {
  required: List<Int>,     // Their positions in the input, in its order.
  picked: List<KeptPick>,  // In the order of picking.
  removed_count: Size,
  checkpoint_count: Size,
}

pub data KeptPick {
  number: Size,  // It counts from 1, and includes the picks that were removed.
  test_index: Size,
  gain: Gain,
  only_by: OnlyBy,
}

// The checkpoints that no other chosen test reaches.
pub data OnlyBy { count: Size, lowest: Checkpoint }

// The positions in the input of all the tests that stay, in the order of running.
pub fn Plan.test_indexes(self) -> List<Int> {
  @required + @picked.map(pick => Int(pick.test_index))
}

pub fn make_plan(suite: Suite) -> Plan {
  // A required test always stays.
  claim every test_index, each in suite.tests {
    result.required.has(test_index) == each.is_required
  }

  // The plan reaches every checkpoint that the suite does. The check below sees to that.

  required = suite.required_tests()
  picks = greedy.pick_tests(suite)
  staying = redundant.picks_that_stay(suite, picks)
  chosen = required + staying.map(position => Int(picks[position].test_index))

  var reached = suite.empty_bitmap(), reached_twice = suite.empty_bitmap()
  suite.each_set(chosen, (_, checkpoints) => {
    reached_twice.add_if_in(reached, checkpoints)
    reached.add(checkpoints)
  })

  if not has_every_checkpoint(reached, suite) { panic("the chosen tests miss a checkpoint") }

  picked = parallel.map(staying, position => {
    Pick { test_index, gain } = picks[position]
    only_by = find_only_by(suite, test_index, reached_twice)
    KeptPick { number: position + 1, test_index, gain, only_by }
  })

  Plan {
    required,
    picked,
    removed_count: picks.size - staying.size,
    checkpoint_count: reached.count(),
  }
}

// A gap in coverage wouldn't show in the output, so every run checks for one.
fn has_every_checkpoint(reached: Bitmap, suite: Suite) -> Bool {
  parallel
    .filled_by(suite.tests.size, i => reached.count_missing(suite.checkpoints(i)) == 0)
    .all(is_reached => is_reached)
}

fn find_only_by(suite: Suite, test_index: Size, reached_twice: Bitmap) -> OnlyBy {
  own = reached_twice.missing(suite.checkpoints(test_index))
  lowest = own.lowest() else panic("the final pass left a redundant test")
  OnlyBy { count: own.count(), lowest: suite.numbering.checkpoint_at(lowest) }
}
