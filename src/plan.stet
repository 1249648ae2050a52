// The night's plan: which tests stay, in what order, and why.
import parallel
import ./bitmap { Bitmap, Checkpoint, reaches }
import ./greedy { Pick }
import ./redundant
import ./score { Gain }
import ./suite { Suite, Test }

pub data Plan {
  required: List<Int>,     // Their positions in the input, in its order.
  picked: List<KeptPick>,  // In the order of picking.
  removed_count: Size,
  checkpoint_count: Size,
}

pub data KeptPick {
  number: Size,  // It counts from 1, and includes the picks that were removed.
  test_index: Size,
  gain: Gain,
  only_by: OnlyBy,
}

// The checkpoints that no other chosen test reaches.
pub data OnlyBy { count: Size, lowest: Checkpoint }

// The positions in the input of all the tests that stay, in the order of running.
pub fn Plan.test_indexes(self) -> List<Int> {
  @required + @picked.map(pick => Int(pick.test_index))
}

spec fn any_reaches(suite: Suite, test_indexes: [Int], block: Int, bit: Int) -> Bool {
  any i in test_indexes {
    0 <= i < suite.tests.size and reaches(suite.tests[i].words, block, bit)
  }
}

pub fn make_plan(suite: Suite) -> Plan {
  // A required test always stays.
  claim every test_index, each in suite.tests {
    result.required.has(test_index) == each.is_required
  }

  // The plan reaches every checkpoint that the suite does. This rests on the check below.
  claim every each in suite.tests {
    every block: Int, bit: Int {
      if reaches(each.words, block, bit) { any_reaches(suite, result.test_indexes(), block, bit) }
    }
  }

  required = suite.required_tests()
  picks = greedy.pick_tests(suite)
  staying = redundant.picks_that_stay(suite, picks)
  chosen = required + staying.map(position => Int(picks[position].test_index))

  var reached = suite.empty_bitmap(), reached_twice = suite.empty_bitmap()
  for at, test_index in chosen {
    invariant every block: Int, bit: Int {
      if reached.has(block, bit) { any_reaches(suite, chosen[..at], block, bit) }
    }

    reached_twice.add_if_in(reached, suite.tests[test_index].words)
    reached.add(suite.tests[test_index].words)
  }

  if not has_every_checkpoint(reached, suite.tests) { panic("the chosen tests miss a checkpoint") }

  picked = staying.map(position => {
    Pick { test_index, gain } = picks[position]
    only_by = find_only_by(suite, suite.tests[test_index], reached_twice)
    KeptPick { number: position + 1, test_index, gain, only_by }
  })

  Plan {
    required,
    picked,
    removed_count: picks.size - staying.size,
    checkpoint_count: reached.count(),
  }
}

// A gap in coverage wouldn't show in the output, so every run checks for one.
fn has_every_checkpoint(reached: Bitmap, tests: [Test]) -> Bool {
  claim if result {
    every each in tests {
      every block: Int, bit: Int {
        if reaches(each.words, block, bit) { reached.has(block, bit) }
      }
    }
  }

  parallel.map(tests, each => reached.count_missing(each.words)).all(missing => missing == 0)
}

fn find_only_by(suite: Suite, kept: Test, reached_twice: Bitmap) -> OnlyBy {
  own = reached_twice.missing(kept.words)
  first = own.first() else panic("the final pass left a redundant test")
  OnlyBy { count: own.sum(word => word.bits.count_ones()), lowest: suite.first_checkpoint(first) }
}
