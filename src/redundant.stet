// The final pass, which removes the picks that later ones made redundant.
import ./greedy { Pick }
import ./packed { Packed, Packer, Place }
import ./suite { Suite }

// Returns the positions in `picks` of those that stay, in rising order.
//
// Each pick gets a turn to be removed, and goes if the tests that are left reach all that it does.
// Those are the required tests, the picks whose turn is still to come, and the ones that have
// stayed. One sweep backward and one forward cover them, with no count for each checkpoint.
pub fn picks_that_stay(suite: Suite, picks: [Pick]) -> List<Int> {
  turns = removal_order(suite, picks)
  var reached_later = suite.reached_by_required()
  var last_chances = List.filled(picks.size, Place {}), packer = Packer.new()
  for position in reverse turns {
    checkpoints = suite.checkpoints(picks[position].test_index)
    reached_later.pack_missing(checkpoints, edit packer)
    last_chances[position] = packer.end_set()
    reached_later.add(checkpoints)
  }

  store = packer.take_store()
  var reached_by_staying = suite.empty_bitmap(), staying = List<Int>()
  for position in turns {
    if reached_by_staying.count_missing(Packed.at(store, last_chances[position], suite.width)) > 0 {
      reached_by_staying.add(suite.checkpoints(picks[position].test_index))
      staying.push(position)
    }
  }

  staying.sorted()
}

// The longest test goes first, since removing it saves the most. Of equals, the later pick does.
fn removal_order(suite: Suite, picks: [Pick]) -> List<Int> {
  List
    .filled_by(picks.size, position => position)
    .sorted_by(position => (suite.tests[picks[position].test_index].duration, position))
    .reversed()
}
