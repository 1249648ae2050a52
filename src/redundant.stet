// The final pass, which removes the picks that later ones made redundant.
import ./bitmap { Patches }
import ./progress { Pick }
import ./suite { Suite }

// Returns the positions in `picks` of those that stay, in rising order.
//
// Each pick gets a turn to be removed, and goes if the tests that are left reach all that it does.
// Those are the required tests, the picks whose turn is still to come, and the ones that have
// stayed. One sweep backward and one forward cover them, with no count for each checkpoint.
pub fn picks_that_stay(suite: Suite, picks: [Pick]) -> List<Int> {
  turns = removal_order(suite, picks)
  turn_tests = turns.map(position => Int(picks[position].test_index))
  var reached_later = suite.reached_by_required, last_chances = List<Patches>()
  suite.each_set(turn_tests.reversed(), (_, checkpoints) => {
    last_chance = reached_later.missing(checkpoints)
    reached_later.add_patches(last_chance)
    last_chances.push(last_chance)
  })

  last_chances.reverse()
  var reached_by_staying = suite.empty_bitmap(), staying = List<Int>()
  suite.each_set(turn_tests, (turn, checkpoints) => {
    if reached_by_staying.count_missing_in_patches(last_chances[turn]) > 0 {
      reached_by_staying.add(checkpoints)
      staying.push(turns[turn])
    }
  })

  staying.sorted()
}

// The longest test goes first, since removing it saves the most. Of equals, the later pick does.
fn removal_order(suite: Suite, picks: [Pick]) -> List<Int> {
  var turns = List.filled_by(picks.size, position => position)
  turns.sort_by_int(position => suite.tests[picks[position].test_index].duration.units)
  turns.reversed()
}
