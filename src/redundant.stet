// The final pass, which removes the picks that later ones made redundant.
part proofs/redundant

import ./bitmap { Patches }
import ./bits { position_limit }
import ./progress { Pick, tests_of }
import ./rules { lists_in_order }
import ./suite as suites { Suite }

// Returns the indexes in `picks` of those that stay, in rising order.
//
// Each pick gets a turn to be removed, and goes if the tests that are left reach all that it does.
// Those are the required tests, the picks whose turn is still to come, and the ones that have
// stayed. One sweep backward and one forward cover them, with no count for each checkpoint.
pub fn picks_that_stay(suite: Suite, picks: [Pick]) -> List<Int> {
  claim rules.are_staying(suite.entries(), tests_of(picks), result)

  turns = removal_order(suite, picks)
  turn_tests = turns.map(pick_index => Int(picks[pick_index].test_index))
  staying_turns = turns_that_stay(suite, turn_tests)
  staying = staying_turns.map(turn => turns[turn]).sorted()
  proof turns_are_picks(suite, tests_of(picks), turns, turn_tests, staying_turns, staying)
  staying
}

fn turns_that_stay(suite: Suite, turn_tests: [Int]) -> List<Int> {
  claim lists_in_order(result, turn_tests.size)
  claim every turn in 0..turn_tests.size {
    result.has(turn) == is_needed_at(suite, turn_tests, result, turn)
  }

  last_chances = find_last_chances(suite, turn_tests)
  var reached = suite.empty_bitmap(), staying = List<Int>()
  suite.each_set(turn_tests, (turn, checkpoints) => {
    invariant 0 <= turn <= turn_tests.size and lists_in_order(staying, turn)

    // The last chances cover the later turns, and `reached` covers the earlier ones that stayed.
    invariant every position: Int {
      reached.has(position) == is_held(suite, turn_tests, staying, turn, position)
    }

    last_chance = last_chances[turn]
    spec before = staying
    proof count_says_if_needed(suite, turn_tests, staying, turn, last_chance, reached)
    if reached.count_missing_in_patches(last_chance) > 0 {
      reached.add(checkpoints)
      staying.push(turn)
      proof later_turn_changes_nothing(suite, turn_tests, before, turn)
    }
  })

  staying
}

// For each turn, returns the checkpoints of its test that no required test or later turn reaches.
fn find_last_chances(suite: Suite, turn_tests: [Int]) -> List<Patches> {
  claim result.size == turn_tests.size
  claim every turn, patches in result { are_last_chances(suite, turn_tests, turn, patches) }

  backward = turn_tests.reversed()
  var reached_later = copy suite.reached_by_required, last_chances = List<Patches>()
  suite.each_set(backward, (done, checkpoints) => {
    invariant 0 <= done <= turn_tests.size and last_chances.size == done
    invariant every position: Int {
      reached_later.has(position)
        == is_held_from(suite, turn_tests, turn_tests.size - done, position)
    }

    invariant every i, patches in last_chances {
      are_last_chances(suite, turn_tests, turn_tests.size - 1 - i, patches)
    }

    last_chance = reached_later.missing(checkpoints)
    reached_later.add_patches(last_chance)
    last_chances.push(last_chance)
  })

  last_chances.reverse()
  last_chances
}

// The longest test goes first, since removing it saves the most. Of equals, the later pick does.
fn removal_order(suite: Suite, picks: [Pick]) -> List<Int> {
  claim is_removal_order(suite.entries(), tests_of(picks), result)

  durations = picks.map(pick => suite.tests[pick.test_index].duration.units)

  var turns = shortest_first(durations)
  turns.reverse()
  turns
}

// Returns the durations' indexes. Of equals, the earlier comes first.
fn shortest_first(durations: [Int]) -> List<Int> {
  claim is_order_of(result, durations.size)
  claim every j, b in result {
    every i in 0..j {
      durations[result[i]] < durations[b] or durations[result[i]] == durations[b] and result[i] < b
    }
  }

  var indexes = List.filled_by(durations.size, index => index)

  indexes.sort_by_int(index => durations[index])
  indexes
}
