import random
import ./generators { random_tests }
import ./model { plain_reach, plain_union }
import ./samples { optional, required, suite_of }

test "a night counts what it shares with a required test or an earlier night, once" {
  tests = [optional(1, [1, 2, 3]), required(1, [1, 9]), optional(1, [3, 4]), optional(1, [5, 9])]
  expect of_nights(suite_of(tests), 6, [[0], [], [2, 3]]) == [
    Coverage { reached: 4, unreached: 2 },
    Coverage { reached: 2, unreached: 2 },
    Coverage { reached: 5, unreached: 0 },
  ]
}

test "each night's counts are those of plain sets" (seed: u64) {
  tests = random_tests(seed, 40)
  var rng = random.new(seed), nights = List.filled(5, List<Int>())
  for index in 0..tests.size { nights[rng.below(nights.size)].push(index) }

  total = plain_union(tests).size
  expect of_nights(suite_of(tests), total, nights) == List.filled_by(nights.size, n => Coverage {
    reached: plain_reach(tests, nights[n]).size,
    unreached: total - plain_reach(tests, nights[..n + 1].flat_map(night => night)).size,
  })
}
