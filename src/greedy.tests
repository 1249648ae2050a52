import random
import ./generators { random_limit, random_tests }
import ./model { PlainTest, plain_picks }
import ./samples { optional, required, suite_of }

fn picks_of(tests: [PlainTest], limit: Int? = none) -> List<(Int, Int)> {
  pick_tests(suite_of(tests), limit.map(each => Seconds.units(each)))
    .map(pick => (Int(pick.test_index), Int(pick.gain)))
}

test "a score that has gone stale doesn't win" {
  tests = [optional(1, [1, 2, 3, 4]), optional(1, [1, 2, 5]), optional(1, [5, 6])]
  expect picks_of(tests) == [(0, 4), (2, 2)]
}

test "a refreshed score loses a tie to an earlier test whose score is stale" {
  tests = [optional(1, [5]), optional(1, [1, 2, 3]), optional(1, [1, 5])]
  expect picks_of(tests) == [(1, 3), (0, 1)]
}

test "what a required test reaches is never new" {
  tests = [optional(1, [1, 2, 3]), optional(1, [3, 4]), required(9, [1, 2])]
  expect picks_of(tests) == [(1, 2)]
}

test "a test that adds nothing isn't picked, even if it takes no time" {
  expect picks_of([]).is_empty()
  expect picks_of([optional(0, []), optional(0, [1]), optional(0, [1])]) == [(1, 1)]
}

test "thousands of scores go stale at once" {
  tests = List.filled_by(12_288, i => optional(1, [0, u64(i % 3) + 1]))
  expect picks_of(tests) == [(0, 2), (1, 1), (2, 1)]
}

test "the picks are the plain version's, on any suite" (tests: List<PlainTest>) {
  expect picks_of(tests) == plain_picks(tests)
}

test "the picks are the plain version's, on suites full of ties and overlap" (seed: u64) {
  tests = random_tests(seed, 80)
  expect picks_of(tests) == plain_picks(tests)
}

// The ratios are all within a few percent, so the heap is large and the batches take part of it.
test "the picks are the plain version's, when hundreds of tests share a tier" (seed: u64) {
  var rng = random.new(seed)
  tests = List.filled_by(300, _ => {
    start = rng.below(100)
    optional(1000 + rng.below(3), List.filled_by(4, i => u64(start + i)))
  })

  expect picks_of(tests) == plain_picks(tests)
}

test "a test over the limit is passed over, and one of just that length isn't" {
  tests = [optional(10, [1, 2, 3]), optional(9, [1]), optional(9, [2, 3])]
  expect picks_of(tests, 9) == [(2, 2), (1, 1)]
  expect picks_of(tests, 10) == [(0, 3)]
}

test "tests over the limit come last, and are scored by what only they reach" {
  tests = [optional(10, [1, 2, 3, 4]), optional(11, [4, 5]), optional(9, [1, 2]), optional(9, [3])]
  expect picks_of(tests, 9) == [(2, 2), (3, 1), (1, 2)]
}

test "the limit is raised once, and no further than the checkpoints need" {
  // Test 2 is as long as the one that sets the limit, and goes ahead of shorter ones.
  tests = [optional(12, [1]), optional(20, [2]), optional(20, [1, 2, 3]), optional(11, [3])]
  expect picks_of(tests + [optional(21, [1, 2, 3])], 10) == [(2, 3)]

  long = [optional(12, [1]), optional(12, [2]), optional(13, [1, 2])]
  expect picks_of(long + [required(99, [3])], 10) == [(0, 1), (1, 1)]
  expect picks_of(long + [optional(99, [3])], 10) == [(2, 2), (3, 1)]
}

test "a limit that no test exceeds changes no pick" (seed: u64) {
  tests = random_tests(seed, 80).filter(each => each.nanoseconds > 1)
  longest = tests.map(each => Int(each.nanoseconds)).max() else return
  expect picks_of(tests, longest) == picks_of(tests)
}

test "a limit that every test exceeds changes no pick, if the longest is needed" (seed: u64) {
  var tests = random_tests(seed, 80).filter(each => each.nanoseconds > 1)
  expect picks_of(tests, 1) == plain_picks(tests, 1)

  longest = tests.map(each => each.nanoseconds).max() else return
  tests.push(optional(longest, [u64.max_value()]))
  expect picks_of(tests, 1) == picks_of(tests)
}

test "the picks are the plain version's, with a limit" (seed: u64) {
  tests = random_tests(seed, 80)
  limit = random_limit(seed, tests)
  expect picks_of(tests, limit) == plain_picks(tests, limit)
}
