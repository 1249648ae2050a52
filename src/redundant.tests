import ./greedy
import ./generators { random_tests }
import ./model { PlainTest, plain_survivors }
import ./samples { optional, required, suite_of }

fn survivors_of(tests: [PlainTest]) -> List<Int> {
  built = suite_of(tests)
  picks = greedy.pick_tests(built)
  picks_that_stay(built, picks).map(pick_index => Int(picks[pick_index].test_index))
}

test "a pick goes when later picks reach all that it does" {
  expect survivors_of([optional(1, [1, 2]), optional(5, [1, 3]), optional(5, [2, 4])]) == [1, 2]
}

test "a required test helps to make a pick redundant" {
  expect survivors_of([optional(1, [1, 2]), optional(5, [1, 3]), required(5, [2])]) == [1]
}

// The last test leaves checkpoint 1 as the only reason for either of the first two.
test "of two picks that could each go, the longer one does" {
  expect survivors_of([optional(1, [1, 2]), optional(2, [1, 3]), optional(9, [2, 3, 4])]) == [0, 2]
  expect survivors_of([
    optional(3, [1, 2, 5, 6]),
    optional(2, [1, 3]),
    optional(99, [2, 3, 4, 5, 6]),
  ]) == [1, 2]
}

test "of two picks of one length that could each go, the later one does" {
  expect survivors_of([optional(1, [1, 2]), optional(1, [1, 3]), optional(9, [2, 3, 4])]) == [0, 2]
}

test "the same picks stay as in the plain version" (seed: u64) {
  tests = random_tests(seed, 80)
  expect survivors_of(tests) == plain_survivors(tests)
}
