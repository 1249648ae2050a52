fn score(gain: Gain, nanoseconds: Int, test_index: Size) -> Score {
  Score { gain, duration: Seconds.units(nanoseconds), test_index }
}

test "the higher ratio wins, and not the higher gain" {
  expect beats(score(2, 1, 1), score(9, 5, 0))
  expect not beats(score(9, 5, 0), score(2, 1, 1))
}

test "the earlier test wins a tie" {
  expect beats(score(1, 3, 0), score(2, 6, 1))
  expect beats(score(2, 6, 0), score(1, 3, 1))
}

test "ratios that are the same as floats are told apart" {
  long = 1 << 62
  expect 3.0 / F64(long) == 3.0 / F64(long + 1)
  expect beats(score(3, long, 1), score(3, long + 1, 0))
}

test "a test that takes no time beats any that takes some, and ties with its like" {
  expect beats(score(1, 0, 1), score(1 << 56, 1, 0))
  expect beats(score(1, 0, 0), score(9, 0, 1))
}
