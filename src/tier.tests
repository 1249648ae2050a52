import ./seconds { Seconds }

fn tier_for(gain: Int, duration: Seconds) -> Tier {
  tier_of(Score { gain, duration, test_index: 0 })
}

test "equal ratios share a tier" { expect tier_for(1, 0.3) == tier_for(7, 2.1) }

test "no tier is above that of a test that takes no time" (other: Score) {
  expect tier_of(other) <= tier_for(1, 0)
}

// Putting everything in one tier would be correct, and slow.
test "a ratio that's a tenth higher is in a higher tier, from a microsecond to an hour" {
  duration: Seconds = each(0.000001, 0.5, 3600)
  gain = each(10, 1000, 1_000_000)
  expect tier_for(gain + gain / 10, duration) > tier_for(gain, duration)
}
