// Sorts scores roughly, into tiers that are each a few percent wide. A tier is never used to choose
// between two tests, but only to put off looking at one that can't win yet.
import ./score { Score }

// Each doubling of the ratio is divided into 2^step_bits tiers.
const step_bits = 4

pub const tier_count = 64 << step_bits

pub type Tier = Int where 0 <= it < tier_count

pub fn tier_of(score: Score) -> Tier {
  claim never panics

  logarithm(rate_of(score))
}

pub proof fn higher_tier_has_better_ratio(a: Score, b: Score) {
  require tier_of(a) > tier_of(b)
  claim a.gain * b.duration.units > b.gain * a.duration.units

  if b.gain * a.duration.units >= a.gain * b.duration.units {
    rate_never_falls(b, a)
    logarithm_never_falls(rate_of(b), rate_of(a))
  }
}

// The ratio in fixed point, rounded down. All ratios above 4,096 checkpoints a nanosecond get the
// highest rate, which is safe because it only puts them in the same tier.
fn rate_of(score: Score) -> u64 {
  if score.duration == 0 { return u64.max_value() }
  u64(min(i128(score.gain) * (1 << 52) / score.duration.units, i128(u64.max_value())))
}

// Like a small float, it has the number of the highest bit, and then the few bits below that one.
fn logarithm(rate: u64) -> Tier {
  claim result >> step_bits == max(rate.bit_width() - step_bits, 0) by bits

  dropped_bits = max(rate.bit_width() - 1 - step_bits, 0)
  (dropped_bits << step_bits) + Int(rate >> dropped_bits)
}

proof fn rate_never_falls(a: Score, b: Score) {
  require a.gain * b.duration.units >= b.gain * a.duration.units
  claim rate_of(a) >= rate_of(b)

  if a.duration > 0 and b.duration > 0 {
    quotient_never_falls(a.gain * (1 << 52), a.duration.units, b.gain * (1 << 52), b.duration.units)
  }
}

proof fn quotient_never_falls(a: Int, b: Int, c: Int, d: Int) {
  require a >= 0, b > 0, c >= 0, d > 0, a * d >= c * b
  claim a / b >= c / d

  prove (c / d) * d * b <= a * d
}

proof fn logarithm_never_falls(high: u64, low: u64) {
  require high >= low
  claim logarithm(high) >= logarithm(low)

  prove high.bit_width() >= low.bit_width()
}
