// Makes up suites and limits from a seed.
import random
import ./model { PlainTest }

// Returns the length of one of the tests, or a nanosecond less, but never less than one nanosecond.
pub fn random_limit(seed: u64, tests: [PlainTest]) -> Int {
  var rng = random.new(seed)
  some(one) = rng.choice(tests) else return 1
  max(one.nanoseconds - rng.below(2), 1)
}

// Few durations make for many ties, and few checkpoints for much overlap. A large stride puts each
// checkpoint in a block of its own.
pub fn random_tests(seed: u64, max_tests: Size) -> List<PlainTest> {
  var rng = random.new(seed)
  duration_count = [1, 3, 20, 1_000_000][rng.below(4)]
  shortest = [0, 1, 1_000_000_000, 1 << 55][rng.below(4)]
  checkpoint_count = [5, 40, 300][rng.below(3)]
  stride = [u64(1), 3, 64, 1 << 55][rng.below(4)]
  most_reached = [2, 8, 40][rng.below(3)]
  List.filled_by(rng.below(max_tests + 1), _ => PlainTest {
    nanoseconds: shortest + rng.below(duration_count),
    is_required: rng.below(25) == 0,
    checkpoints: List.filled_by(
      rng.below(most_reached + 1),
      _ => u64(rng.below(checkpoint_count)) * stride,
    ),
  })
}
