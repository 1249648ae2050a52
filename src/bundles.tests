fn numbers_of(checkpoints: [u32]) -> Numbers {
  // What follows the checkpoints is left over from some other run.
  var numbers = [u32(77); scan.capacity]
  numbers[..checkpoints.size].copy_from(checkpoints)
  numbers
}

// Returns the checkpoints of each bundle.
fn bundles_of(checkpoints: [u32]) -> List<List<u32>> {
  var bundles = List<List<u32>>()
  each_bundle(numbers_of(checkpoints), checkpoints.size, (_, _, word, bits) => {
    whole_word = List.filled_by(word_bits, bit => word * word_bits + u32(bit))
    bundles.push(whole_word.filter(n => (bits >> Int(n % word_bits)) & 1 == 1))
  })

  bundles
}

test "neighbors are joined with nothing lost or added, in any order" (start: u16, steps: List<i8>) {
  // The smaller steps repeat checkpoints, and go back within a word.
  divisor = each(1, 8, 40)
  var checkpoints = List<u32>(), checkpoint = Int(start)
  for step in steps.repeat(each(1, 9)).first_items(1000) {
    checkpoint = max(checkpoint + step / divisor + 1, 0)
    checkpoints.push(u32(checkpoint))
  }

  expect bundles_of(checkpoints).flatten() == checkpoints
}

test "rising checkpoints make one bundle for each word" {
  checkpoints = List.filled_by(each(63, 64, 65, 200), i => u32(3 * i))
  expect seem_to_rise(numbers_of(checkpoints), checkpoints.size)
  expect bundles_of(checkpoints) == checkpoints.chunks_by(n => n / word_bits).map(same => copy same)
}
