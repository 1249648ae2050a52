fn numbers_of(checkpoints: [u32]) -> Numbers {
  // What follows the checkpoints is left over from some other run.
  var numbers = [u32(77); scan.numbers_size]
  numbers[..checkpoints.size].copy_from(checkpoints)
  numbers
}

fn Bundles.checkpoints(self, count: Size) -> Set<u32> {
  var found = Set<u32>()
  for i in 0..count {
    for bit in 0..word_bits {
      if (@bits[i] >> bit) & 1 == 1 { found.add(@words[i] * word_bits + u32(bit)) }
    }
  }

  found
}

test "only the known checkpoints are dropped" (some_bytes: List<u8>, drawn: List<u16>) {
  known = some_bytes + List.filled(4 + (4 - some_bytes.size % 4) % 4, u8(0))
  checkpoints = drawn.first_items(1000).map(n => u32(n % (16 * known.size)))
  var bundles = Bundles.new()
  count = bundles.drop_known(numbers_of(checkpoints), checkpoints.size, known)

  unknown = checkpoints.filter(n => ((known.get(n / 8) else 0) >> Int(n % 8)) & 1 == 0)
  expect bundles.checkpoints(count) == Set.of(unknown) and count == unknown.size
}

test "neighbors are joined with nothing lost or added, in any order" (start: u16, steps: List<i8>) {
  // The smaller steps repeat checkpoints, and go back within a word.
  divisor = each(1, 8, 40)
  var checkpoints = List<u32>(), checkpoint = Int(start)
  for step in steps.first_items(1000) {
    checkpoint = max(checkpoint + step / divisor + 1, 0)
    checkpoints.push(u32(checkpoint))
  }

  var bundles = Bundles.new()
  count = bundles.join_neighbors(numbers_of(checkpoints), checkpoints.size)
  expect bundles.checkpoints(count) == Set.of(checkpoints)
}

test "rising checkpoints make one bundle for each word" {
  checkpoints = List.filled_by(each(47, 48, 49), i => u32(3 * i))
  var bundles = Bundles.new()
  count = bundles.fill(numbers_of(checkpoints), checkpoints.size, [0; 4])
  expect count == 5 and bundles.checkpoints(count) == Set.of(checkpoints)
}
