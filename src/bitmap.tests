test "a word holds each of its block's checkpoints once, whatever their order" {
  expect words_of([]).is_empty()
  expect words_of([5, 0, 64, 0]) == [Word { block: 0, bits: 0b100001 }, Word { block: 1, bits: 1 }]
  expect words_of([u64.max_value()]) == [Word { block: (1 << 58) - 1, bits: 1 << 63 }]
}

fn words_of_bytes(checkpoints: [u8]) -> List<Word> { words_of(checkpoints.map(n => u64(n))) }

test "a bitmap counts as the built-in Set does" (tests: List<List<u8>>) {
  var bitmap = Bitmap.new(4), model = Set<u8>()
  for checkpoints in tests {
    words = words_of_bytes(checkpoints)
    expect bitmap.count_missing(words) == Set.of(checkpoints).difference(model).size

    bitmap.add(words)
    model.extend(checkpoints)
    expect bitmap.count() == model.size
  }
}
