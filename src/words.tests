test "a word holds each of its block's checkpoints once, whatever their order" {
  expect words_of([]).is_empty()
  expect words_of([5, 0, 64, 0]) == [Word { block: 0, bits: 0b100001 }, Word { block: 1, bits: 1 }]
  expect words_of([u64.max_value()]) == [Word { block: (1 << 58) - 1, bits: 1 << 63 }]
}
