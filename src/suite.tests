fn reaching(checkpoints: [Checkpoint], is_required: Bool = false) -> Test {
  Test { name: "a", duration: 1, is_required, words: bitmap.words_of(checkpoints) }
}

test "checkpoints that are far apart get blocks that are side by side" {
  suite = Suite.new([reaching([u64.max_value(), 7]), reaching([1 << 40])])
  expect suite.tests.map(each => each.words.map(word => word.block)) == [[0, 2], [1]]
}

test "checkpoints that are close together keep their blocks" {
  suite = Suite.new([reaching([1, 130]), reaching([131])])
  expect suite.original_blocks is none and suite.block_count == 3
  expect suite.first_checkpoint(suite.tests[1].words[0]) == 131
}

test "a checkpoint's own number can be found again" (checkpoints: List<Checkpoint>) {
  suite = Suite.new(checkpoints.map(checkpoint => reaching([checkpoint])))
  expect suite.tests.map(each => suite.first_checkpoint(each.words[0])) == checkpoints
}

test "only required tests count toward what they reach" {
  suite = Suite.new([reaching([1, 2], true), reaching([3, 4]), reaching([2, 900], true)])
  expect suite.reached_by_required().count() == 3
}
