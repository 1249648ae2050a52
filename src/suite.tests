import ./samples { checkpoints_of, optional, positions_in, required, suite_of }

test "checkpoints that are far apart get blocks that are side by side" {
  suite = suite_of([optional(1, [u64.max_value(), 7]), optional(1, [1 << 40])])
  expect positions_in(suite.checkpoints(0)) == [7, near_limit + 127]
  expect positions_in(suite.checkpoints(1)) == [near_limit]
}

test "checkpoints that are close together keep their blocks" {
  start: u64 = each(0, near_limit - 64)
  suite = suite_of([optional(1, [start + 1, start + 130]), optional(1, [start + 131])])
  expect suite.numbering.original_blocks is none
    and suite.bitmap_size == Int(start) / 8 + 16 + row_size
  expect checkpoints_of(suite, 1) == [start + 131]
}

test "a checkpoint's own number can be found again" (checkpoints: List<Checkpoint>) {
  suite = suite_of(checkpoints.map(checkpoint => optional(1, [checkpoint])))
  for test_index, checkpoint in checkpoints {
    expect checkpoints_of(suite, test_index) == [checkpoint]
  }
}

test "only required tests count toward what they reach" {
  suite = suite_of([required(1, [1, 2]), optional(1, [3, 4]), required(1, [2, 900])])
  expect suite.reached_by_required.count() == 3
}
