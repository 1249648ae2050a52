import ./samples { optional, suite_of }

test "a bitmap counts as the built-in Set does" (tests: List<List<u8>>) {
  // The wider stride gives a test several spans.
  stride: u64 = each(1, 11)
  plain = tests.map(checkpoints => optional(1, checkpoints.map(n => u64(n) * stride)))
  suite = suite_of(plain)
  var bitmap = suite.empty_bitmap(), twice = suite.empty_bitmap()
  var model = Set<u8>(), model_twice = Set<u8>()
  for test_index, checkpoints in tests {
    set = suite.checkpoints(test_index)
    missing = Set.of(checkpoints).difference(model)
    expect bitmap.count_missing(set) == missing.size
    patches = bitmap.missing(set)
    expect patches.lowest() == missing.keys().min().map(n => Int(u64(n) * stride))
    expect bitmap.count_missing_in_patches(patches) == missing.size
      and patches.count() == missing.size

    var patched = copy bitmap
    patched.add_patches(patches)

    var restored = copy patched
    restored.remove_patches(patches)
    expect restored == bitmap

    twice.add_if_in(bitmap, set)
    model_twice.add_all(Set.of(checkpoints).intersection(model))
    expect twice.count() == model_twice.size

    bitmap.add(set)
    model.extend(checkpoints)
    expect bitmap.count() == model.size and patched == bitmap
  }
}
