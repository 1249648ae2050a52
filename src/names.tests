test "a repeat is found, and the other names are kept in order" (drawn: List<Text>) {
  var unique = UniqueNames.new(), model = List<Text>()
  for name in drawn + drawn {
    expect unique.add(name) == model.find(name)
    model.push_unique(name)
  }

  names = unique.into_names()
  expect List.filled_by(names.count(), i => copy names.at(i)) == model
}

test "two names with one hash are told apart" {
  (first, second) = ("test_98110", "test_102793")
  expect xxh.xxh32(first) == xxh.xxh32(second)

  var unique = UniqueNames.new()
  expect unique.add(first) is none and unique.add(second) is none
  expect unique.add(second) == 1 and unique.add(first) == 0
}
