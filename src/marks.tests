import ./packed { Packed, Place }
import ./samples { positions_in }

test "each test's marks come out in order, once, and don't reach the next" (
  tests: List<List<u16>>,
) {
  var marks = Marks.new(), packer = Packer.new(), places = List<Place>()
  for checkpoints in tests {
    for some_of_them in checkpoints.chunks(3) { marks.add(some_of_them.map(n => u32(n) * 3)) }
    places.push(marks.move_to(edit packer, false))
  }

  store = packer.take_store()
  for i, checkpoints in tests {
    expected = Set.of(checkpoints.map(n => Int(n) * 3)).keys().sorted()
    expect positions_in(Packed.at(store, places[i])) == expected
  }
}
