import ./row { row_of }
import ./samples { positions_in }

fn span_starts(checkpoints: [u64]) -> List<Int> {
  var packer = Packer.new(), starts = List<Int>()
  place = packer.add_words(words.words_of(checkpoints))
  store = packer.take_store()
  Packed.at(store, place).each_row((_, _, start, _) => starts.push(start))
  starts
}

test "a span starts at the first nonzero byte that the last one didn't reach" {
  expect span_starts([]).is_empty()
  expect span_starts([24, 25, 26, 27, 535]) == [3]
  expect span_starts([24, 25, 26, 27, 32, 40, 48, 56, 535, 536, 1047, 9000]) == [3, 67, 1125]
  expect span_starts([(1 << 43) - 17, (1 << 43) - 9, (1 << 43) - 1]) == [(1 << 40) - 3]
}

test "a set with few checkpoints to a word is loose" {
  expect span_starts([24, 535, 536, 1047, 9000]) == [3, 66, 67, 130, 1125]
  expect span_starts([(1 << 43) - 1]) == [(1 << 40) - 1]
}

test "sets of words are read back" (sets: List<List<u16>>) {
  var packer = Packer.new(), places = List<Place>()
  divisor: u16 = each(1, 30)
  for set in sets {
    places.push(packer.add_words(words.words_of(set.map(n => u64(n / divisor)))))
  }

  store = packer.take_store()
  for i, set in sets {
    expected = Set.of(set.map(n => Int(n / divisor))).keys().sorted()
    expect positions_in(Packed.at(store, places[i])) == expected
  }
}

test "rows are read back, however they fall across spans" (rows: List<(u8, u64)>) {
  var packer = Packer.new(), expected = List<Int>(), pieces = List<(Size, Row)>(), start = 0
  for (gap, mask) in rows {
    start += if gap % 2 == 0 { 0 } else { gap / 2 }
    pieces.push((start, row_of(k => if (mask >> k) & 1 == 1 { u8(1) << (k % 8) } else { 0 })))
    for k in 0..row_size {
      if (mask >> k) & 1 == 1 { expected.push(8 * (start + k) + k % 8) }
    }

    start += row_size
  }

  // Only proofs read a Cutting, so a test can pass any.
  place = packer.add(
    pieces.size,
    expected.size,
    proof_only(Cutting { bitmap: [], cuts: [] }),
    i => pieces[i],
  )
  store = packer.take_store()
  expect positions_in(Packed.at(store, place)) == expected
}
