// Puts a Suite together from the parts that the threads have read.
part of suite

// A test with a far checkpoint can't be packed until the whole suite is known.
pub type FarTest {
  pub readonly test_index: Size,
  words: List<Word>,
  pub readonly text: ProofOnly<List<u8>>,
}
  claim are_rising(@words)
  claim every checkpoint: u64 {
    words_have(@words, checkpoint) == has_number(@text, checkpoint)
  }

pub fn FarTest.new(
  test_index: Size,
  checkpoints: [Checkpoint],
  take text: ProofOnly<List<u8>>,
) -> FarTest {
  proved require every checkpoint: u64 {
    checkpoints.has(checkpoint) == has_number(text, checkpoint)
  }

  claim result.test_index == test_index and result.text == text

  FarTest { test_index, words: words.words_of(checkpoints), text }
}

// Some tests that follow one another, with the store of those that aren't far. `left_out` is a
// bitmap that has every checkpoint that was left out of them.
pub type Part {
  pub readonly tests: List<Test>,
  far: List<FarTest>,
  store: List<u8>,
  bitmap_size: Size,
  left_out: List<u8>,
}
  claim are_read(@tests, @far, @store, @left_out)

// Each test is either in the store, or else waiting among the far ones.
pub spec fn are_read(tests: [Test], far: [FarTest], store: [u8], left_out: [u8]) -> Bool {
  opaque
  (every i, each in tests { each.is_near(store, left_out) or is_waiting(far, i) })
    and every waiting in far {
      waiting.test_index < tests.size and tests[waiting.test_index].text == waiting.text
    }
}

pub fn Part.new(
  take tests: List<Test>,
  take far: List<FarTest>,
  take store: List<u8>,
  bitmap_size: Size,
  take left_out: List<u8>,
) -> Part {
  proved require are_read(tests, far, store, left_out)
  claim result.tests == tests

  Part { tests, far, store, bitmap_size, left_out }
}

// The parts so far.
pub type Draft {
  pub readonly tests: List<Test> = [],
  stores: List<List<u8>> = [],
  bitmap_size: Size = row_size,
  far_groups: List<FarGroup> = [],
  left_out: List<u8> = [],
}
  claim every i, each in @tests {
    each.is_near_in(@stores, @left_out) or is_in_any(@far_groups, i)
  }
  claim every group in @far_groups { group.belongs_to(@tests) }

// One part's far tests, and the store that they're packed into.
data FarGroup {
  first_test: Size,
  waiting: List<FarTest>,
  packed: List<(Size, Place)> = [],  // Each one's index in the part, and its place in the store.
  store: List<u8> = [],
  bitmap_size: Size = 0,
}

pub fn Draft.new() -> Draft { Draft {} }

pub fn Draft.add(edit self, take part: Part) {
  claim are_alike(@tests, old @tests + part.tests)

  Part { tests, far, store, bitmap_size, left_out } = take part
  if not far.is_empty() {
    @far_groups.push(FarGroup { first_test: @tests.size, waiting: far })
  }

  push_tests(edit @tests, tests, @stores.size)
  @bitmap_size = max(@bitmap_size, bitmap_size)
  row.add_bits(edit @left_out, left_out)
  @stores.push(store)
}

fn push_tests(edit tests: List<Test>, more: [Test], store: Size) {
  claim tests == old tests + more.map(each => Test { ..each, store })

  for each in more { tests.push(Test { ..each, store }) }
}

pub fn Draft.finish(take self, take names: Names) -> Suite {
  claim are_alike(result.tests, @tests)

  spec draft = self
  var Draft { tests, stores, bitmap_size, far_groups, left_out } = take self
  renumberer = Renumberer.new(numbering_for(far_groups))
  spec numbering = renumberer.numbering
  pack_all(edit far_groups, renumberer)
  spec packed_groups = far_groups
  proof near_tests_are_finished(draft, numbering)
  for g, group in take far_groups {
    // Each test is finished, or else it's in a group that's still to be placed.
    invariant every i, each in tests {
      each.is_finished(stores, numbering, left_out) or is_in_any(draft.far_groups[g..], i)
    }

    spec (earlier_tests, earlier_stores) = (tests, stores)
    place_tests(edit tests, group, stores.size)
    proof group_is_placed(
      draft,
      g,
      packed_groups[g],
      numbering,
      earlier_tests,
      tests,
      earlier_stores,
    )
    bitmap_size = max(bitmap_size, group.bitmap_size)
    stores.push(group.store)
  }

  // Which checkpoints were left out depends on the threads' timing, so every run checks them.
  reached_by_required = reach_of_required(tests, stores, bitmap_size)
  if not reached_by_required.has_all(left_out) {
    panic("a checkpoint was left out that no required test reaches")
  }

  Suite {
    tests,
    names,
    stores,
    bitmap_size,
    numbering: renumberer.numbering,
    reached_by_required,
    left_out: proof_only(left_out),
  }
}

fn reach_of_required(tests: [Test], stores: [List<u8>], bitmap_size: Size) -> Bitmap {
  proved require every each in tests { each.is_stored_in(stores) }
  claim every position: Int {
    result.has(position) == is_stored_by_required(tests, position)
  }

  var reached = Bitmap.new(bitmap_size)
  for each in tests {
    if each.is_required { reached.add(Packed.at(stores[each.store], each.place)) }
  }

  reached
}

fn pack_all(edit groups: [FarGroup], renumberer: Renumberer) {
  claim every g, group in groups { group.is_packed_from((old groups)[g], renumberer.numbering) }

  groups.parallel_each((at, edit group) => {
    invariant every g, each in groups {
      if g < at {
        each.is_packed_from((old groups)[g], renumberer.numbering)
      } else {
        each == (old groups)[g]
      }
    }

    group.pack(renumberer)
  })
}

fn FarGroup.pack(edit self, renumberer: Renumberer) {
  claim @is_packed_from(old self, renumberer.numbering)

  var packer = Packer.new(), packed = List<(Size, Place)>()
  waiting = replace(edit @waiting, [])
  for i, far in take waiting {
    spec (earlier, earlier_store) = (packed, packer.stored())
    packed.push((far.test_index, far.pack(renumberer, edit packer)))
    proof stay_packed(
      earlier,
      (old @waiting)[..i],
      earlier_store,
      packer.stored(),
      renumberer.numbering,
    )
  }

  (@packed, @store, @bitmap_size) = (packed, packer.take_store(), packer.bitmap_size)
}

fn FarTest.pack(take self, renumberer: Renumberer, edit packer: Packer) -> Place {
  claim is_stored(packer.stored(), result) and (old packer).stored().is_prefix_of(packer.stored())
  claim is_faithful(@text, result.bitmap, renumberer.numbering, [])

  spec far = self
  var renumbered = take @words
  renumberer.renumber(edit renumbered)
  place = packer.add_words(renumbered)
  proof positions.checkpoints_are_kept(renumberer.numbering, far.words, renumbered)
  place
}

fn place_tests(edit tests: [Test], group: FarGroup, store: Size) {
  claim are_placed(old tests, tests, group.first_test, group.packed, store)

  for (test_index, place) in group.packed {
    edit each = tests[group.first_test + test_index]
    (each.store, each.place) = (store, place)
  }
}

// The far blocks keep their numbers if they're close enough together.
fn numbering_for(groups: [FarGroup]) -> Numbering {
  highest_block = groups
      .flat_map(group => group.waiting.filter_map(far => far.words.last()?.block))
      .max()
    else return Numbering.unchanged()
  word_count = groups.sum(group => group.waiting.sum(far => far.words.size))
  if highest_block < near_blocks + word_count {
    Numbering.unchanged()
  } else {
    Numbering.of(far_blocks(groups))
  }
}

// How many parts a pass over every test is cut into, for the threads to share.
const part_count = 16

fn far_blocks(groups: [FarGroup]) -> Set<FarBlock> {
  parallel.fold(
    groups.size,
    part_count,
    Set<FarBlock>(),
    (edit found, i) => {
      for far in groups[i].waiting {
        for word in far.words {
          if FarBlock.of(word.block) is some(block) { found.add(block) }
        }
      }
    },
    (edit found, take later) => found.add_all(later),
  )
}
