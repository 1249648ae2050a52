// Why each test's set stays right as the parts are joined, and the far tests are packed.
part of suite

// Near tests

// The bitmap has the text's numbers as they are, apart from some that are in `left_out`.
pub spec fn is_near_set(text: [u8], bitmap: [u8], left_out: [u8]) -> Bool {
  (every position: Int {
    if has_position(bitmap, position) { position < near_limit and has_number(text, position) }
  })
    and every checkpoint: u64 {
      if has_number(text, checkpoint) {
        checkpoint < near_limit
          and (has_position(bitmap, checkpoint) or has_position(left_out, checkpoint))
      }
    }
}

pub spec fn Test.is_near(self, store: [u8], left_out: [u8]) -> Bool {
  opaque
  is_stored(store, @place) and is_near_set(@text, @place.bitmap, left_out)
}

spec fn Test.is_near_in(self, stores: [List<u8>], left_out: [u8]) -> Bool {
  @store < stores.size and @is_near(stores[@store], left_out)
}

pub spec fn is_within(bitmap: [u8], larger: [u8]) -> Bool {
  every position: Int {
    if has_position(bitmap, position) { has_position(larger, position) }
  }
}

spec fn is_waiting(far: [FarTest], test_index: Int) -> Bool {
  any waiting in far { waiting.test_index == test_index }
}

pub proof fn stay_read(
  tests: [Test],
  far: [FarTest],
  store: [u8],
  longer: [u8],
  left_out: [u8],
  more: [u8],
) {
  require are_read(tests, far, store, left_out),
    store.is_prefix_of(longer),
    is_within(left_out, more)
  claim are_read(tests, far, longer, more)
}

pub proof fn near_test_is_read(
  tests: [Test],
  far: [FarTest],
  store: [u8],
  left_out: [u8],
  added: Test,
) {
  require are_read(tests, far, store, left_out)
  require is_stored(store, added.place), is_near_set(added.text, added.place.bitmap, left_out)
  claim are_read(tests + [added], far, store, left_out)
}

pub proof fn far_test_is_read(
  tests: [Test],
  far: [FarTest],
  store: [u8],
  left_out: [u8],
  added: Test,
  waiting: FarTest,
) {
  require are_read(tests, far, store, left_out),
    waiting.test_index == tests.size,
    waiting.text == added.text
  claim are_read(tests + [added], far + [waiting], store, left_out)
}

// Joining the parts

spec fn FarGroup.has(self, test_index: Int) -> Bool {
  opaque
  is_waiting(@waiting, test_index - @first_test)
}

spec fn is_in_any(groups: [FarGroup], test_index: Int) -> Bool {
  any group in groups { group.has(test_index) }
}

spec fn FarGroup.belongs_to(self, tests: [Test]) -> Bool {
  every far in @waiting {
    @first_test + far.test_index < tests.size
      and tests[@first_test + far.test_index].text == far.text
  }
}

// Packing the far tests

spec fn are_packed(
  places: [(Size, Place)],
  far: [FarTest],
  store: [u8],
  numbering: Numbering,
) -> Bool {
  places.size == far.size and every j, (test_index, place) in places {
    test_index == far[j].test_index
      and is_stored(store, place)
      and is_faithful(far[j].text, place.bitmap, numbering, [])
  }
}

proof fn stay_packed(
  places: [(Size, Place)],
  far: [FarTest],
  store: [u8],
  longer: [u8],
  numbering: Numbering,
) {
  require are_packed(places, far, store, numbering), store.is_prefix_of(longer)
  claim are_packed(places, far, longer, numbering)
}

spec fn FarGroup.is_packed_from(self, before: FarGroup, numbering: Numbering) -> Bool {
  opaque
  @first_test == before.first_test and are_packed(@packed, before.waiting, @store, numbering)
}

// The tests that have a place among `places` are now at one of those, and the others are as they
// were.
spec fn are_placed(
  before: [Test],
  after: [Test],
  first: Int,
  places: [(Size, Place)],
  store: Int,
) -> Bool {
  are_alike(after, before) and every i, each in after {
    if any entry in places { first + entry.0 == i } {
      each.store == store and any entry in places { first + entry.0 == i and entry.1 == each.place }
    } else {
      each == before[i]
    }
  }
}

proof fn near_tests_are_finished(draft: Draft, numbering: Numbering) {
  claim every i, each in draft.tests {
    each.is_finished(draft.stores, numbering, draft.left_out) or is_in_any(draft.far_groups, i)
  } by {
    if each.is_near_in(draft.stores, draft.left_out) {
      near_set_is_faithful(each.text, each.place.bitmap, numbering, draft.left_out)
    }
  }
}

proof fn near_set_is_faithful(text: [u8], bitmap: [u8], numbering: Numbering, left_out: [u8]) {
  require is_near_set(text, bitmap, left_out)
  claim is_faithful(text, bitmap, numbering, left_out)
}

proof fn whole_set_is_faithful(text: [u8], bitmap: [u8], numbering: Numbering, left_out: [u8]) {
  require is_faithful(text, bitmap, numbering, [])
  claim is_faithful(text, bitmap, numbering, left_out)
}

proof fn group_is_placed(
  draft: Draft,
  g: Int,
  group: FarGroup,
  numbering: Numbering,
  before: [Test],
  after: [Test],
  stores: [List<u8>],
) {
  require 0 <= g < draft.far_groups.size, group.is_packed_from(draft.far_groups[g], numbering)
  require are_alike(before, draft.tests),
    are_placed(before, after, group.first_test, group.packed, stores.size)
  require every i, each in before {
    each.is_finished(stores, numbering, draft.left_out) or is_in_any(draft.far_groups[g..], i)
  }

  claim every i, each in after {
    each.is_finished(stores + [group.store], numbering, draft.left_out)
      or is_in_any(draft.far_groups[g + 1..], i)
  } by {
    if group.packed.find_where(entry => group.first_test + entry.0 == i and entry.1 == each.place)
        is some(j) {
      whole_set_is_faithful(each.text, each.place.bitmap, numbering, draft.left_out)
    }
  }
}
