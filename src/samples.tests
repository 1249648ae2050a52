// Builds the program's own Suite from the plain version's tests.
import ./bitmap
import ./model { PlainTest }
import ./score { Seconds }
import ./suite { Suite, Test }

pub fn optional(nanoseconds: Size, take checkpoints: List<u64>) -> PlainTest {
  PlainTest { nanoseconds, is_required: false, checkpoints }
}

pub fn required(nanoseconds: Size, take checkpoints: List<u64>) -> PlainTest {
  PlainTest { nanoseconds, is_required: true, checkpoints }
}

pub fn suite_of(tests: [PlainTest]) -> Suite {
  Suite.new(List.filled_by(tests.size, i => Test {
    name: "t{i}",
    duration: Seconds.units(tests[i].nanoseconds),
    is_required: tests[i].is_required,
    words: bitmap.words_of(tests[i].checkpoints),
  }))
}
