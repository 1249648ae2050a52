// Builds the program's own Suite from the plain version's tests.
import ./batch { Batch }
import ./model { PlainTest }
import ./packed { Packed }
import ./seconds { Seconds }
import ./names { Names }
import ./suite { Draft, Part, Suite }

pub fn optional(nanoseconds: Size, take checkpoints: List<u64>) -> PlainTest {
  PlainTest { nanoseconds, is_required: false, checkpoints }
}

pub fn required(nanoseconds: Size, take checkpoints: List<u64>) -> PlainTest {
  PlainTest { nanoseconds, is_required: true, checkpoints }
}

pub fn suite_of(tests: [PlainTest]) -> Suite {
  var parts = List<Part>()
  for group in tests.chunks(50) {
    var batch = Batch.new()
    batch.read_lines(text_of(group)) catch _ { panic("the lines are well formed") }

    parts.push(batch.take_output().part)
  }

  joined(parts)
}

// Makes a suite, with no names, of what some batches have read.
pub fn joined(take parts: List<Part>) -> Suite {
  var draft = Draft.new()
  for part in take parts { draft.add(part) }
  draft.finish(Names.new())
}

// Each test is named for its index, as in t0.
pub fn text_of(tests: [PlainTest]) -> Text {
  List.filled_by(tests.size, i => line_of(i, tests[i])).join("")
}

pub fn line_of(index: Int, one: PlainTest) -> Text {
  var line =
    "t{index} {Seconds.units(one.nanoseconds)}{if one.is_required { " required" } else { "" }}"
  for checkpoint in one.checkpoints { line.add(" {checkpoint}") }
  line + "\n"
}

// Returns where a set's checkpoints are in a Bitmap, in rising order.
pub fn positions_in(set: Packed) -> List<Int> {
  var positions = List<Int>()
  set.each_row((_, _, start, row) => {
    for k, byte in row {
      if byte == 0 { continue }
      for bit in 0..8 {
        if (byte >> bit) & 1 == 1 { positions.push(8 * (start + k) + bit) }
      }
    }
  })

  positions
}

pub fn checkpoints_of(suite: Suite, test_index: Int) -> List<u64> {
  positions_in(suite.checkpoints(test_index))
    .map(position => suite.numbering.checkpoint_at(position))
}

// Returns what's stored of each test.
pub fn stored_checkpoints(suite: Suite) -> List<List<u64>> {
  List.filled_by(suite.tests.size, test_index => checkpoints_of(suite, test_index))
}
