// Some tests that follow one another, as one thread reads and packs them.
import ./digits { has_number_in }
import ./line { Heading, Problem }
import ./marks { Marks }
import ./names { Names }
import ./numbering { near_limit }
import ./packed { Packer, Place }
import ./scan { Scanner }
import ./suite { FarTest, Part, Test, are_read }
import ./words { Checkpoint }

pub type Batch {
  line_count: Size = 0,
  test_lines: List<Size> = [],
  pub readonly tests: List<Test> = [],
  names: Names = Names.new(),
  far: List<FarTest> = [],
  packer: Packer = Packer.new(),
  marks: Marks = Marks.new(),
  scanner: Box<Scanner> = Scanner.new(),
}
  claim are_read(@tests, @far, @packer.stored(), @marks.known)
  claim every checkpoint: Int { not @marks.has(checkpoint) }

// The tests that a batch has read, and where in its text they were.
pub data Output {
  part: Part,
  names: Names,
  test_lines: List<Size>,  // Each test's line, counting from 0.
  line_count: Size,        // How many lines were read without a problem.
}

pub fn Batch.new() -> Batch { Batch {} }

// What required tests are known to reach, as a bitmap.
pub fn Batch.known(self) -> [u8] { @marks.known }

// Adds what other batches know.
pub fn Batch.learn(edit self, known: [u8]) { @marks.learn(known) }

// Reads whole lines, as far as the first that has a problem.
pub fn Batch.read_lines(edit self, text: [u8]) {
  // A text that stops in the middle of a line is never accepted.
  claim if succeeds { text.is_empty() or text.last() == '\n' }

  last_ending = text.find_last('\n') else -1
  var at: Size = 0
  while at <= last_ending {
    at = @read_line(text, at) + 1
    @line_count += 1
  }

  if last_ending < text.size - 1 { fail Problem.cut_short }
}

// Returns where the line ends. That isn't looked for until nearly all of the line has been read,
// which saves a pass over it.
fn Batch.read_line(edit self, text: [u8], line_start: Size) -> Size {
  // A line with no ending may have been cut short, so nothing in it can be trusted.
  proved require text[line_start..].has('\n')

  // The line adds a test just if it has a heading, and the rest of the line is that test's text.
  claim if succeeds and line.parse_heading(text[line_start..]) returns found {
    match found {
      none => @tests == old @tests
      some((heading, size)) => result
          == line_start + size + text[line_start + size..].find_or_end('\n')
        and @tests.last() is some(added)
        and @tests == old @tests + [added]
        and added.duration == heading.duration
        and added.is_required == heading.is_required
        and added.text == text[line_start + size..result]
    }
  }

  (heading, heading_size) = line.parse_heading(text[line_start..])
    else return line_start + text[line_start..].find_or_end('\n')

  end = @read_test(heading, text, line_start + heading_size)
  @names.push(heading.name)
  @test_lines.push(@line_count)
  end
}

// Adds the test whose checkpoints begin at `start`, and returns where its line ends.
inline fn Batch.read_test(edit self, heading: Heading, text: [u8], start: Size) -> Size {
  proved require line.ends_field(text, start)

  spec (store, known) = (@packer.stored(), @marks.known)
  scanned = scan_line(text, start, edit @scanner, edit @marks)
  var added = Test {
    duration: heading.duration,
    is_required: heading.is_required,
    text: proof_only(text[start..scanned.end]),
    store: 0,
    place: Place {},
  }

  if scanned.rest.all(checkpoint => checkpoint < near_limit) {
    added.place = pack_near(scanned, heading.is_required, edit @marks, edit @packer)
    proof suite.stay_read(@tests, @far, store, @packer.stored(), known, @marks.known)
    proof suite.near_test_is_read(@tests, @far, @packer.stored(), @marks.known, added)
  } else {
    far = FarTest.new(@tests.size, list_far(text, scanned, edit @marks), added.text)
    proof suite.stay_read(@tests, @far, store, store, known, @marks.known)

    // It has no place in the store yet, and counts as read because it waits among the far tests.
    proof suite.far_test_is_read(@tests, @far, store, @marks.known, added, far)
    @far.push(far)
  }

  @tests.push(added)
  scanned.end
}

// The checkpoints in text[start..end]. Those ahead of `marked_end` are in the marks, and `rest` has
// the others.
data Scanned { start: Size, marked_end: Size, end: Size, rest: List<Checkpoint> }

// Reads from `start` to the line's end. A mistake leaves no mark behind for the next test.
inline fn scan_line(text: [u8], start: Size, edit scanner: Scanner, edit marks: Marks) -> Scanned {
  proved require line.ends_field(text, start), every checkpoint: Int { not marks.has(checkpoint) }

  marked_end = mark_runs(text, start, edit scanner, edit marks)
  end = marked_end + text[marked_end..].find_or_end('\n')
  rest_text = line.without_cr(text, marked_end, end)
  proof digits.line_has_two_parts(text, start, marked_end, marked_end + rest_text.size, end)
  rest = line.parse_checkpoints(rest_text) catch problem {
    marks.clear()
    fail problem
  }

  Scanned { start, marked_end, end, rest }
}

// Marks the checkpoints from `start` for as long as they're in their usual form, and returns where
// that ends.
inline fn mark_runs(text: [u8], start: Size, edit scanner: Scanner, edit marks: Marks) -> Size {
  proved require line.ends_field(text, start), every checkpoint: Int { not marks.has(checkpoint) }
  claim has_marked(old marks, marks, text, start, result)

  var at = start
  loop {
    run = scanner.read_run(text, at)
    if run.count == 0 { return at }
    marks.add_run(scanner.numbers, run.count)
    at = run.end
  }
}

spec fn has_marked(before: Marks, after: Marks, text: [u8], start: Int, end: Int) -> Bool {
  start <= end
    and line.ends_field(text, end)
    and digits.has_only_numbers(text, start, end)
    and (every checkpoint: Int { after.knows(checkpoint) == before.knows(checkpoint) })
    and (every checkpoint: Int {
      after.has(checkpoint) == has_number_in(text, start, end, checkpoint)
    })
    and (every checkpoint: Int { checkpoint < near_limit or not after.has(checkpoint) })
    and every checkpoint: u64 {
      checkpoint < near_limit or not has_number_in(text, start, end, checkpoint)
    }
}

// Moves a near test's checkpoints into the store.
inline fn pack_near(
  scanned: Scanned,
  is_required: Bool,
  edit marks: Marks,
  edit packer: Packer,
) -> Place {
  mark_near(scanned.rest, edit marks)
  marks.move_to(edit packer, is_required)
}

inline fn mark_near(checkpoints: [Checkpoint], edit marks: Marks) {
  claim every checkpoint: Int { marks.knows(checkpoint) == (old marks).knows(checkpoint) }
  claim every checkpoint: Int {
    marks.has(checkpoint)
      == ((old marks).has(checkpoint) or checkpoint >= 0 and checkpoints.has(u64(checkpoint)))
  }

  marks.add(checkpoints.map(checkpoint => u32(checkpoint)))
}

// Lists a far test's checkpoints. It can't be packed yet, so what was marked is read again.
inline fn list_far(text: [u8], scanned: Scanned, edit marks: Marks) -> List<Checkpoint> {
  if scanned.marked_end > scanned.start { marks.clear() }
  line.parse_checkpoints(text[scanned.start..scanned.marked_end]) + scanned.rest
}

// The batch can then be used for another text.
pub fn Batch.take_output(edit self) -> Output {
  claim result.part.tests == old @tests and @tests.is_empty()

  store = @packer.take_store()
  Output {
    part: Part.new(@tests.take(), @far.take(), store, @packer.bitmap_size, @marks.known),
    names: replace(edit @names, Names.new()),
    test_lines: @test_lines.take(),
    line_count: replace(edit @line_count, 0),
  }
}
