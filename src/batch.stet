// Some tests that follow one another, as one thread reads and packs them.
import ./line { Heading }
import ./marks { Marks }
import ./names { Names }
import ./packed { Packer, Place }
import ./scan { Scanner }
import ./suite { FarTest, Part, Test, near_limit }
import ./words

pub type Batch {
  line_count: Size = 0,
  test_lines: List<Size> = [],
  tests: List<Test> = [],
  names: Names = Names.new(),
  far: List<FarTest> = [],
  packer: Packer = Packer.new(),
  marks: Marks = Marks.new(),
  scanner: Box<Scanner> = Scanner.new(),
}

// The tests that a batch has read, and where in its text they were.
pub data Output {
  part: Part,
  names: Names,
  test_lines: List<Size>,  // Each test's line, counting from 0.
  line_count: Size,        // How many lines were read without a problem.
}

pub fn Batch.new() -> Batch { Batch {} }

// What required tests are known to reach, as a bitmap.
pub fn Batch.known(self) -> [u8] { @marks.known }

// Adds what other batches know.
pub fn Batch.learn(edit self, known: [u8]) { @marks.learn(known) }

// Reads whole lines, as far as the first that has a problem.
pub fn Batch.read_lines(edit self, text: [u8]) {
  var at: Size = 0
  while at < text.size {
    at = @read_line(text, at) + 1
    @line_count += 1
  }
}

// Returns where the line ends. That isn't looked for until nearly all of the line has been read,
// which saves a pass over it.
fn Batch.read_line(edit self, text: [u8], line_start: Size) -> Size {
  (heading, heading_size) = line.parse_heading(text[line_start..])
    else return line_start + text[line_start..].find_or_end('\n')

  start = line_start + heading_size
  var at = start
  loop {
    run = @scanner.read_run(text, at)
    if run.count == 0 { break }
    @marks.add_run(@scanner.numbers, run.count)
    at = run.end
  }

  end = at + text[at..].find_or_end('\n')
  rest = line.parse_checkpoints(line.without_cr(text, at, end))
  place = if rest.all(checkpoint => checkpoint < near_limit) {
    @marks.add(rest.map(checkpoint => u32(checkpoint)))
    @marks.move_to(edit @packer, heading.is_required)
  } else {
    if at > start { @marks.clear() }
    checkpoints = line.parse_checkpoints(text[start..at]) + rest
    @far.push(FarTest { test_index: @tests.size, words: words.words_of(checkpoints) })
    Place {}
  }

  Heading { name, duration, is_required } = heading
  @tests.push(Test { duration, is_required, store: 0, place })
  @names.push(name)
  @test_lines.push(@line_count)
  end
}

// The batch can then be used for another text.
pub fn Batch.take_output(edit self) -> Output {
  part = Part {
    tests: @tests.take(),
    far: @far.take(),
    store: @packer.take_store(),
    bitmap_size: @packer.bitmap_size,
  }

  Output {
    part,
    names: replace(edit @names, Names.new()),
    test_lines: @test_lines.take(),
    line_count: replace(edit @line_count, 0),
  }
}
