// Some tests that follow one another, as one thread reads and packs them.
import ./line { Heading }
import ./marks { Marks }
import ./packed { Packer }
import ./suite { FarTest, Part, Test, near_limit }
import ./words { Checkpoint }

pub type Batch {
  tests: List<Test> = [],
  far: List<FarTest> = [],
  packer: Packer = Packer.new(),
  marks: Marks = Marks.new(),
}

pub fn Batch.new() -> Batch { Batch {} }

pub fn Batch.add(edit self, take heading: Heading, checkpoints: [Checkpoint]) {
  if checkpoints.all(checkpoint => checkpoint < near_limit) {
    @marks.add(checkpoints.map(checkpoint => u32(checkpoint)))
    @marks.move_to(edit @packer)
  } else {
    @far.push(FarTest { test_index: @tests.size, words: words.words_of(checkpoints) })
  }

  Heading { name, duration, is_required } = take heading
  @tests.push(Test { name, duration, is_required, store: 0, place: @packer.end_set() })
}

pub fn Batch.take_part(edit self) -> Part {
  Part {
    tests: @tests.take(),
    far: @far.take(),
    store: @packer.take_store(),
    bitmap_size: @packer.bitmap_size,
  }
}
