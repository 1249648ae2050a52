import random
import system { FakeDisk }
import ./model { PlainTest, plain_list }
import ./plan
import ./report
import ./samples { line_of, text_of }

with Fs, Disk, FileInfo, FileControl = FakeDisk.new()

// The smaller sizes put the end of a piece inside a line, at its end, and after several.
fn names_in(text: [u8]) -> List<Text> {
  io.save("suite", text)
  piece_bytes = each(1, 6, 13, 1 << 20)
  collector = match each("file", "stream") {
    "file" => read_file(io.open("suite"), text.size, piece_bytes)
    else => read_stream(io.reader("suite"), piece_bytes)
  }

  names = collector.finish().names
  List.filled_by(names.count(), i => copy names.at(i))
}

test "tests keep the input's order" {
  expect names_in("c 1 1\n\n# note\na 1 2 3 4 5 6 7\nb 1 3\nd 1 4\n") == ["c", "a", "b", "d"]
}

test "an empty input has no tests" { expect names_in("") fails NoTests {} }

test "lines may end in CR LF, and the last needs an ending too" {
  expect names_in("a 1 1\r\nb 1\r\nc 1 2\r\n") == ["a", "b", "c"]
  expect names_in("a 1 1\r\nb 1\r\nc 1 2") fails Mistake { line_number: 3, .. }
}

test "a suite whose lines end in CR alone isn't taken for one long comment" {
  text = "# name seconds\ra 1 1\rb 1 required 2\r{each("", "\n")}"
  expect names_in(text) fails Mistake { line_number: 1, .. }
}

test "no test is quietly lost, however two lines of any kind end" {
  var text = "", expected = List<Text>(), has_lone_cr = false
  for name in ["a", "b"] {
    content = each("", " ", "# 1 2", "{name} 1", "{name} 1 required 2")
    ending = each("\n", "\r\n", "\r")
    text.add(content + ending)
    if content.starts_with(name) { expected.push(name) }
    if ending == "\r" { has_lone_cr = true }
  }

  names = names_in(text) catch e {
    match e {
      Mistake(_) => expect has_lone_cr
      NoTests(_) => expect expected.is_empty()
      io.Error(reason) => fail reason
    }

    return
  }

  expect names == expected and not names.is_empty()
}

test "a suite may stop just after a line's ending, and nowhere else" {
  text = "\u{feff}# note\r\nä 1.5 required 12\n \t\r\n\nb 2 345 6\r\n# more\nbb 3\n".bytes
  kept = text[..each(1..=text.size)]
  line_count = kept.count(byte => byte == '\n')
  if kept.ends_with("\n") or kept == byte_order_mark {
    names_by_line: List<Text> = ["", "ä", "", "", "b", "", "bb"]
    names = names_by_line[..line_count].filter(name => not name.is_empty())
    if names.is_empty() {
      expect names_in(kept) fails NoTests {}
    } else {
      expect names_in(kept) == names
    }
  } else {
    expect names_in(kept) fails Mistake {
      line_number: line_count + 1,
      message: "the line has no line ending, so the input may have been cut short",
    }
  }
}

test "a suite with zero bytes anywhere is refused, at the line where they start" {
  var text = copy "\u{feff}# a\r\nä 1.5e1 required 12\n \t\r\n\n\t# b c\nb\t2 345 6\r\n#\n".bytes
  start = each(0..text.size)
  end = min(start + each(1, 2, 5, 16, text.size), text.size)
  for edit byte in text[start..end] { byte = 0 }

  line_count = text[..start].count(byte => byte == '\n')
  expect names_in(text) fails Mistake { line_number: line_count + 1, .. }
}

test "a byte order mark isn't part of the first line" {
  expect names_in(concat([byte_order_mark, "# note\na 1 1\n"])) == ["a"]
}

test "a mistake's line number counts blank lines and comments" {
  expect names_in("a 1 1\n\n# note\nb 1 2\nc\nd x\n") fails Mistake {
    line_number: 5,
    message: "the name has no duration after it",
  }
}

test "a repeated name is refused, ahead of a later mistake" {
  expect names_in("\na 1 1\nb 1 2\na 1 3\nc\n") fails Mistake {
    line_number: 4,
    message: "\"a\" is already named on line 2",
  }
}

// Many are required, and they share few checkpoints, so what's left out of a test depends on which
// pieces were read first. A few have a far checkpoint.
fn overlapping_tests(seed: u64) -> List<PlainTest> {
  var rng = random.new(seed)
  List.filled_by(10, _ => PlainTest {
    nanoseconds: rng.below(4),
    is_required: rng.below(3) == 0,
    checkpoints: List.filled_by(rng.below(8), _ => {
      if rng.below(20) == 0 { u64(1 + rng.below(2)) << 40 } else { u64(rng.below(30) * 40) }
    }),
  })
}

// Reads the text a line or two at a time, with the threads' turns in many orders.
fn read_on_threads(text: Str, is_file: Bool) -> Suite {
  io.save("suite", text)
  piece_bytes = 40
  collector = simulate(only: [], () => {
    if is_file {
      read_file(io.open("suite"), text.size, piece_bytes)
    } else {
      read_stream(io.reader("suite"), piece_bytes)
    }
  })

  collector.finish()
}

test "the list is the plain version's, however the threads take turns" (seed: u64, is_file: Bool) {
  tests = overlapping_tests(seed)
  whole = read_on_threads(text_of(tests), is_file)
  expect report.list(whole, plan.make_plan(whole)) == plain_list(tests)
}

test "the first mistake is reported, however the threads take turns" (seed: u64, is_file: Bool) {
  tests = overlapping_tests(seed)
  var lines = List.filled_by(tests.size, i => line_of(i, tests[i])), rng = random.new(seed)
  first = rng.below(lines.size)
  lines.insert(first + rng.below(lines.size - first + 1), "later x\n")
  lines.insert(first, "first\n")
  expect read_on_threads(lines.join(""), is_file) fails Mistake {
    line_number: first + 1,
    message: "the name has no duration after it",
  }
}
