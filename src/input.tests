import system { FakeDisk }

with Fs, Disk, FileInfo, FileControl = FakeDisk.new()

// The smaller sizes put the end of a piece inside a line, at its end, and after several.
fn names_in(text: [u8]) -> List<Text> {
  io.save("suite", text)
  piece_bytes = each(1, 6, 13, 1 << 20)
  collector = match each("file", "stream") {
    "file" => read_file(io.open("suite"), text.size, piece_bytes)
    else => read_stream(io.reader("suite"), piece_bytes)
  }

  names = collector.finish().names
  List.filled_by(names.count(), i => copy names.at(i))
}

test "tests keep the input's order" {
  expect names_in("c 1 1\n\n# note\na 1 2 3 4 5 6 7\nb 1 3\nd 1 4\n") == ["c", "a", "b", "d"]
}

test "an empty input is an empty suite" { expect names_in("").is_empty() }

test "lines may end in CR LF, and the last needs no ending" {
  expect names_in("a 1 1\r\nb 1\r\nc 1 2") == ["a", "b", "c"]
}

test "a byte order mark isn't part of the first line" {
  expect names_in(concat([byte_order_mark, "# note\na 1 1\n"])) == ["a"]
}

test "a mistake's line number counts blank lines and comments" {
  expect names_in("a 1 1\n\n# note\nb 1 2\nc\nd x\n") fails Mistake {
    line_number: 5,
    message: "the name has no duration after it",
  }
}

test "a repeated name is refused, ahead of a later mistake" {
  expect names_in("\na 1 1\nb 1 2\na 1 3\nc\n") fails Mistake {
    line_number: 4,
    message: "\"a\" is already named on line 2",
  }
}
