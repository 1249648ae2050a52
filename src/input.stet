// Reads a suite. The text is parsed in pieces, on all cores, and is never held whole.
import cores
import io
import streams
import system
import ./line
import ./suite { Suite, Test }

// The first mistake in the input.
pub data Mistake { line_number: Int, message: Text }

type Source { file: io.Reader, lines: streams.LineReader }

// Some whole lines of the input.
type Piece { first_line_number: Int, text: List<u8> }

// A piece's tests, as far as its first mistake. That's held back until they've been added, since
// one of them may repeat a name, which would be an earlier mistake.
type ParsedPiece { tests: List<(Int, Test)>, mistake: Mistake? = none }

type Collector { tests: List<Test> = [], line_numbers: Map<Text, Int> = Map() }

const byte_order_mark: [u8] = [0xef, 0xbb, 0xbf]

pub fn read_suite(take file: io.Reader, piece_bytes: Size = 1 << 20) -> Suite {
  source = Source { file, lines: streams.LineReader.new_batching(system.no_limit, piece_bytes) }
  (collector, _) = cores.fold_stream(
    source,
    Source.next_piece,
    :in_order,
    Collector {},
    parse_piece,
    Collector.add,
  )

  Suite.new(collector.tests)
}

fn Source.next_piece(edit self) -> Piece? {
  first_line_number = @lines.number + 1
  has_more = @lines.next(() => @file.next()) catch streams.LineTooLong(_) {
    panic("lines have no limit")
  }

  if not has_more { return none }
  Piece { first_line_number, text: @lines.take_line_with_ending() }
}

fn parse_piece(take piece: Piece) -> ParsedPiece {
  unmarked = piece.text.strip_prefix(byte_order_mark) else piece.text[..]
  text = if piece.first_line_number == 1 { unmarked } else { piece.text[..] }
  var tests = List<(Int, Test)>()
  for offset, content in text.lines() {
    line_number = piece.first_line_number + offset
    found = line.parse(content) catch problem {
      return ParsedPiece { tests, mistake: Mistake { line_number, message: problem.message() } }
    }

    if take found is some(parsed) { tests.push((line_number, parsed)) }
  }

  ParsedPiece { tests }
}

fn Collector.add(edit self, take piece: ParsedPiece) {
  for (line_number, parsed) in take piece.tests {
    if @line_numbers.get(parsed.name) is some(earlier) {
      fail Mistake { line_number, message: "\"{parsed.name}\" is already named on line {earlier}" }
    }

    @line_numbers[parsed.name] = line_number
    @tests.push(parsed)
  }

  if piece.mistake is some(mistake) { fail mistake }
}
