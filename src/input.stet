// Reads a suite. The text is parsed in pieces, on all cores, and is never held whole.
import chip { VectorWidth }
import cores
import io
import streams
import system
import ./batch { Batch }
import ./line { Problem }
import ./suite { Draft, Part, Suite }

// The first mistake in the input.
pub data Mistake { line_number: Int, message: Text }

type Source { file: io.Reader, lines: streams.LineReader }

// Some whole lines of the input.
type Piece { is_first: Bool, text: List<u8> }

// A piece's tests, as far as its first problem. That's held back until they've been added, since
// one of them may repeat a name, which would be an earlier mistake.
type ParsedPiece { part: Part, test_lines: List<Size>, line_count: Size, problem: Problem? }

type Collector {
  draft: Draft = Draft.new(),
  line_numbers: Map<Text, Int> = Map(),
  next_line_number: Int = 1,
}

const byte_order_mark: [u8] = [0xef, 0xbb, 0xbf]

pub fn read_suite(take file: io.Reader, width: VectorWidth, piece_bytes: Size = 1 << 20) -> Suite {
  source = Source { file, lines: streams.LineReader.new_batching(system.no_limit, piece_bytes) }
  (collector, _) = cores.fold_stream(
    source,
    Source.next_piece,
    :in_order,
    Collector {},
    piece => parse_piece(piece, width),
    Collector.add,
  )

  collector.draft.finish(width)
}

fn Source.next_piece(edit self) -> Piece? {
  is_first = @lines.number == 0
  has_more = @lines.next(() => @file.next()) catch streams.LineTooLong(_) {
    panic("lines have no limit")
  }

  if not has_more { return none }
  Piece { is_first, text: @lines.take_line_with_ending() }
}

fn parse_piece(piece: Piece, width: VectorWidth) -> ParsedPiece {
  unmarked = piece.text.strip_prefix(byte_order_mark) else piece.text[..]
  var batch = Batch.new(width), problem: Problem? = none
  batch.read_lines(if piece.is_first { unmarked } else { piece.text[..] }) catch found {
    problem = found
  }

  ParsedPiece {
    part: batch.take_part(),
    test_lines: batch.test_lines,
    line_count: batch.line_count,
    problem,
  }
}

fn Collector.add(edit self, take piece: ParsedPiece) {
  for i, parsed in piece.part.tests {
    line_number = @next_line_number + piece.test_lines[i]
    if @line_numbers.get(parsed.name) is some(earlier) {
      fail Mistake { line_number, message: "\"{parsed.name}\" is already named on line {earlier}" }
    }

    @line_numbers[parsed.name] = line_number
  }

  @next_line_number += piece.line_count
  if piece.problem is some(problem) {
    fail Mistake { line_number: @next_line_number, message: problem.message() }
  }

  @draft.add(take piece.part)
}
