// Reads a suite. The text is parsed in pieces, on all cores, and is never held whole.
import chip { VectorWidth }
import cores
import io
import streams
import system
import ./batch { Batch }
import ./line
import ./suite { Draft, Part, Suite }

// The first mistake in the input.
pub data Mistake { line_number: Int, message: Text }

type Source { file: io.Reader, lines: streams.LineReader }

// Some whole lines of the input.
type Piece { first_line_number: Int, text: List<u8> }

// A piece's tests, as far as its first mistake. That's held back until they've been added, since
// one of them may repeat a name, which would be an earlier mistake.
type ParsedPiece { part: Part, line_numbers: List<Int>, mistake: Mistake? = none }

type Collector { draft: Draft = Draft.new(), line_numbers: Map<Text, Int> = Map() }

const byte_order_mark: [u8] = [0xef, 0xbb, 0xbf]

pub fn read_suite(take file: io.Reader, width: VectorWidth, piece_bytes: Size = 1 << 20) -> Suite {
  source = Source { file, lines: streams.LineReader.new_batching(system.no_limit, piece_bytes) }
  (collector, _) = cores.fold_stream(
    source,
    Source.next_piece,
    :in_order,
    Collector {},
    parse_piece,
    Collector.add,
  )

  collector.draft.finish(width)
}

fn Source.next_piece(edit self) -> Piece? {
  first_line_number = @lines.number + 1
  has_more = @lines.next(() => @file.next()) catch streams.LineTooLong(_) {
    panic("lines have no limit")
  }

  if not has_more { return none }
  Piece { first_line_number, text: @lines.take_line_with_ending() }
}

fn parse_piece(take piece: Piece) -> ParsedPiece {
  unmarked = piece.text.strip_prefix(byte_order_mark) else piece.text[..]
  text = if piece.first_line_number == 1 { unmarked } else { piece.text[..] }
  var batch = Batch.new(), line_numbers = List<Int>()
  for offset, content in text.lines() {
    line_number = piece.first_line_number + offset
    found = line.parse(content) catch problem {
      return ParsedPiece {
        part: batch.take_part(),
        line_numbers,
        mistake: Mistake { line_number, message: problem.message() },
      }
    }

    if take found is some((heading, reached)) {
      batch.add(heading, reached)
      line_numbers.push(line_number)
    }
  }

  ParsedPiece { part: batch.take_part(), line_numbers }
}

fn Collector.add(edit self, take piece: ParsedPiece) {
  for i, parsed in piece.part.tests {
    line_number = piece.line_numbers[i]
    if @line_numbers.get(parsed.name) is some(earlier) {
      fail Mistake { line_number, message: "\"{parsed.name}\" is already named on line {earlier}" }
    }

    @line_numbers[parsed.name] = line_number
  }

  if piece.mistake is some(mistake) { fail mistake }
  @draft.add(take piece.part)
}
