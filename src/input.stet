// Reads a suite. The text is parsed in pieces, on all cores, and is never held whole.
import cores
import io
import streams
import system
import ./batch { Batch, Output }
import ./line { Problem }
import ./names { UniqueNames }
import ./pool { Batches, Pool }
import ./ranges { Range }
import ./suite { Draft, Suite }

// The first mistake in the input.
pub data Mistake { line_number: Int, message: Text }

// The input has no other mistake, but no test either, as when its writer died at the start.
pub data NoTests {}

type Stream { file: io.Reader, lines: streams.LineReader }

// Some lines of a stream. Only the stream's last line can lack its ending.
type Piece { is_first: Bool, text: List<u8> }

// A piece's tests, as far as its first problem. That's held back until they've been added, since
// one of them may repeat a name, which would be an earlier mistake.
type ParsedPiece { output: Output, problem: Problem? }

type Collector {
  draft: Draft = Draft.new(),
  names: UniqueNames = UniqueNames.new(),
  line_numbers: List<Int> = [],  // Each test's.
  next_line_number: Int = 1,
}

const byte_order_mark: [u8] = [0xef, 0xbb, 0xbf]

// A stream is cut into pieces of about this size, and a file that's no larger is read as one.
const small_piece = 1 << 20

// The threads take turns at the pool for each piece, so a large file has larger ones.
const large_piece = 8 << 20

// Huge pages save time on a large suite's stores, but would be most of a small run's memory.
const large_file = 256 << 20

// Reads standard input if there's no path.
pub fn read_suite(path: Path?) -> Suite {
  claim if succeeds { not result.tests.is_empty() }

  file = regular_file(path) else return read_stream(io.reader_or_stdin(path)).finish()
  at_start = file.stat()
  collector = read_regular_file(file, at_start.size) catch e {
    // What looks like a mistake may only be a line that was half written.
    check_unchanged(file, at_start)
    fail e
  }

  check_unchanged(file, at_start)
  collector.finish()
}

// What's been read of a file that has changed may be a part of one suite, or a mix of two.
fn check_unchanged(file: io.File, at_start: io.Stat) {
  now = file.stat()
  if now.size != at_start.size or now.modified != at_start.modified { fail file.error(:changed) }
}

fn read_regular_file(file: io.File, size: Size) -> Collector {
  if size <= small_piece { return read_stream(file.reader()) }

  if size >= large_file { cores.use_huge_pages() }
  read_file(file, size, (size / 64).clamp(small_piece, large_piece))
}

// Returns none for anything that has to be read in order, such as a pipe.
fn regular_file(path: Path?) -> io.File? {
  name = path else return io.open_stdin()
  if io.stat(name)?.kind == :file { io.open(name) } else { none }
}

fn read_file(file: io.File, size: Size, piece_bytes: Size) -> Collector {
  pieces = List.filled_by(size.ceil_div(piece_bytes), i => Range {
    start: i * piece_bytes,
    end: min((i + 1) * piece_bytes, size),
  })

  with Batches = Pool.new() {
    cores.fold(
      pieces,
      :in_order,
      Collector {},
      range => parse_range(file, size, range),
      Collector.add,
    )
  }
}

fn parse_range(file: io.File, size: Size, range: Range) -> ParsedPiece {
  claim if succeeds and Batch.read_lines failed _ { result.problem is not none }

  parse_texts(read => ranges.read_lines(file, size, range, read))
}

fn read_stream(take file: io.Reader, piece_bytes: Size = small_piece) -> Collector {
  (collector, _) = with Batches = Pool.new() {
    cores.fold_stream(
      Stream { file, lines: streams.LineReader.new_batching(system.no_limit, piece_bytes) },
      Stream.next_piece,
      :in_order,
      Collector {},
      piece => parse_piece(piece),
      Collector.add,
    )
  }

  collector
}

fn Stream.next_piece(edit self) -> Piece? {
  is_first = @lines.number == 0
  has_more = @lines.next(() => @file.next()) catch streams.LineTooLong(_) {
    panic("lines have no limit")
  }

  if not has_more { return none }
  Piece { is_first, text: @lines.take_line_with_ending() }
}

fn parse_piece(piece: Piece) -> ParsedPiece {
  claim if Batch.read_lines failed _ { result.problem is not none }

  parse_texts(read => read(piece.text, piece.is_first))
}

// Parses a piece in a batch from the pool. `each_text` passes on the piece's lines a few at a time,
// and says if they're the first in the input.
fn parse_texts<E>(each_text: fn(fn([u8], Bool) fails Problem) fails Problem | E) -> ParsedPiece {
  var batch = Batches.check_out(), problem: Problem? = none
  each_text(
    (text, is_first) => batch.read_lines(without_mark(text, is_first))
  ) catch Problem(found) {
    problem = found
  }

  output = batch.take_output()
  Batches.check_in(batch)
  ParsedPiece { output, problem }
}

fn without_mark(text: [u8], is_first: Bool) -> [u8] {
  if is_first { text.strip_prefix(byte_order_mark) else text } else { text }
}

fn Collector.add(edit self, take piece: ParsedPiece) {
  // A piece with a problem is refused. Otherwise its tests all follow the earlier ones.
  claim if piece.problem is not none { fails }
  claim if succeeds {
    suite.are_alike(@draft.tests, old @draft.tests + piece.output.part.tests)
  }

  Output { part, names, test_lines, line_count } = take piece.output
  for i, test_line in test_lines {
    (name, line_number) = (names.at(i), @next_line_number + test_line)
    if @names.add(name) is some(earlier) {
      fail Mistake {
        line_number,
        message: "\"{name}\" is already named on line {@line_numbers[earlier]}",
      }
    }

    @line_numbers.push(line_number)
  }

  @next_line_number += line_count
  if piece.problem is some(problem) {
    fail Mistake { line_number: @next_line_number, message: problem.message() }
  }

  @draft.add(part)
}

fn Collector.finish(take self) -> Suite {
  if @draft.tests.is_empty() { fail NoTests {} }
  @draft.finish(@names.into_names())
}
