// The packed form, as claims describe it, and why the Packer makes it.
part of packed

spec fn is_packed(bytes: [u8], headers: [u8], bitmap: [u8]) -> Bool {
  if bytes.is_empty() {
    headers.size % loose_size == 0
      and lists_bytes(loose_places(headers), bitmap, bitmap.size)
      and has_loose_headers(headers, 0, loose_places(headers), bitmap)
  } else {
    count = headers.size / header_size
    has_bytes(bytes, bitmap, bitmap.size)
      and has_spans(headers, 0, count, bitmap)
      and is_all_zero(bitmap, end_before(headers, 0, count), bitmap.size)
  }
}

// Loose sets

spec fn loose_place(headers: [u8], at: Int) -> Int {
  opaque
  little_endian_40(headers, at + 1)
}

spec fn little_endian_40(bytes: [u8], at: Int) -> Int {
  Int(byte_at(bytes, at))
    + (Int(byte_at(bytes, at + 1)) << 8)
    + (Int(byte_at(bytes, at + 2)) << 16)
    + (Int(byte_at(bytes, at + 3)) << 24)
    + (Int(byte_at(bytes, at + 4)) << 32)
}

spec fn loose_places(headers: [u8]) -> List<Int> {
  range_list(0, headers.size / loose_size).map(j => loose_place(headers, loose_size * j))
}

spec fn after_place(places: [Int], count: Int) -> Int {
  if 0 < count <= places.size { places[count - 1] + 1 } else { 0 }
}

// The places rise, and the bitmap's other bytes below `done` are 0.
spec fn lists_bytes(places: [Int], bitmap: [u8], done: Int) -> Bool {
  (every j, place in places {
    after_place(places, j) <= place and is_all_zero(bitmap, after_place(places, j), place)
  })
    and after_place(places, places.size) <= done
    and is_all_zero(bitmap, after_place(places, places.size), done)
    and every place in places { byte_at(bitmap, place) != 0 }
}

spec fn has_loose_headers(store: [u8], start: Int, places: [Int], bitmap: [u8]) -> Bool {
  every j, place in places {
    loose_place(store, start + loose_size * j) == place
      and byte_at(store, start + loose_size * j) == byte_at(bitmap, place)
  }
}

proof fn loose_set_is_stored(store: [u8], place: Place, places: [Int]) {
  require place.start == place.headers,
    place.end == store.size == place.start + loose_size * places.size
  require has_loose_headers(store, place.start, places, place.bitmap)
  require lists_bytes(places, place.bitmap, place.bitmap.size)
  claim is_stored(store, place)
}

// A set's bytes

// How many of the bitmap's bytes before `at` aren't 0.
spec fn rank(bitmap: [u8], at: Int) -> Int {
  decreases at
  claim result >= 0

  if at <= 0 { 0 } else { rank(bitmap, at - 1) + Int(byte_at(bitmap, at - 1) != 0) }
}

// The bytes are the bitmap's nonzero ones below `done`, in order.
spec fn has_bytes(bytes: [u8], bitmap: [u8], done: Int) -> Bool {
  bytes.size == rank(bitmap, done) and every at in 0..done {
    if byte_at(bitmap, at) != 0 { byte_at(bytes, rank(bitmap, at)) == byte_at(bitmap, at) }
  }
}

proof fn blank_keeps_rank(bitmap: [u8], from: Int, to: Int) {
  require from <= to, is_all_zero(bitmap, from, to)
  decreases to - from
  claim rank(bitmap, to) == rank(bitmap, from)

  if from < to { blank_keeps_rank(bitmap, from, to - 1) }
}

proof fn mask_gives_rank(bitmap: [u8], start: Int, mask: u64, n: Int) {
  require 0 <= start, 0 <= n <= row_size
  require every k in 0..n { has_bit(mask, k) == (byte_at(bitmap, start + k) != 0) }
  decreases n
  claim rank(bitmap, start + n) == rank(bitmap, start) + count_ones(mask, n)

  if n > 0 { mask_gives_rank(bitmap, start, mask, n - 1) }
}

proof fn bytes_are_added(
  before: [u8],
  after: [u8],
  bitmap: [u8],
  from: Int,
  to: Int,
  start: Int,
  row: Row,
  mask: u64,
  squeezed: Row,
) {
  require has_bytes(before, bitmap, from), is_part(bitmap, from, to, start, row)
  require every k in 0..row_size { has_bit(mask, k) == (row[k] != 0) }
  require every k in 0..row_size {
    if has_bit(mask, k) { squeezed[count_ones(mask, k)] == row[k] }
  }

  require after == before + squeezed[..mask.count_ones()]
  claim has_bytes(after, bitmap, to)

  blank_keeps_rank(bitmap, from, start)
  mask_gives_rank(bitmap, start, mask, to - start)
  bits.clear_bits_add_nothing(mask, to - start, 64)
  prove every at in start..to {
    if byte_at(bitmap, at) != 0 { byte_at(after, rank(bitmap, at)) == byte_at(bitmap, at) }
  } by {
    mask_gives_rank(bitmap, start, mask, at - start)
    bits.ranks_rise(mask, at - start, 64)
  }
}

// A set's spans

spec fn span_at(headers: [u8], j: Int) -> Span {
  opaque
  at = header_size * j
  if not (0 <= at <= headers.size - header_size) { return Span { start: 0, mask: 0 } }
  Span { start: Int(headers.load_le64(at + 5) >> 24), mask: headers.load_le64(at) }
}

// Where the span before the jth ends, if the spans begin with the one numbered `first`.
spec fn end_before(headers: [u8], first: Int, j: Int) -> Int {
  if j <= first { 0 } else { span_at(headers, j - 1).start + row_size }
}

// Its mask shows which of the bitmap's bytes below `done` aren't 0.
spec fn Span.has_mask(self, bitmap: [u8], done: Int) -> Bool {
  every k in 0..row_size {
    has_bit(@mask, k) == (@start + k < done and byte_at(bitmap, @start + k) != 0)
  }
}

spec fn Span.follows(self, bitmap: [u8], end: Int) -> Bool {
  end <= @start and is_all_zero(bitmap, end, @start)
}

spec fn Span.is_next(self, bitmap: [u8], end: Int) -> Bool {
  opaque
  @follows(bitmap, end) and @has_mask(bitmap, @start + row_size)
}

spec fn has_spans(headers: [u8], first: Int, end: Int, bitmap: [u8]) -> Bool {
  every j in first..end {
    span_at(headers, j).is_next(bitmap, end_before(headers, first, j))
  }
}

spec data Stretch { bitmap: List<u8>, from: Int, to: Int }

spec fn Stretch.has_mask(self, start: Size, mask: u64) -> Bool {
  @from <= start < @to <= start + row_size
    and is_all_zero(@bitmap, @from, start)
    and Span { start, mask }.has_mask(@bitmap, @to)
}

// The closed spans and the open one have all of the bitmap's nonzero bytes below `done`.
spec fn SpanWriter.has_written(self, headers: [u8], bitmap: [u8], done: Int) -> Bool {
  count = @header / header_size
  @header % header_size == 0
    and is_all_zero(bitmap, @open_end, done)
    and if @header == 0 {
      @open_end == 0
    } else {
      @header <= headers.size
        and has_spans(headers, 1, count, bitmap)
        and @open.follows(bitmap, end_before(headers, 1, count))
        and @open.has_mask(bitmap, done)
        and byte_at(bitmap, @open.start) != 0
        and @open.start < done
        and @open_end == @open.start + row_size
    }
}

proof fn mask_is_divided(open: u64, mask: u64, overlap: Int) {
  require 0 <= overlap < 64

  spec inside = mask & ((u64(1) << overlap) - 1)
  claim every k in 0..64 {
    has_bit(mask ^ inside, k) == (k >= overlap and has_bit(mask, k))
  }

  claim every k in 0..64 {
    has_bit(open | inside.rotate_right(overlap), k)
      == (has_bit(open, k) or has_bit(mask, k + overlap - 64))
  }
}

proof fn spans_are_packed(
  bytes: [u8],
  writer: SpanWriter,
  before: [u8],
  after: [u8],
  bitmap: [u8],
  done: Int,
) {
  require has_bytes(bytes, bitmap, done), is_all_zero(bitmap, done, bitmap.size)
  require writer.has_written(before, bitmap, done)
  require writer.header + header_size <= after.size == before.size
  require after[..writer.header] == before[..writer.header]
  require span_at(after, writer.header / header_size) == writer.open
  claim is_packed(bytes, after[header_size..header_size + writer.header], bitmap)

  headers = after[header_size..header_size + writer.header]
  count = writer.header / header_size

  if count == 0 {} else {
    prove every j in 0..count - 1 { span_at(headers, j) == span_at(before, j + 1) }
  }
}

// Reading a set

// The headers before `at` account for the bitmap's bytes below `done`.
spec fn Packed.is_at_byte(self, at: Int, done: Int) -> Bool {
  opaque
  @size == @headers.size
    and 0 <= at <= @headers.size
    and at % loose_size == 0
    and done == after_place(loose_places(@headers), at / loose_size)
}

proof fn next_byte_is_next(set: Packed, at: Int, done: Int) {
  spec place = loose_place(set.bytes, at)

  require set.is_at_byte(at, done), at < set.headers.size

  claim 0 <= done <= place
    and is_all_zero(set.bitmap, done, place)
    and byte_at(set.bytes, at) == byte_at(set.bitmap, place)
  claim set.is_at_byte(at + loose_size, place + 1)
}

// The spans before `header`, and the bytes before `at`, account for the bitmap's bytes below
// `done`.
spec fn Packed.is_at_span(self, header: Int, at: Int, done: Int) -> Bool {
  opaque
  @size != @headers.size
    and 0 <= header <= @headers.size
    and header % header_size == 0
    and done == end_before(@headers, 0, header / header_size)
    and at == rank(@bitmap, done)
}

proof fn next_span_is_next(set: Packed, header: Int, at: Int, done: Int) {
  spec span = span_at(set.headers, header / header_size)

  require set.is_at_span(header, at, done), header + header_size <= set.headers.size

  claim 0 <= done <= span.start and is_all_zero(set.bitmap, done, span.start)
  claim every k in 0..row_size {
    byte_at(set.bitmap, span.start + k)
      == if has_bit(span.mask, k) { byte_at(set.bytes, at + count_ones(span.mask, k)) } else { 0 }
  } by {
    mask_gives_rank(set.bitmap, span.start, span.mask, k)
  }

  claim set.is_at_span(header + header_size, at + span.mask.count_ones(), span.start + row_size)

  blank_keeps_rank(set.bitmap, done, span.start)
  mask_gives_rank(set.bitmap, span.start, span.mask, row_size)
}

// Words

spec fn byte_in_words(words: [Word], at: Int) -> u8 {
  word = words.first_where(word => word.block == at / 8) else return 0
  if at < 0 { 0 } else { u8.wrap(word.bits >> (8 * (at % 8))) }
}

spec fn end_of_words(words: [Word], count: Int) -> Int {
  if 0 < count <= words.size { 8 * words[count - 1].block + 8 } else { 0 }
}

spec fn cutting_of(words: [Word]) -> Cutting {
  opaque
  Cutting {
    bitmap: range_list(0, end_of_words(words, words.size)).map(at => byte_in_words(words, at)),
    cuts: range_list(0, words.size + 1).map(i => end_of_words(words, i)),
  }
}

spec fn is_piece(word: Word, piece: (Size, Row)) -> Bool {
  piece.0 == 8 * word.block and every k in 0..row_size {
    piece.1[k] == if k < 8 { u8.wrap(word.bits >> (8 * k)) } else { 0 }
  }
}

proof fn words_are_pieces(words: [Word]) {
  require are_rising(words)

  spec set = cutting_of(words)
  claim set.is_whole(words.size)
  claim every i, word in words {
    every piece: (Size, Row) {
      if is_piece(word, piece) { set.has_piece(i, piece) }
    }
  }

  claim every position: Int {
    has_position(set.bitmap, position) == words_have(words, position)
  }
}
