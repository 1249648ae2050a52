// A test's checkpoints, as a bitmap with its zero bytes left out.
//
// The bitmap is covered by spans of 64 bytes, each of which starts at the first nonzero byte that
// the last one didn't reach. A span's header says where it starts, and has a mask of which of its
// bytes aren't zero. So a span becomes a whole row again in a few vector instructions.
//
// If a set's bytes are so far apart that the masks would be a waste, it's loose instead. Then it
// has only headers, each of which has one byte and its place.
//
// Many sets share one store, where each has its nonzero bytes and then its headers.
part proofs/packed

import ./bits { byte_at, has_position, is_all_zero }
import ./row {
  Row, is_part, load_row, nonzero_bytes, row_of_byte, row_of_word, row_size, store_row,
}
import ./squeeze { spread, squeeze }
import ./words { Word, are_rising, words_have }

// A header has the mask in 8 bytes and the start in 5, which is enough for a bitmap of a terabyte.
const header_size = 13

const start_limit = 1 << 40

// A loose set's header has the byte, and then the same 5 bytes.
const loose_size = 6

// With up to this many bytes in a piece, their loose headers are smaller than a span would be: two
// take 12 bytes and not 15, but three take 18 and not 16.
const most_loose_bytes = 2

// Where a set is in its store.
pub data Place {
  start: Size = 0,
  headers: Size = 0,
  end: Size = 0,
  // For claims, this is the set before it was packed.
  bitmap: ProofOnly<List<u8>> = proof_only([]),
}

// Says that the bytes at a place are a packed form of its bitmap.
pub spec fn is_stored(store: [u8], place: Place) -> Bool {
  opaque
  place.start <= place.headers <= place.end <= store.size
    and is_packed(store[place.start..place.headers], store[place.headers..place.end], place.bitmap)
}

// `bytes` goes on for at least a row past the set's own, and `size` is the memory that it takes.
pub type Packed {
  bytes: [u8],
  headers: [u8],
  pub readonly size: Size,
  pub readonly bitmap: ProofOnly<List<u8>>,
}
  claim @headers.size <= @size <= @bytes.size and @headers == @bytes[@size - @headers.size..@size]
  claim is_packed(@bytes[..@size - @headers.size], @headers, @bitmap)

pub inline fn Packed.at(store: [u8], place: Place) -> Packed {
  proved require is_stored(store, place)
  claim result.bitmap == place.bitmap

  Packed {
    bytes: store[place.start..],
    headers: store[place.headers..place.end],
    size: place.end - place.start,
    bitmap: place.bitmap,
  }
}

// For claims, this says whether the set has the checkpoint at a position of a Bitmap.
pub spec fn Packed.has(self, position: Int) -> Bool { has_position(@bitmap, position) }

// Calls `visit` with each span's start in the bitmap and its bytes, in rising order. The rows
// of a loose set overlap, but none of its checkpoints is in two.
//
// The first two arguments are for proofs. They say which of the bitmap's bytes the row accounts
// for.
pub inline fn Packed.each_row(self, visit: fn(Int, Int, Size, Row)) {
  if @is_loose() {
    @each_byte((from, to, offset, bits) => visit(from, to, offset, row_of_byte(bits)))
  } else {
    @each_span(visit)
  }
}

// Calls `visit` with each byte of a loose set, and its offset in the bitmap.
pub inline fn Packed.each_byte(self, visit: fn(Int, Int, Size, u8)) {
  require @is_loose()

  var at: Size = 0, done = 0
  while at < @headers.size {
    (offset, bits) = @byte_from(at, proof_only(done))
    visit(done, offset + 1, offset, bits)
    (at, done) = (at + loose_size, offset + 1)
  }
}

inline fn Packed.byte_from(self, at: Size, done: ProofOnly<Int>) -> (Size, u8) {
  proved require @is_at_byte(at, done), at < @headers.size
  claim 0 <= done <= result.0
    and is_all_zero(@bitmap, done, result.0)
    and result.1 == byte_at(@bitmap, result.0)
  claim @is_at_byte(at + loose_size, result.0 + 1)

  header = @bytes.load_le64(at)
  proof next_byte_is_next(self, at, done)
  (Int((header <<% 16) >> 24), u8.wrap(header))
}

pub inline fn Packed.is_loose(self) -> Bool { @size == @headers.size }

inline fn Packed.each_span(self, visit: fn(Int, Int, Size, Row)) {
  require not @is_loose()

  var at: Size = 0, header: Size = 0, done = 0
  while header + header_size <= @headers.size {
    (start, row) = @span_from(header, edit at, proof_only(done))
    visit(done, start + row_size, start, row)
    (header, done) = (header + header_size, start + row_size)
  }
}

// Returns the span's start and its row, and moves `at` past its bytes.
inline fn Packed.span_from(self, header: Size, edit at: Size, done: ProofOnly<Int>) -> (Size, Row) {
  proved require @is_at_span(header, at, done), header + header_size <= @headers.size
  claim is_part(@bitmap, done, result.0 + row_size, result.0, result.1)
  claim @is_at_span(header + header_size, at, result.0 + row_size)

  mask = @headers.load_le64(header)
  start = Int(@headers.load_le64(header + 5) >> 24)
  prove span_at(@headers, header / header_size) == Span { start, mask }
  proof next_span_is_next(self, header, at, done)
  row = spread(load_row(@bytes, at), mask)
  at += mask.count_ones()
  (start, row)
}

// Fills a store with sets, one after another.
pub type Packer {
  store: List<u8> = [],  // It's longer than what's used, so that whole rows can be written.
  used: Size = 0,
  headers: List<u8> = [],  // A set's headers wait here until its bytes are done.

  // A bitmap of this size has room for every row so far.
  pub readonly bitmap_size: Size = row_size,
}
  claim @used <= @store.size

// The part of the store that has sets in it.
pub spec fn Packer.stored(self) -> [u8] { @store[..@used] }

data Span { start: Size, mask: u64 }

pub fn Packer.new() -> Packer { Packer {} }

// For claims, a bitmap that's cut into pieces. Piece i has the bytes in cuts[i]..cuts[i + 1].
pub spec data Cutting { bitmap: List<u8>, cuts: List<Int> }

pub spec fn Cutting.is_whole(self, count: Int) -> Bool {
  @cuts.size == count + 1
    and @cuts.first() == 0
    and is_all_zero(@bitmap, @cuts[count], @bitmap.size)
}

pub spec fn Cutting.has_piece(self, i: Int, piece: (Size, Row)) -> Bool {
  0 <= i < @cuts.size - 1 and is_part(@bitmap, @cuts[i], @cuts[i + 1], piece.0, piece.1)
}

// Adds a set that's made of `count` pieces of a bitmap. `piece` returns one's start and its bytes.
// The set has at most `most_bits` checkpoints.
pub inline fn Packer.add(
  edit self,
  count: Size,
  most_bits: Size,
  set: ProofOnly<Cutting>,
  piece: fn(Int) -> (Size, Row),
) -> Place {
  proved require set.is_whole(count)
  proved require every i in 0..count {
    if piece(i) returns made { set.has_piece(i, made) }
  }

  claim result.bitmap == set.bitmap and is_stored(@stored(), result)
  claim (old self).stored().is_prefix_of(@stored())

  // A set has no more nonzero bytes than checkpoints, so the pieces needn't be read to choose.
  if most_bits <= most_loose_bytes * count {
    @add_loose(count, most_bits, set, piece)
  } else {
    @add_spans(count, set, piece)
  }
}

inline fn Packer.add_loose(
  edit self,
  count: Size,
  most_bits: Size,
  set: ProofOnly<Cutting>,
  piece: fn(Int) -> (Size, Row),
) -> Place {
  proved require set.is_whole(count)
  proved require every i in 0..count {
    if piece(i) returns made { set.has_piece(i, made) }
  }

  claim result.bitmap == set.bitmap and is_stored(@stored(), result)
  claim (old self).stored().is_prefix_of(@stored())

  spec before = @stored()
  @make_room(most_bits * loose_size + 8)
  edit store = @store[..]
  var end = @used, last_offset: Size = 0
  spec var places = List<Int>()
  for i in 0..count {
    invariant before.is_prefix_of(store)
      and end == before.size + loose_size * places.size <= store.size

    (start, bytes) = piece(i)
    prove set.has_piece(i, (start, bytes))
    var left = nonzero_bytes(bytes)
    spec var done = set.cuts[i]
    while left != 0 {
      invariant before.is_prefix_of(store)
        and end == before.size + loose_size * places.size <= store.size
      invariant set.cuts[i] <= done <= set.cuts[i + 1] and lists_bytes(places, set.bitmap, done)
      invariant every k in 0..row_size { has_bit(left, k) == (start + k >= done and bytes[k] != 0) }
      invariant places.is_empty() or last_offset < done
      invariant if last_offset < start_limit {
        has_loose_headers(store, before.size, places, set.bitmap)
      }

      spec earlier = store
      proof bits.lowest_bit_is_cleared(left)
      last_offset = start + left.trailing_zeros()
      write_loose_header(edit store, end, last_offset, bytes[left.trailing_zeros()])
      prove every j in 0..places.size {
        loose_place(store, before.size + loose_size * j)
          == loose_place(earlier, before.size + loose_size * j)
      }

      end += loose_size
      left &= left - 1
      spec places += [last_offset]
      spec done = last_offset + 1
    }
  }

  if last_offset >= start_limit { panic("a bitmap is too large for its headers") }
  place = Place { start: @used, headers: @used, end, bitmap: proof_only(set.bitmap) }
  proof loose_set_is_stored(store[..end], place, places)
  (@used, @bitmap_size) = (end, max(@bitmap_size, last_offset + row_size))
  place
}

inline fn Packer.add_spans(
  edit self,
  count: Size,
  set: ProofOnly<Cutting>,
  piece: fn(Int) -> (Size, Row),
) -> Place {
  proved require set.is_whole(count)
  proved require every i in 0..count {
    if piece(i) returns made { set.has_piece(i, made) }
  }

  claim result.bitmap == set.bitmap and is_stored(@stored(), result)
  claim (old self).stored().is_prefix_of(@stored())

  spec before = @stored()
  @make_room(count * (row_size + header_size))
  @headers.grow_to((count + 1) * header_size, 0)
  edit store = @store[..]
  edit headers = @headers[..]

  var used = @used, spans = SpanWriter {}
  for i in 0..count {
    invariant before.is_prefix_of(store) and before.size <= used <= store.size

    (start, bytes) = piece(i)
    mask = nonzero_bytes(bytes)
    spec earlier = store[before.size..used]
    squeezed = squeeze(bytes, mask)
    store_row(edit store, used, squeezed)
    used += mask.count_ones()
    proof bytes_are_added(
      earlier,
      store[before.size..used],
      set.bitmap,
      set.cuts[i],
      set.cuts[i + 1],
      start,
      bytes,
      mask,
      squeezed,
    )
    spans.add(
      edit headers,
      start,
      mask,
      proof_only(Stretch { bitmap: set.bitmap, from: set.cuts[i], to: set.cuts[i + 1] }),
    )
  }

  spec earlier_headers = headers
  write_header(edit headers, spans.header, spans.open)
  place = Place {
    start: @used,
    headers: used,
    end: used + spans.header,
    bitmap: proof_only(set.bitmap),
  }

  spec own_bytes = store[before.size..used]
  store[place.headers..place.end].copy_from(headers[header_size..header_size + spans.header])
  proof spans_are_packed(own_bytes, spans, earlier_headers, headers, set.bitmap, set.cuts[count])
  (@used, @bitmap_size) = (place.end, max(@bitmap_size, spans.open_end))
  place
}

// The open span's header goes at `header`. The first one written belongs to no span.
data SpanWriter { header: Size = 0, open: Span = Span { start: 0, mask: 0 }, open_end: Size = 0 }

// Whether a piece starts a span can't be predicted, so this has no branch. The open span's header
// is written again each time.
inline fn SpanWriter.add(
  edit self,
  edit headers: [u8],
  start: Size,
  mask: u64,
  piece: ProofOnly<Stretch>,
) {
  proved require @has_written(headers, piece.bitmap, piece.from), piece.has_mask(start, mask)
  claim @has_written(headers, piece.bitmap, piece.to)

  // The first `overlap` bytes of the piece are in the open span.
  overlap = max(@open_end - start, 0)
  inside = mask & ((u64(1) << overlap) - 1)
  proof mask_is_divided(@open.mask, mask, overlap)
  @open.mask |= inside.rotate_right(overlap)
  write_header(edit headers, @header, @open)
  prove every j in 1..@header / header_size { span_at(headers, j) == span_at(old headers, j) }
  prove @header == 0 or @open.has_mask(piece.bitmap, piece.to)

  rest = mask ^ inside
  skipped = rest.trailing_zeros() % row_size
  proof if rest != 0 { bits.lowest_bit_is_cleared(rest) }

  @header += header_size * Int(rest != 0)
  @open.start = if rest != 0 { start + skipped } else { @open.start }
  @open.mask = if rest != 0 { rest >> skipped } else { @open.mask }
  @open_end = if rest != 0 { start + skipped + row_size } else { @open_end }
}

pub simd fn Packer.add_words(edit self, words: [Word]) -> Place {
  proved require are_rising(words)
  claim is_stored(@stored(), result) and (old self).stored().is_prefix_of(@stored())
  claim every word in words { word.block < start_limit / 8 }
  claim every position: Int {
    has_position(result.bitmap, position) == words_have(words, position)
  }

  if words.last() is some(last) and last.block >= start_limit / 8 {
    panic("a bitmap is too large for its headers")
  }

  bit_count = words.sum(word => word.bits.count_ones())
  proof words_are_pieces(words)
  @add(words.size, bit_count, proof_only(cutting_of(words)), i => piece_of(words[i]))
}

inline fn piece_of(word: Word) -> (Size, Row) {
  require 0 <= word.block < start_limit
  claim never panics
  claim is_piece(word, result)

  (8 * word.block, row_of_word(word.bits))
}

inline fn write_header(edit store: [u8], at: Size, span: Span) {
  claim at + header_size <= store.size
    and store.size == old store.size
    and store[..at] == (old store)[..at]
  claim store.load_le64(at) == span.mask and store.load_le64(at + 5) >> 24 == span.start

  edit header = store[at..at + header_size]
  header.store_le64(5, u64(span.start) << 24)
  header.store_le64(0, span.mask)
}

inline fn write_loose_header(edit store: [u8], at: Size, offset: Size, byte: u8) {
  claim at + loose_size <= store.size and store[..at] == (old store)[..at] and store[at] == byte
  claim if offset < start_limit { loose_place(store, at) == offset }

  store.store_le64(at, (u64(offset) << 8) | byte)
}

inline fn Packer.make_room(edit self, size: Size) {
  claim @stored() == (old self).stored() and @used == old @used

  if @used + size > @store.size { @store.grow_to(2 * (@used + size), 0) }
}

// Returns the store, with no more room than it needs, and starts another.
pub fn Packer.take_store(edit self) -> List<u8> {
  claim (old self).stored().is_prefix_of(result)

  @make_room(row_size)
  store = copy @store[..@used + row_size]
  @used = 0
  store
}
