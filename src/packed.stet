// A test's checkpoints, as a bitmap with its zero bytes left out.
//
// The bitmap is covered by spans of 64 bytes, each of which starts at the first nonzero byte that
// the last one didn't reach. A span's header says where it starts, and has a mask of which of its
// bytes aren't zero. So a span becomes a whole row again in a few vector instructions.
//
// If a set's bytes are so far apart that the masks would be a waste, it's loose instead. Then it
// has only headers, each of which has one byte and its place.
//
// Many sets share one store, where each has its nonzero bytes and then its headers.
import ./row { Row, load_row, nonzero_bytes, row_of_word, row_size, store_row }
import ./squeeze { spread, squeeze }
import ./words { Word }

// A header has the mask in 8 bytes and the start in 5, which is enough for a bitmap of a terabyte.
const header_size = 13

// A loose set's header has the byte, and then the same 5 bytes.
const loose_size = 6

// Where a set is in its store.
pub data Place { start: Size = 0, headers: Size = 0, end: Size = 0 }

// `bytes` goes on for at least a row past the set's own, and `size` is the memory that it takes.
pub type Packed { bytes: [u8], headers: [u8], pub readonly size: Size }

pub inline fn Packed.at(store: [u8], place: Place) -> Packed {
  Packed {
    bytes: store[place.start..],
    headers: store[place.headers..place.end],
    size: place.end - place.start,
  }
}

// For claims, this is where the set's checkpoints are in a Bitmap, worked out the plain way.
pub spec fn Packed.positions(self) -> List<Int> {
  var positions = List<Int>()
  if @is_loose() {
    for at in 0..@headers.size by loose_size {
      positions.extend(
        positions_in_byte(Int(@bytes[at + 1..at + loose_size].load_le64_padded()), @bytes[at])
      )
    }

    return positions
  }

  var at = 0
  for header in @headers[..@headers.size - @headers.size % header_size].chunks(header_size) {
    for k in 0..row_size {
      if not has_bit(header.load_le64(0), k) { continue }
      positions.extend(positions_in_byte(Int(header[8..].load_le64_padded()) + k, @bytes[at]))
      at += 1
    }
  }

  positions
}

spec fn positions_in_byte(place: Int, bits: u8) -> List<Int> {
  List.filled_by(8, bit => 8 * place + bit).filter(position => has_bit(bits, position % 8))
}

// Calls `visit` with each span's start in the bitmap and its bytes, in rising order. The rows
// of a loose set overlap, but none of its checkpoints is in two.
pub inline fn Packed.each_row(self, visit: fn(Size, Row)) {
  if @is_loose() {
    @each_byte((position, bits) => visit(position, row_of_word(bits)))
  } else {
    @each_span((start, mask, at) => visit(start, spread(load_row(@bytes, at), mask)))
  }
}

// Calls `visit` with each byte of a loose set, and its position in the bitmap.
pub inline fn Packed.each_byte(self, visit: fn(Size, u8)) {
  require @is_loose()

  var at: Size = 0
  while at < @headers.size {
    header = @bytes.load_le64(at)
    visit(Int((header <<% 16) >> 24), u8.wrap(header))
    at += loose_size
  }
}

pub inline fn Packed.is_loose(self) -> Bool { @size == @headers.size }

inline fn Packed.each_span(self, visit: fn(Size, u64, Size)) {
  var at: Size = 0, header: Size = 0
  while header + header_size <= @headers.size {
    mask = @headers.load_le64(header)
    visit(Int(@headers.load_le64(header + 5) >> 24), mask, at)
    at += mask.count_ones()
    header += header_size
  }
}

// Fills a store with sets, one after another.
pub type Packer {
  store: List<u8> = [],  // It's longer than what's used, so that whole rows can be written.
  used: Size = 0,
  headers: List<u8> = [],  // A set's headers wait here until its bytes are done.

  // A bitmap of this size has room for every row so far.
  pub readonly bitmap_size: Size = row_size,
}

data Span { start: Size, mask: u64 }

pub fn Packer.new() -> Packer { Packer {} }

// Adds a set that's made of `count` pieces of a bitmap. `piece` returns one's start and its bytes,
// and has to start after the last one's nonzero bytes. The set has at most `most_bits` checkpoints.
pub inline fn Packer.add(
  edit self,
  count: Size,
  most_bits: Size,
  piece: fn(Int) -> (Size, Row),
) -> Place {
  if most_bits <= 2 * count {
    @add_loose(count, most_bits, piece)
  } else {
    @add_spans(count, piece)
  }
}

inline fn Packer.add_loose(
  edit self,
  count: Size,
  most_bits: Size,
  piece: fn(Int) -> (Size, Row),
) -> Place {
  @make_room(most_bits * loose_size + 8)
  edit store = @store[..]
  var end = @used, last_position: Size = 0
  for i in 0..count {
    (start, bytes) = piece(i)
    var left = nonzero_bytes(bytes)
    while left != 0 {
      last_position = start + left.trailing_zeros()
      store.store_le64(end, (u64(last_position) << 8) | bytes[left.trailing_zeros()])
      end += loose_size
      left &= left - 1
    }
  }

  place = Place { start: @used, headers: @used, end }
  (@used, @bitmap_size) = (end, max(@bitmap_size, last_position + row_size))
  place
}

inline fn Packer.add_spans(edit self, count: Size, piece: fn(Int) -> (Size, Row)) -> Place {
  @make_room(count * (row_size + header_size))
  @headers.grow_to((count + 1) * header_size, 0)
  edit store = @store[..]
  edit headers = @headers[..]

  // Whether a piece starts a span can't be predicted, so this has no branch. The open span's header
  // is written again each time, and the first one written belongs to no span.
  var used = @used, header: Size = 0, open = Span { start: 0, mask: 0 }, open_end: Size = 0
  for i in 0..count {
    (start, bytes) = piece(i)
    mask = nonzero_bytes(bytes)
    store_row(edit store, used, squeeze(bytes, mask))
    used += mask.count_ones()

    // The first `overlap` bytes of the piece are in the open span.
    overlap = max(open_end - start, 0)
    inside = mask & ((u64(1) << overlap) - 1)
    open.mask |= inside.rotate_right(overlap)
    write_header(edit headers, header, open)

    rest = mask ^ inside
    skipped = rest.trailing_zeros() % row_size
    header += header_size * Int(rest != 0)
    open.start = if rest != 0 { start + skipped } else { open.start }
    open.mask = if rest != 0 { rest >> skipped } else { open.mask }
    open_end = if rest != 0 { start + skipped + row_size } else { open_end }
  }

  write_header(edit headers, header, open)
  place = Place { start: @used, headers: used, end: used + header }
  store[place.headers..place.end].copy_from(headers[header_size..header_size + header])
  (@used, @bitmap_size) = (place.end, max(@bitmap_size, open_end))
  place
}

pub simd fn Packer.add_words(edit self, words: [Word]) -> Place {
  bit_count = words.sum(word => word.bits.count_ones())
  @add(words.size, bit_count, i => (8 * words[i].block, row_of_word(words[i].bits)))
}

inline fn write_header(edit store: [u8], at: Size, span: Span) {
  edit header = store[at..at + header_size]
  header.store_le64(5, u64(span.start) << 24)
  header.store_le64(0, span.mask)
}

inline fn Packer.make_room(edit self, size: Size) {
  if @used + size > @store.size { @store.grow_to(2 * (@used + size), 0) }
}

// Returns the store, with no more room than it needs, and starts another.
pub fn Packer.take_store(edit self) -> List<u8> {
  @make_room(row_size)
  store = copy @store[..@used + row_size]
  @used = 0
  store
}
