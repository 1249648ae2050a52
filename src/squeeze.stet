// Takes the zero bytes out of a row, and puts them back. A mask says which bytes aren't zero.
part proofs/squeeze

import ./bits
import ./row { Row, row_of, row_of_words, row_size, words_of_row }

const lane_numbers = row_of(k => u8(k))

// Moves the bytes that the mask selects to the start. The rest of the result means nothing.
pub inline fn squeeze(row: Row, mask: u64) -> Row {
  claim every k in 0..row_size {
    if has_bit(mask, k) { result[count_ones(mask, k)] == row[k] }
  }

  // Lane k's byte is the last whose rank is at most k. Every lane does a binary search for it.
  ranks = ranks_in(mask)
  var places = [u8(0); row_size]
  for level in 0..6 {
    invariant every k in 0..row_size { is_narrowed(mask, k, places[k], level) }

    further = row_of(k => places[k] | (u8(32) >> level))
    found = bytes_at(ranks, further)
    prove every k in 0..row_size {
      is_narrowed(
        mask,
        k,
        if found[k] <= lane_numbers[k] { further[k] } else { places[k] },
        level + 1,
      )
    } by {
      search_narrows(mask, k, places[k], level)
    }

    places = row_of(k => if found[k] <= lane_numbers[k] { further[k] } else { places[k] })
  }

  prove every k in 0..row_size {
    if has_bit(mask, k) { places[count_ones(mask, k)] == k }
  } by {
    search_ends(mask, k, places[count_ones(mask, k)])
  }

  bytes_at(row, places)
}

// Puts the first of the bytes where the mask has its bits, in order, and 0 everywhere else.
pub inline fn spread(bytes: Row, mask: u64) -> Row {
  claim every k in 0..row_size {
    result[k] == if has_bit(mask, k) { bytes[count_ones(mask, k)] } else { 0 }
  }

  moved = bytes_at(bytes, ranks_in(mask))
  own = mask_bytes_of(mask)
  row_of(k => if own[k] & own_bit[k] != 0 { moved[k] } else { 0 })
}

const own_bit = row_of(k => u8(1) << (k % 8))
const bits_below = row_of(k => own_bit[k] - 1)
const bytes_below = words_of_row(row_of(k => if k % 8 < k / 8 { 255 } else { 0 }))

// Lane k's rank is the number of the mask's bits below bit k. They're counted in two parts: the
// mask's earlier bytes, and the byte that has bit k.
inline fn ranks_in(mask: u64) -> Row {
  claim every k in 0..row_size { result[k] == count_ones(mask, k) }

  var counts = [u64(0); 8]
  for k in 0..8 { counts[k] = u64((mask & bytes_below[k]).count_ones()) }
  count_bytes = row_of_words(counts)
  earlier = row_of(k => count_bytes[k / 8 * 8])
  own = mask_bytes_of(mask)
  prove every k in 0..row_size {
    earlier[k] + (own[k] & bits_below[k]).count_ones() == count_ones(mask, k)
  } by {
    rank_has_two_parts(mask, k)
    prove earlier[k] == counts[k / 8]
  }

  row_of(k => earlier[k] +% u8((own[k] & bits_below[k]).count_ones()))
}

// Lane k has the byte of the mask that bit k is in.
inline fn mask_bytes_of(mask: u64) -> Row {
  claim every k in 0..row_size { result[k] == u8.wrap(mask >> (k / 8 * 8)) }

  var copies = [u64(0); 8]
  for k in 0..8 { copies[k] = mask }
  bytes = row_of_words(copies)
  row_of(k => bytes[k / 8 * 8 + k / 8])
}

inline fn bytes_at(row: Row, places: Row) -> Row { row_of(k => row[places[k] % row_size]) }
