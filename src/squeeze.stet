// Takes the zero bytes out of a row, and puts them back.
import ./row { Row, row_of, row_of_words, row_size, words_of_row }

// Writes the bytes that the mask selects to the start of `out`, and spoils the rest of it.
pub inline fn squeeze(row: Row, mask: u64, edit out: [u8]) {
  require out.size == row_size

  var at: Size = 0
  for part in 0..8 {
    selected = u8.wrap(mask >> (8 * part))
    order = orders[part % 2][selected]
    var half = [u8(0); 16], moved = [u8(0); 16]
    for k in 0..16 { half[k] = row[part / 2 * 16 + k] }
    for k in 0..16 { moved[k] = half[order[k] % 16] }
    out.store_le64(at, moved.load_le64(0))
    at += selected.count_ones()
  }
}

// For each mask of the first or second 8 of 16 bytes, this lists the bytes that it selects.
const orders = all_orders()

fn all_orders() -> [[[u8; 16]; 256]; 2] {
  var all = [[[u8(0); 16]; 256]; 2]
  for side in 0..2 {
    for mask in 0..256 {
      selected = List.filled_by(8, k => k).filter(k => (mask >> k) & 1 == 1)
      for i, k in selected { all[side][mask][i] = u8(8 * side + k) }
    }
  }

  all
}

const bit_in_byte = row_of(k => u8(1) << (k % 8))
const bits_below = row_of(k => (u8(1) << (k % 8)) - 1)
const bytes_below = words_of_row(row_of(k => if k % 8 < k / 8 { 255 } else { 0 }))

// Puts the first of the bytes where the mask has its bits, in order, and 0 everywhere else.
pub inline fn spread(bytes: Row, mask: u64) -> Row {
  // A byte comes from as far along as the mask has bits below its own. Those are counted in two
  // parts: the earlier bytes of the mask, and the byte that has its bit.
  var masks = [u64(0); 8], earlier_counts = [u64(0); 8]
  for k in 0..8 { masks[k] = mask }
  for k in 0..8 {
    earlier_counts[k] = u64((mask & bytes_below[k]).count_ones())
  }

  (mask_bytes, count_bytes) = (row_of_words(masks), row_of_words(earlier_counts))
  own = row_of(k => mask_bytes[k / 8 * 8 + k / 8])
  earlier = row_of(k => count_bytes[k / 8 * 8])
  places = row_of(k => earlier[k] +% u8((own[k] & bits_below[k]).count_ones()))
  moved = row_of(k => bytes[places[k] % row_size])
  row_of(k => if own[k] & bit_in_byte[k] != 0 { moved[k] } else { 0 })
}
