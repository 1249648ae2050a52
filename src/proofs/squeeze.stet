// Why each lane finds its rank, and its binary search finds the right byte.
part of squeeze

proof fn rank_has_two_parts(mask: u64, k: Int) {
  require 0 <= k < row_size
  claim count_ones(mask, k)
    == (mask & bytes_below[k / 8]).count_ones()
      + (u8.wrap(mask >> (k / 8 * 8)) & bits_below[k]).count_ones()

  prove (mask & bytes_below[k / 8]).count_ones() == count_ones(mask, k / 8 * 8) by { cases k / 8 }
  prove bits_below[k] == (u8(1) << (k % 8)) - 1

  byte = u8.wrap(mask >> (k / 8 * 8))
  low_bits_are_counted(byte, k % 8)
  ranks_add_up(mask, k / 8, k % 8)
}

proof fn low_bits_are_counted(byte: u8, n: Int) {
  require 0 <= n < 8
  claim (byte & ((u8(1) << n) - 1)).count_ones() == count_ones(byte, n)
}

proof fn ranks_add_up(mask: u64, byte: Int, n: Int) {
  require 0 <= byte < 8, 0 <= n < 8
  decreases n
  claim count_ones(mask, 8 * byte + n)
    == count_ones(mask, 8 * byte) + count_ones(u8.wrap(mask >> (8 * byte)), n)

  if n > 0 {
    ranks_add_up(mask, byte, n - 1)
    bits.byte_has_word_bit(mask, byte, n - 1)
  }
}

// After `level` rounds, the last lane whose rank is at most `rank` is in a stretch from `place`.
spec fn is_narrowed(mask: u64, rank: Int, place: u8, level: Int) -> Bool {
  opaque
  if not (0 <= level <= 6) { return false }
  width = 64 >> level
  place < 64
    and Int(place) & (width - 1) == 0
    and place + width <= 64
    and count_ones(mask, place) <= rank
    and (place + width == 64 or count_ones(mask, place + width) > rank)
}

proof fn search_narrows(mask: u64, rank: Int, place: u8, level: Int) {
  require 0 <= level < 6, is_narrowed(mask, rank, place, level)

  spec further = place | (u8(32) >> level)
  claim further < 64
  claim is_narrowed(
    mask,
    rank,
    if count_ones(mask, further) <= rank { further } else { place },
    level + 1,
  ) by {
    cases level
  }
}

proof fn search_ends(mask: u64, k: Int, place: u8) {
  require has_bit(mask, k), is_narrowed(mask, count_ones(mask, k), place, 6)
  claim place == k

  if k < place { bits.ranks_rise(mask, k, place) }
  if place + 1 < k { bits.ranks_rise(mask, place + 1, k) }
}
