// Why a run's numbers are those that its text spells.
part of scan

// Copying fields

// The 8 bytes from `at`, reversed, so that a number's last digit is the lowest byte.
spec fn field_at(bytes: [u8], at: Int) -> u64 {
  opaque
  u64(
    Int(byte_at(bytes, at + 7))
      + 0x100 * Int(byte_at(bytes, at + 6))
      + 0x1_0000 * Int(byte_at(bytes, at + 5))
      + 0x100_0000 * Int(byte_at(bytes, at + 4))
      + 0x1_0000_0000 * Int(byte_at(bytes, at + 3))
      + 0x100_0000_0000 * Int(byte_at(bytes, at + 2))
      + 0x1_0000_0000_0000 * Int(byte_at(bytes, at + 1))
      + 0x100_0000_0000_0000 * Int(byte_at(bytes, at))
  )
}

// How many numbers end after `start` and before `at`.
spec fn count_ends(text: [u8], start: Int, at: Int) -> Int {
  decreases at - start
  claim result >= 0

  if at <= start + 1 {
    0
  } else {
    count_ends(text, start, at - 1) + Int(ends_number(text, at - 1))
  }
}

// Each of those has its field, in order.
spec fn has_fields(fields: [u8], text: [u8], start: Int, at: Int) -> Bool {
  every end in start + 1..at {
    if ends_number(text, end) {
      field_at(fields, count_ends(text, start, end) * field_size)
        == field_at(text, end - field_size)
    }
  }
}

spec fn has_copied(source: [u8], ends: u64, target: [u8], count: Int) -> Bool {
  every i in 0..count {
    field_at(target, i * field_size) == field_at(source, without_first(ends, i).trailing_zeros())
  }
}

spec fn marks_ends(ends: u64, text: [u8], start: Int, at: Int) -> Bool {
  every k in 0..row_size {
    has_bit(ends, k) == (at + k > start and ends_number(text, at + k))
  }
}

proof fn window_has_ends(
  text: [u8],
  start: Int,
  at: Int,
  digits: u64,
  blanks: u64,
  follows_digit: u64,
) {
  require start <= at, follows_digit == u64(at > start and is_digit_at(text, at - 1))
  require every k in 0..row_size { has_bit(digits, k) == is_digit_at(text, at + k) }
  require every k in 0..row_size { has_bit(blanks, k) == is_blank_at(text, at + k) }
  require digits | blanks == ~u64(0)
  claim marks_ends(~digits & ((digits <<% 1) | follows_digit), text, start, at)
  claim every i in at..at + row_size { is_digit_at(text, i) or is_blank_at(text, i) }

  claim digits >> 63 == u64(is_digit_at(text, at + row_size - 1))
}

proof fn window_counts_ends(ends: u64, text: [u8], start: Int, at: Int, n: Int) {
  require start <= at, marks_ends(ends, text, start, at), 0 <= n <= row_size
  decreases n
  claim count_ends(text, start, at + n) == count_ends(text, start, at) + count_ones(ends, n)

  // No two ends are next to each other.
  claim 2 * count_ones(ends, n) <= n + Int(has_bit(ends, n - 1))

  if n > 0 { window_counts_ends(ends, text, start, at, n - 1) }
}

proof fn later_end_has_later_field(text: [u8], start: Int, end: Int, at: Int) {
  require start < end < at, ends_number(text, end)
  decreases at - end
  claim count_ends(text, start, end) < count_ends(text, start, at)

  if end + 1 < at { later_end_has_later_field(text, start, end, at - 1) }
}

proof fn window_is_copied(before: [u8], after: [u8], text: [u8], start: Int, at: Int, ends: u64) {
  spec first = count_ends(text, start, at) * field_size

  require field_size <= start <= at <= text.size - row_size, marks_ends(ends, text, start, at)
  require has_fields(before, text, start, at)
  require first + row_size / 2 * field_size <= after.size,
    before.size == after.size,
    after[..first] == before[..first]
  require has_copied(
    text[at - field_size..at + row_size],
    ends,
    after[first..first + row_size / 2 * field_size],
    min(ends.count_ones(), row_size / 2),
  )

  claim count_ends(text, start, at + row_size) == count_ends(text, start, at) + ends.count_ones()
  claim has_fields(after, text, start, at + row_size)

  bits.counts_ones(ends, 0)
  window_counts_ends(ends, text, start, at, row_size)
  prove every end in start + 1..at + row_size {
    if ends_number(text, end) {
      field_at(after, count_ends(text, start, end) * field_size) == field_at(text, end - field_size)
    }
  } by {
    place = count_ends(text, start, end) * field_size
    if end < at {
      later_end_has_later_field(text, start, end, at)
      part_has_field(before, 0, first, place)
      part_has_field(after, 0, first, place)
    } else {
      rank = count_ones(ends, end - at)
      window_counts_ends(ends, text, start, at, end - at)
      bits.ranks_rise(ends, end - at, 64)
      bits.bit_comes_in_turn(ends, end - at)
      prove without_first(ends, rank).trailing_zeros() == end - at
    }
  }
}

proof fn part_has_field(bytes: [u8], from: Int, to: Int, at: Int) {
  require 0 <= from <= to <= bytes.size, 0 <= at <= to - from - field_size
  claim field_at(bytes[from..to], at) == field_at(bytes, from + at)
}

// Converting them

spec fn kept_of(field: u64) -> u64 { (~field & 0x1010_1010_1010_1010) -% 1 }

spec fn is_short(field: u64) -> Bool { kept_of(field) >> 63 == 0 }

spec fn are_short(all_kept: [u64; 8]) -> Bool {
  every kept in all_kept { kept >> 63 == 0 }
}

spec fn digit_in(field: u64, k: Int) -> Int {
  opaque

  claim 0 <= result < 16

  if not (0 <= k < 8) { return 0 }
  Int(byte_of(field, k).saturating_sub('0') & byte_of(kept_of(field), k) & 0x0f)
}

spec fn four_digits(field: u64, k: Int) -> Int {
  digit_in(field, k)
    + 10 * digit_in(field, k + 1)
    + 100 * digit_in(field, k + 2)
    + 1000 * digit_in(field, k + 3)
}

spec fn is_converted(field: u64, number: u32) -> Bool {
  opaque
  is_short(field) and number == four_digits(field, 0) + 10_000 * four_digits(field, 4)
}

spec fn is_digit_in(field: u64, k: Int) -> Bool { 0 <= k < 8 and '0' <= byte_of(field, k) <= '9' }

// The field has a number of `size` digits, with a blank before it unless that fills it.
spec fn has_digits(field: u64, size: Int) -> Bool {
  0 <= size <= 8
    and (every k in 0..8 { k >= size or is_digit_in(field, k) })
    and (size == 8 or byte_of(field, size) == ' ' or byte_of(field, size) == '\t')
}

proof fn digits_are_kept(field: u64, size: Int) {
  require has_digits(field, size), is_short(field)
  claim size < 8 by bits
  claim every k in 0..8 {
    byte_of(field, k).saturating_sub('0') & byte_of(kept_of(field), k) & 0x0f
      == if k < size { byte_of(field, k) - '0' } else { 0 }
  } by bits
}

// How many digits come just before text[end], up to `most`.
spec fn digit_count(text: [u8], end: Int, most: Int) -> Int {
  decreases most
  claim 0 <= result <= max(most, 0)
  claim every at in end - result..end { is_digit_at(text, at) }
  claim result >= most or not is_digit_at(text, end - result - 1)

  if most > 0 and is_digit_at(text, end - 1) { digit_count(text, end - 1, most - 1) + 1 } else { 0 }
}

proof fn field_is_number(text: [u8], start: Int, end: Int, number: u32) {
  require start < end, is_blank_at(text, start), has_only_numbers(text, start, end)
  require is_converted(field_at(text, end - field_size), number)
  claim number == number_before(text, end) and number < 10_000_000

  field = field_at(text, end - field_size)
  size = digit_count(text, end, 8)
  prove every k in 0..8 { byte_of(field, k) == byte_at(text, end - 1 - k) }

  digits_are_kept(field, size)

  digits_add_up(text, end, field, size, 0)
}

spec fn digits_from(field: u64, k: Int) -> Int {
  decreases 8 - k

  if k >= 8 { 0 } else { digit_in(field, k) + 10 * digits_from(field, k + 1) }
}

proof fn digits_add_up(text: [u8], end: Int, field: u64, size: Int, from: Int) {
  require size == digit_count(text, end, 8), size < 8, 0 <= from <= 8
  require every k in 0..8 {
    digit_in(field, k) == if k < size { byte_at(text, end - 1 - k) - '0' } else { 0 }
  }

  decreases 8 - from
  claim digits_from(field, from) == if from <= size { number_before(text, end - from) } else { 0 }

  if from < 8 { digits_add_up(text, end, field, size, from + 1) }
}

// The numbers that end in start + 1..=last are the first ones of `numbers`, in order.
spec fn has_numbers(numbers: [u32], text: [u8], start: Int, last: Int) -> Bool {
  every end in start + 1..last + 1 {
    if ends_number(text, end) {
      count_ends(text, start, end) < numbers.size
        and numbers[count_ends(text, start, end)] == number_before(text, end)
        and number_before(text, end) < 10_000_000
    }
  }
}

proof fn fields_are_numbers(text: [u8], start: Int, last: Int, fields: [u8], numbers: [u32]) {
  spec count = count_ends(text, start, last + 1)

  require is_blank_at(text, start),
    has_only_numbers(text, start, last),
    has_fields(fields, text, start, last + 1)
  require count <= numbers.size,
    every i in 0..count { is_converted(field_at(fields, i * field_size), numbers[i]) }

  claim every end in start + 1..last + 1 {
    if ends_number(text, end) {
      count_ends(text, start, end) < numbers.size
        and numbers[count_ends(text, start, end)] == number_before(text, end)
        and number_before(text, end) < 10_000_000
    }
  } by {
    later_end_has_later_field(text, start, end, last + 1)
    field_is_number(text, start, end, numbers[count_ends(text, start, end)])
  }
}

proof fn numbers_are_listed(text: [u8], start: Int, last: Int, numbers: [u32]) {
  spec count = count_ends(text, start, last + 1)

  require start <= last, has_numbers(numbers, text, start, last)
  decreases last - start

  claim every number: Int {
    is_among(numbers, 0, count, number) == has_number_in(text, start, last, number)
  }

  claim count <= numbers.size and every i in 0..count { numbers[i] < 10_000_000 }

  if start < last { numbers_are_listed(text, start, last - 1, numbers) }
}
