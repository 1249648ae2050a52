// Why parse_checkpoints returns just the numbers that its text lists.
part of line

spec fn spells(field: [u8], number: u64) -> Bool {
  (every byte in field { '0' <= byte <= '9' }) and number == value_of_digits(field, 10)
}

spec fn has_read_to(text: [u8], end: Int, checkpoints: [u64]) -> Bool {
  has_only_numbers(text, 0, end) and numbers_fit(text, 0, end) and every number: u64 {
    checkpoints.has(number) == has_number_in(text, 0, end, number)
  }
}

// It has read as far as a field's start.
spec fn has_read(text: [u8], start: Int, checkpoints: [u64]) -> Bool {
  0 <= start <= text.size
    and not is_digit_at(text, start - 1)
    and has_read_to(text, start, checkpoints)
}

proof fn field_is_read(text: [u8], start: Int, end: Int, before: [u64], after: [u64]) {
  require has_read(text, start, before), start <= end <= text.size, not is_digit_at(text, end)
  require if start == end {
    after == before
  } else {
    after.last() is some(number) and after == before + [number] and spells(text[start..end], number)
  }

  claim has_read_to(text, end, after)
  claim if is_blank_at(text, end) { has_read(text, end + 1, after) }

  if start < end { digits.digits_spell_number(text, start, end) }
}

spec fn low_bytes(word: u64, size: Int) -> List<u8> {
  range_list(0, 8).map(k => u8.wrap(word >> (8 * k)))[..size.clamp(0, 8)]
}

proof fn word_has_field(text: [u8], start: Int, size: Int) {
  require 0 <= start <= text.size - 8, 1 <= size <= 8
  claim low_bytes(text.load_le64(start), size) == text[start..start + size]

  loaded_word_has_bytes(text, start)
}

// The number whose digits are the word's first `count` bytes.
spec fn first_digits(word: u64, count: Int) -> Int {
  decreases count

  if 0 < count <= 8 {
    10 * first_digits(word, count - 1) + byte_of(word, count - 1)
  } else {
    0
  }
}

proof fn shift_moves_byte(bytes: u64, size: Int, k: Int) {
  require 1 <= size <= 8, 0 <= k < 8
  claim byte_of((bytes ^ 0x3030_3030_3030_3030) <<% (64 - 8 * size), k)
    == if k < 8 - size { 0 } else { byte_of(bytes, k - (8 - size)) ^ 0x30 }
}

proof fn first_digits_are_spelled(bytes: u64, size: Int, word: u64, count: Int) {
  require 1 <= size <= 8,
    word == (bytes ^ 0x3030_3030_3030_3030) <<% (64 - 8 * size),
    0 <= count <= 8
  require every k in 0..8 { byte_of(word, k) < 10 }
  decreases count

  spec field = low_bytes(bytes, count - (8 - size))
  claim every byte in field { '0' <= byte <= '9' }
  claim first_digits(word, count) == value_of_digits(field, 10)

  if count == 0 { return }
  first_digits_are_spelled(bytes, size, word, count - 1)
  shift_moves_byte(bytes, size, count - 1)
  if count > 8 - size {
    byte = byte_of(bytes, count - 1 - (8 - size))
    prove byte ^ 0x30 < 10
    prove '0' <= byte <= '9' and byte ^ 0x30 == byte - '0'
  }
}

proof fn shift_keeps_number(bytes: u64, size: Int, word: u64) {
  require 1 <= size <= 8, word == (bytes ^ 0x3030_3030_3030_3030) <<% (64 - 8 * size)
  require every k in 0..8 { byte_of(word, k) < 10 }
  claim every byte in low_bytes(bytes, size) { '0' <= byte <= '9' }
  claim first_digits(word, 8) == value_of_digits(low_bytes(bytes, size), 10)

  first_digits_are_spelled(bytes, size, word, 8)
}
