// What the text of a test's checkpoints means, for claims. None of this is compiled.
import ./bits { byte_at }

// Says whether the text lists a number, which is what a whole run of its digits spells.
pub spec fn has_number(text: [u8], number: Int) -> Bool {
  opaque
  has_number_in(text, 0, text.size, number)
}

// The same, for the numbers whose last digit is in text[from..to].
pub spec fn has_number_in(text: [u8], from: Int, to: Int, number: Int) -> Bool {
  any end in from + 1..to + 1 {
    ends_number(text, end) and number_before(text, end) == number
  }
}

pub spec fn ends_number(text: [u8], end: Int) -> Bool {
  is_digit_at(text, end - 1) and not is_digit_at(text, end)
}

// The value of the digits that come just before text[end].
pub spec fn number_before(text: [u8], end: Int) -> Int {
  decreases end
  claim result >= 0

  if not is_digit_at(text, end - 1) { return 0 }
  10 * number_before(text, end - 1) + (text[end - 1] - '0')
}

pub spec fn is_digit_at(text: [u8], at: Int) -> Bool { '0' <= byte_at(text, at) <= '9' }

pub spec fn is_blank_at(text: [u8], at: Int) -> Bool {
  byte_at(text, at) == ' ' or byte_at(text, at) == '\t'
}

pub spec fn has_only_numbers(text: [u8], from: Int, to: Int) -> Bool {
  every at in from..to { is_digit_at(text, at) or is_blank_at(text, at) }
}

pub spec fn numbers_fit(text: [u8], from: Int, to: Int) -> Bool {
  every end in from + 1..to + 1 {
    if ends_number(text, end) { number_before(text, end) <= u64.max_value() }
  }
}

// A part of a text has the numbers that are there, as long as it cuts none in two.
pub proof fn part_has_its_numbers(text: [u8], from: Int, to: Int) {
  require 0 <= from <= to <= text.size
  require from == to or not is_digit_at(text, from) and not is_digit_at(text, to)
  claim every number: u64 {
    has_number(text[from..to], number) == has_number_in(text, from, to, number)
  }

  part = text[from..to]
  if from == to { return }
  prove every end in from + 1..to + 1 {
    ends_number(part, end - from) == ends_number(text, end)
      and number_before(part, end - from) == number_before(text, end)
  }
}

// A line's numbers are read in two parts, of which the second may stop short of a CR.
pub proof fn line_has_two_parts(text: [u8], start: Int, middle: Int, last: Int, end: Int) {
  require 0 <= start <= middle <= last <= end <= text.size, end <= last + 1
  require not is_digit_at(text, start),
    not is_digit_at(text, middle),
    not is_digit_at(text, last),
    not is_digit_at(text, end)
  claim every number: u64 {
    has_number(text[start..middle], number) == has_number_in(text, start, middle, number)
  }

  claim every number: u64 {
    has_number(text[start..end], number)
      == (has_number(text[start..middle], number) or has_number(text[middle..last], number))
  }

  part_has_its_numbers(text, start, middle)
  part_has_its_numbers(text, middle, last)
  part_has_its_numbers(text, start, end)
}

// This ties number_before to the value that std reads.
pub proof fn digits_spell_number(text: [u8], start: Int, end: Int) {
  require 0 <= start <= end <= text.size, not is_digit_at(text, start - 1)
  require every at in start..end { is_digit_at(text, at) }
  decreases end
  claim number_before(text, end) == value_of_digits(text[start..end], 10)

  if start < end { digits_spell_number(text, start, end - 1) }
}
