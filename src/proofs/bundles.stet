// Why a bundle's bits are the difference between two running totals.
part of bundles

// The number after the ith is higher, and in the same word.
spec fn goes_on(numbers: Numbers, i: Int) -> Bool {
  opaque
  0 <= i < numbers.size - 1
    and numbers[i] < numbers[i + 1]
    and numbers[i] / word_bits == numbers[i + 1] / word_bits
}

spec fn rises(numbers: Numbers, from: Int, last: Int) -> Bool {
  every i in from..last { goes_on(numbers, i) }
}

// The XOR of the bits of the numbers before the ith.
spec fn xor_before(numbers: Numbers, i: Int) -> u32 {
  decreases i

  if not (0 < i <= numbers.size) { return 0 }
  xor_before(numbers, i - 1) ^ (u32(1) << Int(numbers[i - 1] % word_bits))
}

// Lane k has the XOR of the bits of the `width` numbers that end with numbers[at + k].
spec fn has_windows(row: Lanes, numbers: Numbers, at: Int, width: Int) -> Bool {
  every k in 0..lanes {
    row[k] == xor_before(numbers, at + k + 1) ^ xor_before(numbers, at + k + 1 - width)
  }
}

// It has taken in the numbers before `at`.
spec fn RunningXor.is_at(self, numbers: Numbers, at: Int) -> Bool {
  has_windows(@ones, numbers, at - lanes, 1)
    and has_windows(@twos, numbers, at - lanes, 2)
    and has_windows(@fours, numbers, at - lanes, 4)
    and has_windows(@eights, numbers, at - lanes, 8)
    and every k in 0..lanes { @totals[k] == xor_before(numbers, at - lanes + k + 1) }
}

spec fn is_xor_with_earlier(both: Lanes, row: Lanes, last_row: Lanes, distance: Int) -> Bool {
  0 <= distance <= lanes and every k in 0..lanes {
    both[k]
      == row[k] ^ if k >= distance { row[k - distance] } else { last_row[lanes + k - distance] }
  }
}

proof fn xor_cancels(a: u32, b: u32, c: u32) {
  claim (a ^ b) ^ (b ^ c) == a ^ c and (a ^ b) ^ b == a and (a ^ b) ^ a == b
}

proof fn first_windows(ones: Lanes, numbers: Numbers, at: Int) {
  require 0 <= at <= numbers.size - lanes
  require every k in 0..lanes { ones[k] == u32(1) << Int(numbers[at + k] % word_bits) }
  claim every k in 0..lanes {
    ones[k] == xor_before(numbers, at + k + 1) ^ xor_before(numbers, at + k)
  }
}

proof fn windows_double(
  both: Lanes,
  row: Lanes,
  last_row: Lanes,
  numbers: Numbers,
  at: Int,
  width: Int,
) {
  require is_xor_with_earlier(both, row, last_row, width)
  require has_windows(row, numbers, at, width), has_windows(last_row, numbers, at - lanes, width)
  claim has_windows(both, numbers, at, 2 * width)
}

proof fn group_is_cut_short(ends: u64, last: Int) {
  require 0 <= last < group_size
  claim every k in 0..group_size {
    has_bit((ends & ((u64(1) << last) - 1)) | (u64(1) << last), k)
      == (k == last or k < last and has_bit(ends, k))
  }
}

proof fn stretch_is_bundle(numbers: Numbers, from: Int, last: Int) {
  spec total = xor_before(numbers, last + 1) ^ xor_before(numbers, from)

  require 0 <= from <= last < numbers.size, rises(numbers, from, last)
  decreases last

  claim every i in from..last { numbers[i] < numbers[last] }
  claim is_bundle(numbers, from, last + 1, numbers[last] / word_bits, total)

  if from < last {
    stretch_is_bundle(numbers, from, last - 1)
    unfold goes_on(numbers, last - 1)
  }
}
