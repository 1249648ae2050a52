// Joins rising checkpoints into bundles, each of which is one change to a word of a bitmap. Made
// singly, each change to a word would have to wait for the last.
part proofs/bundles

import ./bits { is_among }
import ./scan { Numbers, lanes }

pub const word_bits = 32

type Lanes = [u32; lanes]

// This only chooses the quicker way, so a sample will do.
pub inline fn seem_to_rise(numbers: Numbers, count: Size) -> Bool {
  (sample, next) = (load_lanes(numbers, count / 2), load_lanes(numbers, count / 2 + 1))
  lanes_where(k => sample[k] < next[k]).count_ones() >= lanes - 2
}

const group_size = 64

// Says that some bits of one word are exactly the checkpoints in numbers[from..to].
pub spec fn is_bundle(numbers: Numbers, from: Int, to: Int, word: u32, bits: u32) -> Bool {
  opaque
  from < to and every checkpoint: Int {
    has_bit(bits, checkpoint - word_bits * word) == is_among(numbers, from, to, checkpoint)
  }
}

// Of the first `count` numbers, in any order, passes on each stretch that rises within one word. It
// gives where the stretch starts and ends, the word's number and the stretch's bits.
//
// No bit is repeated in a stretch. So if all of the checkpoints' bits are XORed in turn, a
// stretch's bits are those that differ between the total at its end and at the last one's.
pub inline fn each_bundle(numbers: Numbers, count: Size, visit: fn(Int, Int, u32, u32)) {
  require count < numbers.size - group_size

  var running = RunningXor {}, totals = [u32(0); group_size], last_total: u32 = 0, from = 0
  for group in 0..count.ceil_div(group_size) {
    invariant running.is_at(numbers, group * group_size) and last_total == xor_before(numbers, from)
    invariant if group * group_size < count {
      0 <= from <= group * group_size and rises(numbers, from, group * group_size)
    } else {
      from == count
    }

    first = group * group_size
    var ends = find_ends(numbers, first, edit running, edit totals)
    if count - first <= group_size {
      last = u64(1) << (count - first - 1)
      proof group_is_cut_short(ends, count - first - 1)
      ends = (ends & (last - 1)) | last
    }

    while ends != 0 {
      invariant 0 <= from <= min(first + group_size, count)
        and last_total == xor_before(numbers, from)
      invariant rises(numbers, from, first)
      invariant every k in 0..group_size {
        has_bit(ends, k)
          == (from <= first + k < count
            and (first + k == count - 1 or not goes_on(numbers, first + k)))
      }

      k = ends.trailing_zeros()
      proof bits.lowest_bit_is_cleared(ends)
      prove every i in from..first + k { goes_on(numbers, i) }

      proof stretch_is_bundle(numbers, from, first + k)
      visit(from, first + k + 1, numbers[first + k] / word_bits, totals[k] ^ last_total)
      (from, last_total) = (first + k + 1, totals[k])
      ends &= ends - 1
    }

    prove count - first > group_size or not has_bit(ends, count - first - 1)
    prove every i in from..min(first + group_size, count) { goes_on(numbers, i) }
  }
}

// Bit k of the result is set if a stretch ends with numbers[first + k].
inline fn find_ends(
  numbers: Numbers,
  first: Size,
  edit running: RunningXor,
  edit totals: [u32; group_size],
) -> u64 {
  proved require running.is_at(numbers, first)
  claim running.is_at(numbers, first + group_size)
  claim every k in 0..group_size { totals[k] == xor_before(numbers, first + k + 1) }
  claim every k in 0..group_size { has_bit(result, k) == not goes_on(numbers, first + k) }

  var ends: u64 = 0
  for part in 0..group_size / lanes {
    invariant every k in 0..group_size {
      has_bit(ends, k) == (k < part * lanes and not goes_on(numbers, first + k))
    }

    at = first + part * lanes
    more_ends = ends_in_lanes(numbers, at)
    ends |= more_ends << (part * lanes)

    so_far = running.add(numbers, at)
    for k in 0..lanes { totals[part * lanes + k] = so_far[k] }
  }

  ends
}

inline fn ends_in_lanes(numbers: Numbers, at: Size) -> u64 {
  claim result < 1 << lanes
  claim every k in 0..lanes { has_bit(result, k) == not goes_on(numbers, at + k) }

  (checkpoints, next) = (load_lanes(numbers, at), load_lanes(numbers, at + 1))
  steps = lanes_of(k => next[k] -% checkpoints[k] -% 1)
  room = lanes_of(k => ~checkpoints[k] % word_bits)
  prove every k in 0..lanes { (steps[k] >= room[k]) == not goes_on(numbers, at + k) }

  lanes_where(k => steps[k] >= room[k])
}

// For the last row, each lane's XOR of the 1, 2, 4 and 8 values that end there, and of them all.
data RunningXor {
  ones: Lanes = [0; lanes],
  twos: Lanes = [0; lanes],
  fours: Lanes = [0; lanes],
  eights: Lanes = [0; lanes],
  totals: Lanes = [0; lanes],
}

// Takes in a row of numbers from `at`, and returns each lane's XOR of all of their bits so far.
inline fn RunningXor.add(edit self, numbers: Numbers, at: Size) -> Lanes {
  proved require @is_at(numbers, at)
  claim @is_at(numbers, at + lanes) and result == @totals

  checkpoints = load_lanes(numbers, at)
  ones = lanes_of(k => u32(1) << Int(checkpoints[k] % word_bits))
  prove has_windows(ones, numbers, at, 1) by { first_windows(ones, numbers, at) }
  twos = xor_with_earlier(ones, @ones, 1)
  proof windows_double(twos, ones, @ones, numbers, at, 1)
  fours = xor_with_earlier(twos, @twos, 2)
  eights = xor_with_earlier(fours, @fours, 4)
  proof windows_double(eights, fours, @fours, numbers, at, 4)
  sixteens = xor_with_earlier(eights, @eights, 8)
  proof windows_double(sixteens, eights, @eights, numbers, at, 8)
  totals = lanes_of(k => sixteens[k] ^ @totals[k])
  prove every k in 0..lanes { totals[k] == xor_before(numbers, at + k + 1) } by {
    xor_cancels(xor_before(numbers, at + k + 1), xor_before(numbers, at + k + 1 - lanes), 0)
  }

  self = RunningXor { ones, twos, fours, eights, totals }
  totals
}

// XORs each lane with the one `distance` before it, which may be in the last row.
inline fn xor_with_earlier(row: Lanes, last_row: Lanes, distance: Int) -> Lanes {
  claim if 0 <= distance <= lanes { is_xor_with_earlier(result, row, last_row, distance) }

  var both = [u32(0); 2 * lanes]
  for k in 0..lanes { both[k] = last_row[k] }
  for k in 0..lanes { both[lanes + k] = row[k] }
  lanes_of(k => row[k] ^ both[lanes + k - distance])
}

inline fn lanes_where(is_set: fn(Int) -> Bool) -> u64 {
  var found: u16 = 0
  for k in 0..lanes {
    found |= if is_set(k) { u16(1) << k } else { 0 }
  }

  found
}

inline fn lanes_of(lane: fn(Int) -> u32) -> Lanes {
  var row = [u32(0); lanes]
  for k in 0..lanes { row[k] = lane(k) }
  row
}

inline fn load_lanes(numbers: Numbers, at: Size) -> Lanes {
  claim at + lanes <= numbers.size and every k in 0..lanes { result[k] == numbers[at + k] }

  part = numbers[at..at + lanes]
  lanes_of(k => part[k])
}
