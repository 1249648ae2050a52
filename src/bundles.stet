// Joins rising checkpoints into bundles, each of which is one change to a word of a bitmap. Made
// singly, each change to a word would have to wait for the last.
import ./scan { Numbers, lanes }

pub const word_bits = 32

type Lanes = [u32; lanes]

// This only chooses the quicker way, so a sample will do.
pub inline fn seem_to_rise(numbers: Numbers, count: Size) -> Bool {
  (sample, next) = (load_lanes(numbers, count / 2), load_lanes(numbers, count / 2 + 1))
  lanes_where(k => sample[k] < next[k]).count_ones() >= lanes - 2
}

const group_size = 64

// Of the first `count` numbers, in any order, passes on each stretch that rises within one word. It
// gives the word's number and the stretch's bits.
//
// No bit is repeated in a stretch. So if all of the checkpoints' bits are XORed in turn, a
// stretch's bits are those that differ between the total at its end and at the last one's.
pub inline fn each_bundle(numbers: Numbers, count: Size, visit: fn(u32, u32)) {
  require count < numbers.size - group_size

  var running = RunningXor {}, totals = [u32(0); group_size], last_total: u32 = 0
  for first in 0..count by group_size {
    var ends: u64 = 0
    for part in 0..group_size / lanes {
      at = first + part * lanes
      (checkpoints, next) = (load_lanes(numbers, at), load_lanes(numbers, at + 1))
      steps = lanes_of(k => next[k] -% checkpoints[k] -% 1)
      room = lanes_of(k => ~checkpoints[k] % word_bits)
      ends |= lanes_where(k => steps[k] >= room[k]) << (part * lanes)

      so_far = running.add(lanes_of(k => u32(1) << Int(checkpoints[k] % word_bits)))
      for k in 0..lanes { totals[part * lanes + k] = so_far[k] }
    }

    if count - first <= group_size {
      last = u64(1) << (count - first - 1)
      ends = (ends & (last - 1)) | last
    }

    while ends != 0 {
      k = ends.trailing_zeros()
      visit(numbers[first + k] / word_bits, totals[k] ^ last_total)
      last_total = totals[k]
      ends &= ends - 1
    }
  }
}

// For the last row, each lane's XOR of the 1, 2, 4 and 8 values that end there, and of them all.
data RunningXor {
  ones: Lanes = [0; lanes],
  twos: Lanes = [0; lanes],
  fours: Lanes = [0; lanes],
  eights: Lanes = [0; lanes],
  totals: Lanes = [0; lanes],
}

// Returns each lane's XOR of all the values so far.
inline fn RunningXor.add(edit self, ones: Lanes) -> Lanes {
  twos = xor_with_earlier(ones, @ones, 1)
  fours = xor_with_earlier(twos, @twos, 2)
  eights = xor_with_earlier(fours, @fours, 4)
  sixteens = xor_with_earlier(eights, @eights, 8)
  totals = lanes_of(k => sixteens[k] ^ @totals[k])
  self = RunningXor { ones, twos, fours, eights, totals }
  totals
}

// XORs each lane with the one `distance` before it, which may be in the last row.
inline fn xor_with_earlier(row: Lanes, last_row: Lanes, distance: Int) -> Lanes {
  var both = [u32(0); 2 * lanes]
  for k in 0..lanes { both[k] = last_row[k] }
  for k in 0..lanes { both[lanes + k] = row[k] }
  lanes_of(k => row[k] ^ both[lanes + k - distance])
}

inline fn lanes_where(is_set: fn(Int) -> Bool) -> u64 {
  var found: u16 = 0
  for k in 0..lanes {
    found |= if is_set(k) { u16(1) << k } else { 0 }
  }

  found
}

inline fn lanes_of(lane: fn(Int) -> u32) -> Lanes {
  var row = [u32(0); lanes]
  for k in 0..lanes { row[k] = lane(k) }
  row
}

inline fn load_lanes(numbers: Numbers, at: Size) -> Lanes {
  part = numbers[at..at + lanes]
  lanes_of(k => part[k])
}
