// Turns a run of checkpoints into as few changes to a bitmap as it cheaply can, since those are
// made one at a time. It's only fast with AVX-512.
import cpu/simd
import cpu/simd512
import ./scan { Numbers, lanes }

pub const word_bits = 32

// Bundle i stands for the checkpoints `bits[i]` of the bitmap's word number `words[i]`.
pub type Bundles {
  pub readonly words: Numbers = [0; scan.numbers_size],
  pub readonly bits: Numbers = [0; scan.numbers_size],
}

pub fn Bundles.new() -> Box<Bundles> { Box.of(Bundles {}) }

type Lanes = [u32; lanes]

// Bundles the first `count` numbers, and returns how many bundles that makes. It may drop any that
// are in `known`, whose last word has to be 0.
pub fn Bundles.fill(edit self, numbers: Numbers, count: Size, known: [u8]) -> Size {
  if seems_to_rise(numbers, count) {
    @join_neighbors(numbers, count)
  } else {
    @drop_known(numbers, count, known)
  }
}

// This only chooses the quicker way, so a sample will do.
simd fn seems_to_rise(numbers: Numbers, count: Size) -> Bool {
  simd512.enable()
  (sample, next) = (load_lanes(numbers, count / 2), load_lanes(numbers, count / 2 + 1))
  lanes_where(k => sample[k] < next[k]).count_ones() >= lanes - 2
}

// Makes a bundle of each stretch of checkpoints that rise within one word.
//
// No bit is repeated in a stretch. So if all of the checkpoints' bits are XORed in turn, a
// stretch's bits are those that differ between the total at its end and at the last one's.
simd fn Bundles.join_neighbors(edit self, numbers: Numbers, count: Size) -> Size {
  require count < numbers.size - lanes

  simd512.enable()
  var made: Size = 0, running = RunningXor {}
  for at in 0..count by lanes {
    (checkpoints, next) = (load_lanes(numbers, at), load_lanes(numbers, at + 1))
    steps = lanes_of(k => next[k] -% checkpoints[k] -% 1)
    room = lanes_of(k => ~checkpoints[k] % word_bits)
    var ends = lanes_where(k => steps[k] >= room[k])
    if count - at <= lanes {
      ends = (ends & lanes_before(count - at)) | (u64(1) << (count - at - 1))
    }

    store_lanes(
      edit @words,
      made,
      simd512.compress_u32x16(lanes_of(k => checkpoints[k] / word_bits), ends),
    )
    store_lanes(edit @bits, made, simd512.compress_u32x16(running.add(bits_of(checkpoints)), ends))
    made += ends.count_ones()
  }

  var earlier = [u32(0); lanes]
  for at in 0..made by lanes {
    totals = load_lanes(@bits, at)
    store_lanes(edit @bits, at, xor_with_earlier(totals, earlier, 1))
    earlier = totals
  }

  made
}

// For the last row, each lane's XOR of the 1, 2, 4 and 8 values that end there, and of them all.
data RunningXor {
  ones: Lanes = [0; lanes],
  twos: Lanes = [0; lanes],
  fours: Lanes = [0; lanes],
  eights: Lanes = [0; lanes],
  totals: Lanes = [0; lanes],
}

// Returns each lane's XOR of all the values so far.
inline fn RunningXor.add(edit self, ones: Lanes) -> Lanes {
  twos = xor_with_earlier(ones, @ones, 1)
  fours = xor_with_earlier(twos, @twos, 2)
  eights = xor_with_earlier(fours, @fours, 4)
  sixteens = xor_with_earlier(eights, @eights, 8)
  totals = lanes_of(k => sixteens[k] ^ @totals[k])
  self = RunningXor { ones, twos, fours, eights, totals }
  totals
}

// XORs each lane with the one `distance` before it, which may be in the last row.
inline fn xor_with_earlier(row: Lanes, last_row: Lanes, distance: Int) -> Lanes {
  var both = [u32(0); 2 * lanes]
  for k in 0..lanes { both[k] = last_row[k] }
  for k in 0..lanes { both[lanes + k] = row[k] }
  lanes_of(k => row[k] ^ both[lanes + k - distance])
}

// Makes a bundle of each checkpoint that isn't in `known`.
simd fn Bundles.drop_known(edit self, numbers: Numbers, count: Size, known: [u8]) -> Size {
  require count <= numbers.size - lanes, 4 <= known.size <= 1 << 30

  simd512.enable()
  simd.enable_gathers()
  last_word = u32(known.size / 4 - 1)
  var made: Size = 0
  for at in 0..count by lanes {
    checkpoints = load_lanes(numbers, at)
    places = lanes_of(k => min(checkpoints[k] / word_bits, last_word))
    found = lanes_of(k => known.load_le32(4 * Int(places[k])))
    bits = bits_of(checkpoints)
    unknown = lanes_where(k => found[k] & bits[k] == 0) & lanes_before(count - at)
    kept = simd512.compress_u32x16(checkpoints, unknown)
    store_lanes(edit @words, made, lanes_of(k => kept[k] / word_bits))
    store_lanes(edit @bits, made, bits_of(kept))
    made += unknown.count_ones()
  }

  made
}

inline fn bits_of(checkpoints: Lanes) -> Lanes {
  lanes_of(k => u32(1) << Int(checkpoints[k] % word_bits))
}

// The mask of the first `count` lanes, or of all of them.
inline fn lanes_before(count: Int) -> u64 { (u64(1) << min(count, lanes)) - 1 }

inline fn lanes_where(is_set: fn(Int) -> Bool) -> u64 {
  var found: u16 = 0
  for k in 0..lanes {
    found |= if is_set(k) { u16(1) << k } else { 0 }
  }

  found
}

inline fn lanes_of(lane: fn(Int) -> u32) -> Lanes {
  var row = [u32(0); lanes]
  for k in 0..lanes { row[k] = lane(k) }
  row
}

inline fn load_lanes(numbers: Numbers, at: Size) -> Lanes {
  part = numbers[at..at + lanes]
  lanes_of(k => part[k])
}

inline fn store_lanes(edit numbers: Numbers, at: Size, row: Lanes) {
  edit part = numbers[at..at + lanes]
  for k in 0..lanes { part[k] = row[k] }
}
