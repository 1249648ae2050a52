// Turns a run of checkpoints into as few changes to a bitmap as it cheaply can, since those are
// made one at a time. It's only fast with AVX-512.
import cpu/simd
import cpu/simd512
import ./scan { Numbers, lanes }

pub const word_bits = 32

// Bundle i stands for the checkpoints `bits[i]` of the bitmap's word number `words[i]`.
pub type Bundles {
  pub readonly words: Numbers = [0; scan.numbers_size],
  pub readonly bits: Numbers = [0; scan.numbers_size],
}

pub fn Bundles.new() -> Box<Bundles> { Box.of(Bundles {}) }

type Lanes = [u32; lanes]

// Makes a bundle of each checkpoint that isn't in `known`, whose last word has to be 0. Returns how
// many there are.
pub simd fn Bundles.drop_known(edit self, numbers: Numbers, count: Size, known: [u8]) -> Size {
  require count <= numbers.size - lanes, 4 <= known.size <= 1 << 30

  simd512.enable()
  simd.enable_gathers()
  last_word = u32(known.size / 4 - 1)
  var made: Size = 0
  for at in 0..count by lanes {
    checkpoints = load_lanes(numbers, at)
    places = lanes_of(k => min(checkpoints[k] / word_bits, last_word))
    found = lanes_of(k => known.load_le32(4 * Int(places[k])))
    bits = bits_of(checkpoints)
    unknown = lanes_where(k => found[k] & bits[k] == 0) & lanes_before(count - at)
    kept = simd512.compress_u32x16(checkpoints, unknown)
    store_lanes(edit @words, made, lanes_of(k => kept[k] / word_bits))
    store_lanes(edit @bits, made, bits_of(kept))
    made += unknown.count_ones()
  }

  made
}

inline fn bits_of(checkpoints: Lanes) -> Lanes {
  lanes_of(k => u32(1) << Int(checkpoints[k] % word_bits))
}

// The mask of the first `count` lanes, or of all of them.
inline fn lanes_before(count: Int) -> u64 { (u64(1) << min(count, lanes)) - 1 }

inline fn lanes_where(is_set: fn(Int) -> Bool) -> u64 {
  var found: u16 = 0
  for k in 0..lanes {
    found |= if is_set(k) { u16(1) << k } else { 0 }
  }

  found
}

inline fn lanes_of(lane: fn(Int) -> u32) -> Lanes {
  var row = [u32(0); lanes]
  for k in 0..lanes { row[k] = lane(k) }
  row
}

inline fn load_lanes(numbers: Numbers, at: Size) -> Lanes {
  part = numbers[at..at + lanes]
  lanes_of(k => part[k])
}

inline fn store_lanes(edit numbers: Numbers, at: Size, row: Lanes) {
  edit part = numbers[at..at + lanes]
  for k in 0..lanes { part[k] = row[k] }
}
