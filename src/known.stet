// What the required tests that have been read so far reach. The threads share it as they read.

pub locked port Known = KnownBits

pub port type KnownBits { bytes: List<u8> = [] }

pub fn KnownBits.new() -> KnownBits { KnownBits {} }

pub fn KnownBits.so_far(self) -> List<u8> { @bytes }

pub fn KnownBits.add(edit self, more: [u8]) {
  @bytes.grow_to(more.size, 0)
  for i, bits in more { @bytes[i] |= bits }
}
