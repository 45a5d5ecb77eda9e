// The arithmetic that the package's hash tables share.

// Returns a hash that depends on every bit of the key, since addresses differ in only a few.
pub inline fn hash(key: u64, seed: u64) -> u32 { u32(hash_pair(key, 0, seed) >> 32) }

pub inline fn hash_pair(key: u64, second_key: u32, seed: u64) -> u64 {
  product = (key ^ seed) *% 0x9e37_79b9_7f4a_7c15
  (product ^ (product >> 32) ^ u64(second_key)) *% 0xd6e8_feb8_6659_fd93
}

// Scales a hash to a position below size, by its high bits. A size needn't be a power of two, so a
// table can use all of the memory that it's allowed.
pub inline fn position(hash: u32, size: Int) -> Int {
  require 1 <= size <= 1 << 32
  claim 0 <= result < size

  Int((u64(hash) * u64(size)) >> 32)
}

// Returns where linear probing looks next.
pub inline fn next_position(at: Int, size: Int) -> Int {
  if at + 1 < size { at + 1 } else { 0 }
}
