// The slots of the flat hash table, which find a node from its caller and its frame.
//
// Slots come in buckets of one cache line, which are searched with one vector comparison. A node
// goes in its caller's home bucket if that has room. A few consecutive callers share a home, so it
// can start loading before the frame is known, and a rare callee of a busy caller is in a line
// that's already cached. If the home is full, the node goes where a hash of the whole pair says, by
// linear probing.
//
// Only the first buckets are in use, and their number doubles as they fill, so that a depot with
// much room to spare doesn't scatter its slots over all of it.

import masks
import ./handle { Frame, Node }
import ./hashing

const bucket_slots = 16
pub const bytes_per_bucket = 4 * bucket_slots

// The buckets are never over three quarters full, so probes are short and always reach an empty
// slot.
const nodes_per_bucket = 12

const callers_per_home = 4
const first_bucket_count = 16

// A bucket fills from its start, and an empty slot is 0. The others are a node xor its pair's tag.
// The wrong tag almost always gives a number that's too large to be a node, which rejects the slot
// without reading the node's entry.
type Bucket = [u32; bucket_slots]

const empty_bucket: Bucket = [0; bucket_slots]

type BucketCount = Int where 1 <= it <= 1 << 32

pub type BranchIndex {
  buckets: List<Bucket>,
  in_use: BucketCount,
  node_count: Int = 0,
  seed: u64,
  home_multiplier: u32,
}

// Where a pair's search starts, where it goes on, and the tag of its slot. A tag has its top bit
// set, which no node has, so a slot that's in use isn't 0 and an empty one never gives a node.
pub type Probe { home: Int, overflow: Int, tag: u32 }

pub fn BranchIndex.new(bucket_count: Int, seed: u64) -> BranchIndex {
  BranchIndex {
    buckets: List.filled(bucket_count, empty_bucket),
    in_use: min(bucket_count, first_bucket_count),
    seed,
    // With no seed this is the golden ratio, which spreads consecutive callers most evenly. A seed
    // changes it, or crafted stacks could fill a long stretch of neighboring homes.
    home_multiplier: (0x9e37_79b1 ^ hashing.hash(seed, 0)) | 1,
  }
}

pub inline fn BranchIndex.probe(self, caller: Node, frame: Frame) -> Probe {
  hash = hashing.hash_pair(frame, caller, @seed)
  Probe {
    home: @home_of(caller),
    overflow: hashing.position(u32(hash >> 32), @in_use),
    tag: u32.wrap(hash) | (1 << 31),
  }
}

inline fn BranchIndex.home_of(self, caller: u32) -> Int {
  hashing.position((caller / callers_per_home) *% @home_multiplier, @in_use)
}

// Starts loading the homes of this node's callees, and of the next few nodes' callees.
pub inline fn BranchIndex.prefetch_homes(self, node: Node) {
  @buckets.prefetch(@home_of(node))
  @buckets.prefetch(@home_of(u32(node) + callers_per_home))
}

pub inline fn BranchIndex.prefetch(self, probe: Probe) {
  @buckets.prefetch(probe.home)
  @buckets.prefetch(probe.overflow)
}

// Returns the first node from 1 to last that could be the pair's, and that is_match accepts.
pub inline fn BranchIndex.find(
  self,
  probe: Probe,
  last: Node,
  is_match: fn(Node) -> Bool,
) -> Node? {
  var at = probe.home, next = probe.overflow
  loop {
    bucket = @buckets[at]

    // Taking 1 away wraps the root around, so one comparison tests both ends of the range.
    var candidates = u64(masks.bitmask_x16(k => (bucket[k] ^ probe.tag) -% 1 < last))
    while candidates != 0 {
      node = bucket[masks.first_set_bit(candidates)] ^ probe.tag
      if is_match(node) { return node }
      candidates = masks.clear_first_set_bit(candidates)
    }

    if has_room(bucket) { return none }
    (at, next) = (next, hashing.next_position(next, @in_use))
  }
}

pub inline fn BranchIndex.add(edit self, probe: Probe, node: Node) {
  var at = probe.home, next = probe.overflow
  while not has_room(@buckets[at]) { (at, next) = (next, hashing.next_position(next, @in_use)) }

  edit bucket = @buckets[at]
  empty_slots = masks.bitmask_x16(k => bucket[k] == 0)
  bucket[masks.first_set_bit(empty_slots)] = node ^ probe.tag
  @node_count += 1
}

inline fn has_room(bucket: Bucket) -> Bool { bucket[bucket_slots - 1] == 0 }

// Whether the index has to grow before it takes another node.
pub inline fn BranchIndex.is_full(self) -> Bool { @node_count >= @in_use * nodes_per_bucket }

// Puts more buckets in use, and empties them all. Its nodes then have to be added again.
pub fn BranchIndex.clear_and_grow(edit self) {
  @buckets[..@in_use].fill(empty_bucket)
  @in_use = min(2 * @in_use, @buckets.size)
  @node_count = 0
}
