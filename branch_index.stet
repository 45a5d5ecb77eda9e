// The slots of the flat hash table, which find a node from its caller and its frame.
//
// Slots come in buckets of one cache line, which are searched with one vector comparison. A node
// goes in its caller's home bucket if that has room. A few consecutive callers share a home, so it
// can start loading before the frame is known, and a rare callee of a busy caller is in a line
// that's already cached. If the home is full, the node goes where a hash of the whole pair says, by
// linear probing.
//
// Only the first buckets are in use, and their number doubles as they fill, so that a depot with
// much room to spare doesn't scatter its slots over all of it.

part proofs/branch_index

import masks
import ./handle { Frame, Node }
import ./hashing

const bucket_slots = 16
const bytes_per_slot = 4
pub const bytes_per_bucket = bucket_slots * bytes_per_slot

// The buckets are never over three quarters full, so probes are short and always reach an empty
// slot.
pub const nodes_per_bucket = 12

const callers_per_home = 4
const first_bucket_count = 16

// A bucket fills from its start, and an empty slot is 0. The others are a node xor its pair's tag.
// The wrong tag almost always gives a number that's too large to be a node, which rejects the slot
// without reading the node's entry.
type Bucket = [u32; bucket_slots]

const empty_bucket: Bucket = [0; bucket_slots]

type BucketCount = Int where 1 <= it <= 1 << 32

pub type BranchIndex {
  buckets: List<Bucket>,
  pub readonly in_use: BucketCount,
  pub readonly node_count: Int = 0,
  seed: u64,
}
  // The buckets in use are never all full.
  claim @in_use <= @buckets.size and @node_count <= @in_use * nodes_per_bucket
  claim are_filled_in_order(@buckets, @in_use, @node_count)

// Where a pair's search starts, where it goes on, and the tag of its slot. A tag has its top bit
// set, which no node has, so a slot that's in use isn't 0 and an empty one never gives a node.
pub type Probe { home: Int, overflow: Int, tag: u32 }

pub spec fn BranchIndex.bucket_count(self) -> Int { @buckets.size }

// Whether a search that starts from this probe comes to a slot for this node.
pub spec fn BranchIndex.leads_to(self, probe: Probe, node: Node) -> Bool {
  is_on_route(@buckets, @in_use, probe, node ^ probe.tag)
}

pub spec fn BranchIndex.accepts(self, probe: Probe) -> Bool {
  0 <= probe.home < @in_use and 0 <= probe.overflow < @in_use and probe.tag >= 1 << 31
}

pub spec fn BranchIndex.probes_like(self, other: BranchIndex) -> Bool {
  @in_use == other.in_use and @seed == other.seed
}

pub fn BranchIndex.new(bucket_count: Int, seed: u64) -> BranchIndex {
  claim result.bucket_count() == bucket_count and result.node_count == 0

  BranchIndex {
    buckets: List.filled(bucket_count, empty_bucket),
    in_use: min(bucket_count, first_bucket_count),
    seed,
  }
}

pub inline fn BranchIndex.probe(self, caller: Node, frame: Frame) -> Probe {
  claim @accepts(result)
  claim never panics

  hash = hashing.hash_pair(frame, caller, @seed)
  Probe {
    home: @home_of(caller),
    overflow: hashing.position(u32(hash >> 32), @in_use),
    tag: u32.wrap(hash) | (1 << 31),
  }
}

// One multiplication would be quicker than a hash, but some seeds would then put the homes in a
// long stretch of full buckets, which each search that overflows there has to walk.
inline fn BranchIndex.home_of(self, caller: u32) -> Int {
  hashing.position(hashing.hash(caller / callers_per_home, @seed), @in_use)
}

// Starts loading the homes of this node's callees, and of the next few nodes' callees.
pub inline fn BranchIndex.prefetch_homes(self, node: Node) {
  @buckets.prefetch(@home_of(node))
  @buckets.prefetch(@home_of(u32(node) + callers_per_home))
}

pub inline fn BranchIndex.prefetch(self, probe: Probe) {
  @buckets.prefetch(probe.home)
  @buckets.prefetch(probe.overflow)
}

// Returns the first node from 1 to last that could be the pair's, and that is_match accepts.
pub inline fn BranchIndex.find(
  self,
  probe: Probe,
  last: Node,
  is_match: fn(Node) -> Bool,
) -> Node? {
  proved require @accepts(probe)
  claim terminates
  claim if result is some(node) { 1 <= node <= last and is_match(node) }
  claim if result is none {
    every node in u32(1)..=last {
      if @leads_to(probe, node) { not is_match(node) }
    }
  }

  var at = probe.home, next = probe.overflow
  spec var step = 0
  spec end = step_with_room(@buckets, @in_use, @node_count, probe)
  loop {
    invariant 0 <= step <= end
    invariant at == probed(@in_use, probe, step) and next == probed(@in_use, probe, step + 1)
    invariant every earlier in 0..step {
      every k in 0..bucket_slots {
        node = @buckets[probed(@in_use, probe, earlier)][k] ^ probe.tag
        if 1 <= node <= last { not is_match(node) }
      }
    }

    decreases end - step

    bucket = @buckets[at]

    // Taking 1 away wraps the root around, so one comparison tests both ends of the range.
    var candidates = u64(masks.bitmask_x16(k => (bucket[k] ^ probe.tag) -% 1 < last))
    while candidates != 0 {
      invariant every k in 0..64 {
        if has_bit(candidates, k) { k < bucket_slots and 1 <= (bucket[k] ^ probe.tag) <= last }
      }

      invariant every k in 0..bucket_slots {
        node = bucket[k] ^ probe.tag
        if 1 <= node <= last { has_bit(candidates, k) or not is_match(node) }
      }

      decreases candidates

      node = bucket[masks.first_set_bit(candidates)] ^ probe.tag
      if is_match(node) { return node }
      candidates = masks.clear_first_set_bit(candidates)
    }

    if has_room(bucket) { return none }
    (at, next) = (next, hashing.next_position(next, @in_use))
    spec step += 1
  }
}

pub inline fn BranchIndex.add(edit self, probe: Probe, node: Node) {
  proved require @accepts(probe) and not @is_full()
  claim terminates
  claim @leads_to(probe, node) and @node_count == old @node_count + 1
  claim @probes_like(old self) and @bucket_count() == (old self).bucket_count()
  claim every other: Probe {
    every earlier: Node {
      if (old self).leads_to(other, earlier) { @leads_to(other, earlier) }
    }
  }

  var at = probe.home, next = probe.overflow
  spec var step = 0
  spec end = step_with_room(@buckets, @in_use, @node_count, probe)
  while not has_room(@buckets[at]) {
    invariant 0 <= step <= end and is_reached(@buckets, @in_use, probe, step)
    invariant at == probed(@in_use, probe, step) and next == probed(@in_use, probe, step + 1)
    decreases end - step

    (at, next) = (next, hashing.next_position(next, @in_use))
    spec step += 1
  }

  fill_slot(edit @buckets[at], node ^ probe.tag)
  @node_count += 1
}

inline fn fill_slot(edit bucket: Bucket, slot: u32) {
  proved require has_room(bucket) and slot != 0
  claim bucket.has(slot) and used_slots(bucket) == used_slots(old bucket) + 1
  claim every k in 0..bucket_slots { (old bucket)[k] == 0 or bucket[k] == (old bucket)[k] }
  claim has_room(bucket) or used_slots(bucket) == bucket_slots

  empty_slots = masks.bitmask_x16(k => bucket[k] == 0)
  bucket[masks.first_set_bit(empty_slots)] = slot
}

inline fn has_room(bucket: Bucket) -> Bool { bucket[bucket_slots - 1] == 0 }

// Whether the index has to grow before it takes another node.
pub inline fn BranchIndex.is_full(self) -> Bool { @node_count >= @in_use * nodes_per_bucket }

// Puts more buckets in use, and empties them all. Its nodes then have to be added again.
pub fn BranchIndex.clear_and_grow(edit self) {
  claim @node_count == 0 and @bucket_count() == (old self).bucket_count()
  claim @in_use == min(2 * old @in_use, @bucket_count())

  @buckets[..@in_use].fill(empty_bucket)
  @in_use = min(2 * @in_use, @buckets.size)
  @node_count = 0
}

// Empties the index, and leaves just enough buckets in use for this many nodes.
pub fn BranchIndex.clear_for(edit self, node_count: Int) {
  proved require node_count < @bucket_count() * nodes_per_bucket
  claim @node_count == 0 and @bucket_count() == (old self).bucket_count()
  claim node_count < @in_use * nodes_per_bucket

  @buckets[..@in_use].fill(empty_bucket)
  @in_use = min(first_bucket_count, @buckets.size)
  while node_count >= @in_use * nodes_per_bucket {
    decreases @buckets.size - @in_use

    @in_use = min(2 * @in_use, @buckets.size)
  }

  @node_count = 0
}
