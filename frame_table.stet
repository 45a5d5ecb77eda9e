// The flat hash table that stores each pair of caller and frame once.
//
// The pairs are in one list, in the order that they arrived, and an index of four-byte slots finds
// them by linear probing. Nothing is ever moved or removed, so a node's number is good for the
// table's life, and a table that's full stays as it is.

import ./handle { Frame, Handle, Node, max_capacity, root }
import ./hashing

pub type Capacity = Int where 0 <= it <= max_capacity

// The hash is of the whole stack up to this frame, and not of the caller's number. So the slots for
// a run of frames are known before any of them is read, and their cache misses overlap.
type Entry { frame: Frame, caller: Node, hash: u32 }

// The index is never over half full, so probes are short and always reach an empty slot.
const slots_per_node = 2

pub const bytes_per_node = 16 + 4 * slots_per_node

pub type FrameTable {
  entries: List<Entry>,
  // An empty slot is 0. The others have a node in their low bits. The rest is a tag from the node's
  // hash, which rejects most mismatches without reading the entry.
  slots: List<u32>,
  node_bits: Int where 0 <= it <= 31,
  seed: u64,
  // How many frames are stored, which is also the last node's number.
  pub readonly size: Node,
}

pub fn FrameTable.new(capacity: Capacity, seed: u64) -> FrameTable {
  var entries = List.filled(capacity + 1, Entry { frame: 0, caller: root, hash: 0 })

  // From a hash of 0, a recursion of a frame that also hashes to 0 would crowd into one slot.
  entries[root].hash = 0x6a09_e667

  FrameTable {
    entries,
    slots: List.filled(slots_per_node * (capacity + 1), u32(0)),
    node_bits: u64(capacity).bit_width(),
    seed,
    size: 0,
  }
}

pub fn FrameTable.capacity(self) -> Int { @entries.size - 1 }

pub fn FrameTable.frame(self, node: Node) -> Frame { @entries[node].frame }

pub fn FrameTable.caller(self, node: Node) -> Node { @entries[node].caller }

pub fn FrameTable.hash(self, node: Node) -> u32 { @entries[node].hash }

// Returns the handle of the stack that continues from start with these frames, and stores what's
// new of it while there's room. It calls reached with the index and node of each frame that has
// one.
pub inline fn FrameTable.intern(
  edit self,
  start: Node,
  frames: [Frame],
  reached: fn(Int, Node),
) -> Handle {
  var node = start, hash = @hash(start)
  for index, frame in frames {
    hash = @callee_hash(hash, frame)
    node = @find_or_add(Entry { frame, caller: node, hash }) else return Handle.shortened(node)
    reached(index, node)
  }

  Handle.whole(node)
}

// Starts loading the slots that interning these frames would read.
pub inline fn FrameTable.prefetch(self, start: Node, frames: [Frame]) {
  var hash = @hash(start)
  for frame in frames { hash = @prefetch_callee(hash, frame) }
}

// Starts loading the slot of one frame, and returns its hash.
pub inline fn FrameTable.prefetch_callee(self, caller_hash: u32, frame: Frame) -> u32 {
  hash = @callee_hash(caller_hash, frame)
  @slots.prefetch(hashing.position(hash, @slots.size))
  hash
}

// For a given frame this is a permutation, so deep recursion doesn't fall into a short cycle.
inline fn FrameTable.callee_hash(self, caller_hash: u32, frame: Frame) -> u32 {
  (caller_hash.rotate_left(15) +% hashing.hash(frame, @seed)) *% 0x9e37_79b1
}

// Returns none if the pair is new and the table is full.
inline fn FrameTable.find_or_add(edit self, wanted: Entry) -> Node? {
  // A stack's new frames are stored one after another, so a callee often comes just after its
  // caller, where it's found without a probe.
  if wanted.caller < @size and @holds(wanted.caller + 1, wanted) { return wanted.caller + 1 }

  tag = wanted.hash <<% @node_bits
  var at = hashing.position(wanted.hash, @slots.size)
  while @slots[at] != 0 {
    // If the tags differ, this has high bits set, and is too large to be a node.
    candidate = @slots[at] ^ tag
    if candidate <= @size and @holds(candidate, wanted) { return candidate }
    at = hashing.next_position(at, @slots.size)
  }

  if @size == @capacity() { return none }
  @size += 1
  @entries[@size] = wanted
  @slots[at] = tag | @size
  @size
}

inline fn FrameTable.holds(self, node: Node, wanted: Entry) -> Bool {
  entry = @entries[node]
  entry.frame == wanted.frame and entry.caller == wanted.caller
}

// Appends a node's stack to frames, outermost first.
pub fn FrameTable.expand(self, node: Node, edit frames: List<Frame>) {
  start = frames.size
  var at = node
  while at != root {
    frames.push(@frame(at))
    at = @caller(at)
  }

  frames[start..].reverse()
}
