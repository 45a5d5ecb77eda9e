// The flat hash table that stores each pair of caller and frame once.
//
// The pairs are in one list, in the order that they arrived. None is ever moved or removed, so a
// node's number is good for the table's life, and a table that's full stays as it is.
//
// A stack's new frames are stored one after another, so most nodes come just after their caller,
// and are found there. The others are called branches, and only they need a slot in the index. A
// branch and the nodes that follow it in this way are a run.

import ./branch_index { BranchIndex }
import ./handle { Frame, Handle, Node, max_capacity, root }

pub type Capacity = Int where 0 <= it <= max_capacity

// The tally is the ledger's. It's here because recording a sample has just read this cache line.
type Entry { frame: Frame = 0, caller: Node = root, tally: u32 = 0 }

const entries_per_line = 4

// An entry, and enough of the index for every node to be a branch.
const index_bytes_per_node = 6
pub const bytes_per_node = 16 + index_bytes_per_node

// How many branches have their buckets loading at once, while the index is rebuilt.
const batch_size = 32

// How many frames are expanded before the caller's list grows, so that it usually grows just once.
const buffer_size = 256

// Clearing that buffer would take longer than expanding a stack this short.
const max_shallow_depth = 4

pub type FrameTable {
  entries: List<Entry>,
  index: BranchIndex,
  // How many frames are stored, which is also the last node's number.
  pub readonly size: Node,
}

pub fn FrameTable.new(capacity: Capacity, seed: u64, spare_bytes: Size = 0) -> FrameTable {
  index_bytes = capacity * index_bytes_per_node + spare_bytes
  FrameTable {
    entries: List.filled(capacity + 1, Entry {}),
    index: BranchIndex.new(index_bytes / branch_index.bytes_per_bucket + 1, seed),
    size: 0,
  }
}

pub fn FrameTable.capacity(self) -> Int { @entries.size - 1 }

pub fn FrameTable.frame(self, node: Node) -> Frame { @entries[node].frame }

pub fn FrameTable.caller(self, node: Node) -> Node { @entries[node].caller }

pub fn FrameTable.tally(self, node: Node) -> u32 { @entries[node].tally }

pub inline fn FrameTable.set_tally(edit self, node: Node, tally: u32) {
  @entries[node].tally = tally
}

pub inline fn FrameTable.is_branch(self, node: Node) -> Bool { @caller(node) + 1 != node }

// Returns the handle of the stack that continues from start with these frames, and stores what's
// new of it while there's room. It calls reached with the index and node of each frame that has
// one.
pub inline fn FrameTable.intern(
  edit self,
  start: Node,
  frames: [Frame],
  reached: fn(Int, Node),
) -> Handle {
  var node = start, at: Size = 0
  while at < frames.size {
    node = @find(node, frames[at], frames.size - at - 1) else break
    reached(at, node)
    at += 1
  }

  // A new node has no callees, so the rest need no search.
  while at < frames.size {
    if @size == @capacity() { return Handle.shortened(node) }
    node = @add(node, frames[at])
    reached(at, node)
    at += 1
  }

  Handle.whole(node)
}

// Returns the node of a pair. The stack has frames_left more frames, which are likely to be in that
// node's run, so all that they'd read starts loading together with the node itself.
inline fn FrameTable.find(self, caller: Node, frame: Frame, frames_left: Size) -> Node? {
  if caller == @size { return none }
  if @holds(caller + 1, caller, frame) { return caller + 1 }

  @index.find(@index.probe(caller, frame), @size, node => {
    @entries.prefetch(Int(node) + frames_left / 2)
    @entries.prefetch(Int(node) + frames_left)
    @index.prefetch_homes(node)
    @holds(node, caller, frame)
  })
}

inline fn FrameTable.holds(self, node: Node, caller: Node, frame: Frame) -> Bool {
  entry = @entries[node]
  entry.frame == frame and entry.caller == caller
}

// Starts loading a node's entry, and the next few of its run.
pub inline fn FrameTable.prefetch_node(self, node: u32) {
  @entries.prefetch(node)
  @entries.prefetch(Int(node) + entries_per_line)
}

pub inline fn FrameTable.prefetch_homes(self, node: Node) { @index.prefetch_homes(node) }

// Starts loading what the search for a pair would read first.
pub inline fn FrameTable.prefetch(self, caller: Node, frame: Frame) {
  @entries.prefetch(Int(caller) + 1)
  @index.prefetch(@index.probe(caller, frame))
}

inline fn FrameTable.add(edit self, caller: Node, frame: Frame) -> Node {
  node = @size + 1
  if caller != @size {
    if @index.is_full() { @grow_index() }
    @index.add(@index.probe(caller, frame), node)
  }

  @entries[node] = Entry { frame, caller }
  @size = node
  node
}

// The oldest branches go in first, and so get their homes. They tend to be the busiest.
simd fn FrameTable.grow_index(edit self) {
  @index.clear_and_grow()
  var batch = [u32(0); batch_size], next = 1
  while next <= @size {
    var count = 0
    while count < batch_size and next <= @size {
      batch[count] = u32(next)
      count += Int(@is_branch(u32(next)))
      next += 1
    }

    for node in batch[..count] { @index.prefetch(@index.probe(@caller(node), @frame(node))) }
    for node in batch[..count] { @index.add(@index.probe(@caller(node), @frame(node)), node) }
  }
}

// Appends a node's stack to frames, outermost first.
pub simd fn FrameTable.expand(self, node: Node, edit frames: List<Frame>) {
  start = frames.size
  var at = node
  for _ in 0..max_shallow_depth { at = @caller(at) }
  if at == root { @climb(node, edit frames) } else { @climb_by_runs(node, edit frames) }
  frames[start..].reverse()
}

// Appends a node's stack to frames, innermost first.
fn FrameTable.climb(self, node: Node, edit frames: List<Frame>) {
  var at = node
  while at != root {
    frames.push(@frame(at))
    at = @caller(at)
  }
}

// Does the same as climb, and is faster on a deep stack.
inline fn FrameTable.climb_by_runs(self, node: Node, edit frames: List<Frame>) {
  var buffer = [u64(0); buffer_size], at = node
  while at != root {
    var count: Size = 0
    while at != root and count < buffer_size { at = @climb_run(at, edit buffer, edit count) }
    frames.extend(buffer[..count])
  }
}

// Adds the frames from this node back to the start of its run, as far as there's room, and returns
// the caller of the last. It steps by position and not by caller, so no load waits for another.
inline fn FrameTable.climb_run(self, node: Node, edit buffer: [Frame], edit count: Size) -> Node {
  require node != root, count < buffer.size

  @entries.prefetch(Int(node) - entries_per_line)
  @entries.prefetch(Int(node) - 2 * entries_per_line)
  entries = @entries[1..=Int(node)].last_items(buffer.size - count)
  before = Int(node) - entries.size
  var at = entries.size - 1
  loop {
    buffer[count] = entries[at].frame
    count += 1
    if at == 0 or Int(entries[at].caller) != before + at { return entries[at].caller }
    at -= 1
  }
}
