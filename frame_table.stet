// The flat hash table that stores each pair of caller and frame once.
//
// The pairs are in one list, in the order that they arrived. None is ever moved or removed, so a
// node's number is good for the table's life, and a table that's full stays as it is.
//
// A stack's new frames are stored one after another, so most nodes come just after their caller,
// and are found there. The others are called branches, and only they need a slot in the index. A
// branch and the nodes that follow it in this way are a run.

part proofs/frame_table

import ./branch_index { BranchIndex, Probe, nodes_per_bucket }
import ./handle { Frame, Handle, Node, max_capacity, root }

pub type Capacity = Int where 0 <= it <= max_capacity

// The tally is the ledger's. It's here because recording a sample has just read this cache line.
type Entry { frame: Frame = 0, caller: Node = root, tally: u32 = 0 }

const entries_per_line = 4

// An entry, and enough of the index for every node to be a branch.
const index_bytes_per_node = 6
pub const bytes_per_node = 16 + index_bytes_per_node

// How many branches have their buckets loading at once, while the index is rebuilt.
const batch_size = 32

// How many frames are expanded before the caller's list grows, so that it usually grows just once.
const buffer_size = 256

// Clearing that buffer would take longer than expanding a stack this short.
const max_shallow_depth = 4

pub type FrameTable {
  entries: List<Entry>,
  index: BranchIndex,
  // How many frames are stored, which is also the last node's number.
  pub readonly size: Node,
}
  claim @size < @entries.size <= max_capacity + 1
  // The index can always grow enough for a full table, so one of its buckets always has room.
  claim @entries.size - 1 < @index.bucket_count() * nodes_per_bucket
  claim @index.node_count == branch_count(@entries, @size)
  claim has_branches(@index, @entries, @size)

pub fn FrameTable.new(capacity: Capacity, seed: u64, spare_bytes: Size = 0) -> FrameTable {
  claim result.size == 0 and result.capacity() == capacity

  index_bytes = capacity * index_bytes_per_node + spare_bytes
  FrameTable {
    entries: List.filled(capacity + 1, Entry {}),
    index: BranchIndex.new(index_bytes / branch_index.bytes_per_bucket + 1, seed),
    size: 0,
  }
}

pub fn FrameTable.capacity(self) -> Int { @entries.size - 1 }

pub fn FrameTable.frame(self, node: Node) -> Frame { @entries[node].frame }

pub fn FrameTable.caller(self, node: Node) -> Node { @entries[node].caller }

pub fn FrameTable.tally(self, node: Node) -> u32 { @entries[node].tally }

pub inline fn FrameTable.set_tally(edit self, node: Node, tally: u32) {
  @entries[node].tally = tally
  proof branch_count_reads_callers(@entries, old @entries, @size)
}

pub inline fn FrameTable.is_branch(self, node: Node) -> Bool { @entries[node].is_branch(node) }

inline fn Entry.is_branch(self, node: Node) -> Bool { @caller + 1 != node }

// Returns the handle of the stack that continues from start with these frames, and stores what's
// new of it while there's room. It calls reached with the index and node of each frame that has
// one.
pub inline fn FrameTable.intern(
  edit self,
  start: Node,
  frames: [Frame],
  reached: fn(Int, Node),
) -> Handle {
  claim terminates

  var node = start, at: Size = 0
  while at < frames.size {
    node = @find(node, frames[at], frames.size - at - 1) else break
    reached(at, node)
    at += 1
  }

  // A new node has no callees, so the rest need no search.
  while at < frames.size {
    if @size == @capacity() { return Handle.shortened(node) }
    node = @add(node, frames[at])
    reached(at, node)
    at += 1
  }

  Handle.whole(node)
}

// Returns the node of a pair. The stack has frames_left more frames, which are likely to be in that
// node's run, so all that they'd read starts loading together with the node itself.
inline fn FrameTable.find(self, caller: Node, frame: Frame, frames_left: Size) -> Node? {
  claim terminates

  if caller == @size { return none }
  if @holds(caller + 1, caller, frame) { return caller + 1 }

  @index.find(@index.probe(caller, frame), @size, node => {
    @entries.prefetch(Int(node) + frames_left / 2)
    @entries.prefetch(Int(node) + frames_left)
    @index.prefetch_homes(node)
    @holds(node, caller, frame)
  })
}

inline fn FrameTable.holds(self, node: Node, caller: Node, frame: Frame) -> Bool {
  entry = @entries[node]
  entry.frame == frame and entry.caller == caller
}

// Starts loading a node's entry, and the next few of its run.
pub inline fn FrameTable.prefetch_node(self, node: u32) {
  @entries.prefetch(node)
  @entries.prefetch(Int(node) + entries_per_line)
}

pub inline fn FrameTable.prefetch_homes(self, node: Node) { @index.prefetch_homes(node) }

// Starts loading what the search for a pair would read first.
pub inline fn FrameTable.prefetch(self, caller: Node, frame: Frame) {
  @entries.prefetch(Int(caller) + 1)
  @index.prefetch(@index.probe(caller, frame))
}

inline fn FrameTable.add(edit self, caller: Node, frame: Frame) -> Node {
  proved require @size < @capacity()
  claim terminates

  node = @size + 1
  if caller != @size {
    if @index.is_full() { grow_index(edit @index, @entries, @size) }
    @index.add(@index.probe(caller, frame), node)
  }

  @entries[node] = Entry { frame, caller }
  proof branch_count_reads_callers(@entries, old @entries, @size)
  @size = node
  node
}

// The oldest branches go in first, and so get their homes. They tend to be the busiest.
simd fn grow_index(edit index: BranchIndex, entries: [Entry], last: Node) {
  proved require last < entries.size and index.node_count == branch_count(entries, last)
  proved require index.in_use < index.bucket_count()
  claim terminates
  claim index.node_count == old index.node_count and not index.is_full()
  claim has_branches(index, entries, last) and index.bucket_count() == (old index).bucket_count()

  index.clear_and_grow()
  spec grown = index
  var batch = [u32(0); batch_size], next = 1
  while next <= last {
    invariant 1 <= next <= last + 1
    invariant index.probes_like(grown) and index.bucket_count() == grown.bucket_count()
    invariant index.node_count == branch_count(entries, next - 1)
    invariant has_branches(index, entries, next - 1)
    decreases last + 1 - next

    spec first = next
    var count = 0
    while count < batch_size and next <= last {
      invariant first <= next <= last + 1 and 0 <= count <= min(batch_size, next - first)
      invariant index.node_count + count == branch_count(entries, next - 1)
      invariant every node in batch[..count] { node <= last }
      invariant every node in first..next {
        if entries[node].is_branch(u32(node)) { batch[..count].has(u32(node)) }
      }

      batch[count] = u32(next)
      count += Int(entries[next].is_branch(u32(next)))
      next += 1
    }

    proof branch_count_rises(entries, next - 1, last)
    for node in batch[..count] { index.prefetch(entries[node].probe(index)) }
    for at, node in batch[..count] {
      invariant index.probes_like(grown) and index.bucket_count() == grown.bucket_count()
      invariant index.node_count == branch_count(entries, next - 1) - count + at
      invariant has_branches(index, entries, first - 1)
      invariant every added in batch[..at] { index.leads_to(entries[added].probe(index), added) }

      index.add(entries[node].probe(index), node)
    }
  }
}

inline fn Entry.probe(self, index: BranchIndex) -> Probe { index.probe(@caller, @frame) }

// Appends a node's stack to frames, outermost first.
pub simd fn FrameTable.expand(self, node: Node, edit frames: List<Frame>) {
  start = frames.size
  var at = node
  for _ in 0..max_shallow_depth { at = @caller(at) }
  if at == root { @climb(node, edit frames) } else { @climb_by_runs(node, edit frames) }
  frames[start..].reverse()
}

// Appends a node's stack to frames, innermost first.
fn FrameTable.climb(self, node: Node, edit frames: List<Frame>) {
  var at = node
  while at != root {
    frames.push(@frame(at))
    at = @caller(at)
  }
}

// Does the same as climb, and is faster on a deep stack.
inline fn FrameTable.climb_by_runs(self, node: Node, edit frames: List<Frame>) {
  var buffer = [u64(0); buffer_size], at = node
  while at != root {
    var count: Size = 0
    while at != root and count < buffer_size { at = @climb_run(at, edit buffer, edit count) }
    frames.extend(buffer[..count])
  }
}

// Adds the frames from this node back to the start of its run, as far as there's room, and returns
// the caller of the last. It steps by position and not by caller, so no load waits for another.
inline fn FrameTable.climb_run(self, node: Node, edit buffer: [Frame], edit count: Size) -> Node {
  require node != root, count < buffer.size

  @entries.prefetch(Int(node) - entries_per_line)
  @entries.prefetch(Int(node) - 2 * entries_per_line)
  entries = @entries[1..=Int(node)].last_items(buffer.size - count)
  before = Int(node) - entries.size
  var at = entries.size - 1
  loop {
    buffer[count] = entries[at].frame
    count += 1
    if at == 0 or Int(entries[at].caller) != before + at { return entries[at].caller }
    at -= 1
  }
}
