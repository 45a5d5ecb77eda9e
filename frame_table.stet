// The flat hash table that stores each pair of caller and frame once.
//
// The pairs are in one list, in the order that they arrived. Only renumber moves or removes any,
// so until that's called a node's number stays good, and a table that's full stays as it is.
//
// A stack's new frames are stored one after another, so most nodes come just after their caller,
// and are found there. The others are called branches, and only they need a slot in the index. A
// branch and the nodes that follow it in this way are a run.

part proofs/frame_table

import ./branch_index { BranchIndex, Probe, nodes_per_bucket }
import ./handle { Frame, Handle, Node, max_capacity, root }

pub type Capacity = Int where 0 <= it <= max_capacity

// The tally is the ledger's. It's here because recording a sample has just read this cache line.
type Entry { frame: Frame = 0, caller: Node = root, tally: u32 = 0 }

const entries_per_line = 4

const bytes_per_entry = 16

// This is enough of the index for every node to be a branch.
const index_bytes_per_node = 6

pub const table_bytes_per_node = bytes_per_entry + index_bytes_per_node

// How many branches have their buckets loading at once, while the index is rebuilt.
const batch_size = 32

// How many frames are expanded before the caller's list grows, so that it usually grows just once.
const buffer_size = 256

// Clearing that buffer would take longer than expanding a stack this short.
const max_shallow_depth = 4

pub type FrameTable {
  entries: List<Entry>,
  index: BranchIndex,
  // How many frames are stored, which is also the last node's number.
  pub readonly size: Node,
  // The stack that each node stands for.
  pub readonly stacks: ProofOnly<List<List<Frame>>> = proof_only([[]]),
}
  claim @size < @entries.size <= max_capacity + 1
  // The index can always grow enough for a full table, so one of its buckets always has room.
  claim @entries.size - 1 < @index.bucket_count() * nodes_per_bucket
  claim @index.node_count == branch_count(@entries, @size)
  claim has_branches(@index, @entries, @size)
  // No stack is stored twice.
  claim @stacks.size == @size + 1 and are_distinct(@stacks)
  claim are_linked(@entries, @stacks)
  claim every node in @size + 1..@entries.size { @entries[node].tally == 0 }

// Whether a handle is the right one for a stack. It's whole if the table has that stack. Otherwise
// the table is full, and the handle is marked and has the longest prefix that the table does have.
pub spec fn FrameTable.is_handle_of(self, handle: Handle, stack: [Frame]) -> Bool {
  handle.node() <= @size
    and if handle.is_shortened() {
      @size == @capacity() and is_longest_prefix(@stacks, handle.node(), stack)
    } else {
      @stacks[handle.node()] == stack
    }
}

// The same, but in a table that may have room, as it does after a trim.
pub spec fn FrameTable.stands_for(self, handle: Handle, stack: [Frame]) -> Bool {
  handle.node() <= @size
    and if handle.is_shortened() {
      is_longest_prefix(@stacks, handle.node(), stack)
    } else {
      @stacks[handle.node()] == stack
    }
}

pub spec fn is_longest_prefix(stacks: [List<Frame>], node: Int, stack: [Frame]) -> Bool {
  0 <= node < stacks.size
    and stacks[node].is_prefix_of(stack)
    and stacks[node].size < stack.size
    and every other in stacks {
      if other.is_prefix_of(stack) { other.size <= stacks[node].size }
    }
}

// Whether this table has all of an earlier one's stacks, at the same nodes.
pub spec fn FrameTable.extends(self, earlier: FrameTable) -> Bool {
  @capacity() == earlier.capacity()
    and earlier.size <= @size
    and every node in 0..=earlier.size { @stacks[node] == earlier.stacks[node] }
}

pub spec fn FrameTable.has_same_stacks(self, other: FrameTable) -> Bool {
  @capacity() == other.capacity() and @size == other.size and @stacks == other.stacks
}

pub spec fn FrameTable.callers(self) -> [Node] {
  claim result.size == @size + 1 and is_tree(result)
  claim every node in 0..result.size { result[node] == @entries[node].caller }

  @entries[..=@size].map(entry => entry.caller)
}

pub spec fn is_tree(callers: [Node]) -> Bool {
  1 <= callers.size <= max_capacity + 1 and every node in 1..callers.size { callers[node] < node }
}

pub spec fn FrameTable.tallies(self) -> [u32] {
  claim result.size == @capacity() + 1
  claim every node in 0..result.size { result[node] == @entries[node].tally }

  @entries.map(entry => entry.tally)
}

pub fn FrameTable.new(capacity: Capacity, seed: u64, spare_bytes: Size = 0) -> FrameTable {
  claim result.size == 0 and result.capacity() == capacity
  claim result.tallies().all(tally => tally == 0)

  index_bytes = capacity * index_bytes_per_node + spare_bytes
  FrameTable {
    entries: List.filled(capacity + 1, Entry {}),
    index: BranchIndex.new(index_bytes / branch_index.bytes_per_bucket + 1, seed),
    size: 0,
  }
}

pub fn FrameTable.capacity(self) -> Int { @entries.size - 1 }

pub fn FrameTable.frame(self, node: Node) -> Frame { @entries[node].frame }

pub fn FrameTable.caller(self, node: Node) -> Node { @entries[node].caller }

pub fn FrameTable.tally(self, node: Node) -> u32 { @entries[node].tally }

pub inline fn FrameTable.set_tally(edit self, node: Node, tally: u32) {
  proved require node <= @size
  claim @has_same_stacks(old self)
  claim @tallies() == (old self).tallies().with_item_at(node, tally)

  @entries[node].tally = tally
}

pub inline fn FrameTable.is_branch(self, node: Node) -> Bool { @entries[node].is_branch(node) }

inline fn Entry.is_branch(self, node: Node) -> Bool { @caller + 1 != node }

// Returns the handle of the stack that continues from start with these frames, and stores what's
// new of it while there's room. It calls reached with the index and node of each frame that has
// one.
pub inline fn FrameTable.intern(
  edit self,
  start: Node,
  frames: [Frame],
  reached: fn(Int, Node),
) -> Handle {
  proved require start <= @size
  spec stack = (old @stacks)[start] + frames
  claim terminates
  claim @is_handle_of(result, stack)
  claim if result.is_shortened() { @capacity() < old @size + frames.size }
  claim @extends(old self) and @tallies() == (old self).tallies()
  claim every node in old @size + 1..=@size { @stacks[node].is_prefix_of(stack) }
  claim @size == old @size or (result.node() == @size <= old @size + frames.size)

  var node = start, at: Size = 0
  while at < frames.size {
    invariant at <= frames.size and node <= @size and @stacks[node] == @stacks[start] + frames[..at]

    node = @find(node, frames[at], frames.size - at - 1) else break
    reached(at, node)
    at += 1
  }

  // A new node has no callees, so the rest need no search.
  while at < frames.size {
    invariant at <= frames.size and node <= @size <= old @size + at
    invariant @stacks[node] == (old @stacks)[start] + frames[..at]
    invariant at == frames.size or @lacks(node, frames[at])

    if @size == @capacity() {
      proof has_no_longer_prefix(self, node, stack)
      return Handle.shortened(node)
    }

    node = @add(node, frames[at])
    reached(at, node)
    at += 1
  }

  Handle.whole(node)
}

// Returns the node of a pair. The stack has frames_left more frames, which are likely to be in that
// node's run, so all that they'd read starts loading together with the node itself.
inline fn FrameTable.find(self, caller: Node, frame: Frame, frames_left: Size) -> Node? {
  proved require caller <= @size
  claim terminates
  claim never panics
  claim if result is some(node) { node <= @size and @stacks[node] == @stacks[caller] + [frame] }
  claim if result is none { @lacks(caller, frame) }

  if caller == @size { return none }
  if @holds(caller + 1, caller, frame) { return caller + 1 }

  @index.find(@index.probe(caller, frame), @size, node => {
    @entries.prefetch(Int(node) + frames_left / 2)
    @entries.prefetch(Int(node) + frames_left)
    @index.prefetch_homes(node)
    @holds(node, caller, frame)
  })
}

inline fn FrameTable.holds(self, node: Node, caller: Node, frame: Frame) -> Bool {
  entry = @entries[node]
  entry.frame == frame and entry.caller == caller
}

// Starts loading a node's entry, and the next few of its run.
pub inline fn FrameTable.prefetch_node(self, node: u32) {
  @entries.prefetch(node)
  @entries.prefetch(Int(node) + entries_per_line)
}

pub inline fn FrameTable.prefetch_homes(self, node: Node) { @index.prefetch_homes(node) }

// Starts loading what the search for a pair would read first.
pub inline fn FrameTable.prefetch(self, caller: Node, frame: Frame) {
  @entries.prefetch(Int(caller) + 1)
  @index.prefetch(@index.probe(caller, frame))
}

inline fn FrameTable.add(edit self, caller: Node, frame: Frame) -> Node {
  proved require caller <= @size < @capacity() and @lacks(caller, frame)
  claim terminates
  claim never panics
  claim result == @size == old @size + 1 and @stacks[result] == (old @stacks)[caller] + [frame]
  claim @extends(old self) and @tallies() == (old self).tallies()

  node = @size + 1
  if caller != @size {
    if @index.is_full() { grow_index(edit @index, @entries, @size) }
    @index.add(@index.probe(caller, frame), node)
  }

  @entries[node] = Entry { frame, caller }
  proof branch_count_reads_callers(@entries, old @entries, @size)
  @size = node
  @stacks = proof_only(@stacks + [@stacks[caller] + [frame]])
  node
}

// The nodes whose new handles are whole, in order.
pub spec fn kept_nodes(handles: [Handle]) -> [Int] {
  claim result.size <= handles.size
  claim every at, node in result {
    at <= node < handles.size and not handles[node].is_shortened()
  }

  claim every later in 0..result.size {
    every at in 0..later { result[at] < result[later] }
  }

  last = handles.last() else return []
  earlier = kept_nodes(handles[..handles.size - 1])
  if last.is_shortened() { earlier } else { earlier + [handles.size - 1] }
}

// Whether these new handles suit a tree's first nodes. The whole ones are numbered in order from
// the root, and include their callers. Each of the others has its caller's node.
pub spec fn is_renumbering(handles: [Handle], callers: [Node]) -> Bool {
  kept = kept_nodes(handles)
  is_tree(callers)
    and 1 <= handles.size <= callers.size
    and handles[root] == Handle.whole(root)
    and (every number, node in kept { handles[node].node() == number })
    and (every node, handle in handles {
      handle.node() < kept.size
        and handle.node() <= node
        and (handle.is_shortened() or kept[handle.node()] == node)
    })
    and every node in 1..handles.size {
      caller = handles[callers[node]]
      if handles[node].is_shortened() {
        handles[node].node() == caller.node()
      } else {
        not caller.is_shortened()
      }
    }
}

// Takes a new handle for each node, and keeps the nodes whose handles are whole. Tallies aren't
// moved.
pub simd fn FrameTable.renumber(edit self, handles: [Handle]) {
  proved require handles.size == @size + 1 and is_renumbering(handles, @callers())
  spec kept = kept_nodes(handles)
  claim @capacity() == (old self).capacity() and @size + 1 == kept.size
  claim every node, handle in handles { @stands_for(handle, (old @stacks)[node]) }
  claim every node, tally in @tallies() {
    tally == if node <= @size { (old self).tallies()[node] } else { 0 }
  }

  var last = root, branches = 0
  for node in root + 1..@size + 1 {
    invariant last < kept.size and kept[last] < node
    invariant last + 1 == kept.size or kept[last + 1] >= node
    invariant branches == branch_count(@entries, last)
    invariant every at, entry in @entries {
      entry
        == if 1 <= at <= last {
          was = (old @entries)[kept[at]]
          Entry {
            frame: was.frame,
            caller: handles[was.caller].node(),
            tally: (old @entries)[at].tally,
          }
        } else {
          (old @entries)[at]
        }
    }

    if handles[node].is_shortened() { continue }
    prove handles[node].node() == last + 1
    spec before = @entries
    Entry { frame, caller, .. } = @entries[node]
    last += 1
    @entries[last].frame = frame
    @entries[last].caller = handles[caller].node()
    branches += Int(@entries[last].is_branch(last))
    proof branch_count_reads_callers(@entries, before, last - 1)
  }

  prove last + 1 == kept.size
  spec moved = @entries
  @entries[last + 1..@size + 1].fill(Entry {})
  proof branch_count_reads_callers(@entries, moved, last)
  @size = last
  @stacks = proof_only(kept.map(node => (old @stacks)[node]))
  @index.clear_for(branches)
  fill_index(edit @index, @entries, @size)
  prove every node, handle in handles { @stands_for(handle, (old @stacks)[node]) } by {
    new_handle_stands_for_stack(old self, self, handles, node)
  }
}

simd fn grow_index(edit index: BranchIndex, entries: [Entry], last: Node) {
  proved require last < entries.size and index.node_count == branch_count(entries, last)
  proved require index.in_use < index.bucket_count()
  claim terminates
  claim index.node_count == old index.node_count and not index.is_full()
  claim has_branches(index, entries, last) and index.bucket_count() == (old index).bucket_count()

  index.clear_and_grow()
  fill_index(edit index, entries, last)
}

// The oldest branches go in first, and so get their homes. They tend to be the busiest.
inline fn fill_index(edit index: BranchIndex, entries: [Entry], last: Node) {
  proved require last < entries.size and index.node_count == 0
  proved require branch_count(entries, last) < index.in_use * nodes_per_bucket
  claim terminates
  claim index.node_count == branch_count(entries, last) and not index.is_full()
  claim has_branches(index, entries, last) and index.bucket_count() == (old index).bucket_count()

  var batch = [u32(0); batch_size], next = 1
  while next <= last {
    invariant 1 <= next <= last + 1
    invariant index.probes_like(old index) and index.bucket_count() == (old index).bucket_count()
    invariant index.node_count == branch_count(entries, next - 1)
    invariant has_branches(index, entries, next - 1)
    decreases last + 1 - next

    spec first = next
    var count = 0
    while count < batch_size and next <= last {
      invariant first <= next <= last + 1 and 0 <= count <= min(batch_size, next - first)
      invariant index.node_count + count == branch_count(entries, next - 1)
      invariant every node in batch[..count] { node <= last }
      invariant every node in first..next {
        if entries[node].is_branch(u32(node)) { batch[..count].has(u32(node)) }
      }

      batch[count] = u32(next)
      count += Int(entries[next].is_branch(u32(next)))
      next += 1
    }

    proof branch_count_rises(entries, next - 1, last)
    for node in batch[..count] { index.prefetch(entries[node].probe(index)) }
    for at, node in batch[..count] {
      invariant index.probes_like(old index) and index.bucket_count() == (old index).bucket_count()
      invariant index.node_count == branch_count(entries, next - 1) - count + at
      invariant has_branches(index, entries, first - 1)
      invariant every added in batch[..at] { index.leads_to(entries[added].probe(index), added) }

      index.add(entries[node].probe(index), node)
    }
  }
}

inline fn Entry.probe(self, index: BranchIndex) -> Probe { index.probe(@caller, @frame) }

// Appends a node's stack to frames, outermost first.
pub simd fn FrameTable.expand(self, node: Node, edit frames: List<Frame>) {
  proved require node <= @size
  claim frames == old frames + @stacks[node]

  start = frames.size
  var at = node
  for _ in 0..max_shallow_depth { at = @caller(at) }
  if at == root { @climb(node, edit frames) } else { @climb_by_runs(node, edit frames) }
  frames[start..].reverse()
}

// Appends a node's stack to frames, innermost first.
fn FrameTable.climb(self, node: Node, edit frames: List<Frame>) {
  proved require node <= @size
  claim frames == old frames + @stacks[node].reversed()

  var at = node
  while at != root {
    invariant at <= @size
    invariant frames + @stacks[at].reversed() == old frames + @stacks[node].reversed()

    frames.push(@frame(at))
    at = @caller(at)
  }
}

// Does the same as climb, and is faster on a deep stack.
inline fn FrameTable.climb_by_runs(self, node: Node, edit frames: List<Frame>) {
  proved require node <= @size
  claim frames == old frames + @stacks[node].reversed()

  var buffer = [u64(0); buffer_size], at = node
  while at != root {
    invariant frames + @stacks[at].reversed() == old frames + @stacks[node].reversed()

    spec from = at
    var count: Size = 0
    while at != root and count < buffer_size {
      invariant buffer[..count] + @stacks[at].reversed() == @stacks[from].reversed()

      at = @climb_run(at, edit buffer, edit count)
    }

    frames.extend(buffer[..count])
  }
}

// Adds the frames from this node back to the start of its run, as far as there's room, and returns
// the caller of the last. It steps by position and not by caller, so no load waits for another.
inline fn FrameTable.climb_run(self, node: Node, edit buffer: [Frame], edit count: Size) -> Node {
  require node != root, count < buffer.size
  proved require node <= @size
  spec climbed = (old buffer)[..old count] + @stacks[node].reversed()
  claim result <= @size and count <= buffer.size
  claim buffer[..count] + @stacks[result].reversed() == climbed

  @entries.prefetch(Int(node) - entries_per_line)
  @entries.prefetch(Int(node) - 2 * entries_per_line)
  entries = @entries[1..=Int(node)].last_items(buffer.size - count)
  before = Int(node) - entries.size
  var at = entries.size - 1
  loop {
    // Within a run, the entry before a node's is its caller's.
    invariant 0 <= at < entries.size and count + at < buffer.size
    invariant buffer[..count] + @stacks[before + at + 1].reversed() == climbed

    buffer[count] = entries[at].frame
    count += 1
    if at == 0 or Int(entries[at].caller) != before + at { return entries[at].caller }
    at -= 1
  }
}
