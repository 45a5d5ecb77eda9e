// Remembers each thread's previous stack, so that the part that a new stack shares with it needs no
// lookups.
//
// A row holds frames and their nodes. Its frames are compared before its nodes are used, so any row
// is right for any thread, and giving a thread the wrong one only costs time.

part proofs/threads

import ./frame_table { FrameTable }
import ./handle { Frame, Handle, Node, root }
import ./hashing

// Any number that tells threads apart, such as the operating system's id.
pub type ThreadId = u64

// These limits keep their product, and so the size of the rows in bytes, inside an Int.
pub type ThreadCount = Int where 1 <= it <= 1 << 24
pub type Depth = Int where 0 <= it <= 1 << 24

const nodes_per_line = 16

// Rows are found by a chained hash table, from which a thread can be removed without moving others.
type Row { thread: ThreadId = 0, next: u32? = none, depth: Depth = 0 }

pub type Threads {
  buckets: List<u32?>,
  rows: List<Row>,
  // Each row has max_depth items of these two, of which the first depth are in use.
  frames: List<Frame>,
  nodes: List<Node>,
  max_depth: Depth,
  // How many times a thread has been given a row.
  arrivals: Int = 0,
  // How many frames have needed no lookup.
  pub readonly reused: Int = 0,
}
  claim @frames.size == @rows.size * @max_depth and @nodes.size == @frames.size
  claim every row in @rows { row.depth <= @max_depth }
  // Rows are given out in order. The rest have no stack, and nothing leads to them.
  claim @arrivals >= 0 and @buckets.all(link => is_given_out(link, @arrivals))
  claim every index, row in @rows {
    is_given_out(row.next, @arrivals) and (index < @arrivals or row.depth == 0)
  }

// Whether each remembered node is the table's node for its row's frames up to there.
pub spec fn Threads.agrees_with(self, table: FrameTable) -> Bool {
  every index, row in @rows {
    is_path(
      table.stacks,
      row_items(@frames, index, @max_depth),
      row_items(@nodes, index, @max_depth),
      row.depth,
    )
  }
}

pub proof fn still_agrees(threads: Threads, earlier: FrameTable, table: FrameTable) {
  require threads.agrees_with(earlier) and table.extends(earlier)
  claim threads.agrees_with(table)
}

const bytes_per_thread_bucket = 8
const bytes_per_thread_row = 24
const bytes_per_frame = 8
const bytes_per_node_number = 4

pub fn bytes_needed(count: ThreadCount, max_depth: Depth) -> Int {
  stack_bytes = max_depth * (bytes_per_frame + bytes_per_node_number)
  count * (bytes_per_thread_bucket + bytes_per_thread_row + stack_bytes)
}

pub fn Threads.new(count: ThreadCount, max_depth: Depth) -> Threads {
  claim every table: FrameTable { result.agrees_with(table) }

  Threads {
    buckets: List<u32?>.filled(count, none),
    rows: List.filled(count, Row {}),
    frames: List<Frame>.filled(count * max_depth, 0),
    nodes: List<Node>.filled(count * max_depth, root),
    max_depth,
  }
}

// Interns a thread's stack, starting where it leaves that thread's previous one. Every call has to
// pass the same table.
pub simd fn Threads.intern(
  edit self,
  edit table: FrameTable,
  thread: ThreadId,
  stack: [Frame],
) -> Handle {
  proved require @agrees_with(table)
  claim @agrees_with(table) and table.is_handle_of(result, stack)
  claim if result.is_shortened() { table.capacity() < old table.size + stack.size }
  claim table.extends(old table) and table.tallies() == (old table).tallies()
  claim every node in old table.size + 1..=table.size { table.stacks[node].is_prefix_of(stack) }

  index = @row_of(thread)
  spec before = self
  handle = follow_row(
    edit table,
    edit @frames.chunk(index, @max_depth),
    edit @nodes.chunk(index, @max_depth),
    edit @rows[index].depth,
    edit @reused,
    stack,
  )

  prove every other in 0..@rows.size {
    if other != index {
      row_items(@frames, other, @max_depth) == row_items(before.frames, other, @max_depth)
        and row_items(@nodes, other, @max_depth) == row_items(before.nodes, other, @max_depth)
    }
  } by {
    rows_are_apart(index, other, @max_depth)
  }

  handle
}

// Forgets every stack, for a table whose nodes have been renumbered. Threads keep their rows.
pub fn Threads.forget_stacks(edit self) {
  claim every table: FrameTable { @agrees_with(table) }
  claim @reused == old @reused

  for index in 0..min(@arrivals, @rows.size) { @rows[index].depth = 0 }
}

// Interns a stack from where it leaves a row's, and then has the row remember it.
inline fn follow_row(
  edit table: FrameTable,
  edit frames: [Frame],
  edit nodes: [Node],
  edit depth: Depth,
  edit reused: Int,
  stack: [Frame],
) -> Handle {
  proved require frames.size == nodes.size and is_path(table.stacks, frames, nodes, depth)
  claim is_path(table.stacks, frames, nodes, depth) and table.is_handle_of(result, stack)
  claim if result.is_shortened() { table.capacity() < old table.size + stack.size }
  claim table.extends(old table) and table.tallies() == (old table).tallies()
  claim every node in old table.size + 1..=table.size { table.stacks[node].is_prefix_of(stack) }

  // The stacks usually part near the top, so the nodes there load during the comparison.
  nodes.prefetch(depth - nodes_per_line)
  nodes.prefetch(depth - 1)
  shared = shared_depth(stack, frames[..depth])
  reused += shared
  start = if shared == 0 { root } else { nodes[shared - 1] }
  table.prefetch_homes(start)
  prove start <= table.size and table.stacks[start] == stack[..shared]

  // If no frame is reached, the row keeps its longer stack, which is still right.
  table.intern(start, stack[shared..], (offset, node) => {
    invariant every i in 0..min(shared + offset, frames.size) {
      i < depth and frames[i] == stack[i]
    }

    at = shared + offset
    if at < frames.size {
      frames[at] = stack[at]
      nodes[at] = node
      depth = at + 1
    }
  })
}

// Returns how many frames two stacks begin with in common. Most of a sample's frames only ever pass
// through here, so it compares eight at a time.
inline fn shared_depth(a: [Frame], b: [Frame]) -> Size {
  claim result <= min(a.size, b.size) and every i in 0..result { a[i] == b[i] }
  claim result == min(a.size, b.size) or a[result] != b[result]

  end = min(a.size, b.size)
  var at: Size = 0
  while at + 8 <= end {
    var differences: u32 = 0
    for k in 0..8 {
      differences |= if a[at + k] != b[at + k] { u32(1) << k } else { 0 }
    }

    if differences != 0 { return at + differences.trailing_zeros() }
    at += 8
  }

  while at < end and a[at] == b[at] { at += 1 }
  at
}

inline fn Threads.row_of(edit self, thread: ThreadId) -> u32 {
  claim @has_same_stacks(old self) and result < @arrivals

  var link = @buckets[@bucket_of(thread)]
  while link is some(index) {
    if @rows[index].thread == thread { return index }
    link = @rows[index].next
  }

  @admit(thread)
}

// Gives a new thread an unused row, or else another thread's. That one is chosen by a hash, since
// taking the oldest would miss every time when threads take turns and there's one too many.
fn Threads.admit(edit self, thread: ThreadId) -> u32 {
  claim @has_same_stacks(old self) and result < @arrivals

  is_full = @arrivals >= @rows.size
  index = u32(if is_full { @bucket_of(u64(@arrivals)) } else { @arrivals })
  if is_full { @unlink(index) }
  @arrivals += 1

  bucket = @bucket_of(thread)
  @rows[index].thread = thread
  @rows[index].next = @buckets[bucket]
  @buckets[bucket] = index
  index
}

fn Threads.unlink(edit self, index: u32) {
  claim @has_same_stacks(old self)

  Row { thread, next, .. } = @rows[index]
  bucket = @bucket_of(thread)
  var link = @buckets[bucket]
  if link == index {
    @buckets[bucket] = next
    return
  }

  loop {
    edit earlier = @rows[link else panic("a row is in its thread's chain")]
    link = earlier.next
    if link == index {
      earlier.next = next
      return
    }
  }
}

// There are as many buckets as rows.
inline fn Threads.bucket_of(self, key: u64) -> Int {
  hashing.position(hashing.hash(key, 0), @buckets.size)
}
