// Remembers each thread's previous stack, so that the part that a new stack shares with it needs no
// lookups.
//
// A row holds frames and their nodes. Its frames are compared before its nodes are used, so any row
// is right for any thread, and giving a thread the wrong one only costs time.

import ./frame_table { FrameTable }
import ./handle { Frame, Handle, Node, root }
import ./hashing

// Any number that tells threads apart, such as the operating system's id.
pub type ThreadId = u64

// These limits keep their product, and so the size of the rows in bytes, inside an Int.
pub type ThreadCount = Int where 1 <= it <= 1 << 24
pub type Depth = Int where 0 <= it <= 1 << 24

const nodes_per_line = 16

// Rows are found by a chained hash table, from which a thread can be removed without moving others.
type Row { thread: ThreadId = 0, next: u32? = none, depth: Depth = 0 }

pub type Threads {
  buckets: List<u32?>,
  rows: List<Row>,
  // Each row has max_depth items of these two, of which the first depth are in use.
  frames: List<Frame>,
  nodes: List<Node>,
  max_depth: Depth,
  // How many times a thread has been given a row.
  arrivals: Int = 0,
  // How many frames have needed no lookup.
  pub readonly reused: Int = 0,
}

pub fn bytes_needed(count: ThreadCount, max_depth: Depth) -> Int {
  bucket = 8
  row = 24
  frame_and_node = 8 + 4
  count * (bucket + row + max_depth * frame_and_node)
}

pub fn Threads.new(count: ThreadCount, max_depth: Depth) -> Threads {
  Threads {
    buckets: List<u32?>.filled(count, none),
    rows: List.filled(count, Row {}),
    frames: List<Frame>.filled(count * max_depth, 0),
    nodes: List<Node>.filled(count * max_depth, root),
    max_depth,
  }
}

// Interns a thread's stack, starting where it leaves that thread's previous one. Every call has to
// pass the same table.
pub simd fn Threads.intern(
  edit self,
  edit table: FrameTable,
  thread: ThreadId,
  stack: [Frame],
) -> Handle {
  index = @row_of(thread)
  edit row = @rows[index]
  edit frames = @frames.chunk(index, @max_depth)
  edit nodes = @nodes.chunk(index, @max_depth)

  // The stacks usually part near the top, so the nodes there load during the comparison.
  nodes.prefetch(row.depth - nodes_per_line)
  nodes.prefetch(row.depth - 1)
  shared = shared_depth(stack, frames[..row.depth])
  @reused += shared
  start = if shared == 0 { root } else { nodes[shared - 1] }
  table.prefetch_homes(start)

  // If no frame is reached, the row keeps its longer stack, which is still right.
  table.intern(start, stack[shared..], (offset, node) => {
    at = shared + offset
    if at < frames.size {
      frames[at] = stack[at]
      nodes[at] = node
      row.depth = at + 1
    }
  })
}

// Returns how many frames two stacks begin with in common. Most of a sample's frames only ever pass
// through here, so it compares eight at a time.
inline fn shared_depth(a: [Frame], b: [Frame]) -> Size {
  claim result <= min(a.size, b.size) and every i in 0..result { a[i] == b[i] }
  claim result == min(a.size, b.size) or a[result] != b[result]

  end = min(a.size, b.size)
  var at: Size = 0
  while at + 8 <= end {
    var differences: u32 = 0
    for k in 0..8 {
      differences |= if a[at + k] != b[at + k] { u32(1) << k } else { 0 }
    }

    if differences != 0 { return at + differences.trailing_zeros() }
    at += 8
  }

  while at < end and a[at] == b[at] { at += 1 }
  at
}

inline fn Threads.row_of(edit self, thread: ThreadId) -> u32 {
  var link = @buckets[@bucket_of(thread)]
  while link is some(index) {
    if @rows[index].thread == thread { return index }
    link = @rows[index].next
  }

  @admit(thread)
}

// Gives a new thread an unused row, or else another thread's. That one is chosen by a hash, since
// taking the oldest would miss every time when threads take turns and there's one too many.
fn Threads.admit(edit self, thread: ThreadId) -> u32 {
  is_full = @arrivals >= @rows.size
  index = u32(if is_full { @bucket_of(u64(@arrivals)) } else { @arrivals })
  if is_full { @unlink(index) }
  @arrivals += 1

  bucket = @bucket_of(thread)
  @rows[index].thread = thread
  @rows[index].next = @buckets[bucket]
  @buckets[bucket] = index
  index
}

fn Threads.unlink(edit self, index: u32) {
  Row { thread, next, .. } = @rows[index]
  bucket = @bucket_of(thread)
  var link = @buckets[bucket]
  if link == index {
    @buckets[bucket] = next
    return
  }

  loop {
    edit earlier = @rows[link else panic("a row is in its thread's chain")]
    link = earlier.next
    if link == index {
      earlier.next = next
      return
    }
  }
}

// There are as many buckets as rows.
inline fn Threads.bucket_of(self, key: u64) -> Int {
  hashing.position(hashing.hash(key, 0), @buckets.size)
}
