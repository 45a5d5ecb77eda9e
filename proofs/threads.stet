// Why a remembered stack can stand in for lookups.

part of threads

spec fn is_path(stacks: [List<Frame>], frames: [Frame], nodes: [Node], depth: Int) -> Bool {
  depth <= min(frames.size, nodes.size)
    and every i in 0..depth { nodes[i] < stacks.size and stacks[nodes[i]] == frames[..=i] }
}

spec fn row_items<T: Exact>(items: [T], index: Int, size: Int) -> [T] {
  start = index * size
  if 0 <= start <= start + size <= items.size { items[start..start + size] } else { [] }
}

spec fn is_given_out(link: u32?, arrivals: Int) -> Bool {
  if link is some(index) { index < arrivals }
}

// Which thread has a row doesn't matter to a handle.
spec fn Threads.has_same_stacks(self, other: Threads) -> Bool {
  @frames == other.frames
    and @nodes == other.nodes
    and @max_depth == other.max_depth
    and @rows.size == other.rows.size
    and every index, row in @rows { row.depth == other.rows[index].depth }
}

proof fn rows_are_apart(a: Int, b: Int, size: Int) {
  require size >= 0
  claim if a < b { a * size + size <= b * size }
  claim if b < a { b * size + size <= a * size }
}
