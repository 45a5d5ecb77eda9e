// Why the table stores each stack once, and its index always has room for another branch.

part of frame_table

spec fn branch_count(entries: [Entry], last: Int) -> Int {
  require last < entries.size
  claim 0 <= result <= max(last, 0)

  if last <= 0 {
    0
  } else {
    branch_count(entries, last - 1) + Int(entries[last].caller + 1 != last)
  }
}

proof fn branch_count_rises(entries: [Entry], earlier: Int, last: Int) {
  require earlier <= last < entries.size
  claim branch_count(entries, earlier) <= branch_count(entries, last)
}

proof fn branch_count_reads_callers(a: [Entry], b: [Entry], last: Int) {
  require last < min(a.size, b.size), every node in 1..=last { a[node].caller == b[node].caller }
  claim branch_count(a, last) == branch_count(b, last)
}

spec fn has_branches(index: BranchIndex, entries: [Entry], last: Int) -> Bool {
  require last < entries.size and last <= max_capacity

  every node in 1..=last {
    if entries[node].caller + 1 != node { index.leads_to(entries[node].probe(index), u32(node)) }
  }
}

spec fn are_distinct(stacks: [List<Frame>]) -> Bool {
  every a in 0..stacks.size {
    every b in 0..a { stacks[a] != stacks[b] }
  }
}

// Each node's stack is its caller's with one more frame.
spec fn are_linked(entries: [Entry], stacks: [List<Frame>]) -> Bool {
  1 <= stacks.size <= entries.size
    and stacks[root].is_empty()
    and entries[root].caller == root
    and every node in 1..stacks.size {
      entry = entries[node]
      entry.caller < node and stacks[node] == stacks[entry.caller] + [entry.frame]
    }
}

spec fn FrameTable.lacks(self, caller: Node, frame: Frame) -> Bool {
  every node in 1..=@size {
    @entries[node].caller != caller or @entries[node].frame != frame
  }
}

// The table has each prefix of a stack that it has.
proof fn has_prefix(table: FrameTable, node: Node, size: Int) {
  require node <= table.size and 0 <= size <= table.stacks[node].size
  claim any prefix in 0..=node { table.stacks[prefix] == table.stacks[node][..size] }
  decreases node

  if size < table.stacks[node].size {
    caller = table.entries[node].caller
    has_prefix(table, caller, size)
  }
}

proof fn has_no_longer_prefix(table: FrameTable, node: Node, stack: [Frame]) {
  require node <= table.size

  spec depth = table.stacks[node].size

  require table.stacks[node].is_prefix_of(stack) and depth < stack.size
  require table.lacks(node, stack[depth])

  claim is_longest_prefix(table.stacks, node, stack)

  prove every other in 0..=table.size {
    if table.stacks[other].is_prefix_of(stack) { table.stacks[other].size <= depth }
  } by {
    has_prefix(table, u32(other), depth + 1)
  }
}

proof fn new_handle_stands_for_stack(
  earlier: FrameTable,
  table: FrameTable,
  handles: [Handle],
  node: Int,
) {
  spec kept = kept_nodes(handles)

  require handles.size == earlier.size + 1 and is_renumbering(handles, earlier.callers())
  require table.stacks == kept.map(at => earlier.stacks[at]) and 0 <= node < handles.size

  claim table.stands_for(handles[node], earlier.stacks[node])

  decreases node

  if handles[node].is_shortened() {
    caller = earlier.callers()[node]
    new_handle_stands_for_stack(earlier, table, handles, caller)
  }
}

pub proof fn renumbering_grows(handles: [Handle], next: Handle, callers: [Node]) {
  require is_renumbering(handles, callers) and handles.size < callers.size

  spec caller = handles[callers[handles.size]]
  spec count = kept_nodes(handles).size

  require if next.is_shortened() {
    next.node() == caller.node()
  } else {
    next.node() == count and not caller.is_shortened()
  }

  claim is_renumbering(handles + [next], callers)
  claim kept_nodes(handles + [next]).size == count + Int(not next.is_shortened())
}
