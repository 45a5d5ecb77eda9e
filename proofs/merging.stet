// Why a merge gives each node its stack's handle, and loses no time.

part of merging

spec fn Merge.is_pending(self) -> Bool {
  @waiting <= batch_size
    and @added.size == @handles.size + @waiting
    and (every at in 0..@waiting { @batch[at] == @added[@handles.size + at] })
    and (every node in 1..@added.size { @added[node].caller < node })
    and @before.total + total_of(@added) <= Int.max_value()
}

// Whether the nodes that have handles are in the table, and their times are in the ledger.
spec fn is_stored(
  handles: [Handle],
  added: [Incoming],
  before: Ledger,
  table: FrameTable,
  ledger: Ledger,
) -> Bool {
  1 <= handles.size <= added.size
    and are_placed(handles, added, table)
    and ledger.agrees_with(table.tallies())
    and ledger.total == before.total + total_of(added[..handles.size])
    and every handle: Handle {
      ledger.charged_to(handle) == before.charged_to(handle) + time_given(handles, added, handle)
    }
}

spec fn are_placed(handles: [Handle], added: [Incoming], table: FrameTable) -> Bool {
  every node, handle in handles { table.is_handle_of(handle, stack_in(added, node)) }
}

spec fn time_given(handles: [Handle], added: [Incoming], handle: Handle) -> Int {
  range_list(0, min(handles.size, added.size))
    .sum(node => share(handles[node], added[node].times, handle))
}

// What goes to a handle from a node that was placed here. Shortened time stays marked.
spec fn share(placed: Handle, times: NodeTimes, handle: Handle) -> Int {
  (if handle == placed { times.whole } else { 0 })
    + (if handle.is_shortened() and handle.node() == placed.node() { times.shortened } else { 0 })
}

pub proof fn total_rises(nodes: [Incoming], count: Int) {
  require 0 <= count < nodes.size

  spec times = nodes[count].times
  claim total_of(nodes[..=count]) == total_of(nodes[..count]) + times.whole + times.shortened
  claim total_of(nodes[..=count]) <= total_of(nodes)
}

proof fn later_nodes_are_ignored(
  handles: [Handle],
  added: [Incoming],
  later: Incoming,
  before: Ledger,
  table: FrameTable,
  ledger: Ledger,
) {
  require is_stored(handles, added, before, table, ledger)
  claim is_stored(handles, added + [later], before, table, ledger)
}

proof fn next_is_placed(
  handles: [Handle],
  added: [Incoming],
  earlier: FrameTable,
  table: FrameTable,
  handle: Handle,
) {
  require handles.size < added.size and added[handles.size].caller < handles.size
  require are_placed(handles, added, earlier) and table.extends(earlier)

  spec next = added[handles.size]
  spec caller = handles[next.caller]

  require if caller.is_shortened() {
    handle == caller
  } else {
    table.is_handle_of(handle, earlier.stacks[caller.node()] + [next.frame])
  }

  claim are_placed(handles + [handle], added, table)

  prove every node, placed in handles { table.is_handle_of(placed, stack_in(added, node)) }
}

proof fn next_is_charged(handles: [Handle], added: [Incoming], placed: Handle) {
  require handles.size < added.size
  claim every handle: Handle {
    time_given(handles + [placed], added, handle)
      == time_given(handles, added, handle) + share(placed, added[handles.size].times, handle)
  }
}
