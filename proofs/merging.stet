// Why a merge gives each node its stack's handle, and loses no time.

part of merging

spec fn Merge.converted(self) -> [Incoming] { at_rate(@added, @rate()) }

// A batch is converted just before it's stored, and only if that would change its times.
spec fn Merge.is_under_way(self, table: FrameTable, ledger: Ledger) -> Bool {
  @has_waiting(@added)
    and are_in_order(@added)
    and has_room(@before, total_of(@added), @rate())
    and (not @converter.changes_times()
      or @converter.their_total == total_of(@added[..@handles.size]))
    and @has_stored(@converted(), table, ledger)
}

spec fn Merge.has_stored(self, nodes: [Incoming], table: FrameTable, ledger: Ledger) -> Bool {
  is_stored(@handles, nodes, @before, table, ledger)
    and table.stacks == stacks_after(@stacks_before, table.capacity(), nodes, @handles.size)
}

// Whether the batch has those of these nodes that have no handle yet.
spec fn Merge.has_waiting(self, nodes: [Incoming]) -> Bool {
  @waiting <= batch_size
    and nodes.size == @handles.size + @waiting
    and every at in 0..@waiting { @batch[at] == nodes[@handles.size + at] }
}

spec fn are_in_order(nodes: [Incoming]) -> Bool {
  every node in 1..nodes.size { nodes[node].caller < node }
}

// Whether the nodes that have handles are in the table, and their times are in the ledger.
spec fn is_stored(
  handles: [Handle],
  added: [Incoming],
  before: Ledger,
  table: FrameTable,
  ledger: Ledger,
) -> Bool {
  1 <= handles.size <= added.size
    and are_placed(handles, added, table)
    and ledger.agrees_with(table.tallies())
    and ledger.total == before.total + total_of(added[..handles.size])
    and every handle: Handle {
      ledger.charged_to(handle) == before.charged_to(handle) + time_given(handles, added, handle)
    }
}

spec fn are_placed(handles: [Handle], added: [Incoming], table: FrameTable) -> Bool {
  every node, handle in handles { table.is_handle_of(handle, stack_in(added, node)) }
}

spec fn time_given(handles: [Handle], added: [Incoming], handle: Handle) -> Int {
  range_list(0, min(handles.size, added.size))
    .sum(node => share(handles[node], added[node].times, handle))
}

// What goes to a handle from a node that was placed here. Shortened time stays marked.
spec fn share(placed: Handle, times: NodeTimes, handle: Handle) -> Int {
  (if handle == placed { times.whole } else { 0 })
    + (if handle.is_shortened() and handle.node() == placed.node() { times.shortened } else { 0 })
}

pub proof fn total_rises(nodes: [Incoming], count: Int, rate: Rate) {
  require 0 <= count < nodes.size

  spec times = nodes[count].times
  claim total_of(nodes[..=count]) == total_of(nodes[..count]) + times.whole + times.shortened
  claim total_of(nodes[..=count]) <= total_of(nodes)
  claim rate.nearest(total_of(nodes[..=count])) <= rate.nearest(total_of(nodes))
}

pub proof fn node_is_converted(nodes: [Incoming], rate: Rate, node: Int) {
  require 0 <= node < nodes.size
  claim at_rate(nodes, rate)[node].times
    == rate.times_after(total_of(nodes[..node]), nodes[node].times)

  if node < nodes.size - 1 { node_is_converted(nodes[..nodes.size - 1], rate, node) }
}

pub proof fn total_is_rounded_once(nodes: [Incoming], rate: Rate) {
  require rate.nearest(total_of(nodes)) <= Int.max_value()
  claim total_of(at_rate(nodes, rate)) == rate.nearest(total_of(nodes))

  if nodes.last() is some(last) {
    earlier = nodes[..nodes.size - 1]
    rates.nearest_rises(rate, total_of(earlier), total_of(earlier) + last.times.whole)
    rates.nearest_rises(rate, total_of(earlier) + last.times.whole, total_of(nodes))
    total_is_rounded_once(earlier, rate)
  }
}

pub proof fn times_are_unchanged(nodes: [Incoming], rate: Rate) {
  claim if rate.ours == rate.theirs { at_rate(nodes, rate) == nodes }

  if nodes.size > 0 { times_are_unchanged(nodes[..nodes.size - 1], rate) }
}

pub proof fn rate_ignores_frames(
  nodes: [Incoming],
  originals: [Incoming],
  translate: fn(Frame) -> Frame,
  rate: Rate,
) {
  require are_translated(nodes, originals, translate)
  claim total_of(nodes) == total_of(originals)
  claim are_translated(at_rate(nodes, rate), at_rate(originals, rate), translate)

  if nodes.size > 0 {
    rate_ignores_frames(nodes[..nodes.size - 1], originals[..nodes.size - 1], translate, rate)
  }
}

proof fn later_nodes_are_ignored(
  handles: [Handle],
  added: [Incoming],
  later: Incoming,
  before: Ledger,
  table: FrameTable,
  ledger: Ledger,
) {
  require is_stored(handles, added, before, table, ledger)
  claim is_stored(handles, added + [later], before, table, ledger)
}

proof fn next_is_placed(
  handles: [Handle],
  added: [Incoming],
  earlier: FrameTable,
  table: FrameTable,
  handle: Handle,
) {
  require handles.size < added.size and added[handles.size].caller < handles.size
  require are_placed(handles, added, earlier) and table.extends(earlier)

  spec next = added[handles.size]
  spec caller = handles[next.caller]

  require if caller.is_shortened() {
    handle == caller
  } else {
    table.is_handle_of(handle, earlier.stacks[caller.node()] + [next.frame])
  }

  claim are_placed(handles + [handle], added, table)

  prove every node, placed in handles { table.is_handle_of(placed, stack_in(added, node)) }
}

proof fn next_is_stored(earlier: FrameTable, table: FrameTable, handle: Handle, stack: [Frame]) {
  require table.extends(earlier) and table.is_handle_of(handle, stack)
  require table.size == earlier.size
    or (table.size == earlier.size + 1 and handle == Handle.whole(table.size))
  claim table.stacks
    == if earlier.size == earlier.capacity() or earlier.stacks.has(stack) {
      earlier.stacks
    } else {
      earlier.stacks + [stack]
    }
}

pub proof fn same_stacks_are_stored(
  stacks: [List<Frame>],
  capacity: Int,
  first: [Incoming],
  second: [Incoming],
  count: Int,
) {
  require every node in 0..count { stack_in(first, node) == stack_in(second, node) }
  claim stacks_after(stacks, capacity, first, count)
    == stacks_after(stacks, capacity, second, count)

  if count > 1 {
    same_stacks_are_stored(stacks, capacity, first, second, count - 1)
  }
}

pub proof fn equal_rates_convert_alike(nodes: [Incoming], first: Rate, second: Rate) {
  require first.ours * second.theirs == second.ours * first.theirs
  claim at_rate(nodes, first) == at_rate(nodes, second)

  if nodes.last() is some(last) {
    earlier = nodes[..nodes.size - 1]
    equal_rates_convert_alike(earlier, first, second)
    rates.equal_rates_round_alike(first, second, total_of(earlier))
    rates.equal_rates_round_alike(first, second, total_of(earlier) + last.times.whole)
    rates.equal_rates_round_alike(first, second, total_of(nodes))
  }
}

proof fn next_is_charged(handles: [Handle], added: [Incoming], placed: Handle) {
  require handles.size < added.size
  claim every handle: Handle {
    time_given(handles + [placed], added, handle)
      == time_given(handles, added, handle) + share(placed, added[handles.size].times, handle)
  }
}
