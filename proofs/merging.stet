// Why a merge gives each node its stack's handle, and loses no time.

part of merging

// What goes to a handle from a node that was placed here. Shortened time stays marked.
spec fn share(placed: Handle, times: NodeTimes, handle: Handle) -> Int {
  (if handle == placed { times.whole } else { 0 })
    + (if handle.is_shortened() and handle.node() == placed.node() { times.shortened } else { 0 })
}

pub proof fn total_rises(nodes: [Incoming], count: Int, rate: Rate) {
  require 0 <= count < nodes.size

  spec times = nodes[count].times
  claim total_of(nodes[..=count]) == total_of(nodes[..count]) + times.whole + times.shortened
  claim total_of(nodes[..=count]) <= total_of(nodes)
  claim rate.nearest(total_of(nodes[..=count])) <= rate.nearest(total_of(nodes))
}

pub proof fn node_is_converted(nodes: [Incoming], rate: Rate, node: Int) {
  require 0 <= node < nodes.size
  claim at_rate(nodes, rate)[node].times
    == rate.times_after(total_of(nodes[..node]), nodes[node].times)

  if node < nodes.size - 1 { node_is_converted(nodes[..nodes.size - 1], rate, node) }
}

pub proof fn total_is_rounded_once(nodes: [Incoming], rate: Rate) {
  require rate.nearest(total_of(nodes)) <= Int.max_value()
  claim total_of(at_rate(nodes, rate)) == rate.nearest(total_of(nodes))

  if nodes.last() is some(last) {
    earlier = nodes[..nodes.size - 1]
    rates.nearest_rises(rate, total_of(earlier), total_of(earlier) + last.times.whole)
    rates.nearest_rises(rate, total_of(earlier) + last.times.whole, total_of(nodes))
    total_is_rounded_once(earlier, rate)
  }
}

pub proof fn times_are_unchanged(nodes: [Incoming], rate: Rate) {
  claim if rate.ours == rate.theirs { at_rate(nodes, rate) == nodes }

  if nodes.size > 0 { times_are_unchanged(nodes[..nodes.size - 1], rate) }
}

proof fn next_is_stored(earlier: FrameTable, table: FrameTable, handle: Handle, stack: [Frame]) {
  require table.extends(earlier) and table.is_handle_of(handle, stack)
  require table.size == earlier.size
    or (table.size == earlier.size + 1 and handle == Handle.whole(table.size))
  claim table.stacks
    == if earlier.size == earlier.capacity() or earlier.stacks.has(stack) {
      earlier.stacks
    } else {
      earlier.stacks + [stack]
    }
}

pub proof fn same_stacks_are_stored(
  stacks: [List<Frame>],
  capacity: Int,
  first: [Incoming],
  second: [Incoming],
  order: [Int],
) {
  require every node in order { stack_in(first, node) == stack_in(second, node) }
  claim stacks_after(stacks, capacity, first, order)
    == stacks_after(stacks, capacity, second, order)

  if order.size > 0 {
    same_stacks_are_stored(stacks, capacity, first, second, order[..order.size - 1])
  }
}

pub proof fn equal_rates_convert_alike(nodes: [Incoming], first: Rate, second: Rate) {
  require first.ours * second.theirs == second.ours * first.theirs
  claim at_rate(nodes, first) == at_rate(nodes, second)

  if nodes.last() is some(last) {
    earlier = nodes[..nodes.size - 1]
    equal_rates_convert_alike(earlier, first, second)
    rates.equal_rates_round_alike(first, second, total_of(earlier))
    rates.equal_rates_round_alike(first, second, total_of(earlier) + last.times.whole)
    rates.equal_rates_round_alike(first, second, total_of(nodes))
  }
}
