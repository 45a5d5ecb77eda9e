// Why a merge gives each node its stack's handle, and loses no time.

part of merging

// What goes to a handle from a node that was placed here. Shortened time stays marked.
spec fn share(placed: Handle, times: NodeTimes, handle: Handle) -> Int {
  (if handle == placed { times.whole } else { 0 })
    + (if handle.is_shortened() and handle.node() == placed.node() { times.shortened } else { 0 })
}

pub spec fn fits_at(nodes: [Incoming], rate: Rate) -> Bool {
  max(total_of(nodes), rate.nearest(total_of(nodes))) <= Int.max_value()
}

proof fn rests_stay_near(nodes: [Incoming], rate: Rate, node: Int) {
  require 0 <= node <= nodes.size and fits_at(nodes, rate)

  spec rest = our_rest(nodes, rate, node)
  claim rate.is_near(total_of(nodes[node..]), rest)
  claim rest == rate.nearest(total_of(nodes)) - total_of(at_rate(nodes, rate)[..node])
}

pub proof fn times_are_near(nodes: [Incoming], rate: Rate, node: Int) {
  require 0 <= node < nodes.size and fits_at(nodes, rate)

  spec converted = at_rate(nodes, rate)[node].times
  claim rate.is_near(nodes[node].times.whole, converted.whole)
  claim rate.is_near(nodes[node].times.shortened, converted.shortened)
}

proof fn total_is_rounded_once(nodes: [Incoming], rate: Rate) {
  require fits_at(nodes, rate)
  claim total_of(at_rate(nodes, rate)) == rate.nearest(total_of(nodes))

  rests_stay_near(nodes, rate, nodes.size)
}

pub proof fn times_are_unchanged(nodes: [Incoming], rate: Rate) {
  claim if rate.ours == rate.theirs { at_rate(nodes, rate) == nodes }
}

proof fn next_is_stored(earlier: FrameTable, table: FrameTable, handle: Handle, stack: [Frame]) {
  require table.extends(earlier) and table.is_handle_of(handle, stack)
  require table.size == earlier.size
    or (table.size == earlier.size + 1 and handle == Handle.whole(table.size))
  claim table.stacks
    == if earlier.size == earlier.capacity() or earlier.stacks.has(stack) {
      earlier.stacks
    } else {
      earlier.stacks + [stack]
    }
}

pub proof fn same_stacks_are_stored(
  stacks: [List<Frame>],
  capacity: Int,
  first: [Incoming],
  second: [Incoming],
  order: [Int],
) {
  require every node in order { stack_in(first, node) == stack_in(second, node) }
  claim stacks_after(stacks, capacity, first, order)
    == stacks_after(stacks, capacity, second, order)

  if order.size > 0 {
    same_stacks_are_stored(stacks, capacity, first, second, order[..order.size - 1])
  }
}

pub proof fn equal_rates_convert_alike(nodes: [Incoming], first: Rate, second: Rate) {
  require first.ours * second.theirs == second.ours * first.theirs
  claim at_rate(nodes, first) == at_rate(nodes, second)
}
