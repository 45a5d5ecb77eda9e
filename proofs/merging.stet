// Why a merge gives each node its stack's handle, and loses no time.

part of merging

spec fn Merge.is_done(self, node: Int) -> Bool { node == root or @order.has(node) }

// Whether the nodes that are done are in the table, and their times are in the ledger.
spec fn Merge.follows_plan(self, table: FrameTable, ledger: Ledger) -> Bool {
  @are_placed(table)
    and @has_times_of(@plan.nodes)
    and table.stacks == stacks_after(@plan.stacks, table.capacity(), @stored, @order)
    and @plan.ledger.total + total_of(@plan.nodes) <= Int.max_value()
    and ledger.agrees_with(table.tallies())
    and ledger.total == @plan.ledger.total + total_of(@stored)
    and every handle: Handle {
      ledger.charged_to(handle)
        == @plan.ledger.charged_to(handle) + time_given(@handles, @stored, handle)
    }
}

// Whether the source and the converter will give the plan's nodes, from the one after the root.
spec fn Merge.reads_as_planned(self) -> Bool {
  @source.is_before(root + 1)
    and is_converted_before(@converter, @source.nodes(), root + 1)
    and @plan.nodes == at_rate(@source.nodes(), @converter.rate)
}

spec fn Merge.are_placed(self, table: FrameTable) -> Bool {
  @handles.size == @stored.size
    and 1 <= @stored.size <= max_capacity + 1
    and are_in_order(@stored)
    and (every node in 1..@stored.size {
      if @is_done(node) { @is_done(@stored[node].caller) }
    })
    and (every node in @order { 1 <= node < @stored.size })
    and every node, handle in @handles {
      if @is_done(node) { table.is_handle_of(handle, stack_in(@stored, node)) }
    }
}

// Until a node is done, the merge has it with no time.
spec fn Merge.has_times_of(self, nodes: [NodeData]) -> Bool {
  @stored.size == nodes.size and every at, node in @stored {
    node.caller == nodes[at].caller
      and node.times == if @is_done(at) { nodes[at].times } else { no_times }
  }
}

spec fn only_root_of(nodes: [NodeData]) -> [NodeData] {
  claim result.size == nodes.size
  claim every at, node in result {
    node == if at == root { nodes[at] } else { NodeData { ..nodes[at], times: no_times } }
  }

  range_list(0, nodes.size)
    .map(at => if at == root { nodes[at] } else { NodeData { ..nodes[at], times: no_times } })
}

// Whether a pass takes no node that's done, and none whose caller wouldn't be done first.
spec fn Merge.is_ready_for(self, pass: Pass) -> Bool {
  @handles.size == @stored.size and are_in_order(@stored) and every node in 1..@stored.size {
    caller = @stored[node].caller
    if pass.takes(@handles, node) {
      not @is_done(node) and (@is_done(caller) or pass.takes(@handles, caller))
    }
  }
}

spec fn Pass.taken(self, entries: [Handle], end: Int) -> [Int] {
  if not 1 < end <= entries.size { return [] }
  earlier = @taken(entries, end - 1)
  if self == :all or (entries[end - 1] == unplaced) == (self == :without_time) {
    earlier + [end - 1]
  } else {
    earlier
  }
}

// Whether a pass has done its nodes before this next one, and has changed no others.
spec fn Merge.has_taken(self, start: Merge<S>, pass: Pass, next: Int) -> Bool {
  1 <= next <= @handles.size
    and @handles.size == start.handles.size == @stored.size == start.stored.size
    and @order == start.order + pass.taken(start.handles, next)
    and every node in 0..@handles.size {
      if 1 <= node < next and pass.takes(start.handles, node) {
        @is_done(node)
      } else {
        @is_done(node) == start.is_done(node)
          and @handles[node] == start.handles[node]
          and @stored[node] == start.stored[node]
      }
    }
}

spec fn Merge.adds_to(self, earlier: Merge<S>, number: Int, node: NodeData) -> Bool {
  1 <= number < @handles.size
    and @handles.size == earlier.handles.size == earlier.stored.size
    and @handles == earlier.handles.with_item_at(number, @handles[number])
    and @stored == earlier.stored.with_item_at(number, node)
    and @order == earlier.order + [number]
}

// Whether each entry notes its node's caller, and whether the node has time from first on.
spec fn are_noted_from(entries: [Note], nodes: [NodeData], first: Int) -> Bool {
  entries.size <= nodes.size and every node in 1..entries.size {
    noted_caller(entries[node]) == nodes[node].caller
      and notes_time(entries[node]) == has_time_from(nodes, node, first)
  }
}

spec fn is_converted_before(converter: Converter, nodes: [NodeData], node: Int) -> Bool {
  0 <= node <= nodes.size
    and converter.their_rest == total_of(nodes[node..])
    and converter.our_rest == our_rest(nodes, converter.rate, node)
}

spec fn fits_at(nodes: [NodeData], rate: Rate) -> Bool {
  max(total_of(nodes), rate.nearest(total_of(nodes))) <= Int.max_value()
}

proof fn rest_falls(nodes: [NodeData], node: Int) {
  require 0 <= node < nodes.size

  spec times = nodes[node].times
  claim total_of(nodes[node..]) == times.whole + times.shortened + total_of(nodes[node + 1..])
  claim 0 <= total_of(nodes[node + 1..]) and total_of(nodes[node..]) <= total_of(nodes)
}

proof fn rests_stay_near(nodes: [NodeData], rate: Rate, node: Int) {
  require 0 <= node <= nodes.size and fits_at(nodes, rate)

  spec rest = our_rest(nodes, rate, node)
  claim rate.is_near(total_of(nodes[node..]), rest)
  claim rest == rate.nearest(total_of(nodes)) - total_of(at_rate(nodes, rate)[..node])

  decreases node

  if node > 0 {
    rests_stay_near(nodes, rate, node - 1)
    rates.times_are_near(
      rate,
      total_of(nodes[node - 1..]),
      our_rest(nodes, rate, node - 1),
      nodes[node - 1].times,
    )
  }
}

pub proof fn times_are_near(nodes: [NodeData], rate: Rate, node: Int) {
  require 0 <= node < nodes.size and fits_at(nodes, rate)

  spec converted = at_rate(nodes, rate)[node].times
  claim rate.is_near(nodes[node].times.whole, converted.whole)
  claim rate.is_near(nodes[node].times.shortened, converted.shortened)

  rests_stay_near(nodes, rate, node)
  rates.times_are_near(
    rate,
    total_of(nodes[node..]),
    our_rest(nodes, rate, node),
    nodes[node].times,
  )
}

proof fn total_is_rounded_once(nodes: [NodeData], rate: Rate) {
  require fits_at(nodes, rate)
  claim total_of(at_rate(nodes, rate)) == rate.nearest(total_of(nodes))

  rests_stay_near(nodes, rate, nodes.size)
}

pub proof fn times_are_unchanged(nodes: [NodeData], rate: Rate) {
  claim if rate.ours == rate.theirs { at_rate(nodes, rate) == nodes }

  prove every node in 0..nodes.size {
    if rate.ours == rate.theirs { at_rate(nodes, rate)[node] == nodes[node] }
  } by {
    rates.times_are_kept(
      rate,
      total_of(nodes[node..]),
      our_rest(nodes, rate, node),
      nodes[node].times,
    )
  }
}

proof fn total_is_at_most(nodes: [NodeData], others: [NodeData]) {
  require nodes.size == others.size
  require every at, node in nodes { node.times == others[at].times or node.times == no_times }
  claim total_of(nodes) <= total_of(others)

  if nodes.size > 0 {
    total_is_at_most(nodes[..nodes.size - 1], others[..nodes.size - 1])
  }
}

proof fn root_is_charged(handles: [Handle], nodes: [NodeData]) {
  require handles.size == nodes.size >= 1

  spec stored = only_root_of(nodes)
  spec times = nodes[root].times
  claim total_of(stored) == times.whole + times.shortened <= total_of(nodes)
  claim every handle: Handle {
    time_given(handles, stored, handle) == share(handles[root], times, handle)
  } by {
    sum_differs_at(
      range_list(0, nodes.size),
      root,
      node => time_given_by(handles, stored, node, handle),
      _ => 0,
    )
  }
}

proof fn notes_are_ignored<S: Source>(
  earlier: Merge<S>,
  later: Merge<S>,
  table: FrameTable,
  ledger: Ledger,
) {
  require earlier.follows_plan(table, ledger) and earlier.order.is_empty()
  require later.order == earlier.order
    and later.stored == earlier.stored
    and identical(later.plan, earlier.plan)
  require later.handles.size == earlier.handles.size
    and later.handles[root] == earlier.handles[root]
  claim later.follows_plan(table, ledger)

  prove every handle: Handle {
    time_given(later.handles, later.stored, handle)
      == time_given(earlier.handles, earlier.stored, handle)
  } by {
    sum_same(
      range_list(0, earlier.handles.size),
      node => time_given_by(later.handles, later.stored, node, handle),
      node => time_given_by(earlier.handles, earlier.stored, node, handle),
    )
  }
}

proof fn pass_takes_all(entries: [Handle], end: Int) {
  require 1 <= end <= entries.size
  claim Pass.all.taken(entries, end) == range_list(1, end)

  if end > 1 { pass_takes_all(entries, end - 1) }
}

proof fn pass_takes_group(pass: Pass, entries: [Handle], nodes: [NodeData], end: Int) {
  require pass != :all and 1 <= end <= entries.size
  require every node in 1..end { (entries[node] != unplaced) == has_time(nodes, node) }
  claim pass.taken(entries, end) == group_of(nodes, pass == :with_time, end)

  if end > 1 { pass_takes_group(pass, entries, nodes, end - 1) }
}

proof fn done_nodes_are_placed<S: Source>(merging: Merge<S>, table: FrameTable) {
  require merging.are_placed(table)
  claim every node in 1..merging.handles.size {
    if merging.is_done(node) { merging.handles[node] != unplaced }
  }
}

// Once every node is done, each has its handle, and the ledger has all of the planned time.
proof fn plan_is_carried_out<S: Source>(merging: Merge<S>, table: FrameTable, ledger: Ledger) {
  require merging.follows_plan(table, ledger)
  require every node in 1..merging.stored.size { merging.is_done(node) }
  claim ledger.total == merging.plan.ledger.total + total_of(merging.plan.nodes)
  claim every node, handle in merging.handles {
    table.is_handle_of(handle, stack_in(merging.stored, node))
  }

  claim every at, node in merging.stored {
    node.caller == merging.plan.nodes[at].caller and node.times == merging.plan.nodes[at].times
  }

  // Each list has all of the other's times, so their totals are equal.
  total_is_at_most(merging.stored, merging.plan.nodes)
  total_is_at_most(merging.plan.nodes, merging.stored)
}

// A done node's stack has only done nodes' frames.
proof fn stack_is_kept<S: Source>(
  earlier: Merge<S>,
  table: FrameTable,
  number: Int,
  next: NodeData,
  node: Int,
) {
  require earlier.are_placed(table)
    and 0 <= number < earlier.stored.size
    and not earlier.is_done(number)
  require 0 <= node < earlier.stored.size and earlier.is_done(node)
  claim stack_in(earlier.stored.with_item_at(number, next), node) == stack_in(earlier.stored, node)
  decreases node

  if node != root {
    stack_is_kept(earlier, table, number, next, earlier.stored[node].caller)
  }
}

proof fn next_is_placed<S: Source>(
  earlier: Merge<S>,
  later: Merge<S>,
  number: Int,
  next: NodeData,
  table_before: FrameTable,
  table: FrameTable,
) {
  require earlier.are_placed(table_before) and table.extends(table_before)
  require later.adds_to(earlier, number, next) and next.caller == earlier.stored[number].caller
  require not earlier.is_done(number) and earlier.is_done(next.caller)

  spec caller = earlier.handles[next.caller]

  require if caller.is_shortened() {
    later.handles[number] == caller
  } else {
    table.is_handle_of(later.handles[number], table_before.stacks[caller.node()] + [next.frame])
  }

  claim later.are_placed(table)
  claim every node in earlier.order {
    stack_in(earlier.stored, node) == stack_in(later.stored, node)
  }

  prove every node in 0..later.stored.size {
    if earlier.is_done(node) {
      stack_in(earlier.stored, node) == stack_in(later.stored, node)
    }
  } by {
    stack_is_kept(earlier, table_before, number, next, node)
  }

  prove table.is_handle_of(later.handles[number], stack_in(later.stored, number))
}

proof fn next_is_charged<S: Source>(
  earlier: Merge<S>,
  later: Merge<S>,
  number: Int,
  next: NodeData,
) {
  require later.adds_to(earlier, number, next) and earlier.stored[number].times == no_times
  claim total_of(later.stored) == total_of(earlier.stored) + next.times.whole + next.times.shortened
  claim every handle: Handle {
    time_given(later.handles, later.stored, handle)
      == time_given(earlier.handles, earlier.stored, handle)
        + share(later.handles[number], next.times, handle)
  } by {
    sum_differs_at(
      range_list(0, later.handles.size),
      number,
      node => time_given_by(later.handles, later.stored, node, handle),
      node => time_given_by(earlier.handles, earlier.stored, node, handle),
    )
  }
}

proof fn next_is_stored(earlier: FrameTable, table: FrameTable, handle: Handle, stack: [Frame]) {
  require table.extends(earlier) and table.is_handle_of(handle, stack)
  require table.size == earlier.size
    or (table.size == earlier.size + 1 and handle == Handle.whole(table.size))
  claim table.stacks
    == if earlier.size == earlier.capacity() or earlier.stacks.has(stack) {
      earlier.stacks
    } else {
      earlier.stacks + [stack]
    }
}

pub proof fn same_stacks_are_stored(
  stacks: [List<Frame>],
  capacity: Int,
  first: [NodeData],
  second: [NodeData],
  order: [Int],
) {
  require every node in order { stack_in(first, node) == stack_in(second, node) }
  claim stacks_after(stacks, capacity, first, order)
    == stacks_after(stacks, capacity, second, order)

  if order.size > 0 {
    same_stacks_are_stored(stacks, capacity, first, second, order[..order.size - 1])
  }
}

// A stack is only left out if the table filled up first, and nothing else is stored.
proof fn offered_stacks_are_stored(
  stacks: [List<Frame>],
  capacity: Int,
  nodes: [NodeData],
  order: [Int],
) {
  spec after = stacks_after(stacks, capacity, nodes, order)
  claim stacks.is_prefix_of(after) and after.size <= stacks.size + order.size
  claim stacks.size <= capacity or after == stacks
  claim every node in order {
    after.has(stack_in(nodes, node)) or capacity < after.size < stacks.size + order.size
  }

  claim every at in stacks.size..after.size {
    any node in order { after[at] == stack_in(nodes, node) }
  }

  if order.size > 0 {
    offered_stacks_are_stored(stacks, capacity, nodes, order[..order.size - 1])
  }
}

proof fn passes_follow(
  stacks: [List<Frame>],
  capacity: Int,
  nodes: [NodeData],
  first: [Int],
  rest: [Int],
) {
  claim stacks_after(stacks, capacity, nodes, first + rest)
    == stacks_after(stacks_after(stacks, capacity, nodes, first), capacity, nodes, rest)

  if rest.size > 0 {
    passes_follow(stacks, capacity, nodes, first, rest[..rest.size - 1])
  }
}

pub proof fn room_goes_to_time(
  stacks: [List<Frame>],
  capacity: Int,
  nodes: [NodeData],
  merged: [NodeData],
  timed: Int,
) {
  spec room = capacity + 1 - stacks.size
  spec after = stacks_after(stacks, capacity, merged, storing_order(nodes, room))
  spec is_left_out =
    1 <= timed < nodes.size and has_time(nodes, timed) and not after.has(stack_in(merged, timed))
  claim not is_left_out or every at in stacks.size..after.size {
    any node in 1..nodes.size {
      has_time(nodes, node) and after[at] == stack_in(merged, node)
    }
  }

  if not is_left_out { return }
  all = range_list(1, nodes.size)
  prove all[timed - 1] == timed
  if 0 < room < all.size {
    first = group_of(nodes, true, nodes.size)
    rest = group_of(nodes, false, nodes.size)
    halfway = stacks_after(stacks, capacity, merged, first)
    passes_follow(stacks, capacity, merged, first, rest)
    offered_stacks_are_stored(stacks, capacity, merged, first)
    offered_stacks_are_stored(halfway, capacity, merged, rest)
  } else {
    offered_stacks_are_stored(stacks, capacity, merged, all)
  }
}

pub proof fn equal_rates_convert_alike(nodes: [NodeData], first: Rate, second: Rate) {
  require first.ours * second.theirs == second.ours * first.theirs
  claim at_rate(nodes, first) == at_rate(nodes, second)

  prove every node in 0..nodes.size {
    at_rate(nodes, first)[node] == at_rate(nodes, second)[node]
  } by {
    equal_rates_leave_alike(nodes, first, second, node)
    rates.equal_rates_draw_alike(
      first,
      second,
      total_of(nodes[node..]),
      our_rest(nodes, first, node),
      nodes[node].times,
    )
  }
}

proof fn equal_rates_leave_alike(nodes: [NodeData], first: Rate, second: Rate, node: Int) {
  require first.ours * second.theirs == second.ours * first.theirs and 0 <= node <= nodes.size
  claim our_rest(nodes, first, node) == our_rest(nodes, second, node)
  decreases node

  if node == 0 {
    rates.equal_rates_round_alike(first, second, total_of(nodes))
  } else {
    equal_rates_leave_alike(nodes, first, second, node - 1)
    rates.equal_rates_draw_alike(
      first,
      second,
      total_of(nodes[node - 1..]),
      our_rest(nodes, first, node - 1),
      nodes[node - 1].times,
    )
  }
}
