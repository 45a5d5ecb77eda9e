// Adds another depot's stacks and times to a table and a ledger, a batch of nodes at a time.

part proofs/merging

import ./frame_table { FrameTable }
import ./handle { Frame, Handle, Node, max_capacity, root }
import ./ledger { Ledger, NodeTimes, TimeOverflow, no_times, share }
import ./node_list { NodeData, are_in_order, has_time, has_time_from, stack_in, total_of }
import ./node_source { Outline, Source }
import ./rate as rates { Converter, Rate }

// Says which handle of a merged depot stands for each handle of the depot that was added to it. For
// a trim, that's the same depot as it was before.
pub type HandleMap {
  // Indexed by the added depot's nodes.
  internal readonly handles: List<Handle>,
  // Those nodes, once they were translated and converted.
  internal readonly merged: ProofOnly<List<NodeData>>,
  // The order in which a merge stored them.
  internal readonly order: ProofOnly<List<Int>> = proof_only([]),
}

internal fn HandleMap.new(
  take handles: List<Handle>,
  merged: ProofOnly<List<NodeData>>,
) -> HandleMap {
  HandleMap { handles, merged }
}

// Returns the new handle. It's shortened if the old one was, if a merge ran out of space, or if a
// trim dropped its stack.
pub fn HandleMap.get(self, old_handle: Handle) -> Handle? { @get_by_number(old_handle.number) }

// The same, for a handle that was kept as its number.
pub fn HandleMap.get_by_number(self, number: u32) -> Handle? {
  handle = try @handles.get(number / 2)
  if number % 2 == 0 { handle } else { Handle.shortened(handle.node()) }
}

// Whether each merged node has the handle that recording its stack would give.
internal spec fn HandleMap.agrees_with(self, table: FrameTable) -> Bool {
  @handles.size == @merged.size
    and every node, handle in @handles { table.is_handle_of(handle, stack_in(@merged, node)) }
}

// The merged time of all the handles that became this one.
internal spec fn HandleMap.time_given_to(self, handle: Handle) -> Int {
  range_list(0, min(@handles.size, @merged.size)).sum(node => @time_given_by(node, handle))
}

internal spec fn HandleMap.time_given_by(self, node: Int, handle: Handle) -> Int {
  if not 0 <= node < min(@handles.size, @merged.size) { return 0 }
  share(@handles[node], @merged[node].times, handle)
}

pub spec fn are_translated(
  nodes: [NodeData],
  originals: [NodeData],
  translate: fn(Frame) -> Frame,
) -> Bool {
  nodes.size == originals.size and every at, node in nodes {
    node.caller == originals[at].caller
      and node.times == originals[at].times
      and (at == root or node.frame == translate(originals[at].frame))
  }
}

// The same nodes, with the times that a merge at this rate gives them.
pub spec fn at_rate(nodes: [NodeData], rate: Rate) -> [NodeData] {
  claim result.size == nodes.size
  claim every at, node in result {
    node.caller == nodes[at].caller and node.frame == nodes[at].frame
  }

  range_list(0, nodes.size).map(node => NodeData {
    ..nodes[node],
    times: rate.times_from(total_of(nodes[node..]), our_rest(nodes, rate, node), nodes[node].times),
  })
}

// What's left of the converted total, once the nodes before this one have had theirs.
pub spec fn our_rest(nodes: [NodeData], rate: Rate, node: Int) -> Int {
  if not 0 < node <= nodes.size { return rate.nearest(total_of(nodes)) }
  before = our_rest(nodes, rate, node - 1)
  times = rate.times_from(total_of(nodes[node - 1..]), before, nodes[node - 1].times)
  before - times.whole - times.shortened
}

// The order in which the nodes get a table's room. If they might compete for it, those that have
// time go first.
pub spec fn storing_order(nodes: [NodeData], room: Int) -> [Int] {
  if not 0 < room < nodes.size - 1 { return range_list(1, nodes.size) }
  group_of(nodes, true, nodes.size) + group_of(nodes, false, nodes.size)
}

// The frames before end that have time, or those that have none, in their order.
pub spec fn group_of(nodes: [NodeData], with_time: Bool, end: Int) -> [Int] {
  claim every node in result { 1 <= node < end and has_time(nodes, node) == with_time }
  claim every node in 1..end { has_time(nodes, node) != with_time or result.has(node) }

  if end <= 1 { return [] }
  earlier = group_of(nodes, with_time, end - 1)
  if has_time(nodes, end - 1) == with_time { earlier + [end - 1] } else { earlier }
}

// A table's stacks, once it has had these nodes in turn. Each new one is stored if there's room.
pub spec fn stacks_after(
  stacks: [List<Frame>],
  capacity: Int,
  nodes: [NodeData],
  order: [Int],
) -> [List<Frame>] {
  last = order.last() else return stacks
  earlier = stacks_after(stacks, capacity, nodes, order[..order.size - 1])
  stack = stack_in(nodes, last)
  if earlier.size > capacity or earlier.has(stack) { earlier } else { earlier + [stack] }
}

// No frame's handle is the empty stack's whole one, so in a map it means that there's none yet.
const unplaced = Handle.whole(root)

const batch_size = 64

// Which of the other's nodes a pass stores: all, those that are marked in the map, or the rest.
type Turn = all | marked | rest

inline fn Turn.takes(self, entries: [Handle], node: Int) -> Bool {
  self == :all or (entries[node] == unplaced) == (self == :rest)
}

// The ledger and the stacks before a merge, and the nodes that it's to add, with converted times.
type Plan {
  ledger: ProofOnly<Ledger>,
  stacks: ProofOnly<List<List<Frame>>>,
  nodes: ProofOnly<List<NodeData>>,
}

// Adds all of a source's nodes, or else fails and changes nothing.
pub fn merge<S: Source>(
  edit table: FrameTable,
  edit ledger: Ledger,
  outline: Outline,
  source: S,
  translate: fn(Frame) -> Frame,
  rate: Rate,
) -> HandleMap fails TimeOverflow {
  spec nodes = source.nodes()
  spec total = old ledger.total + rate.nearest(outline.total_time)
  proved require ledger.agrees_with(table.tallies())
  proved require outline.describes(nodes) and source.is_before(root + 1)
  claim fails == (total > Int.max_value())
  claim if fails {
    identical(table, old table) and identical(ledger, old ledger)
  }

  claim table.extends(old table) and ledger.agrees_with(table.tallies())
  claim if succeeds { ledger.total == total and result.agrees_with(table) }
  claim if succeeds {
    table.stacks == stacks_after(old table.stacks, table.capacity(), result.merged, result.order)
      and result.order == storing_order(nodes, table.capacity() - old table.size)
  }

  claim if succeeds {
    every handle: Handle {
      ledger.charged_to(handle) == (old ledger).charged_to(handle) + result.time_given_to(handle)
    }
  }

  claim if succeeds {
    are_translated(result.merged, at_rate(nodes, rate), translate)
  }

  var converter = Converter(rate, outline.total_time)
  ledger.check_room(converter.our_rest)

  plan = Plan {
    ledger: proof_only(ledger),
    stacks: table.stacks,
    nodes: proof_only(at_rate(nodes, rate)),
  }

  proof total_is_rounded_once(nodes, rate)
  proof rest_falls(nodes, root)
  root_times = converter.convert(outline.root_times)
  var map = begin(edit table, edit ledger, outline.frame_count, root_times, plan)

  // With room for all or for none, the order doesn't matter.
  if 0 < table.capacity() - table.size < outline.frame_count {
    map.take_time_first(edit table, edit ledger, source, translate, converter, plan)
  } else {
    proof turn_takes_all(map.handles, nodes.size)
    map.take_turn(:all, edit table, edit ledger, source, translate, converter, plan)
  }

  // Every node is done, so the map has all of the planned time.
  prove every node in 0..nodes.size { map.is_done(node) }
  proof total_is_at_most(map.merged, plan.nodes)
  proof total_is_at_most(plan.nodes, map.merged)
  map
}

// Charges the time of the other's empty stack, and returns a map that has only its handle so far.
fn begin(
  edit table: FrameTable,
  edit ledger: Ledger,
  frame_count: Node,
  root_times: NodeTimes,
  plan: Plan,
) -> HandleMap {
  proved require ledger.agrees_with(table.tallies()) and identical(plan.ledger, proof_only(ledger))
  proved require plan.stacks == table.stacks
    and ledger.total + total_of(plan.nodes) <= Int.max_value()
  proved require plan.nodes.size == frame_count + 1 and plan.nodes[root].times == root_times
  proved require are_in_order(plan.nodes)
  claim result.follows(plan, table, ledger) and result.order.is_empty()
  claim table.has_same_stacks(old table)

  map = HandleMap {
    handles: List.filled(Int(frame_count) + 1, unplaced),
    merged: proof_only(only_root_of(plan.nodes)),
  }

  proof root_is_charged(map, plan.nodes)
  ledger.charge_times(edit table, Handle.whole(root), root_times)
  map
}

fn HandleMap.take_time_first<S: Source>(
  edit self,
  edit table: FrameTable,
  edit ledger: Ledger,
  source: S,
  translate: fn(Frame) -> Frame,
  converter: Converter,
  plan: Plan,
) {
  spec nodes = source.nodes()
  proved require @follows(plan, table, ledger) and @order.is_empty()
  proved require source.is_before(root + 1) and plan.nodes == at_rate(nodes, converter.rate)
  proved require is_converted_before(converter, nodes, root + 1)
  claim @follows(plan, table, ledger) and table.extends(old table)
  claim @order == group_of(nodes, true, nodes.size) + group_of(nodes, false, nodes.size)
  claim every node in 1..nodes.size { @is_done(node) }
  claim every node in 1..nodes.size { @merged[node].frame == translate(nodes[node].frame) }

  mark_frames_with_time(edit @handles, source)
  proof marks_are_ignored(old self, self, plan, table, ledger)
  proof node_list.callers_have_time(nodes)
  proof turn_takes_group(:marked, @handles, nodes, nodes.size)
  @take_turn(:marked, edit table, edit ledger, source, translate, converter, plan)

  proof done_nodes_are_placed(self, table)
  prove every node in 1..nodes.size {
    @is_done(node) == has_time(nodes, node)
      and (@handles[node] != unplaced) == has_time(nodes, node)
  }

  proof turn_takes_group(:rest, @handles, nodes, nodes.size)
  @take_turn(:rest, edit table, edit ledger, source, translate, converter, plan)
}

// Leaves something other than unplaced in the entries of just the nodes that have time. A merge
// has no other space, so meanwhile each entry has its node's caller, and is marked if it has time.
fn mark_frames_with_time<S: Source>(edit entries: [Handle], source: S) {
  spec nodes = source.nodes()
  proved require source.is_before(root + 1) and are_in_order(nodes)
  proved require entries.size == nodes.size and 1 <= nodes.size <= max_capacity + 1
  claim entries[root] == (old entries)[root]
  claim every node in 1..entries.size { (entries[node] != unplaced) == has_time(nodes, node) }

  var reader = copy source
  for node in root + 1..u32(entries.size) {
    invariant are_marked_from(entries[..node], nodes, nodes.size)

    NodeData { caller, times, .. } = reader.read_node(node)
    entries[node] = if times == no_times { Handle.whole(caller) } else { Handle.shortened(caller) }
  }

  // Callees come after their callers, so a node's mark is settled before it's passed on.
  for node in reverse 1..entries.size {
    invariant are_marked_from(entries[..node], nodes, node)
    invariant every done in node..entries.size {
      (entries[done] != unplaced) == has_time(nodes, done)
    }

    caller = entries[node].node()
    if not entries[node].is_shortened() {
      entries[node] = unplaced
    } else if caller != root {
      entries[caller] = Handle.shortened(entries[caller].node())
    }
  }
}

// Only one turn takes each node, so each frame is translated once. Every turn converts all of the
// times, since each one's rounding depends on those before it.
simd fn HandleMap.take_turn<S: Source>(
  edit self,
  turn: Turn,
  edit table: FrameTable,
  edit ledger: Ledger,
  source: S,
  translate: fn(Frame) -> Frame,
  start: Converter,
  plan: Plan,
) {
  spec nodes = source.nodes()
  proved require @follows(plan, table, ledger) and @is_ready_for(turn)
  proved require source.is_before(root + 1) and plan.nodes == at_rate(nodes, start.rate)
  proved require is_converted_before(start, nodes, root + 1)
  claim @follows(plan, table, ledger) and table.extends(old table)
  claim @has_taken(old self, turn, @handles.size)
  claim every node in 1..nodes.size {
    if turn.takes((old self).handles, node) { @merged[node].frame == translate(nodes[node].frame) }
  }

  var reader = copy source, converter = start, first = 1
  var buffer = [NodeData { caller: root, frame: 0, times: no_times }; batch_size]
  while first < @handles.size {
    // The reader and the converter are at first, and the turn has stored its nodes before that.
    invariant 1 <= first <= nodes.size and reader.nodes() == nodes and reader.is_before(first)
    invariant converter.rate == start.rate
    invariant not converter.changes_times() or is_converted_before(converter, nodes, first)
    invariant @follows(plan, table, ledger) and table.extends(old table)
    invariant @has_taken(old self, turn, first)
    invariant every node in 1..first {
      if turn.takes((old self).handles, node) {
        @merged[node].frame == translate(nodes[node].frame)
      }
    }

    edit batch = buffer[..min(batch_size, @handles.size - first)]
    @read_batch(turn, table, edit reader, translate, first, edit batch)
    proof times_are_unchanged(nodes, start.rate)
    if converter.changes_times() {
      convert_batch(edit converter, edit batch, proof_only(nodes), proof_only(first))
    }

    @store_batch(turn, edit table, edit ledger, first, batch, plan, proof_only(old self))
    first += batch.size
  }
}

inline fn HandleMap.read_batch<S: Source>(
  self,
  turn: Turn,
  table: FrameTable,
  edit reader: S,
  translate: fn(Frame) -> Frame,
  first: Int,
  edit batch: [NodeData],
) {
  spec nodes = (old reader).nodes()
  proved require reader.is_before(first) and @handles.size == nodes.size <= max_capacity + 1
  proved require 1 <= first <= nodes.size - batch.size
  claim reader.nodes() == nodes and reader.is_before(first + batch.size)
  claim every at, node in batch {
    node.caller == nodes[first + at].caller and node.times == nodes[first + at].times
  }

  claim every at, node in batch {
    if turn.takes(@handles, first + at) { node.frame == translate(nodes[first + at].frame) }
  }

  for at in 0..batch.size {
    edit node = batch[at]
    node = reader.read_node(u32(first + at))
    if not turn.takes(@handles, first + at) { continue }
    node.frame = translate(node.frame)

    // The searches whose callers are known start now, so that their cache misses overlap.
    if node.caller < first { table.prefetch(@handles[node.caller].node(), node.frame) }
  }
}

fn convert_batch(
  edit converter: Converter,
  edit batch: [NodeData],
  nodes: ProofOnly<List<NodeData>>,
  first: ProofOnly<Int>,
) {
  spec converted = at_rate(nodes, (old converter).rate)
  proved require 0 <= first <= nodes.size - batch.size
    and is_converted_before(converter, nodes, first)
  proved require every at, node in batch { node.times == nodes[first + at].times }
  claim converter.rate == old converter.rate
    and is_converted_before(converter, nodes, first + batch.size)
  claim every at, node in batch {
    node == NodeData { ..(old batch)[at], times: converted[first + at].times }
  }

  for at in 0..batch.size {
    invariant converter.rate == old converter.rate
      and is_converted_before(converter, nodes, first + at)
    invariant every place, node in batch {
      was = (old batch)[place]
      node
        == if place < at { NodeData { ..was, times: converted[first + place].times } } else { was }
    }

    batch[at].times = converter.convert(batch[at].times)
  }
}

inline fn HandleMap.store_batch(
  edit self,
  turn: Turn,
  edit table: FrameTable,
  edit ledger: Ledger,
  first: Int,
  batch: [NodeData],
  plan: Plan,
  start: ProofOnly<HandleMap>,
) {
  proved require @follows(plan, table, ledger) and 1 <= first <= @handles.size - batch.size
  proved require start.is_ready_for(turn) and @has_taken(start, turn, first)
  proved require every at, node in batch {
    node.caller == plan.nodes[first + at].caller and node.times == plan.nodes[first + at].times
  }

  claim @follows(plan, table, ledger) and table.extends(old table)
  claim @has_taken(start, turn, first + batch.size)
  claim every node in 0..first { @merged[node] == (old @merged)[node] }
  claim every node in first..first + batch.size {
    if turn.takes(start.handles, node) { @merged[node] == batch[node - first] }
  }

  for at, node in batch {
    invariant @has_taken(start, turn, first + at)

    if turn.takes(@handles, first + at) { @store(edit table, edit ledger, first + at, node, plan) }
  }
}

inline fn HandleMap.store(
  edit self,
  edit table: FrameTable,
  edit ledger: Ledger,
  number: Int,
  node: NodeData,
  plan: Plan,
) {
  proved require @follows(plan, table, ledger) and 1 <= number < @handles.size
  proved require node.caller == plan.nodes[number].caller and node.times == plan.nodes[number].times
  proved require not @is_done(number) and @is_done(node.caller)
  claim @follows(plan, table, ledger) and table.extends(old table)
  claim @adds_to(old self, number, node)

  // If the caller was cut off, a lookup might find this frame under a different stack.
  var handle = @handles[node.caller]
  if not handle.is_shortened() {
    handle = table.intern(handle.node(), [node.frame], (_, _) => {})
  }

  @handles[number] = handle
  @merged = proof_only(@merged.with_item_at(number, node))
  @order = proof_only(@order + [number])
  proof next_is_placed(old self, self, number, node, old table, table)
  proof next_is_stored(old table, table, handle, stack_in(@merged, number))
  proof same_stacks_are_stored(plan.stacks, table.capacity(), old @merged, @merged, old @order)
  proof next_is_charged(old self, self, number, node)
  proof total_is_at_most(@merged, plan.nodes)
  ledger.charge_times(edit table, handle, node.times)
}
