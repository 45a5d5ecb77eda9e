// Adds another depot's stacks and times to a table and a ledger, a batch of nodes at a time.

part proofs/merging

import ./frame_table { FrameTable }
import ./handle { Frame, Handle, Node, max_capacity, root }
import ./handle_map { HandleMap, time_given, time_given_by }
import ./ledger { Ledger, NodeTimes, TimeOverflow, no_times, share }
import ./node_list { NodeData, are_in_order, has_time, has_time_from, stack_in, total_of }
import ./node_source { Outline, Source }
import ./rate as rates { Converter, Rate }

pub spec fn are_translated(
  nodes: [NodeData],
  originals: [NodeData],
  translate: fn(Frame) -> Frame,
) -> Bool {
  nodes.size == originals.size and every at, node in nodes {
    node.caller == originals[at].caller
      and node.times == originals[at].times
      and (at == root or node.frame == translate(originals[at].frame))
  }
}

// The same nodes, with the times that a merge at this rate gives them.
pub spec fn at_rate(nodes: [NodeData], rate: Rate) -> [NodeData] {
  claim result.size == nodes.size
  claim every at, node in result {
    node.caller == nodes[at].caller and node.frame == nodes[at].frame
  }

  range_list(0, nodes.size).map(node => NodeData {
    ..nodes[node],
    times: rate.drawn_times(
      total_of(nodes[node..]),
      our_rest(nodes, rate, node),
      nodes[node].times,
    ),
  })
}

// What's left of the converted total, once the nodes before this one have had theirs.
pub spec fn our_rest(nodes: [NodeData], rate: Rate, node: Int) -> Int {
  if not 0 < node <= nodes.size { return rate.nearest(total_of(nodes)) }
  before = our_rest(nodes, rate, node - 1)
  times = rate.drawn_times(total_of(nodes[node - 1..]), before, nodes[node - 1].times)
  before - times.whole - times.shortened
}

// The order in which the nodes get a table's room. If they might compete for it, those that have
// time go first.
pub spec fn storing_order(nodes: [NodeData], room: Int) -> [Int] {
  if not 0 < room < nodes.size - 1 { return range_list(1, nodes.size) }
  group_of(nodes, true, nodes.size) + group_of(nodes, false, nodes.size)
}

// The frames before end that have time, or those that have none, in their order.
pub spec fn group_of(nodes: [NodeData], with_time: Bool, end: Int) -> [Int] {
  claim every node in result { 1 <= node < end and has_time(nodes, node) == with_time }
  claim every node in 1..end { has_time(nodes, node) != with_time or result.has(node) }

  if end <= 1 { return [] }
  earlier = group_of(nodes, with_time, end - 1)
  if has_time(nodes, end - 1) == with_time { earlier + [end - 1] } else { earlier }
}

// A table's stacks, once it has had these nodes in this order. Each new one is stored if there's
// room.
pub spec fn stacks_after(
  stacks: [List<Frame>],
  capacity: Int,
  nodes: [NodeData],
  order: [Int],
) -> [List<Frame>] {
  last = order.last() else return stacks
  earlier = stacks_after(stacks, capacity, nodes, order[..order.size - 1])
  stack = stack_in(nodes, last)
  if earlier.size > capacity or earlier.has(stack) { earlier } else { earlier + [stack] }
}

// No frame's handle is the empty stack's whole one, so as an entry it means that there's none yet.
const unplaced = Handle.whole(root)

const batch_size = 64

// One reading of the other depot, named for the nodes that it stores. For the last two,
// find_frames_with_time leaves unplaced in the entries of just the nodes that have no time.
type Pass = all | with_time | without_time

inline fn Pass.takes(self, entries: [Handle], node: Int) -> Bool {
  self == :all or (entries[node] == unplaced) == (self == :without_time)
}

// The ledger and the stacks before a merge, and the nodes that it's to add, with converted times.
type Plan {
  ledger: ProofOnly<Ledger>,
  stacks: ProofOnly<List<List<Frame>>>,
  nodes: ProofOnly<List<NodeData>>,
}

// A merge that's under way. Its handles only become a map once it has stored every node.
type Merge<S: Source> {
  // These two are just past the other's root. Each pass reads on with its own copies.
  source: S,
  converter: Converter,
  // Indexed by the other's nodes. Until a node is stored, its entry only says which pass takes it.
  handles: List<Handle>,
  plan: Plan,
  // The nodes as they've been stored so far, and in what order.
  stored: ProofOnly<List<NodeData>>,
  order: ProofOnly<List<Int>> = proof_only([]),
}

// Adds all of a source's nodes, or else fails and changes nothing.
pub fn merge<S: Source>(
  edit table: FrameTable,
  edit ledger: Ledger,
  outline: Outline,
  source: S,
  translate: fn(Frame) -> Frame,
  rate: Rate,
) -> HandleMap fails TimeOverflow {
  spec nodes = source.nodes()
  spec total = old ledger.total + rate.nearest(outline.total_time)
  proved require ledger.agrees_with(table.tallies())
  proved require outline.describes(nodes) and source.is_before(root + 1)
  claim fails == (total > Int.max_value())
  claim if fails {
    identical(table, old table) and identical(ledger, old ledger)
  }

  claim table.extends(old table) and ledger.agrees_with(table.tallies())
  claim if succeeds { ledger.total == total and result.agrees_with(table) }
  claim if succeeds {
    table.stacks == stacks_after(old table.stacks, table.capacity(), result.nodes, result.order)
      and result.order == storing_order(nodes, table.capacity() - old table.size)
  }

  claim if succeeds {
    every handle: Handle {
      ledger.charged_to(handle) == (old ledger).charged_to(handle) + result.time_given_to(handle)
    }
  }

  claim if succeeds {
    are_translated(result.nodes, at_rate(nodes, rate), translate)
  }

  converter = Converter(rate, outline.total_time)
  ledger.check_room(converter.our_rest)
  var merging = Merge.begin(edit table, edit ledger, outline, source, converter)

  // With room for all or for none, the order doesn't matter.
  if 0 < table.capacity() - table.size < outline.frame_count {
    merging.store_time_first(edit table, edit ledger, translate)
  } else {
    proof pass_takes_all(merging.handles, nodes.size)
    merging.run_pass(:all, edit table, edit ledger, translate)
  }

  proof total_is_rounded_once(nodes, rate)
  proof plan_is_carried_out(merging, table, ledger)
  HandleMap.new(take merging.handles, merging.stored, merging.order)
}

// Charges the time of the other's empty stack, which needs no room.
fn Merge.begin(
  edit table: FrameTable,
  edit ledger: Ledger,
  outline: Outline,
  source: S,
  start: Converter,
) -> Merge<S> {
  spec nodes = source.nodes()
  proved require outline.describes(nodes) and source.is_before(root + 1)
  proved require start.their_rest == outline.total_time
    and start.our_rest == start.rate.nearest(outline.total_time)
  proved require ledger.agrees_with(table.tallies())
    and ledger.total + start.our_rest <= Int.max_value()
  claim result.follows_plan(table, ledger) and result.order.is_empty()
  claim result.reads_as_planned()
    and result.source.nodes() == nodes
    and result.converter.rate == start.rate
  claim identical(result.plan.ledger, proof_only(old ledger)) and result.plan.stacks == table.stacks
  claim table.has_same_stacks(old table)

  plan = Plan {
    ledger: proof_only(ledger),
    stacks: table.stacks,
    nodes: proof_only(at_rate(nodes, start.rate)),
  }

  proof total_is_rounded_once(nodes, start.rate)
  proof rest_falls(nodes, root)
  var converter = start
  root_times = converter.draw_times(outline.root_times)
  prove root_times == plan.nodes[root].times and are_in_order(plan.nodes)
  merging = Merge {
    source,
    converter,
    handles: List.filled(Int(outline.frame_count) + 1, unplaced),
    plan,
    stored: proof_only(only_root_of(plan.nodes)),
  }

  proof root_is_charged(merging.handles, plan.nodes)
  ledger.charge_times(edit table, Handle.whole(root), root_times)
  merging
}

fn Merge.store_time_first(
  edit self,
  edit table: FrameTable,
  edit ledger: Ledger,
  translate: fn(Frame) -> Frame,
) {
  spec nodes = (old @source).nodes()
  proved require @follows_plan(table, ledger) and @reads_as_planned() and @order.is_empty()
  claim @follows_plan(table, ledger) and table.extends(old table)
  claim @order == group_of(nodes, true, nodes.size) + group_of(nodes, false, nodes.size)
  claim every node in 1..nodes.size { @is_done(node) }
  claim every node in 1..nodes.size { @stored[node].frame == translate(nodes[node].frame) }

  find_frames_with_time(edit @handles, @source)
  proof notes_are_ignored(old self, self, table, ledger)
  proof node_list.callers_have_time(nodes)
  proof pass_takes_group(:with_time, @handles, nodes, nodes.size)
  @run_pass(:with_time, edit table, edit ledger, translate)

  proof done_nodes_are_placed(self, table)
  prove every node in 1..nodes.size {
    @is_done(node) == has_time(nodes, node)
      and (@handles[node] != unplaced) == has_time(nodes, node)
  }

  proof pass_takes_group(:without_time, @handles, nodes, nodes.size)
  @run_pass(:without_time, edit table, edit ledger, translate)
}

// Leaves something other than unplaced in the entries of just the nodes that have time. A merge
// has no other space, so meanwhile each entry has a note on its node.
fn find_frames_with_time<S: Source>(edit entries: [Handle], source: S) {
  spec nodes = source.nodes()
  proved require source.is_before(root + 1) and are_in_order(nodes)
  proved require entries.size == nodes.size and 1 <= nodes.size <= max_capacity + 1
  claim entries[root] == (old entries)[root]
  claim every node in 1..entries.size { (entries[node] != unplaced) == has_time(nodes, node) }

  var reader = copy source
  for node in root + 1..u32(entries.size) {
    invariant are_noted_from(entries[..node], nodes, nodes.size)

    NodeData { caller, times, .. } = reader.read_node(node)
    entries[node] = note_of(caller, has_any_time: times != no_times)
  }

  // Callees come after their callers, so a node's note is settled before its caller needs it.
  for node in reverse 1..entries.size {
    invariant are_noted_from(entries[..node], nodes, node)
    invariant every done in node..entries.size {
      (entries[done] != unplaced) == has_time(nodes, done)
    }

    caller = noted_caller(entries[node])
    if not notes_time(entries[node]) {
      entries[node] = unplaced
    } else if caller != root {
      entries[caller] = note_of(noted_caller(entries[caller]), has_any_time: true)
    }
  }
}

// A node's caller, and whether the node has time. It only borrows a handle's bits, and stands for
// no stack. One that notes time is never equal to unplaced.
type Note = Handle

inline fn note_of(caller: Node, has_any_time: Bool) -> Note {
  if has_any_time { Handle.shortened(caller) } else { Handle.whole(caller) }
}

inline fn noted_caller(note: Note) -> Node { note.node() }

inline fn notes_time(note: Note) -> Bool { note.is_shortened() }

// Only one pass takes each node, so each frame is translated once. Every pass converts all of the
// times, since each one's draw depends on those before it.
simd fn Merge.run_pass(
  edit self,
  pass: Pass,
  edit table: FrameTable,
  edit ledger: Ledger,
  translate: fn(Frame) -> Frame,
) {
  spec nodes = (old @source).nodes()
  proved require @follows_plan(table, ledger) and @reads_as_planned() and @is_ready_for(pass)
  claim @follows_plan(table, ledger) and table.extends(old table)
  claim @has_taken(old self, pass, @handles.size)
  claim every node in 1..nodes.size {
    if pass.takes((old self).handles, node) { @stored[node].frame == translate(nodes[node].frame) }
  }

  var reader = copy @source, converter = copy @converter, first = 1
  var buffer = [NodeData { caller: root, frame: 0, times: no_times }; batch_size]
  while first < @handles.size {
    // The reader and the converter are at first, and the pass has stored its nodes before that.
    invariant 1 <= first <= nodes.size and reader.nodes() == nodes and reader.is_before(first)
    invariant converter.rate == @converter.rate
    invariant not converter.changes_times() or is_converted_before(converter, nodes, first)
    invariant @follows_plan(table, ledger) and table.extends(old table)
    invariant @has_taken(old self, pass, first)
    invariant every node in 1..first {
      if pass.takes((old self).handles, node) {
        @stored[node].frame == translate(nodes[node].frame)
      }
    }

    edit batch = buffer[..min(batch_size, @handles.size - first)]
    @read_batch(pass, table, edit reader, translate, first, edit batch)
    proof times_are_unchanged(nodes, @converter.rate)
    if converter.changes_times() {
      convert_batch(edit converter, edit batch, proof_only(nodes), proof_only(first))
    }

    @store_batch(pass, edit table, edit ledger, first, batch, proof_only(old self))
    first += batch.size
  }
}

inline fn Merge.read_batch(
  self,
  pass: Pass,
  table: FrameTable,
  edit reader: S,
  translate: fn(Frame) -> Frame,
  first: Int,
  edit batch: [NodeData],
) {
  spec nodes = (old reader).nodes()
  proved require reader.is_before(first) and @handles.size == nodes.size <= max_capacity + 1
  proved require 1 <= first <= nodes.size - batch.size
  claim reader.nodes() == nodes and reader.is_before(first + batch.size)
  claim every at, node in batch {
    node.caller == nodes[first + at].caller and node.times == nodes[first + at].times
  }

  claim every at, node in batch {
    if pass.takes(@handles, first + at) { node.frame == translate(nodes[first + at].frame) }
  }

  for at in 0..batch.size {
    edit node = batch[at]
    node = reader.read_node(u32(first + at))
    if not pass.takes(@handles, first + at) { continue }
    node.frame = translate(node.frame)

    // The searches whose callers are known start now, so that their cache misses overlap.
    if node.caller < first { table.prefetch(@handles[node.caller].node(), node.frame) }
  }
}

fn convert_batch(
  edit converter: Converter,
  edit batch: [NodeData],
  nodes: ProofOnly<List<NodeData>>,
  first: ProofOnly<Int>,
) {
  spec converted = at_rate(nodes, (old converter).rate)
  proved require 0 <= first <= nodes.size - batch.size
    and is_converted_before(converter, nodes, first)
  proved require every at, node in batch { node.times == nodes[first + at].times }
  claim converter.rate == old converter.rate
    and is_converted_before(converter, nodes, first + batch.size)
  claim every at, node in batch {
    node == NodeData { ..(old batch)[at], times: converted[first + at].times }
  }

  for at in 0..batch.size {
    invariant converter.rate == old converter.rate
      and is_converted_before(converter, nodes, first + at)
    invariant every place, node in batch {
      was = (old batch)[place]
      node
        == if place < at { NodeData { ..was, times: converted[first + place].times } } else { was }
    }

    batch[at].times = converter.draw_times(batch[at].times)
  }
}

inline fn Merge.store_batch(
  edit self,
  pass: Pass,
  edit table: FrameTable,
  edit ledger: Ledger,
  first: Int,
  batch: [NodeData],
  start: ProofOnly<Merge<S>>,
) {
  proved require @follows_plan(table, ledger) and 1 <= first <= @handles.size - batch.size
  proved require start.is_ready_for(pass) and @has_taken(start, pass, first)
  proved require every at, node in batch {
    node.caller == @plan.nodes[first + at].caller and node.times == @plan.nodes[first + at].times
  }

  claim @follows_plan(table, ledger) and table.extends(old table)
  claim @has_taken(start, pass, first + batch.size)
  claim every node in 0..first { @stored[node] == (old @stored)[node] }
  claim every node in first..first + batch.size {
    if pass.takes(start.handles, node) { @stored[node] == batch[node - first] }
  }

  for at, node in batch {
    invariant @has_taken(start, pass, first + at)

    if pass.takes(@handles, first + at) { @store(edit table, edit ledger, first + at, node) }
  }
}

inline fn Merge.store(
  edit self,
  edit table: FrameTable,
  edit ledger: Ledger,
  number: Int,
  node: NodeData,
) {
  proved require @follows_plan(table, ledger) and 1 <= number < @handles.size
  proved require node.caller == @plan.nodes[number].caller
    and node.times == @plan.nodes[number].times
  proved require not @is_done(number) and @is_done(node.caller)
  claim @follows_plan(table, ledger) and table.extends(old table)
  claim @adds_to(old self, number, node)

  // If the caller was cut off, a lookup might find this frame under a different stack.
  var handle = @handles[node.caller]
  if not handle.is_shortened() {
    handle = table.intern(handle.node(), [node.frame], (_, _) => {})
  }

  @handles[number] = handle
  @stored = proof_only(@stored.with_item_at(number, node))
  @order = proof_only(@order + [number])
  proof next_is_placed(old self, self, number, node, old table, table)
  proof next_is_stored(old table, table, handle, stack_in(@stored, number))
  proof same_stacks_are_stored(@plan.stacks, table.capacity(), old @stored, @stored, old @order)
  proof next_is_charged(old self, self, number, node)
  proof total_is_at_most(@stored, @plan.nodes)
  ledger.charge_times(edit table, handle, node.times)
}
