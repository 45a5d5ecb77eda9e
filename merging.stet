// Adds another depot's stacks and times to a table and a ledger, a batch of nodes at a time.

part proofs/merging

import ./frame_table { FrameTable }
import ./handle { Frame, Handle, Node, root }
import ./ledger { Ledger, NodeTimes, Time, TimeOverflow, no_times }
import ./rate as rates { Converter, Rate }

// Says which handle of a merged depot stands for each handle of the depot that was added to it. For
// a trim, that's the same depot as it was before.
pub type HandleMap {
  // Indexed by the added depot's nodes.
  internal readonly handles: List<Handle>,
  // Those nodes, once they were translated and converted.
  internal readonly merged: ProofOnly<List<Incoming>>,
  // The order in which a merge stored them.
  internal readonly order: ProofOnly<List<Int>> = proof_only([]),
}

internal fn HandleMap.new(
  take handles: List<Handle>,
  merged: ProofOnly<List<Incoming>>,
) -> HandleMap {
  HandleMap { handles, merged }
}

// Returns the new handle. It's shortened if the old one was, if a merge ran out of space, or if a
// trim dropped its stack.
pub fn HandleMap.get(self, old_handle: Handle) -> Handle? { @get_by_number(old_handle.number) }

// The same, for a handle that was kept as its number.
pub fn HandleMap.get_by_number(self, number: u32) -> Handle? {
  handle = try @handles.get(number / 2)
  if number % 2 == 0 { handle } else { Handle.shortened(handle.node()) }
}

// Whether each merged node has the handle that recording its stack would give.
internal spec fn HandleMap.agrees_with(self, table: FrameTable) -> Bool {
  @handles.size == @merged.size
    and every node, handle in @handles { table.is_handle_of(handle, stack_in(@merged, node)) }
}

// The merged time of all the handles that became this one.
internal spec fn HandleMap.time_given_to(self, handle: Handle) -> Int {
  range_list(0, min(@handles.size, @merged.size)).sum(node => @time_given_by(node, handle))
}

internal spec fn HandleMap.time_given_by(self, node: Int, handle: Handle) -> Int {
  if not 0 <= node < min(@handles.size, @merged.size) { return 0 }
  share(@handles[node], @merged[node].times, handle)
}

// One of the other depot's nodes. Only the times matter of its root.
pub data Incoming { caller: Node, frame: Frame, times: NodeTimes }

pub spec fn stack_in(nodes: [Incoming], node: Int) -> [Frame] {
  decreases node

  if not (0 < node < nodes.size and nodes[node].caller < node) { return [] }
  stack_in(nodes, nodes[node].caller) + [nodes[node].frame]
}

pub spec fn are_translated(
  nodes: [Incoming],
  originals: [Incoming],
  translate: fn(Frame) -> Frame,
) -> Bool {
  nodes.size == originals.size and every at, node in nodes {
    node.caller == originals[at].caller
      and node.times == originals[at].times
      and (at == root or node.frame == translate(originals[at].frame))
  }
}

pub spec fn total_of(nodes: [Incoming]) -> Int {
  nodes.sum(node => node.times.whole + node.times.shortened)
}

// The same nodes, with the times that a merge at this rate gives them.
pub spec fn at_rate(nodes: [Incoming], rate: Rate) -> [Incoming] {
  claim result.size == nodes.size
  claim every at, node in result {
    node.caller == nodes[at].caller and node.frame == nodes[at].frame
  }

  range_list(0, nodes.size).map(node => Incoming {
    ..nodes[node],
    times: rate.times_from(total_of(nodes[node..]), our_rest(nodes, rate, node), nodes[node].times),
  })
}

// What's left of the converted total, once the nodes before this one have had theirs.
pub spec fn our_rest(nodes: [Incoming], rate: Rate, node: Int) -> Int {
  if not 0 < node <= nodes.size { return rate.nearest(total_of(nodes)) }
  before = our_rest(nodes, rate, node - 1)
  times = rate.times_from(total_of(nodes[node - 1..]), before, nodes[node - 1].times)
  before - times.whole - times.shortened
}

// Whether a node weighs more than 0, which is if it or a node beneath it has been charged any time.
pub spec fn has_time(nodes: [Incoming], node: Int) -> Bool { has_time_from(nodes, node, node + 1) }

// The same, leaving out its callees that come before first.
pub spec fn has_time_from(nodes: [Incoming], node: Int, first: Int) -> Bool {
  decreases nodes.size - first

  if not 0 <= node < min(first, nodes.size) { return false }
  if first >= nodes.size {
    return nodes[node].times.whole + nodes[node].times.shortened > 0
  }

  has_time_from(nodes, node, first + 1)
    or (nodes[first].caller == node and has_time_from(nodes, first, first + 1))
}

// The order in which the nodes get a table's room. If they might compete for it, those that have
// time go first.
pub spec fn storing_order(nodes: [Incoming], room: Int) -> [Int] {
  all = range_list(1, nodes.size)
  if not 0 < room < all.size { return all }
  all.filter(node => has_time(nodes, node)) + all.filter(node => not has_time(nodes, node))
}

// A table's stacks, once it has had these nodes in turn. Each new one is stored if there's room.
pub spec fn stacks_after(
  stacks: [List<Frame>],
  capacity: Int,
  nodes: [Incoming],
  order: [Int],
) -> [List<Frame>] {
  last = order.last() else return stacks
  earlier = stacks_after(stacks, capacity, nodes, order[..order.size - 1])
  stack = stack_in(nodes, last)
  if earlier.size > capacity or earlier.has(stack) { earlier } else { earlier + [stack] }
}

// Reads the other depot's nodes in order, after its root. A merge copies one for each pass.
pub trait Source: Copy {
  spec nodes(self) -> [Incoming]
  spec is_before(self, node: Int) -> Bool

  read_node(edit self, node: Node) -> Incoming
    proved require @is_before(node) and root < node < @nodes().size
    claim @nodes() == (old self).nodes() and @is_before(node + 1)
    claim result == @nodes()[node] and result.caller < node
}

// What a merge has to know of the other depot before it reads any frames.
pub data Outline { frame_count: Node, root_times: NodeTimes, total_time: Time }

pub spec fn Outline.describes(self, nodes: [Incoming]) -> Bool {
  nodes.size == @frame_count + 1
    and nodes[root].times == @root_times
    and total_of(nodes) == @total_time
    and are_in_order(nodes)
}

pub spec fn are_in_order(nodes: [Incoming]) -> Bool {
  every node in 1..nodes.size { nodes[node].caller < node }
}

// No frame's handle is the empty stack's whole one, so in a map it means that there's none yet.
const unplaced = Handle.whole(root)

const batch_size = 64

// Which of the other's nodes a pass stores: all, those that are marked in the map, or the rest.
type Turn = all | marked | rest

inline fn Turn.takes(self, entries: [Handle], node: Int) -> Bool {
  self == :all or (entries[node] == unplaced) == (self == :rest)
}

// Adds all of a source's nodes, or else fails and changes nothing.
pub simd fn merge<S: Source>(
  edit table: FrameTable,
  edit ledger: Ledger,
  outline: Outline,
  source: S,
  translate: fn(Frame) -> Frame,
  rate: Rate,
) -> HandleMap fails TimeOverflow {
  spec nodes = source.nodes()
  spec total = old ledger.total + rate.nearest(outline.total_time)
  proved require ledger.agrees_with(table.tallies())
  proved require outline.describes(nodes) and source.is_before(root + 1)
  claim fails == (total > Int.max_value())
  claim if fails {
    identical(table, old table) and identical(ledger, old ledger)
  }

  claim table.extends(old table) and ledger.agrees_with(table.tallies())
  claim if succeeds { ledger.total == total and result.agrees_with(table) }
  claim if succeeds {
    table.stacks == stacks_after(old table.stacks, table.capacity(), result.merged, result.order)
      and result.order == storing_order(nodes, table.capacity() - old table.size)
  }

  claim if succeeds {
    every handle: Handle {
      ledger.charged_to(handle) == (old ledger).charged_to(handle) + result.time_given_to(handle)
    }
  }

  claim if succeeds {
    are_translated(result.merged, at_rate(nodes, rate), translate)
  }

  var converter = Converter(rate, outline.total_time)
  ledger.check_room(converter.our_rest)
  charge(edit table, edit ledger, Handle.whole(root), converter.convert(outline.root_times))

  var map = HandleMap {
    handles: List.filled(Int(outline.frame_count) + 1, unplaced),
    merged: proof_only(at_rate(nodes, rate)),
  }

  // With room for all or for none, the order doesn't matter.
  if 0 < table.capacity() - table.size < outline.frame_count {
    mark_frames_with_time(edit map.handles, source)
    map.take_turn(:marked, edit table, edit ledger, source, translate, converter)
    map.take_turn(:rest, edit table, edit ledger, source, translate, converter)
  } else {
    map.take_turn(:all, edit table, edit ledger, source, translate, converter)
  }

  map
}

// Leaves something other than unplaced in the entries of just the nodes that have time. A merge
// has no other space, so meanwhile each entry has its node's caller, and is marked if it has time.
fn mark_frames_with_time<S: Source>(edit entries: [Handle], source: S) {
  var reader = copy source
  for node in root + 1..u32(entries.size) {
    Incoming { caller, times, .. } = reader.read_node(node)
    entries[node] = if times == no_times { Handle.whole(caller) } else { Handle.shortened(caller) }
  }

  // Callees come after their callers, so a node's mark is settled before it's passed on.
  for node in reverse 1..entries.size {
    caller = entries[node].node()
    if not entries[node].is_shortened() {
      entries[node] = unplaced
    } else if caller != root {
      entries[caller] = Handle.shortened(entries[caller].node())
    }
  }
}

// Only one turn takes each node, so each frame is translated once. Every turn converts all of the
// times, since each one's rounding depends on those before it.
inline fn HandleMap.take_turn<S: Source>(
  edit self,
  turn: Turn,
  edit table: FrameTable,
  edit ledger: Ledger,
  source: S,
  translate: fn(Frame) -> Frame,
  start: Converter,
) {
  var reader = copy source, converter = start
  var batch = [Incoming { caller: root, frame: 0, times: no_times }; batch_size]
  for first in 1..@handles.size by batch_size {
    edit nodes = batch[..min(batch_size, @handles.size - first)]
    for at, edit node in nodes {
      node = reader.read_node(u32(first + at))
      if not turn.takes(@handles, first + at) { continue }
      node.frame = translate(node.frame)

      // The searches whose callers are known start now, so that their cache misses overlap.
      if node.caller < first { table.prefetch(@handles[node.caller].node(), node.frame) }
    }

    if converter.changes_times() {
      for edit node in nodes { node.times = converter.convert(node.times) }
    }

    @store_batch(turn, edit table, edit ledger, first, nodes)
  }
}

inline fn HandleMap.store_batch(
  edit self,
  turn: Turn,
  edit table: FrameTable,
  edit ledger: Ledger,
  first: Int,
  batch: [Incoming],
) {
  for at, node in batch {
    if not turn.takes(@handles, first + at) { continue }

    // If the caller was cut off, a lookup might find this frame under a different stack.
    var handle = @handles[node.caller]
    if not handle.is_shortened() {
      handle = table.intern(handle.node(), [node.frame], (_, _) => {})
    }

    @handles[first + at] = handle
    charge(edit table, edit ledger, handle, node.times)
  }
}

// Charges a node's times to the handle that it has become.
pub inline fn charge(
  edit table: FrameTable,
  edit ledger: Ledger,
  handle: Handle,
  times: NodeTimes,
) {
  proved require ledger.agrees_with(table.tallies()) and handle.node() <= table.size
  proved require ledger.total + times.whole + times.shortened <= Int.max_value()
  claim ledger.agrees_with(table.tallies()) and table.has_same_stacks(old table)
  claim ledger.total == old ledger.total + times.whole + times.shortened
  claim every other: Handle {
    ledger.charged_to(other) == (old ledger).charged_to(other) + share(handle, times, other)
  }

  if times.whole > 0 { ledger.charge(edit table, handle, times.whole) }
  if times.shortened > 0 {
    ledger.charge(edit table, Handle.shortened(handle.node()), times.shortened)
  }
}
