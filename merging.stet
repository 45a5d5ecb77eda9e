// Adds another depot's stacks and times to a table and a ledger, a batch of nodes at a time.

part proofs/merging

import ./frame_table { FrameTable }
import ./handle { Frame, Handle, Node, root }
import ./ledger { Ledger, NodeTimes }
import ./rate as rates { Converter, Rate }

// Says which handle of a merged depot stands for each handle of the depot that was added to it. For
// a trim, that's the same depot as it was before.
pub type HandleMap {
  // Indexed by the added depot's nodes.
  internal readonly handles: List<Handle>,
  // Those nodes, once they were translated and converted.
  internal readonly merged: ProofOnly<List<Incoming>>,
}

internal fn HandleMap.new(
  take handles: List<Handle>,
  merged: ProofOnly<List<Incoming>>,
) -> HandleMap {
  HandleMap { handles, merged }
}

// Returns the new handle. It's shortened if the old one was, if a merge ran out of space, or if a
// trim dropped its stack.
pub fn HandleMap.get(self, old_handle: Handle) -> Handle? { @get_by_number(old_handle.number) }

// The same, for a handle that was kept as its number.
pub fn HandleMap.get_by_number(self, number: u32) -> Handle? {
  handle = try @handles.get(number / 2)
  if number % 2 == 0 { handle } else { Handle.shortened(handle.node()) }
}

// Whether each merged node has the handle that recording its stack would give.
internal spec fn HandleMap.agrees_with(self, table: FrameTable) -> Bool {
  @handles.size == @merged.size
    and every node, handle in @handles { table.is_handle_of(handle, stack_in(@merged, node)) }
}

// The merged time of all the handles that became this one.
internal spec fn HandleMap.time_given_to(self, handle: Handle) -> Int {
  range_list(0, min(@handles.size, @merged.size)).sum(node => @time_given_by(node, handle))
}

internal spec fn HandleMap.time_given_by(self, node: Int, handle: Handle) -> Int {
  if not 0 <= node < min(@handles.size, @merged.size) { return 0 }
  share(@handles[node], @merged[node].times, handle)
}

// One of the other depot's nodes. Only the times matter of its root.
pub data Incoming { caller: Node, frame: Frame, times: NodeTimes }

pub spec fn stack_in(nodes: [Incoming], node: Int) -> [Frame] {
  decreases node

  if not (0 < node < nodes.size and nodes[node].caller < node) { return [] }
  stack_in(nodes, nodes[node].caller) + [nodes[node].frame]
}

pub spec fn are_translated(
  nodes: [Incoming],
  originals: [Incoming],
  translate: fn(Frame) -> Frame,
) -> Bool {
  nodes.size == originals.size and every at, node in nodes {
    node.caller == originals[at].caller
      and node.times == originals[at].times
      and (at == root or node.frame == translate(originals[at].frame))
  }
}

pub spec fn total_of(nodes: [Incoming]) -> Int {
  nodes.sum(node => node.times.whole + node.times.shortened)
}

// The same nodes, with the times that a merge at this rate gives them.
pub spec fn at_rate(nodes: [Incoming], rate: Rate) -> [Incoming] {
  claim result.size == nodes.size
  claim every at, node in result {
    node.caller == nodes[at].caller and node.frame == nodes[at].frame
  }

  last = nodes.last() else return []
  earlier = nodes[..nodes.size - 1]
  at_rate(earlier, rate)
    + [Incoming { ..last, times: rate.times_after(total_of(earlier), last.times) }]
}

// A table's stacks, once it has had this many nodes. Each new one is stored if there's room.
pub spec fn stacks_after(
  stacks: [List<Frame>],
  capacity: Int,
  nodes: [Incoming],
  count: Int,
) -> [List<Frame>] {
  if count <= 1 { return stacks }
  earlier = stacks_after(stacks, capacity, nodes, count - 1)
  stack = stack_in(nodes, count - 1)
  if earlier.size > capacity or earlier.has(stack) { earlier } else { earlier + [stack] }
}

const batch_size = 64

// A merge that's in progress. Each of its calls has to be given the same table and ledger.
pub type Merge {
  handles: List<Handle>,
  batch: [Incoming; batch_size],
  waiting: Size,
  converter: Converter,
  // The nodes that have been added so far, and the ledger and the stacks as they were before them.
  pub readonly added: ProofOnly<List<Incoming>>,
  pub readonly before: ProofOnly<Ledger>,
  pub readonly stacks_before: ProofOnly<List<List<Frame>>>,
}

pub spec fn Merge.rate(self) -> Rate { @converter.rate }

spec fn Merge.began_like(self, other: Merge) -> Bool {
  identical(@before, other.before)
    and @stacks_before == other.stacks_before
    and @rate() == other.rate()
}

// Whether each node that was added is either waiting in the batch, or stored and charged.
pub spec fn Merge.agrees_with(self, table: FrameTable, ledger: Ledger) -> Bool {
  @waiting < batch_size and @is_under_way(table, ledger)
}

// Whether a total can be converted, and then added to a ledger's.
pub spec fn has_room(ledger: Ledger, total: Int, rate: Rate) -> Bool {
  total <= Int.max_value() and ledger.total + rate.nearest(total) <= Int.max_value()
}

// Begins with the time of the other depot's empty stack. The ledger has to have room for that
// depot's converted total.
pub fn Merge.begin(
  edit table: FrameTable,
  edit ledger: Ledger,
  frame_count: Node,
  root_times: NodeTimes,
  rate: Rate,
) -> Merge {
  proved require ledger.agrees_with(table.tallies())
  proved require has_room(ledger, root_times.whole + root_times.shortened, rate)
  claim result.agrees_with(table, ledger) and table.extends(old table)
  claim result.added == [Incoming { caller: root, frame: 0, times: root_times }]
  claim identical(result.before, old ledger) and result.rate() == rate
  claim result.stacks_before == old table.stacks

  var handles = List<Handle>(), converter = Converter(rate)
  handles.reserve_exact(Int(frame_count) + 1)
  handles.push(Handle.whole(root))
  charge(edit table, edit ledger, Handle.whole(root), converter.convert(root_times))
  unused = Incoming { caller: root, frame: 0, times: NodeTimes { whole: 0, shortened: 0 } }
  Merge {
    handles,
    batch: [unused; batch_size],
    waiting: 0,
    converter,
    added: proof_only([Incoming { ..unused, times: root_times }]),
    before: proof_only(old ledger),
    stacks_before: table.stacks,
  }
}

// Adds the other depot's next node.
pub inline fn Merge.add(edit self, edit table: FrameTable, edit ledger: Ledger, node: Incoming) {
  proved require @agrees_with(table, ledger) and node.caller < @added.size
  proved require has_room(@before, total_of(@added + [node]), @rate())
  claim @agrees_with(table, ledger) and table.extends(old table)
  claim @added == old @added + [node] and @began_like(old self)

  proof later_nodes_are_ignored(
    @handles,
    @converted(),
    at_rate(@added + [node], @rate())[@added.size],
    @before,
    table,
    ledger,
  )
  proof same_stacks_are_stored(
    @stacks_before,
    table.capacity(),
    @converted(),
    at_rate(@added + [node], @rate()),
    @handles.size,
  )
  @added = proof_only(@added + [node])
  @batch[@waiting] = node
  @waiting += 1
  if @waiting == batch_size { @flush(edit table, edit ledger) }
}

pub fn Merge.finish(take self, edit table: FrameTable, edit ledger: Ledger) -> HandleMap {
  proved require @agrees_with(table, ledger)
  claim table.extends(old table) and ledger.agrees_with(table.tallies())
  claim result.merged == at_rate(@added, @rate()) and result.agrees_with(table)
  claim table.stacks == stacks_after(@stacks_before, table.capacity(), result.merged, @added.size)
  claim ledger.total == @before.total + @rate().nearest(total_of(@added))
  claim every handle: Handle {
    ledger.charged_to(handle) == @before.charged_to(handle) + result.time_given_to(handle)
  }

  @flush(edit table, edit ledger)
  proof total_is_rounded_once(@added, @rate())
  HandleMap { handles: @handles, merged: proof_only(@converted()) }
}

inline fn Merge.flush(edit self, edit table: FrameTable, edit ledger: Ledger) {
  proved require @is_under_way(table, ledger)
  claim @waiting == 0 and @agrees_with(table, ledger) and table.extends(old table)
  claim @added == old @added and @began_like(old self)

  proof total_is_rounded_once(@added, @rate())
  proof times_are_unchanged(@added, @rate())
  if @converter.changes_times() { @convert_batch() }
  @store_batch(edit table, edit ledger)
}

fn Merge.convert_batch(edit self) {
  proved require @has_waiting(@added) and has_room(@before, total_of(@added), @rate())
  proved require @converter.their_total == total_of(@added[..@handles.size])
  claim @has_waiting(@converted()) and @converter.their_total == total_of(@added)
  claim identical(self, Merge { ..old self, batch: @batch, converter: @converter })
  claim @rate() == (old self).rate()

  for at in 0..@waiting {
    invariant @converter.their_total == total_of(@added[..@handles.size + at])
      and @rate() == (old self).rate()

    // The nodes before this one are converted, and the rest are as they came.
    invariant every place in 0..@waiting {
      @batch[place] == (if place < at { @converted() } else { @added })[@handles.size + place]
    }

    spec node = @handles.size + at
    proof total_rises(@added, node, @rate())
    proof node_is_converted(@added, @rate(), node)
    @batch[at].times = @converter.convert(@batch[at].times)
  }
}

simd fn Merge.store_batch(edit self, edit table: FrameTable, edit ledger: Ledger) {
  spec nodes = (old self).converted()
  proved require @has_waiting(nodes) and @has_stored(nodes, table, ledger)
  proved require are_in_order(nodes) and @before.total + total_of(nodes) <= Int.max_value()
  claim @handles.size == nodes.size and @has_stored(nodes, table, ledger)
  claim identical(self, Merge { ..old self, handles: @handles, waiting: 0 })
  claim table.extends(old table)

  @prefetch(table)
  for at, node in @batch[..@waiting] {
    invariant @handles.size == old @handles.size + at and table.extends(old table)
    invariant @has_stored(nodes, table, ledger)

    spec (handles_before, table_before) = (@handles, table)

    // If the caller was cut off, a lookup might find this frame under a different stack.
    var handle = @handles[node.caller]
    if not handle.is_shortened() {
      handle = table.intern(handle.node(), [node.frame], (_, _) => {})
    }

    @handles.push(handle)
    charge(edit table, edit ledger, handle, node.times)
    proof next_is_placed(handles_before, nodes, table_before, table, handle)
    proof next_is_stored(table_before, table, handle, stack_in(nodes, handles_before.size))
    proof next_is_charged(handles_before, nodes, handle)
  }

  @waiting = 0
}

// Starts the searches whose callers are known, so that their cache misses overlap.
inline fn Merge.prefetch(self, table: FrameTable) {
  for node in @batch[..@waiting] {
    if @handles.get(node.caller) is some(caller) { table.prefetch(caller.node(), node.frame) }
  }
}

// Charges a node's times to the handle that it has become.
pub inline fn charge(
  edit table: FrameTable,
  edit ledger: Ledger,
  handle: Handle,
  times: NodeTimes,
) {
  proved require ledger.agrees_with(table.tallies()) and handle.node() <= table.size
  proved require ledger.total + times.whole + times.shortened <= Int.max_value()
  claim ledger.agrees_with(table.tallies()) and table.has_same_stacks(old table)
  claim ledger.total == old ledger.total + times.whole + times.shortened
  claim every other: Handle {
    ledger.charged_to(other) == (old ledger).charged_to(other) + share(handle, times, other)
  }

  if times.whole > 0 { ledger.charge(edit table, handle, times.whole) }
  if times.shortened > 0 {
    ledger.charge(edit table, Handle.shortened(handle.node()), times.shortened)
  }
}
