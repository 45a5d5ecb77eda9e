// Adds another depot's stacks and times to a table and a ledger, a batch of nodes at a time.

import ./frame_table { FrameTable }
import ./handle { Frame, Handle, Node, root }
import ./ledger { Ledger, NodeTimes }

// Says which handle of a merged depot stands for each handle of the depot that was added to it.
pub type HandleMap {
  // Indexed by the added depot's nodes.
  handles: List<Handle>,
}

// Returns the new handle. It's shortened if the old one was, or if the merge ran out of space.
pub fn HandleMap.get(self, old_handle: Handle) -> Handle? { @get_by_number(old_handle.number) }

// The same, for a handle that was kept as its number.
pub fn HandleMap.get_by_number(self, number: u32) -> Handle? {
  handle = try @handles.get(number / 2)
  if number % 2 == 0 { handle } else { Handle.shortened(handle.node()) }
}

// One of the other depot's nodes, apart from its root.
pub data Incoming { caller: Node, frame: Frame, times: NodeTimes }

const batch_size = 64

// A merge that's in progress. Each of its calls has to be given the same table and ledger.
pub type Merge { handles: List<Handle>, batch: [Incoming; batch_size], waiting: Size }

// Begins with the time of the other depot's empty stack. The ledger has to have room for its total.
pub fn Merge.begin(
  edit table: FrameTable,
  edit ledger: Ledger,
  frame_count: Node,
  root_times: NodeTimes,
) -> Merge {
  var handles = List<Handle>()
  handles.reserve_exact(Int(frame_count) + 1)
  handles.push(Handle.whole(root))
  charge(edit table, edit ledger, Handle.whole(root), root_times)
  unused = Incoming { caller: root, frame: 0, times: NodeTimes { whole: 0, shortened: 0 } }
  Merge { handles, batch: [unused; batch_size], waiting: 0 }
}

// Adds the other depot's next node.
pub inline fn Merge.add(edit self, edit table: FrameTable, edit ledger: Ledger, node: Incoming) {
  @batch[@waiting] = node
  @waiting += 1
  if @waiting == batch_size { @flush(edit table, edit ledger) }
}

pub fn Merge.finish(take self, edit table: FrameTable, edit ledger: Ledger) -> HandleMap {
  @flush(edit table, edit ledger)
  HandleMap { handles: @handles }
}

simd fn Merge.flush(edit self, edit table: FrameTable, edit ledger: Ledger) {
  @prefetch(table)
  for node in @batch[..@waiting] {
    // If the caller was cut off, a lookup might find this frame under a different stack.
    var handle = @handles[node.caller]
    if not handle.is_shortened() {
      handle = table.intern(handle.node(), [node.frame], (_, _) => {})
    }

    @handles.push(handle)
    charge(edit table, edit ledger, handle, node.times)
  }

  @waiting = 0
}

// Starts the searches whose callers are known, so that their cache misses overlap.
inline fn Merge.prefetch(self, table: FrameTable) {
  for node in @batch[..@waiting] {
    if @handles.get(node.caller) is some(caller) { table.prefetch(caller.node(), node.frame) }
  }
}

inline fn charge(edit table: FrameTable, edit ledger: Ledger, handle: Handle, times: NodeTimes) {
  if times.whole > 0 { ledger.charge(edit table, handle, times.whole) }
  if times.shortened > 0 {
    ledger.charge(edit table, Handle.shortened(handle.node()), times.shortened)
  }
}
