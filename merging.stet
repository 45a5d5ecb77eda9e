// Adds another depot's stacks and times to a table and a ledger, one node at a time.

import ./frame_table { FrameTable }
import ./handle { Frame, Handle, Node, root }
import ./ledger { Ledger, NodeTimes }

// Says which handle of a merged depot stands for each handle of the depot that was added to it.
pub type HandleMap {
  // Indexed by the added depot's nodes.
  handles: List<Handle>,
}

// Returns the new handle. It's shortened if the old one was, or if the merge ran out of space.
pub fn HandleMap.get(self, old_handle: Handle) -> Handle? { @get_by_number(old_handle.number) }

// The same, for a handle that was kept as its number.
pub fn HandleMap.get_by_number(self, number: u32) -> Handle? {
  handle = try @handles.get(number / 2)
  if number % 2 == 0 { handle } else { Handle.shortened(handle.node()) }
}

// The map starts with the empty stack, and has space for this many frames.
internal fn HandleMap.new(frame_count: Node) -> HandleMap {
  var handles = List<Handle>()
  handles.reserve_exact(Int(frame_count) + 1)
  handles.push(Handle.whole(root))
  HandleMap { handles }
}

// Interns the other depot's next node, whose caller has to be in the map already.
internal inline fn HandleMap.add(edit self, edit table: FrameTable, caller: Node, frame: Frame) {
  prefix = @handles[caller]

  // If the caller was cut off, a lookup might find this frame under a different stack.
  if prefix.is_shortened() {
    @handles.push(prefix)
  } else {
    @handles.push(table.intern(prefix.node(), [frame], (_, _) => {}))
  }
}

// Charges the times that one of the other depot's nodes had.
internal inline fn HandleMap.charge(self, edit ledger: Ledger, node: Node, times: NodeTimes) {
  handle = @handles[node]
  if times.whole > 0 { ledger.charge(handle, times.whole) }
  if times.shortened > 0 {
    ledger.charge(Handle.shortened(handle.node()), times.shortened)
  }
}
