// The map from old handles to new ones, which a merge or a trim returns once it's done.

import ./frame_table { FrameTable }
import ./handle { Handle }
import ./ledger { share }
import ./node_list { NodeData, stack_in }

// Says which handle now stands for each old one. The old handles are the other depot's in a merge,
// and the depot's own in a trim.
pub type HandleMap {
  // Indexed by the old nodes.
  internal readonly handles: List<Handle>,
  // Those nodes. A merge has translated their frames and converted their times.
  internal readonly nodes: ProofOnly<List<NodeData>>,
  // The order in which a merge stored them. A trim has none.
  internal readonly order: ProofOnly<List<Int>>,
}

internal fn HandleMap.new(
  take handles: List<Handle>,
  nodes: ProofOnly<List<NodeData>>,
  order: ProofOnly<List<Int>>,
) -> HandleMap {
  HandleMap { handles, nodes, order }
}

// Returns the new handle. It's shortened if the old one was, if a merge ran out of space, or if a
// trim dropped its stack.
pub fn HandleMap.get(self, old_handle: Handle) -> Handle? { @get_by_number(old_handle.number) }

// The same, for a handle that was kept as its number.
pub fn HandleMap.get_by_number(self, number: u32) -> Handle? {
  handle = try @handles.get(number / 2)
  if number % 2 == 0 { handle } else { Handle.shortened(handle.node()) }
}

// Whether each old node has the handle that recording its stack would give.
internal spec fn HandleMap.agrees_with(self, table: FrameTable) -> Bool {
  @handles.size == @nodes.size
    and every node, handle in @handles { table.is_handle_of(handle, stack_in(@nodes, node)) }
}

// The time of all the old handles that became this one.
internal spec fn HandleMap.time_given_to(self, handle: Handle) -> Int {
  time_given(@handles, @nodes, handle)
}

// The same for any new handles of these nodes, such as those of a merge that's under way.
pub spec fn time_given(handles: [Handle], nodes: [NodeData], handle: Handle) -> Int {
  range_list(0, min(handles.size, nodes.size))
    .sum(node => time_given_by(handles, nodes, node, handle))
}

pub spec fn time_given_by(handles: [Handle], nodes: [NodeData], node: Int, handle: Handle) -> Int {
  if not 0 <= node < min(handles.size, nodes.size) { return 0 }
  share(handles[node], nodes[node].times, handle)
}
