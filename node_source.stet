// How a merge reads the other depot's nodes. call_stack_depot.stet reads them from a depot, and
// saved.stet from its bytes.

import ./handle { Node, root }
import ./ledger { NodeTimes, Time }
import ./node_list { NodeData, are_in_order, total_of }

// Reads the other depot's nodes in order, after its root. A merge copies one for each pass.
pub trait Source: Copy {
  spec nodes(self) -> [NodeData]
  spec is_before(self, node: Int) -> Bool

  read_node(edit self, node: Node) -> NodeData
    proved require @is_before(node) and root < node < @nodes().size
    claim @nodes() == (old self).nodes() and @is_before(node + 1)
    claim result == @nodes()[node] and result.caller < node
}

// What a merge has to know of the other depot before it reads any frames.
pub data Outline { frame_count: Node, root_times: NodeTimes, total_time: Time }

pub spec fn Outline.describes(self, nodes: [NodeData]) -> Bool {
  nodes.size == @frame_count + 1
    and nodes[root].times == @root_times
    and total_of(nodes) == @total_time
    and are_in_order(nodes)
}
