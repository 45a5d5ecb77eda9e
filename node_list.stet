// A depot's contents as a plain list of nodes. It's what saved bytes hold, and what the claims of
// merges and trims are about.

part proofs/node_list

import ./frame_table { FrameTable }
import ./handle { Frame, Node }
import ./ledger { Ledger, NodeTimes }

// One node of any depot. Only the times matter of a root.
pub data NodeData { caller: Node, frame: Frame, times: NodeTimes }

// A depot's own nodes.
pub spec fn nodes_of(table: FrameTable, ledger: Ledger) -> [NodeData] {
  require table.size < ledger.charged.size
  claim result.size == table.size + 1
  claim every node, listed in result {
    listed.caller == table.callers()[node]
      and listed.times == ledger.charged[node]
      and listed.frame == (table.stacks[node].last() else 0)
  }

  range_list(0, table.size + 1).map(node => NodeData {
    caller: table.callers()[node],
    frame: table.stacks[node].last() else 0,
    times: ledger.charged[node],
  })
}

pub spec fn are_in_order(nodes: [NodeData]) -> Bool {
  every node in 1..nodes.size { nodes[node].caller < node }
}

pub spec fn stack_in(nodes: [NodeData], node: Int) -> [Frame] {
  decreases node

  if not (0 < node < nodes.size and nodes[node].caller < node) { return [] }
  stack_in(nodes, nodes[node].caller) + [nodes[node].frame]
}

pub spec fn total_of(nodes: [NodeData]) -> Int {
  nodes.sum(node => node.times.whole + node.times.shortened)
}

// Whether a node weighs more than 0, which is if it or a node beneath it has been charged any time.
pub spec fn has_time(nodes: [NodeData], node: Int) -> Bool { has_time_from(nodes, node, node + 1) }

// The same, leaving out its callees that come before first.
pub spec fn has_time_from(nodes: [NodeData], node: Int, first: Int) -> Bool {
  decreases nodes.size - first

  if not 0 <= node < min(first, nodes.size) { return false }
  if first >= nodes.size {
    return nodes[node].times.whole + nodes[node].times.shortened > 0
  }

  has_time_from(nodes, node, first + 1)
    or (nodes[first].caller == node and has_time_from(nodes, first, first + 1))
}
