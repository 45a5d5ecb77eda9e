// Facts about the times in a list of nodes.

part of node_list

pub proof fn nodes_have_total(table: FrameTable, ledger: Ledger) {
  require ledger.agrees_with(table.tallies())
  claim total_of(nodes_of(table, ledger)) == ledger.total

  prove ledger.charged[table.size + 1..].sum(times => times.whole + times.shortened) == 0
}

pub proof fn callers_have_time(nodes: [NodeData]) {
  require are_in_order(nodes)
  claim every node in 1..nodes.size {
    if has_time(nodes, node) { has_time(nodes, nodes[node].caller) }
  } by {
    caller = nodes[node].caller
    has_time_from_earlier(nodes, caller, caller + 1, node)
  }
}

proof fn has_time_from_earlier(nodes: [NodeData], node: Int, first: Int, later: Int) {
  require node < first <= later and has_time_from(nodes, node, later)
  claim has_time_from(nodes, node, first)
  decreases later - first

  if first < later { has_time_from_earlier(nodes, node, first + 1, later) }
}
