// Why one pass finds every weight, and a climb can stop at a frame that's already held.

part of ranking

// Where a node's time has got to, once the nodes from first on have passed theirs to their callers.
spec fn passed_to(callers: [Node], node: Int, first: Int) -> Int {
  decreases node

  if node < first or not (0 < node < callers.size and callers[node] < node) { return node }
  passed_to(callers, callers[node], first)
}

// The time that has got to a node by then.
spec fn gathered(callers: [Node], ledger: Ledger, node: Int, first: Int) -> Int {
  range_list(0, callers.size).sum(other => {
    if passed_to(callers, other, first) == node { time_at(ledger, other) } else { 0 }
  })
}

proof fn nothing_is_gathered_at_first(callers: [Node], ledger: Ledger, node: Int) {
  require 0 <= node < callers.size
  claim gathered(callers, ledger, node, callers.size) == time_at(ledger, node)

  sum_differs_at(
    range_list(0, callers.size),
    node,
    other => if passed_to(callers, other, callers.size) == node {
      time_at(ledger, other)
    } else {
      0
    },
    _ => 0,
  )
}

proof fn caller_gathers(callers: [Node], ledger: Ledger, node: Int, first: Int) {
  require is_tree(callers) and 0 <= node < first < callers.size

  spec passed = if callers[first] == node { gathered(callers, ledger, first, first + 1) } else { 0 }
  claim gathered(callers, ledger, node, first)
    == gathered(callers, ledger, node, first + 1) + passed

  prove every other in 0..callers.size {
    before = passed_to(callers, other, first + 1)
    passed_to(callers, other, first) == if before == first { callers[first] } else { before }
  }
}

proof fn time_passes_through_prefixes(table: FrameTable, node: Int, other: Int) {
  require 0 <= node <= table.size and 0 <= other <= table.size
  claim (passed_to(table.callers(), other, node + 1) == node)
    == table.stacks[node].is_prefix_of(table.stacks[other])
  decreases other

  if other != root {
    time_passes_through_prefixes(table, node, table.callers()[other])
  }
}

proof fn all_is_gathered(table: FrameTable, ledger: Ledger, node: Int) {
  require 0 <= node <= table.size
  claim gathered(table.callers(), ledger, node, node + 1) == weight(table, ledger, node)

  prove every other in 0..=table.size {
    (passed_to(table.callers(), other, node + 1) == node)
      == table.stacks[node].is_prefix_of(table.stacks[other])
  } by {
    time_passes_through_prefixes(table, node, other)
  }
}

proof fn gathered_is_within_total(callers: [Node], ledger: Ledger, node: Int, first: Int) {
  require callers.size <= ledger.charged.size
  claim 0 <= gathered(callers, ledger, node, first) <= ledger.total

  spec all = range_list(0, callers.size).sum(other => time_at(ledger, other))
  prove all == ledger.charged[..callers.size].sum(times => times.whole + times.shortened)
}

pub proof fn weight_is_within_total(table: FrameTable, ledger: Ledger, node: Int) {
  require 0 <= node <= table.size < ledger.charged.size
  claim 0 <= weight(table, ledger, node) <= ledger.total

  all_is_gathered(table, ledger, node)
  gathered_is_within_total(table.callers(), ledger, node, node + 1)
}

proof fn gathered_is_time(table: FrameTable, ledger: Ledger, node: Int, first: Int) {
  require table.size < ledger.charged.size and 0 <= node < first <= table.size + 1
  claim has_time_from(nodes_of(table, ledger), node, first)
    == (gathered(table.callers(), ledger, node, first) > 0)
  decreases table.size + 1 - first

  callers = table.callers()
  if first == callers.size {
    nothing_is_gathered_at_first(callers, ledger, node)
  } else {
    caller_gathers(callers, ledger, node, first)
    gathered_is_time(table, ledger, node, first + 1)
    gathered_is_time(table, ledger, first, first + 1)
  }
}

// A merge and a trim agree on which frames have time.
pub proof fn weight_is_time(table: FrameTable, ledger: Ledger, node: Int) {
  require 0 <= node <= table.size < ledger.charged.size
  claim has_time(nodes_of(table, ledger), node) == (weight(table, ledger, node) > 0)

  gathered_is_time(table, ledger, node, node + 1)
  all_is_gathered(table, ledger, node)
}

pub proof fn caller_ranks_as_high(table: FrameTable, ledger: Ledger, held: [Handle], node: Int) {
  require 1 <= node <= table.size

  spec caller = table.callers()[node]
  claim weight(table, ledger, caller) >= weight(table, ledger, node)
  claim if is_held(table, held, node) { is_held(table, held, caller) }
}

spec fn has_held_rank(ranks: [Scratch], node: Int) -> Bool {
  node == root or (0 < node < ranks.size and ranks[node].get() == held_rank)
}

// Whether only held frames have the held rank, and each one's caller has too, unless it's the next.
spec fn are_partly_held(
  ranks: [Scratch],
  weights: [Scratch],
  table: FrameTable,
  held: [Handle],
  next: Int,
) -> Bool {
  ranks.size == weights.size == table.size + 1 and every node in 1..ranks.size {
    caller = table.callers()[node]
    if ranks[node].get() == held_rank {
      is_held(table, held, node) and (caller == next or has_held_rank(ranks, caller))
    } else {
      ranks[node].get() == weights[node].get()
    }
  }
}

proof fn prefix_has_held_rank(
  ranks: [Scratch],
  weights: [Scratch],
  table: FrameTable,
  held: [Handle],
  prefix: Int,
  node: Int,
) {
  require are_partly_held(ranks, weights, table, held, root) and has_held_rank(ranks, node)
  require 0 <= prefix <= table.size and table.stacks[prefix].is_prefix_of(table.stacks[node])
  claim has_held_rank(ranks, prefix)
  decreases node

  if node != root and node != prefix {
    prefix_has_held_rank(ranks, weights, table, held, prefix, table.callers()[node])
  }
}
