// Decides which frames a trim keeps, in the space that a report's walk uses at other times.
//
// A frame's rank is its weight, or is above every weight if a held handle needs it. A caller ranks
// at least as high as its callees and was stored before them, so the best frames always include
// their callers.

part proofs/ranking

import ./frame_table { FrameTable, is_tree }
import ./handle { Handle, Node, root }
import ./ledger { Ledger, Time }
import ./node_list { has_time, has_time_from, nodes_of }
import ./tree_walk { Scratch }

// No weight is this high, since a depot's total time fits in an Int.
pub const held_rank: u64 = 1 << 63

// The time, whole or shortened, of a node's stack and of every stored stack that begins with it.
pub spec fn weight(table: FrameTable, ledger: Ledger, node: Int) -> Int {
  require 0 <= node <= table.size

  range_list(0, table.size + 1).sum(other => {
    if table.stacks[node].is_prefix_of(table.stacks[other]) { time_at(ledger, other) } else { 0 }
  })
}

pub spec fn time_at(ledger: Ledger, node: Int) -> Int {
  claim result >= 0

  times = ledger.charged.get(node) else return 0
  times.whole + times.shortened
}

// Whether a node's stack is a held handle's, or a prefix of one.
pub spec fn is_held(table: FrameTable, held: [Handle], node: Int) -> Bool {
  require 0 <= node <= table.size

  any handle in held {
    handle.node() <= table.size and table.stacks[node].is_prefix_of(table.stacks[handle.node()])
  }
}

pub spec fn frames_held(table: FrameTable, held: [Handle]) -> Int {
  range_list(1, table.size + 1).count(node => is_held(table, held, node))
}

// How many frames rank above this.
pub spec fn frames_above(ranks: [Scratch], rank: Int) -> Int {
  range_list(1, ranks.size).count(node => ranks[node].get() > rank)
}

// Ranks each node by its weight.
pub fn weigh(edit ranks: [Scratch], table: FrameTable, ledger: Ledger) {
  proved require ranks.size == table.size + 1 and ledger.agrees_with(table.tallies())
  claim never panics
  claim every node, rank in ranks { rank.get() == weight(table, ledger, node) }

  spec callers = table.callers()
  for node in root..table.size + 1 {
    invariant every earlier in 0..node { ranks[earlier].get() == time_at(ledger, earlier) }

    ranks[node].set(u64(ledger.times_at(table, node).sum()))
  }

  prove every node, rank in ranks { rank.get() == gathered(callers, ledger, node, ranks.size) } by {
    nothing_is_gathered_at_first(callers, ledger, node)
  }

  // Callees come after their callers, so a node's weight is complete before it's passed on.
  for node in reverse root + 1..table.size + 1 {
    // The nodes that are done have their weights, and the rest have what those have passed on.
    invariant every at in node..ranks.size { ranks[at].get() == weight(table, ledger, at) }
    invariant every at in 0..node { ranks[at].get() == gathered(callers, ledger, at, node) }

    caller = table.caller(node)
    proof gathered_is_within_total(callers, ledger, node, node + 1)
    ranks[caller].set(ranks[caller].get() + ranks[node].get())
    proof all_is_gathered(table, ledger, node)
    prove every at in 0..node { ranks[at].get() == gathered(callers, ledger, at, node) } by {
      caller_gathers(callers, ledger, at, node)
    }
  }
}

// Ranks the held stacks' frames above all others, and returns how many there are.
pub fn hold(edit ranks: [Scratch], table: FrameTable, held: [Handle]) -> Int {
  proved require ranks.size == table.size + 1 and held.all(handle => handle.node() <= table.size)
  proved require every rank in ranks { rank.get() < held_rank }
  claim result == frames_held(table, held)
  claim every node in 1..ranks.size {
    ranks[node].get()
      == if is_held(table, held, node) { held_rank } else { (old ranks)[node].get() }
  }

  var count = 0
  for at, handle in held {
    invariant count == frames_above(ranks, held_rank - 1)
    invariant every earlier in held[..at] { has_held_rank(ranks, earlier.node()) }

    // Stopping at a frame that's already held means that none is climbed past twice.
    var node = handle.node()
    while node != root and ranks[node].get() != held_rank {
      invariant node <= table.size and is_held(table, held, node)
      invariant count == frames_above(ranks, held_rank - 1)
      invariant are_partly_held(ranks, old ranks, table, held, node)
      invariant every earlier in held[..at] { has_held_rank(ranks, earlier.node()) }
      invariant node == handle.node() or has_held_rank(ranks, handle.node())
      decreases node

      spec before = ranks
      ranks[node].set(held_rank)
      proof count_differs_at(
        range_list(1, ranks.size),
        node - 1,
        other => ranks[other].get() > held_rank - 1,
        other => before[other].get() > held_rank - 1,
      )
      count += 1
      node = table.caller(node)
    }
  }

  prove every node in 1..ranks.size {
    is_held(table, held, node) == has_held_rank(ranks, node)
  } by {
    prove every handle in held {
      if table.stacks[node].is_prefix_of(table.stacks[handle.node()]) { has_held_rank(ranks, node) }
    } by {
      prefix_has_held_rank(ranks, old ranks, table, held, node, handle.node())
    }
  }

  proof count_same(
    range_list(1, ranks.size),
    node => is_held(table, held, node),
    node => ranks[node].get() > held_rank - 1,
  )

  count
}

// The best frames are all that rank higher than this, and the first few that tie with it.
pub data Cutoff { rank: u64, ties: Int }

// Finds the lowest rank that at most limit frames are above. Bisecting needs no more space, and at
// most 63 passes, whatever the ranks are.
pub fn find_cutoff(ranks: [Scratch], limit: Int, total_time: Time) -> Cutoff {
  proved require ranks.size >= 1 and frames_above(ranks, total_time) <= limit
  claim result.rank <= total_time and result.ties == limit - frames_above(ranks, result.rank) >= 0
  claim result.rank == 0 or frames_above(ranks, result.rank - 1) > limit

  var low: u64 = 0, high = u64(total_time)
  while low < high {
    // Few enough frames are above high, and too many are above any rank below low.
    invariant low <= high <= total_time and frames_above(ranks, high) <= limit
    invariant low == 0 or frames_above(ranks, low - 1) > limit

    middle = low + (high - low) / 2
    if count_above(ranks, middle) > limit { low = middle + 1 } else { high = middle }
  }

  Cutoff { rank: high, ties: limit - count_above(ranks, high) }
}

simd fn count_above(ranks: [Scratch], rank: u64) -> Int {
  proved require ranks.size >= 1
  claim result == frames_above(ranks, rank)

  ranks[root + 1..].count(other => other.get() > rank)
}
