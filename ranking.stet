// Decides which frames a trim keeps, in the space that a report's walk uses at other times.
//
// A frame's rank is its weight, or is above every weight if a held handle needs it. A caller ranks
// at least as high as its callees and was stored before them, so the best frames always include
// their callers.

import ./frame_table { FrameTable }
import ./handle { Handle, root }
import ./ledger { Ledger, Time }
import ./tree_walk { Scratch }

// No weight is this high, since a depot's total time fits in an Int.
const held_rank: u64 = 1 << 63

// Ranks each node by the time of its stack and of all that begin with it.
pub fn weigh(edit ranks: [Scratch], table: FrameTable, ledger: Ledger) {
  for node in root..table.size + 1 { ranks[node].set(u64(ledger.times_at(table, node).sum())) }

  // Callees come after their callers, so a node's weight is complete before it's passed on.
  for node in reverse root + 1..table.size + 1 {
    caller = table.caller(node)
    ranks[caller].set(ranks[caller].get() + ranks[node].get())
  }
}

// Ranks the held stacks' frames above all others, and returns how many there are.
pub fn hold(edit ranks: [Scratch], table: FrameTable, held: [Handle]) -> Int {
  var count = 0
  for handle in held {
    // Stopping at a frame that's already held means that none is climbed past twice.
    var node = handle.node()
    while node != root and ranks[node].get() != held_rank {
      ranks[node].set(held_rank)
      count += 1
      node = table.caller(node)
    }
  }

  count
}

// The best frames are all that rank higher than this, and the first few that tie with it.
pub data Cutoff { rank: u64, ties: Int }

// Finds the lowest rank that at most limit frames are above. Bisecting needs no more space, and at
// most 63 passes, whatever the ranks are.
pub fn find_cutoff(ranks: [Scratch], limit: Int, total_time: Time) -> Cutoff {
  var low: u64 = 0, high = u64(total_time)
  while low < high {
    middle = low + (high - low) / 2
    if count_above(ranks, middle) > limit { low = middle + 1 } else { high = middle }
  }

  Cutoff { rank: high, ties: limit - count_above(ranks, high) }
}

simd fn count_above(ranks: [Scratch], rank: u64) -> Int {
  ranks[root + 1..].count(other => other.get() > rank)
}
