// Drops the lightest frames from a table, and gives their time to the stacks that are kept.

import ./frame_table { FrameTable }
import ./handle { Handle, root }
import ./ledger { Ledger }
import ./merging { HandleMap }
import ./ranking { Cutoff }
import ./saved
import ./tree_walk { Scratch }

// The most frames that a trim keeps.
pub type FrameLimit = Int where it >= 0

pub data HeldDontFit { needed: Int, limit: FrameLimit }

HeldDontFit is Shown {
  fn text(self) -> Text {
    "the held stacks need {@needed} frames, and the trim's limit is {@limit}"
  }
}

pub data HeldOutOfRange { handle: Handle }

HeldOutOfRange is Shown {
  fn text(self) -> Text {
    "the held handle {@handle.number} is out of the depot's range"
  }
}

// Returns each node's new handle. It changes only the scratch space, so a trim can still be
// refused.
pub fn choose(
  edit scratch: [Scratch],
  table: FrameTable,
  ledger: Ledger,
  limit: FrameLimit,
  held: [Handle],
) -> List<Handle> fails HeldOutOfRange | HeldDontFit {
  for handle in held {
    if handle.node() > table.size { fail HeldOutOfRange { handle } }
  }

  edit ranks = scratch[..=table.size]
  ranking.weigh(edit ranks, table, ledger)
  needed = ranking.hold(edit ranks, table, held)
  if needed > limit { fail HeldDontFit { needed, limit } }
  new_handles(ranks, table, ranking.find_cutoff(ranks, limit, ledger.total))
}

// A node that makes the cutoff gets the next number. Any other gets its caller's, with a mark.
fn new_handles(ranks: [Scratch], table: FrameTable, cutoff: Cutoff) -> List<Handle> {
  var handles = List<Handle>(), last = root, ties = cutoff.ties
  handles.reserve_exact(ranks.size)
  handles.push(Handle.whole(root))
  for node in root + 1..table.size + 1 {
    rank = ranks[node].get()
    wins_tie = rank == cutoff.rank and ties > 0
    if wins_tie { ties -= 1 }
    if wins_tie or rank > cutoff.rank {
      last += 1
      handles.push(Handle.whole(last))
    } else {
      handles.push(Handle.shortened(handles[table.caller(node)].node()))
    }
  }

  handles
}

// Moves each node and its time to its new handle.
pub fn apply(take handles: List<Handle>, edit table: FrameTable, edit ledger: Ledger) -> HandleMap {
  spec nodes = saved.nodes_of(table, ledger)

  // No node's number rises, so time only goes to a node whose own has already been moved.
  for node in root..table.size + 1 {
    times = ledger.withdraw(edit table, node)
    merging.charge(edit table, edit ledger, handles[node], times)
  }

  table.renumber(handles)
  HandleMap.new(handles, proof_only(nodes))
}
