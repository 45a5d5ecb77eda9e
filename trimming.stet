// Drops the lightest frames from a table, and gives their time to the stacks that are kept.

part proofs/trimming

import ./frame_table { FrameTable, is_renumbering, kept_nodes }
import ./handle { Handle, root }
import ./ledger { Ledger, unused_tallies_can_be_cleared }
import ./merging { HandleMap }
import ./ranking { Cutoff }
import ./saved
import ./tree_walk { Scratch }

// The most frames that a trim keeps.
pub type FrameLimit = Int where it >= 0

pub data HeldDontFit { needed: Int, limit: FrameLimit }

HeldDontFit is Shown {
  fn text(self) -> Text {
    "the held stacks need {@needed} frames, and the trim's limit is {@limit}"
  }
}

pub data HeldOutOfRange { handle: Handle }

HeldOutOfRange is Shown {
  fn text(self) -> Text {
    "the held handle {@handle.number} is out of the depot's range"
  }
}

// Returns each node's new handle. It changes only the scratch space, so a trim can still be
// refused.
pub fn choose(
  edit scratch: [Scratch],
  table: FrameTable,
  ledger: Ledger,
  limit: FrameLimit,
  held: [Handle],
) -> HandleMap fails HeldOutOfRange | HeldDontFit {
  for handle in held {
    if handle.node() > table.size { fail HeldOutOfRange { handle } }
  }

  edit ranks = scratch[..=table.size]
  ranking.weigh(edit ranks, table, ledger)
  needed = ranking.hold(edit ranks, table, held)
  if needed > limit { fail HeldDontFit { needed, limit } }
  handles = new_handles(ranks, table, ranking.find_cutoff(ranks, limit, ledger.total))
  HandleMap.new(handles, proof_only(saved.nodes_of(table, ledger)))
}

// A node that makes the cutoff gets the next number. Any other gets its caller's, with a mark.
fn new_handles(ranks: [Scratch], table: FrameTable, cutoff: Cutoff) -> List<Handle> {
  var handles = List<Handle>(), last = root, ties = cutoff.ties
  handles.reserve_exact(ranks.size)
  handles.push(Handle.whole(root))
  for node in root + 1..table.size + 1 {
    rank = ranks[node].get()
    wins_tie = rank == cutoff.rank and ties > 0
    if wins_tie { ties -= 1 }
    if wins_tie or rank > cutoff.rank {
      last += 1
      handles.push(Handle.whole(last))
    } else {
      handles.push(Handle.shortened(handles[table.caller(node)].node()))
    }
  }

  handles
}

// Whether each of an earlier table's stacks has its own handle in this one, or else the marked
// handle of the longest prefix that was kept.
pub spec fn are_moved(handles: [Handle], earlier: FrameTable, table: FrameTable) -> Bool {
  handles.size == earlier.size + 1
    and every node, handle in handles { table.stands_for(handle, earlier.stacks[node]) }
}

// Moves each node and its time to its new handle.
pub fn apply(map: HandleMap, edit table: FrameTable, edit ledger: Ledger) {
  proved require ledger.agrees_with(table.tallies()) and map.merged == saved.nodes_of(table, ledger)
  proved require map.handles.size == table.size + 1 and is_renumbering(map.handles, table.callers())
  claim ledger.agrees_with(table.tallies()) and table.capacity() == (old table).capacity()
  claim table.size + 1 == kept_nodes(map.handles).size and are_moved(map.handles, old table, table)
  claim ledger.total == old ledger.total
  claim every handle: Handle { ledger.charged_to(handle) == map.time_given_to(handle) }

  move_times(map, edit table, edit ledger)
  proof frame_table.stacks_decide_callers(table, old table)
  proof nothing_is_given_past(map, map.handles.size, kept_nodes(map.handles).size)
  spec tallies = table.tallies()
  table.renumber(map.handles)
  proof unused_tallies_can_be_cleared(ledger, tallies, table.tallies(), table.size)
}

// No node's number rises, so time only goes to a node whose own has already been moved.
fn move_times(map: HandleMap, edit table: FrameTable, edit ledger: Ledger) {
  proved require ledger.agrees_with(table.tallies()) and map.merged == saved.nodes_of(table, ledger)
  proved require map.handles.size == table.size + 1
  proved require every node, handle in map.handles { handle.node() <= node }
  claim ledger.agrees_with(table.tallies()) and table.has_same_stacks(old table)
  claim ledger.total == old ledger.total
  claim every handle: Handle { ledger.charged_to(handle) == map.time_given_to(handle) }

  for node in root..table.size + 1 {
    invariant ledger.agrees_with(table.tallies()) and table.has_same_stacks(old table)
    invariant ledger.total == old ledger.total
    invariant every handle: Handle {
      ledger.charged_to(handle)
        == time_given_before(map, node, handle)
          + (if handle.node() >= node { (old ledger).charged_to(handle) } else { 0 })
    }

    proof nothing_is_given_past(map, node, node)
    times = ledger.withdraw(edit table, node)
    prove times == map.merged[node].times by {
      prove times.whole == (old ledger).charged_to(Handle.whole(node))
      prove times.shortened == (old ledger).charged_to(Handle.shortened(node))
    }

    merging.charge(edit table, edit ledger, map.handles[node], times)
  }
}
