// Drops the lightest frames from a table, and gives their time to the stacks that are kept.

part proofs/trimming

import ./frame_table { FrameTable, is_renumbering, kept_nodes }
import ./handle { Handle, Node, root }
import ./handle_map { HandleMap, time_given_by }
import ./ledger { Ledger, unused_tallies_can_be_cleared }
import ./node_list { nodes_of }
import ./ranking { Cutoff, frames_above, frames_held, held_rank, is_held, weight }
import ./tree_walk { Scratch }

// The most frames that a trim keeps.
pub type FrameLimit = Int where it >= 0

pub data HeldDontFit { needed: Int, limit: FrameLimit }

HeldDontFit is Shown {
  fn text(self) -> Text {
    "the held stacks need {@needed} frames, and the trim's limit is {@limit}"
  }
}

pub data HeldOutOfRange { handle: Handle }

HeldOutOfRange is Shown {
  fn text(self) -> Text {
    "the held handle {@handle.number} is out of the depot's range"
  }
}

// Whether each held frame is kept, and each other kept frame is heavier than each dropped one, or
// is as heavy and was stored first.
pub spec fn keeps_best(
  handles: [Handle],
  table: FrameTable,
  ledger: Ledger,
  held: [Handle],
) -> Bool {
  handles.size == table.size + 1 and every dropped in 1..handles.size {
    if handles[dropped].is_shortened() {
      not is_held(table, held, dropped) and every kept in 1..handles.size {
        if not handles[kept].is_shortened() and not is_held(table, held, kept) {
          lead = weight(table, ledger, kept) - weight(table, ledger, dropped)
          lead > 0 or (lead == 0 and kept < dropped)
        }
      }
    }
  }
}

// Returns each node's new handle. It changes only the scratch space, so a trim can still be
// refused.
pub fn choose(
  edit scratch: [Scratch],
  table: FrameTable,
  ledger: Ledger,
  limit: FrameLimit,
  held: [Handle],
) -> HandleMap fails HeldOutOfRange | HeldDontFit {
  proved require ledger.agrees_with(table.tallies())
  spec are_in_range = held.all(handle => handle.node() <= table.size)
  claim (fails HeldOutOfRange) == not are_in_range
  claim (fails HeldDontFit) == (are_in_range and frames_held(table, held) > limit)
  claim if succeeds {
    result.nodes == nodes_of(table, ledger)
      and is_renumbering(result.handles, table.callers())
      and kept_nodes(result.handles).size == min(limit, table.size) + 1
      and keeps_best(result.handles, table, ledger, held)
  }

  for handle in held {
    if handle.node() > table.size { fail HeldOutOfRange { handle } }
  }

  edit ranks = scratch[..=table.size]
  ranking.weigh(edit ranks, table, ledger)
  prove every node in 0..ranks.size { 0 <= weight(table, ledger, node) <= ledger.total } by {
    ranking.weight_is_within_total(table, ledger, node)
  }

  needed = ranking.hold(edit ranks, table, held)
  if needed > limit { fail HeldDontFit { needed, limit } }
  proof count_same(
    range_list(1, ranks.size),
    node => is_held(table, held, node),
    node => ranks[node].get() > ledger.total,
  )
  cutoff = ranking.find_cutoff(ranks, limit, ledger.total)
  prove are_highest_first(ranks, table.callers()) by {
    prove every node in 1..ranks.size {
      table.callers()[node] == root or ranks[table.callers()[node]].get() >= ranks[node].get()
    } by {
      ranking.caller_ranks_as_high(table, ledger, held, node)
    }
  }

  handles = new_handles(ranks, table, cutoff)
  proof ties_are_counted(ranks, cutoff.rank)
  HandleMap.new(handles, proof_only(nodes_of(table, ledger)), order: proof_only([]))
}

// A node that makes the cutoff gets the next number. Any other gets its caller's, with a mark.
fn new_handles(ranks: [Scratch], table: FrameTable, cutoff: Cutoff) -> List<Handle> {
  proved require ranks.size == table.size + 1 and are_highest_first(ranks, table.callers())
  proved require cutoff.ties >= 0
  claim result.size == ranks.size and is_renumbering(result, table.callers())
  claim follows_cutoff(result, ranks, cutoff.rank)
  claim kept_nodes(result).size - 1
    == frames_above(ranks, cutoff.rank)
      + min(cutoff.ties, ties_before(ranks, cutoff.rank, ranks.size))

  var handles = List<Handle>(), last = root, ties = cutoff.ties
  handles.reserve_exact(ranks.size)
  handles.push(Handle.whole(root))
  for node in root + 1..table.size + 1 {
    invariant handles.size == node and last + 1 == kept_nodes(handles).size
    invariant is_renumbering(handles, table.callers())
      and follows_cutoff(handles, ranks, cutoff.rank)
    invariant ties == max(cutoff.ties - ties_before(ranks, cutoff.rank, node), 0)
    invariant last
      == range_list(1, node).count(earlier => ranks[earlier].get() > cutoff.rank)
        + cutoff.ties
        - ties
    invariant ties == 0 or every earlier in 1..node {
      if handles[earlier].is_shortened() { ranks[earlier].get() < cutoff.rank }
    }

    spec before = handles
    rank = ranks[node].get()
    wins_tie = rank == cutoff.rank and ties > 0
    if wins_tie { ties -= 1 }
    if wins_tie or rank > cutoff.rank {
      last += 1
      handles.push(Handle.whole(last))
    } else {
      handles.push(Handle.shortened(handles[table.caller(node)].node()))
    }

    proof frame_table.renumbering_grows(before, handles[node], table.callers())
  }

  handles
}

// Whether each of an earlier table's stacks has its own handle in this one, or else the marked
// handle of the longest prefix that was kept.
pub spec fn are_moved(handles: [Handle], earlier: FrameTable, table: FrameTable) -> Bool {
  handles.size == earlier.size + 1
    and every node, handle in handles { table.stands_for(handle, earlier.stacks[node]) }
}

// Moves each node and its time to its new handle.
pub fn apply(map: HandleMap, edit table: FrameTable, edit ledger: Ledger) {
  proved require ledger.agrees_with(table.tallies()) and map.nodes == nodes_of(table, ledger)
  proved require map.handles.size == table.size + 1 and is_renumbering(map.handles, table.callers())
  claim ledger.agrees_with(table.tallies()) and table.capacity() == (old table).capacity()
  claim table.size + 1 == kept_nodes(map.handles).size and are_moved(map.handles, old table, table)
  claim ledger.total == old ledger.total
  claim every handle: Handle { ledger.charged_to(handle) == map.time_given_to(handle) }

  move_times(map, edit table, edit ledger)
  proof nothing_is_given_past(map, map.handles.size, kept_nodes(map.handles).size)
  spec tallies = table.tallies()
  table.renumber(map.handles)
  proof unused_tallies_can_be_cleared(ledger, tallies, table.tallies(), table.size)
}

// No node's number rises, so time only goes to a node whose own has already been moved.
fn move_times(map: HandleMap, edit table: FrameTable, edit ledger: Ledger) {
  proved require ledger.agrees_with(table.tallies()) and map.nodes == nodes_of(table, ledger)
  proved require map.handles.size == table.size + 1
  proved require every node, handle in map.handles { handle.node() <= node }
  claim ledger.agrees_with(table.tallies()) and table.has_same_stacks(old table)
  claim ledger.total == old ledger.total
  claim every handle: Handle { ledger.charged_to(handle) == map.time_given_to(handle) }

  for node in root..table.size + 1 {
    invariant ledger.agrees_with(table.tallies()) and table.has_same_stacks(old table)
    invariant ledger.total == old ledger.total
    invariant every handle: Handle {
      ledger.charged_to(handle)
        == time_given_before(map, node, handle)
          + (if handle.node() >= node { (old ledger).charged_to(handle) } else { 0 })
    }

    proof nothing_is_given_past(map, node, node)
    times = ledger.withdraw(edit table, node)
    prove times == map.nodes[node].times by {
      prove times.whole == (old ledger).charged_to(Handle.whole(node))
      prove times.shortened == (old ledger).charged_to(Handle.shortened(node))
    }

    ledger.charge_times(edit table, map.handles[node], times)
  }
}
