// Why a trim loses no time, and keeps the best frames.

part of trimming

// The time that the map's first nodes give to a handle.
spec fn time_given_before(map: HandleMap, count: Int, handle: Handle) -> Int {
  range_list(0, count).sum(node => time_given_by(map.handles, map.nodes, node, handle))
}

proof fn nothing_is_given_past(map: HandleMap, count: Int, end: Int) {
  require 0 <= count <= map.handles.size
    and every node in 0..count { map.handles[node].node() < end }
  claim every handle: Handle {
    if handle.node() >= end { time_given_before(map, count, handle) == 0 }
  }
}

spec fn are_highest_first(ranks: [Scratch], callers: [Node]) -> Bool {
  ranks.size == callers.size and every node in 1..ranks.size {
    callers[node] < node
      and (callers[node] == root or ranks[callers[node]].get() >= ranks[node].get())
  }
}

// Whether the frames above a rank are kept and those below aren't, and no tie is kept after one
// that's dropped.
spec fn follows_cutoff(handles: [Handle], ranks: [Scratch], cutoff: Int) -> Bool {
  handles.size <= ranks.size and every node in 1..handles.size {
    rank = ranks[node].get()
    if handles[node].is_shortened() {
      rank <= cutoff
    } else {
      rank >= cutoff and every earlier in 1..node {
        if handles[earlier].is_shortened() { ranks[earlier].get() < rank }
      }
    }
  }
}

spec fn ties_before(ranks: [Scratch], rank: Int, end: Int) -> Int {
  require end <= ranks.size

  range_list(1, end).count(node => ranks[node].get() == rank)
}

proof fn ties_are_counted(ranks: [Scratch], rank: Int) {
  require ranks.size >= 1
  claim frames_above(ranks, rank - 1)
    == frames_above(ranks, rank) + ties_before(ranks, rank, ranks.size)
  claim frames_above(ranks, rank - 1) < ranks.size
  claim if rank == 0 { frames_above(ranks, rank - 1) == ranks.size - 1 }
}
