// Why a trim loses no time, and keeps the best frames.

part of trimming

// The time that the map's first nodes give to a handle.
spec fn time_given_before(map: HandleMap, count: Int, handle: Handle) -> Int {
  range_list(0, count).sum(node => map.time_given_by(node, handle))
}

proof fn nothing_is_given_past(map: HandleMap, count: Int, end: Int) {
  require 0 <= count <= map.handles.size
    and every node in 0..count { map.handles[node].node() < end }
  claim every handle: Handle {
    if handle.node() >= end { time_given_before(map, count, handle) == 0 }
  }
}
