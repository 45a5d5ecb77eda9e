// The time that has been charged to each handle.
//
// Most nodes have under 2^31 of whole time and no shortened time. All of that fits in the tally in
// the node's entry, and the lists here are never touched for them, so they cost no cache miss and
// no resident memory.

import ./frame_table { Capacity, FrameTable }
import ./handle { Handle, Node, max_capacity, root }

// Time in a unit of the caller's choice, such as nanoseconds, cycles or samples.
pub type Time = Int where it >= 0

// A depot's total time has to fit in an Int. That's 292 years of nanoseconds.
pub data TimeOverflow {}

TimeOverflow is Shown {
  fn text(self) -> Text { "the depot's total time would be over 2^63 - 1" }
}

const bytes_per_carry = 4
const bytes_per_shortened_time = 8
pub const ledger_bytes_per_node = bytes_per_carry + bytes_per_shortened_time

// A tally has the low 31 bits of its node's whole time, and a flag in its top bit, which is set if
// the lists have more for that node.
const has_more: u32 = 1 << 31
const tally_limit = 1 << 31

// Each call has to be given the same table.
pub type Ledger {
  // Indexed by node. A carry is the rest of the whole time, in units of tally_limit.
  carries: List<u32>,
  shortened_times: List<Time>,
  // The last shortened charge waits here until the next, while its place in the list is loaded.
  waiting_node: Node = root,
  waiting_time: Time = 0,
  pub readonly total: Time = 0,
  pub readonly shortened: Time = 0,
  // All that has been charged to each node.
  pub readonly charged: ProofOnly<List<NodeTimes>>,
}
  claim @charged.size == @carries.size == @shortened_times.size and @waiting_node < @charged.size
  claim @total == @charged.sum(times => times.whole + times.shortened)
  claim @shortened == @charged.sum(times => times.shortened)
  claim every node, times in @charged {
    times.shortened
      == @shortened_times[node] + (if node == @waiting_node { @waiting_time } else { 0 })
  }

// Whether each tally has the rest of its node's time, and has its flag set if the lists have any.
pub spec fn Ledger.agrees_with(self, tallies: [u32]) -> Bool {
  tallies.size == @charged.size and every node, times in @charged {
    times.whole == @carries[node] * tally_limit + tallies[node] % has_more
      and (tallies[node] >= has_more or (@carries[node] == 0 and times.shortened == 0))
  }
}

pub fn Ledger.new(capacity: Capacity) -> Ledger {
  claim result.total == 0 and result.charged.size == capacity + 1
  claim every tallies: List<u32> {
    if tallies.size == capacity + 1 and tallies.all(tally => tally == 0) {
      result.agrees_with(tallies)
    }
  }

  Ledger {
    carries: List.filled(capacity + 1, u32(0)),
    shortened_times: List<Time>.filled(capacity + 1, 0),
    charged: proof_only(range_list(0, capacity + 1).map(_ => NodeTimes { whole: 0, shortened: 0 })),
  }
}

inline fn Ledger.shortened_time_at(self, node: Node) -> Time {
  @shortened_times[node] + (if node == @waiting_node { @waiting_time } else { 0 })
}

pub data NodeTimes { whole: Time, shortened: Time }

pub const no_times = NodeTimes { whole: 0, shortened: 0 }

pub fn NodeTimes.sum(self) -> Time { @whole + @shortened }

// All that has been charged to this very handle, which is 0 if its node isn't stored yet.
pub spec fn Ledger.charged_to(self, handle: Handle) -> Int {
  times = @charged.get(handle.node()) else return 0
  if handle.is_shortened() { times.shortened } else { times.whole }
}

pub inline fn Ledger.times_at(self, table: FrameTable, node: Node) -> NodeTimes {
  proved require @agrees_with(table.tallies()) and node <= table.size
  claim never panics
  claim result == @charged[node]

  tally = table.tally(node)
  if tally < has_more { return NodeTimes { whole: tally, shortened: 0 } }
  NodeTimes {
    whole: Int(@carries[node]) * tally_limit + Int(tally - has_more),
    shortened: @shortened_time_at(node),
  }
}

pub fn Ledger.time_of(self, table: FrameTable, handle: Handle) -> Time {
  proved require @agrees_with(table.tallies()) and handle.node() <= table.size
  claim never panics
  claim result == @charged_to(handle)

  times = @times_at(table, handle.node())
  if handle.is_shortened() { times.shortened } else { times.whole }
}

// Call this before changing anything. No sum of charges can overflow if the total doesn't.
pub fn Ledger.check_room(self, time: Time) fails TimeOverflow {
  claim fails == (@total + time > Int.max_value())

  if time > Int.max_value() - @total { fail TimeOverflow {} }
}

pub inline fn Ledger.charge(edit self, edit table: FrameTable, handle: Handle, time: Time) {
  proved require @agrees_with(table.tallies()) and handle.node() <= table.size
  proved require @total + time <= Int.max_value()
  claim never panics
  claim @agrees_with(table.tallies()) and table.has_same_stacks(old table)
  claim @total == old @total + time
  claim @time_of(table, handle) == (old self).time_of(old table, handle) + time
  claim @shortened == old @shortened + (if handle.is_shortened() { time } else { 0 })

  // No other handle's time changes.
  claim every other: Handle {
    other == handle or @charged_to(other) == (old self).charged_to(other)
  }

  node = handle.node()
  tally = table.tally(node)
  spec was = @charged[node]
  prove was.whole + was.shortened <= @total
  @total += time
  if handle.is_shortened() {
    @charged =
      proof_only(@charged.with_item_at(node, NodeTimes { ..was, shortened: was.shortened + time }))
    @shortened += time
    @shortened_times[@waiting_node] += @waiting_time
    @shortened_times.prefetch(node)
    (@waiting_node, @waiting_time) = (node, time)
    table.set_tally(node, tally | has_more)
    return
  }

  @charged = proof_only(@charged.with_item_at(node, NodeTimes { ..was, whole: was.whole + time }))
  sum = Int(tally % has_more) + time
  if sum < tally_limit {
    table.set_tally(node, tally + u32(time))
  } else {
    @carries[node] += u32(sum / tally_limit)
    table.set_tally(node, u32(sum % tally_limit) + has_more)
  }
}

// What goes to a handle from a node that was placed here. Shortened time stays marked.
pub spec fn share(placed: Handle, times: NodeTimes, handle: Handle) -> Int {
  (if handle == placed { times.whole } else { 0 })
    + (if handle.is_shortened() and handle.node() == placed.node() { times.shortened } else { 0 })
}

// Charges a node's times to the handle that a merge or a trim has made of it.
pub inline fn Ledger.charge_times(
  edit self,
  edit table: FrameTable,
  handle: Handle,
  times: NodeTimes,
) {
  proved require @agrees_with(table.tallies()) and handle.node() <= table.size
  proved require @total + times.whole + times.shortened <= Int.max_value()
  claim @agrees_with(table.tallies()) and table.has_same_stacks(old table)
  claim @total == old @total + times.whole + times.shortened
  claim every other: Handle {
    @charged_to(other) == (old self).charged_to(other) + share(handle, times, other)
  }

  if times.whole > 0 { @charge(edit table, handle, times.whole) }
  if times.shortened > 0 {
    @charge(edit table, Handle.shortened(handle.node()), times.shortened)
  }
}

// Removes all that has been charged to a node, and returns it.
pub inline fn Ledger.withdraw(edit self, edit table: FrameTable, node: Node) -> NodeTimes {
  proved require @agrees_with(table.tallies()) and node <= table.size
  claim never panics
  claim @agrees_with(table.tallies()) and table.has_same_stacks(old table)
  claim result == (old @charged)[node] and @charged == (old @charged).with_item_at(node, no_times)

  times = @times_at(table, node)
  if table.tally(node) >= has_more {
    @carries[node] = 0
    @shortened_times[node] = 0
    if node == @waiting_node { @waiting_time = 0 }
  }

  table.set_tally(node, 0)
  @total -= times.sum()
  @shortened -= times.shortened
  @charged = proof_only(@charged.with_item_at(node, no_times))
  times
}

pub proof fn unused_tallies_can_be_cleared(
  ledger: Ledger,
  tallies: [u32],
  cleared: [u32],
  last: Node,
) {
  require ledger.agrees_with(tallies)
    and cleared.size == tallies.size
    and tallies.size <= max_capacity + 1
  require every handle: Handle { handle.node() <= last or ledger.charged_to(handle) == 0 }
  require every node, tally in cleared {
    tally == if node <= last { tallies[node] } else { 0 }
  }

  claim ledger.agrees_with(cleared)

  prove every node in last + 1..tallies.size { ledger.charged[node] == no_times } by {
    prove ledger.charged_to(Handle.whole(u32(node))) == 0
    prove ledger.charged_to(Handle.shortened(u32(node))) == 0
  }
}

// Sets every time to 0.
pub fn Ledger.clear(edit self, edit table: FrameTable) {
  proved require @agrees_with(table.tallies())
  claim @agrees_with(table.tallies()) and table.has_same_stacks(old table)
  claim every times in @charged { times == no_times }

  for node in root..table.size + 1 {
    invariant every earlier in 0..node { @charged[earlier] == no_times }

    _ = @withdraw(edit table, node)
  }
}
