// The time that has been charged to each handle.

import ./frame_table { Capacity }
import ./handle { Handle, Node }

// Time in a unit of the caller's choice, such as nanoseconds, cycles or samples.
pub type Time = Int where it >= 0

// A depot's total time has to fit in an Int. That's 292 years of nanoseconds.
pub data TimeOverflow {}

TimeOverflow is Shown {
  fn text(self) -> Text { "the depot's total time would be over 2^63 - 1" }
}

pub const bytes_per_node = 2 * 8

pub type Ledger {
  // Indexed by a handle's number, so a node's whole and shortened times are side by side.
  times: List<Time>,
  pub readonly total: Time = 0,
  pub readonly shortened: Time = 0,
}

pub fn Ledger.new(capacity: Capacity) -> Ledger {
  Ledger { times: List<Time>.filled(2 * (capacity + 1), 0) }
}

pub fn Ledger.time_of(self, handle: Handle) -> Time { @times[handle.number] }

pub data NodeTimes { whole: Time, shortened: Time }

pub fn NodeTimes.sum(self) -> Time { @whole + @shortened }

pub fn Ledger.times_at(self, node: Node) -> NodeTimes {
  NodeTimes { whole: @time_of(Handle.whole(node)), shortened: @time_of(Handle.shortened(node)) }
}

// Call this before changing anything. No sum of charges can overflow if the total doesn't.
pub fn Ledger.check_room(self, time: Time) fails TimeOverflow {
  claim fails == (@total + time > Int.max_value())

  if time > Int.max_value() - @total { fail TimeOverflow {} }
}

pub inline fn Ledger.charge(edit self, handle: Handle, time: Time) {
  claim @total == old @total + time
  claim @time_of(handle) == (old self).time_of(handle) + time

  @times[handle.number] += time
  @total += time
  if handle.is_shortened() { @shortened += time }
}
