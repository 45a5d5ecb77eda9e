// Converts another run's times into this depot's unit.

import ./ledger { NodeTimes, Time, TimeOverflow }

pub type UnitCount = Int where 1 <= it < 1 << 32

// So many of this depot's units for so many of the other's.
pub data Rate { ours: UnitCount, theirs: UnitCount }

pub const one_for_one = Rate { ours: 1, theirs: 1 }

// Returns the nearest whole number of our units, with a half going up.
internal fn Rate.convert(self, time: Time) -> Time fails TimeOverflow {
  time.mul_div(@ours, @theirs, :half_up) else fail TimeOverflow {}
}

// Converts a run's times, one after another. If each were rounded alone, a run of many short times
// could lose all of them. So this rounds their running total, and each gets what it adds to that.
pub type Converter { rate: Rate, their_total: Time = 0, our_total: Time = 0 }

pub fn Converter.new(rate: Rate) -> Converter { Converter { rate } }

pub fn Converter.changes_times(self) -> Bool { @rate.ours != @rate.theirs }

// The caller has to have checked that the run's total can be converted.
pub inline fn Converter.convert(edit self, times: NodeTimes) -> NodeTimes {
  whole = @convert_time(times.whole)
  NodeTimes { whole, shortened: @convert_time(times.shortened) }
}

inline fn Converter.convert_time(edit self, time: Time) -> Time {
  if time == 0 { return 0 }
  before = @our_total
  @their_total += time
  @our_total = @rate.convert(@their_total) catch _ { panic("the run's total was checked") }
  @our_total - before
}
