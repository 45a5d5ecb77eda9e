// Converts another run's times into this depot's unit.

part proofs/rate

import ./ledger { NodeTimes, Time, TimeOverflow }

pub type UnitCount = Int where 1 <= it < 1 << 32

// So many of this depot's units for so many of the other's.
pub data Rate { ours: UnitCount, theirs: UnitCount }

pub const one_for_one = Rate { ours: 1, theirs: 1 }

// The nearest whole number of our units, with a half going up.
pub spec fn Rate.nearest(self, time: Int) -> Int {
  opaque

  claim result >= 0 and (time > 0 or result == 0)
  claim if @ours == @theirs and time >= 0 { result == time }

  (2 * max(time, 0) * @ours + @theirs) / (2 * @theirs)
}

// Whether a converted time is the exact one, or else the number just below or just above.
pub spec fn Rate.is_near(self, time: Int, converted: Int) -> Bool {
  (converted - 1) * @theirs < time * @ours < (converted + 1) * @theirs
}

// What a node's times add to the rounded total of the time before them. The limits here change
// nothing in a run whose converted total fits.
internal spec fn Rate.times_after(self, before: Int, times: NodeTimes) -> NodeTimes {
  middle = @nearest(before + times.whole)
  end = @nearest(before + times.whole + times.shortened)
  NodeTimes {
    whole: min(max(middle - @nearest(before), 0), Int.max_value()),
    shortened: min(max(end - middle, 0), Int.max_value()),
  }
}

internal fn Rate.convert(self, time: Time) -> Time fails TimeOverflow {
  claim never panics
  claim fails == (@nearest(time) > Int.max_value())
  claim if succeeds { result == @nearest(time) }

  time.mul_div(@ours, @theirs, :half_up) else fail TimeOverflow {}
}

// Converts a run's times, one after another. If each were rounded alone, a run of many short times
// could lose all of them. So this rounds their running total, and each gets what it adds to that.
pub type Converter {
  pub readonly rate: Rate,
  pub readonly their_total: Time = 0,
  our_total: Time = 0,
}
  claim @our_total == @rate.nearest(@their_total)

pub fn Converter.new(rate: Rate) -> Converter { Converter { rate } }

pub fn Converter.changes_times(self) -> Bool { @rate.ours != @rate.theirs }

pub inline fn Converter.convert(edit self, times: NodeTimes) -> NodeTimes {
  spec total = old @their_total + times.whole + times.shortened
  proved require max(total, @rate.nearest(total)) <= Int.max_value()
  claim never panics
  claim result == @rate.times_after(old @their_total, times)
  claim @their_total == total and @rate == old @rate

  whole = @convert_time(times.whole)
  NodeTimes { whole, shortened: @convert_time(times.shortened) }
}

inline fn Converter.convert_time(edit self, time: Time) -> Time {
  proved require max(@their_total + time, @rate.nearest(@their_total + time)) <= Int.max_value()
  claim never panics
  claim result == @our_total - old @our_total
  claim @their_total == old @their_total + time and @rate == old @rate

  if time == 0 { return 0 }
  before = @our_total
  @their_total += time
  @our_total = @rate.convert(@their_total) catch _ { never }
  @our_total - before
}
