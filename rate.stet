// Converts another run's times into this depot's unit.

part proofs/rate

import ./hashing
import ./ledger { NodeTimes, Time, TimeOverflow }

pub type UnitCount = Int where 1 <= it < 1 << 32

// So many of this depot's units for so many of the other's.
pub data Rate { ours: UnitCount, theirs: UnitCount }

pub const one_for_one = Rate { ours: 1, theirs: 1 }

// The nearest whole number of our units, with a half going up.
pub spec fn Rate.nearest(self, time: Int) -> Int {
  opaque

  claim result >= 0 and (time > 0 or result == 0)
  claim if @ours == @theirs and time >= 0 { result == time }

  (2 * max(time, 0) * @ours + @theirs) / (2 * @theirs)
}

// Whether a converted time is the exact one, or else the number just below or just above.
pub spec fn Rate.is_near(self, time: Int, converted: Int) -> Bool {
  (converted - 1) * @theirs < time * @ours < (converted + 1) * @theirs
}

// Converts a run's total, which is the only time that goes to the nearest unit.
fn Rate.round_total(self, total: Time) -> Time fails TimeOverflow {
  claim never panics
  claim fails == (@nearest(total) > Int.max_value())
  claim if succeeds { result == @nearest(total) }

  total.mul_div(@ours, @theirs, :half_up) else fail TimeOverflow {}
}

// Converts the next time of a run, given the rest of the run in both units, which includes that
// time. The two rests stay less than a unit apart, so they reach 0 together and the total is kept.
//
// Within that limit a draw decides, so that no place in a pattern is favored. Its odds make up for
// the lag, and over many draws a time that's 0.3 past a whole number goes up 3 times in 10. This is
// Chromy's sequential rounding.
inline fn Rate.draw_time(self, their_rest: Time, our_rest: Time, time: Time) -> Time {
  proved require time <= their_rest and @is_near(their_rest, our_rest)
  claim never panics
  claim @is_near(time, result) and @is_near(their_rest - time, our_rest - result)

  if time == 0 { return 0 }

  // These are in our units, multiplied by the rate's second number so that they're whole.
  exact = i128(time) * @ours
  fraction = Int(exact % @theirs)
  lag = Int(i128(our_rest) * @theirs - i128(their_rest) * @ours)

  draw = hashing.position(scramble(u64(their_rest)), @theirs - lag.abs())
  Int(exact / @theirs) + Int(draw < fraction + min(lag, 0))
}

// SplitMix64's mixer. With the tables' quicker hash, times that are powers of two keep a pattern.
inline fn scramble(key: u64) -> u32 {
  var bits = key *% 0x9e37_79b9_7f4a_7c15
  bits = (bits ^ (bits >> 30)) *% 0xbf58_476d_1ce4_e5b9
  bits = (bits ^ (bits >> 27)) *% 0x94d0_49bb_1331_11eb
  u32(bits >> 32)
}

// The same as draw_time, for any numbers. It only leaves a time as it is in a run whose total
// doesn't fit.
internal spec fn Rate.drawn_time(self, their_rest: Int, our_rest: Int, time: Time) -> Time {
  opaque

  fits = time <= their_rest <= Int.max_value() and 0 <= our_rest <= Int.max_value()
  if fits and @is_near(their_rest, our_rest) {
    @draw_time(their_rest, our_rest, time)
  } else {
    time
  }
}

internal spec fn Rate.drawn_times(
  self,
  their_rest: Int,
  our_rest: Int,
  times: NodeTimes,
) -> NodeTimes {
  whole = @drawn_time(their_rest, our_rest, times.whole)
  shortened = @drawn_time(their_rest - times.whole, our_rest - whole, times.shortened)
  NodeTimes { whole, shortened }
}

// Converts a run's times, one after another. If each were rounded alone, a run of many short times
// could lose all of them. So this rounds their total, and shares that out.
pub type Converter {
  pub readonly rate: Rate,
  // What's left of the run, in each unit.
  pub readonly their_rest: Time,
  pub readonly our_rest: Time,
}
  claim @rate.is_near(@their_rest, @our_rest)

pub fn Converter.new(rate: Rate, total: Time) -> Converter fails TimeOverflow {
  claim fails == (rate.nearest(total) > Int.max_value())
  claim if succeeds {
    result.rate == rate and result.their_rest == total and result.our_rest == rate.nearest(total)
  }

  Converter { rate, their_rest: total, our_rest: rate.round_total(total) }
}

pub fn Converter.changes_times(self) -> Bool { @rate.ours != @rate.theirs }

// Converts the next node's times, with its whole time first.
pub inline fn Converter.draw_times(edit self, times: NodeTimes) -> NodeTimes {
  proved require times.whole + times.shortened <= @their_rest
  claim never panics
  claim result == @rate.drawn_times(old @their_rest, old @our_rest, times) and @rate == old @rate
  claim @their_rest == old @their_rest - times.whole - times.shortened
  claim @our_rest == old @our_rest - result.whole - result.shortened

  whole = @draw_next(times.whole)
  NodeTimes { whole, shortened: @draw_next(times.shortened) }
}

inline fn Converter.draw_next(edit self, time: Time) -> Time {
  proved require time <= @their_rest
  claim never panics
  claim result == @rate.drawn_time(old @their_rest, old @our_rest, time) and @rate == old @rate
  claim @their_rest == old @their_rest - time and @our_rest == old @our_rest - result

  converted = @rate.draw_time(@their_rest, @our_rest, time)
  @their_rest -= time
  @our_rest -= converted
  converted
}
