// Why each time stays near its exact value, and equal rates give the same times.

part of rate

pub proof fn nearest_is_within_half(rate: Rate, time: Int) {
  require time >= 0
  claim -rate.theirs < 2 * (rate.nearest(time) * rate.theirs - time * rate.ours) <= rate.theirs
}

pub proof fn times_are_near(rate: Rate, their_rest: Int, our_rest: Int, times: NodeTimes) {
  require times.whole + times.shortened <= their_rest <= Int.max_value()
  require our_rest <= Int.max_value() and rate.is_near(their_rest, our_rest)

  spec converted = rate.drawn_times(their_rest, our_rest, times)
  claim rate.is_near(times.whole, converted.whole)
  claim rate.is_near(times.shortened, converted.shortened)
  claim rate.is_near(
    their_rest - times.whole - times.shortened,
    our_rest - converted.whole - converted.shortened,
  )
}

pub proof fn times_are_kept(rate: Rate, their_rest: Int, our_rest: Int, times: NodeTimes) {
  claim if rate.ours == rate.theirs { rate.drawn_times(their_rest, our_rest, times) == times }
}

pub proof fn equal_rates_round_alike(first: Rate, second: Rate, time: Int) {
  require first.ours * second.theirs == second.ours * first.theirs and time >= 0
  claim first.nearest(time) == second.nearest(time)

  // Both are within half a unit of the same number.
  nearest_is_within_half(first, time)
  nearest_is_within_half(second, time)
}

pub proof fn equal_rates_draw_alike(
  first: Rate,
  second: Rate,
  their_rest: Int,
  our_rest: Int,
  times: NodeTimes,
) {
  require first.ours * second.theirs == second.ours * first.theirs
  claim first.drawn_times(their_rest, our_rest, times)
    == second.drawn_times(their_rest, our_rest, times)

  whole = first.drawn_time(their_rest, our_rest, times.whole)
  equal_rates_step_alike(first, second, their_rest, our_rest, times.whole)
  equal_rates_step_alike(first, second, their_rest - times.whole, our_rest - whole, times.shortened)
}

proof fn equal_rates_step_alike(
  first: Rate,
  second: Rate,
  their_rest: Int,
  our_rest: Int,
  time: Time,
) {
  require first.ours * second.theirs == second.ours * first.theirs
  claim first.drawn_time(their_rest, our_rest, time)
    == second.drawn_time(their_rest, our_rest, time)

  fits = 0 < time <= their_rest <= Int.max_value() and 0 <= our_rest <= Int.max_value()
  if fits and first.is_near(their_rest, our_rest) {
    below = time * first.ours / first.theirs
    signs_agree(first, second, time, below)
    signs_agree(first, second, time, below + 1)

    // Whichever way the lag is, the draw asks whether some time is more than some of our units.
    draw = Int(scramble(u64(their_rest)))
    signs_agree(first, second, their_rest, our_rest)
    (theirs, ours) = if first.excess(their_rest, our_rest) <= 0 {
      (time * (1 << 32) - draw * their_rest, below * (1 << 32) + draw * (1 - our_rest))
    } else {
      (
        (time - their_rest) * (1 << 32) + draw * their_rest,
        (below - our_rest) * (1 << 32) + draw * (1 + our_rest),
      )
    }

    signs_agree(first, second, theirs, ours)
    draw_compares(first, their_rest, our_rest, time, below, draw, theirs, ours)
    draw_compares(second, their_rest, our_rest, time, below, draw, theirs, ours)
  }
}

// How much more some time is than some of our units, multiplied by the rate's second number.
spec fn Rate.excess(self, time: Int, units: Int) -> Int { time * @ours - units * @theirs }

proof fn signs_agree(first: Rate, second: Rate, time: Int, units: Int) {
  require first.ours * second.theirs == second.ours * first.theirs
  claim (first.excess(time, units) > 0) == (second.excess(time, units) > 0)
  claim (first.excess(time, units) < 0) == (second.excess(time, units) < 0)

  prove first.excess(time, units) * second.theirs == second.excess(time, units) * first.theirs
}

proof fn draw_compares(
  rate: Rate,
  their_rest: Int,
  our_rest: Int,
  time: Time,
  below: Int,
  draw: Int,
  theirs: Int,
  ours: Int,
) {
  require 0 < time <= their_rest <= Int.max_value() and 0 <= our_rest <= Int.max_value()
  require rate.is_near(their_rest, our_rest)
  require below == time * rate.ours / rate.theirs and draw == scramble(u64(their_rest))
  require if rate.excess(their_rest, our_rest) <= 0 {
    theirs == time * (1 << 32) - draw * their_rest
      and ours == below * (1 << 32) + draw * (1 - our_rest)
  } else {
    theirs == (time - their_rest) * (1 << 32) + draw * their_rest
      and ours == (below - our_rest) * (1 << 32) + draw * (1 + our_rest)
  }

  claim rate.drawn_time(their_rest, our_rest, time) == below + Int(rate.excess(theirs, ours) > 0)

  lag = -rate.excess(their_rest, our_rest)
  size = rate.theirs - max(lag, -lag)
  odds = rate.excess(time, below) + min(lag, 0)
  prove rate.excess(theirs, ours) == odds * (1 << 32) - draw * size
  prove rate.drawn_time(their_rest, our_rest, time)
    == below + Int(hashing.position(u32(draw), size) < odds)
}
