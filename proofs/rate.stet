// Why rounding a running total keeps each time near its exact value.

part of rate

pub proof fn nearest_is_within_half(rate: Rate, time: Int) {
  require time >= 0
  claim -rate.theirs < 2 * (rate.nearest(time) * rate.theirs - time * rate.ours) <= rate.theirs
}

pub proof fn nearest_rises(rate: Rate, less: Int, more: Int) {
  require less <= more
  claim rate.nearest(less) <= rate.nearest(more)
}

proof fn step_is_near(rate: Rate, before: Int, time: Int) {
  require before >= 0 and time >= 0
  claim rate.is_near(time, rate.nearest(before + time) - rate.nearest(before))

  // Each end of the step is at most half a unit out, and only upward by a full half.
  nearest_is_within_half(rate, before)
  nearest_is_within_half(rate, before + time)
}

pub proof fn times_are_near(rate: Rate, before: Int, times: NodeTimes) {
  spec after = before + times.whole + times.shortened

  require before >= 0 and rate.nearest(after) <= Int.max_value()

  claim rate.is_near(times.whole, rate.times_after(before, times).whole)
  claim rate.is_near(times.shortened, rate.times_after(before, times).shortened)

  nearest_rises(rate, before, before + times.whole)
  nearest_rises(rate, before + times.whole, after)
  step_is_near(rate, before, times.whole)
  step_is_near(rate, before + times.whole, times.shortened)
}

pub proof fn equal_rates_round_alike(first: Rate, second: Rate, time: Int) {
  require first.ours * second.theirs == second.ours * first.theirs and time >= 0
  claim first.nearest(time) == second.nearest(time)

  // Both are within half a unit of the same number.
  nearest_is_within_half(first, time)
  nearest_is_within_half(second, time)
}
