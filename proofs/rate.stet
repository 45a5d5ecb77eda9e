// Why each time stays near its exact value, and equal rates round alike.

part of rate

pub proof fn nearest_is_within_half(rate: Rate, time: Int) {
  require time >= 0
  claim -rate.theirs < 2 * (rate.nearest(time) * rate.theirs - time * rate.ours) <= rate.theirs
}

pub proof fn step_is_near(rate: Rate, their_rest: Int, our_rest: Int, time: Time) {
  require time <= their_rest <= Int.max_value() and our_rest <= Int.max_value()
  require rate.is_near(their_rest, our_rest)

  spec converted = rate.rounded(their_rest, our_rest, time)
  claim rate.is_near(time, converted) and rate.is_near(their_rest - time, our_rest - converted)
}

pub proof fn equal_rates_round_alike(first: Rate, second: Rate, time: Int) {
  require first.ours * second.theirs == second.ours * first.theirs and time >= 0
  claim first.nearest(time) == second.nearest(time)

  // Both are within half a unit of the same number.
  nearest_is_within_half(first, time)
  nearest_is_within_half(second, time)
}

pub proof fn equal_rates_draw_alike(
  first: Rate,
  second: Rate,
  their_rest: Int,
  our_rest: Int,
  time: Time,
) {
  require first.ours * second.theirs == second.ours * first.theirs
  claim first.rounded(their_rest, our_rest, time) == second.rounded(their_rest, our_rest, time)
}
