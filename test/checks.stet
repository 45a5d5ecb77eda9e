// What the scripts here and the .tests files share. A script can't import a .tests file.
import call_stack_depot { Depot, Handle, Rate }

// The largest number in a rate. It's written out here, so that the tests check the package's.
pub const most_units = (1 << 32) - 1

// A script's `expect`.
pub fn ensure(holds: Bool, rule: Str) {
  if not holds { panic("broken: {rule}") }
}

pub fn handle_in(depot: Depot, number: Int) -> Handle {
  depot.handle(u32(number)) else panic("the depot has no handle {number}")
}

// How far a converted time is from the exact one, multiplied by the rate's second number.
pub fn error_of(rate: Rate, time: Int, converted: Int) -> i128 {
  (i128(converted) * rate.theirs - i128(time) * rate.ours).abs()
}
