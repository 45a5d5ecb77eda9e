// Merges millions of stacks at the widest rates, and checks every time against its exact value.
import call_stack_depot { Depot, Rate, allowance_for }
import ./checks { ensure, error_of, most_units }

const stack_count = 3_000_000

// allow(lost-edit): its depots aren't copies
fn check_every_time(longest: Int, rate: Rate) {
  allowance = allowance_for(stack_count)
  var other = Depot.new(allowance), direct = Depot.new(allowance), saved = Depot.new(allowance)
  for n in 0..stack_count { _ = other.record(0, [u64(n)], time: longest - n % 3) }
  map = direct.merge(other, rate: rate)
  saved.merge_bytes(other.to_bytes(), rate: rate)
  ensure(saved.to_bytes() == direct.to_bytes(), "both ways give the same depot")

  error = error_of(rate, other.total_time(), direct.total_time())
  ensure(2 * error <= rate.theirs, "the total is the nearest whole number")
  ensure(direct.report().sum(row => row.own) == direct.total_time(), "a report has all of it")
  other.each_stack((handle, time) => {
    converted = direct.time_of(map.get(handle) else panic("the map has each handle"))
    ensure(error_of(rate, time, converted) < rate.theirs, "each time is under a unit out")
  })
}

fn main() {
  longest = Int.max_value() / stack_count
  check_every_time(2, Rate { ours: 1, theirs: 1000 })
  check_every_time(longest, Rate { ours: most_units - 1, theirs: most_units })
  check_every_time(longest, Rate { ours: 1, theirs: most_units })
  check_every_time(longest / most_units, Rate { ours: most_units, theirs: 1 })
  Console.print("merged {stack_count} stacks at four rates")
}
