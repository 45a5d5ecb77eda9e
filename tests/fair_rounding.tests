// Stacks in a regular pattern have to share a rate's rounding, or a report points at the wrong
// code.

import call_stack_depot { Depot, Options, Rate }
import ./helpers { SmallRate, Way, depot_with_room, merge_both_ways, time_of }

// Each site in turn calls the functions from 1 to function_count, for one unit each.
fn run_of_sites(site_count: Int, function_count: u64) -> Depot {
  var run = depot_with_room(site_count * (Int(function_count) + 1))
  for site in 0..u64(site_count) {
    for function in 1..=function_count { _ = run.record(0, [1000 + site, function], time: 1) }
  }

  run
}

fn own_times(edit depot: Depot) -> List<Int> {
  depot.report().filter(row => row.function < 1000).map(row => Int(row.own))
}

test "an average of three runs gives each function about its own time, whatever the seed" {
  run = run_of_sites(10_000, 3)
  var depot = depot_with_room(40_000), seeded = depot_with_room(40_000, Options { seed: 99 })
  for _ in 0..3 {
    merge_both_ways(edit depot, run, Rate { ours: 1, theirs: 3 })
    merge_both_ways(edit seeded, run, Rate { ours: 2, theirs: 6 })
  }

  times = own_times(edit depot)
  expect depot.total_time() == 30_000
  expect times.size == 3 and times.all(time => 9500 <= time <= 10_500)
  expect seeded.to_bytes() == depot.to_bytes()
}

test "twelve functions share a rate of 5 for 12" {
  set_time_limit(120s)

  var depot = depot_with_room(400_000)
  numbers = merge_both_ways(edit depot, run_of_sites(30_000, 12), Rate { ours: 5, theirs: 12 })
  times = own_times(edit depot)
  expect depot.total_time() == 150_000 and numbers.all(number => time_of(depot, number) <= 1)
  expect times.size == 12 and times.all(time => 11_875 <= time <= 13_125)
}

test "two functions share a rate of 1 for 2" {
  var depot = depot_with_room(400_000)
  numbers = merge_both_ways(edit depot, run_of_sites(30_000, 2), Rate { ours: 1, theirs: 2 })
  times = own_times(edit depot)
  expect depot.total_time() == 30_000 and numbers.all(number => time_of(depot, number) <= 1)
  expect times.size == 2 and times.all(time => 14_250 <= time <= 15_750)
}

// What a site's call of one function takes, and how many frames with no time lead up to it.
data Call { time: Int where 0 <= it <= 30, depth: Int where 0 <= it <= 2 }

type Shift = Int where 0 <= it <= 36

const repeats = 900

// If each of n times goes up or down by a fair draw, their sum is over 3 * sqrt(n) out less than
// once in 30 million tries. A rule that favors some places in a pattern is out in proportion to n.
const max_error = 3 * 30

fn expect_fair(pattern: [Call], unit: Int, rate: Rate, way: Way) {
  var run = depot_with_room(repeats * (3 * pattern.size + 1))
  for site in 0..u64(repeats) {
    for function, call in pattern {
      callers = List.filled(call.depth, 500 + u64(function))
      _ = run.record(0, [1000 + site].list() + callers + [u64(function)].list(), call.time * unit)
    }
  }

  var depot = depot_with_room(run.size())
  way.merge(edit depot, run, rate)
  for row in depot.report() {
    call = pattern.get(Int(row.function)) else continue
    error = row.own * rate.theirs - repeats * call.time * unit * rate.ours
    expect error.abs() <= max_error * rate.theirs
  }
}

test "each function of any repeating pattern gets about its exact time" (
  calls: List<Call>,
  scale: Shift,
  small: SmallRate,
  way: Way,
) {
  expect_fair(calls.first_items(12), 1 << scale, small.rate(), way)
}

test "a short call and a long one share their halves" {
  pattern = [Call { time: 1, depth: 0 }, Call { time: 9, depth: 0 }]
  expect_fair(pattern, 1, Rate { ours: 1, theirs: 2 }, each(Way.all))
}

// The hash tables' quicker hash would favor some of these functions.
test "times that are powers of two share the rounding too" {
  var run = depot_with_room(7 * 4000), depot = depot_with_room(7 * 4000)
  time = 1 << each(30, 33, 38)
  for site in 0..u64(4000) {
    for function in 0..u64(6) { _ = run.record(0, [1000 + site, function], time) }
  }

  depot.merge(run, rate: Rate { ours: 1, theirs: 6 })
  expect own_times(edit depot).all(own => (own - 4000 * time / 6).abs() <= 2 * 63)
}
