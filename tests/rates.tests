import call_stack_depot { Depot, Frame, Rate, TimeOverflow }
import ../test/checks { most_units }
import ./helpers {
  DepotAndModel, Setup, SmallRate, Step, Way, depot_with_room, new_numbers, report_of, stacks_of,
  time_of,
}

// A full depot whose times are multiples of 12, so that the rates here convert them exactly.
fn full_run_of_dozens() -> Depot {
  var depot = depot_with_room(4)
  expect depot.record(0, [1, 2, 3], time: 12).number == 6
  expect depot.record(0, [1, 4], time: 36).number == 8
  expect depot.record(0, [7, 8], time: 24).number == 1
  depot
}

fn run_of(stack: [Frame], time: Int) -> Depot {
  var depot = depot_with_room(10)
  _ = depot.record(0, stack, time)
  depot
}

fn times_of(depot: Depot, numbers: [u32]) -> List<Int> {
  numbers.map(number => time_of(depot, number))
}

test "microseconds become nanoseconds" {
  var depot = depot_with_room(10)
  other = full_run_of_dozens()
  map = each(Way.all).merge(edit depot, other, Rate { ours: 1000, theirs: 1 })
  expect new_numbers(map) == [0, 1, 2, 3, 4, 5, 6, 7, 8, 9]
  expect times_of(depot, [6, 8, 1]) == [12_000, 36_000, 24_000] and depot.total_time() == 72_000
  expect depot.shortened_time() == 24_000 and depot.unattributed_time() == 24_000
  expect other.to_bytes() == full_run_of_dozens().to_bytes()
}

test "only the other's times are converted, and equal rates give the same depot" {
  way = each(Way.all)
  var depot = run_of([1, 4], 100), again = run_of([1, 4], 100)
  numbers = new_numbers(way.merge(edit depot, full_run_of_dozens(), Rate { ours: 5, theirs: 12 }))
  expect numbers[6] == 8 and numbers[8] == 4 and numbers[1] == 1
  expect times_of(depot, [8, 4, 1]) == [5, 115, 10] and depot.total_time() == 130
  expect report_of(edit depot) == [(1, 0, 120), (4, 115, 115), (3, 5, 5), (2, 0, 5)]

  equal = each(Rate { ours: 10, theirs: 24 }, Rate { ours: 1_000_000_000, theirs: 2_400_000_000 })
  way.merge(edit again, full_run_of_dozens(), equal)
  expect again.to_bytes() == depot.to_bytes()
}

test "stacks that don't fit are shortened with their converted times" {
  var depot = depot_with_room(2)
  numbers =
    new_numbers(each(Way.all).merge(edit depot, full_run_of_dozens(), Rate { ours: 1, theirs: 4 }))
  expect stacks_of(depot) == [[1], [1, 2]]
  expect numbers[6] == 5 and numbers[8] == 3 and numbers[1] == 1
  expect times_of(depot, [5, 3, 1]) == [3, 9, 6]
  expect depot.total_time() == 18 and depot.shortened_time() == 18
}

test "a rate can be used along with a translation" {
  var depot = depot_with_room(10)
  third = Rate { ours: 1, theirs: 3 }
  map = each(Way.all)
    .merge(edit depot, full_run_of_dozens(), third, frame => if frame == 4 { 2 } else { frame })
  joined = try map.get_by_number(8)
  expect depot.size() == 3 and joined.number == 4 and depot.expand(joined) == [1, 2]
  expect times_of(depot, [4, 6, 1]) == [12, 4, 8] and depot.total_time() == 24
}

test "the limit applies to the converted time" {
  way = each(Way.all)
  var depot = depot_with_room(10)
  half_of_limit = run_of([1], 1 << 62)
  expect way.merge(edit depot, half_of_limit, Rate { ours: 2, theirs: 1 }) fails TimeOverflow {}
  expect depot.size() == 0
  way.merge(edit depot, half_of_limit, Rate { ours: 3, theirs: 2 })
  expect depot.total_time() == 3 << 61

  expect depot.merge(half_of_limit) fails TimeOverflow {}
  expect depot.merge_bytes(half_of_limit.to_bytes()) fails TimeOverflow {}
  way.merge(edit depot, half_of_limit, Rate { ours: 1, theirs: 4 })
  expect time_of(depot, 2) == 7 << 60 and depot.total_time() == 7 << 60
}

test "the largest time converts at the largest rates" {
  way = each(Way.all)
  var same = depot_with_room(10), less = depot_with_room(10), more = depot_with_room(10)
  longest_run = run_of([1], Int.max_value())
  way.merge(edit same, longest_run, Rate { ours: most_units, theirs: most_units })
  expect same.to_bytes() == longest_run.to_bytes()
  way.merge(edit less, longest_run, Rate { ours: 6, theirs: 7 })
  expect less.total_time() == 7_905_747_460_161_236_406
  expect way.merge(edit more, longest_run, Rate {
    ours: most_units,
    theirs: 1,
  }) fails TimeOverflow {}
}

test "three runs are averaged, and recording goes on" {
  way = each(Way.all)
  var depot = depot_with_room(10)
  for time in [30, 60, 90] {
    way.merge(edit depot, run_of([5, 5, 6], time), Rate { ours: 1, theirs: 3 })
  }

  expect report_of(edit depot) == [(6, 60, 60), (5, 0, 60)]
  expect depot.record(0, [5, 5, 6], time: 7).number == 6 and time_of(depot, 6) == 67
}

test "a run's draws are always the same" {
  var depot = depot_with_room(8), other = depot_with_room(8)
  for k in u64(1)..=8 { _ = other.record(0, [k], time: 1) }
  each(Way.all).merge(edit depot, other, Rate { ours: 1, theirs: 2 })
  expect stacks_of(depot) == [[1], [2], [3], [4], [5], [6], [7], [8]]
  expect times_of(depot, [2, 4, 6, 8, 10, 12, 14, 16]) == [0, 1, 1, 0, 0, 1, 1, 0]
}

test "each merge rounds by itself, so equal runs repeat one error" {
  way = each(Way.all)
  var coarse = depot_with_room(10), fine = depot_with_room(10)
  for _ in 0..3 {
    way.merge(edit coarse, run_of([1], 1), Rate { ours: 1, theirs: 3 })
    way.merge(edit fine, run_of([1], 1), Rate { ours: 1000, theirs: 3 })
  }

  expect coarse.total_time() == 0 and fine.total_time() == 999
}

test "a run of many short stacks keeps its total, across a merge's batches" {
  var depot = depot_with_room(1000), other = depot_with_room(1000)
  for n in 0..1000 { _ = other.record(0, [u64(n)], time: 1) }
  each(Way.all).merge(edit depot, other, Rate { ours: 1, theirs: 200 })
  expect depot.size() == 1000 and depot.total_time() == 5
}

// Rounding each of the three up would pass the limit.
test "a rounded total can just reach the limit" {
  way = each(Way.all)
  var depot = run_of([9], Int.max_value() - 2), other = depot_with_room(10)
  for n in 0..3 { _ = other.record(0, [u64(n)], time: 1) }
  before = depot.to_bytes()
  expect way.merge(edit depot, other, Rate { ours: 5, theirs: 6 }) fails TimeOverflow {}
  expect depot.to_bytes() == before
  way.merge(edit depot, other, Rate { ours: 4, theirs: 5 })
  expect depot.total_time() == Int.max_value()
}

type Factor = Int where 1 <= it <= most_units / 12

test "both ways and equal rates give one result, and any other rate has the same stacks and map" (
  setups: [Setup; 2],
  steps: [List<Step>; 2],
  small: SmallRate,
  factor: Factor,
  another: Rate,
) {
  ours = DepotAndModel(setups[0], steps[0]).depot
  theirs = DepotAndModel(setups[1], steps[1]).depot
  var direct = copy ours, saved = copy ours, different = copy ours
  numbers = new_numbers(direct.merge(theirs, rate: small.rate()))

  equal = Rate { ours: small.ours * factor, theirs: small.theirs * factor }
  expect new_numbers(saved.merge_bytes(theirs.to_bytes(), rate: equal)) == numbers
  expect saved.to_bytes() == direct.to_bytes()

  expect new_numbers(different.merge(theirs, rate: another)) == numbers
  expect stacks_of(different) == stacks_of(direct)
}
