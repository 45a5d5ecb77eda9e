// Which stacks get the room, when a merge has too little for all of them.

import call_stack_depot { Depot, Rate }
import ../test/checks { handle_in }
import ./helpers { Way, depot_with_room, merge_both_ways, report_of, stacks_of, time_of }

test "a stack from an earlier window doesn't take the room of one that has time" {
  var run = depot_with_room(10), depot = depot_with_room(2)
  _ = run.record(0, [1, 2])
  run.new_window()
  expect run.record(0, [3, 4], time: 100).number == 8

  numbers = merge_both_ways(edit depot, run)
  expect stacks_of(depot) == [[3], [3, 4]] and numbers[2] == 1 and numbers[4] == 1
  moved = handle_in(depot, numbers[8])
  expect not moved.is_shortened() and depot.expand(moved) == [3, 4] and depot.time_of(moved) == 100
  expect depot.shortened_time() == 0 and depot.unattributed_time() == 0
  expect report_of(edit depot) == [(4, 100, 100), (3, 0, 100)]
}

fn run_of_two_windows() -> Depot {
  var run = depot_with_room(10)
  _ = run.record(0, [1, 2])
  _ = run.record(0, [1, 5])
  run.new_window()
  _ = run.record(0, [3, 4], time: 100)
  _ = run.record(0, [1, 5], time: 7)
  run
}

test "a depot with just enough room keeps the other's order" {
  var depot = depot_with_room(5)
  expect merge_both_ways(edit depot, run_of_two_windows()) == List.filled_by(12, n => u32(n))
}

test "the frame that's left out is the one with no time" {
  var depot = depot_with_room(4)
  numbers = merge_both_ways(edit depot, run_of_two_windows())
  expect stacks_of(depot) == [[1], [1, 5], [3], [3, 4]]
  expect depot.shortened_time() == 0 and numbers[4] == 3
}

test "among frames with time, the one stored first wins, however little it has" {
  var depot = depot_with_room(3)
  merge_both_ways(edit depot, run_of_two_windows())
  expect stacks_of(depot) == [[1], [1, 5], [3]] and time_of(depot, 7) == 100
}

test "a frame has time even if the rate rounds all of it away" {
  room = each(3, 4, 5)
  var plain = depot_with_room(room), converted = depot_with_room(room)
  run = run_of_two_windows()
  numbers = merge_both_ways(edit converted, run, Rate { ours: 1, theirs: 1000 })
  expect numbers == merge_both_ways(edit plain, run)
  expect converted.total_time() == 0 and stacks_of(converted) == stacks_of(plain)
}

test "shortened time counts as time, and the room that's left goes to the oldest of the rest" {
  var run = depot_with_room(3), one = depot_with_room(1), two = depot_with_room(2)
  _ = run.record(0, [1, 2], time: 0)
  _ = run.record(0, [3], time: 0)
  expect run.record(0, [3, 9], time: 6).is_shortened()

  merge_both_ways(edit one, run)
  expect stacks_of(one) == [[3]] and time_of(one, 3) == 6
  numbers = merge_both_ways(edit two, run)
  expect stacks_of(two) == [[3], [1]] and numbers[4] == 5
}

test "each frame is translated once, however much room there is" {
  var depot = depot_with_room(each(0..7)), seen = List<u64>()
  each(Way.all).merge(edit depot, run_of_two_windows(), translate: frame => {
    seen.push(frame)
    frame
  })

  expect seen.sorted() == [1, 2, 3, 4, 5]
}

test "frames are translated in the order that they get the room" {
  (room, order) = each((4, [1, 5, 3, 4, 2]), (5, [1, 2, 5, 3, 4]))
  var depot = depot_with_room(room), seen = List<Int>()
  each(Way.all).merge(edit depot, run_of_two_windows(), translate: frame => {
    seen.push(Int(frame))
    frame
  })

  expect seen == order
}

test "frames with time are numbered first in little room, even if all turn out to fit" {
  var depot = depot_with_room(5)
  _ = depot.record(0, [1], time: 1)
  numbers = merge_both_ways(edit depot, run_of_two_windows())
  expect stacks_of(depot) == [[1], [1, 5], [3], [3, 4], [1, 2]]
  expect [2, 4, 6, 8, 10].map(old_number => numbers[old_number]) == [2, 10, 4, 6, 8]
  expect depot.total_time() == 108 and depot.shortened_time() == 0
}

test "a stack that the depot already has is found even if it has no time and there's no room" {
  var depot = depot_with_room(4)
  ours = depot.record(0, [1, 2])
  numbers = merge_both_ways(edit depot, run_of_two_windows())
  expect stacks_of(depot) == [[1], [1, 2], [1, 5], [3]] and numbers[4] == ours.number
}

test "a collector stores all of a small window that follows a large one" {
  set_time_limit(120s)

  var run = depot_with_room(900_002), depot = depot_with_room(400_000)
  for k in u64(1)..=600_000 { _ = run.record(0, [1, k]) }
  run.new_window()
  for k in u64(1)..=300_000 { _ = run.record(0, [2, k], time: 1) }

  merge_both_ways(edit depot, run)
  expect depot.total_time() == 300_000 and depot.shortened_time() == 0
  expect depot.size() == depot.capacity()
  expect stacks_of(depot).filter(stack => stack.size == 2 and stack[0] == 1)
    == List.filled_by(99_998, at => [1, u64(at + 1)].list())
}
