import call_stack_depot { Depot, Handle, HeldDontFit, HeldOutOfRange, TimeOverflow }
import ../test/checks { handle_in }
import ./helpers {
  DepotAndModel, Room, Setup, Step, depot_with_room, expect_same, full_depot, new_numbers, rows,
  stacks_of, time_of,
}
import ./model { Row, Sample }

test "a trim keeps the heaviest frames, and later samples use the room" {
  var depot = full_depot()
  expect new_numbers(depot.trim(2)) == [0, 1, 2, 3, 3, 3, 3, 3, 4, 5]
  expect stacks_of(depot) == [[1], [1, 4]]
  expect time_of(depot, 1) == 2 and time_of(depot, 3) == 5 and time_of(depot, 4) == 9
  expect depot.total_time() == 16 and depot.shortened_time() == 7 and depot.unattributed_time() == 2
  expect depot.record(0, [7, 8], time: 1).number == 8 and time_of(depot, 1) == 2
}

test "held stacks are kept, whatever they weigh" {
  var depot = full_depot()
  held = [handle_in(depot, 6), handle_in(depot, 4), handle_in(depot, 7)]
  numbers = new_numbers(depot.trim(3, held))
  expect stacks_of(depot) == [[1], [1, 2], [1, 2, 3]]
  expect numbers[6] == 6 and numbers[8] == 3 and time_of(depot, 3) == 9
}

test "a refused trim says why, and changes nothing" {
  var depot = full_depot(), larger = depot_with_room(5)
  bytes = depot.to_bytes()
  report = rows(depot.report())
  ours = handle_in(depot, 6)
  theirs = larger.record(0, [1, 2, 3, 4, 5])
  expect theirs.number == 10

  expect depot.trim(2, [ours]) fails HeldDontFit { needed: 3, limit: 2 }
  expect depot.to_bytes() == bytes
  expect depot.trim(4, [theirs]) fails HeldOutOfRange { handle: theirs }
  expect depot.trim(2, [ours, theirs]) fails HeldOutOfRange { handle: theirs }
  expect depot.to_bytes() == bytes and rows(depot.report()) == report

  // The thread's stack is still remembered, and the refused holds don't last.
  reused = depot.reused_frames()
  expect depot.record(0, [1, 4], time: 0).number == 8 and depot.reused_frames() == reused + 2
  _ = depot.trim(2)
  expect stacks_of(depot) == [[1], [1, 4]]
}

test "a depot within the limit keeps everything, and a tie goes to the frame stored first" {
  var depot = depot_with_room(10)
  _ = depot.record(0, [1, 2], time: 3)
  _ = depot.record(0, [5], time: 3)
  _ = depot.record(0, [6], time: 0)
  bytes = depot.to_bytes()
  expect new_numbers(depot.trim(each(4, 100, Int.max_value()))) == [0, 1, 2, 3, 4, 5, 6, 7, 8, 9]
  expect depot.to_bytes() == bytes

  numbers = new_numbers(depot.trim(2))
  expect stacks_of(depot) == [[1], [1, 2]]
  expect numbers[6] == 1 and numbers[8] == 1 and time_of(depot, 1) == 3
}

test "shortened time has weight, and a trimmed depot can be reported and saved" {
  var depot = depot_with_room(4), loaded = depot_with_room(3)
  _ = depot.record(0, [1, 1, 1], time: 2)
  _ = depot.record(0, [2], time: 1)
  expect depot.record(0, [2, 9], time: 4).is_shortened()
  _ = depot.trim(3)
  expect stacks_of(depot) == [[1], [1, 1], [2]]
  expect rows(depot.report()) == [
    Row { function: 2, own: 5, inclusive: 5, shortened: 4 },
    Row { function: 1, own: 2, inclusive: 2, shortened: 2 },
  ]

  expect new_numbers(loaded.merge_bytes(depot.to_bytes())) == [0, 1, 2, 3, 4, 5, 6, 7]
  expect rows(loaded.report()) == rows(depot.report())
}

test "threads don't reuse the nodes that they had before a trim" {
  var depot = depot_with_room(5)
  _ = depot.record(1, [1, 2, 3], time: 1)
  before = depot.record(2, [4, 5], time: 9)
  map = depot.trim(2)
  returned = depot.record(1, [1, 2, 3])
  expect returned.number == 10 and depot.expand(returned) == [1, 2, 3]
  expect before.number == 10 and map.get(before)?.number == 4
  expect depot.record(2, [4, 5]).number == 4 and depot.record(1, [4, 5]).number == 4
}

test "the count of reused frames carries on after a trim" {
  var depot = depot_with_room(5)
  for _ in 0..2 { _ = depot.record(1, [1, 2, 3]) }
  _ = depot.trim(2)
  expect depot.reused_frames() == 3
  for _ in 0..2 { _ = depot.record(1, [1, 2, 3]) }
  expect depot.reused_frames() == 6
}

test "a trim weighs only the time of the current window" {
  var depot = full_depot()
  depot.new_window()
  expect depot.record(0, [1, 2, 3], time: 1).number == 6
  _ = depot.trim(3)
  expect stacks_of(depot) == [[1], [1, 2], [1, 2, 3]]
  expect depot.total_time() == 1 and depot.shortened_time() == 0
}

test "a trim just after a new window keeps the oldest frames, and marks last through the next" {
  var depot = full_depot()
  depot.new_window()
  first = new_numbers(depot.trim(2))
  expect stacks_of(depot) == [[1], [1, 2]] and first[6] == 5 and first[8] == 3
  second = new_numbers(depot.trim(1))
  expect second[5] == 3 and second[3] == 3
}

test "a trim moves the longest times exactly" {
  var depot = depot_with_room(3)
  _ = depot.record(0, [1, 2], time: 1 << 62)
  _ = depot.record(0, [3], time: (1 << 62) - 1)
  _ = depot.trim(1)
  expect stacks_of(depot) == [[1]]
  expect time_of(depot, 3) == 1 << 62 and time_of(depot, 1) == (1 << 62) - 1

  _ = depot.trim(0)
  expect depot.size() == 0 and depot.report().is_empty() and time_of(depot, 1) == Int.max_value()
  expect depot.record(0, [3], time: 1) fails TimeOverflow {}
  depot.new_window()
  expect depot.record(0, [3], time: Int.max_value()).number == 2
}

test "a held frame with no time beats one with all of the time" {
  var depot = depot_with_room(2)
  _ = depot.record(0, [1], time: Int.max_value())
  _ = depot.trim(1, [depot.record(0, [2], time: 0)])
  expect stacks_of(depot) == [[2]] and depot.unattributed_time() == Int.max_value()
}

// Some samples, a trim that holds a few handles, and perhaps a new window.
data Period { steps: List<Step>, limit: Room, held: List<u8>, is_new_window: Bool }

fn sample_of(depot: Depot, handle: Handle) -> Sample {
  Sample { stack: depot.expand(handle), is_shortened: handle.is_shortened(), time: 0 }
}

fn trim_both(edit run: DepotAndModel, period: Period) {
  before = copy run.depot
  handles = List.filled_by(2 * before.size() + 2, number => handle_in(before, number))
  held = period.held.first_items(3).map(pick => handles[Int(pick) % handles.size])
  if not run.model.trim(period.limit, held.map(handle => before.expand(handle))) {
    expect run.depot.trim(period.limit, held) fails HeldDontFit { .. }
    return
  }

  map = run.depot.trim(period.limit, held)
  expect stacks_of(run.depot) == run.model.prefixes and new_numbers(map).size == handles.size
  for handle in handles {
    moved = map.get(handle) else panic("the map has each old handle")
    expect sample_of(run.depot, moved) == run.model.as_stored(sample_of(before, handle))
  }
}

test "trims and windows agree with the model" (setup: Setup, periods: [Period; 3]) {
  var run = DepotAndModel(setup, [])
  for period in periods {
    run.record(period.steps)
    trim_both(edit run, period)
    expect_same(edit run.depot, run.model)
    if period.is_new_window {
      run.depot.new_window()
      run.model.new_window()
    }
  }
}
