import call_stack_depot { Handle, TimeOverflow }
import ./helpers {
  DepotAndModel, Setup, Step, depot_with_room, expect_same, full_depot, rows, stack_times,
}
import ./model { Row }

test "a new window has the same stacks, and no time" {
  var depot = full_depot()
  depot.new_window()
  expect depot.size() == 4 and stack_times(depot).is_empty()
  expect depot.total_time() == 0 and depot.shortened_time() == 0 and depot.unattributed_time() == 0
  expect rows(depot.report())
    == List.filled_by(4, n => Row { function: u64(n + 1), own: 0, inclusive: 0, shortened: 0 })
  expect depot.record(0, [1, 2, 3], time: 1).number == 6 and depot.total_time() == 1
}

test "a new window remembers each thread's stack, and how many frames were reused" {
  var depot = depot_with_room(9)
  for _ in 0..2 { _ = depot.record(7, [1, 2, 3]) }
  depot.new_window()
  expect depot.reused_frames() == 3
  _ = depot.record(7, [1, 2, 3])
  expect depot.reused_frames() == 6
}

test "a new window leaves nothing of a long time, whole or shortened" {
  var depot = depot_with_room(1)
  stack = List.filled(each(0, 1, 2), u64(5))
  handle = depot.record(0, stack, Int.max_value())
  expect depot.record(0, stack, 1) fails TimeOverflow {}

  depot.new_window()
  _ = depot.record(0, [6], 1)
  expect depot.record(0, stack, 1 << 40) == handle and depot.time_of(handle) == 1 << 40
  expect depot.total_time() == (1 << 40) + 1
}

test "a trim to 0 and a new window leave a depot as good as new" {
  var depot = full_depot()
  _ = depot.trim(0)
  depot.new_window()
  expect depot.to_bytes() == depot_with_room(4).to_bytes()
  expect depot.record(0, [1, 4], time: 1).number == 4
  expect depot.size() == 2 and depot.total_time() == 1
}

test "each window agrees with the model" (setup: Setup, windows: [List<Step>; 3]) {
  var run = DepotAndModel(setup, [])
  for steps in windows {
    run.record(steps)
    expect_same(edit run.depot, run.model)
    run.depot.new_window()
    run.model.new_window()
    expect_same(edit run.depot, run.model)
  }
}

test "a depot that start-up has filled follows the next phase, with README.md's loop" {
  var depot = depot_with_room(100)
  var live: List<Handle> = [depot.record(0, [1, 2, 3], time: 0)]
  for n in 0..200 { _ = depot.record(0, [1, u64(1000 + n)], time: 50) }

  for period in 0..3 {
    for n in 0..40 { _ = depot.record(u64(n % 4), [1, 7, u64(n)]) }
    if period > 0 {
      expect depot.total_time() == 40 and depot.shortened_time() == 0
    }

    map = depot.trim(depot.capacity() / 2, held: live)
    for edit handle in live {
      handle = map.get(handle) else panic("the map has each old handle")
    }

    depot.new_window()
    expect depot.expand(live[0]) == [1, 2, 3] and not live[0].is_shortened()
  }
}
