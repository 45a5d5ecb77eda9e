import call_stack_depot { AllowanceTooSmall, Depot, Handle, Options, TimeOverflow, allowance_for }
import ./helpers { Setup, Step, depot_with_room, expect_same, full_depot }
import ./model { Model }

test "equal stacks get one handle, which expands to the stack" {
  var depot = Depot.new(1 << 20)
  first = depot.record(0, [1, 2, 3], time: 10)
  other = depot.record(0, [1, 2, u64.max_value()])
  expect depot.record(0, [1, 2, 3], time: 5) == first and first != other
  expect depot.expand(first) == [1, 2, 3] and depot.expand(other) == [1, 2, u64.max_value()]
  expect depot.time_of(first) == 15 and depot.total_time() == 16 and depot.size() == 4
}

test "a sample that doesn't fit is charged to its longest stored prefix, and marked" {
  var depot = depot_with_room(3)
  whole = depot.record(0, [1, 2, 3], time: 1)
  cut = depot.record(0, [1, 2, 4, 3], time: 10)
  expect not whole.is_shortened() and cut.is_shortened() and depot.expand(cut) == [1, 2]
  expect depot.record(0, [1, 2, 4, 3], time: 100) == cut
  expect not depot.record(0, [1, 2], time: 1000).is_shortened()
  expect depot.time_of(cut) == 110 and depot.shortened_time() == 110 and depot.total_time() == 1111
}

test "an empty stack is whole, even in a depot with no room" {
  var depot = depot_with_room(0)
  empty = depot.record(0, [])
  cut = depot.record(0, [5])
  expect not empty.is_shortened() and cut.is_shortened()
  expect depot.expand(empty) == [] and depot.expand(cut) == []
}

test "recording agrees with the model" (setup: Setup, steps: List<Step>) {
  var depot = setup.depot(), model = Model { capacity: setup.capacity }
  var stack = List<u64>(), seen = Map<List<u64>, Handle>()
  for step in steps {
    step.apply(edit stack)
    handle = depot.record(step.thread, stack, step.time)
    sample = model.record(stack, step.time)
    expect depot.expand(handle) == sample.stack and handle.is_shortened() == sample.is_shortened
    expect seen.get_or_insert(stack, handle) == handle
  }

  for earlier, handle in seen { expect depot.record(9, earlier, 0) == handle }
  expect_same(edit depot, model)
}

test "threads that take turns each reuse their own previous stack" (steps: List<Step>) {
  var depot = depot_with_room(4 * steps.size), stacks = List.filled(12, List<u64>())
  for step in steps {
    edit stack = stacks[Int(step.thread)]
    previous = copy stack
    step.apply(edit stack)
    before = depot.reused_frames()
    _ = depot.record(step.thread << 40, stack)
    expect depot.reused_frames() - before >= min(stack.common_prefix(previous).size, 512)
  }
}

test "as many threads and frames are remembered as the options ask for" {
  threads = each(1, 65, 100)
  depth = each(0, 1, 512, 600)
  var depot = depot_with_room(800, Options { threads, remembered_depth: depth })

  // The stacks differ in their last remembered frame, so a thread can't use another's.
  var stack = List.filled(max(depth, 1), u64(0))
  for _ in 0..2 {
    for thread in 0..threads {
      stack[stack.size - 1] = u64(thread)
      _ = depot.record(u64(thread) << 40, stack)
    }
  }

  expect depot.reused_frames() == threads * depth
}

test "a large depot remembers more threads than it was asked to" {
  var depot = Depot.new(64 << 20)
  for _ in 0..3 {
    for thread in u64(0)..256 { _ = depot.record(thread, [thread, 1]) }
  }

  expect depot.reused_frames() == 2 * 256 * 2
}

test "an allowance has the capacity that it always had" {
  expect Depot.new(64 << 20).capacity() == 641_466 and allowance_for(1000) == 500_336
}

test "a handle can be kept as its number" {
  var depot = depot_with_room(2)
  for handle in [depot.record(0, [1, 2]), depot.record(0, [1, 2, 3])] {
    expect depot.handle(handle.number) == handle
  }

  expect depot.handle(6) is none and depot.handle(0xffff_ffff) is none
}

test "expand_into keeps what's already in the list" {
  var depot = depot_with_room(2), frames: List<u64> = [9]
  handle = depot.record(0, [1, 2])
  depot.expand_into(handle, edit frames)
  expect frames == [9, 1, 2]
}

data VisitFailed { visit: Int }

test "each_stack stops at its visitor's failure, and passes it on" {
  var visits = 0
  expect full_depot().each_stack((_, _) => {
    visits += 1
    if visits == 2 { fail VisitFailed { visit: visits } }
  }) fails VisitFailed { visit: 2 }

  expect visits == 2
}

test "a time that would overflow the total is refused, and stores nothing" {
  var depot = depot_with_room(9)
  _ = depot.record(0, [1], Int.max_value() - 1)
  expect depot.record(0, [2], 2) fails TimeOverflow {}
  expect depot.size() == 1
  _ = depot.record(0, [2], 1)
  expect depot.total_time() == Int.max_value()
}

test "an allowance that can't hold an empty depot is refused" {
  least = allowance_for(0)
  expect Depot.new(least).capacity() == 0
  expect Depot.new(least - 1) fails AllowanceTooSmall { .. }
}
