import call_stack_depot { Rate, TimeOverflow }
import random
import ./helpers {
  DepotAndModel, Setup, SmallRate, Step, Way, depot_with_room, expect_same, stacks_of,
}
import ./model { Model, Sample }

test "runs that loaded the program at different addresses add up" {
  var first = depot_with_room(9), second = depot_with_room(9)
  ours = first.record(0, [0x1010, 0x1020], time: 3)
  _ = second.record(0, [0x7030], time: 1)
  theirs = second.record(0, [0x7010, 0x7020], time: 4)
  map = first.merge(second, address => address - 0x6000)
  expect map.get(theirs) == ours and first.time_of(ours) == 7
  expect first.size() == 3 and first.total_time() == 8 and second.total_time() == 5
}

test "frames above a cut aren't attached to the prefix" {
  var small = depot_with_room(2), other = depot_with_room(9)
  _ = small.record(0, [1, 3])
  deep = other.record(0, [1, 2, 3], time: 5)
  cut = try small.merge(other).get(deep)
  expect cut.is_shortened() and small.expand(cut) == [1] and small.shortened_time() == 5
}

test "a shortened sample stays marked in a larger depot" {
  var small = depot_with_room(1), large = depot_with_room(9)
  cut = small.record(0, [1, 2], time: 5)
  merged = try large.merge(small).get(cut)
  expect merged.is_shortened() and large.expand(merged) == [1] and large.shortened_time() == 5
}

test "a map has no handles past the other depot's" {
  var depot = depot_with_room(9)
  ours = depot.record(0, [1])
  expect depot.merge(depot_with_room(9)).get(ours) is none
}

test "a merge that would overflow the total is refused, and stores nothing" {
  var depot = depot_with_room(9), other = depot_with_room(9)
  _ = depot.record(0, [1], Int.max_value())
  _ = other.record(0, [2], 1)
  expect depot.merge(other) fails TimeOverflow {}
  expect depot.size() == 1
}

// A divisor of 2 makes different frames of the other depot equal in this one.
type Divisor = u64 where 1 <= it <= 2

test "merging agrees with recording the other's samples" (
  setups: [Setup; 2],
  steps: [List<Step>; 3],
  next_window: List<Step>?,
  divisor: Divisor,
  given: SmallRate?,
  way: Way,
) {
  var ours = DepotAndModel(setups[0], steps[0]), theirs = DepotAndModel(setups[1], steps[1])
  if next_window is some(later_steps) {
    theirs.depot.new_window()
    theirs.model.new_window()
    theirs.record(later_steps)
  }

  rate = given?.rate() else Rate { ours: 1, theirs: 1 }
  map = way.merge(edit ours.depot, theirs.depot, rate, frame => frame / divisor)
  ours.model.merge(theirs.model, frame => frame / divisor, rate.ours, rate.theirs)
  expect stacks_of(ours.depot) == ours.model.prefixes
  for old_handle in theirs.handles {
    stack = theirs.depot.expand(old_handle).map(frame => frame / divisor)
    sample =
      ours.model.as_stored(Sample { stack, is_shortened: old_handle.is_shortened(), time: 0 })
    handle = try map.get(old_handle)
    expect ours.depot.expand(handle) == sample.stack
    expect handle.is_shortened() == sample.is_shortened
  }

  // Stacks from before the merge keep their handles, and new ones can still be recorded.
  earlier = ours.handles.take()
  ours.record(steps[0])
  expect ours.handles == earlier
  ours.record(steps[2])
  expect_same(edit ours.depot, ours.model)
}

fn random_run(capacity: Int, frame_count: Int, seed: Int) -> DepotAndModel {
  var run = DepotAndModel { depot: depot_with_room(capacity), model: Model { capacity } }
  var rng = random.new(seed)
  while run.depot.size() < frame_count {
    run.record([
      Step { thread: 0, returns: 0, calls: List.filled_by(4, _ => u64(rng.below(4))), time: 3 },
    ])
  }

  run
}

// Generated depots are smaller than one of a merge's batches.
test "merges that end around a batch's edge agree with the model" {
  frame_count = each(63, 64, 65, 128, 150)
  theirs = random_run(frame_count, frame_count, 1)
  var ours = random_run(each(100, 300), 30, 2)
  rate = each(Rate { ours: 1, theirs: 1 }, Rate { ours: 2, theirs: 7 })
  each(Way.all).merge(edit ours.depot, theirs.depot, rate)
  ours.model.merge(theirs.model, frame => frame, rate.ours, rate.theirs)
  expect_same(edit ours.depot, ours.model)
}
