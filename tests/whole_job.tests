// Compares every answer of a profiler's whole job with the plain depot's.

import call_stack_depot { Depot, HeldDontFit, Rate, TimeOverflow }
import random
import ../bench/server { Server, function_of }
import ./helpers { Way, depot_with_room, rows }
import ../test/checks { handle_in }
import ./plain { PlainDepot }

// A depot and a plain one that have been given the same calls.
type DepotAndPlain { depot: Depot, plain: PlainDepot }

fn DepotAndPlain.new(capacity: Int) -> DepotAndPlain {
  DepotAndPlain { depot: depot_with_room(capacity), plain: PlainDepot.new(capacity) }
}

fn DepotAndPlain.record(edit self, thread: Int, stack: [u64], time: Int) {
  handle = @depot.record(u64(thread), stack, time)
  expect Int(handle.number) == @plain.record(stack, time)
  expect @depot.expand(handle) == stack or handle.is_shortened()
}

fn DepotAndPlain.merge(edit self, other: DepotAndPlain, way: Way, rate: Rate? = none) {
  expect other.depot.to_bytes() == other.plain.to_bytes()
  var times = copy other.plain.times
  if rate is some(given) {
    room = Int.max_value() - @depot.total_time()
    times = other.plain.converted(given.ours, given.theirs, room) else {
      for any_way in Way.all {
        expect any_way.merge(edit @depot, other.depot, rate) fails TimeOverflow {}
      }

      return
    }
  }

  map = way.merge(edit @depot, other.depot, rate)
  for old_number, number in @plain.merge(other.plain, times) {
    expect map.get(handle_in(other.depot, old_number)) == handle_in(@depot, number)
  }
}

fn DepotAndPlain.trim(edit self, limit: Int, held: [Int]) {
  handles = held.map(number => handle_in(@depot, number))
  numbers = @plain.trim(limit, held) else {
    expect @depot.trim(limit, handles) fails HeldDontFit { .. }
    return
  }

  map = @depot.trim(limit, handles)
  for old_number, number in numbers {
    expect map.get_by_number(u32(old_number)) == handle_in(@depot, number)
  }
}

fn DepotAndPlain.new_window(edit self) {
  @depot.new_window()
  @plain.new_window()
}

fn DepotAndPlain.expect_same(edit self, function_of: fn(u64) -> u64) {
  expect @depot.to_bytes() == @plain.to_bytes()
  expect rows(@depot.report(function_of)) == @plain.report(function_of)
  for number in 0..@plain.handle_count() {
    time = @plain.time_of(number)
    expect @depot.time_of(handle_in(@depot, number)) == time
    if time > 0 {
      expect @depot.expand(handle_in(@depot, number)) == @plain.expand(number)
    }
  }
}

fn server_run(capacity: Int, thread_count: Size) -> DepotAndPlain {
  var both = DepotAndPlain.new(capacity), server = Server.new(thread_count, seed: thread_count)
  for n in 0..2000 {
    thread = server.advance()
    both.record(thread, server.stack(thread), time: 10_000_000 + n)
  }

  both
}

test "two runs of a server agree with the plain depot" {
  set_time_limit(120s)

  capacity = each(4000, 40_000)
  var first = server_run(capacity, 32)
  first.merge(server_run(capacity, 256), :from_bytes)
  expect (first.depot.shortened_time() > 0) == (capacity == 4000)
  first.expect_same(function_of)
}

// Trees from a single path to a wide bush, with frames and times of every width.
data Shape {
  capacity: Int where 0 <= it <= 1500,
  thread_count: Int where 1 <= it <= 100,
  fan_out: Int where 1 <= it <= 100,
  max_change: Int where 1 <= it <= 24,
  frame_shift: Int where 0 <= it <= 63,
  time_bits: Int where 0 <= it <= 50,
  seed: Int,
}

fn DepotAndPlain.record_shape(edit self, shape: Shape) {
  var rng = random.new(shape.seed), stacks = List.filled(shape.thread_count, List<u64>())
  for _ in 0..150 {
    thread = rng.below(shape.thread_count)
    edit stack = stacks[thread]
    stack.truncate(max(stack.size - rng.below(shape.max_change + 1), 0))
    for _ in 0..rng.below(shape.max_change + 1) {
      stack.push(u64(rng.below(1 + rng.below(shape.fan_out))).rotate_left(shape.frame_shift))
    }

    @record(thread, stack, rng.below(1 << shape.time_bits))
  }
}

test "generated runs agree with the plain depot" (ours: Shape, theirs: Shape, way: Way) {
  var first = DepotAndPlain.new(ours.capacity), second = DepotAndPlain.new(theirs.capacity)
  first.record_shape(ours)
  second.record_shape(Shape { ..theirs, frame_shift: ours.frame_shift })
  first.merge(second, way)
  first.expect_same(frame => frame)

  // Recording goes on after a merge and a report, and finds what the merge stored.
  first.record_shape(Shape { ..theirs, frame_shift: ours.frame_shift })
  first.expect_same(frame => frame % 7)
}

test "generated runs at any rates agree with the plain depot" (
  ours: Shape,
  theirs: Shape,
  merges: [(Rate, Way); 2],
) {
  var first = DepotAndPlain.new(ours.capacity), second = DepotAndPlain.new(theirs.capacity)
  first.record_shape(ours)
  second.record_shape(Shape { ..theirs, frame_shift: ours.frame_shift })
  for (rate, way) in merges {
    first.merge(second, way, rate)
    first.expect_same(frame => frame)

    // A trim leaves stacks that have both whole and shortened time.
    second.trim(second.depot.size() / 2, [])
  }
}

data Period {
  shape: Shape,
  percent_kept: Int where 0 <= it <= 110,
  held: List<u16>,
  is_new_window: Bool,
  way: Way,
}

test "generated periods agree with the plain depot" (ours: Shape, periods: [Period; 3]) {
  var both = DepotAndPlain.new(ours.capacity), history = DepotAndPlain.new(2000)
  for period in periods {
    both.record_shape(Shape { ..period.shape, frame_shift: ours.frame_shift })
    held = period.held.map(pick => Int(pick) % both.plain.handle_count())
    both.trim(both.depot.size() * period.percent_kept / 100, held)
    both.expect_same(frame => frame % 7)

    // A trimmed depot is merged into another, and another is merged into the room that it has made.
    history.merge(both, period.way)
    if period.is_new_window { both.new_window() }
    both.merge(history, period.way)
    both.expect_same(frame => frame)
    history.new_window()
    both.trim(both.depot.size() / 2, [])
  }
}
