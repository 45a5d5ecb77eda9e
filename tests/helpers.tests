// Generated samples, and the comparison of a depot with the model.

import call_stack_depot {
  Depot, Frame, FunctionTime, Handle, HandleMap, Options, Rate, allowance_for, unchanged,
}
import ../test/checks { handle_in }
import ./model { Model, Row }

// With few frames, stacks often overlap and recurse. With little room, depots often fill up.
pub type FewFrames = u64 where it <= 3
pub type Room = Int where 0 <= it <= 40

// There are often more threads than rows, and stacks that are deeper than a row.
pub data Setup {
  capacity: Room,
  threads: Int where 1 <= it <= 4,
  depth: Int where 0 <= it <= 12,
  seed: u64,
}

pub fn Setup.depot(self) -> Depot {
  depot_with_room(@capacity, Options { threads: @threads, remembered_depth: @depth, seed: @seed })
}

// A sample that keeps some of the stack before it, and then calls more frames.
pub data Step {
  thread: u64 where it <= 11,
  returns: Int where 0 <= it <= 6,
  calls: List<FewFrames>,
  time: u8,
}

pub fn Step.apply(self, edit stack: List<u64>) {
  stack.truncate(max(stack.size - @returns, 0))
  for frame in @calls.first_items(4) { stack.push(frame) }
}

// With small numbers, times often convert exactly or come to a half.
pub data SmallRate { ours: Int where 1 <= it <= 12, theirs: Int where 1 <= it <= 12 }

pub fn SmallRate.rate(self) -> Rate { Rate { ours: @ours, theirs: @theirs } }

// A test can run once with direct merges, and once with merges from bytes.
pub type Way = direct | from_bytes

// With no rate, it leaves that argument out, so that the depot's own default is tested.
pub fn Way.merge(
  self,
  edit depot: Depot,
  other: Depot,
  rate: Rate? = none,
  translate: fn(Frame) -> Frame = unchanged,
) -> ignorable HandleMap {
  @merge_with_bytes(edit depot, other, other.to_bytes(), rate, translate)
}

// The same, given the other's bytes, for a test that mustn't measure the saving of them.
pub fn Way.merge_with_bytes(
  self,
  edit depot: Depot,
  other: Depot,
  bytes: [u8],
  rate: Rate? = none,
  translate: fn(Frame) -> Frame = unchanged,
) -> ignorable HandleMap {
  match (self, rate) {
    (:direct, none) => depot.merge(other, translate)
    (:direct, some(given)) => depot.merge(other, translate, given)
    (:from_bytes, none) => depot.merge_bytes(bytes, translate)
    (:from_bytes, some(given)) => depot.merge_bytes(bytes, translate, given)
  }
}

// Merges a run into a depot in both ways, which have to agree. It returns the map's new numbers.
pub fn merge_both_ways(
  edit depot: Depot,
  other: Depot,
  rate: Rate = Rate { ours: 1, theirs: 1 },
) -> ignorable List<u32> {
  var second = copy depot
  numbers = new_numbers(depot.merge(other, rate: rate))
  expect new_numbers(second.merge_bytes(other.to_bytes(), rate: rate)) == numbers
  expect second.to_bytes() == depot.to_bytes()
  numbers
}

pub fn depot_with_room(capacity: Int, options: Options = Options {}) -> Depot {
  Depot.new(allowance_for(capacity, options), options)
}

// A full depot, whose three samples got the handles 6, 8 and 1.
pub fn full_depot() -> Depot {
  var depot = depot_with_room(4)
  expect depot.record(0, [1, 2, 3], time: 5).number == 6
  expect depot.record(0, [1, 4], time: 9).number == 8
  expect depot.record(0, [7, 8], time: 2).number == 1
  depot
}

pub fn time_of(depot: Depot, number: u32) -> Int { depot.time_of(handle_in(depot, number)) }

// The stored stacks, in the order of their handles.
pub fn stacks_of(depot: Depot) -> List<List<u64>> {
  List.filled_by(depot.size(), n => depot.expand(handle_in(depot, 2 * n + 2)))
}

// Each function, with its own and inclusive time.
pub fn report_of(edit depot: Depot) -> List<(u64, Int, Int)> {
  depot.report().map(row => (row.function, Int(row.own), Int(row.inclusive)))
}

// What the map gives for each old number that it has.
pub fn new_numbers(map: HandleMap) -> List<u32> {
  var numbers = List<u32>()
  while map.get_by_number(u32(numbers.size)) is some(handle) { numbers.push(handle.number) }
  numbers
}

// A depot and a model that have been given the same samples, and the handle of each sample.
pub data DepotAndModel { depot: Depot, model: Model, handles: List<Handle> = [] }

pub fn DepotAndModel.new(setup: Setup, steps: [Step]) -> DepotAndModel {
  var run = DepotAndModel { depot: setup.depot(), model: Model { capacity: setup.capacity } }
  run.record(steps)
  run
}

pub fn DepotAndModel.record(edit self, steps: [Step]) {
  var stack = List<u64>()
  for step in steps {
    step.apply(edit stack)
    @handles.push(@depot.record(step.thread, stack, step.time))
    _ = @model.record(stack, step.time)
  }
}

pub fn stack_times(depot: Depot) -> Map<(List<u64>, Bool), Int> {
  var times = Map<(List<u64>, Bool), Int>()
  depot.each_stack((handle, time) => {
    key = (depot.expand(handle), handle.is_shortened())
    expect not times.has(key) and depot.time_of(handle) == time
    times[key] = time
  })

  times
}

pub fn rows(report: [FunctionTime]) -> List<Row> {
  report.map(row => Row {
    function: row.function,
    own: row.own,
    inclusive: row.inclusive,
    shortened: row.shortened,
  })
}

pub fn expect_same(edit depot: Depot, model: Model) {
  expect depot.size() == model.prefixes.size and depot.capacity() == model.capacity
  expect depot.total_time() == model.total_time()
  expect depot.shortened_time() == model.shortened_time()
  expect stack_times(depot) == model.stack_times()
  expect rows(depot.report()) == model.report(frame => frame)

  by_pairs = depot.report(frame => frame / 2)
  expect rows(by_pairs) == model.report(frame => frame / 2)
  expect depot.unattributed_time() + by_pairs.sum(row => row.own) == model.total_time()
}
