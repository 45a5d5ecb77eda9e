// The rules that take several calls to state. Each pub function is named for a rule, which its
// claims give exactly. Its body makes the calls, and is only here for its proof. The lemmas that
// those need are in proofs/.

part proofs/proved

import ./call_stack_depot {
  Depot, Frame, FrameLimit, Function, FunctionTime, Handle, HandleMap, Rate, ThreadId, Time,
}
import ./handle_map
import ./merging { are_translated, at_rate, storing_order }
import ./node_list { stack_in }
import ./rate { nearest_is_within_half }
import ./report { inclusive_time, is_report_of }

pub data Sample { thread: ThreadId, stack: List<Frame>, time: Time }

// Anything but a trim that can be done to a depot, whether or not it's refused. The rules hold for
// every depot, so they begin again with one that has been trimmed.
pub type Change =
  | record(Sample)
  | merge(Depot, Rate)
  | merge_bytes(List<u8>, Rate)
  | report
  | new_window

pub fn equal_stacks_get_equal_handles(
  edit depot: Depot,
  first: Sample,
  changes: [Change],
  second: Sample,
) -> (Handle, Handle) {
  // Equal stacks get the same handle, whatever their threads and whatever comes in between.
  claim if succeeds and first.stack == second.stack { result.0 == result.1 }

  // Different stacks only share a handle that's marked as shortened.
  claim if succeeds and first.stack != second.stack {
    result.0 != result.1 or result.0.is_shortened()
  }

  earlier = depot.record(first.thread, first.stack, first.time)
  apply(edit depot, changes)
  later = depot.record(second.thread, second.stack, second.time)
  (earlier, later)
}

pub data Expansion { handle: Handle, frames: List<Frame> }

pub fn handle_expands_to_longest_prefix(
  edit depot: Depot,
  sample: Sample,
  changes: [Change],
) -> Expansion {
  // A handle expands to its stack. It's marked exactly when that's only a prefix.
  claim if succeeds { result.frames.is_prefix_of(sample.stack) }
  claim if succeeds {
    result.handle.is_shortened() == (result.frames != sample.stack)
  }

  // No other handle has a longer one.
  claim if succeeds {
    every other: Handle {
      if depot.has(other) and depot.expand(other).is_prefix_of(sample.stack) {
        depot.expand(other).size <= result.frames.size
      }
    }
  }

  // A stack is only shortened by a depot that's full, and that had less room than it has frames.
  claim if succeeds and result.handle.is_shortened() {
    depot.size() == depot.capacity()
      and (old depot).capacity() - (old depot).size() < sample.stack.size
  }

  handle = depot.record(sample.thread, sample.stack, sample.time)
  apply(edit depot, changes)
  Expansion { handle, frames: depot.expand(handle) }
}

// Depot.report returns a place, so it can't have claims of its own.
pub fn report_has_exact_times(
  edit depot: Depot,
  function_of: fn(Frame) -> Function,
) -> List<FunctionTime> {
  claim if succeeds { is_report_of(result, depot.samples(function_of)) }

  // No function takes longer than the whole run, or has more time in it than in and beneath it.
  claim if succeeds {
    every row in result {
      row.shortened <= row.own <= row.inclusive <= depot.total_time()
    }
  }

  // Even a report that's refused changes no stack and no time.
  claim depot.has_same_samples(old depot)

  rows = copy depot.report(function_of)
  proof rows_are_within_total(depot, function_of, rows)
  rows
}

pub data Growth { handle: Handle, before: Time, after: Time }

pub fn recursion_counts_once(
  edit depot: Depot,
  sample: Sample,
  function: Function,
  function_of: fn(Frame) -> Function,
) -> Growth {
  claim if succeeds { depot.is_handle_of(result.handle, sample.stack) }

  // A sample adds its time just once to a function's inclusive time, however often it recurses.
  claim if succeeds {
    is_on_stack = depot.expand(result.handle).any(frame => function_of(frame) == function)
    result.after == result.before + (if is_on_stack { sample.time } else { 0 })
  }

  before = reported_time(edit depot, function, function_of)
  spec earlier = depot
  handle = depot.record(sample.thread, sample.stack, sample.time)
  proof call_stack_depot.charge_counts_once(
    earlier, depot, handle, sample.time, function_of, function,
  )
  Growth { handle, before, after: reported_time(edit depot, function, function_of) }
}

// Merges another depot, either directly or by way of its bytes, and with or without a rate.
pub fn merge_adds_stacks_and_total(
  edit depot: Depot,
  other: Depot,
  translate: fn(Frame) -> Frame,
  given_rate: Rate?,
  is_saved: Bool,
) -> HandleMap {
  spec rate = given_rate else Rate { ours: 1, theirs: 1 }

  // These are in our units, multiplied by the rate's second number so that they're whole.
  spec exact = other.total_time() * rate.ours
  spec room = (Int.max_value() - (old depot).total_time()) * rate.theirs

  // A depot's own bytes are never unreadable, so a run is refused just if its converted time is
  // over the limit by half a unit or more.
  claim fails == (2 * (exact - room) >= rate.theirs)
  claim if fails { identical(depot, old depot) }

  // However many stacks share the time, at most half a unit is lost or gained.
  claim if succeeds {
    added = (depot.total_time() - (old depot).total_time()) * rate.theirs
    2 * (added - exact) <= rate.theirs and 2 * (exact - added) < rate.theirs
  }

  // Each handle keeps its own time, and gains what was added for the handles that became it.
  claim if succeeds {
    depot.is_merged(old depot, result) and depot.extends(old depot)
  }

  claim if succeeds {
    are_translated(result.nodes, at_rate(other.nodes(), rate), translate)
  }

  // The order in which the stacks get the room doesn't depend on the rate.
  claim if succeeds {
    result.order == storing_order(other.nodes(), (old depot).room())
  }

  proof nearest_is_within_half(rate, other.total_time())
  match (given_rate, is_saved) {
    (none, false) => depot.merge(other, translate)
    (none, true) => depot.merge_bytes(other.to_bytes(), translate)
    (some(given), false) => depot.merge(other, translate, given)
    (some(given), true) => depot.merge_bytes(other.to_bytes(), translate, given)
  }
}

pub fn merge_without_rate_is_exact(
  edit depot: Depot,
  other: Depot,
  translate: fn(Frame) -> Frame,
  is_saved: Bool,
) -> HandleMap {
  // A merge adds exactly the other's total, if that fits.
  claim fails == ((old depot).total_time() + other.total_time() > Int.max_value())
  claim if succeeds {
    depot.total_time() == (old depot).total_time() + other.total_time()
  }

  // No time is changed, and each handle gains just that of the handles that the map turns into it.
  claim if succeeds { are_translated(result.nodes, other.nodes(), translate) }
  claim if succeeds {
    every ours: Handle {
      depot.charged_to(ours) == (old depot).charged_to(ours) + time_mapped_to(ours, result, other)
    }
  }

  map = merge_adds_stacks_and_total(edit depot, other, translate, none, is_saved)
  proof merging.times_are_unchanged(other.nodes(), Rate { ours: 1, theirs: 1 })
  proof given_time_is_mapped(map, other)
  map
}

// The time of the other's handles that a map turns into this one.
spec fn time_mapped_to(ours: Handle, map: HandleMap, other: Depot) -> Int {
  range_list(0, other.size() + 1).sum(node => node_time_mapped_to(ours, map, other, node))
}

spec fn node_time_mapped_to(ours: Handle, map: HandleMap, other: Depot, node: Int) -> Int {
  if not 0 <= node <= other.size() { return 0 }
  whole = Handle.whole(u32(node))
  shortened = Handle.shortened(u32(node))
  (if map.get(whole) == ours { other.charged_to(whole) } else { 0 })
    + (if map.get(shortened) == ours { other.charged_to(shortened) } else { 0 })
}

// What a merge added for one of the other's handles.
spec fn time_added_for(theirs: Handle, map: HandleMap) -> Int {
  merged = map.nodes.get(theirs.node()) else return 0
  if theirs.is_shortened() { merged.times.shortened } else { merged.times.whole }
}

pub fn converted_time_is_near_exact(
  edit depot: Depot,
  other: Depot,
  theirs: Handle,
  translate: fn(Frame) -> Frame,
  rate: Rate,
  is_saved: Bool,
) -> HandleMap {
  require other.has(theirs)
  spec time = other.charged_to(theirs)

  // A time that converts exactly is added exactly, and any other is just below or just above.
  claim if succeeds and time * rate.ours % rate.theirs == 0 {
    time_added_for(theirs, result) == time * rate.ours / rate.theirs
  }

  claim if succeeds { rate.is_near(time, time_added_for(theirs, result)) }

  map = merge_adds_stacks_and_total(edit depot, other, translate, rate, is_saved)
  proof call_stack_depot.time_is_near(other, rate, theirs.node())
  map
}

pub data Merged { depot: Depot, map: HandleMap }

// Merges a run into two copies of a depot, each at its own rate and in either way.
pub fn rate_changes_only_times(
  depot: Depot,
  other: Depot,
  translate: fn(Frame) -> Frame,
  rates: (Rate, Rate),
  are_saved: (Bool, Bool),
) -> (Merged, Merged) {
  // The stacks, their handles and marks, and the map are the same at every rate.
  claim if succeeds { result.0.depot.stacks() == result.1.depot.stacks() }
  claim if succeeds {
    every theirs: Handle { result.0.map.get(theirs) == result.1.map.get(theirs) }
  }

  // At equal rates, so are the times.
  claim if succeeds and rates.0.ours * rates.1.theirs == rates.1.ours * rates.0.theirs {
    every ours: Handle {
      result.0.depot.charged_to(ours) == result.1.depot.charged_to(ours)
    }
  }

  var first = copy depot, second = copy depot
  first_map = merge_adds_stacks_and_total(edit first, other, translate, rates.0, are_saved.0)
  second_map = merge_adds_stacks_and_total(edit second, other, translate, rates.1, are_saved.1)
  proof merges_store_alike(depot, other, translate, rates, first, first_map, second, second_map)
  proof merges_give_time_alike(other, translate, rates, first_map, second_map)
  (Merged { depot: first, map: first_map }, Merged { depot: second, map: second_map })
}

pub fn merged_handle_has_translated_stack(
  edit depot: Depot,
  other: Depot,
  theirs: Handle,
  translate: fn(Frame) -> Frame,
  rate: Rate,
  is_saved: Bool,
) -> Expansion? {
  require other.has(theirs)
  spec stack = other.stacks()[theirs.node()].map(frame => translate(frame))

  // A merged handle has the translated stack, unless the depot is full. It's marked if it was
  // marked before, or if it has lost frames.
  claim if succeeds {
    result is some(ours)
      and ours.frames.is_prefix_of(stack)
      and (ours.frames == stack or depot.size() == depot.capacity())
      and ours.handle.is_shortened() == (theirs.is_shortened() or ours.frames != stack)
  }

  map = merge_adds_stacks_and_total(edit depot, other, translate, rate, is_saved)
  proof call_stack_depot.stack_is_translated(other, map.nodes, translate, rate, theirs.node())
  handle = try map.get(theirs)
  Expansion { handle, frames: depot.expand(handle) }
}

pub fn merge_gives_room_to_time_first(
  edit depot: Depot,
  other: Depot,
  theirs: Handle,
  translate: fn(Frame) -> Frame,
  rate: Rate,
  is_saved: Bool,
) -> HandleMap {
  require other.has(theirs) and not theirs.is_shortened()
  spec has_time = other.weight_of(theirs) > 0

  // If a frame that has time is left out, then all of the room went to others that have time.
  claim if succeeds and has_time and result.get(theirs) is some(ours) and ours.is_shortened() {
    every added in depot.stacks()[(old depot).stacks().size..] {
      any node in 0..=other.size() {
        other.weight_of(Handle.whole(u32(node))) > 0
          and added == other.stacks()[node].map(frame => translate(frame))
      }
    }
  }

  map = merge_adds_stacks_and_total(edit depot, other, translate, rate, is_saved)
  proof room_goes_to_weight(old depot, depot, other, theirs, translate, rate, map)
  map
}

pub fn trim_loses_no_time(edit depot: Depot, limit: FrameLimit, held: [Handle]) -> HandleMap {
  // No time is lost or counted twice. Each handle has just the time of those that became it.
  claim depot.total_time() == (old depot).total_time()
  claim if succeeds {
    every ours: Handle {
      depot.charged_to(ours) == time_mapped_to(ours, result, old depot)
    }
  }

  // The map answers for each old handle, and for no other.
  claim if succeeds {
    every handle: Handle { (result.get(handle) is not none) == (old depot).has(handle) }
  }

  map = depot.trim(limit, held)
  proof given_time_is_mapped(map, old depot)
  map
}

pub fn trimmed_handle_has_longest_kept_prefix(
  edit depot: Depot,
  limit: FrameLimit,
  held: [Handle],
  handle: Handle,
) -> Expansion? {
  require depot.has(handle)
  spec stack = (old depot).stacks()[handle.node()]

  // A mapped handle has its old stack or a prefix. It's marked if it was marked before, or if it
  // has lost frames, and one that's held loses none.
  claim if succeeds {
    result is some(moved)
      and moved.frames.is_prefix_of(stack)
      and moved.handle.is_shortened() == (handle.is_shortened() or moved.frames != stack)
      and (moved.frames == stack or not held.has(handle))
  }

  // No longer prefix was kept.
  claim if succeeds and result is some(moved) {
    every kept in depot.stacks() {
      if kept.is_prefix_of(stack) { kept.size <= moved.frames.size }
    }
  }

  moved = try depot.trim(limit, held).get(handle)
  Expansion { handle: moved, frames: depot.expand(moved) }
}

// Maps two frames' whole handles, which stay whole if those frames are kept.
pub fn trim_keeps_heaviest_in_order(
  edit depot: Depot,
  limit: FrameLimit,
  held: [Handle],
  first: Handle,
  second: Handle,
) -> (Handle, Handle) {
  require depot.has(first) and depot.has(second) and 0 < first.number < second.number
  require not first.is_shortened() and not second.is_shortened()
  spec lead = (old depot).weight_of(first) - (old depot).weight_of(second)

  // A frame is only kept in place of a heavier one, or an older one that ties, if it's held.
  claim if succeeds and not result.0.is_shortened() and result.1.is_shortened() {
    lead >= 0 or (old depot).is_needed_by(held, first)
  }

  claim if succeeds and result.0.is_shortened() and not result.1.is_shortened() {
    lead < 0 or (old depot).is_needed_by(held, second)
  }

  // Frames that are kept stay in their order.
  claim if succeeds and not result.0.is_shortened() and not result.1.is_shortened() {
    result.0.number < result.1.number <= 2 * depot.size()
  }

  map = depot.trim(limit, held)
  (map.get(first) else never, map.get(second) else never)
}

// A caller's closures may change things, and answer differently each time, and the depot still
// keeps its claims.
pub fn changing_closures_move_no_stack(
  edit depot: Depot,
  other: Depot,
  bytes: [u8],
  rate: Rate,
  edit calls: u64,
) {
  claim depot.extends(old depot)

  depot.merge(other, frame => number_of(edit calls, frame), rate)
  depot.merge_bytes(bytes, frame => number_of(edit calls, frame), rate)
  _ = depot.report(frame => number_of(edit calls, frame)).size
}

// The rest only make calls for the rules above.

fn apply(edit depot: Depot, changes: [Change]) {
  claim depot.extends(old depot)

  for change in changes {
    match change {
      :record(sample) => _ = depot.record(sample.thread, sample.stack, sample.time) catch _ {
        continue
      }
      :merge(other, rate) => _ = depot.merge(other, rate: rate) catch _ { continue }
      :merge_bytes(bytes, rate) => _ = depot.merge_bytes(bytes, rate: rate) catch _ { continue }
      :report => _ = depot.report().size catch _ { continue }
      :new_window => depot.new_window()
    }
  }
}

fn reported_time(
  edit depot: Depot,
  function: Function,
  function_of: fn(Frame) -> Function,
) -> Time {
  claim if succeeds {
    result == inclusive_time(depot.samples(function_of), function)
  }

  claim depot.has_same_samples(old depot)

  rows = report_has_exact_times(edit depot, function_of)
  rows.first_where(row => row.function == function)?.inclusive else 0
}

fn number_of(edit calls: u64, frame: Frame) -> u64 {
  calls += 1
  frame ^ calls
}
