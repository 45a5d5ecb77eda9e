// Trims very wide and very deep depots. A trim that climbed each stack would take hours on the deep
// one.
import call_stack_depot { Depot, Options, allowance_for }
import ./checks { ensure, handle_in }

fn can_report(edit depot: Depot) -> Bool {
  _ = depot.report().size catch _ { return false }
  true
}

// allow(lost-edit): its depots aren't copies
fn trim_wide() {
  options = Options { max_functions: 1 }
  var depot = Depot.new(allowance_for(600_000, options), options)
  for k in 1..=600_000 { _ = depot.record(0, [u64(k)], time: k) }
  ensure(depot.total_time() == 180_000_300_000, "every sample is charged")
  ensure(not can_report(edit depot), "there are too many functions")

  map = depot.trim(300_000)
  ensure(depot.size() == 300_000 and depot.total_time() == 180_000_300_000, "no time is lost")
  for node in 1..=300_000 {
    ensure(depot.expand(handle_in(depot, 2 * node)) == [u64(300_000 + node)], "the heaviest stay")
  }

  ensure(map.get_by_number(600_002) == handle_in(depot, 2), "the kept frames are numbered afresh")
  ensure(depot.time_of(handle_in(depot, 1)) == 45_000_150_000, "the empty stack has the rest")

  _ = depot.trim(1)
  ensure(depot.report().map(row => row.function) == [600_000], "dropped functions don't count")
  ensure(depot.total_time() == 180_000_300_000, "no time is lost")
}

// allow(lost-edit): its depots aren't copies
fn trim_deep() {
  depth = 3_000_000
  stack = List.filled_by(depth, n => u64(n % 5))
  var depot = Depot.new(allowance_for(depth + 1))
  deepest = depot.record(0, stack, time: 3)
  heaviest = depot.record(0, [9], time: 1000)

  // Every prefix but the last is held, twice.
  held = List.filled_by(2 * depth, number => handle_in(depot, 2 * depth - 1 - number))
  map = depot.trim(depth, held)
  cut = map.get(deepest) else panic("the map has each old handle")
  ensure(cut.is_shortened() and depot.expand(cut) == stack[..depth - 1], "held stacks are kept")
  ensure(depot.time_of(cut) == 3, "the longest kept prefix has the dropped time")
  ensure(map.get(heaviest) == depot.record(1, [9], time: 0), "the heaviest has what's left")

  _ = depot.trim(1)
  ensure(depot.unattributed_time() == 3 and depot.total_time() == 1003, "no time is lost")
}

fn main() {
  trim_wide()
  trim_deep()
  Console.print("trimmed a wide depot and a deep one")
}
