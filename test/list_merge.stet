// Checks the time and the resident memory of README.md's way to merge a list of large depots.
import call_stack_depot { Depot }
import ../bench/measuring { peak_mib }
import ./checks { ensure }

// allow(lost-edit): its depots aren't copies
fn merge_a_list() {
  start = Clock.monotonic()
  var depots = List.filled_by(20, _ => Depot.new(1 << 30))
  for edit depot in depots { _ = depot.record(1, [1, 2, 3]) }

  var all = depots.remove(0)
  for other in depots { all.merge(other) }
  ensure(Clock.monotonic() - start < 1s and peak_mib() < 100, "merging a list is cheap")

  // A development build fills what it frees, so the depots have to outlive that measurement.
  handle = all.record(1, [1, 2, 3], time: 0)
  ensure(all.time_of(handle) == 20 and depots.size == 19, "the merged depot has all 20")
}

fn main() {
  merge_a_list()
  Console.print("merged a list of depots")
}
