// Measures the resident memory of many nearly empty depots. Its arguments are their allowance in
// MiB and their count, which are 64 and 100 by default.
import call_stack_depot { Depot }
import ./measuring { peak_mib }

// allow(lost-edit): its depots aren't copies
fn main() {
  args = Env.args()
  allowance = ((args.first()?.to_int()) else 64) << 20
  var depots = List.filled_by((args.get(1)?.to_int()) else 100, _ => Depot.new(allowance))
  for edit depot in depots { _ = depot.record(1, [1, 2, 3]) }
  Console.print("{peak_mib()} MiB for {depots.sum(depot => depot.size())} frames")
}
