// Runs millions of deep samples through two depots that fill up, combines them, and checks the
// report against sums that were kept as the samples were taken.
import call_stack_depot { Depot, Handle, allowance_for }
import ../bench/workload { Workload, function_of, thread_count }
import ./checks { ensure }

const samples_per_run = 1_000_000
const capacity = 1_000_000

data Sums { own: Int = 0, inclusive: Int = 0, shortened: Int = 0, last_sample: Int = -1 }

type Tally { functions: Map<u64, Sums> = Map(), samples: Int = 0 }

fn Tally.add(edit self, stack: [u64], time: Int, is_shortened: Bool) {
  for depth, frame in stack {
    edit sums = @functions.get_or_insert(function_of(frame), Sums {})
    if sums.last_sample != @samples { sums.inclusive += time }
    sums.last_sample = @samples
    if depth == stack.size - 1 {
      sums.own += time
      if is_shortened { sums.shortened += time }
    }
  }

  @samples += 1
}

fn profile(seed: Int, edit tally: Tally) -> Depot {
  var depot = Depot.new(allowance_for(capacity)), samples = Workload.new(6, seed)
  var handles = List<Handle>(), stored = List<u64>()
  for n in 0..samples_per_run {
    thread = n % thread_count
    samples.advance(thread)
    stack = samples.stack(thread)
    time = 1 + n % 7
    handle = depot.record(u64(thread), stack, time)
    handles.push(handle)

    stored.clear()
    depot.expand_into(handle, edit stored)
    ensure(stack.starts_with(stored), "a handle expands to a prefix of its stack")
    ensure(handle.is_shortened() == (stored.size < stack.size), "just the cut stacks are marked")
    ensure(not handle.is_shortened() or depot.size() == capacity, "only a full depot cuts a stack")
    tally.add(stored, time, handle.is_shortened())
  }

  ensure(depot.shortened_time() > 0, "this test fills the depot")
  ensure(
    depot.reused_frames() >= 100 * (samples_per_run - thread_count),
    "shared frames are reused",
  )

  // The same stacks again, from more threads than the depot remembers.
  samples = Workload.new(6, seed)
  for n, handle in handles {
    samples.advance(n % thread_count)
    again = depot.record(u64(n % 3000), samples.stack(n % thread_count), time: 0)
    ensure(again == handle, "equal stacks get equal handles")
  }

  depot
}

// allow(lost-edit): its depots aren't copies
fn main() {
  var tally = Tally {}, combined = Depot.new(allowance_for(2 * capacity))
  combined.merge(profile(1, edit tally))
  combined.merge_bytes(profile(2, edit tally).to_bytes())

  report = combined.report(function_of)
  ensure(report.size == tally.functions.size, "every function has one row")
  for row in report {
    sums = tally.functions.get(row.function) else panic("function {row.function} was never sampled")
    ensure(row.inclusive == sums.inclusive, "inclusive times agree")
    ensure(row.own == sums.own and row.shortened == sums.shortened, "own times agree")
  }

  Console.print("{tally.samples} samples, {report.size} functions, {combined.size()} frames")
}
