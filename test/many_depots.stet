// Checks the resident memory of a program that has many large depots, against README.md.
import call_stack_depot { Depot }
import io

fn ensure(holds: Bool, rule: Str) {
  if not holds { panic("broken: {rule}") }
}

// The most that this process has had resident so far, as Linux reports it.
fn peak_mib() -> Int {
  status = io.read_text("/proc/self/status")
  line = status.lines().first_where(line => line.starts_with("VmHWM")) else panic("it has a peak")
  (line.words().get(1)?.to_int() else panic("the peak is in KiB")) / 1024
}

fn merge_a_list() {
  start = Clock.monotonic()
  var depots = List.filled_by(20, _ => Depot.new(1 << 30))
  for edit depot in depots { _ = depot.record(1, [1, 2, 3]) }

  var all = depots.remove(0)
  for other in depots { all.merge(other) }
  ensure(Clock.monotonic() - start < 1s and peak_mib() < 100, "merging a list is cheap")

  // A development build fills what it frees, so the depots have to outlive that measurement.
  handle = all.record(1, [1, 2, 3], time: 0)
  ensure(all.time_of(handle) == 20 and depots.size == 19, "the merged depot has all 20")
}

fn main() {
  merge_a_list()
  Console.print("merged a list of depots")
}
