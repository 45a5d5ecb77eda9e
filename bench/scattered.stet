// Times each job on ten million samples from 16 threads, where no path is hotter than another.
import call_stack_depot { Depot, Options }
import ./measuring { Stopwatch, label_width }
import ./workload { Workload, function_of, thread_count }

const sample_count = 10_000_000

// Prints the mean time that take_sample takes.
inline fn time_samples<E>(label: Str, choices: Int, count: Int, take_sample: fn(u64, [u64]) fails E)
    fails E {
  var samples = Workload.new(choices, 1), spent = 0s

  // Stacks are made a batch at a time, outside the time that's measured.
  var batch = List.filled(20 * thread_count, List<u64>())
  for _ in 0..count by batch.size {
    for index, edit stack in batch {
      samples.advance(index % thread_count)
      stack.clear()
      stack.extend(samples.stack(index % thread_count))
    }

    start = Clock.monotonic()
    for index, stack in batch { take_sample(u64(index % thread_count), stack) }
    spent += Clock.monotonic() - start
  }

  Console.print("  {label.pad_end(label_width)}{spent.micros() * 1000 / count} ns a sample")
}

// allow(lost-edit): its depots aren't copies
fn time_depot(choices: Int, allowance: Size) {
  var depot = Depot.new(allowance), watch = Stopwatch {}
  time_samples("record", choices, sample_count, (thread, stack) => {
    _ = depot.record(thread, stack)
  })

  Console.print(
    "  {"".pad_end(label_width)}{depot.size()} frames, {depot.shortened_time()} samples shortened"
  )
  watch.time("report", () => "{depot.report(function_of).size} functions")

  var merged = Depot.new(allowance), bytes = List<u8>()
  watch.time("merge into an empty depot", () => {
    merged.merge(depot)
    "{merged.size()} frames"
  })

  watch.time("to_bytes", () => {
    bytes = depot.to_bytes()
    "{bytes.size} bytes"
  })

  watch.time("merge_bytes on top of that", () => {
    merged.merge_bytes(bytes)
    "{merged.total_time()} samples"
  })
}

// These are slower, so they get a tenth of the samples.
// allow(lost-edit): its depots aren't copies
fn time_alternatives(choices: Int, allowance: Size) {
  var forgetful = Depot.new(allowance, Options { remembered_depth: 0 })
  time_samples("record, remembering nothing", choices, sample_count / 10, (thread, stack) => {
    _ = forgetful.record(thread, stack)
  })

  var times = Map<List<u64>, Int>()
  time_samples(
    "a Map of whole stacks",
    choices,
    sample_count / 10,
    (_, stack) => times.increment(stack),
  )
}

fn main() {
  for (choices, megabytes) in [(4, 64), (6, 512), (8, 2048), (8, 64)] {
    Console.print("up to {3 * choices} frames differ, in {megabytes} MiB")
    time_depot(choices, megabytes << 20)
    time_alternatives(choices, megabytes << 20)
  }
}
