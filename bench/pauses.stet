// Times the end of a period in a full depot: a report, a trim to half, and a new window. Its
// argument is the allowance in MiB, which is 64 by default.
import call_stack_depot { Depot, Handle }
import random
import ./measuring { median, ms_column, time_taken }
import ./server { Server }

const rounds = 5

// This holds the handle of one sample in this many.
const samples_per_held_handle = 100

// Each call of next makes a sample's stack, and returns its time.
// allow(lost-edit): its depots aren't copies
inline fn time_pauses(label: Str, allowance: Size, next: fn(edit List<u64>) -> Int) {
  var depot = Depot.new(allowance), stack = List<u64>(), row_count = 0
  var reports = List<Duration>(), trims = List<Duration>(), windows = List<Duration>()
  for _ in 0..rounds {
    var held = List<Handle>(), count = 0
    while depot.size() < depot.capacity() {
      time = next(edit stack)
      handle = depot.record(0, stack, time)
      if count % samples_per_held_handle == 0 { held.push(handle) }
      count += 1
    }

    reports.push(time_taken(() => { row_count = depot.report().size }))
    trims.push(time_taken(() => { _ = depot.trim(depot.capacity() / 2, held) }))
    windows.push(time_taken(() => depot.new_window()))
  }

  times = ms_column(median(reports)) + ms_column(median(trims)) + ms_column(median(windows))
  Console.print("{label.pad_end(32)}{times}  {depot.capacity()} frames, {row_count} rows")
}

fn main() {
  megabytes = (Env.args().first()?.to_int()) else 64
  Console.print("{"ms".pad_end(32)}  report    trim  window")
  var server = Server.new(32, seed: 1), rng = random.new(1)
  time_pauses("a server", megabytes << 20, (edit stack) => {
    stack.clear()
    stack.extend(server.stack(server.advance()))
    1_000_000
  })

  time_pauses("one frame, with long times", megabytes << 20, (edit stack) => {
    stack.clear()
    stack.push(rng.next())
    rng.below(1 << 38)
  })

  time_pauses("a random binary tree", megabytes << 20, (edit stack) => {
    stack.clear()
    bits = rng.next()
    for k in 0..24 { stack.push((bits >> k) & 1) }
    1_000_000
  })

  time_pauses("5,000 frames deep", megabytes << 20, (edit stack) => {
    stack.truncate(4900)
    while stack.size < 5000 { stack.push(rng.next() % 3) }
    1_000_000
  })
}
