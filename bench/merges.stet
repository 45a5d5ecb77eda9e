// Times merges of a full depot of a server's stacks, with and without a rate, and with too little
// room. Its argument is the allowance in MiB, which is 64 by default.
import call_stack_depot { Depot, Rate }
import ./measuring { median, ms_column, time_taken }
import ./server { Server }

const rounds = 9

// Each round merges into an empty depot.
// allow(lost-edit): its depots aren't copies
inline fn time_merge<E>(label: Str, allowance: Size, merge: fn(edit Depot) fails E) {
  var times = List<Duration>(), longest = 0
  for _ in 0..rounds {
    var depot = Depot.new(allowance)
    times.push(time_taken(() => merge(edit depot)))
    longest = depot.report()[0].inclusive
  }

  Console.print("{label.pad_end(24)}{ms_column(median(times))} ms  longest {longest}")
}

fn main() {
  allowance = ((Env.args().first()?.to_int()) else 64) << 20
  var other = Depot.new(allowance), server = Server.new(32, seed: 1)
  while other.size() < other.capacity() {
    _ = other.record(0, server.stack(server.advance()), time: 2_400_001)
  }

  bytes = other.to_bytes()
  time_merge("merge", allowance, (edit depot) => { depot.merge(other) })
  time_merge("merge_bytes", allowance, (edit depot) => { depot.merge_bytes(bytes) })

  rate = Rate { ours: 5, theirs: 12 }
  time_merge("merge, 5 for 12", allowance, (edit depot) => { depot.merge(other, rate: rate) })
  time_merge("merge_bytes, 5 for 12", allowance, (edit depot) => {
    depot.merge_bytes(bytes, rate: rate)
  })

  time_merge("merge, half fits", allowance / 2, (edit depot) => { depot.merge(other) })
  time_merge("merge_bytes, half fits", allowance / 2, (edit depot) => { depot.merge_bytes(bytes) })
}
