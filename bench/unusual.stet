// Times loads that are unlike a server's, to see that tuning for that one hasn't slowed them.
import call_stack_depot { Depot, Handle }
import random
import ./measuring { ms_column, time_taken }

// Each call of next makes a sample's stack, and returns its thread.
// allow(lost-edit): its depots aren't copies
inline fn time_load(label: Str, count: Int, next: fn(Int, edit List<u64>) -> u64) {
  var depot = Depot.new(256 << 20), merged = Depot.new(256 << 20)
  var handles = List<Handle>(), stack = List<u64>(), digest = 0
  record = time_taken(() => {
    for n in 0..count {
      thread = next(n, edit stack)
      handles.push(depot.record(thread, stack, time: Int(thread % 2) << 40))
    }
  })

  merge = time_taken(() => { merged.merge_bytes(depot.to_bytes()) })
  report = time_taken(() => { digest += merged.report().size })
  expand = time_taken(() => {
    for handle in handles { digest += depot.expand(handle).size }
  })

  times = [record, merge, report, expand].map(time => ms_column(time)).join("")
  Console.print("{label.pad_end(28)}{times}  {digest}")
}

// allow(lost-edit): its depots aren't copies
fn main() {
  Console.print("{"ms".pad_end(28)}  record   merge  report  expand")
  var rng = random.new(1)
  time_load("two frames, always the same", 4_000_000, (_, edit stack) => {
    stack.grow_to(2, 7)
    0
  })

  time_load("one frame, always new", 2_000_000, (n, edit stack) => {
    stack.clear()
    stack.push(u64(n) * 16)
    1
  })

  time_load("a random binary tree", 2_000_000, (_, edit stack) => {
    stack.clear()
    bits = rng.next()
    for k in 0..20 { stack.push((bits >> k) & 1) }
    0
  })

  time_load("5,000 frames deep", 20_000, (_, edit stack) => {
    stack.truncate(4990)
    while stack.size < 5000 { stack.push(rng.next() % 3) }
    0
  })

  time_load("a new thread each time", 2_000_000, (n, edit stack) => {
    stack.truncate(97)
    while stack.size < 100 { stack.push(rng.next() % 8) }
    u64(n)
  })

  var rows = 0
  tiny = time_taken(() => {
    for n in 0..10_000 {
      var depot = Depot.new(1 << 20)
      _ = depot.record(0, [1, 2, u64(n)])
      rows += depot.report().size
    }
  })

  Console.print("{"10,000 one-sample depots".pad_end(28)}{ms_column(tiny)}{"".pad_end(24)}  {rows}")
}
