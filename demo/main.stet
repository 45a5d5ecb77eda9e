// Profiles two runs of a made-up compiler, combines them, and prints where the time went.
import call_stack_depot { Depot, Frame }

// A real profiler's frames would be addresses. These are positions in this list.
const names: List<Text> = ["main", "parse", "expression", "token", "emit", "write"]

fn name_of(frame: Frame) -> Str { names[Int(frame)] }

fn stack(path: Str) -> List<Frame> {
  path.split(';').map(name => u64(names.find(name) else panic("{name} isn't in names")))
}

// Each sample has a thread, a stack with the outermost caller first, and a time in milliseconds.
fn profile(edit depot: Depot, samples: [(u64, Str, Int)]) {
  for (thread, path, time) in samples { _ = depot.record(thread, stack(path), time) }
}

fn print_stacks(depot: Depot) {
  depot.each_stack((handle, time) => {
    path = depot.expand(handle).map(frame => name_of(frame)).join(";")
    mark = if handle.is_shortened() { ";[shortened]" } else { "" }
    Console.print("{path}{mark} {time}")
  })
}

fn print_report(edit depot: Depot) {
  Console.print("function    inclusive   own  beneath  shortened")
  for row in depot.report() {
    Console.print(
      name_of(row.function).pad_end(12)
        + column(row.inclusive, 9)
        + column(row.own, 6)
        + column(row.beneath(), 9)
        + column(row.shortened, 11)
    )
  }
}

fn column(time: Int, width: Size) -> Text { "{time}".pad_start(width) }

// allow(lost-edit): its depots aren't copies
fn main() {
  var depot = Depot.new(1 << 20)
  profile(edit depot, [
    (1, "main;parse;expression;token", 30),
    (2, "main;emit;write", 20),
    (1, "main;parse;expression;expression;expression", 40),
  ])

  // The second run only has room for four frames, so its last sample is shortened.
  var small = Depot.new(call_stack_depot.allowance_for(4))
  profile(edit small, [(1, "main;parse;expression;token", 10), (1, "main;parse;token", 5)])

  // These bytes could go through a file or over a network.
  depot.merge_bytes(small.to_bytes())

  print_stacks(depot)
  Console.print("")
  print_report(edit depot)
}
