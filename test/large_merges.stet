// Merges millions of frames into too little room, with one deep stack and a wide bush of them.
import call_stack_depot { Depot, Rate, allowance_for }
import ./checks { ensure, handle_in }

const million = 1_000_000

// allow(lost-edit): its depots aren't copies
fn main() {
  var run = Depot.new(allowance_for(4 * million))
  for n in 0..2 * million { _ = run.record(0, [u64(n)]) }
  run.new_window()

  // Only the deep stack's last frame has time of its own, and so does one older frame in four.
  deep = run.record(0, List.filled(million, u64.max_value()), time: 1 << 62)
  for n in 0..2 * million by 4 { _ = run.record(0, [u64(n)], time: 1) }

  allowance = allowance_for(million + million / 2 + 3)
  for rate in [Rate { ours: 1, theirs: 1 }, Rate { ours: 5, theirs: 12 }] {
    var direct = Depot.new(allowance), saved = Depot.new(allowance)
    map = direct.merge(run, rate: rate)
    saved.merge_bytes(run.to_bytes(), rate: rate)
    ensure(saved.to_bytes() == direct.to_bytes(), "both ways give the same depot")
    ensure(direct.size() == direct.capacity(), "all of the room is used")
    ensure(direct.shortened_time() == 0, "every frame that has time is stored")

    moved = map.get(deep) else panic("the map has each handle")
    ensure(direct.expand(moved).size == million, "the deep stack is whole")
    last = handle_in(direct, 2 * direct.size())
    ensure(direct.expand(last) == [3], "the rest goes to the oldest frames with no time")
  }

  Console.print("merged {run.size()} frames into half of the room")
}
