import call_stack_depot { Depot, Handle, Options, Rate, allowance_for }
import sim
import ./helpers { Way }

// The allowance is divided by sizes that are written by hand, so this checks them against the heap.
test "a depot takes nearly all of its allowance, and no more" {
  options = each(
    Options {},
    Options { max_functions: 0 },
    Options { max_functions: 3000 },
    Options { threads: 5000, remembered_depth: 0 },
    Options { threads: 1, remembered_depth: 1 },
  )

  allowance = allowance_for(0, options) + each(0, 150, 1_000_000)
  var depot: Depot? = none
  taken = sim.bytes_allocated(() => { depot = Depot.new(allowance, options) })
  expect depot is not none and allowance - 1200 < taken <= allowance
}

// test/resident.sh measures their resident memory.
test "each of a hundred large depots has the usual capacity and handles" {
  var depots = List.filled_by(100, _ => Depot.new(64 << 20))
  for edit depot in depots {
    expect depot.record(1, [1, 2, 3]).number == 6 and depot.capacity() == 641_466
  }
}

test "filling a depot and reporting on it take no more memory" {
  var depot = Depot.new(1 << 20)
  taken = sim.bytes_allocated(() => {
    for n in 0..depot.capacity() + 100 { _ = depot.record(u64(n % 100), [u64(n / 50), u64(n)]) }
    _ = depot.report().size
  })

  expect depot.shortened_time() > 0 and taken == 0
}

test "a merge only takes four bytes for each of the other's frames, for its map" {
  var depot = Depot.new(1 << 20), other = Depot.new(2 << 20)
  for n in 0..10_000 { _ = other.record(0, [u64(n)]) }
  bytes = other.to_bytes()
  expect sim.bytes_allocated(() => { depot.merge(other) }) < 4 * 10_000 + 1000
  expect sim.bytes_allocated(() => { depot.merge_bytes(bytes) }) < 4 * 10_000 + 1000

  rate = Rate { ours: 5, theirs: 12 }
  expect sim.bytes_allocated(() => { depot.merge(other, rate: rate) }) < 4 * 10_000 + 1000
  expect sim.bytes_allocated(() => { depot.merge_bytes(bytes, rate: rate) }) < 4 * 10_000 + 1000
}

test "a merge that has to choose among frames takes no more, whatever the options" {
  options = each(Options {}, Options { max_functions: 0, threads: 1, remembered_depth: 0 })
  var depot = Depot.new(allowance_for(each(1, 6000), options), options), other = Depot.new(2 << 20)
  for n in 0..10_000 { _ = other.record(0, [u64(n)], time: n % 2) }
  bytes = other.to_bytes()
  way = each(Way.all)
  taken = sim.bytes_allocated(() => { way.merge_with_bytes(edit depot, other, bytes) })
  expect taken < 4 * 10_000 + 1000
}

test "a list of depots is merged with no copies, in both of README.md's ways" {
  var depots = List.filled_by(20, _ => Depot.new(1 << 20))
  for edit depot in depots { _ = depot.record(1, [1, 2, 3]) }
  expect sim.bytes_allocated(() => {
    for i in 1..depots.size { depots[..i][0].merge(depots[i]) }
  }) < 1000

  expect sim.bytes_allocated(() => {
    var all = depots.remove(0)
    for other in depots { all.merge(other) }
    expect all.total_time() == 20 + 19
  }) < 1000
}

test "an explicit copy is a depot of its own" {
  var depot = Depot.new(1 << 20)
  handle = depot.record(1, [1, 2, 3])
  var second = copy depot
  second.merge(copy second)
  expect sim.bytes_allocated(() => { _ = second.record(2, [4, 5]) }) == 0
  expect depot.time_of(handle) == 1 and second.time_of(handle) == 2
  expect depot.size() == 3 and second.size() == 5 and second.capacity() == depot.capacity()
}

test "a new window takes no memory" {
  var depot = Depot.new(1 << 20)
  for n in 0..depot.capacity() + 100 { _ = depot.record(0, [u64(n)], time: 1 << 40) }
  expect sim.bytes_allocated(() => depot.new_window()) == 0
}

test "a trim only takes four bytes for each frame, for its map, with any options" {
  options = each(
    Options {},
    Options { max_functions: 0 },
    Options { max_functions: 0, threads: 1, remembered_depth: 0 },
  )

  var depot = Depot.new(allowance_for(10_000, options), options), held = List<Handle>()
  for n in 0..10_000 {
    handle = depot.record(0, [u64(n)], time: n % 100)
    if n % 3 == 0 { held.push(handle) }
  }

  expect sim.bytes_allocated(() => { _ = depot.trim(5000, held) }) < 4 * 10_000 + 1000
  expect depot.size() == 5000
}
