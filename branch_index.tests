import random
import ./handle { max_capacity }

test "pairs with the same hash are kept apart, even where probing wraps around" {
  var index = BranchIndex.new(8, 0)
  probe = Probe { home: each(0, 3, 7), overflow: 7, tag: 0xffff_ffff }
  for node in u32(1)..=60 {
    expect index.find(probe, 60, found => found == node) is none
    index.add(probe, node)
  }

  for node in u32(1)..=60 { expect index.find(probe, 60, found => found == node) == node }
}

// No test can afford a table of 2^31 nodes, but this has their slots.
test "slots hold the widest node numbers" {
  var index = BranchIndex.new(16, 0)
  for n in u32(0)..100 {
    index.add(index.probe(max_capacity - n - 1, 7), max_capacity - n)
  }

  for n in u32(0)..100 {
    node: Node = max_capacity - n
    index.prefetch_homes(node)
    expect index.find(index.probe(node - 1, 7), max_capacity, found => found == node) == node
  }
}

// The root's entry looks like a call of frame 0 from the root.
test "another pair's slot never gives the root" {
  var index = BranchIndex.new(1, 0)
  index.add(Probe { home: 0, overflow: 0, tag: 0x8000_0005 }, 5)
  expect index.find(Probe { home: 0, overflow: 0, tag: 0x8000_0000 }, 9, _ => true) is none
}

test "callers with neighboring homes are spread out by a seed" {
  unseeded = BranchIndex.new(16, 0)
  seeded = BranchIndex.new(16, 0x1234_5678_9abc_def1)
  crafted = List.filled_by(4000, n => u32(n)).filter(caller => unseeded.home_of(caller) == 0)
  expect Set.of(crafted.map(caller => seeded.home_of(caller))).size >= 12
}

// How many buckets a search passes over before it reaches this node.
fn BranchIndex.displacement(self, probe: Probe, node: Node) -> Int {
  if @buckets[probe.home].has(node ^ probe.tag) { return 0 }
  var passed = 0
  while not @buckets[(probe.overflow + passed) % @in_use].has(node ^ probe.tag) { passed += 1 }
  1 + passed
}

data SearchCost { buckets_passed: F64, entries_read: F64 }

// Puts these pairs in an index that's as full as one gets, and searches for each.
fn mean_search_cost(pairs: [(Node, Frame)], seed: u64) -> SearchCost {
  var index = BranchIndex.new(pairs.size / nodes_per_bucket + 1, seed)
  while index.in_use < index.buckets.size { index.clear_and_grow() }
  for n, (caller, frame) in pairs { index.add(index.probe(caller, frame), u32(n + 1)) }

  var passed = 0, entries_read = 0
  for n, (caller, frame) in pairs {
    probe = index.probe(caller, frame)
    passed += index.displacement(probe, u32(n + 1))
    _ = index.find(probe, u32(pairs.size), found => {
      entries_read += 1
      found == u32(n + 1)
    })
  }

  count = F64(pairs.size)
  SearchCost { buckets_passed: F64(passed) / count, entries_read: F64(entries_read) / count }
}

// With random hashes, a search seldom passes more than the home, or reads another pair's entry.
test "regular addresses and deep recursion don't make long probes" {
  count = 20_000
  pairs: List<(Node, Frame)> = match each("siblings", "recursion", "grid") {
    "siblings" => {
      shift = each(0, 4, 12, 32, 48)
      List.filled_by(count, n => (Node(0), u64(n) << shift))
    }
    "recursion" => {
      frame = each(u64(0), u64(0x40_1000))
      List.filled_by(count, n => (Node(u32(n)), frame))
    }
    else => List.filled_by(count, n => (Node(u32(n / 100)), u64(n % 100)))
  }

  cost = mean_search_cost(pairs, 0)
  expect cost.buckets_passed < 1.1 and cost.entries_read < 1.01
}

test "a seed doesn't crowd ordinary callers into one stretch of buckets" {
  pairs = List.filled_by(20_000, n => (Node(u32(n)), u64(0x40_1000)))
  expect mean_search_cost(pairs, 1068).buckets_passed < 1.1
}

type FanOut = Int where 1 <= it <= 40

// Each caller calls the same few frames. An attacker would use only the callers whose homes, with
// no seed, are in the first third of the index.
fn calls_with(fan_out: FanOut, is_crafted: Bool) -> List<(Node, Frame)> {
  unseeded = BranchIndex.new(3, 0)
  var pairs = List<(Node, Frame)>(), caller: Node = 0
  while pairs.size < 6000 {
    if not is_crafted or unseeded.home_of(caller) == 0 {
      for callee in 0..fan_out { pairs.push((caller, u64(0x40_1000 + 16 * callee))) }
    }

    caller += 1
  }

  pairs
}

// A poor hash may have only one bad seed in hundreds, so each case tries many.
test "searches are short with any seed" (fan_out: FanOut, is_crafted: Bool, source: Int) {
  set_time_limit(120s)

  pairs = calls_with(fan_out, is_crafted)
  var seeds = random.new(source)
  for _ in 0..50 {
    expect mean_search_cost(pairs, seeds.next()).buckets_passed < 3.0
  }
}
