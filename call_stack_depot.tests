// Returns a depot whose index has grown, or not, and that has made a report.
fn used_depot(seed: u64, frame_count: Int) -> Depot {
  var depot = Depot.new(1 << 20, Options { seed })
  for n in 0..frame_count { _ = depot.record(0, [u64(n)]) }
  _ = depot.report().size
  depot
}

// Finds keys that all start in one place without a seed, as an attacker could, and returns the most
// of them that start in any one place with it.
fn worst_pile_up(place_of: fn(Depot, u32) -> Int) -> Int {
  frame_count = each(0, 500)
  unseeded = used_depot(0, frame_count)
  seeded = used_depot(each(u64(0x1234_5678_9abc_def1), u64(0xfedc_ba98_0000_0000)), frame_count)

  var counts = Map<Int, Int>(), key: u32 = 0
  for _ in 0..crafted_count {
    while place_of(unseeded, key) != 0 { key += 1 }
    counts.increment(place_of(seeded, key))
    key += 1
  }

  counts.values().max() else 0
}

const crafted_count = 64

test "a depot's seed spreads frames that were crafted to collide" {
  expect worst_pile_up((depot, frame) => frame_table.overflow_bucket(depot.table, 0, frame))
    <= crafted_count / 4
}

test "a depot's seed spreads callers that were crafted to share a home" {
  expect worst_pile_up((depot, caller) => frame_table.home_bucket(depot.table, caller))
    <= crafted_count / 4
}

test "a depot's seed spreads functions that were crafted to collide in a report" {
  expect worst_pile_up((depot, function) => reports.first_slot_of(depot.workspace, function))
    <= crafted_count / 4
}
