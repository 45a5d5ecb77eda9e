fn FrameTable.add(edit self, stack: [Frame]) -> Handle {
  @intern(root, stack, (_, _) => {})
}

fn FrameTable.stack(self, handle: Handle) -> List<Frame> {
  var frames = List<Frame>()
  @expand(handle.node(), edit frames)
  frames
}

test "stacks share the frames that they begin with" {
  var table = FrameTable.new(10, 0)
  first = table.add([1, 2, 3])
  second = table.add([1, 2, 4])
  expect table.size == 4 and table.add([1, 2, 3]) == first and table.size == 4
  expect table.stack(first) == [1, 2, 3] and table.stack(second) == [1, 2, 4]
}

test "frame 0 isn't mistaken for an unused entry" {
  var table = FrameTable.new(10, 0)
  expect table.add([0, 0]).node() == 2 and table.size == 2
}

test "a full table gives the longest prefix that it has" {
  var table = FrameTable.new(3, 0)
  _ = table.add([1, 2])
  cut = table.add([1, 5, 6, 7])
  expect cut.is_shortened() and table.stack(cut) == [1, 5]
  expect table.add([1, 5]) == Handle.whole(cut.node())
  expect table.add([9, 1]) == Handle.shortened(root)
}

test "pairs with the same hash are kept apart, even where probing wraps around" {
  var table = FrameTable.new(8, 0)
  pairs: List<(Frame, Node)> = [(7, 0), (8, 0), (9, 0), (7, 1), (8, 1), (7, 2)]
  for _ in 0..2 {
    for index, (frame, caller) in pairs {
      expect table.find_or_add(Entry { frame, caller, hash: 0xffff_ffff }) == u32(index + 1)
    }
  }
}

// No test can afford 2^31 nodes, but this has their slots' layout.
test "slots work with a tag of one bit" {
  var table = FrameTable.new(500, 0)
  table.node_bits = 31
  for _ in 0..2 {
    for n in 1..=500 { expect table.add([u64(n)]) == Handle.whole(u32(n)) }
  }
}

// The mean number of occupied slots that a search passes before it reaches a stored node.
fn FrameTable.mean_displacement(self) -> F64 {
  var total = 0
  for at, slot in @slots {
    if slot == 0 { continue }
    home = hashing.position(@entries[Int(slot) % (1 << @node_bits)].hash, @slots.size)
    total += (at - home).floor_mod(@slots.size)
  }

  F64(total) / F64(@size)
}

// With random hashes, a half-full table has a mean displacement of 0.5.
test "regular addresses and deep recursion don't make long probes" {
  count = 20_000
  var table = FrameTable.new(count, 0)
  match each("siblings", "recursion", "grid") {
    "siblings" => {
      shift = each(0, 4, 12, 32, 48)
      for n in 0..count { _ = table.add([u64(n) << shift]) }
    }
    "recursion" => _ = table.add(List.filled(count, each(u64(0), u64(0x40_1000))))
    else => for n in 0..count { _ = table.add([u64(n / 100), u64(n % 100)]) }
  }

  expect table.size == count and table.mean_displacement() < 0.6
}
