import ./handle { root }

test "times add up across the edge of a tally, beside a shortened time" {
  var table = FrameTable.new(0, 0), ledger = Ledger.new(0), whole = 0
  shortened = each(0, 1, 1 << 40)
  if shortened > 0 { ledger.charge(edit table, Handle.shortened(root), shortened) }
  for _ in 0..3 {
    time = each(0, 1, tally_limit - 1, tally_limit, 2 * tally_limit - 1, 1 << 61)
    ledger.charge(edit table, Handle.whole(root), time)
    whole += time
    expect ledger.times_at(table, root) == NodeTimes { whole, shortened }
  }
}

type FewNodes = u32 where it <= 3

test "a charge shows at once, and changes no other handle's time" (
  charges: List<(FewNodes, Bool, u32)>,
) {
  var table = FrameTable.new(3, 0), ledger = Ledger.new(3), times = [0; 8]
  for (node, is_shortened, time) in charges {
    handle = if is_shortened { Handle.shortened(node) } else { Handle.whole(node) }
    ledger.charge(edit table, handle, time)
    times[handle.number] += time
    for other in u32(0)..4 {
      expect ledger.times_at(table, other)
        == NodeTimes { whole: times[2 * other], shortened: times[2 * other + 1] }
    }
  }
}
