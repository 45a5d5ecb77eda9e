import ./handle { root }

test "times add up across the edge of a tally, beside a shortened time" {
  var table = FrameTable.new(0, 0), ledger = Ledger.new(0), whole = 0
  shortened = each(0, 1, 1 << 40)
  if shortened > 0 { ledger.charge(edit table, Handle.shortened(root), shortened) }
  for _ in 0..3 {
    time = each(0, 1, tally_limit - 1, tally_limit, 2 * tally_limit - 1, 1 << 61)
    ledger.charge(edit table, Handle.whole(root), time)
    whole += time
    expect ledger.times_at(table, root) == NodeTimes { whole, shortened }
  }
}
