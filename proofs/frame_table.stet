// Why the index has every branch, and always has room for another.

part of frame_table

spec fn branch_count(entries: [Entry], last: Int) -> Int {
  require last < entries.size
  claim 0 <= result <= max(last, 0)

  if last <= 0 {
    0
  } else {
    branch_count(entries, last - 1) + Int(entries[last].caller + 1 != last)
  }
}

proof fn branch_count_rises(entries: [Entry], earlier: Int, last: Int) {
  require earlier <= last < entries.size
  claim branch_count(entries, earlier) <= branch_count(entries, last)
}

proof fn branch_count_reads_callers(a: [Entry], b: [Entry], last: Int) {
  require last < min(a.size, b.size), every node in 1..=last { a[node].caller == b[node].caller }
  claim branch_count(a, last) == branch_count(b, last)
}

spec fn has_branches(index: BranchIndex, entries: [Entry], last: Int) -> Bool {
  require last < entries.size and last <= max_capacity

  every node in 1..=last {
    if entries[node].caller + 1 != node { index.leads_to(entries[node].probe(index), u32(node)) }
  }
}
