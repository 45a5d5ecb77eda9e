// Stores [1], [1, 2], [1, 2, 3], [1, 4] and [5], as the nodes 1 to 5.
fn small_table() -> FrameTable {
  var table = FrameTable.new(5, 0)
  stacks: List<List<u64>> = [[1, 2, 3], [1, 4], [5]]
  for stack in stacks {
    _ = table.intern(root, stack, (_, _) => {})
  }

  table
}

fn ranks_of(numbers: [u64]) -> List<Scratch> {
  var walk = tree_walk.TreeWalk.new(numbers.size - 1), ranks = copy walk.scratch()
  for node, number in numbers { ranks[node].set(number) }
  ranks
}

test "a frame weighs the whole and shortened time of every stack that it's on" {
  var table = small_table(), ledger = Ledger.new(5), ranks = ranks_of([99; 6])
  ledger.charge(edit table, Handle.whole(3), 1 << 40)
  ledger.charge(edit table, Handle.shortened(2), 2)
  ledger.charge(edit table, Handle.whole(4), 4)
  weigh(edit ranks, table, ledger)
  expect ranks[1..].map(rank => rank.get()) == [(1 << 40) + 6, (1 << 40) + 2, 1 << 40, 4, 0]
}

test "a frame that several held handles need counts once" {
  var ranks = ranks_of([0; 6])
  held = [Handle.shortened(2), Handle.whole(4), Handle.whole(2), Handle.whole(root)]
  expect hold(edit ranks, small_table(), held) == 3
  expect ranks[1..].map(rank => rank.get()) == [held_rank, held_rank, 0, held_rank, 0]
}

test "the cutoff is the first rank that sorting would leave out" (weights: List<Time>, limit: u8) {
  numbers = weights.map(weight => u64(weight))
  cutoff = find_cutoff(ranks_of([u64(0)] + numbers), limit, weights.max() else 0)
  expect cutoff.rank == (numbers.sorted().reversed().get(limit) else 0)
  expect cutoff.ties == limit - numbers.count(number => number > cutoff.rank)
}
