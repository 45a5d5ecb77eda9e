// Why the walk's list has each branch once, in order of their callers.

part of tree_walk

spec fn is_branch(callers: [Node], node: Int) -> Bool {
  1 <= node < callers.size and callers[node] + 1 != node
}

spec fn lists_branches(branches: [Branch], callers: [Node]) -> Bool {
  (every branch in branches {
    is_branch(callers, branch.link) and branch.caller == callers[branch.link]
  })
    and branches.all_distinct(branch => branch.link)
    and every node in 1..callers.size {
      if is_branch(callers, node) {
        any branch in branches { branch.link == node }
      }
    }
}

spec fn is_in_order(branches: [Branch]) -> Bool {
  every later in 0..branches.size {
    every at in 0..later { branches[at].caller <= branches[later].caller }
  }
}

// Whether this many branches are where the sort will leave them.
spec fn is_settled(branches: [Branch], count: Int) -> Bool {
  every later in 0..branches.size {
    every at in 0..min(later, count) { branches[at].caller <= branches[later].caller }
  }
}

spec fn bound(starts: [u32], group: Int, count: Int) -> Int {
  if 0 <= group < starts.size { starts[group] } else { count }
}

// Each group's start is after the branches of earlier groups, and before all the others.
spec fn are_grouped(branches: [Branch], starts: [u32]) -> Bool {
  starts.size > 0
    and (every group, start in starts {
      start <= bound(starts, group + 1, branches.size) <= branches.size
    })
    and (every branch in branches { branch.caller / callers_per_group < starts.size })
    and every group, start in starts {
      every at, branch in branches { (at < start) == (branch.caller / callers_per_group < group) }
    }
}

// A search for a node's branches can begin at its group's start.
spec fn are_early_enough(starts: [u32], branches: [Branch], callers: [Node]) -> Bool {
  every node in 0..callers.size {
    starts.get(node / callers_per_group) is some(start)
      and start <= branches.size
      and every at in 0..start { branches[at].caller < node }
  }
}

// How many branches that come before this node are in a group.
spec fn group_size(callers: [Node], group: Int, node: Int) -> Int {
  decreases node
  claim result >= 0

  if node <= 1 { return 0 }
  is_member = is_branch(callers, node - 1) and callers[node - 1] / callers_per_group == group
  group_size(callers, group, node - 1) + Int(is_member)
}

spec fn group_start(callers: [Node], group: Int) -> Int {
  decreases group
  claim result >= 0

  if group <= 0 { return 0 }
  group_start(callers, group - 1) + group_size(callers, group - 1, callers.size)
}

// Where the counting sort puts a branch.
spec fn place_of(callers: [Node], node: Int) -> Int {
  require 0 <= node < callers.size

  group = callers[node] / callers_per_group
  group_start(callers, group) + group_size(callers, group, node)
}

spec fn are_placed(branches: [Branch], callers: [Node], first: Int) -> Bool {
  every node in first..callers.size {
    if is_branch(callers, node) {
      branches.get(place_of(callers, node)) is some(branch)
        and branch.link == node
        and branch.caller == callers[node]
    }
  }
}

proof fn group_start_rises(callers: [Node], group: Int, later: Int) {
  require group <= later
  claim group_start(callers, group) <= group_start(callers, later)
}

proof fn place_is_in_group(callers: [Node], node: Int) {
  require is_branch(callers, node)

  spec group = callers[node] / callers_per_group
  claim group_start(callers, group) <= place_of(callers, node) < group_start(callers, group + 1)
}

proof fn places_differ(callers: [Node], node: Int, later: Int) {
  require is_branch(callers, node) and is_branch(callers, later) and node < later
  claim place_of(callers, node) != place_of(callers, later)

  place_is_in_group(callers, node)
}

// The branch that's put at a position of a group, found by going back from this node.
spec fn member_at(callers: [Node], group: Int, offset: Int, node: Int) -> Int {
  require 0 <= offset < group_size(callers, group, node)
  decreases node
  claim is_branch(callers, result) and callers[result] / callers_per_group == group
  claim group_size(callers, group, result) == offset

  if group_size(callers, group, node - 1) == offset { return node - 1 }
  member_at(callers, group, offset, node - 1)
}

// The branch that's put at a position of the list, found by going back from this group.
spec fn branch_at(callers: [Node], at: Int, group: Int) -> Int {
  require 0 <= at < group_start(callers, group)
  decreases group
  claim is_branch(callers, result) and place_of(callers, result) == at

  start = group_start(callers, group - 1)
  if at < start { return branch_at(callers, at, group - 1) }
  member_at(callers, group - 1, at - start, callers.size)
}

proof fn placing_lists_branches(branches: [Branch], starts: [u32], callers: [Node]) {
  require is_tree(callers) and starts.size == (callers.size - 1) / callers_per_group + 1
  require branches.size == group_start(callers, starts.size) and are_placed(branches, callers, 1)
  require every group, start in starts { start == group_start(callers, group) }
  claim lists_branches(branches, callers) and are_grouped(branches, starts)

  prove every at, branch in branches {
    is_branch(callers, branch.link)
      and branch.caller == callers[branch.link]
      and place_of(callers, branch.link) == at
  } by {
    prove branch.link == branch_at(callers, at, starts.size)
  }

  prove every group, start in starts {
    every at, branch in branches { (at < start) == (branch.caller / callers_per_group < group) }
  } by {
    own = branch.caller / callers_per_group
    place_is_in_group(callers, branch.link)
    if own >= group { group_start_rises(callers, group, own) }
  }
}

proof fn swap_keeps_listing(branches: [Branch], callers: [Node], a: Int, b: Int) {
  require lists_branches(branches, callers) and 0 <= a <= b < branches.size
  claim lists_branches(branches.with_item_at(a, branches[b]).with_item_at(b, branches[a]), callers)
}
