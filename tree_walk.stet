// Walks the tree of stored stacks depth first, in space that the depot has set aside.
//
// A run's nodes are read in order from the table, so only the branches have to be listed. They're
// sorted by caller, which puts all that leave one run side by side, where they can be prefetched.

part proofs/branch_list

import ./frame_table { Capacity, FrameTable, is_tree }
import ./handle { Node, root }

// While the walk is inside a branch, its link is the position of the branch that the walk was in
// before. So the walk needs no stack, however deep the tree is. Until then, it's the branch's node.
type Branch { caller: u32 = 0, link: u32 = 0 }

// No node has this number, so it ends the list of branches.
const no_caller = u32.max_value()

const callers_per_group = 16

// How many branches ahead the walk starts loading.
const lookahead = 8

pub type TreeWalk {
  branches: List<Branch>,
  // Where the branches of each group of consecutive callers begin.
  starts: List<u32>,
}

fn group_count(last: Int) -> Int { last / callers_per_group + 1 }

pub fn bytes_needed(capacity: Capacity) -> Int { 8 * (capacity + 1) + 4 * group_count(capacity) }

pub fn TreeWalk.new(capacity: Capacity) -> TreeWalk {
  TreeWalk {
    branches: List.filled(capacity + 1, Branch {}),
    starts: List.filled(group_count(capacity), u32(0)),
  }
}

// Calls enter with each node but the root, after its caller. Whenever the walk goes back to a node,
// it calls return_to with that node, and has left all the nodes after it on the path. The last call
// is return_to(root).
pub inline fn TreeWalk.run<C: Any, E>(
  edit self,
  table: FrameTable,
  edit context: C,
  enter: fn(edit C, Node) fails E,
  return_to: fn(edit C, Node),
) fails E {
  count = @list_branches(table)
  edit branches = @branches[..=count]

  // The root's run is treated as the branch that ends the list.
  var node = root, next = 0, inside = count
  loop {
    if branches[next].caller == node {
      node = branches[next].link
      branches[next].link = u32(inside)
      inside = next
      prefetch(table, branches, @starts, next)
      next = @starts[node / callers_per_group]
      while branches[next].caller < node { next += 1 }
      for branch in branches[next..].first_items(2) { table.prefetch_node(branch.link) }
    } else if node < table.size and not table.is_branch(node + 1) {
      node += 1
    } else if inside == count {
      break
    } else {
      node = branches[inside].caller
      (next, inside) = (inside + 1, branches[inside].link)
      return_to(edit context, node)
      continue
    }

    enter(edit context, node)
  }

  return_to(edit context, root)
}

// Entering a branch reads its entry, its group's start, and then the branches that are there.
inline fn prefetch(table: FrameTable, branches: [Branch], starts: [u32], at: Int) {
  if branches.get(at + lookahead) is some(far) {
    table.prefetch_node(far.link)
    starts.prefetch(far.link / callers_per_group)
  }

  if branches.get(at + lookahead / 2) is some(near)
      and starts.get(near.link / callers_per_group) is some(start) {
    branches.prefetch(start)
  }
}

// Lists the table's branches in order of their callers, and returns how many there are.
fn TreeWalk.list_branches(edit self, table: FrameTable) -> Int {
  spec callers = table.callers()
  claim 0 <= result < @branches.size and @branches[result].caller == no_caller
  claim lists_branches(@branches[..result], callers) and is_in_order(@branches[..result])
  claim are_early_enough(@starts, @branches[..result], callers)

  edit starts = @starts[..group_count(table.size)]
  count = find_group_ends(edit starts, table)
  fill_groups(edit @branches[..count], edit starts, table)
  sort_groups(edit @branches[..count], starts, proof_only(callers))
  @branches[count] = Branch { caller: no_caller }
  count
}

// The first half of a counting sort. It returns where the last group ends.
inline fn find_group_ends(edit ends: [u32], table: FrameTable) -> u32 {
  spec callers = table.callers()
  claim result == group_start(callers, ends.size)
  claim every group, end in ends { end == group_start(callers, group + 1) }

  ends.fill(0)
  for node in root + 1..table.size + 1 {
    invariant every group, size in ends { size == group_size(callers, group, node) }

    ends[table.caller(node) / callers_per_group] += u32(table.is_branch(node))
  }

  var count: u32 = 0
  for at in 0..ends.size {
    invariant count == group_start(callers, at)
    invariant every group in 0..at { ends[group] == group_start(callers, group + 1) }
    invariant every group in at..ends.size {
      ends[group] == group_size(callers, group, callers.size)
    }

    count += ends[at]
    ends[at] = count
  }

  count
}

// Each group is filled backward from its end, which leaves its start in that one's place.
inline fn fill_groups(edit branches: [Branch], edit starts: [u32], table: FrameTable) {
  spec callers = table.callers()
  proved require starts.size == table.size / callers_per_group + 1
  proved require branches.size == group_start(callers, starts.size)
  proved require every group, end in starts { end == group_start(callers, group + 1) }
  claim lists_branches(branches, callers) and are_grouped(branches, starts)

  for node in reverse u32(1)..table.size + 1 {
    invariant every group, start in starts {
      start == group_start(callers, group) + group_size(callers, group, node)
    }

    invariant are_placed(branches, callers, node)

    if not table.is_branch(node) { continue }
    caller = table.caller(node)
    edit start = starts[caller / callers_per_group]
    start -= 1
    prove start == place_of(callers, node)
    prove every later in node + 1..callers.size {
      if is_branch(callers, later) { place_of(callers, later) != start }
    } by {
      places_differ(callers, node, later)
    }

    branches[start] = Branch { caller, link: node }
  }

  proof placing_lists_branches(branches, starts, callers)
}

inline fn sort_groups(edit branches: [Branch], starts: [u32], callers: ProofOnly<List<Node>>) {
  proved require lists_branches(branches, callers) and are_grouped(branches, starts)
  claim lists_branches(branches, callers)
    and are_grouped(branches, starts)
    and is_in_order(branches)

  for group, start in starts {
    invariant lists_branches(branches, callers) and are_grouped(branches, starts)
    invariant is_in_order(branches[..bound(starts, group, branches.size)])

    end = starts.get(group + 1) else u32(branches.size)
    var done = Int(start)

    // A group has few callers, so this takes each in turn, and brings its branches to the front.
    while done + 1 < end {
      invariant start <= done <= end
      invariant lists_branches(branches, callers) and are_grouped(branches, starts)
      invariant is_settled(branches, done)

      var first = no_caller
      for at in done..end {
        invariant every earlier in done..at { first <= branches[earlier].caller }
        invariant at == done or first / callers_per_group == group

        first = min(first, branches[at].caller)
      }

      for at in done..end {
        invariant start <= done <= at
        invariant lists_branches(branches, callers) and are_grouped(branches, starts)
        invariant is_settled(branches, done)
        invariant every later in done..branches.size { first <= branches[later].caller }

        if branches[at].caller == first {
          proof swap_keeps_listing(branches, callers, done, at)
          branches.swap(done, at)
          done += 1
        }
      }
    }
  }
}
