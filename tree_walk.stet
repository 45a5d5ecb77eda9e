// Walks the tree of stored stacks depth first, in space that the depot has set aside.
//
// A run's nodes are read in order from the table, so only the branches have to be listed. They're
// sorted by caller, which puts all that leave one run side by side, where they can be prefetched.

import sorted
import ./frame_table { Capacity, FrameTable }
import ./handle { Node, root }

// While the walk is inside a branch, its link is the position of the branch that the walk was in
// before. So the walk needs no stack, however deep the tree is. Until then, it's the branch's node.
type Branch { caller: u32 = 0, link: u32 = 0 }

// No node has this number, so it ends the list of branches.
const no_caller = u32.max_value()

const callers_per_group = 16

// How many branches ahead the walk starts loading.
const lookahead = 8

pub type TreeWalk {
  branches: List<Branch>,
  // Where the branches of each group of consecutive callers begin.
  starts: List<u32>,
}

fn group_count(last: Int) -> Int { last / callers_per_group + 1 }

pub fn bytes_needed(capacity: Capacity) -> Int { 8 * (capacity + 1) + 4 * group_count(capacity) }

pub fn TreeWalk.new(capacity: Capacity) -> TreeWalk {
  TreeWalk {
    branches: List.filled(capacity + 1, Branch {}),
    starts: List.filled(group_count(capacity), u32(0)),
  }
}

// Calls enter with each node but the root, after its caller. Whenever the walk goes back to a node,
// it calls return_to with that node, and has left all the nodes after it on the path. The last call
// is return_to(root).
pub inline fn TreeWalk.run<C: Any, E>(
  edit self,
  table: FrameTable,
  edit context: C,
  enter: fn(edit C, Node) fails E,
  return_to: fn(edit C, Node),
) fails E {
  count = @list_branches(table)
  edit branches = @branches[..=count]

  // The root's run is treated as the branch that ends the list.
  var node = root, next = 0, inside = count
  loop {
    if branches[next].caller == node {
      node = branches[next].link
      branches[next].link = u32(inside)
      inside = next
      prefetch(table, branches, @starts, next)
      next = @starts[node / callers_per_group]
      while branches[next].caller < node { next += 1 }
      for branch in branches[next..].first_items(2) { table.prefetch_node(branch.link) }
    } else if node < table.size and not table.is_branch(node + 1) {
      node += 1
    } else if inside == count {
      break
    } else {
      node = branches[inside].caller
      (next, inside) = (inside + 1, branches[inside].link)
      return_to(edit context, node)
      continue
    }

    enter(edit context, node)
  }

  return_to(edit context, root)
}

// Entering a branch reads its entry, its group's start, and then the branches that are there.
inline fn prefetch(table: FrameTable, branches: [Branch], starts: [u32], at: Int) {
  if branches.get(at + lookahead) is some(far) {
    table.prefetch_node(far.link)
    starts.prefetch(far.link / callers_per_group)
  }

  if branches.get(at + lookahead / 2) is some(near)
      and starts.get(near.link / callers_per_group) is some(start) {
    branches.prefetch(start)
  }
}

// Sorts the table's branches by a counting sort into groups, and returns how many there are.
fn TreeWalk.list_branches(edit self, table: FrameTable) -> Int {
  edit starts = @starts[..group_count(table.size)]
  starts.fill(0)
  for node in root + 1..=table.size {
    starts[table.caller(node) / callers_per_group] += u32(table.is_branch(node))
  }

  // Each group is filled backward from its end.
  var count: u32 = 0
  for edit start in starts {
    count += start
    start = count
  }

  for node in reverse u32(1)..table.size + 1 {
    if not table.is_branch(node) { continue }
    caller = table.caller(node)
    edit start = starts[caller / callers_per_group]
    start -= 1
    @branches[start] = Branch { caller, link: node }
  }

  for group, start in starts {
    end = starts.get(group + 1) else count
    if end - start > 1 {
      sorted.sort_unstable(edit @branches[start..end], (a, b) => a.caller < b.caller)
    }
  }

  @branches[count] = Branch { caller: no_caller }
  count
}
