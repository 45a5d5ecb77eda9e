// Walks the tree of stored stacks depth first, in space that the depot has set aside.
//
// A run's nodes are read in order from the table, so only the branches have to be listed. They're
// sorted by caller, which puts all that leave one run side by side, where they can be prefetched.

part proofs/branch_list, proofs/tree_walk

import ./frame_table { Capacity, FrameTable, is_tree }
import ./handle { Node, root }

// While the walk is inside a branch, its link is the position of the branch that the walk was in
// before. So the walk needs no stack, however deep the tree is. Until then, it's the branch's node.
type Branch { caller: u32 = 0, link: u32 = 0 }

// No node has this number, so it ends the list of branches.
const no_caller = u32.max_value()

const callers_per_group = 16

// How many branches ahead the walk starts loading.
const lookahead = 8

pub type TreeWalk {
  branches: List<Branch>,
  // Where the branches of each group of consecutive callers begin.
  starts: List<u32>,
}

fn group_count(last: Int) -> Int { last / callers_per_group + 1 }

const bytes_per_branch = 8
const bytes_per_start = 4

pub fn bytes_needed(capacity: Capacity) -> Int {
  (capacity + 1) * bytes_per_branch + group_count(capacity) * bytes_per_start
}

pub fn TreeWalk.new(capacity: Capacity) -> TreeWalk {
  TreeWalk {
    branches: List.filled(capacity + 1, Branch {}),
    starts: List.filled(group_count(capacity), u32(0)),
  }
}

// A walk starts by listing the branches afresh, so between walks, each one's place is free to hold
// a number.
pub type Scratch = Branch

// Has a place for each node that the table has room for.
pub fn TreeWalk.scratch(self) -> edit [Scratch] { @branches[..] }

pub inline fn Branch.get(self) -> u64 { (u64(@link) << 32) + @caller }

pub inline fn Branch.set(edit self, number: u64) {
  claim @get() == number

  self = Branch { caller: u32.wrap(number), link: u32(number >> 32) }
}

// Where a walk has got to. Each of its steps has to be given the same table.
pub type Cursor {
  pub readonly node: Node = root,
  // Positions in the list of branches: the next one that may leave this node, the one that began
  // this node's run, and the end. The root's run is treated as the branch that ends the list.
  next: Int = 0,
  inside: Int,
  count: Int,
  // The branches as they were listed, and which nodes the walk has come to.
  listed: ProofOnly<List<Branch>>,
  pub readonly seen: ProofOnly<List<Bool>>,
}

pub spec fn TreeWalk.is_at(self, cursor: Cursor, callers: [Node]) -> Bool {
  is_listed(cursor, @starts, callers)
    and has_way_back(cursor, @branches, callers)
    and is_depth_first(cursor, callers)
}

// Whether a node is on the path from the root to this last one.
pub spec fn is_on_path(callers: [Node], node: Int, last: Int) -> Bool {
  decreases last
  claim if result { node <= last }

  node == last
    or (0 < last < callers.size
      and callers[last] < last
      and is_on_path(callers, node, callers[last]))
}

// Begins a walk at the root.
pub fn TreeWalk.begin(edit self, table: FrameTable) -> Cursor {
  claim @is_at(result, table.callers()) and result.node == root
  claim result.seen == range_list(0, table.size + 1).map(node => node == root)

  count = @list_branches(table)
  Cursor {
    inside: count,
    count,
    listed: proof_only(@branches[..count]),
    seen: proof_only(range_list(0, table.size + 1).map(node => node == root)),
  }
}

// Moves to a new node, whose caller is on the path to the last one. Returns false once there's
// none.
pub inline fn TreeWalk.advance(edit self, edit cursor: Cursor, table: FrameTable) -> Bool {
  spec callers = table.callers()
  proved require @is_at(cursor, callers)
  claim @is_at(cursor, callers) and cursor.node <= table.size
  claim if result {
    cursor.node != root
      and is_on_path(callers, callers[cursor.node], old cursor.node)
      and not (old cursor.seen)[cursor.node]
      and cursor.seen == (old cursor.seen).with_item_at(cursor.node, true)
  } else {
    cursor.seen == old cursor.seen and cursor.seen.all(is_seen => is_seen)
  }

  loop {
    invariant @is_at(cursor, callers) and cursor.seen == old cursor.seen

    spec before = cursor
    if @branches[cursor.next].caller == cursor.node {
      @enter_branch(edit cursor, table)
      return true
    }

    if cursor.node < table.size and not table.is_branch(cursor.node + 1) {
      cursor.node += 1
      cursor.seen = proof_only(cursor.seen.with_item_at(cursor.node, true))
      proof following_is_depth_first(before, cursor, callers)
      return true
    }

    if cursor.inside == cursor.count {
      proof all_are_seen(cursor, callers)
      return false
    }

    proof path_ends_in_run(callers, cursor.node)
    branch = @branches[cursor.inside]
    (cursor.node, cursor.next, cursor.inside) = (branch.caller, cursor.inside + 1, branch.link)
    proof leaving_is_depth_first(before, cursor, callers)
    proof paths_join(callers, cursor.node, before.node, old cursor.node)
  }
}

inline fn TreeWalk.enter_branch(edit self, edit cursor: Cursor, table: FrameTable) {
  spec callers = table.callers()
  proved require @is_at(cursor, callers) and @branches[cursor.next].caller == cursor.node
  claim @is_at(cursor, callers) and cursor.node != root and callers[cursor.node] == old cursor.node
  claim not (old cursor.seen)[cursor.node]
  claim cursor.seen == (old cursor.seen).with_item_at(cursor.node, true)

  edit branches = @branches[..=cursor.count]
  at = cursor.next
  node = Node(branches[at].link)
  branches[at].link = u32(cursor.inside)
  prefetch(table, branches, @starts, at)

  var next = Int(@starts[node / callers_per_group])
  while branches[next].caller < node { next += 1 }

  for branch in branches[next..].first_items(2) { table.prefetch_node(branch.link) }
  (cursor.node, cursor.next, cursor.inside) = (node, next, at)
  cursor.seen = proof_only(cursor.seen.with_item_at(node, true))
  proof entering_is_depth_first(old cursor, cursor, callers)
}

// Entering a branch reads its entry, its group's start, and then the branches that are there.
inline fn prefetch(table: FrameTable, branches: [Branch], starts: [u32], at: Int) {
  if branches.get(at + lookahead) is some(far) {
    table.prefetch_node(far.link)
    starts.prefetch(far.link / callers_per_group)
  }

  if branches.get(at + lookahead / 2) is some(near)
      and starts.get(near.link / callers_per_group) is some(start) {
    branches.prefetch(start)
  }
}

// Lists the table's branches in order of their callers, and returns how many there are.
fn TreeWalk.list_branches(edit self, table: FrameTable) -> Int {
  spec callers = table.callers()
  claim 0 <= result < @branches.size and @branches[result].caller == no_caller
  claim lists_branches(@branches[..result], callers) and is_in_order(@branches[..result])
  claim are_early_enough(@starts, @branches[..result], callers)

  edit starts = @starts[..group_count(table.size)]
  count = find_group_ends(edit starts, table)
  fill_groups(edit @branches[..count], edit starts, table)
  sort_groups(edit @branches[..count], starts, proof_only(callers))
  @branches[count] = Branch { caller: no_caller }
  count
}

// The first half of a counting sort. It returns where the last group ends.
inline fn find_group_ends(edit ends: [u32], table: FrameTable) -> u32 {
  spec callers = table.callers()
  claim result == group_start(callers, ends.size)
  claim every group, end in ends { end == group_start(callers, group + 1) }

  ends.fill(0)
  for node in root + 1..table.size + 1 {
    invariant every group, size in ends { size == group_size(callers, group, node) }

    ends[table.caller(node) / callers_per_group] += u32(table.is_branch(node))
  }

  var count: u32 = 0
  for at in 0..ends.size {
    invariant count == group_start(callers, at)
    invariant every group in 0..at { ends[group] == group_start(callers, group + 1) }

    count += ends[at]
    ends[at] = count
  }

  count
}

// Each group is filled backward from its end, which leaves its start in that one's place.
inline fn fill_groups(edit branches: [Branch], edit starts: [u32], table: FrameTable) {
  spec callers = table.callers()
  proved require starts.size == table.size / callers_per_group + 1
  proved require branches.size == group_start(callers, starts.size)
  proved require every group, end in starts { end == group_start(callers, group + 1) }
  claim lists_branches(branches, callers) and are_grouped(branches, starts)

  for node in reverse u32(1)..table.size + 1 {
    invariant every group, start in starts {
      start == group_start(callers, group) + group_size(callers, group, node)
    }

    // Each branch has a place of its own, so none is overwritten.
    invariant are_placed(branches, callers, node)

    if not table.is_branch(node) { continue }
    caller = table.caller(node)
    edit start = starts[caller / callers_per_group]
    start -= 1
    prove every later in node + 1..callers.size {
      if is_branch(callers, later) { place_of(callers, later) != start }
    } by {
      places_differ(callers, node, later)
    }

    branches[start] = Branch { caller, link: node }
  }

  proof placing_lists_branches(branches, starts, callers)
}

inline fn sort_groups(edit branches: [Branch], starts: [u32], callers: ProofOnly<List<Node>>) {
  proved require lists_branches(branches, callers) and are_grouped(branches, starts)
  claim lists_branches(branches, callers)
    and are_grouped(branches, starts)
    and is_in_order(branches)

  for group, start in starts {
    invariant lists_branches(branches, callers) and are_grouped(branches, starts)
    invariant is_in_order(branches[..bound(starts, group, branches.size)])

    end = starts.get(group + 1) else u32(branches.size)
    var done = Int(start)

    // A group has few callers, so this takes each in turn, and brings its branches to the front.
    while done + 1 < end {
      invariant start <= done <= end
      invariant lists_branches(branches, callers) and are_grouped(branches, starts)
      invariant is_settled(branches, done)

      var first = no_caller
      for at in done..end {
        invariant every earlier in done..at { first <= branches[earlier].caller }
        invariant at == done or first / callers_per_group == group

        first = min(first, branches[at].caller)
      }

      for at in done..end {
        invariant start <= done <= at
        invariant lists_branches(branches, callers) and are_grouped(branches, starts)
        invariant is_settled(branches, done)
        invariant every later in done..branches.size { first <= branches[later].caller }

        if branches[at].caller == first {
          proof swap_keeps_listing(branches, callers, done, at)
          branches.swap(done, at)
          done += 1
        }
      }
    }
  }
}
