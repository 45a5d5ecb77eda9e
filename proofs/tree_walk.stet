// Why the walk comes to each node just once, by way of its caller.

part of tree_walk

spec fn is_listed(cursor: Cursor, starts: [u32], callers: [Node]) -> Bool {
  is_in_range(cursor, callers) and are_early_enough(starts, cursor.listed, callers)
}

spec fn is_in_range(cursor: Cursor, callers: [Node]) -> Bool {
  is_tree(callers)
    and cursor.node < callers.size
    and cursor.seen.size == callers.size
    and cursor.listed.size == cursor.count
    and 0 <= cursor.next <= cursor.count
    and lists_branches(cursor.listed, callers)
    and is_in_order(cursor.listed)
}

// The first node of the run that this one is in.
spec fn run_start(callers: [Node], node: Int) -> Int {
  decreases node
  claim 0 <= result <= max(node, 0)

  if node <= 0 { 0 } else if is_branch(callers, node) { node } else { run_start(callers, node - 1) }
}

// Whether the branch at this position began a node's run.
spec fn begins_run(listed: [Branch], at: Int, callers: [Node], node: Int) -> Bool {
  0 <= at <= listed.size
    and run_start(callers, node) == (if at == listed.size { root } else { listed[at].link })
}

// Whether a branch has its node until it's entered, and from then on the way back out.
spec fn has_way_back(cursor: Cursor, branches: [Branch], callers: [Node]) -> Bool {
  cursor.count == cursor.listed.size
    and cursor.count < branches.size
    and branches[cursor.count].caller == no_caller
    and every at, listed in cursor.listed {
      branches[at].caller == listed.caller
        and if cursor.seen.get(listed.link) == true {
          begins_run(cursor.listed, branches[at].link, callers, listed.caller)
        } else {
          branches[at].link == listed.link
        }
    }
}

// Whether a node's branches have been seen just as far as this position, and its run no further.
spec fn has_got_to(cursor: Cursor, callers: [Node], node: Int, next: Int) -> Bool {
  require is_in_range(cursor, callers)

  (every at, branch in cursor.listed {
    if branch.caller == node { cursor.seen[branch.link] == (at < next) }
  }) and if 0 < node + 1 < callers.size and callers[node + 1] == node { not cursor.seen[node + 1] }
}

spec fn is_depth_first(cursor: Cursor, callers: [Node]) -> Bool {
  is_in_range(cursor, callers)
    and begins_run(cursor.listed, cursor.inside, callers, cursor.node)
    and is_at_next(cursor)
    and is_done_off_path(cursor, callers)
    and can_resume(cursor, callers)
    and has_got_to(cursor, callers, cursor.node, cursor.next)
}

spec fn is_at_next(cursor: Cursor) -> Bool {
  every at, branch in cursor.listed {
    if at < cursor.next { branch.caller <= cursor.node } else { branch.caller >= cursor.node }
  }
}

// The path has been seen. Off it, a node has been seen just when its callees have.
spec fn is_done_off_path(cursor: Cursor, callers: [Node]) -> Bool {
  require is_in_range(cursor, callers)

  cursor.seen[root] and every node in 1..callers.size {
    (if is_on_path(callers, node, cursor.node) { cursor.seen[node] })
      and (is_on_path(callers, callers[node], cursor.node)
        or cursor.seen[node] == cursor.seen[callers[node]])
  }
}

// The walk can go on from after each branch on its path. It only follows a run from a node whose
// branches are all done.
spec fn can_resume(cursor: Cursor, callers: [Node]) -> Bool {
  require is_in_range(cursor, callers)

  every at, branch in cursor.listed {
    (if is_on_path(callers, branch.link, cursor.node) {
      has_got_to(cursor, callers, branch.caller, at + 1)
    })
      and if callers[branch.caller + 1] == branch.caller and cursor.seen[branch.caller + 1] {
        cursor.seen[branch.link]
      }
  }
}

// Whether the walk has gone from one node to one of its callees.
spec fn is_step_in(before: Cursor, cursor: Cursor, callers: [Node]) -> Bool {
  is_depth_first(before, callers)
    and is_in_range(cursor, callers)
    and cursor.listed == before.listed
    and cursor.node != root
    and callers[cursor.node] == before.node
    and cursor.seen == before.seen.with_item_at(cursor.node, true)
}

pub proof fn paths_join(callers: [Node], first: Int, middle: Int, last: Int) {
  require is_on_path(callers, first, middle) and is_on_path(callers, middle, last)
  claim is_on_path(callers, first, last)
}

proof fn entering_is_depth_first(before: Cursor, cursor: Cursor, callers: [Node]) {
  require is_step_in(before, cursor, callers) and cursor.inside == before.next < before.count
  require cursor.node == before.listed[before.next].link
  require every at in 0..cursor.next { cursor.listed[at].caller < cursor.node }
  require cursor.next == cursor.count or cursor.listed[cursor.next].caller >= cursor.node
  claim is_depth_first(cursor, callers)
}

proof fn following_is_depth_first(before: Cursor, cursor: Cursor, callers: [Node]) {
  require is_step_in(before, cursor, callers) and cursor.node == before.node + 1
  require cursor.inside == before.inside and cursor.next == before.next
  require before.next == before.count or before.listed[before.next].caller != before.node
  claim is_depth_first(cursor, callers) and not before.seen[cursor.node]
}

spec fn is_at_end_of_run(cursor: Cursor, callers: [Node]) -> Bool {
  is_depth_first(cursor, callers)
    and (cursor.next == cursor.count or cursor.listed[cursor.next].caller != cursor.node)
    and (cursor.node + 1 == callers.size or callers[cursor.node + 1] != cursor.node)
}

// A path is its last run, and the path to that run's caller.
proof fn path_ends_in_run(callers: [Node], last: Int) {
  require is_tree(callers) and 0 <= last < callers.size

  spec start = run_start(callers, last)
  claim every node in start + 1..=last { callers[node] == node - 1 }
  claim every node in 0..callers.size {
    is_on_path(callers, node, last)
      == (start <= node <= last or (start != root and is_on_path(callers, node, callers[start])))
  }

  if last > start { path_ends_in_run(callers, last - 1) }
}

proof fn run_is_done(cursor: Cursor, callers: [Node]) {
  require is_at_end_of_run(cursor, callers)
  claim every node in 1..callers.size {
    if run_start(callers, cursor.node) <= callers[node] <= cursor.node { cursor.seen[node] }
  }

  path_ends_in_run(callers, cursor.node)
}

proof fn leaving_is_depth_first(before: Cursor, cursor: Cursor, callers: [Node]) {
  require is_at_end_of_run(before, callers) and before.inside < before.count
  require cursor.listed == before.listed
    and cursor.seen == before.seen
    and cursor.count == before.count
  require cursor.node == before.listed[before.inside].caller and cursor.next == before.inside + 1
  require begins_run(cursor.listed, cursor.inside, callers, cursor.node)
  claim is_depth_first(cursor, callers) and is_on_path(callers, cursor.node, before.node)

  path_ends_in_run(callers, before.node)
}

proof fn all_are_seen(cursor: Cursor, callers: [Node]) {
  require is_at_end_of_run(cursor, callers) and cursor.inside == cursor.count
  claim cursor.seen.all(is_seen => is_seen)

  run_is_done(cursor, callers)
}
