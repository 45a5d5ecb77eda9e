fn FrameTable.store(edit self, stack: [Frame]) -> Handle {
  @intern(root, stack, (_, _) => {})
}

fn FrameTable.stack(self, handle: Handle) -> List<Frame> {
  var frames = List<Frame>()
  @expand(handle.node(), edit frames)
  frames
}

test "stacks share the frames that they begin with" {
  var table = FrameTable.new(10, 0)
  first = table.store([1, 2, 3])
  second = table.store([1, 2, 4])
  expect table.size == 4 and table.store([1, 2, 3]) == first and table.size == 4
  expect table.stack(first) == [1, 2, 3] and table.stack(second) == [1, 2, 4]
}

test "frame 0 isn't mistaken for an unused entry" {
  var table = FrameTable.new(10, 0)
  expect table.store([0, 0]).node() == 2 and table.size == 2
}

test "a full table gives the longest prefix that it has" {
  var table = FrameTable.new(3, 0)
  _ = table.store([1, 2])
  cut = table.store([1, 5, 6, 7])
  expect cut.is_shortened() and table.stack(cut) == [1, 5]
  expect table.store([1, 5]) == Handle.whole(cut.node())
  expect table.store([9, 1]) == Handle.shortened(root)
}

test "a node is only a match if its caller and its frame both are" {
  var table = FrameTable.new(8, 0)
  _ = table.store([7, 8])
  _ = table.store([8])
  expect table.holds(3, root, 8) and not table.holds(3, 2, 8) and not table.holds(3, root, 7)
  expect table.store([7, 8, 8]) == Handle.whole(4)
}

test "every branch is still found each time that the index grows" {
  count = each(127, 128, 129, 700)
  var table = FrameTable.new(2 * count, each(u64(0), u64(99)))
  for n in 0..count {
    expect table.store([u64(n), 5]) == Handle.whole(u32(2 * n + 2))
    for earlier in [0, n / 2, n] {
      expect table.store([u64(earlier), 5]) == Handle.whole(u32(2 * earlier + 2))
    }
  }

  for n in 0..count { expect table.store([u64(n)]) == Handle.whole(u32(2 * n + 1)) }
}

// A table with no spare bytes has the smallest index, and these nodes but the first are branches.
test "a search ends in a table that's full of branches, at every small capacity" {
  for capacity in 0..=500 {
    var table = FrameTable.new(capacity, 0)
    for n in 0..capacity { expect table.store([u64(n)]) == Handle.whole(u32(n + 1)) }
    expect table.store([u64(capacity)]) == Handle.shortened(root)
  }
}

test "a stack expands whole, wherever its runs and the buffer end" {
  stack = List.filled_by(2 * buffer_size + 2, n => u64(n))
  run_size = each(1, 3, buffer_size - 1, buffer_size, buffer_size + 1, stack.size)
  var table = FrameTable.new(2 * stack.size, 0)

  // Storing another stack in between ends a run.
  for size in run_size..stack.size by run_size {
    _ = table.store(stack[..size])
    _ = table.store([u64(1000 + size)])
  }

  for size in reverse 0..=stack.size {
    expect table.stack(table.store(stack[..size])) == stack[..size]
  }
}

test "a renumbered table finds the stacks that it kept, and stores the others anew" {
  count = each(2, 200, 1000)
  step = each(1, 2, 500)
  var table = FrameTable.new(2 * count, 0), handles: List<Handle> = [Handle.whole(root)]

  // The callees are stored last, so that they're all branches.
  for n in 0..count { _ = table.store([u64(n)]) }
  for n in 0..count { _ = table.store([u64(n), 5]) }
  var last = root
  for at in 0..2 * count {
    is_kept = at % count % step == 0
    last += u32(is_kept)
    handles.push(if is_kept { Handle.whole(last) } else { Handle.shortened(root) })
  }

  table.renumber(handles)
  expect table.size == last
  for n in 0..count {
    handle = table.store([u64(n), 5])
    expect table.stack(handle) == [u64(n), 5]
    expect if n % step == 0 { handle == handles[count + n + 1] } else { handle.node() > last }
  }

  expect table.size == u32(2 * count)
}

// Otherwise each later trim would have to clear them.
test "a table that keeps few nodes goes back to using few buckets" {
  var table = FrameTable.new(5000, 0), handles = List.filled(5001, Handle.shortened(root))
  for n in 0..5000 { _ = table.store([u64(n)]) }
  handles[root] = Handle.whole(root)
  table.renumber(handles)
  expect table.index.in_use == FrameTable.new(5000, 0).index.in_use
}
