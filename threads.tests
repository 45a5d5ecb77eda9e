test "the shared part of a stack never reaches the table" {
  var threads = Threads.new(2, 8), table = FrameTable.new(8, 0)
  first = threads.intern(edit table, 7, [1, 2, 3])
  _ = threads.intern(edit table, 8, [4, 5])

  // Any lookup in an empty table would store a frame there.
  var empty = FrameTable.new(8, 0)
  expect threads.intern(edit empty, 7, [1, 2, 3]) == first
  expect threads.intern(edit empty, 7, [1, 2]) == Handle.whole(2)
  expect empty.size == 0 and threads.reused == 5
}

test "frames past the remembered depth are looked up" {
  var threads = Threads.new(1, 2), table = FrameTable.new(8, 0)
  first = threads.intern(edit table, 7, [1, 2, 3, 4])
  expect threads.intern(edit table, 7, [1, 2, 3, 4]) == first and threads.reused == 2
}

test "every row stays findable as threads come and go" (count: u8, arrivals: List<u8>) {
  var threads = Threads.new(1 + Int(count) % 6, 0)
  for thread in arrivals {
    index = threads.row_of(thread)
    expect threads.rows[index].thread == thread

    before = threads.arrivals
    for row in 0..min(before, threads.rows.size) {
      expect threads.row_of(threads.rows[row].thread) == u32(row)
    }

    expect threads.arrivals == before
  }
}

test "most threads keep their rows when there's one too many" {
  var threads = Threads.new(16, 0)
  for turn in 0..1700 { _ = threads.row_of(u64(turn % 17)) }
  expect threads.arrivals < 1700 / 5
}

test "shared_depth finds a difference at every position, in either half of a frame" {
  stack = List.filled_by(27, n => u64(n))
  for size in 0..=stack.size {
    expect shared_depth(stack, stack[..size]) == size and shared_depth(stack[..size], stack) == size
    for at in 0..size {
      for bit in [0, 63] {
        var other = copy stack[..size]
        other[size - 1] += 100
        other[at] = stack[at] ^ (u64(1) << bit)
        expect shared_depth(stack, other) == at
      }
    }
  }
}
