// Why a function has just one row, which counts each sample once.

part of report

// The nodes from the root's callee down, and the function that each is in.
spec data CallPath { nodes: List<Int> = [], functions: List<Function> = [] }

spec fn CallPath.with_call(self, node: Int, function: Function) -> CallPath {
  CallPath { nodes: @nodes + [node], functions: @functions + [function] }
}

spec fn CallPath.first_calls(self, count: Int) -> CallPath {
  size = max(min(count, min(@nodes.size, @functions.size)), 0)
  CallPath { nodes: @nodes[..size], functions: @functions[..size] }
}

spec fn Sums.has_functions(self) -> Bool {
  @functions.size == @row_count == @depths.size
    and @row_count <= min(@rows.size, @calls.size)
    and @functions.all_distinct(function => function)
    and every row, function in @functions { @rows[row].function == function }
}

spec fn Sums.is_indexed(self) -> Bool {
  @has_functions()
    and 1 <= @slot_count <= @slots.size
    and finds_rows(@slots[..@slot_count], @functions, @seed)
}

// Whether linear probing from first passes this slot before it comes to last.
spec fn is_between(first: Int, at: Int, last: Int) -> Bool {
  if first <= last { first <= at < last } else { first <= at or at < last }
}

// Whether linear probing from first comes to this slot.
spec fn is_probed(slots: [u32], first: Int, last: Int) -> Bool {
  0 <= last < slots.size and every at, slot in slots {
    if is_between(first, at, last) { slot != 0 }
  }
}

spec fn finds_rows(slots: [u32], functions: [Function], seed: u64) -> Bool {
  (every slot in slots { slot <= functions.size }) and every row, function in functions {
    1 <= slots.size <= 1 << 32 and any at, slot in slots {
      slot == row + 1
        and is_probed(slots, hashing.position(hashing.hash(function, seed), slots.size), at)
    }
  }
}

// Whether all that has changed is the slots, and any rows that are new.
spec fn Sums.has_same_rows(self, earlier: Sums) -> Bool {
  @clock == earlier.clock
    and @path == earlier.path
    and @samples == earlier.samples
    and earlier.depths.is_prefix_of(@depths)
    and @innermost_row == earlier.innermost_row
    and @innermost_node == earlier.innermost_node
    and earlier.row_count <= @row_count <= min(@rows.size, @calls.size)
    and @rows.size == earlier.rows.size
    and @calls.size == earlier.calls.size
    and every row in 0..earlier.row_count {
      @rows[row] == earlier.rows[row] and @calls[row] == earlier.calls[row]
    }
}

spec fn Sums.has_new_row(self, earlier: Sums, function: Function) -> Bool {
  row = earlier.row_count
  @row_count == row + 1
    and row < min(@rows.size, @calls.size)
    and not earlier.functions.has(function)
    and @rows[row] == FunctionTime { function }
    and @calls[row].outer_node == closed
}

spec fn Sums.is_sound(self) -> Bool {
  @is_indexed() and @has_path() and @has_open_calls() and @has_sums()
}

spec fn Sums.has_path(self) -> Bool {
  @path.nodes.size == @path.functions.size
    and @path.functions.all(function => @functions.has(function))
    and every at, node in @path.nodes {
      at < node <= max_capacity and every outer in 0..at { @path.nodes[outer] < node }
    }
}

// Each function on the path has its outermost call open, and those are linked from the innermost
// out.
spec fn Sums.has_open_calls(self) -> Bool {
  require @has_functions() and @has_path()

  @is_last_open(@innermost_row, @innermost_node, @path.nodes.size)
    and every row, function in @functions {
      call = @calls[row]
      if call.outer_node == closed {
        not @path.functions.has(function)
      } else {
        @path.functions.get(@depths[row]) == function
          and (every outer in 0..@depths[row] { @path.functions[outer] != function })
          and @is_last_open(call.outer_row, call.outer_node - 1, @depths[row])
      }
    }
}

// Whether this is the last call that was opened before a depth, or the root if there's none.
spec fn Sums.is_last_open(self, row: Int, node: Int, depth: Int) -> Bool {
  require @row_count <= min(@calls.size, @depths.size)

  if node == root {
    every other in 0..@row_count {
      @calls[other].outer_node == closed or @depths[other] >= depth
    }
  } else {
    0 <= row < @row_count
      and @calls[row].outer_node != closed
      and @depths[row] < depth
      and @path.nodes.get(@depths[row]) == node
      and every other in 0..@row_count {
        @calls[other].outer_node == closed or not @depths[row] < @depths[other] < depth
      }
  }
}

// A row is complete, apart from how far the clock has moved during its open call.
spec fn Sums.has_sums(self) -> Bool {
  require @has_functions()

  (every sample in @samples {
    every function in sample.functions { @functions.has(function) }
  })
    and every row, function in @functions {
      open_time = if @calls[row].outer_node == closed { 0 } else { @clock - @calls[row].opened_at }
      @rows[row].inclusive + open_time == inclusive_time(@samples, function)
        and @rows[row].own == own_time(@samples, function)
        and @rows[row].shortened == shortened_time(@samples, function)
    }
}

proof fn new_row_is_sound(before: Sums, sums: Sums, function: Function) {
  require before.is_sound() and sums.is_indexed() and sums.has_same_rows(before)
  require sums.row_count == before.row_count or sums.has_new_row(before, function)
  claim sums.is_sound()

  prove every row, earlier in before.functions { sums.functions[row] == earlier }

  if sums.row_count > before.row_count { absent_function_has_no_time(sums.samples, function) }
  prove sums.has_open_calls()
}

proof fn absent_function_has_no_time(samples: [Sample], function: Function) {
  require every sample in samples { not sample.functions.has(function) }
  claim inclusive_time(samples, function) == 0
  claim own_time(samples, function) == 0 and shortened_time(samples, function) == 0
}

proof fn sample_counts_once(samples: [Sample], node: Int, functions: [Function]) {
  require 0 <= node < samples.size and samples[node].functions.is_empty()

  spec times = samples[node].times
  spec time = times.whole + times.shortened
  spec after = samples.with_item_at(node, Sample { functions, times })
  claim every function: Function {
    inclusive_time(after, function)
      == inclusive_time(samples, function) + (if functions.has(function) { time } else { 0 })
  }

  claim every function: Function {
    is_on_top = functions.last() == function
    own_time(after, function) == own_time(samples, function) + (if is_on_top { time } else { 0 })
      and shortened_time(after, function)
        == shortened_time(samples, function) + (if is_on_top { times.shortened } else { 0 })
  }
}

spec fn are_in(frames: [Frame], functions: [Function], function_of: fn(Frame) -> Function) -> Bool {
  frames.size == functions.size
    and every at, frame in frames { functions[at] == function_of(frame) }
}

spec fn nodes_to(callers: [Node], last: Int) -> [Int] {
  decreases last
  claim result.size <= max(last, 0) and every node in result { root < node <= last }

  if not (0 < last < callers.size and callers[last] < last) { return [] }
  nodes_to(callers, callers[last]) + [last]
}

proof fn path_begins_with(table: FrameTable, node: Node, last: Node) {
  spec callers = table.callers()

  require last <= table.size and is_on_path(callers, node, last)

  spec depth = nodes_to(callers, node).size
  claim nodes_to(callers, node).is_prefix_of(nodes_to(callers, last))
  claim table.stacks[node].is_prefix_of(table.stacks[last]) and table.stacks[node].size == depth
  claim every at, called in nodes_to(callers, last) { (called <= node) == (at < depth) }

  decreases last

  if node != last { path_begins_with(table, node, callers[last]) }
}

proof fn order_is_ignored(rows: [FunctionTime], sorted_rows: [FunctionTime], samples: [Sample]) {
  require is_report_of(rows, samples) and is_permutation(sorted_rows, rows)
  claim is_report_of(sorted_rows, samples)
}
