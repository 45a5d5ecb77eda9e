// Adds up the time in and beneath each function, in space that the depot has set aside.
//
// It walks the tree of stored stacks depth first, as if replaying the program, with a clock that
// each node advances by its own time. A function's inclusive time is how far the clock moves during
// its outermost calls. Calls inside those add nothing, so recursion counts once.

part proofs/report

import sorted
import ./frame_table { Capacity, FrameTable, is_tree }
import ./handle { Frame, Node, max_capacity, root }
import ./hashing
import ./ledger { Ledger, NodeTimes, Time }
import ./tree_walk { TreeWalk, is_on_path }

// Any number that tells functions apart.
pub type Function = u64

pub data FunctionTime {
  function: Function,
  // The time of the samples that have this function on top.
  own: Time = 0,
  // The time of the samples that have it anywhere, each counted once.
  inclusive: Time = 0,
  // The part of its own time that's from shortened samples, and so was really spent in its callees.
  shortened: Time = 0,
}

// The time of the samples that have this function on the stack, but not on top.
pub fn FunctionTime.beneath(self) -> Time {
  claim @own + result == @inclusive

  @inclusive - @own
}

// The samples that were charged to one node: the function of each frame on its stack, and their
// time.
pub spec data Sample { functions: List<Function>, times: NodeTimes }

pub spec fn samples_of(
  table: FrameTable,
  ledger: Ledger,
  function_of: fn(Frame) -> Function,
) -> [Sample] {
  require table.size < ledger.charged.size

  range_list(0, table.size + 1).map(node => Sample {
    functions: table.stacks[node].map(frame => function_of(frame)),
    times: ledger.charged[node],
  })
}

// A sample counts once if it has this function, however many of its frames are in it.
pub spec fn inclusive_time(samples: [Sample], function: Function) -> Int {
  samples.sum(sample => if sample.functions.has(function) {
    sample.times.whole + sample.times.shortened
  } else {
    0
  })
}

pub spec fn own_time(samples: [Sample], function: Function) -> Int {
  samples.sum(sample => if sample.functions.last() == function {
    sample.times.whole + sample.times.shortened
  } else {
    0
  })
}

pub spec fn shortened_time(samples: [Sample], function: Function) -> Int {
  samples.sum(sample => if sample.functions.last() == function {
    sample.times.shortened
  } else {
    0
  })
}

// Whether each of the samples' functions has just one row, and each row has its function's times.
pub spec fn is_report_of(rows: [FunctionTime], samples: [Sample]) -> Bool {
  rows.all_distinct(row => row.function)
    and (every sample in samples {
      every function in sample.functions {
        any row in rows { row.function == function }
      }
    })
    and every row in rows {
      row.inclusive == inclusive_time(samples, row.function)
        and row.own == own_time(samples, row.function)
        and row.shortened == shortened_time(samples, row.function)
    }
}

pub data TooManyFunctions { limit: Int }

TooManyFunctions is Shown {
  fn text(self) -> Text {
    "the report has over {@limit} functions, which is the option max_functions"
  }
}

// The outermost call of a function that's on the walk's current path. It has the row of the call
// that was open before it, and that call's node plus one.
type OpenCall { outer_node: u32 = closed, outer_row: u32 = 0, opened_at: Time = 0 }

// The function isn't on the path.
const closed: u32 = 0

const slots_per_function = 2

const bytes_per_report_row = 32
const bytes_per_open_call = 16
const bytes_per_report_slot = 4

pub const bytes_per_function =
  bytes_per_report_row + bytes_per_open_call + slots_per_function * bytes_per_report_slot

// The slots in use double whenever a quarter are taken, until there are no more.
const first_slot_count = 256
const sparseness = 4

// The sums of a report, as the walk adds to them.
type Sums {
  rows: List<FunctionTime>,
  calls: List<OpenCall>,
  // Finds a function's row by linear probing. A slot has the row's index plus one, or 0.
  slots: List<u32>,
  seed: u64,
  row_count: Size = 0,
  slot_count: Size = 0,
  clock: Time = 0,
  // The last call that was opened. Its node is the root if none is open.
  innermost_row: u32 = 0,
  innermost_node: Node = root,
  // Each row's function, and where on the path its open call is. In an OpenCall, that would take up
  // memory.
  functions: ProofOnly<List<Function>> = proof_only([]),
  depths: ProofOnly<List<Int>> = proof_only([]),
  path: ProofOnly<CallPath> = proof_only(CallPath {}),
  // Each node's samples, which have no functions until the walk comes to them.
  samples: ProofOnly<List<Sample>> = proof_only([]),
}
  claim 1 <= @slots.size <= 1 << 32

// A trim borrows the walk's space.
pub type Workspace { pub walk: TreeWalk, sums: Sums }

pub fn Workspace.new(capacity: Capacity, functions: Capacity, seed: u64) -> Workspace {
  Workspace {
    walk: TreeWalk.new(capacity),
    sums: Sums {
      rows: List.filled(functions, FunctionTime { function: 0 }),
      calls: List.filled(functions, OpenCall {}),
      slots: List.filled(slots_per_function * functions + 1, u32(0)),
      seed,
    },
  }
}

// Replaces the last report with a new one.
pub fn Workspace.add_up(
  edit self,
  table: FrameTable,
  ledger: Ledger,
  function_of: fn(Frame) -> Function,
) fails TooManyFunctions {
  proved require ledger.agrees_with(table.tallies())
  claim never allocates
  claim if succeeds {
    is_report_of(@report(), samples_of(table, ledger, function_of))
  }

  spec callers = table.callers()
  @sums.clear(
    proof_only(ledger.charged[..=table.size].map(times => Sample { functions: [], times }))
  )
  var cursor = @walk.begin(table)
  loop {
    // The sums are on the walk's path, and have the samples of the nodes that it has seen.
    invariant @walk.is_at(cursor, callers) and @sums.is_sound()
    invariant @sums.path.nodes == nodes_to(callers, cursor.node)
    invariant @sums.samples.size == callers.size and cursor.seen.size == callers.size
    invariant every node, sample in @sums.samples {
      sample.times == ledger.charged[node] and (cursor.seen[node] or sample.functions.is_empty())
    }

    invariant are_in(table.stacks[cursor.node], @sums.path.functions, function_of)
    invariant every node, sample in @sums.samples {
      if cursor.seen[node] { are_in(table.stacks[node], sample.functions, function_of) }
    }

    spec last = cursor.node
    if not @walk.advance(edit cursor, table) { break }
    node = cursor.node
    caller = table.caller(node)
    proof path_begins_with(table, caller, last)
    @sums.return_to(caller, proof_only(nodes_to(callers, caller).size))
    @sums.enter(node, function_of(table.frame(node)), ledger.times_at(table, node))
  }

  @sums.return_to(root, proof_only(0))
  prove is_report_of(@report(), @sums.samples)
  spec unsorted = @report()
  sorted.sort_unstable(edit @sums.rows[..@sums.row_count], comes_before)
  proof order_is_ignored(unsorted, @report(), @sums.samples)
  prove every node, sample in @sums.samples {
    sample.functions == table.stacks[node].map(frame => function_of(frame))
  }
}

pub fn Workspace.report(self) -> edit [FunctionTime] { @sums.rows[..@sums.row_count] }

fn comes_before(a: FunctionTime, b: FunctionTime) -> Bool {
  (b.inclusive, b.own, a.function) < (a.inclusive, a.own, b.function)
}

fn Sums.clear(edit self, samples: ProofOnly<List<Sample>>) {
  proved require samples.all(sample => sample.functions.is_empty())
  claim @is_sound() and @path == CallPath {} and @samples == samples

  @samples = samples
  @functions = proof_only([])
  @depths = proof_only([])
  @path = proof_only(CallPath {})
  @row_count = 0
  @clock = 0
  @innermost_node = root
  @use_slots(first_slot_count)
}

inline fn Sums.enter(edit self, node: Node, function: Function, times: NodeTimes) {
  proved require @is_sound() and node != root and @path.nodes.all(caller => caller < node)
  proved require @samples.get(node) == Sample { functions: [], times }
  claim if succeeds {
    @is_sound() and @path == (old @path).with_call(node, function)
  }

  claim if succeeds {
    @samples == (old @samples).with_item_at(node, Sample { functions: @path.functions, times })
  }

  row = @row_of(function)
  proof new_row_is_sound(old self, self, function)
  @open_call(row, node)
  @add_time(row, proof_only(node), times)
}

inline fn Sums.open_call(edit self, row: u32, node: Node) {
  proved require @is_sound() and row < @row_count
  proved require node != root and @path.nodes.all(caller => caller < node)
  claim @is_sound() and @path == (old @path).with_call(node, @functions[row])
  claim @samples == old @samples and @functions == old @functions

  if @calls[row].outer_node == closed {
    @calls[row] = OpenCall {
      outer_node: @innermost_node + 1,
      outer_row: @innermost_row,
      opened_at: @clock,
    }

    @depths = proof_only(@depths.with_item_at(row, @path.nodes.size))
    (@innermost_row, @innermost_node) = (row, node)
  }

  @path = proof_only(@path.with_call(node, @functions[row]))
}

inline fn Sums.add_time(edit self, row: u32, node: ProofOnly<Node>, times: NodeTimes) {
  proved require @is_sound() and row < @row_count and @path.functions.last() == @functions[row]
  proved require @samples.get(node) == Sample { functions: [], times }
  claim @is_sound() and @path == old @path
  claim @samples == (old @samples).with_item_at(node, Sample { functions: @path.functions, times })

  @rows[row].own += times.sum()
  @rows[row].shortened += times.shortened
  @clock += times.sum()
  proof sample_counts_once(@samples, node, @path.functions)
  @samples = proof_only(@samples.with_item_at(node, Sample { functions: @path.functions, times }))
}

// Nodes rise along a path, so this closes the calls that were opened beneath this one.
inline fn Sums.return_to(edit self, node: Node, depth: ProofOnly<Int>) {
  proved require @is_sound() and 0 <= depth <= @path.nodes.size
  proved require every at, called in @path.nodes { (called <= node) == (at < depth) }
  claim @is_sound() and @path == (old @path).first_calls(depth) and @samples == old @samples

  while @innermost_node > node {
    invariant depth <= @path.nodes.size and @path == (old @path).first_calls(@path.nodes.size)

    @close_call()
  }

  @path = proof_only(@path.first_calls(depth))
}

inline fn Sums.close_call(edit self) {
  proved require @is_sound() and @innermost_node != root
  claim @is_sound() and @samples == old @samples
  claim (old @path.nodes).get(@path.nodes.size) == old @innermost_node
  claim @path == (old @path).first_calls(@path.nodes.size)

  @path = proof_only(@path.first_calls(@depths[@innermost_row]))
  edit call = @calls[@innermost_row]
  @rows[@innermost_row].inclusive += @clock - call.opened_at
  (@innermost_row, @innermost_node) = (call.outer_row, call.outer_node - 1)
  call.outer_node = closed
}

// Returns the index of a function's row, which it adds if it's new.
inline fn Sums.row_of(edit self, function: Function) -> u32 {
  proved require @is_indexed()
  claim if succeeds { @is_indexed() and @has_same_rows(old self) }
  claim if succeeds { result < @row_count and @functions[result] == function }
  claim if succeeds {
    @row_count == old @row_count or @has_new_row(old self, function)
  }

  var at = @first_slot(function)
  while @slots[at] != 0 {
    invariant is_probed(@slots[..@slot_count], @first_slot(function), at)
    invariant every passed in 0..@slot_count {
      if is_between(@first_slot(function), passed, at) {
        @functions[@slots[passed] - 1] != function
      }
    }

    row = @slots[at] - 1
    if @rows[row].function == function { return row }
    at = hashing.next_position(at, @slot_count)
  }

  @add_row(function, at)
}

inline fn Sums.first_slot(self, function: Function) -> Int {
  hashing.position(hashing.hash(function, @seed), @slot_count)
}

fn Sums.add_row(edit self, function: Function, slot: Int) -> u32 {
  proved require @is_indexed() and not @functions.has(function)
  proved require is_probed(@slots[..@slot_count], @first_slot(function), slot) and @slots[slot] == 0
  claim if succeeds { @is_indexed() and @has_same_rows(old self) }
  claim if succeeds {
    result == old @row_count and @has_new_row(old self, function)
  }

  if @row_count == @rows.size { fail TooManyFunctions { limit: @rows.size } }
  row = u32(@row_count)
  @row_count += 1
  @rows[row] = FunctionTime { function }
  @calls[row] = OpenCall {}
  @functions = proof_only(@functions + [function])
  @depths = proof_only(@depths + [0])
  @slots[slot] = row + 1
  if @row_count * sparseness > @slot_count and @slot_count < @slots.size {
    @use_slots(2 * @slot_count)
  }

  row
}

// Puts this many slots in use, or all that there are, and gives each row one.
fn Sums.use_slots(edit self, count: Int) {
  proved require @has_functions() and count >= 1
  claim identical(self, Sums { ..old self, slots: @slots, slot_count: @slot_count })
  claim @is_indexed()

  @slot_count = min(count, @slots.size)
  @slots[..@slot_count].fill(0)
  for index, row in @rows[..@row_count] {
    invariant @slot_count <= @slots.size
      and finds_rows(@slots[..@slot_count], @functions[..index], @seed)

    var at = @first_slot(row.function)
    while @slots[at] != 0 {
      invariant is_probed(@slots[..@slot_count], @first_slot(row.function), at)

      at = hashing.next_position(at, @slot_count)
    }

    @slots[at] = u32(index + 1)
  }
}
