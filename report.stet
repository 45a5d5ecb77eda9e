// Adds up the time in and beneath each function, in space that the depot has set aside.
//
// It walks the tree of stored stacks depth first, as if replaying the program, with a clock that
// each node advances by its own time. A function's inclusive time is how far the clock moves during
// its outermost calls. Calls inside those add nothing, so recursion counts once.

import sorted
import ./frame_table { Capacity, FrameTable }
import ./handle { Frame, Node, root }
import ./hashing
import ./ledger { Ledger, NodeTimes, Time }
import ./tree_walk { TreeWalk }

// Any number that tells functions apart.
pub type Function = u64

pub data FunctionTime {
  function: Function,
  // The time of the samples that have this function on top.
  own: Time = 0,
  // The time of the samples that have it anywhere, each counted once.
  inclusive: Time = 0,
  // The part of its own time that's from shortened samples, and so was really spent in its callees.
  shortened: Time = 0,
}

// The time of the samples that have this function on the stack, but not on top.
pub fn FunctionTime.beneath(self) -> Time { @inclusive - @own }

pub data TooManyFunctions { limit: Int }

TooManyFunctions is Shown {
  fn text(self) -> Text {
    "the report has over {@limit} functions, which is the option max_functions"
  }
}

// The outermost call of a function that's on the walk's current path. It has the row of the call
// that was open before it, and that call's node plus one.
type OpenCall { outer_node: u32 = closed, outer_row: u32 = 0, opened_at: Time = 0 }

// The function isn't on the path.
const closed: u32 = 0

const slots_per_function = 2

pub const bytes_per_function = 32 + 16 + 4 * slots_per_function

// The slots in use double whenever a quarter are taken, until there are no more.
const first_slot_count = 256
const sparseness = 4

// The sums of a report, as the walk adds to them.
type Sums {
  rows: List<FunctionTime>,
  calls: List<OpenCall>,
  // Finds a function's row by linear probing. A slot has the row's index plus one, or 0.
  slots: List<u32>,
  seed: u64,
  row_count: Size = 0,
  slot_count: Size = 0,
  clock: Time = 0,
  // The last call that was opened. Its node is the root if none is open.
  innermost_row: u32 = 0,
  innermost_node: Node = root,
}

pub type Workspace { walk: TreeWalk, sums: Sums }

pub fn Workspace.new(capacity: Capacity, functions: Capacity, seed: u64) -> Workspace {
  Workspace {
    walk: TreeWalk.new(capacity),
    sums: Sums {
      rows: List.filled(functions, FunctionTime { function: 0 }),
      calls: List.filled(functions, OpenCall {}),
      slots: List.filled(slots_per_function * functions + 1, u32(0)),
      seed,
    },
  }
}

// Replaces the last report with a new one.
pub fn Workspace.add_up(
  edit self,
  table: FrameTable,
  ledger: Ledger,
  function_of: fn(Frame) -> Function,
) fails TooManyFunctions {
  proved require ledger.agrees_with(table.tallies())
  claim never allocates

  @sums.clear()
  var cursor = @walk.begin(table)
  while @walk.advance(edit cursor, table) {
    invariant @walk.is_at(cursor, table.callers())

    node = cursor.node
    @sums.return_to(table.caller(node))
    @sums.enter(node, function_of(table.frame(node)), ledger.times_at(table, node))
  }

  @sums.return_to(root)
  sorted.sort_unstable(edit @sums.rows[..@sums.row_count], comes_before)
}

pub fn Workspace.report(self) -> edit [FunctionTime] { @sums.rows[..@sums.row_count] }

fn comes_before(a: FunctionTime, b: FunctionTime) -> Bool {
  (b.inclusive, b.own, a.function) < (a.inclusive, a.own, b.function)
}

fn Sums.clear(edit self) {
  @row_count = 0
  @clock = 0
  @innermost_node = root
  @use_slots(first_slot_count)
}

inline fn Sums.enter(edit self, node: Node, function: Function, times: NodeTimes) {
  row = @row_of(function)
  if @calls[row].outer_node == closed {
    @calls[row] = OpenCall {
      outer_node: @innermost_node + 1,
      outer_row: @innermost_row,
      opened_at: @clock,
    }

    (@innermost_row, @innermost_node) = (row, node)
  }

  @rows[row].own += times.sum()
  @rows[row].shortened += times.shortened
  @clock += times.sum()
}

// Nodes rise along a path, so this closes the calls that were opened beneath this one.
inline fn Sums.return_to(edit self, node: Node) {
  while @innermost_node > node {
    edit call = @calls[@innermost_row]
    @rows[@innermost_row].inclusive += @clock - call.opened_at
    (@innermost_row, @innermost_node) = (call.outer_row, call.outer_node - 1)
    call.outer_node = closed
  }
}

// Returns the index of a function's row, which it adds if it's new.
inline fn Sums.row_of(edit self, function: Function) -> u32 {
  var at = @first_slot(function)
  while @slots[at] != 0 {
    row = @slots[at] - 1
    if @rows[row].function == function { return row }
    at = hashing.next_position(at, @slot_count)
  }

  @add_row(function, at)
}

inline fn Sums.first_slot(self, function: Function) -> Int {
  hashing.position(hashing.hash(function, @seed), @slot_count)
}

fn Sums.add_row(edit self, function: Function, slot: Int) -> u32 {
  if @row_count == @rows.size { fail TooManyFunctions { limit: @rows.size } }
  row = u32(@row_count)
  @row_count += 1
  @rows[row] = FunctionTime { function }
  @calls[row] = OpenCall {}
  @slots[slot] = row + 1
  if @row_count * sparseness > @slot_count and @slot_count < @slots.size {
    @use_slots(2 * @slot_count)
  }

  row
}

// Puts this many slots in use, or all that there are, and gives each row one.
fn Sums.use_slots(edit self, count: Int) {
  @slot_count = min(count, @slots.size)
  @slots[..@slot_count].fill(0)
  for index, row in @rows[..@row_count] {
    var at = @first_slot(row.function)
    while @slots[at] != 0 { at = hashing.next_position(at, @slot_count) }
    @slots[at] = u32(index + 1)
  }
}
