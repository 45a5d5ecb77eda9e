// Adds up the time in and beneath each function, in space that the depot has set aside.
//
// It walks the tree of stored stacks depth first, as if replaying the program, with a clock that
// each node advances by its own time. A function's inclusive time is how far the clock moves during
// its outermost calls. Calls inside those add nothing, so recursion counts once.

import sorted
import ./frame_table { Capacity, FrameTable }
import ./handle { Frame, Node, root }
import ./hashing
import ./ledger { Ledger, Time }

// Any number that tells functions apart.
pub type Function = u64

pub data FunctionTime {
  function: Function,
  // The time of the samples that have this function on top.
  own: Time = 0,
  // The time of the samples that have it anywhere, each counted once.
  inclusive: Time = 0,
  // The part of its own time that's from shortened samples, and so was really spent in its callees.
  shortened: Time = 0,
}

// The time of the samples that have this function on the stack, but not on top.
pub fn FunctionTime.beneath(self) -> Time { @inclusive - @own }

pub data TooManyFunctions { limit: Int }

TooManyFunctions is Shown {
  fn text(self) -> Text {
    "the report has over {@limit} functions, which is the option max_functions"
  }
}

// The root is nobody's callee or sibling, so it stands for none.
type Links { first_callee: Node = root, next_sibling: Node = root }

// The outermost call of a function that's on the walk's current path, and the row of the call that
// was open before it. The node is the root if the function isn't on the path.
type OpenCall { node: Node = root, outer_row: u32 = 0, opened_at: Time = 0 }

const slots_per_function = 2

pub const bytes_per_node = 8
pub const bytes_per_function = 32 + 16 + 4 * slots_per_function

pub type Workspace {
  links: List<Links>,
  rows: List<FunctionTime>,
  calls: List<OpenCall>,
  // Finds a function's row by linear probing. A slot has the row's index plus one, or 0.
  slots: List<u32>,
  seed: u64,
  row_count: Size = 0,
  // A report only clears and uses as many slots as it could need.
  slot_count: Size = 0,
}

pub fn Workspace.new(capacity: Capacity, functions: Capacity, seed: u64) -> Workspace {
  Workspace {
    links: List.filled(capacity + 1, Links {}),
    rows: List.filled(functions, FunctionTime { function: 0 }),
    calls: List.filled(functions, OpenCall {}),
    slots: List.filled(slots_per_function * functions + 1, u32(0)),
    seed,
  }
}

// Replaces the last report with a new one.
pub fn Workspace.add_up(
  edit self,
  table: FrameTable,
  ledger: Ledger,
  function_of: fn(Frame) -> Function,
) fails TooManyFunctions {
  claim never allocates

  @row_count = 0
  @slot_count = slots_per_function * min(Int(table.size), @rows.size) + 1
  @slots[..@slot_count].fill(0)
  @link_callees(table)
  @walk(table, ledger, function_of)
  sorted.sort_unstable(edit @rows[..@row_count], comes_before)
}

pub fn Workspace.report(self) -> edit [FunctionTime] { @rows[..@row_count] }

fn comes_before(a: FunctionTime, b: FunctionTime) -> Bool {
  (b.inclusive, b.own, a.function) < (a.inclusive, a.own, b.function)
}

// Going backward lists callees in the order they were stored, which the walk then reads them in.
fn Workspace.link_callees(edit self, table: FrameTable) {
  @links[..=Int(table.size)].fill(Links {})
  for node in reverse u32(1)..table.size + 1 {
    caller = table.caller(node)
    @links[node].next_sibling = @links[caller].first_callee
    @links[caller].first_callee = node
  }
}

// This climbs back through the callers, so it needs no stack however deep the tree is.
fn Workspace.walk(
  edit self,
  table: FrameTable,
  ledger: Ledger,
  function_of: fn(Frame) -> Function,
) {
  var clock = 0, innermost_row = u32(0)
  var node = @links[root].first_callee
  while node != root {
    row = @row_of(function_of(table.frame(node)))
    if @calls[row].node == root {
      @calls[row] = OpenCall { node, outer_row: innermost_row, opened_at: clock }
      innermost_row = row
    }

    times = ledger.times_at(table, node)
    @rows[row].own += times.sum()
    @rows[row].shortened += times.shortened
    clock += times.sum()

    // Leave each node that has no more callees to visit.
    var next = @links[node].first_callee
    while next == root and node != root {
      edit call = @calls[innermost_row]
      if call.node == node {
        @rows[innermost_row].inclusive += clock - call.opened_at
        call.node = root
        innermost_row = call.outer_row
      }

      next = @links[node].next_sibling
      node = table.caller(node)
    }

    node = next
  }
}

// Returns the index of a function's row, which it adds if it's new.
inline fn Workspace.row_of(edit self, function: Function) -> u32 {
  var at = hashing.position(hashing.hash(function, @seed), @slot_count)
  while @slots[at] != 0 {
    row = @slots[at] - 1
    if @rows[row].function == function { return row }
    at = hashing.next_position(at, @slot_count)
  }

  if @row_count == @rows.size { fail TooManyFunctions { limit: @rows.size } }
  row = u32(@row_count)
  @row_count += 1
  @rows[row] = FunctionTime { function }
  @calls[row] = OpenCall {}
  @slots[at] = row + 1
  row
}
