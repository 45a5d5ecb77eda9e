// Turns sampled call stacks into four-byte handles, within a fixed memory allowance.
//
//     var depot = Depot.new(64 << 20)
//     handle = depot.record(thread, [main, parse, read], time: 10)
//     frames = depot.expand(handle)
//
// A stack is a list of frames with the outermost caller first.

pub module

part proofs/call_stack_depot

import ./allowance
import ./frame_table { FrameTable }
import ./handle as handles
import ./handle_map
import ./ledger { Ledger }
import ./merging { are_translated, at_rate, stacks_after, storing_order }
import ./node_list { NodeData, nodes_of, total_of }
import ./node_source { Outline, Source }
import ./ranking
import ./rate as rates
import ./report as reports { Workspace }
import ./saved
import ./threads { Threads }
import ./trimming

pub type Frame = handles.Frame
pub type ThreadId = threads.ThreadId
pub type Time = ledger.Time
pub type Handle = handles.Handle
pub type HandleMap = handle_map.HandleMap
pub type Rate = rates.Rate
pub type UnitCount = rates.UnitCount
pub type Function = reports.Function
pub type FunctionTime = reports.FunctionTime

pub type Options = allowance.Options
pub type Capacity = frame_table.Capacity
pub type ThreadCount = threads.ThreadCount
pub type Depth = threads.Depth
pub type FrameLimit = trimming.FrameLimit

pub type AllowanceTooSmall = allowance.AllowanceTooSmall
pub type HeldDontFit = trimming.HeldDontFit
pub type HeldOutOfRange = trimming.HeldOutOfRange
pub type TimeOverflow = ledger.TimeOverflow
pub type TooManyFunctions = reports.TooManyFunctions
pub type Unreadable = saved.Unreadable

pub type Depot { table: FrameTable, ledger: Ledger, threads: Threads, workspace: Workspace }
  claim @ledger.agrees_with(@table.tallies()) and @threads.agrees_with(@table)
  claim @workspace.walk.scratch().size == @table.capacity() + 1
  // Only a trim moves or removes what's stored. proved.stet says that a report doesn't.
  claim every method except [report, trim] { @extends(old self) }

// A copy takes a whole allowance, so Stet only makes one where a program says `copy`.
Depot is EditedInPlace

// The stack that each stored node stands for, starting with the empty one.
pub spec fn Depot.stacks(self) -> [List<Frame>] { @table.stacks }

// Whether this is the handle that a depot gives this stack. If the depot has the whole stack, it's
// that stack's. Otherwise the depot is full, and it's marked and has the longest stored prefix.
pub spec fn Depot.is_handle_of(self, handle: Handle, stack: [Frame]) -> Bool {
  @table.is_handle_of(handle, stack)
}

// Whether a depot has an earlier one's capacity, and all of its stacks under the same handles.
pub spec fn Depot.extends(self, earlier: Depot) -> Bool { @table.extends(earlier.table) }

// What time_of returns, or 0 for a handle that the depot doesn't have yet.
pub spec fn Depot.charged_to(self, handle: Handle) -> Int { @ledger.charged_to(handle) }

// Returns the smallest allowance that has room for this many frames.
pub fn allowance_for(capacity: Capacity, options: Options = Options {}) -> Int {
  allowance.bytes_needed(capacity, options)
}

// Makes an empty depot with room for as many frames as fit in this many bytes. It reserves all of
// its memory now.
pub fn Depot.new(bytes: Size, options: Options = Options {}) -> Depot fails AllowanceTooSmall {
  claim fails == (bytes < allowance_for(0, options))
  claim if succeeds { result.size() == 0 and result.total_time() == 0 }
  claim if succeeds {
    every handle: Handle { result.charged_to(handle) == 0 }
  }

  claim if succeeds { allowance_for(result.capacity(), options) <= bytes }
  claim if succeeds and result.capacity() < handles.max_capacity {
    allowance_for(result.capacity() + 1, options) > bytes
  }

  allowance.keep_zeros_untouched()
  capacity = allowance.capacity_within(bytes, options)
  spare = allowance.spend_spare(capacity, options)
  Depot {
    table: FrameTable.new(capacity, options.seed, spare.index_bytes),
    ledger: Ledger.new(capacity),
    threads: Threads.new(spare.thread_rows, options.remembered_depth),
    workspace: Workspace.new(
      capacity,
      allowance.function_capacity(capacity, options),
      options.seed,
    ),
  }
}

// How many pairs of caller and frame are stored.
pub fn Depot.size(self) -> Int { @table.size }

// How many pairs can be stored. Once there are that many, new stacks are shortened.
pub fn Depot.capacity(self) -> Int { @table.capacity() }

// The time of all samples, including the shortened ones.
pub fn Depot.total_time(self) -> Time { @ledger.total }

pub fn Depot.shortened_time(self) -> Time { @ledger.shortened }

// The time that belongs to no function, because a stack was empty or was shortened to nothing.
pub fn Depot.unattributed_time(self) -> Time {
  claim result
    == @charged_to(Handle.whole(handles.root)) + @charged_to(Handle.shortened(handles.root))

  @ledger.times_at(@table, handles.root).sum()
}

// How many frames needed no lookup, because their thread's previous stack had them.
pub fn Depot.reused_frames(self) -> Int { @threads.reused }

// Charges a sample's time to its stack, and returns the stack's handle. If the stack doesn't fit,
// the time goes to its longest stored prefix, and the handle is marked as shortened.
pub fn Depot.record(edit self, thread: ThreadId, stack: [Frame], time: Time = 1) -> Handle
    fails TimeOverflow {
  claim never allocates
  claim fails == ((old self).total_time() + time > Int.max_value())
  claim if fails { identical(self, old self) }
  claim if succeeds { @total_time() == (old self).total_time() + time }
  claim if succeeds { @is_handle_of(result, stack) }

  // The time goes to that handle, and to no other.
  claim if succeeds {
    every handle: Handle {
      @charged_to(handle)
        == (old self).charged_to(handle) + (if handle == result { time } else { 0 })
    }
  }

  claim if succeeds {
    @shortened_time()
      == (old self).shortened_time() + (if result.is_shortened() { time } else { 0 })
  }

  // No room goes to anything but this stack, and there was too little if it's shortened.
  claim if succeeds and result.is_shortened() { @capacity() < (old self).size() + stack.size }
  claim every added in @stacks()[(old self).stacks().size..] { added.is_prefix_of(stack) }

  @ledger.check_room(time)
  handle = @threads.intern(edit @table, thread, stack)
  @ledger.charge(edit @table, handle, time)
  handle
}

// Returns the handle that has this number, for a program that has stored numbers.
pub fn Depot.handle(self, number: u32) -> Handle? {
  claim every handle: Handle {
    (result == handle) == (handle.number == number and @has(handle))
  }

  node = number / 2
  if node > @table.size { return none }
  if number % 2 == 0 { Handle.whole(node) } else { Handle.shortened(node) }
}

// Whether a handle is in this depot's range. A handle doesn't say which depot it's from, so one
// from another depot can pass, and stand for a different stack.
pub fn Depot.has(self, handle: Handle) -> Bool { handle.node() <= @table.size }

// Returns a handle's stack, or for a shortened handle, the prefix that was stored.
pub fn Depot.expand(self, handle: Handle) -> List<Frame> {
  require @has(handle)
  claim result == @stacks()[handle.node()]

  var frames = List<Frame>()
  @expand_into(handle, edit frames)
  frames
}

// Appends a handle's stack to a list, so that a loop can reuse one.
pub fn Depot.expand_into(self, handle: Handle, edit frames: List<Frame>) {
  require @has(handle)
  claim frames == old frames + @stacks()[handle.node()]

  @table.expand(handle.node(), edit frames)
}

// Returns the time of the samples that were given this very handle.
pub fn Depot.time_of(self, handle: Handle) -> Time {
  require @has(handle)
  claim result == @charged_to(handle)

  @ledger.time_of(@table, handle)
}

// Calls visit with each handle that has been charged any time, and that time.
pub fn Depot.each_stack<E>(self, visit: fn(Handle, Time) fails E) fails E {
  for node in handles.root..=@table.size {
    for handle in [Handle.whole(node), Handle.shortened(node)] {
      time = @ledger.time_of(@table, handle)
      if time > 0 { visit(handle, time) }
    }
  }
}

// Each stored stack's functions and times, which are what a report adds up.
internal spec fn Depot.samples(self, function_of: fn(Frame) -> Function) -> [reports.Sample] {
  reports.samples_of(@table, @ledger, function_of)
}

internal spec fn Depot.has_same_samples(self, other: Depot) -> Bool {
  identical(@table, other.table) and identical(@ledger, other.ledger)
}

// Returns the time in and beneath each function. If frames are addresses, pass a function_of that
// says which function each is in. It's called once for each stored frame.
//
// The rows are sorted by inclusive time and then own time, longest first, and then by function.
// They're in the depot's space for reports, which is all that this edits.
pub fn Depot.report(
  edit self,
  function_of: fn(Frame) -> Function = unchanged,
) -> edit [FunctionTime] fails TooManyFunctions {
  @workspace.add_up(@table, @ledger, function_of)
  @workspace.report()
}

// How many more frames would fit.
internal spec fn Depot.room(self) -> Int { @capacity() - @size() }

// Each node's caller, frame and times, which is all that's merged or saved of a depot.
internal spec fn Depot.nodes(self) -> [NodeData] { nodes_of(@table, @ledger) }

// Whether a depot is an earlier one with a map's nodes added in its order. Each has the handle that
// recording its stack would give, and each handle has gained just the time of those that became it.
pub spec fn Depot.is_merged(self, earlier: Depot, map: HandleMap) -> Bool {
  map.agrees_with(@table)
    and @stacks() == stacks_after(earlier.stacks(), @capacity(), map.nodes, map.order)
    and every handle: Handle {
      @charged_to(handle) == earlier.charged_to(handle) + map.time_given_to(handle)
    }
}

// Reads a depot's nodes for a merge.
type DepotSource { depot: read Depot }

DepotSource is Source {
  spec fn nodes(self) -> [NodeData] { @depot.nodes() }

  spec fn is_before(self, _node: Int) -> Bool { true }

  inline fn read_node(edit self, node: handles.Node) -> NodeData {
    NodeData {
      caller: @depot.table.caller(node),
      frame: @depot.table.frame(node),
      times: @depot.ledger.times_at(@depot.table, node),
    }
  }
}

// Adds another depot's stacks and times to this one, whose own handles stay as they are. If the
// runs numbered their frames differently, pass a translate that turns the other's frames into this
// one's. Stacks that don't fit are shortened, with the room going first to the frames that have
// time, and in a tie, to those that the other stored first.
//
// If the runs were timed in different units, pass a rate. A time that doesn't convert exactly
// becomes the number just below or just above, by a draw that's the same each time for the same run
// and rate. The total is rounded only once.
pub fn Depot.merge(
  edit self,
  other: Depot,
  translate: fn(Frame) -> Frame = unchanged,
  rate: Rate = rates.one_for_one,
) -> ignorable HandleMap fails TimeOverflow {
  spec total = (old self).total_time() + rate.nearest(other.total_time())
  claim fails == (total > Int.max_value())
  claim if fails { identical(self, old self) }
  claim if succeeds { @total_time() == total }
  claim if succeeds { @is_merged(old self, result) }
  claim if succeeds {
    result.order == storing_order(other.nodes(), (old self).room())
  }

  claim if succeeds {
    are_translated(result.nodes, at_rate(other.nodes(), rate), translate)
  }

  proof node_list.nodes_have_total(other.table, other.ledger)
  outline = Outline {
    frame_count: other.table.size,
    root_times: other.ledger.times_at(other.table, handles.root),
    total_time: other.total_time(),
  }

  merging.merge(edit @table, edit @ledger, outline, DepotSource { depot: other }, translate, rate)
}

// Returns the stacks and times in a compact form, for another run to pass to merge_bytes.
pub fn Depot.to_bytes(self) -> List<u8> {
  claim saved.is_readable(result) and saved.nodes_in(result) == @nodes()
  claim total_of(saved.nodes_in(result)) == @total_time()

  proof node_list.nodes_have_total(@table, @ledger)
  saved.write(@table, @ledger)
}

// Does what merge does, straight from a depot's bytes. An empty depot that has room for them gives
// each stack the handle that it had before, unless translate makes two frames equal.
pub fn Depot.merge_bytes(
  edit self,
  bytes: [u8],
  translate: fn(Frame) -> Frame = unchanged,
  rate: Rate = rates.one_for_one,
) -> ignorable HandleMap fails Unreadable | TimeOverflow {
  spec nodes = saved.nodes_in(bytes)
  spec total = (old self).total_time() + rate.nearest(total_of(nodes))
  claim succeeds == (saved.is_readable(bytes) and total <= Int.max_value())
  claim (fails Unreadable) == not saved.is_readable(bytes)
  claim if fails { identical(self, old self) }
  claim if succeeds { @total_time() == total }
  claim if succeeds { @is_merged(old self, result) }
  claim if succeeds { result.order == storing_order(nodes, (old self).room()) }
  claim if succeeds {
    are_translated(result.nodes, at_rate(nodes, rate), translate)
  }

  (outline, source) = saved.check(bytes)
  merging.merge(edit @table, edit @ledger, outline, source, translate, rate)
}

// The time, whole or shortened, of a handle's stack and of every stored stack that begins with it.
pub spec fn Depot.weight_of(self, handle: Handle) -> Int {
  require @has(handle)

  ranking.weight(@table, @ledger, handle.node())
}

// Whether a handle's stack is one of these handles', or a prefix of one.
pub spec fn Depot.is_needed_by(self, held: [Handle], handle: Handle) -> Bool {
  require @has(handle)

  ranking.is_held(@table, held, handle.node())
}

// How many frames these handles' stacks have, if each one that they share counts once.
pub spec fn Depot.frames_needed_by(self, held: [Handle]) -> Int {
  ranking.frames_held(@table, held)
}

// Whether a depot is what a trim makes of an earlier one. It has the best frames, in their order,
// and each handle has just the time of those that became it.
pub spec fn Depot.is_trimmed(self, earlier: Depot, held: [Handle], map: HandleMap) -> Bool {
  map.nodes == earlier.nodes()
    and trimming.keeps_best(map.handles, earlier.table, earlier.ledger, held)
    and frame_table.is_renumbering(map.handles, earlier.table.callers())
    and frame_table.kept_nodes(map.handles).size == @size() + 1
    and trimming.are_moved(map.handles, earlier.table, @table)
    and every handle: Handle { @charged_to(handle) == map.time_given_to(handle) }
}

// Makes room by keeping at most limit frames: those of the held handles' stacks, and then the
// heaviest of the rest. A frame weighs the time of the stack that ends in it and of all that begin
// with that, and a tie goes to the one stored first. A dropped stack's time goes to its longest
// kept prefix, marked as shortened.
//
// The kept frames are numbered afresh, so every old handle has to go through the map, even if it
// was held. Otherwise it may stand for a different stack.
pub fn Depot.trim(edit self, limit: FrameLimit, held: [Handle] = []) -> HandleMap
    fails HeldOutOfRange | HeldDontFit {
  spec are_in_range = held.all(handle => (old self).has(handle))
  claim terminates
  claim never panics
  claim (fails HeldOutOfRange) == not are_in_range
  claim (fails HeldDontFit) == (are_in_range and (old self).frames_needed_by(held) > limit)
  claim if fails {
    @has_same_samples(old self) and @remembers_same_stacks(old self)
  }

  claim @capacity() == (old self).capacity() and @total_time() == (old self).total_time()
  claim @reused_frames() == (old self).reused_frames()
  claim if succeeds { @size() == min(limit, (old self).size()) }
  claim if succeeds { @is_trimmed(old self, held, result) }

  map = trimming.choose(edit @workspace.walk.scratch(), @table, @ledger, limit, held)
  @threads.forget_stacks()
  trimming.apply(map, edit @table, edit @ledger)
  map
}

// Sets every time to 0, so that the next report covers only what's recorded from now on. Stacks and
// handles stay as they are.
pub fn Depot.new_window(edit self) {
  claim never allocates
  claim never panics
  claim terminates
  claim @total_time() == 0 and @shortened_time() == 0 and @unattributed_time() == 0
  claim every handle: Handle { @charged_to(handle) == 0 }
  claim @stacks() == (old self).stacks() and @remembers_same_stacks(old self)

  @ledger.clear(edit @table)
}

// Whether two depots remember the same of each thread, and have reused as many frames.
pub spec fn Depot.remembers_same_stacks(self, other: Depot) -> Bool {
  identical(@threads, other.threads)
}

// The default for a function that maps frames.
pub fn unchanged(frame: Frame) -> Frame { frame }
