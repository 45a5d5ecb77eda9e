// Divides a depot's memory allowance among its parts.

import ./frame_table { Capacity }
import ./handle { max_capacity }
import ./ledger
import ./report
import ./threads { Depth, ThreadCount }
import ./tree_walk

pub data Options {
  // How many threads are sure to have their previous stack remembered, and how many of its frames.
  // A large depot remembers more threads. Past those, handles are the same but take longer.
  threads: ThreadCount = 64,
  remembered_depth: Depth = 512,
  // The most functions that a report can have. By default there's space for one for each frame, so
  // a report can't fail. A limit leaves up to twice as much room for frames.
  max_functions: Capacity = max_capacity,
  // Changes where frames go in the hash tables, and never changes a result. Choose it at random if
  // someone might craft frames that collide.
  seed: u64 = 0,
}

// The allowance can't hold even an empty depot with these options.
pub data AllowanceTooSmall { allowance: Size, needed: Int }

AllowanceTooSmall is Shown {
  fn text(self) -> Text {
    "an allowance of {@allowance} bytes is too small: these options need at least {@needed}"
  }
}

// The depot's own record, and the rounding of its shortest lists.
const overhead_bytes = 1024

// How many bytes of the allowance a node is counted as. It's more than the table, the ledger and
// the walk take for one, and the difference is spare. It decides a depot's capacity, and so which
// samples are shortened, so it stays the same when a part gets smaller.
const budget_per_node = 48

// More rows than this wouldn't stay in the processor's cache, and a cold row saves no time.
const max_useful_rows = 1024

pub data SpareUse { thread_rows: ThreadCount, index_bytes: Size }

// Spends the spare bytes on remembering more threads, and gives what's left to the table's index.
pub fn spend_spare(capacity: Capacity, options: Options) -> SpareUse {
  used = (capacity + 1) * (frame_table.table_bytes_per_node + ledger.ledger_bytes_per_node)
    + tree_walk.bytes_needed(capacity)
  spare = (capacity + 1) * budget_per_node - used
  row_bytes = threads.bytes_needed(1, options.remembered_depth)
  more_rows = min(spare / row_bytes, max(max_useful_rows - options.threads, 0))
  SpareUse { thread_rows: options.threads + more_rows, index_bytes: spare - more_rows * row_bytes }
}

// A report can't have more functions than there are frames.
pub fn function_capacity(capacity: Capacity, options: Options) -> Capacity {
  min(capacity, options.max_functions)
}

// Returns the memory that a depot takes if it has room for this many frames.
pub fn bytes_needed(capacity: Capacity, options: Options) -> Int {
  thread_bytes = threads.bytes_needed(options.threads, options.remembered_depth)
  function_bytes = function_capacity(capacity, options) * report.bytes_per_function
  overhead_bytes + thread_bytes + function_bytes + (capacity + 1) * budget_per_node
}

// Returns the most frames that fit in an allowance.
pub fn capacity_within(allowance: Size, options: Options) -> Capacity fails AllowanceTooSmall {
  claim fails == (allowance < bytes_needed(0, options))
  claim if succeeds { bytes_needed(result, options) <= allowance }
  claim if succeeds and result < max_capacity { bytes_needed(result + 1, options) > allowance }

  needed = bytes_needed(0, options)
  if allowance < needed { fail AllowanceTooSmall { allowance, needed } }

  // Each frame also pays for a function, until max_functions of those are paid for.
  spare = allowance - needed
  below_limit = spare / (budget_per_node + report.bytes_per_function)
  past_limit = (spare - options.max_functions * report.bytes_per_function) / budget_per_node
  min(max(below_limit, past_limit), max_capacity)
}

// A depot's lists start as zeros, which take no resident memory until they're written. But Stet's
// small runtime writes them itself once a program has about 300 large lists, or 25 depots. Its full
// runtime doesn't, and any parallel loop makes a build use that one. This one starts no thread.
pub fn keep_zeros_untouched() {
  var nothing = List<u8>()
  nothing.parallel_each((_, edit _) => {})
}
