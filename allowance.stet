// Divides a depot's memory allowance among its parts.

import ./frame_table { Capacity }
import ./handle { max_capacity }
import ./threads { Depth, ThreadCount }

pub data Options {
  // How many threads have their previous stack remembered, and how many of its frames. More threads
  // and deeper stacks get the same handles, but take longer.
  threads: ThreadCount = 64,
  remembered_depth: Depth = 512,
  // Changes where frames go in the hash tables, and never changes a result. Choose it at random if
  // someone might craft frames that collide.
  seed: u64 = 0,
}

// The allowance can't hold even an empty depot with these options.
pub data AllowanceTooSmall { allowance: Size, needed: Int }

AllowanceTooSmall is Shown {
  fn text(self) -> Text {
    "an allowance of {@allowance} bytes is too small: these options need at least {@needed}"
  }
}

// The depot's own record, and the rounding of its shortest lists.
const overhead_bytes = 1024

// A node has a time for whole samples, and one for shortened samples.
const bytes_per_node = frame_table.bytes_per_node + 2 * 8

// Returns the memory that a depot takes if it has room for this many frames.
pub fn bytes_needed(capacity: Capacity, options: Options) -> Int {
  thread_bytes = threads.bytes_needed(options.threads, options.remembered_depth)
  overhead_bytes + thread_bytes + (capacity + 1) * bytes_per_node
}

// Returns the most frames that fit in an allowance.
pub fn capacity_within(allowance: Size, options: Options) -> Capacity fails AllowanceTooSmall {
  claim fails == (allowance < bytes_needed(0, options))
  claim if succeeds { bytes_needed(result, options) <= allowance }
  claim if succeeds and result < max_capacity { bytes_needed(result + 1, options) > allowance }

  needed = bytes_needed(0, options)
  if allowance < needed { fail AllowanceTooSmall { allowance, needed } }
  min((allowance - needed) / bytes_per_node, max_capacity)
}
