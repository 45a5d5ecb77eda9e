// Made-up samples from a large server, with hot paths as a real program has. Use these to time a
// change, and workload.stet's to see what it does where no path is hot.
//
// A thread's stack is the path to a request's handler, and then 1 to 15 frames that keep changing.
// A few handlers get most of the requests, and a function usually makes the same call.
import random

const function_count = 20_000
const handler_count = 512
const max_top = 15

// A thread moves on to another request in one sample out of this many.
const samples_per_request = 50

// How many calls in 1,024 aren't their function's usual one. This gives a run of ten million
// samples about three million pairs of caller and frame.
const unusual_calls = 81

pub fn function_of(address: u64) -> u64 { address >> 8 }

type Thread { stack: List<u64> = [], handler_depth: Size = 0 }

pub type Server { rng: random.Rng, handlers: List<List<u64>>, threads: List<Thread> }

pub fn Server.new(thread_count: Size, seed: Int) -> Server {
  Server {
    rng: random.new(seed),
    handlers: handlers(),
    threads: List.filled(thread_count, Thread {}),
  }
}

// Every run has the same handlers. Each one's path branches off an earlier one's.
fn handlers() -> List<List<u64>> {
  var rng = random.new(0), paths: List<List<u64>> = []
  for _ in 0..handler_count {
    depth = 39 + rng.below(147)
    var path: List<u64> = [callee(0, 0)]
    if rng.choice(paths) is some(earlier) {
      path = copy earlier[..1 + rng.below(min(depth, earlier.size))]
    }

    while path.size < depth { path.push(callee(path[path.size - 1], rng.next() % 16)) }
    paths.push(path)
  }

  paths
}

// Moves a random thread to its next stack, and returns that thread.
pub fn Server.advance(edit self) -> Int {
  index = @rng.below(@threads.size)
  edit thread = @threads[index]
  if thread.stack.is_empty() or @rng.below(samples_per_request) == 0 {
    thread.stack.clear()
    thread.stack.extend(@handlers[skewed(edit @rng, handler_count)])
    thread.handler_depth = thread.stack.size
  }

  depth = thread.handler_depth + 1 + @rng.below(max_top)
  kept = min(thread.stack.size, depth) - 1 - @rng.below(max_top)
  thread.stack.truncate(max(kept, thread.handler_depth))
  while thread.stack.size < depth {
    site = if @rng.next() % 1024 < unusual_calls { 1 + skewed(edit @rng, 15) } else { 0 }
    thread.stack.push(callee(thread.stack[thread.stack.size - 1], u64(site)))
  }

  index
}

pub fn Server.stack(self, thread: Int) -> [u64] { @threads[thread].stack }

// Returns a number below the limit, and usually one of the first few.
fn skewed(edit rng: random.Rng, limit: Int) -> Int {
  x = rng.float()
  (F64(limit).pow(x * x) - 1.0).to_int_clamped(0, limit - 1)
}

// Returns the address of a call site in the function that's called from this address. One call in
// 16 is recursive.
fn callee(caller: u64, site: u64) -> u64 {
  product = (caller + 1) *% 0x9e37_79b9_7f4a_7c15
  mixed = (product ^ (product >> 29)) *% 0xbf58_476d_1ce4_e5b9
  is_recursive = caller != 0 and (mixed >> 20) % 16 == 0
  start = if is_recursive {
    caller & ~u64(0xff)
  } else {
    0x5555_0000_0000 + mixed.mul_high(function_count) * 256
  }

  start + 16 * site + 5
}
