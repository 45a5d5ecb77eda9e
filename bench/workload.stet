// Made-up samples from a large program, whose threads have deep stacks that differ near the top.
//
// Unlike in server.stet, no path is hotter than another, which is the worst case for the
// processor's cache. A parameter also sets how many frames there are to store, so use these to see
// how a job scales, or to fill a depot of a chosen size.
import random

pub const thread_count = 16

// The frames at the bottom of a thread's stack, which never change.
const base_depth = 100

// A frame is one of 16 addresses in one of these functions, so stacks often recurse.
const function_count = 5000

pub fn function_of(address: u64) -> u64 { address >> 8 }

pub type Workload { rng: random.Rng, choices: Int, stacks: List<List<u64>> }

// The top of a stack has three frames for each choice, which is among eight callees. So there are
// about 14 * 8^choices frames to store.
pub fn Workload.new(choices: Int, seed: Int) -> Workload {
  stacks = List.filled_by(thread_count, thread => {
    var stack: List<u64> = [callee(0, thread % 4)]
    while stack.size < base_depth { stack.push(callee(stack[stack.size - 1], 0)) }
    stack
  })

  Workload { rng: random.new(seed), choices, stacks }
}

// Moves a thread to its next stack, which keeps a random number of its last one's choices.
pub fn Workload.advance(edit self, thread: Int) {
  edit stack = @stacks[thread]
  var bits = @rng.next()
  stack.truncate(base_depth + 3 * Int((bits >> 32) % u64(@choices)))
  while stack.size < base_depth + 3 * @choices {
    first = callee(stack[stack.size - 1], Int(bits % 8))
    second = callee(first, 0)
    stack.extend([first, second, callee(second, 0)])
    bits /= 8
  }
}

pub fn Workload.stack(self, thread: Int) -> [u64] { @stacks[thread] }

fn callee(caller: u64, choice: Int) -> u64 {
  mixed = (caller + u64(choice) + 1) *% 0x9e37_79b9_7f4a_7c15
  0x5555_0000_0000
    + ((mixed ^ (mixed >> 29)) *% 0xbf58_476d_1ce4_e5b9).mul_high(16 * function_count) * 16
}
