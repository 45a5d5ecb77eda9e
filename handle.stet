// The small values that stand for stacks.

// One entry of a call stack, such as a return address or a function's number.
pub type Frame = u64

// The most frames that a depot can store. A handle has 31 bits for a node.
pub const max_capacity = (1 << 31) - 1

// The number of a stored stack. Node 0 is the empty stack, and the rest are numbered as they're
// stored, so a caller's number is always less than its callees'.
pub type Node = u32 where it <= max_capacity

pub const root: Node = 0

// Stands for one stack of one depot. Its number is less than twice the number of stored frames plus
// two, so it can be used as an index.
pub type Handle { pub readonly number: u32 }

pub Handle is Equal

// Whether the depot ran out of space, so that this handle has only a prefix of the sampled stack.
pub fn Handle.is_shortened(self) -> Bool { @number % 2 == 1 }

internal fn Handle.node(self) -> Node { @number / 2 }

internal fn Handle.whole(node: Node) -> Handle {
  claim result.node() == node and not result.is_shortened()

  Handle { number: 2 * node }
}

internal fn Handle.shortened(node: Node) -> Handle {
  claim result.node() == node and result.is_shortened()

  Handle { number: 2 * node + 1 }
}
