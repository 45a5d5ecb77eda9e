// What saved bytes mean. A body is the bytes without their checksum, and its numbers are counted
// from 0, so a node's are those from 4 * node - 1 to 4 * node + 2.

part of saved

spec fn body_of(bytes: [u8]) -> [u8] { bytes[..max(bytes.size - checksum_size, 0)] }

spec fn start_of(body: [u8], index: Int) -> Int {
  claim 0 <= result <= body.size

  if index <= 0 { return min(header_size, body.size) }
  before = start_of(body, index - 1)
  before + leb128.end(body[before..], 0)
}

spec fn has_number(body: [u8], index: Int) -> Bool {
  leb128.end(body[start_of(body, index)..], 0) > 0
}

spec fn number(body: [u8], index: Int) -> Int { leb128.first(body[start_of(body, index)..]) }

// The time of the nodes that come before this one.
spec fn time_before(body: [u8], node: Int) -> Int {
  claim result >= 0

  if node <= 0 { return 0 }
  time_before(body, node - 1) + number(body, 4 * node - 3) + number(body, 4 * node - 2)
}

spec fn has_times(body: [u8], node: Int) -> Bool {
  has_number(body, 4 * node + 1)
    and has_number(body, 4 * node + 2)
    and time_before(body, node + 1) <= Int.max_value()
}

spec fn is_sound(body: [u8], node: Int) -> Bool {
  has_times(body, node)
    and if node != root {
      has_number(body, 4 * node - 1)
        and has_number(body, 4 * node)
        and 1 <= number(body, 4 * node - 1) <= node
    }
}

spec fn is_well_formed(body: [u8]) -> Bool {
  last = number(body, 0)
  has_number(body, 0)
    and last <= max_capacity
    and start_of(body, 4 * last + 3) == body.size
    and every node in 0..=last { is_sound(body, node) }
}

// The limits here change nothing of a node that's sound.
spec fn node_in(body: [u8], node: Int) -> NodeData {
  NodeData {
    caller: if node <= 0 {
      root
    } else {
      u32(min(max(node - number(body, 4 * node - 1), 0), max_capacity))
    },
    frame: if node <= 0 { 0 } else { u64(number(body, 4 * node)) },
    times: NodeTimes {
      whole: min(number(body, 4 * node + 1), Int.max_value()),
      shortened: min(number(body, 4 * node + 2), Int.max_value()),
    },
  }
}

proof fn times_add_up(bytes: [u8], count: Int) {
  require 0 <= count <= nodes_in(bytes).size

  spec body = body_of(bytes)

  require is_well_formed(body)

  claim total_of(nodes_in(bytes)[..count]) == time_before(body, count)

  if count > 0 { times_add_up(bytes, count - 1) }
}

// The numbers that have been written once this many nodes have.
spec fn numbers_of(nodes: [NodeData], count: Int) -> [Int] {
  require nodes.size >= 1 and count <= nodes.size
  claim result.size == max(4 * count - 1, 1) and result[0] == nodes.size - 1

  if count <= 0 { return [nodes.size - 1] }
  node = nodes[count - 1]
  pair: [Int] = if count == 1 { [] } else { [count - 1 - node.caller, node.frame] }
  numbers_of(nodes, count - 1) + pair + [node.times.whole, node.times.shortened]
}

spec fn body_with(numbers: [Int]) -> [u8] {
  last = numbers.last() else return magic.bytes + [version]
  body_with(numbers[..numbers.size - 1]) + leb128.encoding(max(last, 0))
}

proof fn next_node_is_appended(nodes: [NodeData], node: Int) {
  require 0 <= node < nodes.size and (node == root or nodes[node].caller < node)

  spec next = nodes[node]
  spec times = leb128.encoding(next.times.whole) + leb128.encoding(next.times.shortened)
  spec before = body_with(numbers_of(nodes, node))
  claim body_with(numbers_of(nodes, node + 1))
    == if node == root {
      before + times
    } else {
      before + leb128.encoding(node - next.caller) + leb128.encoding(next.frame) + times
    }
}

proof fn numbers_read_back(body: [u8], numbers: [Int]) {
  require body_with(numbers).is_prefix_of(body)
  require every n in numbers { 0 <= n <= u64.max_value() }
  claim start_of(body, numbers.size) == body_with(numbers).size
  claim every index, n in numbers { has_number(body, index) and number(body, index) == n }

  if numbers.last() is some(last) {
    earlier = numbers[..numbers.size - 1]
    numbers_read_back(body, earlier)
  }
}

proof fn numbers_are_in_order(nodes: [NodeData], count: Int) {
  require nodes.size >= 1 and count <= nodes.size <= max_capacity + 1
  require every node in 1..nodes.size { nodes[node].caller < node }

  spec numbers = numbers_of(nodes, count)
  claim every n in numbers { 0 <= n <= u64.max_value() }
  claim every node in 0..count {
    numbers[4 * node + 1] == nodes[node].times.whole
      and numbers[4 * node + 2] == nodes[node].times.shortened
  }

  claim every node in 1..count {
    numbers[4 * node - 1] == node - nodes[node].caller and numbers[4 * node] == nodes[node].frame
  }

  if count > 0 { numbers_are_in_order(nodes, count - 1) }
}

proof fn header_comes_first(numbers: [Int]) {
  claim (magic.bytes + [version]).is_prefix_of(body_with(numbers))
}

proof fn nodes_read_back(bytes: [u8], nodes: [NodeData]) {
  spec body = body_of(bytes)

  require 1 <= nodes.size <= max_capacity + 1 and body == body_with(numbers_of(nodes, nodes.size))
  require nodes[root].caller == root and nodes[root].frame == 0
  require every node in 1..nodes.size { nodes[node].caller < node }
  require total_of(nodes) <= Int.max_value()

  claim (magic.bytes + [version]).is_prefix_of(body)
    and is_well_formed(body)
    and nodes_in(bytes) == nodes

  numbers = numbers_of(nodes, nodes.size)
  header_comes_first(numbers)
  numbers_are_in_order(nodes, nodes.size)
  numbers_read_back(body, numbers)
  prove every node in 0..nodes.size { node_in(body, node) == nodes[node] }
  prove every node in 0..nodes.size {
    number(body, 4 * node + 1) == nodes[node].times.whole
      and number(body, 4 * node + 2) == nodes[node].times.shortened
  }

  prove every count in 0..=nodes.size { time_before(body, count) == total_of(nodes[..count]) }
}
