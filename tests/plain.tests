// A plain depot on a Map, which calls nothing of the package. It's quick enough for thousands of
// deep stacks, unlike the model, and also says what each handle's number and each saved byte is.

import crc
import leb128
import ./model { Row }

data Pair { caller: Int, frame: u64 }

pub type PlainDepot {
  capacity: Int,
  // Indexed by node. The first is the empty stack.
  pairs: List<Pair> = [Pair { caller: 0, frame: 0 }],
  nodes: Map<Pair, Int> = Map(),
  // Indexed by a handle's number.
  pub readonly times: List<Int> = [0, 0],
}

pub fn PlainDepot.new(capacity: Int) -> PlainDepot { PlainDepot { capacity } }

pub fn PlainDepot.handle_count(self) -> Int { @times.size }

pub fn PlainDepot.time_of(self, number: Int) -> Int { @times[number] }

// Returns the number of the handle that has one more frame.
fn PlainDepot.call(edit self, number: Int, frame: u64) -> Int {
  if number % 2 == 1 { return number }
  pair = Pair { caller: number / 2, frame }
  if @nodes.get(pair) is some(node) { return 2 * node }
  if @nodes.size == @capacity { return number + 1 }
  @nodes[pair] = @pairs.size
  @pairs.push(pair)
  @times.extend([0, 0])
  @times.size - 2
}

pub fn PlainDepot.record(edit self, stack: [u64], time: Int) -> Int {
  var number = 0
  for frame in stack { number = @call(number, frame) }
  @times[number] += time
  number
}

pub fn PlainDepot.expand(self, number: Int) -> List<u64> {
  @path(number).map(node => @pairs[node].frame).reversed()
}

// Adds the other's stacks with these times, and returns the new number of each of its handles.
pub fn PlainDepot.merge(edit self, other: PlainDepot, times: [Int]) -> List<Int> {
  var nodes = List.filled_by(other.nodes.size, at => at + 1)
  if @capacity - @nodes.size < nodes.size {
    weights = other.weights()
    nodes.sort_by(node => weights[node] == 0)
  }

  var numbers = List.filled_by(times.size, number => number)
  for node in nodes {
    number = @call(numbers[2 * other.pairs[node].caller], other.pairs[node].frame)
    (numbers[2 * node], numbers[2 * node + 1]) = (number, number | 1)
  }

  for old_number, number in numbers { @times[number] += times[old_number] }
  numbers
}

// Each handle's time in another unit, or none if the total would be over the limit.
pub fn PlainDepot.converted(self, ours: Int, theirs: Int, limit: Int) -> List<Int>? {
  if model.nearest(@times.sum(), ours, theirs) > limit { return none }
  model.convert(@times, ours, theirs)
}

// The nodes of a handle's stack and of its prefixes, apart from the empty one.
fn PlainDepot.path(self, number: Int) -> List<Int> {
  var nodes = List<Int>(), node = number / 2
  while node != 0 {
    nodes.push(node)
    node = @pairs[node].caller
  }

  nodes
}

fn PlainDepot.weights(self) -> List<Int> {
  var weights = List.filled(@pairs.size, 0)
  for number, time in @times {
    if time == 0 { continue }
    for node in @path(number) { weights[node] += time }
  }

  weights
}

// Builds another depot from the best frames, and returns each handle's new number. It returns none
// if the held stacks don't fit.
pub fn PlainDepot.trim(edit self, limit: Int, held: [Int]) -> List<Int>? {
  needed = Set.of(held.flat_map(number => @path(number)))
  if needed.size > limit { return none }

  weights = @weights()
  nodes = List.filled_by(@nodes.size, at => at + 1)
  best_first = nodes.sorted_by(node => (not needed.has(node), -weights[node], node))
  kept = Set.of(best_first.first_items(limit))
  var trimmed = PlainDepot.new(@capacity), numbers: List<Int> = [0, 1]
  for node in nodes {
    caller = numbers[2 * @pairs[node].caller]
    number = if kept.has(node) { trimmed.call(caller, @pairs[node].frame) } else { caller | 1 }
    numbers.extend([number, number | 1])
  }

  for old_number, number in numbers { trimmed.times[number] += @times[old_number] }
  self = trimmed
  numbers
}

pub fn PlainDepot.new_window(edit self) { @times.fill(0) }

pub fn PlainDepot.to_bytes(self) -> List<u8> {
  var bytes: List<u8> = ['C', 'S', 'D', 1]
  leb128.put(edit bytes, u64(@nodes.size))
  for node, pair in @pairs {
    if node > 0 {
      leb128.put(edit bytes, u64(node - pair.caller))
      leb128.put(edit bytes, pair.frame)
    }

    leb128.put(edit bytes, u64(@times[2 * node]))
    leb128.put(edit bytes, u64(@times[2 * node + 1]))
  }

  bytes.put_le32(crc.crc32(0, bytes))
  bytes
}

pub fn PlainDepot.report(self, function_of: fn(u64) -> u64) -> List<Row> {
  var rows = Map<u64, Row>()
  for pair in @pairs[1..] {
    function = function_of(pair.frame)
    rows[function] = Row { function, own: 0, inclusive: 0, shortened: 0 }
  }

  for number, time in @times {
    if number < 2 or time == 0 { continue }
    called = @expand(number).map(frame => function_of(frame))
    for function in Set.of(called) { rows[function].inclusive += time }
    edit top = rows[called[called.size - 1]]
    top.own += time
    if number % 2 == 1 { top.shortened += time }
  }

  rows.values().sorted_by(row => (-row.inclusive, -row.own, row.function))
}
