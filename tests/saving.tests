import call_stack_depot { Depot, TimeOverflow }
import crc
import leb128
import ./helpers { DepotAndModel, Setup, Step, depot_with_room, expect_same }

fn sample_bytes() -> List<u8> {
  var depot = depot_with_room(3)
  _ = depot.record(0, [7, 300], time: 5)
  _ = depot.record(0, [7, 8, 9], time: 6)
  _ = depot.record(0, [], time: 2)
  depot.to_bytes()
}

// Gives any numbers a good header and checksum.
fn sealed(numbers: [u64]) -> List<u8> {
  var bytes: List<u8> = ['C', 'S', 'D', 1]
  for number in numbers { leb128.put(edit bytes, number) }
  bytes.put_le32(crc.crc32(0, bytes))
  bytes
}

test "the format, worked by hand" {
  expect sample_bytes() == sealed([3, 2, 0, 1, 7, 0, 0, 1, 300, 5, 0, 2, 8, 0, 6])
}

test "an empty depot loads the same stacks under the same handles" (
  setup: Setup,
  steps: List<Step>,
) {
  run = DepotAndModel(setup, steps)
  var loaded = depot_with_room(setup.capacity)
  map = loaded.merge_bytes(run.depot.to_bytes())
  expect run.handles.all(handle => map.get_by_number(handle.number) == handle)
  expect_same(edit loaded, run.model)
}

test "the largest frame and time survive" {
  var depot = depot_with_room(1), loaded = depot_with_room(1)
  handle = depot.record(0, [u64.max_value()], Int.max_value())
  loaded.merge_bytes(depot.to_bytes())
  expect loaded.expand(handle) == [u64.max_value()] and loaded.time_of(handle) == Int.max_value()

  expect loaded.merge_bytes(sample_bytes()) fails TimeOverflow {}
  expect loaded.to_bytes() == depot.to_bytes()
}

test "bytes that are cut short or have a flipped bit are refused, and change nothing" {
  var depot = depot_with_room(9)
  good = sample_bytes()
  for at in 0..good.size {
    expect depot.merge_bytes(good[..at]) fails _
    for bit in 0..8 {
      var damaged = copy good
      damaged[at] ^= u8(1) << bit
      expect depot.merge_bytes(damaged) fails _
    }
  }

  expect depot.size() == 0 and depot.total_time() == 0
}

test "a refusal says what's wrong, and changes nothing" {
  var depot = depot_with_room(9)
  largest = u64(Int.max_value())
  expect depot.merge_bytes("hello, world") fails :not_a_depot
  expect depot.merge_bytes("CSD2") fails :unknown_version('2')
  expect depot.merge_bytes(sample_bytes()[..12]) fails :bad_checksum

  // A frame that calls itself, and one whose caller is before the root.
  expect depot.merge_bytes(sealed([1, 0, 0, 0, 7, 1, 0])) fails :malformed(7)
  expect depot.merge_bytes(sealed([1, 0, 0, 2, 7, 1, 0])) fails :malformed(7)

  // A count that's impossible, one that's more than what follows, and one that's less.
  expect depot.merge_bytes(sealed([1 << 31, 0, 0])) fails :malformed(4)
  expect depot.merge_bytes(sealed([(1 << 31) - 1, 0, 0, 1, 7, 1, 0])) fails :malformed(15)
  expect depot.merge_bytes(sealed([1, 0, 0, 1, 7, 1, 0, 0])) fails :malformed(11)

  // Times that no depot could hold.
  expect depot.merge_bytes(sealed([0, largest + 1, 0])) fails :malformed(5)
  expect depot.merge_bytes(sealed([0, 1, largest])) fails :malformed(6)
  expect depot.size() == 0 and depot.total_time() == 0
}

test "a pair that was saved twice is stored once" {
  var depot = depot_with_room(9)
  depot.merge_bytes(sealed([2, 0, 0, 1, 7, 3, 0, 2, 7, 4, 0]))
  expect depot.size() == 1 and depot.report()[0].own == 7
}

// A checksum hides the rest of the reader from random damage, so this seals each damaged copy.
test "any numbers are either refused or merged in full" (at: u8, number: u64) {
  var numbers: List<u64> = [3, 2, 0, 1, 7, 0, 0, 1, 300, 5, 0, 2, 8, 0, 6]
  numbers[Int(at) % numbers.size] = number
  var depot = depot_with_room(2)
  _ = depot.merge_bytes(sealed(numbers)) catch _ {
    expect depot.size() == 0 and depot.total_time() == 0
    return
  }

  times = [1, 2, 5, 6, 9, 10, 13, 14].sum(index => Int(numbers[index]))
  expect depot.total_time() == times
  expect depot.report().sum(row => row.own) + depot.unattributed_time() == times
}
