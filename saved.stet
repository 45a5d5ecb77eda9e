// The bytes that carry a depot's stacks and times from one run to another.
//
//   4 bytes   "CSD" and the format's version, which is 1
//   varint    how many frames follow
//   2 varints the empty stack's whole and shortened times
//   4 varints for each frame, in the order of their nodes: how many nodes back its caller is, the
//             frame, and its whole and shortened times
//   4 bytes   the CRC-32 of all of the above, lowest byte first
//
// A varint is unsigned LEB128. Hashes aren't saved, so any depot can read any other's bytes.

import crc
import leb128
import ./frame_table { FrameTable }
import ./handle { Node, max_capacity, root }
import ./ledger { Ledger, NodeTimes, Time }
import ./merging { Incoming, total_of }

const magic = "CSD"
const version: u8 = 1
const header_size = 4
const checksum_size = 4

// A malformed number has a good checksum, so it comes from a faulty writer. It has its offset.
pub type Unreadable = not_a_depot | unknown_version(u8) | bad_checksum | malformed(Int)

Unreadable is Shown {
  fn text(self) -> Text {
    match self {
      :not_a_depot => "these bytes aren't a saved depot"
      :unknown_version(found) => "the saved depot has version {found}, and only {version} is known"
      :bad_checksum => "the saved depot is damaged or incomplete"
      :malformed(offset) => "the saved depot is malformed at byte {offset}"
    }
  }
}

// What's saved of each node.
pub spec fn nodes_of(table: FrameTable, ledger: Ledger) -> [Incoming] {
  require table.size < ledger.charged.size
  claim result.size == table.size + 1
  claim every node, saved in result {
    saved.caller == table.caller(u32(node))
      and saved.times == ledger.charged[node]
      and saved.frame == (if node == root { 0 } else { table.frame(u32(node)) })
  }

  range_list(0, table.size + 1).map(node => Incoming {
    caller: table.caller(u32(node)),
    frame: if node == root { 0 } else { table.frame(u32(node)) },
    times: ledger.charged[node],
  })
}

pub proof fn nodes_have_total(table: FrameTable, ledger: Ledger) {
  require ledger.agrees_with(table.tallies())
  claim total_of(nodes_of(table, ledger)) == ledger.total

  prove every node in table.size + 1..ledger.charged.size {
    ledger.charged[node].whole + ledger.charged[node].shortened == 0
  }

  prove nodes_of(table, ledger).map(node => node.times) == ledger.charged[..=table.size]
}

pub fn write(table: FrameTable, ledger: Ledger) -> List<u8> {
  var out = copy magic.bytes
  out.push(version)
  leb128.put(edit out, table.size)
  for node in root..=table.size {
    if node != root {
      leb128.put(edit out, node - table.caller(node))
      leb128.put(edit out, table.frame(node))
    }

    times = ledger.times_at(table, node)
    leb128.put(edit out, u64(times.whole))
    leb128.put(edit out, u64(times.shortened))
  }

  out.put_le32(crc.crc32(0, out))
  out
}

pub data Summary { frame_count: Node, root_times: NodeTimes, total_time: Time }

// Checks all of the bytes, so that a merge can refuse them before it has changed anything.
pub fn check(bytes: [u8]) -> Summary fails Unreadable {
  claim never panics

  if bytes.size < header_size or not bytes.starts_with(magic) { fail :not_a_depot }
  if bytes[3] != version { fail :unknown_version(bytes[3]) }
  end = bytes.size - checksum_size
  if end < header_size or bytes.load_le32(end) != crc.crc32(0, bytes[..end]) { fail :bad_checksum }
  read(bytes, _ => {})
}

// Calls visit with each frame's node in order. This doesn't look at the header or the checksum.
pub inline fn read(bytes: [u8], visit: fn(Incoming)) -> Summary fails Unreadable {
  require bytes.size >= header_size + checksum_size

  body = bytes[..bytes.size - checksum_size]
  var at = header_size, total: Time = 0
  frame_count = Node(read_number(body, edit at, 0, max_capacity))
  root_times = read_times(body, edit at, edit total)
  for node in root + 1..=frame_count {
    caller = node - u32(read_number(body, edit at, 1, node))
    frame = read_number(body, edit at, 0, u64.max_value())
    visit(Incoming { caller, frame, times: read_times(body, edit at, edit total) })
  }

  if at != body.size { fail :malformed(at) }
  Summary { frame_count, root_times, total_time: total }
}

inline fn read_times(body: [u8], edit at: Int, edit total: Time) -> NodeTimes fails Unreadable {
  whole = read_time(body, edit at, edit total)
  NodeTimes { whole, shortened: read_time(body, edit at, edit total) }
}

// Reads a time and adds it to the total, which no depot could have let overflow.
inline fn read_time(body: [u8], edit at: Int, edit total: Time) -> Time fails Unreadable {
  time = Int(read_number(body, edit at, 0, u64(Int.max_value() - total)))
  total += time
  time
}

inline fn read_number(body: [u8], edit at: Int, low: u64, high: u64) -> u64 fails Unreadable {
  claim if succeeds { low <= result <= high }

  start = at
  number = leb128.read(body, edit at) else fail :malformed(start)
  if not low <= number <= high { fail :malformed(start) }
  number
}
