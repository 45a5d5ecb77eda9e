// The bytes that carry a depot's stacks and times from one run to another.
//
//   4 bytes   "CSD" and the format's version, which is 1
//   varint    how many frames follow
//   2 varints the empty stack's whole and shortened times
//   4 varints for each frame, in the order of their nodes: how many nodes back its caller is, the
//             frame, and its whole and shortened times
//   4 bytes   the CRC-32 of all of the above, lowest byte first
//
// A varint is unsigned LEB128. Hashes aren't saved, so any depot can read any other's bytes.

part proofs/saved

import crc
import leb128
import ./frame_table { FrameTable }
import ./handle { Node, max_capacity, root }
import ./ledger { Ledger, NodeTimes, Time }
import ./node_list { NodeData, nodes_of, total_of }
import ./node_source { Outline, Source }

const magic = "CSD"
const version: u8 = 1
const header_size = 4
const checksum_size = 4

// A malformed number has a good checksum, so it comes from a faulty writer. It has its offset.
pub type Unreadable = not_a_depot | unknown_version(u8) | bad_checksum | malformed(Int)

Unreadable is Shown {
  fn text(self) -> Text {
    match self {
      :not_a_depot => "these bytes aren't a saved depot"
      :unknown_version(found) => "the saved depot has version {found}, and only {version} is known"
      :bad_checksum => "the saved depot is damaged or incomplete"
      :malformed(offset) => "the saved depot is malformed at byte {offset}"
    }
  }
}

// Whether these are bytes that check accepts.
pub spec fn is_readable(bytes: [u8]) -> Bool {
  end = bytes.size - checksum_size
  end >= header_size
    and bytes[..header_size] == magic.bytes + [version]
    and bytes.le32(end) == crc.crc32_of(0, bytes[..end])
    and is_well_formed(body_of(bytes))
}

// The nodes that readable bytes have.
pub spec fn nodes_in(bytes: [u8]) -> [NodeData] {
  body = body_of(bytes)
  range_list(0, number(body, 0) + 1).map(node => node_in(body, node))
}

pub fn write(table: FrameTable, ledger: Ledger) -> List<u8> {
  proved require ledger.agrees_with(table.tallies())
  spec nodes = nodes_of(table, ledger)
  claim is_readable(result) and nodes_in(result) == nodes

  var out = copy magic.bytes
  out.push(version)
  leb128.put(edit out, table.size)
  for node in root..table.size + 1 {
    invariant out == body_with(numbers_of(nodes, node))

    proof next_node_is_appended(nodes, node)
    prove node == root or nodes[node].frame == table.frame(node)
    if node != root {
      leb128.put(edit out, node - table.caller(node))
      leb128.put(edit out, table.frame(node))
    }

    times = ledger.times_at(table, node)
    leb128.put(edit out, u64(times.whole))
    leb128.put(edit out, u64(times.shortened))
  }

  proof node_list.nodes_have_total(table, ledger)
  out.put_le32(crc.crc32(0, out))
  proof nodes_read_back(out, nodes)
  out
}

// Where reading has got to, and the sum of the times so far.
type Reader { at: Int = header_size, total: Time = 0 }

spec fn Reader.is_before(self, bytes: [u8], node: Int) -> Bool {
  @at == start_of(body_of(bytes), 4 * node - 1) and @total == time_before(body_of(bytes), node)
}

// Bytes that check has accepted.
pub type Checked { bytes: [u8], reader: Reader }

pub Checked is Source {
  spec fn nodes(self) -> [NodeData] { nodes_in(@bytes) }

  spec fn is_before(self, node: Int) -> Bool {
    is_readable(@bytes) and @reader.is_before(@bytes, node)
  }

  inline fn read_node(edit self, node: Node) -> NodeData {
    @reader.read_node(@bytes, node) catch _ { never }
  }
}

// Checks all of the bytes, so that a merge can refuse them before it has changed anything.
pub fn check(bytes: [u8]) -> (Outline, Checked) fails Unreadable {
  spec nodes = nodes_in(bytes)
  claim never panics
  claim succeeds == is_readable(bytes)
  claim if succeeds {
    result.0.describes(nodes) and result.1.nodes() == nodes and result.1.is_before(root + 1)
  }

  if bytes.size < header_size or not bytes.starts_with(magic) { fail :not_a_depot }
  if bytes[3] != version { fail :unknown_version(bytes[3]) }
  end = bytes.size - checksum_size
  if end < header_size or bytes.load_le32(end) != crc.crc32(0, bytes[..end]) { fail :bad_checksum }

  body = bytes[..end]
  var reader = Reader {}
  frame_count = Node(read_number(body, edit reader.at, 0, max_capacity))
  root_times = reader.read_times(body, proof_only(root))
  after_root = reader
  for node in root + 1..frame_count + 1 {
    invariant reader.is_before(bytes, node) and every earlier in 0..node { is_sound(body, earlier) }

    _ = reader.read_node(bytes, node)
  }

  if reader.at != body.size { fail :malformed(reader.at) }
  proof times_add_up(bytes, frame_count + 1)
  outline = Outline { frame_count, root_times, total_time: reader.total }
  (outline, Checked { bytes, reader: after_root })
}

// Reads the next node, which has this number. This doesn't look at the header or the checksum.
inline fn Reader.read_node(edit self, bytes: [u8], node: Node) -> NodeData fails Unreadable {
  require bytes.size >= header_size + checksum_size
  proved require node != root and @is_before(bytes, node)
  claim succeeds == is_sound(body_of(bytes), node)
  claim if succeeds {
    result == node_in(body_of(bytes), node) and result.caller < node
  }

  claim if succeeds { @is_before(bytes, node + 1) }

  body = bytes[..bytes.size - checksum_size]
  caller = node - u32(read_number(body, edit @at, 1, node))
  frame = read_number(body, edit @at, 0, u64.max_value())
  NodeData { caller, frame, times: @read_times(body, proof_only(node)) }
}

inline fn Reader.read_times(edit self, body: [u8], node: ProofOnly<Node>) -> NodeTimes
    fails Unreadable {
  proved require @at == start_of(body, 4 * node + 1) and @total == time_before(body, node)
  claim succeeds == has_times(body, node)
  claim if succeeds { result == node_in(body, node).times }
  claim if succeeds {
    @at == start_of(body, 4 * node + 3) and @total == time_before(body, node + 1)
  }

  whole = @read_time(body)
  NodeTimes { whole, shortened: @read_time(body) }
}

// Reads a time and adds it to the total, which no depot could have let overflow.
inline fn Reader.read_time(edit self, body: [u8]) -> Time fails Unreadable {
  time = Int(read_number(body, edit @at, 0, u64(Int.max_value() - @total)))
  @total += time
  time
}

inline fn read_number(body: [u8], edit at: Int, low: u64, high: u64) -> u64 fails Unreadable {
  proved require 0 <= at <= body.size
  spec rest = body[old at..]
  claim succeeds == (leb128.end(rest, 0) > 0 and low <= leb128.first(rest) <= high)
  claim if succeeds { low <= result <= high }
  claim if succeeds {
    result == leb128.first(rest) and at == old at + leb128.end(rest, 0)
  }

  start = at
  number = leb128.read(body, edit at) else fail :malformed(start)
  if not low <= number <= high { fail :malformed(start) }
  number
}
