// The packets that go over the link. Numbers are big-endian.
//
//   Bytes  Every packet
//   4      The low 32 bits of the XXH64 of the rest of the packet, with seed 0
//   2      The size of the whole packet
//   1      The kind: 1 for data, and 2 for repair
//   4      The stream's id
//   4      A packet number: a data packet's own, or the first that a repair selects
//
//          Then a data packet
//   6      The offset of its payload in the stream
//   rest   The payload. An empty one marks the end of the stream
//
//          Or a repair packet
//   2      The size of the mask
//   any    The mask. Bit i selects the packet i after the first, from each byte's lowest bit up
//   rest   The exclusive-or of the selected data packets, with their headers
//
// So a rebuilt packet has its own checksum. That's not a CRC because CRCs are linear: the
// exclusive-or of three good packets can pass one, and that's just what a mix-up produces.

import masks { clear_first_set_bit, first_set_bit }
import xxh
import ./packet_set { PacketNumber }
import ./solver { WindowSize }

const size_at = 4
const kind_at = 6
const stream_at = 7
const number_at = 11
const header_size = 15
pub const data_header_size = header_size + 6
const repair_header_size = header_size + 2

const data_kind: u8 = 1
const repair_kind: u8 = 2

pub const max_packet_size = 65_535
pub const max_payload_size = max_packet_size - data_header_size

pub type Offset = Int where 0 <= it < 1 << 48

pub data Data { number: PacketNumber, offset: Offset, payload: [u8] }

pub data Repair { selected: List<PacketNumber>, sum: [u8] }

pub spec fn is_selection(numbers: [PacketNumber]) -> Bool {
  numbers.size > 0 and numbers.is_sorted()
}

pub type Packet = data(Data) | repair(Repair)

pub data Decoded { stream: u32, packet: Packet }

// Returns how much larger than a payload a repair can be, if it selects among `span` packets.
pub fn overhead(span: WindowSize) -> Size {
  repair_header_size + span.ceil_div(8) + data_header_size
}

pub fn encode_data(stream: u32, data: Data) -> List<u8> {
  require data.payload.size <= max_payload_size
  claim result.size == data_header_size + data.payload.size

  var packet = begin(data_header_size + data.payload.size, data_kind, stream, data.number)
  packet.put_be16(u16(data.offset >> 32))
  packet.put_be32(u32.wrap(data.offset))
  packet.extend(data.payload)
  seal(edit packet)
  packet
}

pub spec fn Repair.size(self) -> Int {
  reach = (@selected.last() else 0) - (@selected.first() else 0)
  repair_header_size + reach / 8 + 1 + @sum.size
}

pub fn encode_repair(stream: u32, repair: Repair) -> List<u8> {
  proved require is_selection(repair.selected), repair.size() <= max_packet_size
  claim result.size == repair.size()

  first = repair.selected[0]
  var mask = List.filled((repair.selected[repair.selected.size - 1] - first) / 8 + 1, u8(0))
  for number in repair.selected {
    mask[(number - first) / 8] |= u8(1) << ((number - first) % 8)
  }

  var packet = begin(repair_header_size + mask.size + repair.sum.size, repair_kind, stream, first)
  packet.put_be16(u16(mask.size))
  packet.extend(mask)
  packet.extend(repair.sum)
  seal(edit packet)
  packet
}

// Returns a packet without any padding that follows it, or none if it's damaged or cut short.
pub fn intact(bytes: [u8]) -> [u8]? {
  claim if result is some(packet) { packet.size <= max_packet_size }

  size = try bytes.be16(size_at)
  if not header_size <= size <= bytes.size { return none }
  packet = bytes[..size]
  if packet.load_be32(0) == checksum(packet) { packet } else { none }
}

// Reads what `intact` returned. Returns none if no sender would have written it.
pub fn decode(packet: [u8]) -> Decoded? {
  claim if result is some(decoded) {
    match decoded.packet {
      :data(data) => data.payload.size <= packet.size
      :repair(repair) => is_selection(repair.selected)
    }
  }

  stream = try packet.be32(stream_at)
  number = try packet.be32(number_at)
  match packet[kind_at] {
    wire.data_kind => Decoded { stream, packet: :data(try decode_data(packet, number)) }
    wire.repair_kind => Decoded { stream, packet: :repair(try decode_repair(packet, number)) }
    else => none
  }
}

fn decode_data(packet: [u8], number: PacketNumber) -> Data? {
  if packet.size < data_header_size { return none }
  offset = (Int(packet.load_be16(header_size)) << 32) + packet.load_be32(header_size + 2)
  Data { number, offset, payload: packet[data_header_size..] }
}

fn decode_repair(packet: [u8], first: PacketNumber) -> Repair? {
  claim if result is some(repair) { is_selection(repair.selected) }

  sum_at = repair_header_size + Int(try packet.be16(header_size))
  mask = try packet.slice(repair_header_size, sum_at)

  var selected = List<PacketNumber>()
  for at, byte in mask {
    var bits = u64(byte)
    while bits != 0 {
      invariant bits < 256 and selected.is_sorted()
      invariant every number in selected { number < first + at * 8 + min(first_set_bit(bits), 8) }

      selected.push(try PacketNumber.of(first + at * 8 + first_set_bit(bits)))
      bits = clear_first_set_bit(bits)
    }
  }

  if selected.is_empty() { none } else { Repair { selected, sum: packet[sum_at..] } }
}

// Writes the header that all packets have, leaving its checksum for `seal`.
fn begin(size: Size, kind: u8, stream: u32, number: PacketNumber) -> List<u8> {
  require size <= max_packet_size

  var packet = List<u8>()
  packet.reserve(size)
  packet.put_be32(0)
  packet.put_be16(u16(size))
  packet.push(kind)
  packet.put_be32(stream)
  packet.put_be32(u32(number))
  packet
}

fn seal(edit packet: List<u8>) {
  require packet.size >= header_size

  packet.store_be32(0, checksum(packet))
}

fn checksum(packet: [u8]) -> u32 {
  require packet.size >= header_size

  u32.wrap(xxh.xxh64(packet[size_at..], 0))
}
