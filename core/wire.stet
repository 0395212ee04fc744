// The packets that go over the link. Numbers are big-endian.
//
//   Bytes  Every packet
//   4      The low 32 bits of the XXH64 of the rest of the packet, with seed 0
//   2      The size of the whole packet
//   1      The kind: 1 for data, 2 for repair, and 4 for an open end
//   4      The stream's id
//   4      A packet number: a data packet's own, or the first that a repair selects
//
//          Then a data packet
//   6      The offset of its payload in the stream
//   rest   The payload. An empty one marks the end of the stream
//
//          Or an open end, which has nothing more. It counts as an empty data packet, but has no
//          offset, so it ends the stream without saying how long the recording is
//
//          Or a repair packet
//   2      The size of the mask
//   any    The mask. Bit i selects the packet i after the first, from each byte's lowest bit up
//   rest   The exclusive-or of the selected data packets, with their headers
//
// So a rebuilt packet has its own checksum. That's not a CRC because CRCs are linear: the
// exclusive-or of three good packets can pass one, and that's just what a mix-up produces.

import masks { clear_first_set_bit, first_set_bit }
import xxh
import ./byte_set { Position, no_end }
import ./layout { is_increasing, is_sealed, mask_has, unpadded }
import ./packet_set { PacketNumber }
import ./solver { WindowSize }
import ./stream { Stream }

const size_at = 4
const kind_at = 6
const stream_at = 7
const number_at = 11
const header_size = 15
pub const data_header_size = header_size + 6
const repair_header_size = header_size + 2

const data_kind: u8 = 1
const repair_kind: u8 = 2
const open_end_kind: u8 = 4

pub const max_packet_size = 65_535
pub const max_payload_size = max_packet_size - data_header_size

pub type Offset = Int where 0 <= it < 1 << 48

// An open end's offset is `no_end`.
pub data Data { number: PacketNumber, offset: Position, payload: [u8] }
  where offset < no_end or payload.size == 0

pub data Repair { selected: List<PacketNumber>, sum: [u8] }

pub spec fn is_selection(numbers: [PacketNumber]) -> Bool {
  numbers.size > 0 and is_increasing(numbers)
}

pub type Packet = data(Data) | repair(Repair)

pub data Decoded { stream: u32, packet: Packet }

// True if these are the fields that the packet holds.
pub spec fn Data.is_in(self, packet: [u8]) -> Bool {
  @number == layout.number_of(packet)
    and @offset == layout.offset_of(packet)
    and @payload == layout.payload_of(packet)
}

pub spec fn Data.is_from(self, sent: Stream) -> Bool {
  @number < sent.packets.size and @is_in(sent.packets[@number])
}

pub spec fn Repair.is_in(self, packet: [u8]) -> Bool {
  @selected == layout.selection_of(packet) and @sum == layout.sum_of(packet)
}

pub spec fn Packet.is_in(self, packet: [u8]) -> Bool {
  match self {
    :data(data) => layout.is_data(packet) and data.is_in(packet)
    :repair(repair) => layout.is_repair(packet) and repair.is_in(packet)
  }
}

// These return the lowest and the highest number that a packet mentions.
pub fn Packet.oldest(self) -> PacketNumber {
  proved require if self is :repair(repair) { repair.selected.size > 0 }

  match self {
    :data(data) => data.number
    :repair(repair) => repair.selected[0]
  }
}

pub fn Packet.newest(self) -> PacketNumber {
  proved require if self is :repair(repair) { repair.selected.size > 0 }

  match self {
    :data(data) => data.number
    :repair(repair) => repair.selected[repair.selected.size - 1]
  }
}

// Returns how much larger than a payload a repair can be, if it selects among `span` packets.
pub fn overhead(span: WindowSize) -> Size {
  repair_header_size + span.ceil_div(8) + data_header_size
}

pub fn encode_data(stream: u32, data: Data) -> List<u8> {
  require data.payload.size <= max_payload_size
  claim result.size
    == if data.offset == no_end { header_size } else { data_header_size + data.payload.size }
  claim is_sealed(result) and layout.stream_of(result) == stream
  claim layout.is_data(result) and data.is_in(result)

  if data.offset == no_end {
    var open_end = begin(header_size, open_end_kind, stream, data.number)
    seal(edit open_end)
    return open_end
  }

  var packet = begin(data_header_size + data.payload.size, data_kind, stream, data.number)
  put_be48(edit packet, data.offset)
  packet.extend(data.payload)
  seal(edit packet)
  packet
}

pub spec fn Repair.size(self) -> Int {
  reach = (@selected.last() else 0) - (@selected.first() else 0)
  repair_header_size + reach / 8 + 1 + @sum.size
}

pub fn encode_repair(stream: u32, repair: Repair) -> List<u8> {
  proved require is_selection(repair.selected), repair.size() <= max_packet_size
  claim result.size == repair.size()
  claim is_sealed(result) and layout.stream_of(result) == stream
  claim layout.is_repair(result) and repair.is_in(result)

  first = repair.selected[0]
  mask = encode_mask(repair.selected)
  var packet = begin(repair_header_size + mask.size + repair.sum.size, repair_kind, stream, first)
  packet.put_be16(u16(mask.size))
  packet.extend(mask)
  packet.extend(repair.sum)
  seal(edit packet)
  prove layout.mask_of(packet) == mask
  proof layout.selection_is_unique(packet, repair.selected)
  packet
}

fn encode_mask(selected: [PacketNumber]) -> List<u8> {
  proved require is_selection(selected)
  claim result.size == (selected[selected.size - 1] - selected[0]) / 8 + 1
  claim every bit in 0..8 * result.size {
    mask_has(result, bit) == any number in selected { number == selected[0] + bit }
  }

  first = selected[0]
  var mask = List.filled((selected[selected.size - 1] - first) / 8 + 1, u8(0))
  for number in selected { set_bit(edit mask, number - first) }

  mask
}

inline fn set_bit(edit mask: [u8], bit: Size) {
  require bit < 8 * mask.size
  claim every each in 0..8 * mask.size {
    mask_has(mask, each) == (each == bit or mask_has(old mask, each))
  }

  mask[bit / 8] |= u8(1) << (bit % 8)
}

// Returns a packet without any padding that follows it, or none if it's damaged or cut short.
pub fn intact(bytes: [u8]) -> [u8]? {
  claim (result is not none) == is_sealed(unpadded(bytes))
  claim if result is some(packet) { packet == unpadded(bytes) and packet.size <= max_packet_size }

  size = try bytes.be16(size_at)
  if not header_size <= size <= bytes.size { return none }
  packet = bytes[..size]
  if packet.load_be32(0) == checksum(packet) { packet } else { none }
}

// Reads what `intact` returned. Returns none if no sender would have written it.
pub fn decode(packet: [u8]) -> Decoded? {
  claim (result is not none) == (layout.is_data(packet) or layout.is_repair(packet))
  claim if result is some(decoded) {
    decoded.stream == layout.stream_of(packet) and decoded.packet.is_in(packet)
  }

  stream = try packet.be32(stream_at)
  number = try packet.be32(number_at)
  match packet[kind_at] {
    wire.data_kind => Decoded { stream, packet: :data(try decode_data(packet, number)) }
    wire.repair_kind => Decoded { stream, packet: :repair(try decode_repair(packet, number)) }
    wire.open_end_kind if packet.size == header_size => Decoded {
      stream,
      packet: :data(Data { number, offset: no_end, payload: [] }),
    }
    else => none
  }
}

fn decode_data(packet: [u8], number: PacketNumber) -> Data? {
  proved require number == layout.number_of(packet) and layout.kind_of(packet) == 1
  claim (result is not none) == layout.is_data(packet)
  claim if result is some(data) { data.is_in(packet) }

  if packet.size < data_header_size { return none }
  Data { number, offset: load_be48(packet, header_size), payload: packet[data_header_size..] }
}

fn decode_repair(packet: [u8], first: PacketNumber) -> Repair? {
  proved require first == layout.number_of(packet) and layout.kind_of(packet) == 2
  claim (result is not none) == layout.is_repair(packet)
  claim if result is some(repair) { repair.is_in(packet) and is_selection(repair.selected) }

  sum_at = repair_header_size + Int(try packet.be16(header_size))
  mask = try packet.slice(repair_header_size, sum_at)
  selected = try decode_mask(mask, first)
  proof layout.selection_is_unique(packet, selected)
  if selected.is_empty() { none } else { Repair { selected, sum: packet[sum_at..] } }
}

// Returns none if the mask selects a number that's too high for any packet.
fn decode_mask(mask: [u8], first: PacketNumber) -> List<PacketNumber>? {
  require mask.size <= max_packet_size
  claim (result is not none) == every bit in 0..8 * mask.size {
    if mask_has(mask, bit) { first + bit < 1 << 32 }
  }

  claim if result is some(selected) {
    is_increasing(selected)
      and every number: PacketNumber { selected.has(number) == mask_has(mask, number - first) }
  }

  var selected = List<PacketNumber>()
  for at, byte in mask {
    invariant lists_bits(selected, mask, first, until: at * 8)

    var bits = u64(byte)
    while bits != 0 {
      invariant bits < 256
      invariant every k in first_set_bit(bits)..8 { has_bit(bits, k) == has_bit(byte, k) }
      invariant lists_bits(selected, mask, first, until: at * 8 + min(first_set_bit(bits), 8))

      selected.push(try PacketNumber.of(first + at * 8 + first_set_bit(bits)))
      bits = clear_first_set_bit(bits)
    }
  }

  selected
}

spec fn lists_bits(selected: [PacketNumber], mask: [u8], first: Int, until: Int) -> Bool {
  is_increasing(selected)
    and every number in selected { number < first + until and mask_has(mask, number - first) }
    and every bit in 0..until {
      if mask_has(mask, bit) {
        any number in selected { number == first + bit }
      }
    }
}

// Writes the header that all packets have, leaving its checksum for `seal`.
fn begin(size: Size, kind: u8, stream: u32, number: PacketNumber) -> List<u8> {
  require size <= max_packet_size
  claim result.size == header_size
  claim layout.size_of(result) == size and layout.kind_of(result) == kind
  claim layout.stream_of(result) == stream and layout.number_of(result) == number

  var packet = List<u8>()
  packet.reserve(size)
  packet.put_be32(0)
  packet.put_be16(u16(size))
  packet.push(kind)
  packet.put_be32(stream)
  packet.put_be32(u32(number))
  packet
}

fn seal(edit packet: List<u8>) {
  require packet.size >= header_size
  proved require layout.size_of(packet) == packet.size
  claim is_sealed(packet) and packet.size == old packet.size
  claim every at in 4..packet.size { packet[at] == (old packet)[at] }

  packet.store_be32(0, checksum(packet))
}

pub fn checksum(packet: [u8]) -> u32 {
  require packet.size >= header_size
  claim result == layout.hash(packet[4..])

  u32.wrap(xxh.xxh64(packet[size_at..], 0))
}

pub fn put_be48(edit bytes: List<u8>, number: Offset) {
  bytes.put_be16(u16(number >> 32))
  bytes.put_be32(u32.wrap(number))
}

pub fn load_be48(bytes: [u8], at: Size) -> Offset {
  require at + 6 <= bytes.size
  claim result == layout.u48_at(bytes, at)

  (Int(bytes.load_be16(at)) << 32) + bytes.load_be32(at + 2)
}

// A packet reads back as it was written, whatever padding follows it.
pub proof fn data_reads_back(stream: u32, data: Data, received: [u8]) {
  require data.payload.size <= max_payload_size
  claim if encode_data(stream, data).is_prefix_of(received) {
    intact(received) is some(packet)
      and decode(packet) is some(decoded)
      and decoded.stream == stream
      and decoded.packet is :data(back)
      and back == data
  }
}

pub proof fn repair_reads_back(stream: u32, repair: Repair, received: [u8]) {
  require is_selection(repair.selected), repair.size() <= max_packet_size
  claim if encode_repair(stream, repair).is_prefix_of(received) {
    intact(received) is some(packet)
      and decode(packet) is some(decoded)
      and decoded.stream == stream
      and decoded.packet is :repair(back)
      and back == repair
  }
}
