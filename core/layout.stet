// What a packet's bytes mean, for claims to use. It follows the table at the top of wire.stet, and
// shares no code or constant with that file's writer and reader, which are both proved against it.

import xxh
import ./packet_set { PacketNumber }
import ./xor { byte_at }

pub spec fn u16_at(bytes: [u8], at: Int) -> Int {
  0x100 * Int(byte_at(bytes, at)) + Int(byte_at(bytes, at + 1))
}

pub spec fn u32_at(bytes: [u8], at: Int) -> Int {
  0x1_0000 * u16_at(bytes, at) + u16_at(bytes, at + 2)
}

pub spec fn u48_at(bytes: [u8], at: Int) -> Int {
  0x1_0000_0000 * u16_at(bytes, at) + u32_at(bytes, at + 2)
}

pub spec fn size_of(packet: [u8]) -> Int { u16_at(packet, 4) }

pub spec fn kind_of(packet: [u8]) -> u8 { byte_at(packet, 6) }

pub spec fn stream_of(packet: [u8]) -> Int { u32_at(packet, 7) }

pub spec fn number_of(packet: [u8]) -> PacketNumber { u32_at(packet, 11) }

pub spec fn unpadded(bytes: [u8]) -> [u8] { bytes[..min(size_of(bytes), bytes.size)] }

// True if the packet's size and checksum are right.
pub spec fn is_sealed(packet: [u8]) -> Bool {
  15 <= packet.size and packet.size == size_of(packet) and u32_at(packet, 0) == hash(packet[4..])
}

pub spec fn hash(bytes: [u8]) -> u32 {
  opaque
  u32.wrap(xxh.xxh64_spec(bytes, 0))
}

pub spec fn is_data(packet: [u8]) -> Bool {
  (kind_of(packet) == 1 and packet.size >= 21) or is_open_end(packet)
}

spec fn is_open_end(packet: [u8]) -> Bool { kind_of(packet) == 4 and packet.size == 15 }

pub spec fn offset_of(packet: [u8]) -> Int {
  if is_open_end(packet) { 1 << 48 } else { u48_at(packet, 15) }
}

pub spec fn payload_of(packet: [u8]) -> [u8] { packet[min(21, packet.size)..] }

// A repair has a whole mask, which selects something, and stays within a stream's numbers.
pub spec fn is_repair(packet: [u8]) -> Bool {
  kind_of(packet) == 2
    and 17 + mask_size_of(packet) <= packet.size
    and selection_of(packet).size > 0
    and every number: Int {
      if selects(packet, number) { number < 1 << 32 }
    }
}

pub spec fn mask_size_of(packet: [u8]) -> Int { u16_at(packet, 15) }

pub spec fn mask_of(packet: [u8]) -> [u8] { packet.slice(17, 17 + mask_size_of(packet)) else [] }

pub spec fn sum_of(packet: [u8]) -> [u8] { packet[min(17 + mask_size_of(packet), packet.size)..] }

pub spec fn mask_has(mask: [u8], bit: Int) -> Bool {
  0 <= bit < 8 * mask.size and has_bit(mask[bit / 8], bit % 8)
}

pub spec fn selects(packet: [u8], number: Int) -> Bool {
  mask_has(mask_of(packet), number - number_of(packet))
}

pub spec fn is_increasing(numbers: [PacketNumber]) -> Bool {
  every j in 0..numbers.size {
    every i in 0..j { numbers[i] < numbers[j] }
  }
}

// The packets that a repair selects, in order.
pub spec fn selection_of(packet: [u8]) -> [PacketNumber] {
  opaque

  claim is_increasing(result)
  claim every number: PacketNumber { result.has(number) == selects(packet, number) }

  selection_below(packet, 1 << 32)
}

spec fn selection_below(packet: [u8], end: Int) -> [PacketNumber] {
  require end <= 1 << 32
  claim every number in result { number < end }
  claim is_increasing(result)
  claim every number: PacketNumber {
    result.has(number) == (number < end and selects(packet, number))
  }

  if end <= 0 { return [] }
  last: PacketNumber = end - 1
  earlier = selection_below(packet, end - 1)
  if selects(packet, last) { earlier + [last] } else { earlier }
}

pub proof fn selection_is_unique(packet: [u8], numbers: [PacketNumber]) {
  require is_increasing(numbers)
  require every number: PacketNumber { numbers.has(number) == selects(packet, number) }
  claim numbers == selection_of(packet)
}

pub proof fn padding_is_ignored(packet: [u8], received: [u8]) {
  claim if is_sealed(packet) and packet.is_prefix_of(received) { unpadded(received) == packet }
}
