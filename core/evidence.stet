// What follows from the packets that a receiver has accepted, for claims to use. Nothing here
// depends on how the receiver works.

import ./layout { is_data, number_of, selection_of }
import ./packet_set { PacketNumber }

// The data packets that a packet is the exclusive-or of.
pub spec fn mentions(packet: [u8]) -> [PacketNumber] {
  if is_data(packet) { [number_of(packet)] } else { selection_of(packet) }
}

pub spec fn oldest_in(packet: [u8]) -> Int { mentions(packet).first() else 0 }

pub spec fn newest_in(packet: [u8]) -> Int {
  claim every number in mentions(packet) { number <= result }

  mentions(packet).last() else 0
}

// One more than the highest number that any of the packets mentions.
pub spec fn heard_of(packets: [List<u8>]) -> Int {
  claim result >= 0 and every packet in packets { newest_in(packet) < result }

  last = packets.last() else return 0
  max(heard_of(packets[..packets.size - 1]), newest_in(last) + 1)
}

pub spec fn window_start(packets: [List<u8>], window: Int) -> Int {
  max(heard_of(packets) - window, 0)
}
