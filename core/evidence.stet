// What follows from the packets that a receiver has accepted, for claims to use. Nothing here
// depends on how the receiver works.

import ./column { Column, change_to, sum_of_zeros }
import ./layout { is_data, number_of, selection_of }
import ./packet_set { PacketNumber }

// The data packets that a packet is the exclusive-or of.
pub spec fn mentions(packet: [u8]) -> [PacketNumber] {
  if is_data(packet) { [number_of(packet)] } else { selection_of(packet) }
}

pub spec fn oldest_in(packet: [u8]) -> Int { mentions(packet).first() else 0 }

pub spec fn newest_in(packet: [u8]) -> Int {
  claim every number in mentions(packet) { number <= result }

  mentions(packet).last() else 0
}

// One more than the highest number that any of the packets mentions.
pub spec fn heard_of(packets: [List<u8>]) -> Int {
  claim result >= 0 and every packet in packets { newest_in(packet) < result }

  last = packets.last() else return 0
  max(heard_of(packets[..packets.size - 1]), newest_in(last) + 1)
}

pub spec fn window_start(packets: [List<u8>], window: Int) -> Int {
  max(heard_of(packets) - window, 0)
}

// True if a stream could be changed in this way, and all of these packets would stay the same.
pub spec fn goes_unnoticed(packets: [List<u8>], change: Column) -> Bool {
  every packet in packets { change.sum(mentions(packet)) == 0 }
}

// True if the packets' equations leave a data packet just one value.
pub spec fn determines(packets: [List<u8>], number: PacketNumber) -> Bool {
  opaque
  every change: Column {
    if goes_unnoticed(packets, change) { change.of(number) == 0 }
  }
}

// True if a data packet was determined at some time before it left the window.
pub spec fn is_owed(packets: [List<u8>], window: Int, number: PacketNumber) -> Bool {
  claim if result { determines(packets, number) }

  if packets.size == 0 { return false }
  earlier = packets[..packets.size - 1]
  prove every change: Column {
    if goes_unnoticed(packets, change) { goes_unnoticed(earlier, change) }
  }

  is_owed(earlier, window, number)
    or (number >= window_start(packets, window) and determines(packets, number))
}

pub proof fn unheard_is_undetermined(packets: [List<u8>], number: PacketNumber) {
  claim if number >= heard_of(packets) { not determines(packets, number) }

  if number >= heard_of(packets) {
    change = change_to(number)
    prove every packet in packets { change.sum(mentions(packet)) == 0 } by {
      sum_of_zeros(change, mentions(packet))
    }
  }
}

// The claims on recovery would hold if nothing were ever determined or owed. These two show that
// the definitions cover what they should.
pub proof fn arrival_is_owed(packets: [List<u8>], packet: List<u8>, window: Int) {
  require window > 0, is_data(packet), number_of(packet) >= window_start(packets, window)
  claim is_owed(packets + [packet], window, number_of(packet))

  last_unknown_is_determined(packets + [packet], packets.size, number_of(packet))
}

pub proof fn last_unknown_is_determined(packets: [List<u8>], at: Int, number: PacketNumber) {
  require 0 <= at < packets.size, mentions(packets[at]).has(number)
  require every other in mentions(packets[at]) { other == number or determines(packets, other) }
  claim determines(packets, number)

  prove every change: Column {
    if goes_unnoticed(packets, change) { change.of(number) == 0 }
  } by {
    numbers = mentions(packets[at])
    prove every other in numbers { other == number or change.of(other) == 0 }
    sum_of_one(change, numbers, number)
  }
}

proof fn sum_of_one(change: Column, numbers: [PacketNumber], number: PacketNumber) {
  require layout.is_increasing(numbers)
  require every other in numbers { other == number or change.of(other) == 0 }
  claim change.sum(numbers) == if numbers.has(number) { change.of(number) } else { 0 }

  if numbers.size > 0 { sum_of_one(change, numbers[..numbers.size - 1], number) }
}
