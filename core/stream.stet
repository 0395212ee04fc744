// What a sender has sent, for claims to use. The sender is proved to write only packets that its
// stream includes, and the receiver to give back the bytes of any stream that includes its packets.

import ./byte_set { ByteSet }
import ./column { Column }
import ./layout { is_data, is_repair, is_sealed, number_of, offset_of, payload_of, stream_of }
import ./packet_set { PacketNumber }
import ./xor { byte_at }

// All the bytes that were pushed, with zeros for any that were skipped, and the data packets that
// have been cut from them so far. `wanted` and `limit` are from the sender's list. An ordinary
// sender wants everything, and its limit is 2^48.
pub spec data Stream {
  id: Int,
  wanted: ByteSet,
  limit: Int,
  bytes: List<u8> = [],
  packets: List<List<u8>> = [],
  // True if `wind_up` wrote the end, in place of the packets that hadn't been taken.
  is_wound_up: Bool = false,
  // True if it did so before any `finish`, so that the recording may go on past `bytes`.
  is_unfinished: Bool = false,
}

// Where the packets before this one end.
pub spec fn Stream.offset(self, number: Int) -> Int {
  previous = @packets.get(number - 1) else return 0
  offset_of(previous) + payload_of(previous).size
}

// Where this packet begins. That's the same, unless the bytes in between aren't sent.
pub spec fn Stream.start(self, number: Int) -> Int {
  if @packets.get(number) is some(packet) { offset_of(packet) } else { 1 << 48 }
}

// Where the packets so far end.
pub spec fn Stream.packed(self) -> Int { @offset(@packets.size) }

pub spec fn Stream.has_ended(self) -> Bool {
  @packets.size > 0 and payload_of(@packets[@packets.size - 1]).size == 0
}

// Where the end is marked, which is 2^48 for an open end.
pub spec fn Stream.length(self) -> Int {
  if @limit < 1 << 48 or @is_unfinished { @limit } else { @bytes.size }
}

// True if every wanted byte before `end` is in a packet.
pub spec fn Stream.is_packed_to(self, end: Int) -> Bool { @wanted.has_none_in(@packed(), end) }

// True if these bytes were pushed at this offset, and are all wanted.
pub spec fn Stream.carries(self, bytes: [u8], offset: Int) -> Bool {
  appears_at(@bytes, bytes, offset) and @wanted.has_all_in(offset, offset + bytes.size)
}

// True if the packets carry the wanted bytes in order, with none left out. Only the last may be
// empty, and then none are left over, unless the stream was wound up.
pub spec fn Stream.is_valid(self) -> Bool {
  opaque
  every number in 0..@packets.size {
    @fits(@packets[number], number)
      and if payload_of(@packets[number]).size == 0 { number == @packets.size - 1 }
  }
}

// True if this could be the stream's data packet with that number.
pub spec fn Stream.fits(self, packet: [u8], number: Int) -> Bool {
  (start, payload) = (offset_of(packet), payload_of(packet))
  is_sealed(packet)
    and is_data(packet)
    and stream_of(packet) == @id
    and number_of(packet) == number
    and @offset(number) <= start
    and (@wanted.has_none_in(@offset(number), min(start, @bytes.size))
      or (@is_wound_up and payload.size == 0))
    and if payload.size == 0 {
      start == @length()
    } else {
      start + payload.size < 1 << 48 and @carries(payload, start)
    }
}

// True of the stream's data packets, and of any repair that's the exclusive-or of some of them.
pub spec fn Stream.includes(self, packet: [u8]) -> Bool {
  opaque
  is_sealed(packet)
    and stream_of(packet) == @id
    and if is_data(packet) {
      number_of(packet) < @packets.size and @packets[number_of(packet)] == packet
    } else {
      is_repair(packet) and @adds_up(layout.selection_of(packet), layout.sum_of(packet))
    }
}

// True if this stream, with this id, could be where all of these packets came from.
pub spec fn Stream.explains(self, id: Int, packets: [List<u8>]) -> Bool {
  @is_valid() and @id == id and every packet in packets { @includes(packet) }
}

pub spec fn Stream.adds_up(self, selected: [PacketNumber], sum: [u8]) -> Bool {
  every number in selected { @packet_fits_in(number, sum.size) } and every column: Column {
    if @has_column(column) { byte_at(sum, column.at) == column.sum(selected) }
  }
}

pub spec fn Stream.packet_fits_in(self, number: Int, size: Int) -> Bool {
  0 <= number < @packets.size and @packets[number].size <= size
}

pub spec fn Stream.has_column(self, column: Column) -> Bool {
  every number in 0..@packets.size { byte_at(@packets[number], column.at) == column.of(number) }
}

// True if `later` only adds to this stream.
pub spec fn Stream.grows_into(self, later: Stream) -> Bool {
  @id == later.id
    and identical(@wanted, later.wanted)
    and @limit == later.limit
    and @bytes.is_prefix_of(later.bytes)
    and @packets.is_prefix_of(later.packets)
}

pub spec fn Stream.with_bytes(self, bytes: [u8]) -> Stream {
  claim if @is_valid() and not @has_ended() { result.is_valid() }

  Stream { ..self, bytes: @bytes + bytes }
}

pub spec fn Stream.with_packet(self, packet: [u8]) -> Stream {
  claim if @is_valid() and not @has_ended() and @fits(packet, @packets.size) { result.is_valid() }

  Stream { ..self, packets: @packets + [packet] }
}

pub spec fn Stream.with_first(self, count: Size) -> Stream {
  Stream { ..self, packets: @packets[..min(count, @packets.size)] }
}

// What's left if it's wound up after this many packets, before its new end is added.
pub spec fn Stream.wound_up(self, count: Size) -> Stream {
  claim if @is_valid() and (count < @packets.size or not @has_ended()) {
    result.is_valid() and not result.has_ended()
  }

  Stream { ..@with_first(count), is_wound_up: true, is_unfinished: not @has_ended() }
}

// How many packets of at most `size` bytes the wanted bytes in `from..to` would begin, if the
// packet before them has `room` for that many more.
pub spec fn packets_for(wanted: ByteSet, size: Int, from: Int, to: Int, room: Int) -> Int {
  decreases to - from
  claim 0 <= result <= max(to - from, 0)

  if from >= to { return 0 }
  if not wanted.has(from) { return packets_for(wanted, size, from + 1, to, 0) }
  if room > 0 { return packets_for(wanted, size, from + 1, to, room - 1) }
  1 + packets_for(wanted, size, from + 1, to, size - 1)
}

pub proof fn includes_its_data(stream: Stream, number: Int) {
  require stream.is_valid(), 0 <= number < stream.packets.size
  claim stream.fits(stream.packets[number], number) and stream.includes(stream.packets[number])
  claim if payload_of(stream.packets[number]).size == 0 { number == stream.packets.size - 1 }
}

pub proof fn stays_included(stream: Stream, later: Stream, packet: [u8]) {
  require stream.grows_into(later), stream.includes(packet)
  claim later.includes(packet)
}

// Bytes that agree with a packet in every column are that packet, with some padding.
pub proof fn is_rebuilt(stream: Stream, number: Int, bytes: [u8]) {
  require stream.is_valid(), stream.packet_fits_in(number, bytes.size)
  require every column: Column {
    if stream.has_column(column) { byte_at(bytes, column.at) == column.of(number) }
  }

  claim layout.unpadded(bytes) == stream.packets[number]

  packet = stream.packets[number]
  includes_its_data(stream, number)
  prove every at in 0..packet.size { bytes[at] == packet[at] } by {
    column = Column { at, bytes: stream.packets.map(each => byte_at(each, at)) }
    prove stream.has_column(column)
  }
}

pub proof fn unwanted_need_no_packet(wanted: ByteSet, size: Int, from: Int, start: Int, to: Int) {
  require from <= start, wanted.has_none_in(from, start)
  decreases start - from
  claim packets_for(wanted, size, from, to, 0) == packets_for(wanted, size, start, to, 0)

  if from < start { unwanted_need_no_packet(wanted, size, from + 1, start, to) }
}

// The bytes in `start..end` are one packet if they fill it, or no wanted byte follows them.
pub proof fn is_one_packet(wanted: ByteSet, size: Int, start: Int, end: Int, to: Int) {
  require start < end <= min(start + size, to), wanted.has_all_in(start, end)
  require end == start + size or end == to or not wanted.has(end)
  claim packets_for(wanted, size, start, to, 0) == 1 + packets_for(wanted, size, end, to, 0)

  fills_room(wanted, size, start + 1, end, to, size - 1)
}

proof fn fills_room(wanted: ByteSet, size: Int, from: Int, end: Int, to: Int, room: Int) {
  require from <= end <= min(from + room, to), wanted.has_all_in(from, end)
  require end == from + room or end == to or not wanted.has(end)
  decreases end - from
  claim packets_for(wanted, size, from, to, room) == packets_for(wanted, size, end, to, 0)

  if from < end { fills_room(wanted, size, from + 1, end, to, room - 1) }
}

pub proof fn is_in_order(stream: Stream) {
  claim every later in 0..stream.packets.size {
    every earlier in 0..=later {
      if stream.is_valid() {
        stream.offset(earlier + 1) <= stream.offset(later + 1)
          and stream.start(earlier) <= stream.start(later)
      }
    }
  }
}
