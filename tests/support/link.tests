// Helpers for the tests that send or receive a stream.

import random
import /core/byte_set { ByteSet, Position, Stretch }
import /core/wire { Data, Packet }
import /slr { Chunk, Event, Gap, Receiver, ReceiverSettings, Sender, SenderSettings }
import /want_list { WantList, read_list }

pub const usual_stream: u32 = 7

// Settings to draw, which keep a pass small enough for the models.
pub type Span = Int where 1 <= it <= 12
pub type Rate = Int where 0 <= it <= 150

pub fn new_sender(
  payload_size: Int = 8,
  span: Int = 64,
  repair_rate: Int = 0,
  stream: u32 = usual_stream,
  list: [u8]? = none,
) -> Sender {
  packet_size = 38 + span.ceil_div(8) + payload_size
  settings = SenderSettings { stream, packet_size, span, repair_rate }
  if list is some(wanted) { Sender.from_list(settings, wanted) } else { Sender(settings) }
}

pub fn drain(edit sender: Sender) -> List<List<u8>> {
  var packets = List<List<u8>>()
  while sender.next_packet() is some(packet) { packets.push(packet) }
  packets
}

// Returns all the packets of a stream that holds `bytes`.
pub fn packets_of(bytes: [u8], take sender: Sender) -> List<List<u8>> {
  sender.push(bytes)
  sender.finish()
  drain(edit sender)
}

pub fn parsed(packet: [u8]) -> Packet {
  decoded = wire.decode(wire.intact(packet) else panic("damaged")) else panic("malformed")
  decoded.packet
}

// Writes a label for each data packet, and a + for each repair.
pub fn outline(packets: [List<u8>], label: fn(Data) -> Text) -> Text {
  packets
    .map(packet => match parsed(packet) {
      :data(data) => label(data)
      :repair(_) => "+"
    })
    .join("")
}

pub type Fate = arrives | lost | doubled | late | damaged | padded | outage

// Returns what arrives, if each packet meets one of these fates at random.
pub fn transmit(packets: [List<u8>], fates: [Fate], seed: Int) -> List<List<u8>> {
  var rng = random.new(seed), arrivals = List<(Int, List<u8>)>(), silent_until = 0
  for time, packet in packets {
    if time < silent_until { continue }
    match rng.choice(fates) else :arrives {
      :arrives => arrivals.push((time, packet))
      :lost => {}
      :doubled => arrivals.extend([(time, packet), (time + rng.below(20), packet)])
      :late => arrivals.push((time + rng.below(20), packet))
      :padded => arrivals.push((time, packet + rng.bytes(3)))
      :outage => silent_until = time + rng.below(20)
      :damaged => {
        var damaged = copy packet
        damaged[rng.below(packet.size)] ^= u8(rng.between(1, 255))
        arrivals.push((time, damaged))
      }
    }
  }

  arrivals.sort_by(arrival => arrival.0)
  arrivals.map(arrival => arrival.1)
}

pub fn new_receiver(
  window: Int = 128,
  span: Int = 64,
  stream: u32 = usual_stream,
  list: [u8]? = none,
) -> Receiver {
  settings = ReceiverSettings { stream, span, window }
  if list is some(wanted) { Receiver.from_list(settings, wanted) } else { Receiver(settings) }
}

// Pushes the packets whose places aren't in `lost`. Only a repair after the end may be refused.
pub fn push_all(edit receiver: Receiver, packets: [List<u8>], lost: [Int] = []) {
  for at, packet in packets {
    if lost.has(at) { continue }
    receiver.push(packet) catch :ended { expect parsed(packet) is :repair(_) }
  }
}

pub fn events(edit receiver: Receiver) -> List<Event> {
  var all = List<Event>()
  while receiver.next_event() is some(event) { all.push(event) }
  all
}

pub fn recording(size: Size = 800) -> List<u8> { random.new(1).bytes(size) }

// Returns the event that hands over this part of `recording()`.
pub fn chunk(offset: Size, size: Size = 8) -> Event {
  :chunk(Chunk { offset, bytes: recording()[offset..offset + size] })
}

pub fn gap(offset: Size, size: Size?, first_packet: Int, packet_count: Int) -> Event {
  :gap(Gap { offset, size, first_packet, packet_count })
}

// Returns a want list. Each range is its start and its end.
pub fn list_of(ranges: [(Int, Int)], limit: Position) -> List<u8> {
  var wanted = ByteSet()
  for (start, end) in ranges { wanted.push(Stretch { start, end }) }
  WantList { recording: 1, limit, rate: none, wanted }.encode()
}

// Returns the offset and the size of each of a list's ranges.
pub fn ranges_of(list: [u8]) -> List<(Int, Int?)> {
  read_list(list).ranges.map(range => (Int(range.offset), range.size.map(size => Int(size))))
}
