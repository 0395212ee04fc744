// Helpers for the tests that send or receive a stream.

import ./core/byte_set { ByteSet, Position, Stretch }
import ./core/wire { Packet }
import ./output { Event }
import ./receiver { Receiver }
import ./sender { Sender }
import ./settings { ReceiverSettings, SenderSettings }
import ./want_list { WantList }

pub const stream: u32 = 7

pub fn new_sender(payload_size: Int, span: Int, repair_rate: Int) -> Sender {
  packet_size = 38 + span.ceil_div(8) + payload_size
  Sender(SenderSettings { stream, packet_size, span, repair_rate }) catch _ { panic("bad setting") }
}

// Returns a want list. Each range is its start and its end.
pub fn list_of(ranges: [(Int, Int)], limit: Position) -> List<u8> {
  var wanted = ByteSet()
  for (start, end) in ranges { wanted.push(Stretch { start, end }) }
  WantList { recording: 1, limit, rate: none, wanted }.encode()
}

pub fn drain(edit sender: Sender) -> List<List<u8>> {
  var packets = List<List<u8>>()
  while sender.next_packet() is some(packet) { packets.push(packet) }
  packets
}

// Returns all the packets of a stream that holds `bytes`.
pub fn packets_of(bytes: [u8], payload_size: Int, span: Int, repair_rate: Int) -> List<List<u8>> {
  var sender = new_sender(payload_size, span, repair_rate)
  sender.push(bytes) catch _ { panic("the stream is open") }
  sender.finish()
  drain(edit sender)
}

pub fn parsed(packet: [u8]) -> Packet {
  decoded = wire.decode(wire.intact(packet) else panic("damaged")) else panic("malformed")
  decoded.packet
}

pub fn new_receiver(window: Int, span: Int = 1) -> Receiver {
  Receiver(ReceiverSettings { stream, span, window }) catch _ { panic("bad setting") }
}

pub fn events(edit receiver: Receiver) -> List<Event> {
  var all = List<Event>()
  while receiver.next_event() is some(event) { all.push(event) }
  all
}
