// Passes that are wound up. Unless a test says otherwise, the recording has 800 bytes, a full data
// packet has 8, there are no repairs, and both ends start from `closed_list`.

import random
import /core/byte_set { no_end }
import /slr { Event, Receiver, RepairRate, Sender }
import /want_list { read_list }
import ./support/link {
  Span, chunk, drain, events, gap, list_of, new_receiver, new_sender, outline, parsed, push_all,
  ranges_of, recording,
}

fn closed_list() -> List<u8> { list_of([(80, 104), (400, 800)], limit: 800) }

fn open_list() -> List<u8> { list_of([(80, 104), (400, no_end)], limit: no_end) }

fn sender_given(size: Size = 800, repair_rate: Int = 0) -> Sender {
  var sender = new_sender(repair_rate: repair_rate, stream: 2, list: closed_list())
  sender.push(recording()[..size])
  sender
}

fn take_packets(edit sender: Sender, count: Size) -> List<List<u8>> {
  List.filled_by(count, _ => sender.next_packet() else panic("too few packets"))
}

// Returns the whole pass.
fn wound_up_after(count: Size, take sender: Sender) -> List<List<u8>> {
  taken = take_packets(edit sender, count)
  sender.wind_up()
  taken + drain(edit sender)
}

// Writes each data packet's number, with a dot after the end's, and a + for each repair.
fn numbers(packets: [List<u8>]) -> Text {
  outline(packets, data => if data.payload.is_empty() { "{data.number}." } else { "{data.number}" })
}

// This doesn't finish the receiver.
fn events_after(edit receiver: Receiver, packets: [List<u8>], lost: [Int] = []) -> List<Event> {
  push_all(edit receiver, packets, lost)
  events(edit receiver)
}

fn refill_receiver() -> Receiver { new_receiver(stream: 2, list: closed_list()) }

fn first_four() -> List<Event> { [chunk(80), chunk(88), chunk(96), chunk(400)] }

test "the end follows the packets that were taken, and what's dropped isn't loss" {
  packets = wound_up_after(5, sender_given())
  var receiver = refill_receiver()
  expect numbers(packets) == "012345."
  expect events_after(edit receiver, packets)
    == first_four() + [chunk(408), gap(416, 384, 5, 0), :end]
  expect receiver.suggested_repair_rate() == 4
}

test "finishing first or winding up twice gives the same packets" {
  var finished = sender_given(), twice = sender_given()
  finished.finish()
  expect wound_up_after(5, finished) == wound_up_after(5, sender_given())

  taken = take_packets(edit twice, 5)
  twice.wind_up()
  expect taken + wound_up_after(each(0, 1), twice) == wound_up_after(5, sender_given())
}

test "a sender that's wound up is finished" {
  var sender = sender_given(each(420, 800))
  _ = take_packets(edit sender, 5)
  sender.wind_up()
  expect sender.next_wanted() is none
  expect sender.push("a") fails :finished
  expect sender.skip_to(800) fails :finished
  sender.flush()
  sender.finish()
  expect numbers(drain(edit sender)) == "5."
}

test "a receiver still waits for a packet that was lost before the end" {
  var receiver = refill_receiver()
  expect events_after(edit receiver, wound_up_after(5, sender_given()), lost: [4]) == first_four()
  receiver.finish()
  expect events(edit receiver) == [gap(408, 392, 4, 1), :end]
}

test "if the last data packet is lost, every later gap names it" {
  var receiver = refill_receiver()
  expect events_after(edit receiver, wound_up_after(2, sender_given()), lost: [1]) == [chunk(80)]
  receiver.finish()
  expect events(edit receiver) == [gap(88, 16, 1, 1), gap(400, 400, 1, 1), :end]
  expect ranges_of(receiver.want_list()) == [(88, 16), (400, 400)]
}

test "a repair that's due goes first, and the end is repaired like any other packet" {
  packets = wound_up_after(4, sender_given(repair_rate: 25))
  var receiver = refill_receiver()
  expect numbers(packets) == "0123+4." + "+".repeat(16)
  expect events_after(edit receiver, packets, lost: [3, 5])
    == first_four() + [gap(408, 392, 4, 0), :end]
}

test "bytes that are waiting to fill a packet are dropped" {
  packets = wound_up_after(1, sender_given(90))
  var receiver = refill_receiver()
  expect numbers(packets) == "01."
  expect events_after(edit receiver, packets)
    == [chunk(80), gap(88, 16, 1, 0), gap(400, 400, 1, 0), :end]
}

test "a pass that's wound up at once is just its end and its repairs" {
  packets = wound_up_after(0, sender_given(repair_rate: 25))
  var receiver = refill_receiver()
  expect numbers(packets) == "0." + "+".repeat(16)
  expect events_after(edit receiver, packets) == [gap(80, 24, 0, 0), gap(400, 400, 0, 0), :end]
}

test "winding up changes nothing if the end is next, or has been taken" {
  var sender = new_sender(repair_rate: 25, stream: 2)
  sender.push(recording())
  sender.finish()
  packets = wound_up_after(each(124, 125, 126, 130, 142), sender)
  expect packets.size == 142 and packets == drain(edit sender)
}

// Whatever has been pushed so far, the recording may go on.
test "an ordinary pass that wasn't finished gives no length, even if its end is rebuilt" {
  var sender = new_sender(repair_rate: 25, stream: 2), receiver = new_receiver(stream: 2)
  sender.push(recording()[..each(16, 20, 600)])
  packets = wound_up_after(2, sender)
  expect numbers(packets) == "012." + "+".repeat(16)
  expect events_after(edit receiver, packets, lost: [2, 1][..each(0..3)])
    == [chunk(0), chunk(8), gap(16, none, 2, 0), :end]
  expect ranges_of(receiver.want_list()) == [(16, none)]
}

test "nor does a refill from an open list, even if it's finished or wound up again" {
  var sender = new_sender(stream: 2, list: open_list())
  sender.push(recording()[..600])
  taken = take_packets(edit sender, 4)
  sender.wind_up()
  sender.finish()
  sender.wind_up()

  var receiver = new_receiver(stream: 2, list: open_list())
  expect events_after(edit receiver, taken + drain(edit sender))
    == first_four() + [gap(408, none, 4, 0), :end]
  expect ranges_of(receiver.want_list()) == [(408, none)]
}

test "a pass that was finished first still gives the recording's length" {
  var sender = new_sender(stream: 2), receiver = new_receiver(stream: 2)
  sender.push(recording())
  sender.finish()
  expect events_after(edit receiver, wound_up_after(1, sender))
    == [chunk(0), gap(8, 792, 1, 0), :end]
  expect ranges_of(receiver.want_list()) == [(8, 792)]
    and read_list(receiver.want_list()).length == 800
}

test "a receiver keeps its length if the base didn't know it" {
  var receiver = refill_receiver()
  expect events_after(edit receiver, wound_up_after(0, new_sender(stream: 2)))
    == [gap(80, 24, 0, 0), gap(400, 400, 0, 0), :end]
  expect read_list(receiver.want_list()).length == 800
}

test "only the due repairs, the end and a span's worth are left, and they end a clean pass" (
  span: Span,
  rate: RepairRate,
  seed: Int,
) {
  var rng = random.new(seed), sender = new_sender(5, span, rate), taken = List<List<u8>>()
  for _ in 0..rng.below(10) {
    sender.push(rng.bytes(rng.below(30)))
    if rng.chance(0.3) { sender.flush() }
    while rng.chance(0.8) and sender.next_packet() is some(packet) { taken.push(packet) }
  }

  if each(false, true) { sender.finish() }
  left = wound_up_after(0, sender)
  data_count = taken.count(packet => parsed(packet) is :data(_))
  due = data_count * rate / 100 - (taken.size - data_count)
  expect numbers(left)
    == "+".repeat(due) + "{data_count}." + "+".repeat((span * rate).ceil_div(100))

  var receiver = new_receiver(window: span, span)
  heard = events_after(edit receiver, taken + left)
  expect heard.count(event => event is :chunk(_)) == data_count and heard.last() == :end
  expect not heard.any(event => event is :gap(missing) and missing.packet_count > 0)
  expect receiver.suggested_repair_rate() == 200.ceil_div(span)
}
