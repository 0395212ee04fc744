// Which reason a call gives when it's handed the wrong kind of thing, or several things are wrong.

import /slr { Receiver, ReceiverSettings, Sender, SenderSettings }
import /want_list { read_list, shorten_list }
import ./support/link { chunk, events, new_receiver, new_sender, packets_of, push_all, recording }

// A pass of 800 bytes, with 8 in each packet and no repairs.
fn clean_pass(stream: u32) -> List<List<u8>> {
  packets_of(recording(), new_sender(span: 8, stream: stream))
}

fn fresh_receiver() -> Receiver { new_receiver(window: 16, span: 8, stream: 1) }

fn ended_receiver() -> Receiver {
  var receiver = fresh_receiver()
  push_all(edit receiver, clean_pass(1))
  _ = events(edit receiver)
  receiver
}

test "a list and a packet can't pass for each other" {
  list = ended_receiver().want_list()
  expect list.size == 25 and read_list(list).suggested_repair_rate == 25

  var receiver = fresh_receiver()
  expect receiver.push(list) fails :malformed
  push_all(edit receiver, clean_pass(1))
  expect events(edit receiver) == List.filled_by(100, at => chunk(8 * at)) + [:end]

  expect clean_pass(1).size == 101
  for packet in clean_pass(1) { expect read_list(packet) fails :damaged }
}

test "a receiver that has ended says so only of a packet that has no other fault" {
  var receiver = ended_receiver()
  first = clean_pass(1)[0]
  expect receiver.push(first) fails :ended
  expect receiver.push(first[..first.size - 1]) fails :damaged
  expect receiver.push(receiver.want_list()) fails :malformed
  expect receiver.push(clean_pass(2)[0]) fails :other_stream
}

test "a wrong span is reported before any other setting, and a wrong rate before the packet size" {
  wrong = SenderSettings { stream: 1, packet_size: 0, span: 0, repair_rate: 1001 }
  expect Sender(wrong) fails :span
  expect Sender(SenderSettings { ..wrong, span: 64 }) fails :repair_rate
  expect Receiver(ReceiverSettings { stream: 1, span: 0, window: 0 }) fails :span
}

test "a damaged list is reported before a wrong setting or number of ranges" {
  list = ended_receiver().want_list()
  cut = list[..list.size - 1]
  wrong = SenderSettings { stream: 1, packet_size: 0, span: 0, repair_rate: 1001 }
  expect Sender.from_list(wrong, cut) fails :list
  expect Receiver.from_list(ReceiverSettings { stream: 1, span: 0, window: 0 }, cut) fails :list
  expect shorten_list(cut, 0) fails :damaged
}
