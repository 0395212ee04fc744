// A recording that's completed over several passes. Unless a test says otherwise, it has 800 bytes,
// a full data packet has 8, and there are no repairs.

import /slr { Event, ListContents, Receiver }
import /want_list { read_list, shorten_list }
import ./support/link {
  chunk, drain, events, gap, new_receiver, new_sender, packets_of, parsed, push_all, ranges_of,
  recording,
}

fn refill(list: [u8]) -> List<List<u8>> {
  packets_of(recording(), new_sender(stream: 2, list: list))
}

// What a receiver gives once it has been finished.
data Outcome { events: List<Event>, list: List<u8> }

fn outcome_of(take receiver: Receiver, packets: [List<u8>], lost: [Int] = []) -> Outcome {
  push_all(edit receiver, packets, lost)
  receiver.finish()
  Outcome { events: events(edit receiver), list: receiver.want_list() }
}

fn refill_outcome(list: [u8], packets: [List<u8>], lost: [Int] = []) -> Outcome {
  outcome_of(new_receiver(stream: 2, list: list), packets, lost)
}

fn list_after_losing(lost: [Int]) -> List<u8> {
  outcome_of(new_receiver(stream: 1), packets_of(recording(), new_sender(stream: 1)), lost).list
}

// It has 24 bytes at 80, and 8 at 400.
fn list_of_two_gaps() -> List<u8> { list_after_losing([10, 11, 12, 50]) }

// It has 24 bytes at 80, and everything from 480.
fn list_of_gap_and_tail() -> List<u8> {
  list_after_losing(List.filled_by(41, at => 60 + at) + [10, 11, 12])
}

fn offsets(packets: [List<u8>]) -> List<Int> {
  packets.filter_map(packet => if parsed(packet) is :data(data) { Int(data.offset) } else { none })
}

test "a refill sends what the first pass lost, and then nothing is wanted" {
  list = list_of_two_gaps()
  expect read_list(list).recording == 1 and read_list(list).length == 800
  expect ranges_of(list) == [(80, 24), (400, 8)] and list.size <= 56
  expect refill(list).size == 5 and offsets(refill(list)) == [80, 88, 96, 400, 800]

  second = refill_outcome(list, refill(list))
  expect second.events == [chunk(80), chunk(88), chunk(96), chunk(400), :end]
  expect read_list(second.list)
    == ListContents { recording: 1, length: 800, suggested_repair_rate: 4, ranges: [] }

  expect offsets(refill(second.list)) == [800]
  expect refill_outcome(second.list, refill(second.list)).events == [:end]
}

test "what a refill loses is a gap in each range, and stays wanted" {
  list = list_of_two_gaps()
  second = refill_outcome(list, refill(list), lost: [2, 3])
  expect second.events == [chunk(80), chunk(88), gap(96, 8, 2, 2), gap(400, 8, 2, 2), :end]
  expect ranges_of(second.list) == [(96, 8), (400, 8)]
}

test "a list with a length doesn't need the refill's end" {
  list = list_of_two_gaps()
  expect refill_outcome(list, refill(list), lost: [2, 3, 4]).events
    == [chunk(80), chunk(88), gap(96, 8, 2, 0), gap(400, 8, 2, 0), :end]

  second = refill_outcome(list, refill(list), lost: [4])
  expect second.events == [chunk(80), chunk(88), chunk(96), chunk(400), :end]
  expect ranges_of(second.list) == []
}

test "a refill reaches the tail, and shows the length" {
  list = list_of_gap_and_tail()
  expect ranges_of(list) == [(80, 24), (480, none)] and read_list(list).length is none
  expect ranges_of(shorten_list(list, 1)) == [(80, none)]

  second = refill_outcome(list, refill(each(list, shorten_list(list, 1))))
  tail = List.filled_by(40, at => chunk(480 + 8 * at))
  expect second.events == [chunk(80), chunk(88), chunk(96)] + tail + [:end]
  expect read_list(second.list).length == 800 and ranges_of(second.list) == []
}

test "an end before the open range says nothing of the length" {
  list = list_of_gap_and_tail()
  packets = packets_of(recording()[..90], new_sender(stream: 2, list: list))
  second = refill_outcome(list, packets)
  expect second.events == [chunk(80), chunk(88, 2), gap(90, 14, 2, 0), gap(480, none, 2, 0), :end]
  expect ranges_of(second.list) == [(90, 14), (480, none)] and read_list(second.list).length is none

  // The bytes that were lost and those that were never sent are one stretch.
  expect refill_outcome(list, packets, lost: [1]).events
    == [chunk(80), gap(88, 16, 1, 1), gap(480, none, 2, 0), :end]
}

test "a refill from a shortened list gives just the missing bytes" {
  list = list_after_losing([10, 12, 20, 22, 50])
  expect ranges_of(list) == [(80, 8), (96, 8), (160, 8), (176, 8), (400, 8)]
  expect ranges_of(shorten_list(list, 4)) == [(80, 24), (160, 8), (176, 8), (400, 8)]
  expect ranges_of(shorten_list(list, 2)) == [(80, 104), (400, 8)]
  expect ranges_of(shorten_list(list, 1)) == [(80, 328)]

  packets =
    packets_of(recording(), new_sender(payload_size: 100, stream: 2, list: shorten_list(list, 1)))
  expect offsets(packets) == [80, 180, 280, 380, 800]
  whole: List<Event> = [
    chunk(80),
    chunk(96),
    chunk(160),
    chunk(176, 4),
    chunk(180, 4),
    chunk(400),
    :end,
  ]
  expect refill_outcome(list, packets).events == whole
  expect refill_outcome(list, packets, lost: [2]).events == whole
  expect refill_outcome(list, packets, lost: [1]).events
    == whole[..4] + [gap(180, 4, 1, 1)] + whole[5..]
}

test "what a refill skips is a gap to an ordinary receiver, but isn't loss" {
  heard = outcome_of(new_receiver(stream: 2), refill(list_of_two_gaps()))
  expect read_list(heard.list).suggested_repair_rate == 4
  expect heard.events == [
    gap(0, 80, 0, 0),
    chunk(80),
    chunk(88),
    chunk(96),
    gap(104, 296, 3, 0),
    chunk(400),
    gap(408, 392, 4, 0),
    :end,
  ]
}

test "a receiver from a list takes just its bytes from an ordinary pass" {
  expect refill_outcome(list_of_two_gaps(), packets_of(recording(), new_sender(stream: 2))).events
    == [chunk(80), chunk(88), chunk(96), chunk(400), :end]
}

test "skipping gives the same packets as pushing" {
  var sender = new_sender(stream: 2, list: list_of_two_gaps())
  expect sender.next_wanted() == 80
  expect sender.skip_to(81) fails :skips_wanted
  sender.skip_to(80)
  sender.push(recording()[80..104])
  expect sender.next_wanted() == 400
  expect sender.skip_to(100) fails :skips_backward
  sender.skip_to(400)
  expect sender.push(recording(401)) fails :past_length
  sender.push(recording()[400..408])
  expect sender.next_wanted() is none
  sender.finish()
  expect drain(edit sender) == refill(list_of_two_gaps())
}

fn expect_refused(list: [u8]) {
  expect read_list(list) fails :damaged
  expect new_sender(stream: 2, list: list) fails :list
  expect new_receiver(stream: 2, list: list) fails :list
}

test "a list with any byte changed, or cut short, is refused wherever it's used" {
  list = list_of_two_gaps()
  for at in 0..list.size {
    expect_refused(list[..at])
    for change in 1..256 {
      var damaged = copy list
      damaged[at] ^= u8(change)
      expect_refused(damaged)
    }
  }
}

test "a receiver that hears nothing keeps its list, and has no rate" {
  second = refill_outcome(list_of_two_gaps(), packets: [])
  expect second.events == [gap(80, 24, 0, 0), gap(400, 8, 0, 0), :end]
  expect read_list(second.list)
    == ListContents { ..read_list(list_of_two_gaps()), suggested_repair_rate: none }
}

test "refills complete a recording that no one pass can carry" {
  set_time_limit(120s)
  original = recording(240_000)
  var filled = List.filled(original.size, u8(0)), transmitted = 0
  var sender = new_sender(repair_rate: 25, stream: 1), receiver = new_receiver(stream: 1)
  for pass in 1..=6 {
    for time, packet in packets_of(original, sender).first_items(20_000) {
      transmitted += 1
      if time % 1000 < 700 {
        receiver.push(packet) catch :ended {}
      }
    }

    outcome = outcome_of(receiver, packets: [])
    for event in outcome.events {
      :chunk(part) = event else continue
      for at, byte in part.bytes { filled[part.offset + at] = byte }
    }

    if ranges_of(outcome.list) == [] { break }
    sender = new_sender(repair_rate: 25, stream: u32(pass + 1), list: outcome.list)
    receiver = new_receiver(stream: u32(pass + 1), list: outcome.list)
  }

  expect filled == original and transmitted <= 54_000
}
