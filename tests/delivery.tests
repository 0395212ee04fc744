// Whole passes, from the sender through a bad link to the receiver.

import random
import xxh
import /slr { Chunk, Event, Gap }
import ./support/link {
  Fate, Rate, Span, drain, events, new_receiver, new_sender, packets_of, parsed, transmit,
}
import ./support/listener { Listener, push_to_both }

type Write = push(List<u8>) | flush | extra_repair

fn bytes_of(writes: [Write]) -> List<u8> {
  var all = List<u8>()
  for write in writes {
    if write is :push(bytes) { all.extend(bytes) }
  }

  all
}

// Returns all the packets of a stream that's written in this way, five bytes to a full packet.
fn packets_for(writes: [Write], span: Int, repair_rate: Int) -> List<List<u8>> {
  var sender = new_sender(5, span, repair_rate), packets = List<List<u8>>()
  for write in writes {
    match write {
      :push(bytes) => sender.push(bytes)
      :flush => sender.flush()
      :extra_repair => if sender.extra_repair() is some(repair) { packets.push(repair) }
    }

    packets.append(drain(edit sender))
  }

  sender.finish()
  packets + drain(edit sender)
}

// The events for a stream with these payloads, if just the packets in `numbers` got through.
fn events_for(payloads: [List<u8>], numbers: [Int]) -> List<Event> {
  var expected = List<Event>(), next = 0
  for number in numbers {
    if number > next {
      expected.push(:gap(Gap {
        offset: payloads[..next].sum(payload => payload.size),
        size: payloads[next..number].sum(payload => payload.size),
        first_packet: next,
        packet_count: number - next,
      }))
    }

    offset = payloads[..number].sum(payload => payload.size)
    chunk = Chunk { offset, bytes: payloads[number] }
    expected.push(if number == payloads.size - 1 { :end } else { :chunk(chunk) })
    next = number + 1
  }

  expected
}

// Checks that after each arrival, and after `finish`, a receiver has given just what's determined.
fn check_pass(packets: [List<u8>], arrivals: [List<u8>], window: Int) {
  var payloads = List<List<u8>>()
  for packet in packets {
    if parsed(packet) is :data(data) { payloads.push(data.payload) }
  }

  var receiver = new_receiver(window, span: 1), listener = Listener(window), seen = List<Event>()
  for arrival in arrivals {
    push_to_both(edit receiver, edit listener, arrival, sent: packets)
    seen.append(events(edit receiver))
    expect seen == events_for(payloads, listener.deliverable())
  }

  receiver.finish()
  seen.append(events(edit receiver))
  known = listener.known.keys().sorted()
  var expected = events_for(payloads, known)
  next = (known.last() else -1) + 1
  if next < payloads.size {
    offset = payloads[..next].sum(payload => payload.size)
    gap = Gap { offset, size: none, first_packet: next, packet_count: listener.heard - next }
    expected.extend([:gap(gap), :end])
  }

  expect seen == expected
}

fn check_every_loss(packets: [List<u8>], window: Int) {
  for survivors in 0..1 << packets.size {
    var arrivals = List<List<u8>>()
    for at, packet in packets {
      if (survivors >> at) & 1 == 1 { arrivals.push(packet) }
    }

    check_pass(packets, arrivals, window)
  }
}

test "after each packet, the receiver has given just what's determined" (
  span: Span,
  rate: Rate,
  fates: [Fate],
  seed: Int,
) {
  packets = packets_of(random.new(seed).bytes(100), new_sender(3, span, rate))
  check_pass(packets, transmit(packets, fates + [:arrives], seed), window: span * each(1, 2))
}

test "a long pass that loses about as much as it can repair gives just what's determined" {
  packets = packets_of(random.new(1).bytes(300), new_sender(1, span: 70, repair_rate: 35))
  check_pass(
    packets,
    transmit(packets, [:arrives, :arrives, :late, :lost], each(1, 2)),
    window: 100,
  )
}

test "a short pass gives just what's determined, whichever packets it loses" {
  check_every_loss(packets_of("abcd", new_sender(1, span: 3, repair_rate: 60)), window: 3)
}

test "a pass with short packets and extra repairs anywhere gives just what's determined" (
  span: Span,
  rate: Rate,
  fates: [Fate],
  seed: Int,
) {
  var rng = random.new(seed), writes = List<Write>()
  for _ in 0..20 {
    writes.push(:push(rng.bytes(rng.below(10))))
    if rng.chance(0.6) { writes.push(:flush) }
    if rng.chance(0.3) { writes.push(:extra_repair) }
  }

  packets = packets_for(writes, span, rate)
  check_pass(packets, transmit(packets, fates + [:arrives], seed), window: span * each(1, 2))
}

// The zeros look just like the padding that a short packet gets in a repair.
test "a pass of mixed packet sizes gives just what's determined, whichever packets it loses" {
  writes: List<Write> = [
    :push([1, 2, 3, 4, 5, 0]),
    :flush,
    :extra_repair,
    :push([7, 0, 0]),
    :flush,
    :extra_repair,
    :push([8, 9, 0, 0, 0]),
  ]

  check_every_loss(packets_for(writes, span: 3, repair_rate: 40), window: 3)
}

test "a gap over short packets has their exact size" {
  writes: List<Write> = [:push([1; 7]), :flush, :push([2]), :flush, :push([3; 5])]
  var receiver = new_receiver(1, span: 1)
  for number, packet in packets_for(writes, span: 1, repair_rate: 0) {
    if number is not 1..=2 { receiver.push(packet) }
  }

  expect events(edit receiver) == [
    :chunk(Chunk { offset: 0, bytes: [1; 5] }),
    :gap(Gap { offset: 5, size: 3, first_packet: 1, packet_count: 2 }),
    :chunk(Chunk { offset: 8, bytes: [3; 5] }),
    :end,
  ]
}

test "what's pushed comes out, even if every fifth packet is lost" (writes: [Write]) {
  packets = packets_for(writes, span: 8, repair_rate: 100)
  var receiver = new_receiver(8, span: 1), received = List<u8>()
  for at, packet in packets {
    if at % 5 != 0 {
      receiver.push(packet) catch :ended {}
    }
  }

  all = events(edit receiver)
  for event in all {
    expect event is not :gap(_)
    if event is :chunk(chunk) { received.extend(chunk.bytes) }
  }

  expect received == bytes_of(writes) and all.last() == :end
}

test "a sender that restarts with the same stream id is joined to the old stream, with no gap" {
  var receiver = new_receiver(2, span: 1), received = List<u8>()
  for packet in packets_of("abcd", new_sender(1, span: 1, repair_rate: 0))[..3] {
    receiver.push(packet)
  }

  restarted = packets_of("UVWXYZ", new_sender(1, span: 1, repair_rate: 0))
  expect receiver.push(restarted[0]) fails :too_late
  for packet in restarted[1..] { receiver.push(packet) }

  for event in events(edit receiver) {
    expect event is not :gap(_)
    if event is :chunk(chunk) { received.extend(chunk.bytes) }
  }

  expect received == "abcXYZ"
}

test "a caller may stop transmitting the repairs that follow the end" {
  var sender = new_sender(5, span: 64, repair_rate: 25), receiver = new_receiver(128, span: 64)
  sender.push("abc")
  sender.flush()
  for packet in drain(edit sender) { receiver.push(packet) }
  sender.finish()
  receiver.push(try sender.next_packet())

  expect events(edit receiver) == [:chunk(Chunk { offset: 0, bytes: ['a', 'b', 'c'] }), :end]
  expect drain(edit sender).size == 16
}

// Damage seldom gets past the checksum, so these packets are given a right one afterward.
test "forged packets can't crash the receiver or disorder its events" (seed: Int) {
  var rng = random.new(seed), receiver = new_receiver(8, span: 1)
  var packets = packets_of(rng.bytes(60), new_sender(2, span: 8, repair_rate: 100))
  for edit packet in packets {
    if rng.below(4) == 0 { continue }
    if rng.below(4) == 0 {
      packet[rng.between(6, packet.size - 1)] = u8(rng.below(if rng.chance(0.8) { 4 } else { 256 }))
      packet.store_be32(0, u32.wrap(xxh.xxh64(packet[4..], 0)))
    }

    receiver.push(packet) catch _ {}
  }

  receiver.finish()
  all = events(edit receiver)
  expect all.find(:end) == all.size - 1
  var offset = 0
  for event in all {
    if event is :chunk(chunk) {
      expect chunk.offset == offset
      offset += chunk.bytes.size
    } else if event is :gap(gap) {
      expect gap.offset == offset
      offset += gap.size else 0
    }
  }
}
