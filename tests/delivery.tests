// Whole passes, from the sender through a bad link to the receiver.

import random
import xxh
import /core/byte_set { no_end }
import /slr { Chunk, Event, Gap, Sender, WantedRange }
import /want_list { read_list, shorten_list }
import ./support/link {
  Fate, Rate, Span, drain, events, new_receiver, new_sender, packets_of, parsed, transmit,
}
import ./support/listener { Listener, push_to_both }

type Write = push(List<u8>) | flush | extra_repair

fn bytes_of(writes: [Write]) -> List<u8> {
  var all = List<u8>()
  for write in writes {
    if write is :push(bytes) { all.extend(bytes) }
  }

  all
}

// Returns all the packets of a stream that's written in this way, five bytes to a full packet.
fn packets_for(writes: [Write], span: Int, repair_rate: Int) -> List<List<u8>> {
  var sender = new_sender(5, span, repair_rate), packets = List<List<u8>>()
  for write in writes {
    match write {
      :push(bytes) => sender.push(bytes)
      :flush => sender.flush()
      :extra_repair => if sender.extra_repair() is some(repair) { packets.push(repair) }
    }

    packets.append(drain(edit sender))
  }

  sender.finish()
  packets + drain(edit sender)
}

// The events for a stream with these payloads, if just the packets in `numbers` got through.
fn events_for(payloads: [List<u8>], numbers: [Int]) -> List<Event> {
  var expected = List<Event>(), next = 0
  for number in numbers {
    if number > next {
      expected.push(:gap(Gap {
        offset: payloads[..next].sum(payload => payload.size),
        size: payloads[next..number].sum(payload => payload.size),
        first_packet: next,
        packet_count: number - next,
      }))
    }

    offset = payloads[..number].sum(payload => payload.size)
    chunk = Chunk { offset, bytes: payloads[number] }
    expected.push(if number == payloads.size - 1 { :end } else { :chunk(chunk) })
    next = number + 1
  }

  expected
}

// Checks that after each arrival, and after `finish`, a receiver has given just what's determined.
fn check_pass(packets: [List<u8>], arrivals: [List<u8>], window: Int) {
  var payloads = List<List<u8>>()
  for packet in packets {
    if parsed(packet) is :data(data) { payloads.push(data.payload) }
  }

  var receiver = new_receiver(window, span: 1), listener = Listener(window), seen = List<Event>()
  for arrival in arrivals {
    push_to_both(edit receiver, edit listener, arrival, sent: packets)
    seen.append(events(edit receiver))
    expect seen == events_for(payloads, listener.deliverable())
  }

  receiver.finish()
  seen.append(events(edit receiver))
  known = listener.known.keys().sorted()
  var expected = events_for(payloads, known)
  next = (known.last() else -1) + 1
  if next < payloads.size {
    offset = payloads[..next].sum(payload => payload.size)
    gap = Gap { offset, size: none, first_packet: next, packet_count: listener.heard - next }
    expected.extend([:gap(gap), :end])
  }

  expect seen == expected
}

fn check_every_loss(packets: [List<u8>], window: Int) {
  for survivors in 0..1 << packets.size {
    var arrivals = List<List<u8>>()
    for at, packet in packets {
      if (survivors >> at) & 1 == 1 { arrivals.push(packet) }
    }

    check_pass(packets, arrivals, window)
  }
}

test "after each packet, the receiver has given just what's determined" (
  span: Span,
  rate: Rate,
  fates: [Fate],
  seed: Int,
) {
  packets = packets_of(random.new(seed).bytes(100), new_sender(3, span, rate))
  check_pass(packets, transmit(packets, fates + [:arrives], seed), window: span * each(1, 2))
}

test "a long pass that loses about as much as it can repair gives just what's determined" {
  packets = packets_of(random.new(1).bytes(300), new_sender(1, span: 70, repair_rate: 35))
  check_pass(
    packets,
    transmit(packets, [:arrives, :arrives, :late, :lost], each(1, 2)),
    window: 100,
  )
}

test "a short pass gives just what's determined, whichever packets it loses" {
  check_every_loss(packets_of("abcd", new_sender(1, span: 3, repair_rate: 60)), window: 3)
}

test "a pass with short packets and extra repairs anywhere gives just what's determined" (
  span: Span,
  rate: Rate,
  fates: [Fate],
  seed: Int,
) {
  var rng = random.new(seed), writes = List<Write>()
  for _ in 0..20 {
    writes.push(:push(rng.bytes(rng.below(10))))
    if rng.chance(0.6) { writes.push(:flush) }
    if rng.chance(0.3) { writes.push(:extra_repair) }
  }

  packets = packets_for(writes, span, rate)
  check_pass(packets, transmit(packets, fates + [:arrives], seed), window: span * each(1, 2))
}

// The zeros look just like the padding that a short packet gets in a repair.
test "a pass of mixed packet sizes gives just what's determined, whichever packets it loses" {
  writes: List<Write> = [
    :push([1, 2, 3, 4, 5, 0]),
    :flush,
    :extra_repair,
    :push([7, 0, 0]),
    :flush,
    :extra_repair,
    :push([8, 9, 0, 0, 0]),
  ]

  check_every_loss(packets_for(writes, span: 3, repair_rate: 40), window: 3)
}

test "a gap over short packets has their exact size" {
  writes: List<Write> = [:push([1; 7]), :flush, :push([2]), :flush, :push([3; 5])]
  var receiver = new_receiver(1, span: 1)
  for number, packet in packets_for(writes, span: 1, repair_rate: 0) {
    if number is not 1..=2 { receiver.push(packet) }
  }

  expect events(edit receiver) == [
    :chunk(Chunk { offset: 0, bytes: [1; 5] }),
    :gap(Gap { offset: 5, size: 3, first_packet: 1, packet_count: 2 }),
    :chunk(Chunk { offset: 8, bytes: [3; 5] }),
    :end,
  ]
}

test "what's pushed comes out, even if every fifth packet is lost" (writes: [Write]) {
  packets = packets_for(writes, span: 8, repair_rate: 100)
  var receiver = new_receiver(8, span: 1), received = List<u8>()
  for at, packet in packets {
    if at % 5 != 0 {
      receiver.push(packet) catch :ended {}
    }
  }

  all = events(edit receiver)
  for event in all {
    expect event is not :gap(_)
    if event is :chunk(chunk) { received.extend(chunk.bytes) }
  }

  expect received == bytes_of(writes) and all.last() == :end
}

test "a sender that restarts with the same stream id is joined to the old stream, with no gap" {
  var receiver = new_receiver(2, span: 1), received = List<u8>()
  for packet in packets_of("abcd", new_sender(1, span: 1, repair_rate: 0))[..3] {
    receiver.push(packet)
  }

  restarted = packets_of("UVWXYZ", new_sender(1, span: 1, repair_rate: 0))
  expect receiver.push(restarted[0]) fails :too_late
  for packet in restarted[1..] { receiver.push(packet) }

  for event in events(edit receiver) {
    expect event is not :gap(_)
    if event is :chunk(chunk) { received.extend(chunk.bytes) }
  }

  expect received == "abcXYZ"
}

test "a caller may stop transmitting the repairs that follow the end" {
  var sender = new_sender(5, span: 64, repair_rate: 25), receiver = new_receiver(128, span: 64)
  sender.push("abc")
  sender.flush()
  for packet in drain(edit sender) { receiver.push(packet) }
  sender.finish()
  receiver.push(try sender.next_packet())

  expect events(edit receiver) == [:chunk(Chunk { offset: 0, bytes: ['a', 'b', 'c'] }), :end]
  expect drain(edit sender).size == 16
}

// Damage seldom gets past the checksum, so these packets are given a right one afterward.
test "forged packets can't crash the receiver or disorder its events" (seed: Int) {
  var rng = random.new(seed), receiver = new_receiver(8, span: 1)
  var packets = packets_of(rng.bytes(60), new_sender(2, span: 8, repair_rate: 100))
  for edit packet in packets {
    if rng.below(4) == 0 { continue }
    if rng.below(4) == 0 {
      packet[rng.between(6, packet.size - 1)] = u8(rng.below(if rng.chance(0.8) { 4 } else { 256 }))
      packet.store_be32(0, u32.wrap(xxh.xxh64(packet[4..], 0)))
    }

    receiver.push(packet) catch _ {}
  }

  receiver.finish()
  all = events(edit receiver)
  expect all.find(:end) == all.size - 1
  var offset = 0
  for event in all {
    if event is :chunk(chunk) {
      expect chunk.offset == offset
      offset += chunk.bytes.size
    } else if event is :gap(gap) {
      expect gap.offset == offset
      offset += gap.size else 0
    }
  }
}

// A plain account of a copy, a byte at a time. Its last byte is past the recording's end, and
// stands for all that follow.
type Account { is_wanted: List<Bool>, length: Size? = none }

fn Account.ranges(self) -> List<WantedRange> {
  var ranges = List<WantedRange>(), offset = 0
  for run in @is_wanted.chunks_by(is_wanted => is_wanted) {
    if run[0] {
      ranges.push(WantedRange { offset, size: @size_of(offset, offset + run.size) })
    }

    offset += run.size
  }

  ranges
}

fn Account.size_of(self, start: Size, end: Size) -> Size? {
  if end == @is_wanted.size { none } else { end - start }
}

data Placed { number: Int, start: Size, end: Size }

fn data_in(packets: [List<u8>]) -> List<Placed> {
  packets.filter_map(packet => {
    :data(data) = parsed(packet) else return none
    Placed { number: data.number, start: data.offset, end: data.offset + data.payload.size }
  })
}

// Returns the events of a pass that got just these data packets through.
fn Account.fill(edit self, recording: [u8], known: [Placed], heard: Int) -> List<Event> {
  last = known.first_where(packet => packet.start == packet.end)
  if last is some(mark)
      and mark.end < no_end
      and @is_wanted[mark.end..].all(is_wanted => is_wanted) {
    @length = mark.end
    @is_wanted[mark.end..].fill(false)
  }

  sources = List.filled_by(
    @is_wanted.size,
    at => (@is_wanted[at], known.find_where(packet => packet.start <= at < packet.end)),
  )
  var expected = List<Event>(), end = 0
  for run in sources.chunks_by(source => source) {
    offset = replace(edit end, end + run.size)
    (is_wanted, source) = run[0]
    if is_wanted and source is not none {
      expected.push(:chunk(Chunk { offset, bytes: recording[offset..end] }))
      @is_wanted[offset..end].fill(false)
    } else if is_wanted {
      first_packet = (known.last_where(packet => packet.end <= offset)?.number else -1) + 1
      after = known.first_where(packet => packet.start > offset)?.number else heard
      gap = Gap {
        offset,
        size: @size_of(offset, end),
        first_packet,
        packet_count: after - first_packet,
      }

      expected.push(:gap(Gap { ..gap, first_packet: min(first_packet, last?.number else heard) }))
    }
  }

  expected + [:end]
}

// Pushes or skips all of these bytes in random steps, and checks where the packets were cut.
fn send_in_steps(
  take sender: Sender,
  bytes: [u8],
  is_listed: [Bool],
  payload_size: Int,
  edit rng: random.Rng,
) -> List<List<u8>> {
  var at = 0, flushes = Set.of([bytes.size])
  while at < bytes.size {
    next_wanted = is_listed[at..].find(true).map(count => at + count)
    expect sender.next_wanted() == next_wanted
    end = rng.between(at, min(at + 20, bytes.size))
    if (next_wanted else end) < end { expect sender.skip_to(end) fails :skips_wanted }
    if (next_wanted else end) >= end and rng.chance(0.5) {
      sender.skip_to(end)
    } else {
      sender.push(bytes[at..end])
    }

    at = end
    if rng.chance(0.2) {
      sender.flush()
      flushes.add(at)
    }
  }

  sender.finish()
  packets = drain(edit sender)
  var expected = List<Placed>(), start = 0
  for end in 1..=bytes.size {
    if not is_listed[end - 1] {
      start = end
    } else if end - start == payload_size or not is_listed[end] or flushes.has(end) {
      expected.push(Placed { number: expected.size, start, end })
      start = end
    }
  }

  expect data_in(packets).filter(packet => packet.start < packet.end) == expected
  packets
}

// Pushes some of the recording, or all of it and finishes, and winds up after some of the packets.
fn send_and_wind_up(take sender: Sender, recording: [u8], edit rng: random.Rng) -> List<List<u8>> {
  if rng.chance(0.3) {
    sender.push(recording)
    sender.finish()
  } else {
    sender.push(recording[..rng.between(0, recording.size)])
  }

  var packets = List<List<u8>>()
  while rng.chance(0.9) and sender.next_packet() is some(packet) { packets.push(packet) }
  sender.wind_up()
  packets + drain(edit sender)
}

fn flags_of(list: [u8], count: Size) -> List<Bool> {
  ranges = read_list(list).ranges
  List.filled_by(
    count,
    at => ranges.any(range => range.offset <= at < range.offset + (range.size else count)),
  )
}

test "passes from full, shortened and older lists match a plain account of the copy" (
  span: Span,
  rate: Rate,
  fates: [Fate],
  seed: Int,
) {
  var rng = random.new(seed)
  may_wind_up = each(false, true)
  recording = rng.bytes(rng.below(120))
  var model = Account { is_wanted: List.filled(recording.size + 1, true) }
  var lists: List<List<u8>> = [new_receiver(window: span, span: 1).want_list()]
  for stream in u32(1)..=5 {
    (latest, payload_size) = (try lists.last(), rng.between(1, 9))
    sent_list =
      shorten_list(if rng.chance(0.7) { latest } else { try rng.choice(lists) }, rng.between(1, 12))
    sender = new_sender(payload_size, span, rate, stream, sent_list)

    // The base may finish early, except where that would declare a shorter recording.
    early = rng.between(0, recording.size)
    size = if rng.chance(0.3) and model.is_wanted[early..].has(false) {
      early
    } else {
      recording.size
    }

    packets = if may_wind_up and rng.chance(0.7) {
      send_and_wind_up(sender, recording[..size], edit rng)
    } else {
      is_listed = flags_of(sent_list, model.is_wanted.size)
      send_in_steps(sender, recording[..size], is_listed, payload_size, edit rng)
    }

    var receiver = new_receiver(2 * span, span, stream, latest)
    var listener = Listener(window: 2 * span), seen = List<Event>()
    for arrival in transmit(packets, fates + [:arrives, :lost], rng.below(1 << 30)) {
      push_to_both(edit receiver, edit listener, arrival, sent: packets)
      if rng.chance(0.5) and receiver.next_event() is some(event) { seen.push(event) }
    }

    receiver.finish()
    known = data_in(packets).filter(packet => listener.known.has(packet.number))
    expect seen + events(edit receiver) == model.fill(recording, known, listener.heard)
    lists.push(receiver.want_list())
    contents = read_list(receiver.want_list())
    expect contents.ranges == model.ranges() and contents.length == model.length
    if contents.length is some(length) { expect length == recording.size }
  }
}
