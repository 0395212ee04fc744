// Drawn series of refills over a bad link, compared with a plain account of each byte.

import random
import /slr { Event, Sender }
import /want_list { read_list, shorten_list }
import ./support/account { Account, Placed, data_in }
import ./support/link { Fate, Rate, Span, drain, events, new_receiver, new_sender, transmit }
import ./support/listener { Listener, push_to_both }

// Pushes or skips all of these bytes in random steps, and checks where the packets were cut.
fn send_in_steps(
  take sender: Sender,
  bytes: [u8],
  is_listed: [Bool],
  payload_size: Int,
  edit rng: random.Rng,
) -> List<List<u8>> {
  var at = 0, flushes = Set.of([bytes.size])
  while at < bytes.size {
    next_wanted = is_listed[at..].find(true).map(count => at + count)
    expect sender.next_wanted() == next_wanted
    end = rng.between(at, min(at + 20, bytes.size))
    if (next_wanted else end) < end { expect sender.skip_to(end) fails :skips_wanted }
    if (next_wanted else end) >= end and rng.chance(0.5) {
      sender.skip_to(end)
    } else {
      sender.push(bytes[at..end])
    }

    at = end
    if rng.chance(0.2) {
      sender.flush()
      flushes.add(at)
    }
  }

  sender.finish()
  packets = drain(edit sender)
  var expected = List<Placed>(), start = 0
  for end in 1..=bytes.size {
    if not is_listed[end - 1] {
      start = end
    } else if end - start == payload_size or not is_listed[end] or flushes.has(end) {
      expected.push(Placed { number: expected.size, start, end })
      start = end
    }
  }

  expect data_in(packets).filter(packet => packet.start < packet.end) == expected
  packets
}

// Pushes some of the recording, or all of it and finishes, and winds up after some of the packets.
fn send_and_wind_up(take sender: Sender, recording: [u8], edit rng: random.Rng) -> List<List<u8>> {
  if rng.chance(0.3) {
    sender.push(recording)
    sender.finish()
  } else {
    sender.push(recording[..rng.between(0, recording.size)])
  }

  var packets = List<List<u8>>()
  while rng.chance(0.9) and sender.next_packet() is some(packet) { packets.push(packet) }
  sender.wind_up()
  packets + drain(edit sender)
}

fn flags_of(list: [u8], count: Size) -> List<Bool> {
  ranges = read_list(list).ranges
  List.filled_by(
    count,
    at => ranges.any(range => range.offset <= at < range.offset + (range.size else count)),
  )
}

test "passes from full, shortened and older lists match a plain account of the copy" (
  span: Span,
  rate: Rate,
  fates: [Fate],
  seed: Int,
) {
  var rng = random.new(seed)
  may_wind_up = each(false, true)
  recording = rng.bytes(rng.below(120))
  var model = Account { is_wanted: List.filled(recording.size + 1, true) }
  var lists: List<List<u8>> = [new_receiver(window: span, span: 1).want_list()]
  for stream in u32(1)..=5 {
    (latest, payload_size) = (try lists.last(), rng.between(1, 9))
    sent_list =
      shorten_list(if rng.chance(0.7) { latest } else { try rng.choice(lists) }, rng.between(1, 12))
    sender = new_sender(payload_size, span, rate, stream, sent_list)

    // The base may finish early, except where that would declare a shorter recording.
    early = rng.between(0, recording.size)
    size = if rng.chance(0.3) and model.is_wanted[early..].has(false) {
      early
    } else {
      recording.size
    }

    packets = if may_wind_up and rng.chance(0.7) {
      send_and_wind_up(sender, recording[..size], edit rng)
    } else {
      is_listed = flags_of(sent_list, model.is_wanted.size)
      send_in_steps(sender, recording[..size], is_listed, payload_size, edit rng)
    }

    var receiver = new_receiver(2 * span, span, stream, latest)
    var listener = Listener(window: 2 * span), seen = List<Event>()
    for arrival in transmit(packets, fates + [:arrives, :lost], rng.below(1 << 30)) {
      push_to_both(edit receiver, edit listener, arrival, sent: packets)
      if rng.chance(0.5) and receiver.next_event() is some(event) { seen.push(event) }
    }

    receiver.finish()
    known = data_in(packets).filter(packet => listener.known.has(packet.number))
    expect seen + events(edit receiver) == model.fill(recording, known, listener.heard)
    lists.push(receiver.want_list())
    contents = read_list(receiver.want_list())
    expect contents.ranges == model.ranges() and contents.length == model.length
    if contents.length is some(length) { expect length == recording.size }
  }
}
