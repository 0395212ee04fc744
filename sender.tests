import ./tests/support/link { drain, list_of, new_sender, outline, packets_of, parsed }

// Writes each data packet's payload, and a + for each repair.
fn payloads(packets: [List<u8>]) -> Text {
  outline(packets, data => "[{data.payload.utf8_lossy()}]")
}

test "repairs are spread among the data, and follow the end" {
  expect payloads(packets_of("abcdefghi", new_sender(2, span: 4, repair_rate: 0)))
    == "[ab][cd][ef][gh][i][]"
  expect payloads(packets_of("abcdefghi", new_sender(2, span: 4, repair_rate: 50)))
    == "[ab][cd]+[ef][gh]+[i][]++"
  expect payloads(packets_of("ab", new_sender(1, span: 2, repair_rate: 150))) == "[a]+[b]++[]+++"
  expect payloads(packets_of("", new_sender(1, span: 8, repair_rate: 1))) == "[]+"
}

test "bytes wait to fill a packet until they're flushed" {
  var sender = new_sender(4, span: 4, repair_rate: 0)
  sender.push("ab")
  expect sender.next_packet() is none and sender.extra_repair() is none
  sender.push("cde")
  expect payloads(drain(edit sender)) == "[abcd]"
  sender.flush()
  sender.flush()
  expect payloads(drain(edit sender)) == "[e]"
  expect payloads([try sender.extra_repair()]) == "+"
}

test "a stream ends once, and then takes no more bytes" {
  var sender = new_sender(4, span: 4, repair_rate: 0)
  sender.finish()
  expect sender.push("a") fails :finished
  sender.finish()
  sender.flush()
  expect payloads(drain(edit sender)) == "[]"
}

test "a full stream refuses a whole push, and can still be finished" {
  var sender = new_sender(2, span: 4, repair_rate: 100)
  sender.sent = (1 << 32) - 3
  expect sender.push("abcde") fails :stream_full
  sender.push("abc")
  sender.flush()
  expect sender.push("d") fails :stream_full
  sender.finish()
  expect payloads(drain(edit sender)) == "[ab]+[c]+[]++++"
}

test "settings are checked" {
  good = SenderSettings { stream: 1, packet_size: 47, span: 64, repair_rate: 1000 }
  expect Sender(good) succeeds
  expect Sender(SenderSettings { ..good, packet_size: 65_535, span: 65_535 }) succeeds
  expect Sender(SenderSettings { ..good, packet_size: each(-1, 46, 65_536) }) fails :packet_size
  expect Sender(SenderSettings { ..good, span: each(0, 65_536) }) fails :span
  expect Sender(SenderSettings { ..good, repair_rate: each(-1, 1001) }) fails :repair_rate
}

test "each repair is the exclusive-or of recent packets, and fits the link" (bytes: [u8]) {
  span = each(1, 3, 8, 70)
  var data = List<List<u8>>(), covered = 0
  for packet in packets_of(bytes + List.filled(200, u8(9)), new_sender(2, span, each(20, 130))) {
    expect packet.size <= 38 + span.ceil_div(8) + 2
    :repair(repair) = parsed(packet) else {
      data.push(packet)
      continue
    }

    recent = data.size - span
    expect repair.selected.all(number => recent <= number < data.size)
    for number in max(min(covered, data.size - 1), recent)..data.size {
      expect repair.selected.has(number)
    }

    covered = data.size
    var sum = List.filled(repair.sum.size, u8(0))
    for number in repair.selected {
      for at, byte in data[number] { sum[at] ^= byte }
    }

    expect sum == repair.sum
  }
}

// It has three bytes to a packet, and no repairs.
fn refill_of(ranges: [(Int, Int)], limit: Position) -> Sender {
  new_sender(3, span: 4, stream: 2, list: list_of(ranges, limit))
}

// Writes the offset and the payload of each data packet that's ready.
fn Sender.placed(edit self) -> Text {
  var parts = List<Text>()
  for packet in drain(edit self) {
    if parsed(packet) is :data(data) { parts.push("{data.offset}:{data.payload.utf8_lossy()}") }
  }

  parts.join(" ")
}

test "a refill sends just the listed bytes, however they're pushed" {
  var sender = refill_of([(1, 6), (7, 8)], limit: 10)
  for part in "abcdefghij".bytes.chunks(each(1..11)) { sender.push(part) }
  expect sender.placed() == "1:bcd 4:ef 7:h"
}

test "a range's last packet doesn't wait for the next byte" {
  var sender = refill_of([(1, 3)], limit: 10)
  sender.push("ab")
  sender.skip_to(2)
  expect sender.placed() == "" and sender.next_wanted() == 2
  sender.push("c")
  expect sender.placed() == "1:bc" and sender.next_wanted() is none
}

test "the end is at the list's length, or else where the pushes stopped" {
  (limit, packets) = each((10, "1:b 10:"), (no_end, "1:b 2:"))
  var sender = refill_of([(1, limit)], limit)
  sender.push("ab")
  sender.finish()
  expect sender.placed() == packets and sender.next_wanted() is none
  expect sender.skip_to(2) fails :finished
}

test "a wrong skip or push is refused with the reason" {
  var sender = refill_of([(2, 4)], limit: 6)
  expect sender.skip_to(3) fails :skips_wanted
  sender.push("abc")
  expect sender.skip_to(each(2, Int.min_value())) fails :skips_backward
  expect sender.push("defg") fails :past_length
  sender.push("d")
  expect sender.skip_to(each(7, Int.max_value())) fails :past_length
  sender.skip_to(6)
  sender.finish()
  expect sender.placed() == "2:cd 6:"
}

test "an ordinary sender wants every byte" {
  var sender = new_sender(4, span: 4, repair_rate: 0)
  sender.push("ab")
  expect sender.next_wanted() == 2
  expect sender.skip_to(3) fails :skips_wanted
}

test "a refill's short packets use up its numbers, and its unwanted bytes don't" {
  var sender = refill_of([(0, 1), (2, 6), (9, 10)], limit: 10)
  sender.sent = (1 << 32) - 4
  expect sender.push("abcdefghij") fails :stream_full
  sender.push("abcdefghi")
  expect sender.push("j") fails :stream_full
  sender.finish()
  expect sender.placed() == "0:a 2:cde 5:f 10:"
}

test "a refill stops at the highest offset that a packet can hold" {
  var sender = refill_of([(no_end - 2, no_end)], limit: no_end)
  sender.skip_to(no_end - 2)
  expect sender.push("ab") fails :stream_full
  sender.push("a")
  sender.finish()
  expect sender.placed() == "{no_end - 2}:a {no_end - 1}:"
}

test "winding up drops the waiting packets and bytes, but not the repairs that are due" {
  var sender = new_sender(2, span: 2, repair_rate: 250)
  sender.push(each("abc", "abcd", "abcde"))
  expect payloads([try sender.next_packet()]) == "[ab]"
  sender.wind_up()
  expect payloads(drain(edit sender)) == "++[]+++++"
}

test "a full stream can still be wound up, even after its end" {
  var sender = new_sender(2, span: 4, repair_rate: 0)
  sender.sent = (1 << 32) - 2
  sender.push("ab")
  expect payloads(drain(edit sender)) == "[ab]"
  for left in ["[]", ""] {
    sender.wind_up()
    expect payloads(drain(edit sender)) == left
  }
}
