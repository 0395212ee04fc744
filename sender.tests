import ./link { drain, new_sender, packets_of, parsed }

// Writes each data packet's payload, and a + for each repair.
fn outline(packets: [List<u8>]) -> Text {
  packets
    .map(packet => match parsed(packet) {
      :data(data) => "[{data.payload.utf8_lossy()}]"
      :repair(_) => "+"
    })
    .join("")
}

test "repairs are spread among the data, and follow the end" {
  expect outline(packets_of("abcdefghi", 2, span: 4, repair_rate: 0)) == "[ab][cd][ef][gh][i][]"
  expect outline(packets_of("abcdefghi", 2, span: 4, repair_rate: 50))
    == "[ab][cd]+[ef][gh]+[i][]++"
  expect outline(packets_of("ab", 1, span: 2, repair_rate: 150)) == "[a]+[b]++[]+++"
  expect outline(packets_of("", 1, span: 8, repair_rate: 1)) == "[]+"
}

test "bytes wait to fill a packet until they're flushed" {
  var sender = new_sender(4, span: 4, repair_rate: 0)
  sender.push("ab")
  expect sender.next_packet() is none and sender.extra_repair() is none
  sender.push("cde")
  expect outline(drain(edit sender)) == "[abcd]"
  sender.flush()
  sender.flush()
  expect outline(drain(edit sender)) == "[e]"
  expect outline([try sender.extra_repair()]) == "+"
}

test "a stream ends once, and then takes no more bytes" {
  var sender = new_sender(4, span: 4, repair_rate: 0)
  sender.finish()
  expect sender.push("a") fails :finished
  sender.finish()
  sender.flush()
  expect outline(drain(edit sender)) == "[]"
}

test "a full stream refuses a whole push, and can still be finished" {
  var sender = new_sender(2, span: 4, repair_rate: 100)
  sender.sent = (1 << 32) - 3
  expect sender.push("abcde") fails :stream_full
  sender.push("abc")
  sender.flush()
  expect sender.push("d") fails :stream_full
  sender.finish()
  expect outline(drain(edit sender)) == "[ab]+[c]+[]++++"
}

test "settings are checked" {
  good = SenderSettings { stream: 1, packet_size: 47, span: 64, repair_rate: 1000 }
  expect Sender(good) succeeds
  expect Sender(SenderSettings { ..good, packet_size: 65_535, span: 65_535 }) succeeds
  expect Sender(SenderSettings { ..good, packet_size: each(-1, 46, 65_536) }) fails :packet_size
  expect Sender(SenderSettings { ..good, span: each(0, 65_536) }) fails :span
  expect Sender(SenderSettings { ..good, repair_rate: each(-1, 1001) }) fails :repair_rate
}

test "each repair is the exclusive-or of recent packets, and fits the link" (bytes: [u8]) {
  span = each(1, 3, 8, 70)
  var data = List<List<u8>>(), covered = 0
  for packet in packets_of(bytes + List.filled(200, u8(9)), 2, span, each(20, 130)) {
    expect packet.size <= 38 + span.ceil_div(8) + 2
    :repair(repair) = parsed(packet) else {
      data.push(packet)
      continue
    }

    recent = data.size - span
    expect repair.selected.all(number => recent <= number < data.size)
    for number in max(min(covered, data.size - 1), recent)..data.size {
      expect repair.selected.has(number)
    }

    covered = data.size
    var sum = List.filled(repair.sum.size, u8(0))
    for number in repair.selected {
      for at, byte in data[number] { sum[at] ^= byte }
    }

    expect sum == repair.sum
  }
}
