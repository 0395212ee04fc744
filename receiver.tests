import ./core/packet_set { PacketNumber }
import ./core/wire { Data, Repair }
import ./core/xor { xor_into }
import ./tests/support/link { events, new_receiver, ranges_of, usual_stream }
import ./output { Chunk, Gap }
import ./want_list { ListContents, WantedRange, read_list }

// The stream is "aabbccdd" and so on, two bytes to a packet.
fn data(number: PacketNumber) -> List<u8> {
  letter = u8(97 + number % 26)
  wire.encode_data(usual_stream, Data { number, offset: 2 * number, payload: [letter, letter] })
}

fn end_at(number: PacketNumber) -> List<u8> {
  wire.encode_data(usual_stream, Data { number, offset: 2 * number, payload: "" })
}

fn open_end(number: PacketNumber) -> List<u8> {
  wire.encode_data(usual_stream, Data { number, offset: 1 << 48, payload: "" })
}

fn repair(selected: [PacketNumber]) -> List<u8> {
  var sum = List<u8>()
  for number in selected { xor_into(edit sum, data(number)) }
  wire.encode_repair(usual_stream, Repair { selected, sum })
}

// Writes the events that are ready, with each gap's size in brackets.
fn Receiver.read_text(edit self) -> Text {
  var text = ""
  for event in events(edit self) {
    text.add(match event {
      :chunk(chunk) => chunk.bytes.utf8_lossy()
      :gap(gap) => if gap.size is some(size) { "[{size}]" } else { "[?]" }
      :end => "."
    })
  }

  text
}

fn Receiver.text_after(edit self, packets: [List<u8>]) -> Text {
  for packet in packets { @push(packet) }
  @read_text()
}

test "packets come out once and in order, however they came in" {
  var receiver = new_receiver(4, span: 1)
  expect receiver.text_after([data(1), data(1), end_at(3)]) == ""
  expect receiver.text_after([data(0), data(0)]) == "aabb"
  expect receiver.text_after([data(1), data(2) + [1, 2, 3]]) == "cc."
  receiver.finish()
  expect receiver.read_text() == ""
}

test "lost packets come out as soon as they're determined" {
  var receiver = new_receiver(4, span: 1)
  expect receiver.text_after([data(0), data(3), repair([0, 1, 2])]) == "aa"
  expect receiver.text_after([repair([2, 3])]) == "bbccdd"
  expect receiver.text_after([data(1)]) == ""
}

test "a packet is waited for until it leaves the window, and is then a gap" {
  var receiver = new_receiver(3, span: 1)
  expect receiver.text_after([data(0), data(2), data(3)]) == "aa"
  receiver.push(data(4))
  expect receiver.next_event() == :gap(Gap { offset: 2, size: 2, first_packet: 1, packet_count: 1 })
  expect receiver.next_event() == :chunk(Chunk { offset: 4, bytes: ['c', 'c'] })
  expect receiver.read_text() == "ddee"
}

test "an outage of any length is one gap" {
  last = (1 << 32) - 1
  var receiver = new_receiver(2, span: 1)
  expect receiver.text_after([data(1), data(last - 1)]) == "[2]bb"
  expect receiver.text_after([end_at(last)]) == "[{2 * (last - 3)}]uu."
}

test "finishing gives up on missing packets, and says if the end never came" {
  var whole = new_receiver(8, span: 1)
  var cut = new_receiver(8, span: 1)
  var silent = new_receiver(8, span: 1)
  expect whole.text_after([data(1), end_at(3)]) == ""
  whole.finish()
  expect whole.read_text() == "[2]bb[2]."

  expect cut.text_after([data(0), repair([1, 2])]) == "aa"
  cut.finish()
  expect events(edit cut)
    == [:gap(Gap { offset: 2, size: none, first_packet: 1, packet_count: 2 }), :end]
  expect cut.push(data(1)) fails :ended

  silent.finish()
  silent.finish()
  expect silent.read_text() == "[?]."
}

test "a packet that can't be used is refused with the reason" {
  var receiver = new_receiver(3, span: 1)
  expect receiver.text_after([data(0), data(1), data(3)]) == "aabb"
  expect receiver.push([]) fails :damaged
  expect receiver.push(data(2)[..22]) fails :damaged
  expect receiver.push(wire.encode_data(8, Data {
    number: 2,
    offset: 4,
    payload: "x",
  })) fails :other_stream

  expect receiver.push(each(data(0), repair([0, 2]))) fails :too_late
  expect receiver.push(repair([97, 100])) fails :too_wide
  expect receiver.text_after([repair([1, 2, 3]), end_at(4)]) == "ccdd."
  expect receiver.push(repair([3])) fails :ended
}

test "a packet that's rebuilt from two senders' packets is a gap" {
  var receiver = new_receiver(4, span: 1)
  stray = wire.encode_data(usual_stream, Data { number: 1, offset: 2, payload: "zz" })
  expect receiver.text_after([stray, repair([0, 1])]) == "[2]zz"
}

test "a second sender can't take the stream back, or on past its end" {
  var receiver = new_receiver(8, span: 1)
  stray = wire.encode_data(usual_stream, Data { number: 1, offset: 1, payload: "zz" })
  expect receiver.text_after([data(4), end_at(3), data(2), stray, data(0)]) == "aa[2]cc."
}

test "the suggestion counts rebuilt packets as lost, but not late or repeated ones" {
  var lossy = new_receiver(8, span: 8), jumbled = new_receiver(8, span: 8)
  expect lossy.suggested_repair_rate() is none
  expect lossy.text_after([data(0), data(2), repair([1, 2]), end_at(3)]) == "aabbcc."
  expect jumbled.text_after([data(0), data(2), data(2), repair([1, 2]), data(1), end_at(3)])
    == "aabbcc."
  expect lossy.suggested_repair_rate() == 84 and jumbled.suggested_repair_rate() == 25
}

test "the suggestion counts the losses at the end of a pass" {
  var receiver = new_receiver(8, span: 8)
  expect receiver.text_after([data(0), data(1), data(2), repair([2, 3])]) == "aabbccdd"
  receiver.finish()
  expect receiver.suggested_repair_rate() == 67
}

test "settings are checked" {
  expect new_receiver(window: each(0, 7, 65_536), span: 8) fails :window
  expect new_receiver(window: 8, span: each(0, 65_536)) fails :span
}

test "a byte is on the list until its chunk is read" {
  var receiver = new_receiver(1, span: 1)
  for packet in [data(0), data(2), data(3)] { receiver.push(packet) }
  before_each_event: List<List<(Int, Int?)>> = [
    [(0, none)],
    [(2, none)],
    [(2, none)],
    [(2, 2), (6, none)],
    [(2, 2), (8, none)],
  ]

  for ranges in before_each_event {
    expect ranges_of(receiver.want_list()) == ranges
    _ = receiver.next_event()
  }
}

test "the list has the stream's id, its length and the suggested rate" {
  var receiver = new_receiver(8, span: 8)
  for packet in [data(0), end_at(1)] { receiver.push(packet) }
  expect read_list(receiver.want_list()) == ListContents {
    recording: usual_stream,
    length: 2,
    suggested_repair_rate: 25,
    ranges: [WantedRange { offset: 0, size: 2 }],
  }
}

test "a forged packet can't use up the open range" {
  var receiver = new_receiver(1, span: 1)
  forged = Data { number: 0, offset: (1 << 48) - each(1, 2), payload: "zz" }
  expect receiver.text_after([wire.encode_data(usual_stream, forged)]) == ""
  expect ranges_of(receiver.want_list()) == [(0, none)]
}

test "an open end ends the stream, and leaves the rest of the recording wanted" {
  var receiver = new_receiver(4, span: 1)
  expect receiver.text_after([open_end(2), data(0)]) == "aa"
  expect receiver.text_after([data(1)]) == "bb[?]."
  expect ranges_of(receiver.want_list()) == [(4, none)]
}

test "a second sender's open end can't end the stream again" {
  var receiver = new_receiver(4, span: 1)
  expect receiver.text_after([open_end(2), end_at(1), data(0)]) == "aa."
}
