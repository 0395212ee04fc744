import codec
import ./xor { xor_into }

fn hello() -> List<u8> {
  encode_data(0xa1b2c3d4, Data { number: 5, offset: 0x0102_0304_0506, payload: "hi" })
}

fn mixture() -> List<u8> {
  encode_repair(0xa1b2c3d4, Repair { selected: [5, 6, 14], sum: "xyz" })
}

const open_end = Data { number: 5, offset: no_end, payload: [] }

// Both ends may not be upgraded together, so the layout mustn't change by accident.
test "packets are laid out as documented" {
  expect codec.hex(hello()[4..])
    == "0017" + "01" + "a1b2c3d4" + "00000005" + "010203040506" + "6869"
  expect codec.hex(mixture()[4..])
    == "0016" + "02" + "a1b2c3d4" + "00000005" + "00020302" + "78797a"
  expect codec.hex(encode_data(0xa1b2c3d4, open_end)[4..])
    == "000f" + "04" + "a1b2c3d4" + "00000005"
  expect hello().load_be32(0) == u32.wrap(xxh.xxh64(hello()[4..], 0))
}

test "data reads back the same" (stream: u32, number: PacketNumber, offset: Offset, payload: [u8]) {
  data = Data { number, offset, payload }
  bytes = encode_data(stream, data)
  expect decode(try intact(bytes)) == Decoded { stream, packet: :data(data) }
}

test "an open end reads back the same" (stream: u32, padding: [u8]) {
  bytes = encode_data(stream, open_end) + padding
  expect decode(try intact(bytes)) == Decoded { stream, packet: :data(open_end) }
}

test "a repair reads back the same" (stream: u32, last: PacketNumber, ages: [u8], sum: [u8]) {
  var selected = ages.filter_map(age => PacketNumber.of(last - age)) + [last]
  selected.sort()
  selected.dedup()
  repair = Repair { selected, sum }
  bytes = encode_repair(stream, repair)
  expect decode(try intact(bytes)) == Decoded { stream, packet: :repair(repair) }
}

test "padding is ignored" (padding: [u8]) { expect intact(hello() + padding) == hello()[..] }

test "a packet that's cut short or has a wrong bit isn't intact" {
  packet = each(hello(), mixture())
  for at in 0..packet.size {
    expect intact(packet[..at]) is none
    for bit in 0..8 {
      var damaged = copy packet
      damaged[at] ^= u8(1) << bit
      expect intact(damaged) is none
    }
  }
}

test "the exclusive-or of three packets isn't intact" {
  var sum = List<u8>()
  for payload in ["ab", "cd", "ef"] {
    xor_into(edit sum, encode_data(1, Data { number: 0, offset: 0, payload }))
  }

  expect intact(sum) is none
}

fn with_body(kind: u8, number: PacketNumber, body: [u8]) -> List<u8> {
  begin(header_size + body.size, kind, 1, number) + body
}

test "a packet that no sender would write isn't decoded" {
  expect decode(with_body(3, 0, [0, 0, 0, 0, 0, 0])) is none
  expect decode(with_body(data_kind, 0, [0, 0, 0, 0, 0])) is none
  expect decode(with_body(open_end_kind, 0, [0])) is none

  // A mask has to be whole, select something, and stay within the stream's numbers.
  expect decode(with_body(repair_kind, 0, [0, 2, 1])) is none
  expect decode(with_body(repair_kind, 0, [0, 1, 0])) is none
  expect decode(with_body(repair_kind, (1 << 32) - 1, [0, 1, 0b11])) is none
  expect decode(with_body(repair_kind, (1 << 32) - 1, [0, 1, 0b01])) is not none
}
