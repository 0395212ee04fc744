import codec
import xxh
import ./core/byte_set { set_of }

// It wants 24 bytes at 80, and everything from 480.
fn sample() -> List<u8> {
  var wanted = ByteSet()
  wanted.push(Stretch { start: 80, end: 104 })
  wanted.push(Stretch { start: 480, end: no_end })
  WantList { recording: 0xa1b2c3d4, limit: no_end, rate: 25, wanted }.encode()
}

fn list_wanting(flags: [Bool]) -> WantList {
  WantList { recording: 1, limit: flags.size, rate: none, wanted: set_of(flags) }
}

// Lists are saved, so the layout mustn't change by accident.
test "a list is laid out as documented" {
  expect codec.hex(sample()[4..25])
    == "0019" + "03" + "a1b2c3d4" + "0001000000000000" + "000000000002"
  expect codec.hex(sample()[25..])
    == "000000000050" + "000000000067" + "0000000001e0" + "ffffffffffff"
  expect sample().load_be32(0) == u32.wrap(xxh.xxh64(sample()[4..], 0))
}

test "a list reads back the same" (flags: [Bool], recording: u32, rate: RepairRate?) {
  list = WantList { ..list_wanting(flags), recording, rate }
  expect decode(list.encode()) == list
  expect list.encode().size <= 32 + 12 * list.wanted.ranges.size
}

test "a caller sees an open range as one with no size" {
  expect read_list(sample()) == ListContents {
    recording: 0xa1b2c3d4,
    length: none,
    suggested_repair_rate: 25,
    ranges: [WantedRange { offset: 80, size: 24 }, WantedRange { offset: 480, size: none }],
  }
}

test "a list that's cut short, is padded or has a wrong bit is damaged" {
  expect read_list(sample() + [0]) fails :damaged
  for at in 0..sample().size {
    expect read_list(sample()[..at]) fails :damaged
    var damaged = sample()
    damaged[at] ^= 1
    expect read_list(damaged) fails :damaged
    expect shorten_list(damaged, 9) fails :damaged
  }
}

test "an intact list that no receiver would write is malformed" {
  (at, bytes) = each(
    (4, "03e9"),               // The rate is too high.
    (6, "01"),                 // It's another kind.
    (11, "0001000000000001"),  // The length is too large.
    (11, "ffffffffffffffff"),
    (11, "0000ffffffffffff"),  // There's a length, and an open range.
    (25, "000000000068"),      // A range is empty.
    (37, "000000000068"),      // Two ranges touch.
    (37, "000000000000"),      // They're out of order.
    (43, "fffffffffffe"),      // There's no length, and no open range.
  )

  var list = sample()
  for index, byte in try codec.from_hex(bytes) { list[at + index] = byte }
  list.store_be32(0, checksum(list))
  expect read_list(list) fails :malformed
  expect shorten_list(list, 9) fails :malformed
}

test "shortening changes only the ranges, and leaves at least one" {
  ranges: List<WantedRange> = [WantedRange { offset: 80, size: none }]
  expect read_list(shorten_list(sample(), 1)) == ListContents { ..read_list(sample()), ranges }
  expect shorten_list(sample(), each(2, Int.max_value())) == sample()
  expect shorten_list(sample(), each(0, Int.min_value())) fails :too_few_ranges
  expect shorten_list(list_wanting([]).encode(), 0) fails :too_few_ranges
}
