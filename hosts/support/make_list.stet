// Prints the want list of a recording that's too long for a test to send. It's of recording 1, and
// suggests no rate.
//
//   make_list LENGTH [OFFSET SIZE]...
//
// It follows the table at the top of want_list.stet and doesn't call the library, so the scripts
// would fail if a list that was saved in that layout no longer opened.

import xxh

fn put_be48(edit bytes: List<u8>, number: u64) { bytes.extend(number.be_bytes()[2..]) }

fn main() {
  numbers = Env.args().map(arg => arg.to_u64() else panic("not a number"))
  (length, ranges) = (numbers[0], numbers[1..])

  var body = List<u8>()
  body.put_be16(0xffff)  // There's no rate.
  body.push(3)           // The kind
  body.put_be32(1)       // The recording
  body.put_be64(length)
  put_be48(edit body, u64(ranges.size / 2))
  for range in ranges.chunks(2) {
    (offset, size) = (range[0], range[1])
    put_be48(edit body, offset)
    put_be48(edit body, offset + size - 1)
  }

  checksum = u32.wrap(xxh.xxh64(body, 0))
  Stdout.write(concat([checksum.be_bytes(), body]))
}
