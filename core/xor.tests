fn xored(a: [u8], b: [u8]) -> List<u8> {
  var sum = copy a
  xor_into(edit sum, b)
  sum
}

expect xored([0b1100, 7], [0b1010]) == [0b0110, 7]
expect xored([0b1100], [0b1010, 7]) == [0b0110, 7]

test "mixing a packet in twice leaves only padding" (a: [u8], b: [u8]) {
  twice = xored(xored(a, b), b)
  expect twice.size == max(a.size, b.size)
  expect twice.starts_with(a) and twice[a.size..].all(byte => byte == 0)
}
