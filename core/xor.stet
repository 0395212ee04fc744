// The exclusive-or of packets. They may differ in size, and a short one counts as ending in zeros.

pub simd fn xor_into(edit sum: List<u8>, packet: [u8]) {
  sum.grow_to(packet.size, 0)
  for at in 0..packet.size { sum[at] ^= packet[at] }
}
