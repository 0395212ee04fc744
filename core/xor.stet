// The exclusive-or of packets. They may differ in size, and a short one counts as ending in zeros.

pub spec fn byte_at(packet: [u8], at: Int) -> u8 { packet.get(at) else 0 }

pub simd fn xor_into(edit sum: List<u8>, packet: [u8]) {
  claim sum.size == max(old sum.size, packet.size)
  claim every at: Int {
    byte_at(sum, at) == byte_at(old sum, at) ^ byte_at(packet, at)
  }

  sum.grow_to(packet.size, 0)
  for at in 0..packet.size { sum[at] ^= packet[at] }
}
