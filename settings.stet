// What a program chooses for a pass. The numbers are plain Ints, so that a wrong one from C is
// reported as a failure and doesn't abort the process.

// At this rate, ten of every eleven packets are repairs.
export const max_repair_rate = 1000

// A number of repair packets for every 100 data packets.
pub type RepairRate = Int where 0 <= it <= max_repair_rate

pub data SenderSettings {
  // The same at both ends. Use a new id for each pass, so that a stray packet can't be mixed in.
  stream: u32,
  // The largest packet that the link carries, up to 65,535 bytes. It has to exceed the headers,
  // which take 38 bytes, and one more for every 8 of `span`, rounded up.
  packet_size: Int,
  // How many of the latest data packets a repair selects from, from 1 to 65,535.
  span: Int,
  // Repair packets for every 100 data packets, from 0 to 1,000.
  repair_rate: Int,
}

pub data ReceiverSettings {
  // These two are the same as the sender's.
  stream: u32,
  span: Int,
  // How many of the latest data packets are kept for solving, from `span` to 65,535.
  // Twice the span is a good choice. More recovers a little more, but holds the stream up for
  // longer before a gap.
  window: Int,
}

// The setting that's out of range, or `list` for a want list that's damaged or malformed.
pub type BadSetting = packet_size | span | repair_rate | window | list
