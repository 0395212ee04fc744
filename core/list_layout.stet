// What a want list's bytes mean, for claims to use. It follows the table at the top of
// want_list.stet, and shares no code or constant with that file's writer and reader.

import ./layout { hash, u16_at, u32_at, u48_at }
import ./xor { byte_at }

pub spec fn rate_of(list: [u8]) -> Int? {
  if u16_at(list, 4) == 0xffff { none } else { u16_at(list, 4) }
}

pub spec fn recording_of(list: [u8]) -> Int { u32_at(list, 7) }

// The recording's length, or 2^48 if the list has none.
pub spec fn limit_of(list: [u8]) -> Int { (1 << 48) * u16_at(list, 11) + u48_at(list, 13) }

pub spec fn count_of(list: [u8]) -> Int { u48_at(list, 19) }

pub spec fn start_of(list: [u8], range: Int) -> Int {
  opaque
  u48_at(list, 25 + 12 * range)
}

pub spec fn end_of(list: [u8], range: Int) -> Int {
  opaque
  u48_at(list, 31 + 12 * range) + 1
}

// True if the byte at this offset is on the list.
pub spec fn lists(list: [u8], offset: Int) -> Bool {
  opaque
  any range in 0..count_of(list) { start_of(list, range) <= offset < end_of(list, range) }
}

// True if the list's size and checksum are right.
pub spec fn is_intact(list: [u8]) -> Bool {
  list.size == 25 + 12 * count_of(list) and u32_at(list, 0) == hash(list[4..])
}

// True of an intact list whose ranges are in order, apart and within its length, and which ends
// with an open range if it has no length.
pub spec fn is_list(list: [u8]) -> Bool {
  opaque
  count = count_of(list)
  is_intact(list)
    and byte_at(list, 6) == 3
    and (rate_of(list) else 0) <= 1000
    and limit_of(list) <= 1 << 48
    and (limit_of(list) < 1 << 48 or (count > 0 and end_of(list, count - 1) == 1 << 48))
    and every range in 0..count { is_in_place(list, range) }
}

pub spec fn is_in_place(list: [u8], range: Int) -> Bool {
  start_of(list, range) < end_of(list, range) <= limit_of(list)
    and (range == 0 or end_of(list, range - 1) < start_of(list, range))
}
