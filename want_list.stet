// Says which of a recording's bytes are still wanted, in bytes that can be saved or sent to the
// base. Numbers are big-endian.
//
//   Bytes  Every list
//   4      The low 32 bits of the XXH64 of the rest of the list, with seed 0
//   2      The suggested repair rate, or 65,535 if there's none
//   1      The kind, which is 3, so that a list and a packet can't pass for each other
//   4      The recording's id
//   8      The recording's length, or 2^48 if it isn't known
//   6      The number of ranges
//
//          Then each range
//   6      The offset of its first byte
//   6      The offset of its last byte, or 2^48 - 1 if it's open-ended

import ./core/byte_set { ByteSet, Position, Stretch, no_end }
import ./core/layout
import ./core/list_layout {
  count_of, end_of, is_intact, is_list, limit_of, lists, rate_of, recording_of, start_of,
}
import ./core/wire { Offset, checksum, load_be48, put_be48 }
import ./settings { RepairRate }

const rate_at = 4
const kind_at = 6
const recording_at = 7
const limit_at = 11
const count_at = 19
const header_size = 25
const range_size = 12

const list_kind: u8 = 3
const no_rate = 0xffff

// What a want list says.
pub data ListContents {
  // The stream id of the recording's first pass.
  recording: u32,
  // It's none until a pass has shown it, and till then the last range has no size.
  length: Size?,
  suggested_repair_rate: RepairRate?,
  // They're in order, and never touch.
  ranges: List<WantedRange>,
}

// If there's no size, everything from `offset` on is wanted.
pub data WantedRange { offset: Size, size: Size? }

pub type ListError =
  // Its size or its checksum is wrong.
  | damaged
  // It's intact, but isn't a list that this library writes.
  | malformed
  // It was to be shortened to fewer than one range.
  | too_few_ranges

// `limit` is the recording's length, or `no_end` until that's known.
pub data WantList { recording: u32, limit: Position, rate: RepairRate?, wanted: ByteSet }

// True if nothing past the length is wanted, and the last range is open if there's no length.
pub spec fn WantList.is_valid(self) -> Bool {
  (@limit < no_end or @wanted.has(no_end - 1)) and every offset: Int {
    if @wanted.has(offset) { 0 <= offset < @limit }
  }
}

// True if these are the fields that the bytes hold.
pub spec fn WantList.is_in(self, list: [u8]) -> Bool {
  @heads(list) and begins_with(list, @wanted.ranges)
}

spec fn WantList.heads(self, list: [u8]) -> Bool {
  layout.kind_of(list) == 3
    and @recording == recording_of(list)
    and @limit == limit_of(list)
    and @rate == rate_of(list)
    and @wanted.ranges.size == count_of(list)
}

spec fn begins_with(list: [u8], ranges: [Stretch]) -> Bool {
  every at in 0..ranges.size {
    ranges[at].start == start_of(list, at) and ranges[at].end == end_of(list, at)
  }
}

// The list that an ordinary sender or receiver starts from.
pub fn WantList.everything(recording: u32) -> WantList {
  WantList { recording, limit: no_end, rate: none, wanted: ByteSet.everything() }
}

// Reads a want list, at either end.
export fn read_list(list: [u8]) -> ListContents fails ListError {
  claim terminates
  claim succeeds == is_list(list)
  claim if fails reason {
    reason == if is_intact(list) { :malformed } else { :damaged }
  }

  claim if succeeds {
    result.recording == recording_of(list)
      and result.suggested_repair_rate == rate_of(list)
      and reaches(0, result.length, limit_of(list))
      and result.ranges.size == count_of(list)
      and every at in 0..result.ranges.size {
        range = result.ranges[at]
        range.offset == start_of(list, at) and reaches(range.offset, range.size, end_of(list, at))
      }
  }

  decoded = decode(list)
  ListContents {
    recording: decoded.recording,
    length: if decoded.limit == no_end { none } else { decoded.limit },
    suggested_repair_rate: decoded.rate,
    ranges: decoded.wanted.ranges.map(range => WantedRange {
      offset: range.start,
      size: range.size(),
    }),
  }
}

spec fn reaches(offset: Int, size: Size?, end: Int) -> Bool {
  if size is some(bytes) { offset + bytes == end < 1 << 48 } else { end == 1 << 48 }
}

// Returns a list of at most `max_ranges` ranges, for a small return link. Neighboring ranges are
// joined across the shortest stretches between them, earliest first. Keep the full list for your
// next receiver, or you'll be handed the bytes in those stretches again.
export fn shorten_list(list: [u8], max_ranges: Int) -> List<u8> fails ListError {
  claim terminates
  claim succeeds == (is_list(list) and max_ranges >= 1)
  claim if fails reason { (reason == :too_few_ranges) == is_list(list) }
  claim if succeeds {
    is_list(result)
      and count_of(result) == min(max_ranges, count_of(list))
      and recording_of(result) == recording_of(list)
      and limit_of(result) == limit_of(list)
      and rate_of(result) == rate_of(list)
  }

  // `joined` says which ranges are left.
  claim if succeeds {
    begins_with(result, decode(list).wanted.joined(max_ranges).ranges)
  }

  // No byte is dropped.
  claim every offset: Int {
    if succeeds and lists(list, offset) { lists(result, offset) }
  }

  full = decode(list)
  if max_ranges < 1 { fail :too_few_ranges }
  WantList { ..full, wanted: full.wanted.joined(max_ranges) }.encode()
}

pub fn WantList.encode(self) -> List<u8> {
  proved require @is_valid()
  claim is_list(result) and @is_in(result)
  claim every offset: Int { lists(result, offset) == @wanted.has(offset) }

  ranges = @wanted.ranges
  proof byte_set.has_few_ranges(@wanted, ranges.size)
  var list = List<u8>()
  list.put_be32(0)
  list.put_be16(u16(@rate else no_rate))
  list.push(list_kind)
  list.put_be32(@recording)
  list.put_be64(u64(@limit))
  put_be48(edit list, ranges.size)
  for at, range in ranges {
    invariant list.size == header_size + range_size * at
    invariant @heads(list) and begins_with(list, ranges[..at])

    put_range(edit list, range, at)
  }

  seal(edit list)
  proof is_what_it_lists(self, list)
  list
}

fn put_range(edit list: List<u8>, range: Stretch, at: Size) {
  proved require list.size == header_size + range_size * at
  claim list.size == old list.size + range_size and (old list).is_prefix_of(list)
  claim start_of(list, at) == range.start and end_of(list, at) == range.end
  claim every earlier in 0..at { has_same_range(list, old list, earlier) }

  put_be48(edit list, range.start)
  put_be48(edit list, range.end - 1)
}

fn seal(edit list: List<u8>) {
  proved require list.size >= header_size
  claim list.size == old list.size and layout.u32_at(list, 0) == layout.hash(list[4..])
  claim every at in 4..list.size { list[at] == (old list)[at] }
  claim every at: Size { has_same_range(list, old list, at) }

  list.store_be32(0, checksum(list))
}

spec fn has_same_range(list: [u8], other: [u8], at: Int) -> Bool {
  start_of(list, at) == start_of(other, at) and end_of(list, at) == end_of(other, at)
}

proof fn is_what_it_lists(contents: WantList, list: [u8]) {
  require contents.is_in(list)
  claim every offset: Int { contents.wanted.has(offset) == lists(list, offset) }
  claim if contents.is_valid() and is_intact(list) { is_list(list) }

  ranges = contents.wanted.ranges
  prove every at in 0..ranges.size { contents.wanted.has(ranges[at].end - 1) }
}

pub fn decode(list: [u8]) -> WantList fails ListError {
  claim succeeds == is_list(list)
  claim if fails reason {
    reason == if is_intact(list) { :malformed } else { :damaged }
  }

  claim if succeeds {
    result.is_valid()
      and result.is_in(list)
      and every offset: Int { result.wanted.has(offset) == lists(list, offset) }
  }

  if list.size < header_size { fail :damaged }
  count = load_be48(list, count_at)
  if list.size != header_size + range_size * count or list.load_be32(0) != checksum(list) {
    fail :damaged
  }

  rate = RepairRate.of(list.load_be16(rate_at))
  if list[kind_at] != list_kind or (rate else no_rate) != list.load_be16(rate_at) {
    fail :malformed
  }

  limit = Position.of(list.load_be64(limit_at)) else fail :malformed

  var wanted = ByteSet(), previous_end = -1
  for range in 0..count {
    invariant wanted.ranges.size == range and begins_with(list, wanted.ranges)
    invariant previous_end <= limit and every offset: Int {
      if wanted.has(offset) { 0 <= offset < previous_end }
    }

    invariant if range == 0 {
      previous_end == -1
    } else {
      previous_end == end_of(list, range - 1) and wanted.has(previous_end - 1)
    }

    at = header_size + range_size * range
    (start, end) = (load_be48(list, at), load_be48(list, at + 6) + 1)
    prove start == start_of(list, range) and end == end_of(list, range)
    prove if is_list(list) { list_layout.is_in_place(list, range) }
    if not previous_end < start < end <= limit { fail :malformed }
    wanted.push(Stretch { start, end })
    previous_end = end
  }

  if limit == no_end and previous_end != no_end { fail :malformed }
  WantList { recording: list.load_be32(recording_at), limit, rate, wanted }
}
