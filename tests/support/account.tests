// A slow and plain model of the events and the lists of a recording's passes.

import /core/byte_set { no_end }
import /slr { Chunk, Event, Gap, WantedRange }
import ./link { parsed }

// A plain account of a copy, a byte at a time. Its last byte is past the recording's end, and
// stands for all that follow.
pub data Account { is_wanted: List<Bool>, length: Size? = none }

pub fn Account.ranges(self) -> List<WantedRange> {
  var ranges = List<WantedRange>(), offset = 0
  for run in @is_wanted.chunks_by(is_wanted => is_wanted) {
    if run[0] {
      ranges.push(WantedRange { offset, size: @size_of(offset, offset + run.size) })
    }

    offset += run.size
  }

  ranges
}

fn Account.size_of(self, start: Size, end: Size) -> Size? {
  if end == @is_wanted.size { none } else { end - start }
}

// A data packet's number, and the bytes that it carries.
pub data Placed { number: Int, start: Size, end: Size }

pub fn data_in(packets: [List<u8>]) -> List<Placed> {
  packets.filter_map(packet => {
    :data(data) = parsed(packet) else return none
    Placed { number: data.number, start: data.offset, end: data.offset + data.payload.size }
  })
}

// Returns the events of a pass that got just these data packets through.
pub fn Account.fill(edit self, recording: [u8], known: [Placed], heard: Int) -> List<Event> {
  last = known.first_where(packet => packet.start == packet.end)
  if last is some(mark)
      and mark.end < no_end
      and @is_wanted[mark.end..].all(is_wanted => is_wanted) {
    @length = mark.end
    @is_wanted[mark.end..].fill(false)
  }

  sources = List.filled_by(
    @is_wanted.size,
    at => (@is_wanted[at], known.find_where(packet => packet.start <= at < packet.end)),
  )
  var expected = List<Event>(), end = 0
  for run in sources.chunks_by(source => source) {
    offset = replace(edit end, end + run.size)
    (is_wanted, source) = run[0]
    if is_wanted and source is not none {
      expected.push(:chunk(Chunk { offset, bytes: recording[offset..end] }))
      @is_wanted[offset..end].fill(false)
    } else if is_wanted {
      first_packet = (known.last_where(packet => packet.end <= offset)?.number else -1) + 1
      after = known.first_where(packet => packet.start > offset)?.number else heard
      gap = Gap {
        offset,
        size: @size_of(offset, end),
        first_packet,
        packet_count: after - first_packet,
      }

      expected.push(:gap(Gap { ..gap, first_packet: min(first_packet, last?.number else heard) }))
    }
  }

  expected + [:end]
}
