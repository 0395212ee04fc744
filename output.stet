// Turns the data packets that the receiver has into ordered bytes and explicit gaps.

import ./core/solver { Boundary }
import ./core/wire { Data }

// Some of the stream's bytes, and where in it they begin.
pub data Chunk { offset: Size, bytes: List<u8> }

// A part of the stream that's lost for good.
pub data Gap {
  offset: Size,
  // How many bytes are lost. It's none if the stream's end never came, and then everything from
  // `offset` on is lost, which may be nothing.
  size: Size?,
  first_packet: Int,
  // If `size` is none, this only counts up to the last packet that the receiver heard of.
  packet_count: Int,
}

// Each chunk or gap begins where the one before it ended. `end` comes once, and last.
pub type Event = chunk(Chunk) | gap(Gap) | end

pub type Output {
  events: Deque<Event> = Deque(),
  // The first byte and the first packet that no event accounts for.
  offset: Size = 0,
  next_packet: Boundary = 0,
  pub readonly has_ended: Bool = false,
}
  claim every at in 0..@events.size {
    leads(@events[at], from: @position_before(at), to: @position_before(at + 1))
  }
  claim every at in 0..@events.size {
    if @events[at] is :end { @has_ended and at == @events.size - 1 }
  }

// True if an event accounts for just the bytes in `from..to`.
pub spec fn leads(event: Event, from: Int, to: Int) -> Bool {
  match event {
    :chunk(chunk) => chunk.offset == from and to == from + chunk.bytes.size
    :gap(gap) => gap.offset == from and to == from + (gap.size else 0)
    :end => to == from
  }
}

// How far into the stream the caller has read.
pub spec fn Output.position(self) -> Int { @position_before(0) }

spec fn Output.position_before(self, at: Int) -> Int {
  if not 0 <= at < @events.size { return @offset }
  match @events[at] {
    :chunk(chunk) => chunk.offset
    :gap(gap) => gap.offset
    :end => @offset
  }
}

pub fn Output.new() -> Output {
  claim result.position() == 0

  Output {}
}

pub fn Output.next(edit self) -> Event? {
  claim if result is some(event) {
    leads(event, from: (old self).position(), to: @position())
  } else {
    @position() == (old self).position()
  }

  @events.pop_front()
}

// Delivers a packet, after a gap for any that were skipped.
pub fn Output.deliver(edit self, data: Data) {
  claim @position() == (old self).position()

  // Only a second sender with the same stream id could go back or go on past the end. Its packet
  // is left out, and so becomes part of a gap.
  if @has_ended or data.number < @next_packet or data.offset < @offset { return }

  if data.number > @next_packet or data.offset > @offset {
    @add_gap(data.offset - @offset, until: data.number)
  }

  @has_ended = data.payload.is_empty()
  @events.push_back(
    if @has_ended { :end } else { :chunk(Chunk { offset: data.offset, bytes: data.payload }) }
  )

  @offset = data.offset + data.payload.size
  @next_packet = data.number + 1
}

// Ends a stream whose own end never came. It had at least `packet_count` packets.
pub fn Output.cut_off(edit self, packet_count: Boundary) {
  claim @position() == (old self).position()

  if @has_ended { return }
  @add_gap(none, until: packet_count)
  @events.push_back(:end)
  @has_ended = true
}

fn Output.add_gap(edit self, size: Size?, until: Boundary) {
  proved require not @has_ended
  proved require if size is some(skipped) { @offset + skipped < 1 << 48 }
  claim @position() == (old self).position()

  packet_count = until - @next_packet
  @events.push_back(:gap(Gap { offset: @offset, size, first_packet: @next_packet, packet_count }))
  if size is some(skipped) { @offset += skipped }
}
