// Turns the data packets that the receiver has into ordered bytes and explicit gaps.

import ./core/solver { Boundary }
import ./core/stream { Stream, includes_its_data, offsets_rise }
import ./core/wire { Data }

// Some of the stream's bytes, and where in it they begin.
pub data Chunk { offset: Size, bytes: List<u8> }

// A part of the stream that's lost for good.
pub data Gap {
  offset: Size,
  // How many bytes are lost. It's none if the stream's end never came, and then everything from
  // `offset` on is lost, which may be nothing.
  size: Size?,
  first_packet: Int,
  // If `size` is none, this only counts up to the last packet that the receiver heard of.
  packet_count: Int,
}

internal spec fn Gap.covers(self, number: Int) -> Bool {
  @first_packet <= number and (@size is none or number < @first_packet + @packet_count)
}

// Each chunk or gap begins where the one before it ended. `end` comes once, and last.
pub type Event = chunk(Chunk) | gap(Gap) | end

pub type Output {
  events: Deque<Event> = Deque(),
  // The first byte and the first packet that no event accounts for.
  offset: Size = 0,
  pub readonly next_packet: Boundary = 0,
  pub readonly has_ended: Bool = false,
  // The latest event that `next` returned.
  pub readonly last_read: ProofOnly<Event?> = proof_only(none),
}
  claim @has_ended == (@event_before(@events.size) is some(:end))
  claim if @last_read is some(:end) { @events.size == 0 }
  claim every method except [next] { @last_read == old @last_read }
  claim every at in 0..@events.size {
    leads(@events[at], from: @position_before(at), to: @position_before(at + 1))
  }
  claim every at in 0..@events.size {
    if @events[at] is :end { @has_ended and at == @events.size - 1 }
  }

// True if an event accounts for just the bytes in `from..to`.
pub spec fn leads(event: Event, from: Int, to: Int) -> Bool {
  match event {
    :chunk(chunk) => chunk.offset == from and to == from + chunk.bytes.size
    :gap(gap) => gap.offset == from and to == from + (gap.size else 0)
    :end => to == from
  }
}

// True if a chunk has the stream's bytes, or a gap has just the bytes of the packets that it names.
// An end has to be the stream's own, unless it follows a gap that has no size.
pub spec fn tells_truth(event: Event, sent: Stream, position: Int, previous: Event?) -> Bool {
  match event {
    :chunk(chunk) => chunk.bytes.size > 0 and appears_at(sent.bytes, chunk.bytes, chunk.offset)
    :gap(gap) => {
      after = gap.first_packet + gap.packet_count
      gap.offset == sent.offset(gap.first_packet)
        and if gap.size is some(size) {
          gap.packet_count > 0 and gap.offset + size == sent.offset(after)
        }
    }
    :end => (sent.has_ended() and position == sent.bytes.size)
      or (previous is some(:gap(gap)) and gap.size is none)
  }
}

pub spec fn Output.is_true_of(self, sent: Stream) -> Bool {
  @next_packet <= sent.packets.size
    and @offset == sent.offset(@next_packet)
    and every at in 0..@events.size { tells_truth(@events[at], sent, @offset, @event_before(at)) }
}

// True if the events account for all of a stream's packets, up to its own end.
pub spec fn Output.has_all_of(self, sent: Stream) -> Bool {
  sent.has_ended() and @next_packet == sent.packets.size
}

// True if a packet is in a gap that the caller hasn't read yet.
pub spec fn Output.reports_lost(self, number: Int) -> Bool {
  any at in 0..@events.size { @events[at] is :gap(gap) and gap.covers(number) }
}

spec fn Output.event_before(self, at: Int) -> Event? {
  if 0 < at <= @events.size { @events[at - 1] } else { @last_read }
}

// How far into the stream the caller has read.
pub spec fn Output.position(self) -> Int { @position_before(0) }

spec fn Output.position_before(self, at: Int) -> Int {
  if not 0 <= at < @events.size { return @offset }
  match @events[at] {
    :chunk(chunk) => chunk.offset
    :gap(gap) => gap.offset
    :end => @offset
  }
}

pub fn Output.new() -> Output {
  claim result.position() == 0 and result.last_read is none
  claim every sent: Stream { result.is_true_of(sent) }

  Output {}
}

pub fn Output.next(edit self) -> Event? {
  claim if result is some(event) {
    leads(event, from: (old self).position(), to: @position())
  } else {
    @position() == (old self).position()
  }

  claim if result is some(event) {
    @last_read == event and old @last_read is not some(:end)
  } else {
    identical(self, old self) and @has_ended == (@last_read is some(:end))
  }

  claim every sent: Stream {
    if (old self).is_true_of(sent) {
      @is_true_of(sent)
        and if result is some(event) {
          tells_truth(event, sent, @position(), old @last_read)
        } else {
          @position() == sent.offset(@next_packet)
        }
    }
  }

  claim every n: Int {
    if @reports_lost(n) or (result is some(:gap(gap)) and gap.covers(n)) {
      (old self).reports_lost(n)
    }
  }

  event = try @events.pop_front()
  @last_read = proof_only(event)
  event
}

// Delivers a packet, after a gap for any that were skipped.
pub fn Output.deliver(edit self, data: Data) {
  claim @position() == (old self).position()
  claim every sent: Stream {
    if (old self).is_true_of(sent) and sent.is_valid() and data.is_from(sent) {
      @is_true_of(sent)
        and if data.number >= old @next_packet and not old @has_ended {
          @next_packet == data.number + 1 and @has_ended == @has_all_of(sent)
        }
    }
  } by {
    includes_its_data(sent, data.number)
    offsets_rise(sent, min(old @next_packet, data.number), data.number)
  }

  claim @next_packet <= max(old @next_packet, data.number + 1)
  claim if old @has_ended { identical(self, old self) }
  claim every n: Int {
    if @reports_lost(n) {
      (old self).reports_lost(n) or old @next_packet <= n < data.number
    }
  }

  // Only a second sender with the same stream id could go back or go on past the end. Its packet
  // is left out, and so becomes part of a gap.
  if @has_ended or data.number < @next_packet or data.offset < @offset { return }

  if data.number > @next_packet or data.offset > @offset {
    @add_gap(data.offset - @offset, until: data.number)
  }

  @has_ended = data.payload.is_empty()
  @events.push_back(
    if @has_ended { :end } else { :chunk(Chunk { offset: data.offset, bytes: data.payload }) }
  )

  @offset = data.offset + data.payload.size
  @next_packet = data.number + 1
}

// Ends a stream whose own end never came. It had at least `packet_count` packets.
pub fn Output.cut_off(edit self, packet_count: Boundary) {
  claim @position() == (old self).position()
  claim @has_ended and @next_packet == old @next_packet
  claim every n: Int {
    if @reports_lost(n) { (old self).reports_lost(n) or n >= @next_packet }
  }

  claim every sent: Stream {
    if (old self).is_true_of(sent) { @is_true_of(sent) }
  }

  if @has_ended { return }
  @add_gap(none, until: packet_count)
  @events.push_back(:end)
  @has_ended = true
}

fn Output.add_gap(edit self, size: Size?, until: Boundary) {
  proved require not @has_ended
  proved require if size is some(skipped) { @offset + skipped < 1 << 48 }
  claim @position() == (old self).position()

  packet_count = until - @next_packet
  @events.push_back(:gap(Gap { offset: @offset, size, first_packet: @next_packet, packet_count }))
  if size is some(skipped) { @offset += skipped }
}
