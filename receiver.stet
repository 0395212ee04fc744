// Takes whatever packets get through, rebuilds those that it can, and gives back the stream.

import ./core/evidence { newest_in, oldest_in }
import ./core/layout { unpadded }
import ./core/list_layout { is_list, limit_of, lists, rate_of, recording_of }
import ./core/packet_set { PacketNumber }
import ./core/solver { WindowSize }
import ./core/stream { Stream }
import ./core/wire
import ./ledger { Ledger }
import ./loss_meter { is_enough }
import ./output { Event, hands_over, leads, tells_truth }
import ./reception { Reception }
import ./settings { BadSetting, ReceiverSettings, RepairRate }
import ./want_list { WantList }

// Why a packet wasn't used. The receiver is left as it was, so carry on with the next packet.
pub type Refusal =
  // It's cut short, or its checksum is wrong.
  | damaged
  // It's intact, but isn't a packet that this library writes.
  | malformed
  | other_stream
  // It's about a packet that has left the window.
  | too_late
  // It's a repair that no window of this size could hold, so the two ends' settings disagree.
  | too_wide
  // The stream is over. That's usual for the repairs that follow the last data.
  | ended

// The C header lists any `every method` claim as not proved, but a release does prove these.
pub type Receiver { state: Reception }
  claim @state.is_at_rest()
  claim every method except [next_event] { @position() == (old self).position() }
  claim every method except [next_event] { @last_event() == (old self).last_event() }
  claim every method except [push] { @accepted() == (old self).accepted() }
  claim every method {
    @stream() == (old self).stream()
      and @span() == (old self).span()
      and @window() == (old self).window()
      and @ledger().has_same_start((old self).ledger())
  }
  // Apart from a chunk, only the length takes a byte off the list, and a length never changes.
  claim every method except [next_event] {
    every offset: Int {
      @wants(offset) == ((old self).wants(offset) and offset < @ledger().limit)
    }
  }
  claim every method {
    (old self).ledger().limit == 1 << 48 or @ledger().limit == (old self).ledger().limit
  }

spec fn Receiver.stream(self) -> Int { @state.stream }

spec fn Receiver.span(self) -> Int { @state.meter.span }

spec fn Receiver.window(self) -> Int { @state.solver.size }

spec fn Receiver.window_start(self) -> Int { evidence.window_start(@accepted(), @window()) }

// The packets that `push` has accepted, in the order that they came.
spec fn Receiver.accepted(self) -> [List<u8>] { @state.accepted }

// True if they all came from this stream. The claims about what's delivered depend on that.
internal spec fn Receiver.hears(self, sent: Stream) -> Bool {
  sent.explains(@stream(), @accepted())
}

spec fn Receiver.has_ended(self) -> Bool { @state.output.has_ended }

// The latest event that the caller has read.
spec fn Receiver.last_event(self) -> Event? { @state.output.last_read }

// How far into the stream the caller has read.
internal spec fn Receiver.position(self) -> Int { @state.output.position }

// True if the caller hasn't been handed this byte, and it may be part of the recording.
internal spec fn Receiver.wants(self, offset: Int) -> Bool { @ledger().wants(offset) }

internal spec fn Receiver.ledger(self) -> Ledger { @state.output.ledger }

// Why this packet is refused, or none if it's accepted.
spec fn Receiver.refusal(self, packet: [u8]) -> Refusal? {
  if not layout.is_sealed(packet) { return :damaged }
  if not layout.is_data(packet) and not layout.is_repair(packet) { return :malformed }
  if layout.stream_of(packet) != @stream() { return :other_stream }
  if @has_ended() { return :ended }
  if newest_in(packet) - oldest_in(packet) >= @window() { return :too_wide }
  if oldest_in(packet) < @window_start() { :too_late } else { none }
}

// True of a receiver that has these settings, and hasn't done anything yet.
spec fn Receiver.is_new(self, settings: ReceiverSettings) -> Bool {
  @position() == 0
    and @last_event() is none
    and @accepted().size == 0
    and not @has_ended()
    and @stream() == settings.stream
    and @span() == settings.span
    and @window() == settings.window
}

// The first setting that's wrong, if any.
spec fn wrong_setting(settings: ReceiverSettings) -> BadSetting? {
  if not 1 <= settings.span <= 65_535 { return :span }
  if settings.span <= settings.window <= 65_535 { none } else { :window }
}

// Starts a receiver that wants everything, for a recording's first pass.
export fn Receiver.new(settings: ReceiverSettings) -> Receiver fails BadSetting {
  claim terminates
  claim if fails setting {
    wrong_setting(settings) == setting
  } else {
    wrong_setting(settings) is none
  }

  claim if succeeds {
    result.is_new(settings)
      and result.ledger().recording == settings.stream
      and every offset: Int { result.wants(offset) == (0 <= offset < 1 << 48) }
  }

  Receiver.start(settings, WantList.everything(settings.stream))
}

// Starts a receiver that wants just the bytes on a list, which should be your latest full one. It
// takes any pass of that recording, whose stream id is in the settings.
export fn Receiver.from_list(settings: ReceiverSettings, list: [u8]) -> Receiver fails BadSetting {
  spec wrong = if is_list(list) { wrong_setting(settings) } else { :list }

  claim terminates
  claim if fails setting { wrong == setting } else { wrong is none }
  claim if succeeds {
    result.is_new(settings)
      and result.ledger().recording == recording_of(list)
      and result.ledger().limit == limit_of(list)
      and every offset: Int { result.wants(offset) == lists(list, offset) }
  }

  Receiver.start(settings, want_list.decode(list) catch _ { fail :list })
}

fn Receiver.start(settings: ReceiverSettings, take list: WantList) -> Receiver fails BadSetting {
  proved require list.is_valid()

  span = WindowSize.of(settings.span) else fail :span
  window = WindowSize.of(settings.window) else fail :window
  if window < span { fail :window }
  Receiver { state: Reception(settings.stream, span, window, list) }
}

// Takes one packet from the link. Packets may come in any order, more than once, and with padding
// after them. Call `next_event` afterward until it returns none, since events pile up otherwise.
export fn Receiver.push(edit self, bytes: [u8]) fails Refusal {
  claim terminates
  claim if fails { identical(self, old self) }
  claim if succeeds { @accepted() == (old self).accepted() + [unpadded(bytes)] }
  claim if fails reason {
    (old self).refusal(unpadded(bytes)) == reason
  } else {
    (old self).refusal(unpadded(bytes)) is none
  }

  // Only the stream's own end ends it.
  claim every sent: Stream {
    if succeeds and @hears(sent) { @has_ended() == @state.output.has_all_of(sent) }
  }

  intact = wire.intact(bytes) else fail :damaged
  decoded = wire.decode(intact) else fail :malformed
  if decoded.stream != @state.stream { fail :other_stream }
  if @state.output.has_ended { fail :ended }

  packet = decoded.packet
  if packet.newest() - packet.oldest() >= @state.solver.size { fail :too_wide }
  if packet.oldest() < @state.solver.start { fail :too_late }
  @state.accept(intact, packet)
}

// Returns the next part of the stream, or none if there's no more for now.
export fn Receiver.next_event(edit self) -> Event? {
  claim terminates

  // No byte comes twice or out of order, and no wanted one is passed over without a gap.
  claim if result is some(event) {
    leads(event, (old self).ledger(), from: (old self).position(), to: @position())
  } else {
    (old self).ledger().wants_none_in((old self).position(), @position())
  }

  // A byte is wanted until a chunk hands it over, and never after.
  claim every offset: Int {
    @wants(offset) == ((old self).wants(offset) and not hands_over(result, offset))
  }

  // Every byte is the one that was sent, a gap has all the wanted bytes around it up to the packets
  // that came, and the stream doesn't end early without a gap.
  claim every sent: Stream {
    if @hears(sent) and result is some(event) {
      tells_truth(event, sent, @ledger(), previous: (old self).last_event())
    }
  }

  // No gap has a packet that was determined while it was in the window, or that still could be.
  claim every sent: Stream {
    if @hears(sent) and result is some(:gap(gap)) {
      every number: PacketNumber {
        if gap.covers(number, sent) { @state.is_lost(number) }
      }
    }
  }

  // A packet that's determined is only ever held back for an earlier one that's in the window.
  claim every sent: Stream {
    every number: PacketNumber {
      if @hears(sent) and result is none and @state.is_due(number) {
        @position() >= sent.offset(number + 1)
          and if sent.has_ended() and number == sent.packets.size - 1 { @has_ended() }
      }
    }
  } by {
    reception.delivers_what_is_due(@state, sent, number)
  }

  // Once the stream is over, `end` comes, and nothing follows it.
  claim if result is some(event) {
    @last_event() == event and (old self).last_event() is not some(:end)
  } else {
    @last_event() == (old self).last_event() and @has_ended() == (@last_event() is some(:end))
  }

  claim @has_ended() == (old self).has_ended()

  @state.next_event()
}

// Call this when the pass is over. It gives up on the packets that are still missing, so that
// `next_event` returns all that's left, and then `end`.
export fn Receiver.finish(edit self) {
  claim terminates
  claim @has_ended()

  @state.finish()
}

// Returns a repair rate for a next pass with the same span and a similar link, or none if there's
// nothing to judge by. It only counts the latest window's packets once the stream is over.
// It leaves out any run of lost data packets that's longer than both twice the span and 32.
export fn Receiver.suggested_repair_rate(self) -> RepairRate? {
  claim terminates
  claim (result is none) == (@state.measured_loss().arrived == 0)
  claim if result is some(rate) { is_enough(rate, @state.measured_loss()) }

  @state.meter.suggested_rate()
}

// Returns a list of the bytes that `next_event` hasn't handed over, on this pass or earlier ones.
// You can call this at any time, but only save the list once the chunks so far are safely written.
export fn Receiver.want_list(self) -> List<u8> {
  claim terminates
  claim is_list(result) and every offset: Int { lists(result, offset) == @wants(offset) }
  claim recording_of(result) == @ledger().recording and limit_of(result) == @ledger().limit
  claim rate_of(result) == @suggested_repair_rate()

  @state.output.ledger.want_list(@suggested_repair_rate()).encode()
}
