// Takes whatever packets get through, rebuilds those that it can, and gives back the stream.

import ./core/solver { WindowSize }
import ./core/wire
import ./output { Event, leads }
import ./reception { Reception }
import ./settings { BadSetting, ReceiverSettings, RepairRate }

// Why a packet wasn't used. The receiver is left as it was, so carry on with the next packet.
pub type Refusal =
  // It's cut short, or its checksum is wrong.
  | damaged
  // It's intact, but isn't a packet that this library writes.
  | malformed
  | other_stream
  // It's about a packet that has left the window.
  | too_late
  // It's a repair that no window of this size could hold, so the two ends' settings disagree.
  | too_wide
  // The stream is over. That's usual for the repairs that follow the last data.
  | ended

pub type Receiver { state: Reception }
  claim every method except [next_event] { @position() == (old self).position() }

// How far into the stream the caller has read.
spec fn Receiver.position(self) -> Int { @state.output.position() }

export fn Receiver.new(settings: ReceiverSettings) -> Receiver fails BadSetting {
  claim if succeeds { result.position() == 0 }

  span = WindowSize.of(settings.span) else fail :span
  window = WindowSize.of(settings.window) else fail :window
  if window < span { fail :window }
  Receiver { state: Reception(settings.stream, span, window) }
}

// Takes one packet from the link. Packets may come in any order, more than once, and with padding
// after them. Call `next_event` afterward until it returns none, since events pile up otherwise.
export fn Receiver.push(edit self, bytes: [u8]) fails Refusal {
  claim if fails { identical(self, old self) }

  intact = wire.intact(bytes) else fail :damaged
  decoded = wire.decode(intact) else fail :malformed
  if decoded.stream != @state.stream { fail :other_stream }
  if @state.output.has_ended { fail :ended }

  packet = decoded.packet
  if packet.newest() - packet.oldest() >= @state.solver.size { fail :too_wide }
  if packet.oldest() < @state.solver.start { fail :too_late }
  @state.accept(intact, packet)
}

// Returns the next part of the stream, or none if there's no more for now.
export fn Receiver.next_event(edit self) -> Event? {
  // No byte comes twice or out of order, and none is passed over without a gap.
  claim if result is some(event) {
    leads(event, from: (old self).position(), to: @position())
  } else {
    @position() == (old self).position()
  }

  @state.next_event()
}

// Call this when the pass is over. It gives up on the packets that are still missing, so that
// `next_event` returns all that's left, and then `end`.
export fn Receiver.finish(edit self) { @state.finish() }

// Returns a repair rate for a next pass with the same span and a similar link, or none if there's
// nothing to judge by. It only counts the latest window's packets once the stream is over.
export fn Receiver.suggested_repair_rate(self) -> RepairRate? {
  claim (result is none) == (@state.meter.arrived == 0)
  claim if result is some(rate) { @state.meter.is_enough(rate) }

  @state.meter.suggested_rate()
}
