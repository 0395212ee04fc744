// Takes whatever packets get through, rebuilds those that it can, and gives back the stream.

import ./core/packet_set { PacketNumber, PacketSet }
import ./core/solver { Boundary, Solver, WindowSize }
import ./core/wire { Packet }
import ./loss_meter { LossMeter }
import ./output { Event, Output, leads }
import ./settings { BadSetting, ReceiverSettings, RepairRate }

// Why a packet wasn't used. The receiver is left as it was, so carry on with the next packet.
pub type Refusal =
  // It's cut short, or its checksum is wrong.
  | damaged
  // It's intact, but isn't a packet that this library writes.
  | malformed
  | other_stream
  // It's about a packet that has left the window.
  | too_late
  // It's a repair that no window of this size could hold, so the two ends' settings disagree.
  | too_wide
  // The stream is over. That's usual for the repairs that follow the last data.
  | ended

pub type Receiver {
  stream: u32,
  solver: Solver,
  output: Output = Output(),
  // The first packet that hasn't been delivered or given up on.
  awaited: Boundary = 0,
  // One more than the highest number that any packet has mentioned.
  heard: Boundary = 0,
  // The data packets in the window that came over the link. The meter is told as they age out, so
  // one that's only late isn't counted as lost.
  arrived: PacketSet = PacketSet(),
  meter: LossMeter,
}
  claim @solver.start <= min(@awaited, @heard) and @meter.recorded() <= @solver.start
  claim every method except [next_event] { @position() == (old self).position() }

// How far into the stream the caller has read.
spec fn Receiver.position(self) -> Int { @output.position() }

export fn Receiver.new(settings: ReceiverSettings) -> Receiver fails BadSetting {
  claim if succeeds { result.position() == 0 }

  span = WindowSize.of(settings.span) else fail :span
  window = WindowSize.of(settings.window) else fail :window
  if window < span { fail :window }
  Receiver { stream: settings.stream, solver: Solver(window), meter: LossMeter(span) }
}

// Takes one packet from the link. Packets may come in any order, more than once, and with padding
// after them. Call `next_event` afterward until it returns none, since events pile up otherwise.
export fn Receiver.push(edit self, bytes: [u8]) fails Refusal {
  claim if fails { identical(self, old self) }

  intact = wire.intact(bytes) else fail :damaged
  decoded = wire.decode(intact) else fail :malformed
  if decoded.stream != @stream { fail :other_stream }
  if @output.has_ended { fail :ended }

  match decoded.packet {
    :data(data) => {
      @admit(data.number, data.number)
      @solver.add_packet(data.number, intact)
      if not @arrived.has(data.number) { @arrived.toggle(data.number) }
    }
    :repair(repair) => {
      @admit(repair.selected[0], repair.selected[repair.selected.size - 1])
      @solver.add_sum(repair.selected, repair.sum)
    }
  }

  while @awaited < @heard and @solver.get(@awaited) is not none { @pass_awaited() }
  if @output.has_ended { @finish() }
}

// Returns the next part of the stream, or none if there's no more for now.
export fn Receiver.next_event(edit self) -> Event? {
  // No byte comes twice or out of order, and none is passed over without a gap.
  claim if result is some(event) {
    leads(event, from: (old self).position(), to: @position())
  } else {
    @position() == (old self).position()
  }

  @output.next()
}

// Call this when the pass is over. It gives up on the packets that are still missing, so that
// `next_event` returns all that's left, and then `end`.
export fn Receiver.finish(edit self) {
  @age_out_before(@heard)
  @meter.end_run()
  @output.cut_off(@heard)
}

// Returns a repair rate for a next pass with the same span and a similar link, or none if there's
// nothing to judge by. It only counts the latest window's packets once the stream is over.
export fn Receiver.suggested_repair_rate(self) -> RepairRate? {
  claim (result is none) == (@meter.arrived == 0)
  claim if result is some(rate) { @meter.is_enough(rate) }

  @meter.suggested_rate()
}

// Makes the window include the packets from `oldest` to `newest`, or else changes nothing.
fn Receiver.admit(edit self, oldest: PacketNumber, newest: PacketNumber) fails Refusal {
  proved require oldest <= newest
  claim if succeeds { @solver.start <= oldest and newest < @solver.end() }
  claim if fails { identical(self, old self) }

  if newest - oldest >= @solver.size { fail :too_wide }
  if oldest < @solver.start { fail :too_late }

  @heard = max(@heard, newest + 1)
  if newest >= @solver.end() { @age_out_before(newest + 1 - @solver.size) }
}

fn Receiver.age_out_before(edit self, start: Boundary) {
  proved require @solver.start <= start <= @heard
  claim @solver.start == start

  // After an outage, most of the packets to give up on were never in the window.
  until = min(start, @solver.end())
  while @awaited < until { @pass_awaited() }
  @awaited = max(@awaited, start)

  for number in @solver.start..until {
    invariant @meter.recorded() <= number

    if @arrived.has(number) {
      @arrived.toggle(number)
      @meter.record_arrival()
    } else {
      @meter.record_losses(1)
    }
  }

  @meter.record_losses(start - until)
  @solver.slide_to(start)
}

// Delivers the awaited packet if it's known, and moves on to the next either way.
fn Receiver.pass_awaited(edit self) {
  proved require @awaited < @heard

  // A rebuilt packet fails these checks if its equations mixed two senders' packets.
  if @solver.get(@awaited) is some(bytes)
      and wire.intact(bytes) is some(intact)
      and wire.decode(intact) is some(decoded)
      and decoded.stream == @stream
      and decoded.packet is :data(data)
      and data.number == @awaited {
    @output.deliver(data)
  }

  @awaited += 1
}
