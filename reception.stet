// What a receiver does with the packets that it accepts: it moves the window, solves for the
// missing packets, and delivers them or gives up on them.

import ./core/evidence { newest_in }
import ./core/layout { unpadded }
import ./core/packet_set { PacketNumber, PacketSet }
import ./core/recovery { accounts_for }
import ./core/solver { Boundary, Solver, WindowSize }
import ./core/stream { Stream, includes_its_data, is_rebuilt }
import ./core/wire { Data, Packet }
import ./loss_meter { LossMeter }
import ./output { Event, Output }

// These claims hold even partway through a call from C. Receiver has those that hold between calls.
pub type Reception {
  pub readonly stream: u32,
  pub readonly solver: Solver,
  pub readonly output: Output = Output(),
  // The first packet that hasn't been delivered or given up on.
  awaited: Boundary = 0,
  // One more than the highest number that any packet has mentioned.
  pub readonly heard: Boundary = 0,
  // The data packets in the window that came over the link. The meter is told as they age out, so
  // one that's only late isn't counted as lost.
  arrived: PacketSet = PacketSet(),
  pub readonly meter: LossMeter,
  // Every packet that has been accepted, without its padding.
  pub readonly accepted: ProofOnly<List<List<u8>>> = proof_only([]),
}
  claim every sent: Stream {
    if @is_from(sent) { @solver.is_true_of(sent) and @output.is_true_of(sent) }
  }
  claim accounts_for(@solver, @accepted)
  claim every method { @stream == old @stream and @solver.size == old @solver.size }
  claim every method except [accept, learn] { @accepted == old @accepted }
  claim every method except [next_event] { @output.last_read == old @output.last_read }
  claim @solver.start <= min(@awaited, @heard) and @meter.recorded() <= @solver.start
  claim every method except [next_event] { @output.position() == (old @output).position() }

// True if every packet that has been accepted is one of this stream's.
pub spec fn Reception.is_from(self, sent: Stream) -> Bool { sent.explains(@stream, @accepted) }

pub fn Reception.new(stream: u32, span: WindowSize, window: WindowSize) -> Reception {
  solver = Solver(window)
  proof recovery.accounts_for_none(solver)
  Reception { stream, solver, meter: LossMeter(span) }
}

// Takes a packet, both as its bytes and as what they were decoded to.
pub fn Reception.accept(edit self, bytes: [u8], packet: Packet) {
  proved require packet.is_in(bytes)
  proved require @solver.start <= packet.oldest(), packet.newest() - packet.oldest() < @solver.size
  claim @accepted == old @accepted + [bytes] and @heard == max(old @heard, newest_in(bytes) + 1)
  claim @solver.start
    == if @output.has_ended {
      @heard
    } else {
      max(old @solver.start, newest_in(bytes) + 1 - @solver.size)
    }

  @make_room_for(packet.newest())
  @learn(bytes, packet)
  while @awaited < @heard and @solver.get(@awaited) is not none { @pass_awaited() }
  if @output.has_ended { @finish() }
}

pub fn Reception.next_event(edit self) -> Event? { @output.next() }

pub fn Reception.finish(edit self) {
  @age_out_before(@heard)
  @meter.end_run()
  @output.cut_off(@heard)
}

fn Reception.make_room_for(edit self, newest: PacketNumber) {
  claim @solver.start == max(old @solver.start, newest + 1 - @solver.size)

  @heard = max(@heard, newest + 1)
  if newest >= @solver.end() { @age_out_before(newest + 1 - @solver.size) }
}

// Gives the solver a packet that's within its window.
fn Reception.learn(edit self, bytes: [u8], packet: Packet) {
  proved require packet.is_in(bytes)
  proved require @solver.start <= packet.oldest(), packet.newest() < @solver.end()
  claim @accepted == old @accepted + [bytes] and @solver.start == old @solver.start

  match packet {
    :data(data) => {
      @solver.add_packet(data.number, bytes)
      if not @arrived.has(data.number) { @arrived.toggle(data.number) }
    }
    :repair(repair) => @solver.add_sum(repair.selected, repair.sum)
  }

  proof recovery.accounts_after_adding(old @solver, @solver, @accepted, bytes)
  @accepted = proof_only(@accepted + [bytes])
}

fn Reception.age_out_before(edit self, start: Boundary) {
  proved require @solver.start <= start <= @heard
  claim @solver.start == start

  // After an outage, most of the packets to give up on were never in the window.
  until = min(start, @solver.end())
  while @awaited < until { @pass_awaited() }
  @awaited = max(@awaited, start)

  for number in @solver.start..until {
    invariant @meter.recorded() <= number

    if @arrived.has(number) {
      @arrived.toggle(number)
      @meter.record_arrival()
    } else {
      @meter.record_losses(1)
    }
  }

  @meter.record_losses(start - until)
  @solver.slide_to(start)
  proof recovery.accounts_after_slide(old @solver, @solver, @accepted)
}

// Delivers the awaited packet if it's known, and moves on to the next either way.
fn Reception.pass_awaited(edit self) {
  proved require @awaited < @heard

  if known_data(@solver, @stream, @awaited) is some(data) { @output.deliver(data) }
  @awaited += 1
}

// Reads a data packet that was received or solved for.
fn known_data(solver: Solver, stream: u32, number: Boundary) -> Data? {
  claim if result is some(data) { data.number == number }
  claim every sent: Stream {
    if sent.is_valid() and sent.id == stream and solver.is_true_of(sent) {
      if result is some(data) { data.is_from(sent) } else { not solver.knows(number) }
    }
  }

  bytes = try solver.get(number)
  prove every sent: Stream {
    if sent.is_valid() and solver.is_true_of(sent) {
      unpadded(bytes) == sent.packets[number] and sent.fits(sent.packets[number], number)
    }
  } by {
    is_rebuilt(sent, number, bytes)
    includes_its_data(sent, number)
  }

  // A rebuilt packet fails these checks if its equations mixed two senders' packets.
  decoded = try wire.decode(try wire.intact(bytes))
  :data(data) = decoded.packet else return none
  if decoded.stream == stream and data.number == number { data } else { none }
}
