// What a receiver does with the packets that it accepts: it moves the window, solves for the
// missing packets, and delivers them or gives up on them.

import ./core/evidence { determines, heard_of, is_owed, window_start }
import ./core/layout { unpadded }
import ./core/packet_set { PacketNumber, PacketSet }
import ./core/recovery { accounts_for }
import ./core/solver { Boundary, Solver, WindowSize }
import ./core/stream { Stream, is_rebuilt }
import ./core/tally { Tally, has_arrived, tally_of }
import ./core/wire { Data, Packet }
import ./ledger { Ledger }
import ./loss_meter { LossMeter }
import ./output { Event, Output }
import ./repair_counts { RepairCounts }
import ./want_list { WantList }

// These claims hold even partway through a call from C. Receiver has those that hold between calls.
pub type Reception {
  pub readonly stream: u32,
  pub readonly solver: Solver,
  pub readonly output: Output,
  // The first packet that hasn't been delivered or given up on.
  awaited: Boundary = 0,
  // One more than the highest number that any packet has mentioned.
  pub readonly heard: Boundary = 0,
  // The data packets in the window that came over the link. The meter is told as they age out, so
  // one that's only late isn't counted as lost.
  arrived: PacketSet = PacketSet(),
  // The repairs that came after each packet in the window, which the meter is told along with it.
  repairs: RepairCounts,
  pub readonly meter: LossMeter,
  // Every packet that has been accepted, without its padding.
  pub readonly accepted: ProofOnly<List<List<u8>>> = proof_only([]),
}
  claim every sent: Stream {
    if @is_from(sent) { @solver.is_true_of(sent) and @output.is_true_of(sent) }
  }
  claim every sent: Stream {
    if @is_from(sent) {
      @output.has_ended == @output.has_all_of(sent) or (@output.has_ended and @awaited == @heard)
    }
  }
  claim @output.next_packet <= @awaited <= @heard
  claim accounts_for(@solver, @accepted)
  claim every n: PacketNumber {
    if n >= @solver.start { @arrived.contains(n) == has_arrived(@accepted, n) }
  }
  claim every n: PacketNumber {
    if has_arrived(@accepted, n) { n < @solver.end() }
  }
  claim @meter.tally() == tally_of(@accepted, @meter.span, @solver.start)
    or (@output.has_ended and @solver.start == @heard and @meter.tally() == @measured_loss())
  claim every method {
    @stream == old @stream and @solver.size == old @solver.size and @meter.span == old @meter.span
  }
  claim every method except [accept, learn] { @accepted == old @accepted }
  claim every method except [next_event] { @output.last_read == old @output.last_read }
  claim @solver.start <= min(@awaited, @heard) and @meter.recorded() <= @solver.start
  claim every method except [next_event] { @output.position == old @output.position }
  claim every method except [next_event] { @output.ledger.keeps(old @output.ledger) }

// True if every packet that has been accepted is one of this stream's.
pub spec fn Reception.is_from(self, sent: Stream) -> Bool { sent.explains(@stream, @accepted) }

// True if a packet is in a gap that the caller hasn't read, or will be in the next one.
spec fn Reception.has_given_up_on(self, number: Int) -> Bool {
  @output.reports_lost(number) or @output.next_packet <= number < @awaited
}

// True if a packet wasn't determined in time, and now it's too late.
pub spec fn Reception.is_lost(self, number: PacketNumber) -> Bool {
  (@output.has_ended or number < window_start(@accepted, @solver.size))
    and not is_owed(@accepted, @solver.size, number)
}

// True if a packet was determined in time, and no earlier one is still being waited for.
pub spec fn Reception.is_due(self, number: PacketNumber) -> Bool {
  is_owed(@accepted, @solver.size, number)
    and (@output.has_ended or every earlier: PacketNumber {
      if window_start(@accepted, @solver.size) <= earlier < number {
        determines(@accepted, earlier)
      }
    })
}

// The loss among the packets that have left the window, which is all of them once the stream is
// over.
pub spec fn Reception.measured_loss(self) -> Tally {
  if @output.has_ended {
    tally_of(@accepted, @meter.span, heard_of(@accepted)).closed()
  } else {
    tally_of(@accepted, @meter.span, window_start(@accepted, @solver.size))
  }
}

// What holds between calls from C.
pub spec fn Reception.is_at_rest(self) -> Bool {
  @heard == heard_of(@accepted)
    and @solver.start
      == (if @output.has_ended { @heard } else { window_start(@accepted, @solver.size) })
    and (@awaited == @heard or not @solver.knows(@awaited))
    and @gives_up_only_on_lost()
    and @meter.tally() == @measured_loss()
}

spec fn Reception.gives_up_only_on_lost(self) -> Bool {
  every sent: Stream {
    every n: PacketNumber {
      if @is_from(sent) and @has_given_up_on(n) { @is_lost(n) }
    }
  }
}

pub proof fn delivers_what_is_due(state: Reception, sent: Stream, number: PacketNumber) {
  require state.is_at_rest(), state.is_from(sent), state.is_due(number)
  claim number < state.output.next_packet
  claim sent.offset(number + 1) <= sent.offset(state.output.next_packet)

  recovery.knows_what_is_determined(state.solver, state.accepted)
  evidence.unheard_is_undetermined(state.accepted, number)
  prove if state.awaited < state.heard { not determines(state.accepted, state.awaited) }
}

pub fn Reception.new(
  stream: u32,
  span: WindowSize,
  window: WindowSize,
  take list: WantList,
) -> Reception {
  proved require list.is_valid()
  claim result.is_at_rest()

  Reception {
    stream,
    solver: Solver(window),
    output: Output(Ledger(list)),
    repairs: RepairCounts(window),
    meter: LossMeter(span),
  }
}

// Takes a packet, both as its bytes and as what they were decoded to.
pub fn Reception.accept(edit self, bytes: [u8], packet: Packet) {
  proved require packet.is_in(bytes)
  proved require @solver.start <= packet.oldest(), packet.newest() - packet.oldest() < @solver.size
  proved require @is_at_rest(), not @output.has_ended
  claim @accepted == old @accepted + [bytes] and @is_at_rest()
  claim every sent: Stream {
    if @is_from(sent) { @output.has_ended == @output.has_all_of(sent) }
  }

  @heard = max(@heard, packet.newest() + 1)
  if @heard > @solver.end() { @age_out_before(@heard - @solver.size) }
  @learn(bytes, packet)
  prove @accepted[..@accepted.size - 1] == old @accepted
  prove @heard == heard_of(@accepted) and @solver.start == window_start(@accepted, @solver.size)
  prove every sent: Stream {
    if @is_from(sent) { (old self).is_from(sent) }
  }

  @pass_known()
  if @output.has_ended { @finish() }
}

pub fn Reception.next_event(edit self) -> Event? { @output.next() }

pub fn Reception.finish(edit self) {
  proved require @heard == heard_of(@accepted), @gives_up_only_on_lost()
  claim @is_at_rest() and @output.has_ended
  claim if old @output.has_ended { @output.next_packet == old @output.next_packet }

  @age_out_before(@heard)
  @meter.end_run()
  @output.cut_off(@heard)
  prove every n: PacketNumber {
    if n >= @heard { not determines(@accepted, n) }
  } by {
    evidence.unheard_is_undetermined(@accepted, n)
  }
}

// Delivers the known packets that aren't waiting for an earlier one.
fn Reception.pass_known(edit self) {
  proved require @gives_up_only_on_lost()
  claim @follows(old self) and @gives_up_only_on_lost()
  claim @awaited == @heard or not @solver.knows(@awaited)

  while @awaited < @heard and @solver.get(@awaited) is not none { @pass_awaited() }
}

// Gives the solver a packet that's within its window.
fn Reception.learn(edit self, bytes: [u8], packet: Packet) {
  proved require packet.is_in(bytes)
  proved require @solver.start <= packet.oldest(), packet.newest() < min(@solver.end(), @heard)
  claim @accepted == old @accepted + [bytes] and @solver.start == old @solver.start

  match packet {
    :data(data) => {
      @solver.add_packet(data.number, bytes)
      if not @arrived.has(data.number) { @arrived.toggle(data.number) }
    }
    :repair(repair) => {
      @solver.add_sum(repair.selected, repair.sum)
      @repairs.add_after(packet.newest())
    }
  }

  proof recovery.accounts_after_adding(old @solver, @solver, @accepted, bytes)
  proof tally.later_packet_changes_nothing(@accepted, bytes, @meter.span, @solver.start)
  @accepted = proof_only(@accepted + [bytes])
}

fn Reception.age_out_before(edit self, start: Boundary) {
  proved require @solver.start <= start <= @heard
  claim @solver.start == start and @heard == old @heard
  claim if old @output.has_ended { identical(@output, old @output) }
  claim every sent: Stream {
    if @is_from(sent) and not old @output.has_ended {
      @output.has_ended == @output.has_all_of(sent)
    }
  }

  claim every sent: Stream {
    every n: PacketNumber {
      if @is_from(sent) and @has_given_up_on(n) {
        (old self).has_given_up_on(n) or (n < start and not determines(@accepted, n))
      }
    }
  }

  proof recovery.knows_what_is_determined(@solver, @accepted)

  // After an outage, most of the packets to give up on were never in the window.
  until = min(start, @solver.end())
  while @awaited < until {
    invariant @follows(old self) and @awaited <= max(old @awaited, until)

    @pass_awaited()
  }

  @awaited = max(@awaited, start)

  for number in @solver.start..until {
    invariant @meter.recorded() <= number and @meter.span == old @meter.span
    invariant @meter.tally()
      == if number == @solver.start {
        (old @meter).tally()
      } else {
        tally_of(@accepted, @meter.span, number)
      }

    invariant every n: PacketNumber {
      if n >= number { @arrived.contains(n) == has_arrived(@accepted, n) }
    }

    repairs = @repairs.remove(number)
    if @arrived.has(number) {
      @arrived.toggle(number)
      @meter.record_arrival(repairs)
    } else {
      @meter.record_losses(1, repairs)
    }
  }

  @meter.record_losses(start - until, repairs: 0)
  proof tally.silence_is_loss(@accepted, @meter.span, until, start)
  @solver.slide_to(start)
  proof recovery.accounts_after_slide(old @solver, @solver, @accepted)
}

// True if all that has happened since `before` is that some packets were passed, and of those, the
// ones that were known were delivered.
spec fn Reception.follows(self, before: Reception) -> Bool {
  identical(@solver, before.solver)
    and identical(@meter, before.meter)
    and identical(@arrived, before.arrived)
    and @output.ledger.keeps(before.output.ledger)
    and @accepted == before.accepted
    and @heard == before.heard
    and @stream == before.stream
    and @awaited >= before.awaited
    and (not before.output.has_ended or identical(@output, before.output))
    and every sent: Stream {
      if @is_from(sent) {
        (before.output.has_ended or @output.has_ended == @output.has_all_of(sent))
          and every n: PacketNumber {
            if @has_given_up_on(n) {
              before.has_given_up_on(n) or (before.awaited <= n < @awaited and not @solver.knows(n))
            }
          }
      }
    }
}

// Delivers the awaited packet if it's known, and moves on to the next either way.
fn Reception.pass_awaited(edit self) {
  proved require @awaited < @heard
  claim @follows(old self) and @awaited == old @awaited + 1

  if known_data(@solver, @stream, @awaited) is some(data) { @output.deliver(data) }
  @awaited += 1
}

// Reads a data packet that was received or solved for.
fn known_data(solver: Solver, stream: u32, number: Boundary) -> Data? {
  claim if result is some(data) { data.number == number }
  claim every sent: Stream {
    if sent.is_valid() and sent.id == stream and solver.is_true_of(sent) {
      if result is some(data) { data.is_from(sent) } else { not solver.knows(number) }
    }
  }

  bytes = try solver.get(number)
  prove every sent: Stream {
    if sent.is_valid() and solver.is_true_of(sent) {
      unpadded(bytes) == sent.packets[number] and sent.fits(sent.packets[number], number)
    }
  } by {
    is_rebuilt(sent, number, bytes)
  }

  // A rebuilt packet fails these checks if its equations mixed two senders' packets.
  decoded = try wire.decode(try wire.intact(bytes))
  :data(data) = decoded.packet else return none
  if decoded.stream == stream and data.number == number { data } else { none }
}
