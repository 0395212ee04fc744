// What the loss on a link is, for claims to use. It shares no code or constant with the meter.

import ./layout { is_data, number_of }

// `run` is the losses since the last arrival, which aren't in `lost` yet.
pub spec data Tally { span: Int, arrived: Int = 0, lost: Int = 0, run: Int = 0 }

pub spec fn Tally.with_losses(self, count: Int) -> Tally { Tally { ..self, run: @run + count } }

pub spec fn Tally.with_arrival(self) -> Tally { Tally { ..@closed(), arrived: @arrived + 1 } }

// Every loss counts, unless it's part of an outage.
pub spec fn Tally.closed(self) -> Tally {
  is_outage = @run > 2 * @span and @run > 32
  Tally { ..self, lost: if is_outage { @lost } else { @lost + @run }, run: 0 }
}

pub spec fn has_arrived(packets: [List<u8>], number: Int) -> Bool {
  any packet in packets { is_data(packet) and number_of(packet) == number }
}

// The tally of the data packets before `end`, if just these packets came over the link.
pub spec fn tally_of(packets: [List<u8>], span: Int, end: Int) -> Tally {
  claim result.span == span

  if end <= 0 { return Tally { span } }
  earlier = tally_of(packets, span, end - 1)
  if has_arrived(packets, end - 1) { earlier.with_arrival() } else { earlier.with_losses(1) }
}

pub proof fn silence_is_loss(packets: [List<u8>], span: Int, from: Size, to: Size) {
  require from <= to, every number in from..to { not has_arrived(packets, number) }
  decreases to
  claim tally_of(packets, span, to) == tally_of(packets, span, from).with_losses(to - from)

  if from < to { silence_is_loss(packets, span, from, to - 1) }
}

pub proof fn later_packet_changes_nothing(
  packets: [List<u8>],
  packet: List<u8>,
  span: Int,
  end: Size,
) {
  require not is_data(packet) or number_of(packet) >= end
  claim tally_of(packets + [packet], span, end) == tally_of(packets, span, end)

  if end > 0 { later_packet_changes_nothing(packets, packet, span, end - 1) }
}
