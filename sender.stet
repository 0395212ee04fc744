// Cuts a stream into data packets, and mixes repair packets in among them.

import masks { clear_first_set_bit, first_set_bit }
import random
import ./core/column { Column }
import ./core/layout { selection_of }
import ./core/packet_set { PacketNumber }
import ./core/solver { Boundary, WindowSize }
import ./core/stream { Stream, includes_its_data }
import ./core/wire { Data, Repair }
import ./core/xor { byte_at, xor_into }
import ./settings { BadSetting, RepairRate, SenderSettings }

// `finished` means that the stream has already been ended, and `stream_full` that it would need
// more than 2^32 data packets.
pub type SendError = finished | stream_full

type PayloadSize = Int where 1 <= it <= wire.max_payload_size

// The C header lists any `every method` claim as not proved, but a release does prove these.
pub type Sender {
  stream: u32,
  payload_size: PayloadSize,
  span: WindowSize,
  repair_rate: RepairRate,
  rng: random.Rng,
  // The bytes that don't fill a packet yet, and how many came before them.
  partial: List<u8> = [],
  offset: Size = 0,
  is_finished: Bool = false,
  // The data packets that haven't gone out yet, and the last `span` that have.
  waiting: Deque<List<u8>> = Deque(),
  recent: Deque<List<u8>> = Deque(),
  sent: Boundary = 0,
  // What `sent` was at the last repair.
  repaired: Boundary = 0,
  // The repairs that are due, in hundredths.
  credit: Size = 0,
  // All the bytes that have been pushed, and all the data packets.
  internal readonly history: ProofOnly<Stream>,
}
  // The data packets carry the bytes that were pushed, in order, and `partial` has the rest.
  claim @history.is_valid() and @history.id == @stream
  claim @history.packets.size == @next_number() and @history.has_ended() == @is_finished
  claim @offset == @history.packed() and @offset + @partial.size == @history.bytes.size
  claim appears_at(@history.bytes, @partial, @offset)
  claim @recent.size == min(@span, @sent) and (@sent > 0 or @credit == 0)
  claim every at in 0..@waiting.size { @waiting[at] == @history.packets[@sent + at] }
  claim every at in 0..@recent.size { @recent[at] == @history.packets[@oldest() + at] }
  claim every method { (old @history).grows_into(@history) }
  claim every method except [push, hold] { @history.bytes == (old @history).bytes }
  claim every method except [next_packet] { @sent == old @sent and @credit == old @credit }
  claim every method except [next_packet, extra_repair] { @repaired == old @repaired }
  claim every method { @span == old @span and @repair_rate == old @repair_rate }
  claim every method { @packet_size() == (old self).packet_size() }
  claim @packet_size() <= wire.max_packet_size
  claim @partial.size <= @payload_size and @offset <= @next_number() * wire.max_payload_size
  claim every packet in @waiting { packet.size <= wire.data_header_size + @payload_size }
  claim every packet in @recent { packet.size <= wire.data_header_size + @payload_size }
  claim @next_number() <= 1 << 32
  claim if @is_finished { @partial.size == 0 } else { @partial.size <= @capacity() }

spec fn Sender.packet_size(self) -> Int { wire.overhead(@span) + @payload_size }

// True if the stream could take this many more bytes, and still have a packet number for its end.
spec fn Sender.has_room_for(self, size: Int) -> Bool {
  numbers_left = (1 << 32) - 1 - @history.packets.size
  @history.bytes.size - @history.packed() + size <= numbers_left * @payload_size
}

// True if a repair stays within the span, so that a receiver with the same span can hold it, and
// has the newest packet and all those in the span from `unrepaired` on.
spec fn Sender.is_well_chosen(self, selected: [PacketNumber], unrepaired: Int) -> Bool {
  every number in selected { @sent - @span <= number < @sent } and every number: PacketNumber {
    if max(min(unrepaired, @sent - 1), @sent - @span) <= number < @sent { selected.has(number) }
  }
}

export fn Sender.new(settings: SenderSettings) -> Sender fails BadSetting {
  claim terminates
  claim if succeeds { result.packet_size() == settings.packet_size }
  claim if succeeds { result.history == Stream { id: settings.stream } }
  claim if succeeds {
    result.span == settings.span and result.repair_rate == settings.repair_rate
  }

  claim if succeeds { result.credit == 0 and result.repaired == 0 }
  claim succeeds
    == (1 <= settings.span <= 65_535
      and 0 <= settings.repair_rate <= 1000
      and 38 + (settings.span + 7) / 8 < settings.packet_size <= 65_535)

  // The setting that's blamed is one that's wrong.
  claim if fails setting {
    match setting {
      :packet_size => not 38 + (settings.span + 7) / 8 < settings.packet_size <= 65_535
      :span => not 1 <= settings.span <= 65_535
      :repair_rate => not 0 <= settings.repair_rate <= 1000
      :window => false
    }
  }

  span = WindowSize.of(settings.span) else fail :span
  repair_rate = RepairRate.of(settings.repair_rate) else fail :repair_rate
  overhead = wire.overhead(span)
  if not overhead < settings.packet_size <= wire.max_packet_size { fail :packet_size }

  Sender {
    stream: settings.stream,
    payload_size: settings.packet_size - overhead,
    span,
    repair_rate,
    rng: random.new(settings.stream),
    history: proof_only(Stream { id: settings.stream }),
  }
}

// Adds bytes to the stream. They're kept until `next_packet` has returned them, and those that
// don't fill a packet wait for more, or for `flush` or `finish`. If this fails, no byte was added.
export fn Sender.push(edit self, bytes: [u8]) fails SendError {
  claim terminates
  claim if fails { identical(self, old self) }
  claim if succeeds { @history.bytes == (old @history).bytes + bytes }

  // Only the bytes that don't fill a packet are held back.
  claim if succeeds {
    @history.bytes.size - @history.packed() < @payload_size and not @history.has_ended()
  }

  // It's only refused after the end, or if the packet numbers would run out.
  claim if (old @history).has_ended() {
    fails :finished
  } else if (old self).has_room_for(bytes.size) {
    succeeds
  } else {
    fails :stream_full
  }

  if @is_finished { fail :finished }
  if @partial.size + bytes.size > @capacity() { fail :stream_full }

  var rest = bytes
  while @partial.size + rest.size >= @payload_size {
    invariant not @is_finished and @partial.size + rest.size <= @capacity()
    invariant (old @history).grows_into(@history)

    room = @payload_size - @partial.size
    @hold(rest[..room])
    rest = rest[room..]
    @cut_packet()
  }

  @hold(rest)
}

// Makes a short packet of any bytes that are waiting to fill one.
export fn Sender.flush(edit self) {
  claim terminates
  claim @history.packed() == @history.bytes.size
  claim @history.has_ended() == (old @history).has_ended()

  if not @partial.is_empty() { @cut_packet() }
}

// Ends the stream. Go on calling `next_packet` until it returns none.
export fn Sender.finish(edit self) {
  claim terminates
  claim @history.packed() == @history.bytes.size and @history.has_ended()

  if @is_finished { return }
  @flush()
  @cut_packet()
}

// Returns the next packet to transmit, or none if there's nothing to send for now.
export fn Sender.next_packet(edit self) -> List<u8>? {
  claim terminates
  claim if result is some(packet) { packet.size <= @packet_size() }
  claim @history == old @history

  // Every data packet goes out, once and in order, and anything else is a repair that was due.
  claim if result is some(packet) {
    @history.includes(packet)
      and if layout.is_data(packet) {
        layout.number_of(packet) == old @sent and @sent == old @sent + 1
      } else {
        @sent == old @sent and @credit == old @credit - 100
      }
  } else {
    @sent == old @sent and @sent == @history.packets.size and @credit < 100
  }

  // No data goes ahead of a repair that's due. Each data packet earns the rate's share of a repair,
  // and the last earns a whole span's.
  claim if result is some(packet) and layout.is_data(packet) {
    earned = @credit - old @credit
    old @credit < 100
      and if @history.has_ended() and @sent == @history.packets.size {
        0 <= earned - @repair_rate * @span < 100
      } else {
        earned == @repair_rate
      }
  }

  claim if result is some(packet) and not layout.is_data(packet) {
    @is_well_chosen(selection_of(packet), unrepaired: old @repaired) and @repaired == @sent
  } else {
    @repaired == old @repaired
  }

  if @credit >= 100 {
    @credit -= 100
    return @extra_repair()
  }

  packet = try @waiting.pop_front()
  proof includes_its_data(@history, @sent)
  if @recent.size == @span { @recent.pop_front() }
  @recent.push_back(packet)
  @sent += 1

  // No data follows the last packet, so it earns all the repairs that would have covered it.
  is_last = @is_finished and @waiting.is_empty()
  @credit += if is_last { (@repair_rate * @span).round_up(100) } else { @repair_rate }
  packet
}

// Returns a repair beyond those that the rate calls for, or none if no data has gone out yet. Use
// it when the link would be idle, so that a recent loss needn't wait for more data to be repaired.
export fn Sender.extra_repair(edit self) -> List<u8>? {
  claim terminates
  claim if result is some(packet) { packet.size <= @packet_size() }
  claim @history == old @history and @credit == old @credit
  claim (result is none) == (@sent == 0)
  claim if result is some(packet) { @history.includes(packet) and not layout.is_data(packet) }
  claim if result is some(packet) {
    @is_well_chosen(selection_of(packet), unrepaired: old @repaired) and @repaired == @sent
  } else {
    @repaired == old @repaired
  }

  if @recent.is_empty() { return none }

  selected = @select()
  sum = @sum_of(selected)
  @repaired = @sent
  wire.encode_repair(@stream, Repair { selected, sum })
}

// The number of the first packet in `recent`.
fn Sender.oldest(self) -> Int { @sent - @recent.size }

fn Sender.sum_of(self, selected: [PacketNumber]) -> List<u8> {
  proved require every number in selected { @oldest() <= number < @sent }
  claim result.size <= wire.data_header_size + @payload_size
  claim @history.adds_up(selected, result)

  var sum = List<u8>()
  for at, number in selected {
    invariant every sent: Column {
      if @history.has_column(sent) { byte_at(sum, sent.at) == sent.sum(selected[..at]) }
    }

    xor_into(edit sum, @recent[number - @oldest()])
  }

  sum
}

// Selects every packet that no repair has covered yet, so that the next repair always makes up for
// a lone loss. A random half of the older ones make the equations independent. The newest is always
// in, so that each repair tells the receiver how far the stream has got.
fn Sender.select(edit self) -> List<PacketNumber> {
  proved require @recent.size > 0
  claim wire.is_selection(result) and every number in result { @oldest() <= number < @sent }
  claim @is_well_chosen(result, unrepaired: @repaired)

  first = @oldest()
  fresh = max(first, min(@repaired, @sent - 1))

  var selected = List<PacketNumber>()
  selected.reserve(@recent.size)
  for block in first..fresh by 64 {
    var coins = @rng.next()
    while coins != 0 and block + first_set_bit(coins) < fresh {
      invariant every number in selected {
        first <= number < min(block + first_set_bit(coins), fresh)
      }

      selected.push(block + first_set_bit(coins))
      coins = clear_first_set_bit(coins)
    }
  }

  for number in fresh..@sent { selected.push(number) }
  selected
}

fn Sender.next_number(self) -> Int { @sent + @waiting.size }

// Returns how many bytes the unused packet numbers could carry. The last is kept to mark the end.
fn Sender.capacity(self) -> Int { ((1 << 32) - 1 - @next_number()) * @payload_size }

fn Sender.hold(edit self, bytes: [u8]) {
  proved require not @is_finished, @partial.size + bytes.size <= min(@payload_size, @capacity())
  claim @history == (old @history).with_bytes(bytes) and @partial == old @partial + bytes

  @partial.extend(bytes)
  @history = proof_only(@history.with_bytes(bytes))
}

// An empty packet marks the end of the stream, and is repaired like any other.
fn Sender.cut_packet(edit self) {
  proved require not @is_finished
  claim @is_finished == (old @partial.size == 0) and @partial.size == 0
  claim @next_number() == (old self).next_number() + 1

  data = Data { number: @next_number(), offset: @offset, payload: @partial }
  packet = wire.encode_data(@stream, data)
  @history = proof_only(@history.with_packet(packet))
  @waiting.push_back(packet)
  @is_finished = @partial.is_empty()
  @offset += @partial.size
  @partial.clear()
}
