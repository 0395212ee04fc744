// Cuts a stream into data packets, and mixes repair packets in among them.

import masks { clear_first_set_bit, first_set_bit }
import random
import ./core/byte_set { ByteSet, Position, no_end }
import ./core/column { Column }
import ./core/layout { selection_of }
import ./core/list_layout { is_list, limit_of, lists }
import ./core/packet_set { PacketNumber }
import ./core/solver { Boundary, WindowSize }
import ./core/stream { Stream, includes_its_data, packets_for }
import ./core/wire { Data, Offset, Repair }
import ./core/xor { byte_at, xor_into }
import ./settings { BadSetting, RepairRate, SenderSettings }
import ./want_list { WantList }

// Why a push or a skip was refused. The sender is left as it was.
pub type SendError =
  // The stream has already been ended.
  | finished
  // It would need more than 2^32 data packets, or reach 2^48 bytes.
  | stream_full
  // It would go past the length that the sender's list has.
  | past_length
  | skips_backward
  | skips_wanted

type PayloadSize = Int where 1 <= it <= wire.max_payload_size

// The call that ends a stream.
type Ending = finish | wind_up

// The C header lists any `every method` claim as not proved, but a release does prove these.
pub type Sender {
  stream: u32,
  payload_size: PayloadSize,
  span: WindowSize,
  repair_rate: RepairRate,
  rng: random.Rng,
  // The bytes to transmit, and the recording's length, or `no_end` if that isn't known.
  wanted: ByteSet,
  limit: Position,
  // The bytes that don't fill a packet yet, and how many came before them.
  partial: List<u8> = [],
  offset: Offset = 0,
  // Where their packet will end, or 0 if there are none. It spares a small push any other work.
  packet_end: Position = 0,
  is_finished: Bool = false,
  // The data packets that haven't gone out yet, and the last `span` that have.
  waiting: Deque<List<u8>> = Deque(),
  recent: Deque<List<u8>> = Deque(),
  sent: Boundary = 0,
  // What `sent` was at the last repair.
  repaired: Boundary = 0,
  // The repairs that are due, in hundredths.
  credit: Size = 0,
  // All the bytes that have been pushed, and all the data packets that weren't dropped.
  internal readonly history: ProofOnly<Stream>,
}
  // The data packets carry the wanted bytes that were pushed, in order, and `partial` has the rest.
  claim @history.is_valid() and @history.id == @stream
  claim @history.packets.size == @next_number() and @history.has_ended() == @is_finished
  claim identical(@history.wanted, @wanted) and @history.limit == @limit
  claim @position() == @history.bytes.size and @position() <= @limit and @position() < no_end
  claim if @history.is_wound_up {
    @is_finished and @waiting.size <= 1
  } else {
    @history.is_packed_to(@offset) and not @history.is_unfinished
  }
  claim @is_finished or @history.packed() <= @offset
  claim @history.carries(@partial, @offset)
  claim if @partial.size == 0 {
    @packet_end == 0
  } else {
    @position() < @packet_end <= @offset + @payload_size
      and @wanted.has_all_in(@offset, @packet_end)
  }
  claim @recent.size == min(@span, @sent) and (@sent > 0 or @credit == 0)
  claim every at in 0..@waiting.size { @waiting[at] == @history.packets[@sent + at] }
  claim every at in 0..@recent.size { @recent[at] == @history.packets[@oldest() + at] }
  // Only `wind_up` drops a packet, and never one that was taken. No call moves a marked end.
  claim every method { (old self).taken().grows_into(@taken()) }
  claim every method except [wind_up, end_stream] {
    (old @history).grows_into(@history) and @history.is_wound_up == (old @history).is_wound_up
  }
  claim every method {
    if (old @history).has_ended() {
      @history.has_ended() and @history.length() == (old @history).length()
    }
  }
  claim every method except [push, skip_to, pass_over, hold, cut_packet] {
    @history.bytes == (old @history).bytes
  }
  claim every method except [next_packet] { @sent == old @sent and @credit == old @credit }
  claim every method except [next_packet, extra_repair] { @repaired == old @repaired }
  claim every method { @span == old @span and @repair_rate == old @repair_rate }
  claim every method { @packet_size() == (old self).packet_size() }
  claim @packet_size() <= wire.max_packet_size
  claim @partial.size < @payload_size
  claim every packet in @waiting { packet.size <= wire.data_header_size + @payload_size }
  claim every packet in @recent { packet.size <= wire.data_header_size + @payload_size }
  claim @next_number() <= 1 << 32
  claim if @is_finished { @partial.size == 0 } else { min(@partial.size, 1) <= @numbers_left() }

// The stream as far as `next_packet` has returned it.
internal spec fn Sender.taken(self) -> Stream { @history.with_first(@sent) }

internal spec fn Sender.repairs_due(self) -> Int { @credit / 100 }

internal spec fn Sender.repairs_for_span(self) -> Int { (@repair_rate * @span + 99) / 100 }

// True if the end has been taken, or is the only data packet left.
internal spec fn Sender.is_closing(self) -> Bool {
  @history.has_ended() and @history.packets.size <= @sent + 1
}

// How many packets such a sender has left.
internal spec fn Sender.closing_packets(self) -> Int {
  @repairs_due() + if @sent < @history.packets.size { 1 + @repairs_for_span() } else { 0 }
}

spec fn Sender.packet_size(self) -> Int { wire.overhead(@span) + @payload_size }

// True if the stream could take this many more bytes, and still have a packet number for its end.
spec fn Sender.has_room_for(self, size: Int) -> Bool {
  numbers_left = (1 << 32) - 1 - @history.packets.size
  end = @history.bytes.size + size
  end < 1 << 48 and @packets_in(@offset, end) <= numbers_left
}

spec fn Sender.packets_in(self, from: Int, to: Int) -> Int {
  packets_for(@wanted, @payload_size, from, to, room: 0)
}

// True if each data packet from this one on is full, or ends a range.
spec fn Sender.fills_packets_from(self, first: Int) -> Bool {
  every number in first..@history.packets.size {
    end = @history.offset(number + 1)
    end - @history.start(number) == @payload_size or not @wanted.has(end)
  }
}

// True of a sender that has these settings, and hasn't done anything yet.
spec fn Sender.is_new(self, settings: SenderSettings) -> Bool {
  @history.id == settings.stream
    and @history.bytes.size == 0
    and @history.packets.size == 0
    and @packet_size() == settings.packet_size
    and @span == settings.span
    and @repair_rate == settings.repair_rate
    and @credit == 0
    and @repaired == 0
}

// The first setting that's wrong, if any.
spec fn wrong_setting(settings: SenderSettings) -> BadSetting? {
  if not 1 <= settings.span <= 65_535 { return :span }
  if not 0 <= settings.repair_rate <= 1000 { return :repair_rate }
  if 38 + (settings.span + 7) / 8 < settings.packet_size <= 65_535 { none } else { :packet_size }
}

// True if a repair stays within the span, so that a receiver with the same span can hold it, and
// has the newest packet and all those in the span from `unrepaired` on.
spec fn Sender.is_well_chosen(self, selected: [PacketNumber], unrepaired: Int) -> Bool {
  every number in selected { @sent - @span <= number < @sent } and every number: PacketNumber {
    if max(min(unrepaired, @sent - 1), @sent - @span) <= number < @sent { selected.has(number) }
  }
}

export fn Sender.new(settings: SenderSettings) -> Sender fails BadSetting {
  claim terminates
  claim if fails setting {
    wrong_setting(settings) == setting
  } else {
    wrong_setting(settings) is none
  }

  claim if succeeds {
    result.is_new(settings)
      and result.history.limit == 1 << 48
      and result.history.wanted.has_all_in(0, 1 << 48)
  }

  Sender.start(settings, WantList.everything(settings.stream))
}

// Starts a refill, which transmits only the bytes on a want list. Give it a new stream id, and push
// the same recording again from its start.
export fn Sender.from_list(settings: SenderSettings, list: [u8]) -> Sender fails BadSetting {
  spec wrong = if is_list(list) { wrong_setting(settings) } else { :list }

  claim terminates
  claim if fails setting { wrong == setting } else { wrong is none }
  claim if succeeds {
    result.is_new(settings)
      and result.history.limit == limit_of(list)
      and every offset: Int { result.history.wanted.has(offset) == lists(list, offset) }
  }

  Sender.start(settings, want_list.decode(list) catch _ { fail :list })
}

fn Sender.start(settings: SenderSettings, take list: WantList) -> Sender fails BadSetting {
  span = WindowSize.of(settings.span) else fail :span
  repair_rate = RepairRate.of(settings.repair_rate) else fail :repair_rate
  overhead = wire.overhead(span)
  if not overhead < settings.packet_size <= wire.max_packet_size { fail :packet_size }

  Sender {
    stream: settings.stream,
    payload_size: settings.packet_size - overhead,
    span,
    repair_rate,
    rng: random.new(settings.stream),
    history: proof_only(Stream { id: settings.stream, wanted: list.wanted, limit: list.limit }),
    wanted: list.wanted,
    limit: list.limit,
  }
}

// Adds bytes to the stream. They're kept until `next_packet` has returned them, and those that
// don't fill a packet wait for more, or for `flush` or `finish`. If this fails, no byte was added.
// A refill drops the bytes that aren't on its list.
export fn Sender.push(edit self, bytes: [u8]) fails SendError {
  claim terminates
  claim if fails { identical(self, old self) }
  claim if succeeds { @history.bytes == (old @history).bytes + bytes }

  // Only the bytes that neither fill a packet nor end a range are held back.
  claim if succeeds {
    end = @history.bytes.size
    @history.is_packed_to(if @wanted.has(end) { end - @payload_size + 1 } else { end })
      and not @history.has_ended()
  }

  claim @fills_packets_from((old @history).packets.size)

  // It's only refused after the end, past the length, or if the numbers would run out.
  claim if (old @history).has_ended() {
    fails :finished
  } else if @limit < 1 << 48 and (old @history).bytes.size + bytes.size > @limit {
    fails :past_length
  } else if (old self).has_room_for(bytes.size) {
    succeeds
  } else {
    fails :stream_full
  }

  start = @position()
  end = @reach(start + bytes.size)
  if end < @packet_end { return @hold(bytes, @packet_end) }

  if not @has_numbers_to(end) { fail :stream_full }

  while @wanted.first_in(@position(), no_end) is some(range) and range.start < end {
    invariant not @is_finished and (old @history).grows_into(@history)
    invariant @history.bytes == (old @history).bytes + bytes[..@position() - start]
    invariant @packets_in(@offset, end) <= @numbers_left()
    invariant @fills_packets_from((old @history).packets.size)
    decreases end - @position()

    spec from = @offset
    @pass_over(bytes[@position() - start..range.start - start])
    packet_end = min(range.end, @offset + @payload_size)
    proof stream.unwanted_need_no_packet(@wanted, @payload_size, from, @offset, end)
    proof stream.is_one_packet(@wanted, @payload_size, @offset, min(packet_end, end), end)
    part = bytes[range.start - start..min(packet_end, end) - start]
    if end < packet_end { return @hold(part, packet_end) }
    @cut_packet(part)
  }

  @pass_over(bytes[@position() - start..])
}

// Returns the offset of the next byte to transmit that hasn't been pushed, or none if there's none.
export fn Sender.next_wanted(self) -> Size? {
  claim terminates
  claim if result is some(offset) {
    not @history.has_ended()
      and offset >= @history.bytes.size
      and @wanted.has(offset)
      and @wanted.has_none_in(@history.bytes.size, offset)
  } else {
    @history.has_ended() or @wanted.has_none_in(@history.bytes.size, 1 << 48)
  }

  if @is_finished { return none }
  (try @wanted.first_in(@position(), no_end)).start
}

// Moves on to an offset, in place of pushing the bytes before it. None of them may be wanted.
export fn Sender.skip_to(edit self, offset: Int) fails SendError {
  spec position = (old @history).bytes.size

  claim terminates
  claim if fails { identical(self, old self) }
  claim if succeeds {
    identical(@history, (old @history).with_bytes(repeated_byte(0, offset - position)))
  }

  claim if (old @history).has_ended() {
    fails :finished
  } else if offset < position {
    fails :skips_backward
  } else if @limit < 1 << 48 and offset > @limit {
    fails :past_length
  } else if offset >= 1 << 48 {
    fails :stream_full
  } else if @wanted.has_none_in(position, offset) {
    succeeds
  } else {
    fails :skips_wanted
  }

  end = @reach(offset)
  if @wanted.first_in(@position(), end) is not none { fail :skips_wanted }
  count = end - @position()
  @offset += count
  @history = proof_only(@history.with_bytes(repeated_byte(0, count)))
}

// Makes a short packet of any bytes that are waiting to fill one.
export fn Sender.flush(edit self) {
  claim terminates
  claim @history.is_wound_up or @history.is_packed_to(@history.bytes.size)
  claim @history.has_ended() == (old @history).has_ended()

  if not @partial.is_empty() { @cut_packet([]) }
}

// Ends the stream, at the list's length if there is one, and otherwise here. So while there's no
// length, only call this at the recording's real end, and use `wind_up` to stop sooner. Go on
// calling `next_packet` until it returns none.
export fn Sender.finish(edit self) {
  claim terminates
  claim @history.is_wound_up or @history.is_packed_to(@history.bytes.size)
  claim @history.has_ended() and @history.packed() == @history.length()

  if not @is_finished { @end_stream(:finish) }
}

// Ends the pass now, and drops the data that `next_packet` hasn't returned. Go on calling that for
// the repairs that were due, the end and a span's worth of repairs. Unlike `finish`, this doesn't
// say that the recording ends here, so the far end goes on wanting the rest.
export fn Sender.wind_up(edit self) {
  claim terminates
  claim @is_closing()
  claim if (old self).is_closing() {
    identical(self, old self)
  } else {
    @history.packets.size == @sent + 1
  }

  // It never makes up a length, which would take the rest of the recording off the far end's list.
  claim @history.packed() == @history.length()
  claim @history.length()
    == if (old @history).has_ended() { (old @history).length() } else { @limit }

  if @is_finished and @waiting.size <= 1 { return }
  @end_stream(:wind_up)
}

// Returns the next packet to transmit, or none if there's nothing to send for now.
export fn Sender.next_packet(edit self) -> List<u8>? {
  claim terminates
  claim if result is some(packet) { packet.size <= @packet_size() }
  claim @history == old @history

  // Every data packet goes out, once and in order, and anything else is a repair that was due.
  claim if result is some(packet) {
    @taken().includes(packet)
      and if layout.is_data(packet) {
        layout.number_of(packet) == old @sent and @sent == old @sent + 1
      } else {
        @sent == old @sent and @credit == old @credit - 100
      }
  } else {
    @sent == old @sent and @sent == @history.packets.size and @credit < 100
  }

  // No data goes ahead of a repair that's due. Each data packet earns the rate's share of a repair,
  // and the last earns a whole span's.
  claim if result is some(packet) and layout.is_data(packet) {
    earned = @credit - old @credit
    old @credit < 100
      and if @history.has_ended() and @sent == @history.packets.size {
        0 <= earned - @repair_rate * @span < 100
      } else {
        earned == @repair_rate
      }
  }

  claim if result is some(packet) and not layout.is_data(packet) {
    @is_well_chosen(selection_of(packet), unrepaired: old @repaired) and @repaired == @sent
  } else {
    @repaired == old @repaired
  }

  claim if (old self).is_closing() {
    @is_closing()
      and (result is none) == ((old self).closing_packets() == 0)
      and @closing_packets() == max((old self).closing_packets() - 1, 0)
  }

  if @credit >= 100 {
    @credit -= 100
    return @extra_repair()
  }

  packet = try @waiting.pop_front()
  proof includes_its_data(@history, @sent)
  if @recent.size == @span { @recent.pop_front() }
  @recent.push_back(packet)
  @sent += 1

  // No data follows the last packet, so it earns all the repairs that would have covered it.
  is_last = @is_finished and @waiting.is_empty()
  @credit += if is_last { (@repair_rate * @span).round_up(100) } else { @repair_rate }
  packet
}

// Returns a repair beyond those that the rate calls for, or none if no data has gone out yet. Use
// it when the link would be idle, so that a recent loss needn't wait for more data to be repaired.
export fn Sender.extra_repair(edit self) -> List<u8>? {
  claim terminates
  claim if result is some(packet) { packet.size <= @packet_size() }
  claim @history == old @history and @credit == old @credit
  claim (result is none) == (@sent == 0)
  claim if result is some(packet) { @taken().includes(packet) and not layout.is_data(packet) }
  claim if result is some(packet) {
    @is_well_chosen(selection_of(packet), unrepaired: old @repaired) and @repaired == @sent
  } else {
    @repaired == old @repaired
  }

  if @recent.is_empty() { return none }

  selected = @select()
  sum = @sum_of(selected)
  @repaired = @sent
  wire.encode_repair(@stream, Repair { selected, sum })
}

// The number of the first packet in `recent`.
fn Sender.oldest(self) -> Int { @sent - @recent.size }

fn Sender.sum_of(self, selected: [PacketNumber]) -> List<u8> {
  proved require every number in selected { @oldest() <= number < @sent }
  claim result.size <= wire.data_header_size + @payload_size
  claim @taken().adds_up(selected, result)

  var sum = List<u8>()
  for at, number in selected {
    invariant every sent: Column {
      if @taken().has_column(sent) { byte_at(sum, sent.at) == sent.sum(selected[..at]) }
    }

    xor_into(edit sum, @recent[number - @oldest()])
  }

  sum
}

// Selects every packet that no repair has covered yet, so that the next repair always makes up for
// a lone loss. A random half of the older ones make the equations independent. The newest is always
// in, so that each repair tells the receiver how far the stream has got.
fn Sender.select(edit self) -> List<PacketNumber> {
  proved require @recent.size > 0
  claim wire.is_selection(result) and every number in result { @oldest() <= number < @sent }
  claim @is_well_chosen(result, unrepaired: @repaired)

  first = @oldest()
  fresh = max(first, min(@repaired, @sent - 1))

  var selected = List<PacketNumber>()
  selected.reserve(@recent.size)
  for block in first..fresh by 64 {
    var coins = @rng.next()
    while coins != 0 and block + first_set_bit(coins) < fresh {
      invariant every number in selected {
        first <= number < min(block + first_set_bit(coins), fresh)
      }

      selected.push(block + first_set_bit(coins))
      coins = clear_first_set_bit(coins)
    }
  }

  for number in fresh..@sent { selected.push(number) }
  selected
}

fn Sender.next_number(self) -> Int { @sent + @waiting.size }

// The last number is kept to mark the end.
fn Sender.numbers_left(self) -> Int { (1 << 32) - 1 - @next_number() }

// Returns how many bytes have been pushed or skipped.
fn Sender.position(self) -> Int { @offset + @partial.size }

// Checks that a push or a skip may end at this offset.
fn Sender.reach(self, offset: Int) -> Offset fails SendError {
  if @is_finished { fail :finished }
  if offset < @position() { fail :skips_backward }
  if @limit < no_end and offset > @limit { fail :past_length }
  Offset.of(offset) else fail :stream_full
}

// Returns true if there are enough packet numbers for the wanted bytes before `end`.
fn Sender.has_numbers_to(self, end: Offset) -> Bool {
  proved require not @is_finished, @offset <= end
  claim result == (@packets_in(@offset, end) <= @numbers_left())

  // There's no need to count once there's a number for each byte.
  var at: Position = @offset, numbers = @numbers_left()
  while numbers < end - at and @wanted.first_in(at, end) is some(range) {
    invariant at <= end and numbers >= 0
    invariant @packets_in(at, end) - numbers == @packets_in(@offset, end) - @numbers_left()

    proof stream.unwanted_need_no_packet(@wanted, @payload_size, at, range.start, end)
    at = min(range.end, range.start + @payload_size)
    proof stream.is_one_packet(@wanted, @payload_size, range.start, at, end)
    if numbers == 0 { return false }
    numbers -= 1
  }

  true
}

fn Sender.pass_over(edit self, unwanted: [u8]) {
  proved require not @is_finished, @position() + unwanted.size <= min(@limit, no_end - 1)
  proved require @wanted.has_none_in(@position(), @position() + unwanted.size)
  claim identical(@history, (old @history).with_bytes(unwanted))
  claim @offset == old @offset + unwanted.size and not @is_finished

  @offset += unwanted.size
  @history = proof_only(@history.with_bytes(unwanted))
}

// True if this many more bytes are all wanted, and fit in the packet that's being filled.
spec fn Sender.can_add(self, size: Int) -> Bool {
  not @is_finished
    and @partial.size + size <= @payload_size
    and min(@partial.size + size, 1) <= @numbers_left()
    and @position() + size <= min(@limit, no_end - 1)
    and @wanted.has_all_in(@position(), @position() + size)
}

fn Sender.hold(edit self, bytes: [u8], packet_end: Position) {
  proved require @can_add(bytes.size), @wanted.has_all_in(@offset, packet_end)
  proved require @offset < @position() + bytes.size < packet_end <= @offset + @payload_size
  claim identical(@history, (old @history).with_bytes(bytes)) and @partial == old @partial + bytes

  @partial.extend(bytes)
  @packet_end = packet_end
  @history = proof_only(@history.with_bytes(bytes))
}

// Makes a packet of the bytes that are held, and then these.
fn Sender.cut_packet(edit self, bytes: [u8]) {
  proved require @can_add(bytes.size), @partial.size + bytes.size > 0
  claim not @is_finished and @partial.size == 0
  claim @next_number() == (old self).next_number() + 1
  claim @history.bytes == (old @history).bytes + bytes
  claim @history.start((old self).next_number()) == old @offset

  number = @next_number()
  @partial.extend(bytes)
  packet = wire.encode_data(@stream, Data { number, offset: @offset, payload: @partial })
  @history = proof_only(@history.with_bytes(bytes).with_packet(packet))
  @waiting.push_back(packet)
  @offset += @partial.size
  @partial.clear()
  @packet_end = 0
}

// Adds the end, which is an empty data packet, and is repaired like any other. It goes behind the
// data that's left, or in its place if the pass is being wound up.
fn Sender.end_stream(edit self, ending: Ending) {
  proved require not @is_finished or (ending is :wind_up and not @is_closing())

  @flush()

  // If neither the list nor a `finish` gives a length, this is `no_end`, which makes an open end.
  is_complete = @is_finished or ending is :finish
  offset = if @limit == no_end and is_complete { @offset } else { @limit }

  if ending is :wind_up {
    @history = proof_only(@history.wound_up(@sent))
    @waiting = Deque()  // Unlike `clear`, this gives a long queue's memory back.
  }

  end = wire.encode_data(@stream, Data { number: @sent + @waiting.size, offset, payload: [] })
  @history = proof_only(@history.with_packet(end))
  @waiting.push_back(end)
  @is_finished = true
}
