// Turns the data packets that the receiver has into ordered bytes and explicit gaps, for just the
// bytes that are wanted.

import ./core/byte_set { Position, Stretch, no_end }
import ./core/solver { Boundary }
import ./core/stream { Stream }
import ./core/wire { Data, Offset }
import ./ledger { Ledger }

// Some of the stream's bytes, and where in it they begin.
pub data Chunk { offset: Size, bytes: List<u8> }

// An unbroken stretch of wanted bytes that this pass lost, or never sent.
pub data Gap {
  offset: Size,
  // How many bytes are missing. It's none if no pass has shown the recording's length, and then
  // everything from `offset` on is missing, which may be nothing.
  size: Size?,
  // The whole run of packets that was lost there. It may be empty, and several gaps may share it.
  first_packet: Int,
  // If the pass's end never came, this only counts up to the last packet that the receiver heard
  // of.
  packet_count: Int,
}

// Chunks and gaps come in order, and cover just the wanted bytes. `end` comes once, and last.
pub type Event = chunk(Chunk) | gap(Gap) | end

// A part of the stream that's ready to be read. The packets in `first_lost..number` were lost just
// before it.
type Piece { first_lost: Boundary, number: Boundary, content: Content }
  claim @first_lost <= @number

// Any content but data is the last of its pass.
type Content =
  | data(Payload)
  | marked_end(Offset)
  | open_end
  // The end never came, so any number of packets may have been lost from the piece's `number` on.
  | cut_off

type Payload { stretch: Stretch, bytes: List<u8> }
  claim @bytes.size == @stretch.end - @stretch.start and @stretch.end < no_end

fn Piece.is_last(self) -> Bool { @content is not :data(_) }

// Where the bytes of the packets that were lost before it stop.
fn Piece.start(self) -> Position {
  match @content {
    :data(payload) => payload.stretch.start
    :marked_end(offset) => offset
    :open_end | :cut_off => no_end
  }
}

// How far it accounts for the stream. The last piece accounts for all that's left.
fn Piece.end(self) -> Position {
  if @content is :data(payload) { payload.stretch.end } else { no_end }
}

// Returns true if it has the byte at this offset.
fn Piece.has(self, offset: Position) -> Bool {
  @content is :data(payload) and payload.stretch.start <= offset < payload.stretch.end
}

pub type Output {
  pub readonly ledger: Ledger,
  pieces: Deque<Piece> = Deque(),
  // How far into the stream the caller has read.
  pub readonly position: Position = 0,
  // The first byte and the first packet that no piece accounts for.
  offset: Position = 0,
  pub readonly next_packet: Boundary = 0,
  pub readonly has_ended: Bool = false,
  // The latest event that `next` returned.
  pub readonly last_read: ProofOnly<Event?> = proof_only(none),
}
  claim @has_ended == (@offset == no_end) and @offset == @end_before(@pieces.size)
  claim (@last_read is some(:end)) == (@has_ended and @pieces.size == 0)
  claim @ledger.handed_to <= @position <= @offset
  claim every at in 0..@pieces.size { @end_before(at) <= @pieces[at].end() <= @offset }
  claim every at in 0..@pieces.size - 1 { not @pieces[at].is_last() }
  // The pass shows the length just if its end is marked in the open range.
  claim if @ledger.has_new_length() { @has_ended }
  claim every at in 0..@pieces.size {
    if @ledger.has_new_length() {
      @pieces[at].start() <= @ledger.limit
    } else if @pieces[at].content is :marked_end(offset) {
      not @ledger.asked.has_all_in(offset, no_end)
    }
  }
  claim if @position == no_end and @ledger.limit == no_end and @pieces.size > 0 {
    is_open_gap(@last_read)
  }

spec fn is_open_gap(event: Event?) -> Bool { event is some(:gap(gap)) and gap.size is none }

spec fn Gap.end(self) -> Int {
  if @size is some(size) { @offset + size } else { 1 << 48 }
}

// True if a gap says that a packet was lost: it names the packet, or has one of its bytes, or has
// no size though the packet could have given it one.
internal spec fn Gap.covers(self, number: Int, sent: Stream) -> Bool {
  @first_packet <= number < @first_packet + @packet_count
    or max(@offset, sent.start(number)) < min(@end(), sent.offset(number + 1))
    or (@size is none
      and number >= @first_packet
      and (not sent.has_ended() or @offset <= sent.length() < 1 << 48))
}

// True if an event accounts for just the wanted bytes in `from..to`.
pub spec fn leads(event: Event, ledger: Ledger, from: Int, to: Int) -> Bool {
  match event {
    :chunk(chunk) =>
      to == chunk.offset + chunk.bytes.size and ledger.wants_from(from, chunk.offset, to)
    :gap(gap) => to == gap.end() and ledger.wants_from(from, gap.offset, to)
    :end => to == 1 << 48 and ledger.wants_none_in(from, to)
  }
}

// True if an event is a chunk with the byte at this offset.
pub spec fn hands_over(event: Event?, offset: Int) -> Bool {
  event is some(:chunk(chunk)) and chunk.offset <= offset < chunk.offset + chunk.bytes.size
}

// True if a chunk has the stream's bytes, or a gap reaches from the packet before those that it
// names to the packet after them, as far as its bytes were asked for. An end has to come with the
// recording's length known, unless it follows a gap that has no size.
pub spec fn tells_truth(event: Event, sent: Stream, ledger: Ledger, previous: Event?) -> Bool {
  match event {
    :chunk(chunk) => sent.carries(chunk.bytes, chunk.offset)
    :gap(gap) => {
      (from, to) = (sent.offset(gap.first_packet), sent.start(gap.first_packet + gap.packet_count))
      (gap.offset == from or (gap.offset > from and not ledger.asked.has(gap.offset - 1)))
        and (gap.end() == to or not ledger.asked.has(gap.end()))
    }
    :end => ledger.limit < 1 << 48 or is_open_gap(previous)
  }
}

pub spec fn Output.is_true_of(self, sent: Stream) -> Bool {
  @next_packet <= sent.packets.size
    and (@has_ended or @offset == sent.offset(@next_packet))
    and @ledger.has_true_length(sent)
    and every at in 0..@pieces.size {
      @pieces[at].is_true_of(sent) and @pieces[at].is_read_to(@end_before(at), sent, @ledger)
    }
}

spec fn Piece.is_true_of(self, sent: Stream) -> Bool {
  @first_lost <= sent.packets.size and match @content {
    :data(payload) => @number < sent.packets.size
      and @start() == sent.start(@number)
      and sent.carries(payload.bytes, @start())
    :marked_end(_) | :open_end =>
      sent.has_ended() and @number == sent.packets.size - 1 and @start() == sent.start(@number)
    :cut_off => true
  }
}

// True if reading may have stopped here, which is never partway through a gap.
spec fn Piece.is_read_to(self, position: Int, sent: Stream, ledger: Ledger) -> Bool {
  from = sent.offset(@first_lost)
  position == from
    or (position > from
      and (not ledger.wants(position) or (not @is_last() and position >= @start())))
}

// True if the pieces account for all of a stream's packets, up to its own end.
pub spec fn Output.has_all_of(self, sent: Stream) -> Bool {
  sent.has_ended() and @next_packet == sent.packets.size
}

// True if a packet is lost before a piece that the caller hasn't finished reading.
pub spec fn Output.reports_lost(self, number: Int) -> Bool {
  any at in 0..@pieces.size { @pieces[at].reports_lost(number) }
}

spec fn Piece.reports_lost(self, number: Int) -> Bool {
  @first_lost <= number and (number < @number or @content is :cut_off)
}

spec fn Output.end_before(self, at: Int) -> Int {
  if 0 < at <= @pieces.size { @pieces[at - 1].end() } else { @position }
}

pub fn Output.new(take ledger: Ledger) -> Output {
  proved require ledger.handed_to == 0, not ledger.has_new_length()

  Output { ledger }
}

// True if all that has happened since `before` is that this event, or none, was read.
spec fn Output.has_read(self, event: Event?, before: Output) -> Bool {
  (if event is some(given) {
    leads(given, before.ledger, before.position, @position) and @last_read == given
  } else {
    before.ledger.wants_none_in(before.position, @position) and @last_read == before.last_read
  })
    and @ledger.has_same_start(before.ledger)
    and @ledger.limit == before.ledger.limit
    and @ledger.handed_to
      == (if event is some(:chunk(_)) { @position } else { before.ledger.handed_to })
    and every offset: Int {
      @ledger.wants(offset) == (before.ledger.wants(offset) and not hands_over(event, offset))
    }
    and every n: Int {
      if @reports_lost(n) { before.reports_lost(n) }
    }
}

// True if that left it true of the stream, and the event is true too.
spec fn Output.has_read_truly(self, event: Event?, before: Output, sent: Stream) -> Bool {
  if sent.is_valid() and before.is_true_of(sent) {
    @is_true_of(sent)
      and if event is some(given) { tells_truth(given, sent, @ledger, before.last_read) }
      and every n: Int {
        if event is some(:gap(gap)) and gap.covers(n, sent) { before.reports_lost(n) }
      }
  }
}

pub fn Output.next(edit self) -> Event? {
  claim @has_read(result, old self)
  claim every sent: Stream { @has_read_truly(result, old self, sent) }
  claim if result is none { @pieces.size == 0 } else { old @last_read is not some(:end) }

  while not @pieces.is_empty() {
    decreases @pieces.size
    invariant @has_read(none, old self) and identical(@ledger, old @ledger)
    invariant every sent: Stream { @has_read_truly(none, old self, sent) }

    if @ledger.first_in(@position, @pieces[0].end()) is some(wanted) {
      return if @pieces[0].has(wanted.start) { @read_chunk(wanted) } else { @read_gap(wanted) }
    }

    if @drop_piece() is some(event) { return event }
  }

  none
}

// Delivers a packet, and gives up on any that were skipped.
pub fn Output.deliver(edit self, data: Data) {
  claim every sent: Stream {
    if (old self).is_true_of(sent) and sent.is_valid() and data.is_from(sent) {
      @is_true_of(sent)
        and if data.number >= old @next_packet and not old @has_ended {
          @next_packet == data.number + 1 and @has_ended == @has_all_of(sent)
        }
    }
  }

  claim @next_packet <= max(old @next_packet, data.number + 1)
  claim if old @has_ended { identical(self, old self) }
  claim every n: Int {
    if @reports_lost(n) {
      (old self).reports_lost(n) or old @next_packet <= n < data.number
    }
  }

  // Only a second sender with the same stream id could go back or go on past the end, and only a
  // forger past the highest offset. Such a packet is left out, and so becomes part of a gap.
  if @has_ended or data.number < @next_packet or data.offset < @offset { return }
  content = content_of(data) else return

  if content is :marked_end(offset) { @ledger.mark_end(offset) }
  piece = Piece { first_lost: @next_packet, number: data.number, content }
  @has_ended = piece.is_last()
  @offset = piece.end()
  @pieces.push_back(piece)
  @next_packet = data.number + 1
}

// Returns none if the payload goes past the highest offset.
fn content_of(data: Data) -> Content? {
  if data.payload.is_empty() {
    return if Offset.of(data.offset) is some(offset) { :marked_end(offset) } else { :open_end }
  }

  end = try Offset.of(data.offset + data.payload.size)
  :data(Payload { stretch: Stretch { start: data.offset, end }, bytes: data.payload })
}

// Ends a stream whose own end never came. It had at least `packet_count` packets.
pub fn Output.cut_off(edit self, packet_count: Boundary) {
  proved require @next_packet <= packet_count
  claim @has_ended and @next_packet == old @next_packet
  claim every n: Int {
    if @reports_lost(n) { (old self).reports_lost(n) or n >= @next_packet }
  }

  claim every sent: Stream {
    if (old self).is_true_of(sent) { @is_true_of(sent) }
  }

  if @has_ended { return }
  @pieces.push_back(Piece { first_lost: @next_packet, number: packet_count, content: :cut_off })
  @offset = no_end
  @has_ended = true
}

// Moves on from a piece that has nothing more to give. Returns `end` if it was the last.
fn Output.drop_piece(edit self) -> Event? {
  proved require @pieces.size > 0, @ledger.wants_none_in(@position, @pieces[0].end())
  claim @has_read(result, old self) and @pieces.size < old @pieces.size
  claim every sent: Stream { @has_read_truly(result, old self, sent) }

  is_last = @pieces[0].is_last()
  @position = @pieces[0].end()
  @pieces.pop_front()
  if not is_last { return none }
  @last_read = proof_only(Event.end)
  :end
}

// True if this is the first stretch that's wanted before the first piece's end.
spec fn Output.wants_next(self, wanted: Stretch) -> Bool {
  @pieces.size > 0
    and @ledger.wants_from(@position, wanted.start, wanted.end)
    and wanted.end <= min(@pieces[0].end(), @ledger.limit)
    and (wanted.end == @pieces[0].end() or not @ledger.wants(wanted.end))
}

fn Output.read_gap(edit self, wanted: Stretch) -> Event {
  proved require @wants_next(wanted), not @pieces[0].has(wanted.start)
  claim @has_read(result, old self)
  claim every sent: Stream { @has_read_truly(result, old self, sent) }

  piece = @pieces[0]

  // An end that's marked early doesn't break a gap in two, but no packet was lost after it.
  missing = Stretch {
    start: wanted.start,
    end: if piece.is_last() { wanted.end } else { min(wanted.end, piece.start()) },
  }

  first_packet = if missing.start < piece.start() { piece.first_lost } else { piece.number }
  gap = Gap {
    offset: missing.start,
    size: missing.size(),
    first_packet,
    packet_count: piece.number - first_packet,
  }

  prove every sent: Stream {
    if sent.is_valid() and @is_true_of(sent) {
      tells_truth(:gap(gap), sent, @ledger, @last_read) and every n: Int {
        if gap.covers(n, sent) { piece.reports_lost(n) }
      }
    }
  } by {
    stream.is_in_order(sent)
  }

  @position = missing.end
  @last_read = proof_only(Event.gap(gap))
  :gap(gap)
}

fn Output.read_chunk(edit self, wanted: Stretch) -> Event {
  proved require @wants_next(wanted), @pieces[0].has(wanted.start)
  claim @has_read(result, old self)
  claim every sent: Stream { @has_read_truly(result, old self, sent) }

  :data(payload) = @pieces[0].content else panic("only data has bytes")
  whole = payload.stretch
  bytes = if wanted == whole {
    // A whole packet's bytes are handed on without a copy.
    :data(taken) = @pieces.pop_front()?.content else panic("it was just read")
    taken.bytes
  } else {
    copy payload.bytes[wanted.start - whole.start..wanted.end - whole.start]
  }

  chunk = Chunk { offset: wanted.start, bytes }
  @ledger.hand_over(wanted)
  @position = wanted.end
  @last_read = proof_only(Event.chunk(chunk))
  :chunk(chunk)
}
