// Keeps track of the bytes that a receiver's caller hasn't been handed. Only a chunk or the
// recording's length takes a byte off the list, so it doesn't depend on which gaps were reported.

import ./core/byte_set { ByteSet, Position, Stretch, no_end }
import ./core/stream { Stream }
import ./core/wire { Offset }
import ./settings { RepairRate }
import ./want_list { WantList }

pub type Ledger {
  pub readonly recording: u32,
  // What was wanted when the pass began.
  pub readonly asked: ByteSet,
  // The recording's length, or `no_end` until that's known.
  pub readonly limit: Position,
  // Where this pass's latest chunk ended, and what's still wanted before that.
  pub readonly handed_to: Position = 0,
  missed: ByteSet = ByteSet(),
}
  claim @handed_to <= @limit and @handed_to < no_end
  claim @limit < no_end or @asked.has(no_end - 1)
  claim if @has_new_length() { @asked.has_all_in(@limit, no_end) }
  claim every offset: Int {
    if @asked.has(offset) { 0 <= offset and (offset < @limit or @asked.has(no_end - 1)) }
  }
  claim every offset: Int {
    if @missed.has(offset) { 0 <= offset < @handed_to - 1 }
  }

pub spec fn Ledger.wants(self, offset: Int) -> Bool {
  if offset < @handed_to { @missed.has(offset) } else { @asked.has(offset) and offset < @limit }
}

pub spec fn Ledger.wants_none_in(self, from: Int, to: Int) -> Bool {
  from <= to and every offset in from..to { not @wants(offset) }
}

// True if the wanted bytes in `from..to` are just those from `start` on, and there are some.
pub spec fn Ledger.wants_from(self, from: Int, start: Int, to: Int) -> Bool {
  from <= start < to and every offset in from..to { @wants(offset) == (offset >= start) }
}

// True if it was this pass that showed the length.
pub spec fn Ledger.has_new_length(self) -> Bool { @limit < no_end and @asked.has(no_end - 1) }

// True if any such length is where the stream's end was marked.
pub spec fn Ledger.has_true_length(self, sent: Stream) -> Bool {
  if @has_new_length() { sent.has_ended() and @limit == sent.length() }
}

// True if nothing has been handed over since `before`, though the length may have been shown.
pub spec fn Ledger.keeps(self, before: Ledger) -> Bool {
  @has_same_start(before)
    and identical(@missed, before.missed)
    and @handed_to == before.handed_to
    and (@limit == before.limit or before.limit == no_end)
}

pub spec fn Ledger.has_same_start(self, other: Ledger) -> Bool {
  @recording == other.recording and identical(@asked, other.asked)
}

pub fn Ledger.new(take list: WantList) -> Ledger {
  proved require list.is_valid()
  claim every offset: Int { result.wants(offset) == list.wanted.has(offset) }

  Ledger { recording: list.recording, asked: list.wanted, limit: list.limit }
}

// Returns the first unbroken stretch that's wanted in `from..to`.
pub fn Ledger.first_in(self, from: Position, to: Position) -> Stretch? {
  proved require @handed_to <= from

  @asked.first_in(from, min(to, @limit))
}

pub fn Ledger.hand_over(edit self, chunk: Stretch) {
  proved require @handed_to <= chunk.start, chunk.end <= @limit, chunk.end < no_end
  claim @handed_to == chunk.end
  claim every offset: Int {
    @wants(offset) == ((old self).wants(offset) and not chunk.start <= offset < chunk.end)
  }

  if @handed_to < chunk.start { @missed.push_part_of(@asked, @handed_to, chunk.start) }
  @handed_to = chunk.end
}

// An end only shows the length if it's in the open range. One that's before it means that the base
// stopped early.
pub fn Ledger.mark_end(edit self, end: Offset) {
  proved require @handed_to <= end
  claim @limit
    == if old @limit == no_end and @asked.has_all_in(end, no_end) { end } else { old @limit }

  rest = Stretch { start: end, end: no_end }
  if @first_in(end, no_end) == rest { @limit = end }
}

pub fn Ledger.want_list(self, rate: RepairRate?) -> WantList {
  claim result.is_valid()
  claim every offset: Int { result.wanted.has(offset) == @wants(offset) }

  var wanted = @missed
  wanted.push_part_of(@asked, @handed_to, @limit)
  WantList { recording: @recording, limit: @limit, rate, wanted }
}
