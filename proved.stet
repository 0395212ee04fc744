// Joins the sender's claims to the receiver's, by making the calls that the two C programs would.

import ./core/layout { padding_is_ignored, unpadded }
import ./core/list_layout { is_list, limit_of, lists }
import ./core/stream { Stream, stays_included }
import ./output { Chunk }
import ./receiver { Receiver }
import ./sender { Sender }
import ./settings { BadSetting, ReceiverSettings, SenderSettings }
import ./want_list { WantList }

pub type SenderCall =
  | push(List<u8>)
  | skip_to(Size)
  | flush
  | finish
  | wind_up
  | next_packet
  | extra_repair

// The link may deliver any of the sender's packets at any time, or never, and with any padding.
pub type ReceiverCall = push(Arrival) | finish | next_event
pub data Arrival { index: Size, padding: List<u8> }

// The bytes that the sender took, and the chunks that the receiver gave.
pub data Pass { pushed: List<u8>, chunks: List<Chunk> }

pub fn run_pass(
  sender_settings: SenderSettings,
  sender_calls: [SenderCall],
  receiver_settings: ReceiverSettings,
  receiver_calls: [ReceiverCall],
) -> Pass fails BadSetting {
  require sender_settings.stream == receiver_settings.stream

  // Delivered bytes are exactly those sent, in order and without duplicates.
  claim if succeeds { are_parts_of(result.chunks, result.pushed) }

  var sender = Sender(sender_settings)
  sent = send(edit sender, sender_calls, recording: none)
  var receiver = Receiver(receiver_settings)
  Pass {
    pushed: sent.pushed,
    chunks: receive(edit receiver, receiver_calls, sent.packets, sender.history),
  }
}

pub spec fn are_parts_of(chunks: [Chunk], bytes: [u8]) -> Bool {
  every at in 0..chunks.size {
    appears_at(bytes, chunks[at].bytes, chunks[at].offset) and every earlier in 0..at {
      chunks[earlier].offset + chunks[earlier].bytes.size <= chunks[at].offset
    }
  }
}

// True if each wanted byte that the stream has reached is the recording's.
spec fn is_from(sent: Stream, recording: [u8]) -> Bool {
  every offset in 0..sent.bytes.size {
    if sent.wanted.has(offset) {
      offset < recording.size and sent.bytes[offset] == recording[offset]
    }
  }
}

// True if the end gives a length that didn't come from the base's list.
spec fn declares_length(sent: Stream) -> Bool { sent.has_ended() and sent.length() != sent.limit }

// The bytes that a sender took, with zeros for any that it skipped, and the packets that it gave.
data Sent { pushed: List<u8>, packets: List<List<u8>> }

// Makes calls on a new sender. If there's a recording, it leaves out any push that isn't of the
// recording's next bytes.
fn send(edit sender: Sender, calls: [SenderCall], recording: [u8]?) -> Sent {
  proved require sender.history.bytes.size == 0, not sender.history.has_ended()
  claim sender.history.bytes == result.pushed
  claim sender.history.explains(old sender.history.id, result.packets)
  claim if recording is some(source) { is_from(sender.history, source) }
  claim if declares_length(sender.history) { calls.has(:finish) }

  var pushed = List<u8>(), packets = List<List<u8>>()
  for call in calls {
    invariant every earlier in packets { sender.taken().includes(earlier) }

    spec before = sender.taken()
    packet = make_call(edit sender, edit pushed, call, recording)
    prove every earlier in packets { sender.taken().includes(earlier) } by {
      stays_included(before, sender.taken(), earlier)
    }

    if packet is some(bytes) { packets.push(bytes) }
  }

  proof explains_what_was_taken(sender, packets)
  Sent { pushed, packets }
}

proof fn explains_what_was_taken(sender: Sender, packets: [List<u8>]) {
  require every packet in packets { sender.taken().includes(packet) }
  claim every packet in packets { sender.history.includes(packet) }
}

fn make_call(
  edit sender: Sender,
  edit pushed: List<u8>,
  call: SenderCall,
  recording: [u8]?,
) -> List<u8>? {
  proved require sender.history.bytes == pushed
  proved require if recording is some(source) { is_from(sender.history, source) }
  claim sender.history.bytes == pushed and (old sender).taken().grows_into(sender.taken())
  claim if result is some(packet) { sender.taken().includes(packet) }
  claim if recording is some(source) { is_from(sender.history, source) }
  claim if declares_length(sender.history) {
    declares_length(old sender.history) or call is :finish
  }

  match call {
    :push(bytes) => {
      end = pushed.size + bytes.size
      if recording is some(source) and (try source.slice(pushed.size, end)) != bytes { return none }
      sender.push(bytes) catch _ { return none }
      pushed.extend(bytes)
    }
    :skip_to(offset) => {
      sender.skip_to(offset) catch _ { return none }
      pushed.grow_to(offset, 0)
    }
    :flush => sender.flush()
    :finish => sender.finish()
    :wind_up => sender.wind_up()
    :next_packet => return sender.next_packet()
    :extra_repair => return sender.extra_repair()
  }

  none
}

fn receive(
  edit receiver: Receiver,
  calls: [ReceiverCall],
  packets: [List<u8>],
  sent: ProofOnly<Stream>,
) -> List<Chunk> {
  proved require receiver.hears(sent), sent.explains(sent.id, packets)
  claim receiver.hears(sent) and are_parts_of(result, sent.bytes)
  claim every chunk in result {
    chunk.bytes.size > 0 and sent.carries(chunk.bytes, chunk.offset)
  }

  claim has_given(old receiver, receiver, result)

  var chunks = List<Chunk>()
  for call in calls {
    invariant receiver.hears(sent) and are_parts_of(chunks, sent.bytes)
    invariant every chunk in chunks {
      chunk.offset < chunk.offset + chunk.bytes.size <= receiver.ledger().handed_to
        and sent.carries(chunk.bytes, chunk.offset)
    }

    invariant has_given(old receiver, receiver, chunks)
    invariant every offset: Int {
      offset < receiver.ledger().handed_to or times_given(chunks, offset) == 0
    }

    match call {
      :push(arrival) => if packets.get(arrival.index) is some(packet) {
        received = packet + arrival.padding
        prove sent.includes(packet) and unpadded(received) == packet by {
          // The receiver cuts a packet to the size in its header.
          padding_is_ignored(packet, received)
        }

        receiver.push(received) catch _ {}
      }
      :finish => receiver.finish()
      :next_event => if receiver.next_event() is some(:chunk(chunk)) { chunks.push(chunk) }
    }
  }

  chunks
}

// How many of the chunks have the byte at this offset.
pub spec fn times_given(chunks: [Chunk], offset: Int) -> Int {
  chunks.count(chunk => chunk.offset <= offset < chunk.offset + chunk.bytes.size)
}

// True if the bytes that a receiver has stopped wanting are those in the chunks, once each, and
// those past the length.
spec fn has_given(before: Receiver, after: Receiver, chunks: [Chunk]) -> Bool {
  after.ledger().has_same_start(before.ledger())
    and (before.ledger().limit == 1 << 48 or after.ledger().limit == before.ledger().limit)
    and every offset: Int {
      was_wanted = before.wants(offset) and offset < after.ledger().limit
      (was_wanted or not after.wants(offset))
        and times_given(chunks, offset)
          == if was_wanted and not after.wants(offset) { 1 } else { 0 }
    }
}

// One pass of a recording. The base may have any list at all, or none for an ordinary pass.
pub data Attempt {
  sender_settings: SenderSettings,
  base_list: List<u8>?,
  sender_calls: List<SenderCall>,
  span: Int,
  window: Int,
  receiver_calls: List<ReceiverCall>,
}

// All the chunks that the passes gave, the latest list, and the ends that the base marked by
// finishing, or had from its list.
pub data Progress { chunks: List<Chunk>, list: List<u8>, ends: ProofOnly<List<Int>> }

pub spec fn Progress.is_true_of(self, recording: [u8]) -> Bool {
  // Every byte that's given is the recording's.
  every chunk in @chunks { appears_at(recording, chunk.bytes, chunk.offset) }
    // Up to the length, each byte is either on the list or has been given, just once.
    and every offset: Int {
      is_done = 0 <= offset < limit_of(@list) and not lists(@list, offset)
      times_given(@chunks, offset) == if is_done { 1 } else { 0 }
    }
    // Any length is one of those ends, so winding up never cuts the recording short.
    and (limit_of(@list) == 1 << 48 or @ends.has(limit_of(@list)))
    and is_list(@list)
}

// Each receiver is started from the list that the one before it gave after its last call.
pub fn run_passes(recording: [u8], attempts: [Attempt]) -> Progress fails BadSetting {
  claim if succeeds { result.is_true_of(recording) }

  var progress = Progress {
    chunks: [],
    list: WantList.everything(0).encode(),
    ends: proof_only([]),
  }

  for attempt in attempts { make_attempt(edit progress, recording, attempt) }

  progress
}

fn make_attempt(edit progress: Progress, recording: [u8], attempt: Attempt) fails BadSetting {
  proved require progress.is_true_of(recording)
  claim progress.is_true_of(recording)

  settings = attempt.sender_settings
  var sender = if attempt.base_list is some(list) {
    Sender.from_list(settings, list)
  } else {
    Sender(settings)
  }

  packets = send(edit sender, attempt.sender_calls, recording).packets

  receiving = ReceiverSettings {
    stream: settings.stream,
    span: attempt.span,
    window: attempt.window,
  }

  var receiver = Receiver.from_list(receiving, progress.list)
  chunks = receive(edit receiver, attempt.receiver_calls, packets, sender.history)
  spec sent = sender.history
  prove every chunk in chunks { appears_at(recording, chunk.bytes, chunk.offset) } by {
    carries_recording(sent, recording, chunk)
  }

  prove every offset: Int {
    times_given(progress.chunks + chunks, offset)
      == times_given(progress.chunks, offset) + times_given(chunks, offset)
  }

  // A new length cuts off no byte that an earlier pass gave.
  prove every offset in receiver.ledger().limit..limit_of(progress.list) {
    lists(progress.list, offset)
  }

  progress.chunks.append(chunks)
  progress.list = receiver.want_list()
  spec end = if attempt.sender_calls.has(:finish) { sent.length() } else { sent.limit }
  progress.ends = proof_only(progress.ends + if sent.has_ended() { [end] } else { [] })
}

proof fn carries_recording(sent: Stream, recording: [u8], chunk: Chunk) {
  require is_from(sent, recording), sent.carries(chunk.bytes, chunk.offset), chunk.bytes.size > 0
  claim appears_at(recording, chunk.bytes, chunk.offset)
}

// Returns all that's left to transmit after winding up.
pub fn wind_up_and_drain(edit sender: Sender) -> List<List<u8>> {
  claim terminates
  claim result.size <= (old sender).repairs_due() + 1 + (old sender).repairs_for_span()

  sender.wind_up()
  spec left = sender.closing_packets()
  var packets = List<List<u8>>()
  while sender.next_packet() is some(packet) {
    invariant sender.is_closing() and packets.size + sender.closing_packets() == left
    decreases sender.closing_packets()

    packets.push(packet)
  }

  packets
}
