// Joins the sender's claims to the receiver's, by making the calls that the two C programs would.

import ./core/layout { padding_is_ignored, unpadded }
import ./core/list_layout { is_list, limit_of, lists }
import ./core/stream { Stream, stays_included }
import ./output { Chunk }
import ./receiver { Receiver }
import ./sender { Sender }
import ./settings { BadSetting, ReceiverSettings, SenderSettings }
import ./want_list { WantList }

pub type SenderCall = push(List<u8>) | flush | finish | wind_up | next_packet | extra_repair

// The link may deliver any of the sender's packets at any time, or never, and with any padding.
pub type ReceiverCall = push(Arrival) | finish | next_event
pub data Arrival { index: Size, padding: List<u8> }

// The bytes that the sender took, and the chunks that the receiver gave.
pub data Pass { pushed: List<u8>, chunks: List<Chunk> }

pub fn run_pass(
  sender_settings: SenderSettings,
  sender_calls: [SenderCall],
  receiver_settings: ReceiverSettings,
  receiver_calls: [ReceiverCall],
) -> Pass fails BadSetting {
  require sender_settings.stream == receiver_settings.stream

  // Delivered bytes are exactly those sent, in order and without duplicates.
  claim if succeeds { are_parts_of(result.chunks, result.pushed) }

  sent = send(sender_settings, sender_calls)
  var receiver = Receiver(receiver_settings)
  Pass {
    pushed: sent.pushed,
    chunks: receive(edit receiver, receiver_calls, sent.packets, sent.stream),
  }
}

pub spec fn are_parts_of(chunks: [Chunk], bytes: [u8]) -> Bool {
  every at in 0..chunks.size {
    appears_at(bytes, chunks[at].bytes, chunks[at].offset) and every earlier in 0..at {
      chunks[earlier].offset + chunks[earlier].bytes.size <= chunks[at].offset
    }
  }
}

type Sent { pushed: List<u8>, packets: List<List<u8>>, stream: ProofOnly<Stream> }
  claim @stream.bytes == @pushed and @stream.explains(@stream.id, @packets)

fn send(settings: SenderSettings, calls: [SenderCall]) -> Sent fails BadSetting {
  claim if succeeds { result.stream.id == settings.stream }

  var sender = Sender(settings), pushed = List<u8>(), packets = List<List<u8>>()
  for call in calls {
    invariant every earlier in packets { sender.taken().includes(earlier) }

    spec before = sender.taken()
    packet = make_call(edit sender, edit pushed, call)
    prove every earlier in packets { sender.taken().includes(earlier) } by {
      stays_included(before, sender.taken(), earlier)
    }

    if packet is some(bytes) { packets.push(bytes) }
  }

  proof explains_what_was_taken(sender, packets)
  Sent { pushed, packets, stream: sender.history }
}

proof fn explains_what_was_taken(sender: Sender, packets: [List<u8>]) {
  require every packet in packets { sender.taken().includes(packet) }
  claim every packet in packets { sender.history.includes(packet) }
}

fn make_call(edit sender: Sender, edit pushed: List<u8>, call: SenderCall) -> List<u8>? {
  proved require sender.history.bytes == pushed
  claim sender.history.bytes == pushed and (old sender).taken().grows_into(sender.taken())
  claim if result is some(packet) { sender.taken().includes(packet) }

  match call {
    :push(bytes) => {
      sender.push(bytes) catch _ { return none }
      pushed.extend(bytes)
    }
    :flush => sender.flush()
    :finish => sender.finish()
    :wind_up => sender.wind_up()
    :next_packet => return sender.next_packet()
    :extra_repair => return sender.extra_repair()
  }

  none
}

fn receive(
  edit receiver: Receiver,
  calls: [ReceiverCall],
  packets: [List<u8>],
  sent: ProofOnly<Stream>,
) -> List<Chunk> {
  proved require receiver.hears(sent), sent.explains(sent.id, packets)
  claim receiver.hears(sent) and are_parts_of(result, sent.bytes)
  claim every chunk in result {
    chunk.bytes.size > 0 and sent.carries(chunk.bytes, chunk.offset)
  }

  claim has_given(old receiver, receiver, result)

  var chunks = List<Chunk>()
  for call in calls {
    invariant receiver.hears(sent) and are_parts_of(chunks, sent.bytes)
    invariant every chunk in chunks {
      chunk.offset < chunk.offset + chunk.bytes.size <= receiver.ledger().handed_to
        and sent.carries(chunk.bytes, chunk.offset)
    }

    invariant has_given(old receiver, receiver, chunks)
    invariant every offset: Int {
      offset < receiver.ledger().handed_to or times_given(chunks, offset) == 0
    }

    match call {
      :push(arrival) => if packets.get(arrival.index) is some(packet) {
        received = packet + arrival.padding
        prove sent.includes(packet) and unpadded(received) == packet by {
          // The receiver cuts a packet to the size in its header.
          padding_is_ignored(packet, received)
        }

        receiver.push(received) catch _ {}
      }
      :finish => receiver.finish()
      :next_event => if receiver.next_event() is some(:chunk(chunk)) { chunks.push(chunk) }
    }
  }

  chunks
}

// How many of the chunks have the byte at this offset.
pub spec fn times_given(chunks: [Chunk], offset: Int) -> Int {
  chunks.count(chunk => chunk.offset <= offset < chunk.offset + chunk.bytes.size)
}

// True if the bytes that a receiver has stopped wanting are those in the chunks, once each, and
// those past the length.
spec fn has_given(before: Receiver, after: Receiver, chunks: [Chunk]) -> Bool {
  after.ledger().has_same_start(before.ledger())
    and (before.ledger().limit == 1 << 48 or after.ledger().limit == before.ledger().limit)
    and every offset: Int {
      was_wanted = before.wants(offset) and offset < after.ledger().limit
      (was_wanted or not after.wants(offset))
        and times_given(chunks, offset)
          == if was_wanted and not after.wants(offset) { 1 } else { 0 }
    }
}

// One pass of a recording. The base may have any list at all, or none for an ordinary pass.
pub data Attempt {
  sender_settings: SenderSettings,
  base_list: List<u8>?,
  base_calls: List<BaseCall>,
  span: Int,
  window: Int,
  receiver_calls: List<ReceiverCall>,
}

// A push is of that many of the recording's next bytes.
pub type BaseCall =
  | push(Size)
  | skip_to(Size)
  | flush
  | finish
  | wind_up
  | next_packet
  | extra_repair

// All the chunks that the passes gave, the latest list, and the ends that the base marked by
// finishing, or had from its list.
pub data Progress { chunks: List<Chunk>, list: List<u8>, ends: ProofOnly<List<Int>> }

pub spec fn Progress.is_true_of(self, recording: [u8]) -> Bool {
  // Every byte that's given is the recording's.
  every chunk in @chunks { appears_at(recording, chunk.bytes, chunk.offset) }
    // Up to the length, each byte is either on the list or has been given, just once.
    and every offset: Int {
      is_done = 0 <= offset < limit_of(@list) and not lists(@list, offset)
      times_given(@chunks, offset) == if is_done { 1 } else { 0 }
    }
    // Any length is one of those ends, so winding up never cuts the recording short.
    and (limit_of(@list) == 1 << 48 or @ends.has(limit_of(@list)))
    and is_list(@list)
}

// Each receiver is started from the list that the one before it gave after its last call.
pub fn run_passes(recording: [u8], attempts: [Attempt]) -> Progress fails BadSetting {
  claim if succeeds { result.is_true_of(recording) }

  var progress = Progress {
    chunks: [],
    list: WantList.everything(0).encode(),
    ends: proof_only([]),
  }

  for attempt in attempts { make_attempt(edit progress, recording, attempt) }

  progress
}

fn make_attempt(edit progress: Progress, recording: [u8], attempt: Attempt) fails BadSetting {
  proved require progress.is_true_of(recording)
  claim progress.is_true_of(recording)

  settings = attempt.sender_settings
  var sender = if attempt.base_list is some(list) {
    Sender.from_list(settings, list)
  } else {
    Sender(settings)
  }

  packets = send_recording(edit sender, recording, attempt.base_calls)

  receiving = ReceiverSettings {
    stream: settings.stream,
    span: attempt.span,
    window: attempt.window,
  }

  var receiver = Receiver.from_list(receiving, progress.list)
  chunks = receive(edit receiver, attempt.receiver_calls, packets, sender.history)
  spec sent = sender.history
  prove every chunk in chunks { appears_at(recording, chunk.bytes, chunk.offset) } by {
    carries_recording(sent, recording, chunk)
  }

  prove every offset: Int {
    times_given(progress.chunks + chunks, offset)
      == times_given(progress.chunks, offset) + times_given(chunks, offset)
  }

  // A new length cuts off no byte that an earlier pass gave.
  prove every offset in receiver.ledger().limit..limit_of(progress.list) {
    lists(progress.list, offset)
  }

  progress.chunks.append(chunks)
  progress.list = receiver.want_list()
  spec end = if attempt.base_calls.has(:finish) { sent.length() } else { sent.limit }
  progress.ends = proof_only(progress.ends + if sent.has_ended() { [end] } else { [] })
}

// True if each wanted byte that the stream has reached is the recording's.
spec fn is_from(sent: Stream, recording: [u8]) -> Bool {
  every offset in 0..sent.bytes.size {
    if sent.wanted.has(offset) {
      offset < recording.size and sent.bytes[offset] == recording[offset]
    }
  }
}

// True if the end gives a length that didn't come from the base's list.
spec fn declares_length(sent: Stream) -> Bool { sent.has_ended() and sent.length() != sent.limit }

proof fn carries_recording(sent: Stream, recording: [u8], chunk: Chunk) {
  require is_from(sent, recording), sent.carries(chunk.bytes, chunk.offset), chunk.bytes.size > 0
  claim appears_at(recording, chunk.bytes, chunk.offset)
}

fn send_recording(edit sender: Sender, recording: [u8], calls: [BaseCall]) -> List<List<u8>> {
  proved require sender.history.bytes.size == 0, not sender.history.has_ended()
  claim if declares_length(sender.history) { calls.has(:finish) }
  claim is_from(sender.history, recording)
    and sender.history.explains(old sender.history.id, result)

  var position: Size = 0, packets = List<List<u8>>()
  for call in calls {
    invariant every earlier in packets { sender.taken().includes(earlier) }

    spec before = sender.taken()
    packet = make_base_call(edit sender, edit position, recording, call)
    prove every earlier in packets { sender.taken().includes(earlier) } by {
      stays_included(before, sender.taken(), earlier)
    }

    if packet is some(bytes) { packets.push(bytes) }
  }

  proof explains_what_was_taken(sender, packets)
  packets
}

fn make_base_call(
  edit sender: Sender,
  edit position: Size,
  recording: [u8],
  call: BaseCall,
) -> List<u8>? {
  proved require position == sender.history.bytes.size, is_from(sender.history, recording)
  claim position == sender.history.bytes.size and is_from(sender.history, recording)
  claim if declares_length(sender.history) {
    declares_length(old sender.history) or call is :finish
  }

  claim (old sender).taken().grows_into(sender.taken())
  claim if result is some(packet) { sender.taken().includes(packet) }

  match call {
    :push(size) => {
      sender.push(try recording.slice(position, position + size)) catch _ { return none }
      position += size
    }
    :skip_to(offset) => {
      sender.skip_to(offset) catch _ { return none }
      position = offset
    }
    :flush => sender.flush()
    :finish => sender.finish()
    :wind_up => sender.wind_up()
    :next_packet => return sender.next_packet()
    :extra_repair => return sender.extra_repair()
  }

  none
}

// Returns all that's left to transmit after winding up.
pub fn wind_up_and_drain(edit sender: Sender) -> List<List<u8>> {
  claim terminates
  claim result.size <= (old sender).repairs_due() + 1 + (old sender).repairs_for_span()

  sender.wind_up()
  spec left = sender.closing_packets()
  var packets = List<List<u8>>()
  while sender.next_packet() is some(packet) {
    invariant sender.is_closing() and packets.size + sender.closing_packets() == left
    decreases sender.closing_packets()

    packets.push(packet)
  }

  packets
}
