// Joins the sender's claims to the receiver's, by making the calls that the two C programs would.

import ./core/layout { padding_is_ignored, unpadded }
import ./core/stream { Stream, stays_included }
import ./output { Chunk }
import ./receiver { Receiver }
import ./sender { Sender }
import ./settings { BadSetting, ReceiverSettings, SenderSettings }

pub type SenderCall = push(List<u8>) | flush | finish | next_packet | extra_repair

// The link may deliver any of the sender's packets at any time, or never, and with any padding.
pub type ReceiverCall = push(Arrival) | finish | next_event
pub data Arrival { index: Size, padding: List<u8> }

// The bytes that the sender took, and the chunks that the receiver gave.
pub data Pass { pushed: List<u8>, chunks: List<Chunk> }

pub fn run_pass(
  sender_settings: SenderSettings,
  sender_calls: [SenderCall],
  receiver_settings: ReceiverSettings,
  receiver_calls: [ReceiverCall],
) -> Pass fails BadSetting {
  require sender_settings.stream == receiver_settings.stream

  // Delivered bytes are exactly those sent, in order and without duplicates.
  claim if succeeds { are_parts_of(result.chunks, result.pushed) }

  sent = send(sender_settings, sender_calls)
  Pass { pushed: sent.pushed, chunks: receive(receiver_settings, receiver_calls, sent) }
}

pub spec fn are_parts_of(chunks: [Chunk], bytes: [u8]) -> Bool {
  every at in 0..chunks.size {
    appears_at(bytes, chunks[at].bytes, chunks[at].offset) and every earlier in 0..at {
      chunks[earlier].offset + chunks[earlier].bytes.size <= chunks[at].offset
    }
  }
}

type Sent { pushed: List<u8>, packets: List<List<u8>>, stream: ProofOnly<Stream> }
  claim @stream.bytes == @pushed and @stream.explains(@stream.id, @packets)

fn send(settings: SenderSettings, calls: [SenderCall]) -> Sent fails BadSetting {
  claim if succeeds { result.stream.id == settings.stream }

  var sender = Sender(settings), pushed = List<u8>(), packets = List<List<u8>>()
  for call in calls {
    invariant sender.history.bytes == pushed and sender.history.explains(settings.stream, packets)

    spec before = sender.history
    packet = make_call(edit sender, edit pushed, call)
    prove every earlier in packets { sender.history.includes(earlier) } by {
      stays_included(before, sender.history, earlier)
    }

    if packet is some(bytes) { packets.push(bytes) }
  }

  Sent { pushed, packets, stream: sender.history }
}

fn make_call(edit sender: Sender, edit pushed: List<u8>, call: SenderCall) -> List<u8>? {
  proved require sender.history.bytes == pushed
  claim sender.history.bytes == pushed and (old sender.history).grows_into(sender.history)
  claim if result is some(packet) { sender.history.includes(packet) }

  match call {
    :push(bytes) => {
      sender.push(bytes) catch _ { return none }
      pushed.extend(bytes)
    }
    :flush => sender.flush()
    :finish => sender.finish()
    :next_packet => return sender.next_packet()
    :extra_repair => return sender.extra_repair()
  }

  none
}

fn receive(settings: ReceiverSettings, calls: [ReceiverCall], sent: Sent) -> List<Chunk>
    fails BadSetting {
  proved require sent.stream.id == settings.stream
  claim if succeeds { are_parts_of(result, sent.pushed) }

  var receiver = Receiver(settings), chunks = List<Chunk>()
  for call in calls {
    invariant receiver.hears(sent.stream) and are_parts_of(chunks, sent.pushed)
    invariant every chunk in chunks { chunk.offset + chunk.bytes.size <= receiver.position() }

    match call {
      :push(arrival) => if sent.packets.get(arrival.index) is some(packet) {
        received = packet + arrival.padding
        prove sent.stream.includes(packet) and unpadded(received) == packet by {
          padding_is_ignored(packet, received)
        }

        receiver.push(received) catch _ {}
      }
      :finish => receiver.finish()
      :next_event => if receiver.next_event() is some(:chunk(chunk)) { chunks.push(chunk) }
    }
  }

  chunks
}
