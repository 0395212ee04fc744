# Notes

## Rules that must always hold
1. Every byte that I'm given is the byte that was sent at that offset, and each pass gives its bytes in order. None comes twice, in one pass or over all of a recording's passes, if each starts from my latest full list.
2. If the packets in the receiver's window determine a lost packet, I get its wanted bytes, as soon as the packets before it are delivered or given up on.
3. No byte goes missing silently, or is ever forgotten. Wanted bytes that can't be rebuilt, or weren't sent, are reported as a gap, and the stream goes on after it. Each byte stays on my list until I've been handed it, and shortening a list never drops one.
4. Nothing that comes over the radio can crash my program, and a packet that's refused changes nothing.
5. The suggested repair rate is never too low to make up for the loss that was measured, if repairs are lost as often as data, unless it's already the highest rate. Every lost data packet is measured, wherever it falls in the pass, unless it was in an outage, which is more data packets lost in a row than both twice the span and 32.
6. However much was queued, all that's left to transmit after I wind up is at most the repairs that were due, the end, and a span's worth of repairs.
7. Within README.md's limits, a list that `pass` saves wants every byte that its copy lacks, and exit 0 from `receive` or `fill` means that the copy is whole, however runs overlap or their files are named.
8. When `receive` or `fill` is refused, neither the list nor the copy changes.

## Other rules
What the link and the caller have to do, and what the suggestion aims for, are under Limits in [README.md](README.md), which also has all of the sample's rules.
- The window is the latest `window` data packets, up to the newest that any accepted packet has mentioned. A packet moves the window before it's used for solving.
- A packet that mentions one older than the window is refused as too late. A repeat within the window is accepted, and delivers nothing more.
- A gap is reported once the packet after its run of lost packets is known, which gives its exact size in bytes, or else at `finish`.
- If no packet was lost at a gap, its `first_packet` is the next packet's number. A gap that begins at or after the marked end has no lost packets.
- A stream ends with an empty data packet. If that's never recovered, or is an open end, and the list has no length, the last gap has no size, even if no bytes were lost.
- Beside the packets that it always has, a repair selects a random half of the rest of the span. So no rate guarantees recovery: now and then, every repair has both of two lost packets or neither.
- A rebuilt packet that fails its checksum is part of a gap. That can happen if two senders use one stream id, and the receiver can't tell their intact packets apart.
- A stream has at most 2^32 data packets, and fewer than 2^48 bytes. A push that would need more is refused whole.
- A chunk is handed over when `next_event` returns it, so one that's still waiting is on the list. A pass shows the length once every packet before its end is delivered or given up on, even if the events haven't been read.
- If a wound-up pass loses its last data packets, every later gap up to the end names that run, since the receiver can't tell where the dropped bytes begin.
- A list's length never changes, wherever a later pass ends.
- A refill sends the last packet of a range as soon as the range's last byte is pushed. A skip to where the sender already is does nothing, and a finished sender wants nothing.
- The suggested rate sizes a burst by the repairs that it took as well as the data, up to one span in all. So on a bursty link it errs high after a pass with far more repairs than it needed, and comes down after the next.
- Rebuilt packets count as lost for the suggested rate, and ones that arrive late but within the window don't. Even a clean pass is suggested two repairs for each span, and there's no suggestion if no data packet arrived.
- If several things are wrong, a call gives the first reason in this order: `list`, `span`, `repair_rate`, and then `packet_size` or `window`. For a packet, the order is `damaged`, `malformed`, `other_stream`, `ended`, `too_wide` and `too_late`. Shortening reports a bad list before a bad number of ranges.
