# Notes

## Open questions
- **Should a fade of nearly twice the span, or more, get a higher rate?** The allowance for a burst stops at one span, so such a fade can be measured and still not be carried. At a span of 64, a link that loses 128 of every 5,000 packets, counting repairs, is suggested 106 on every pass and loses about 0.5%. One that loses 150 of every 1,000 is suggested 122 and loses 2%, though 200 loses nothing. The pass at 200 has no run longer than the span, and suggests 122 too, so a mend would change suggestions that were to stay as they are. A wider span carries both links.
- **Should rare short fades get a wider margin?** The suggestion spends all of its one packet in 1,000 on the worst bursts, and a burst that's short of repairs can lose more than that. At a span of 64, a link that loses 20 of every 5,000 packets is suggested about 26, and loses up to two in 1,000.

## Rules that must always hold
1. Every byte that I'm given is the byte that was sent at that place in the stream.
2. I get the stream in order, and no part of it twice.
3. If the packets in the receiver's window determine a lost packet, I get it, as soon as the packets before it are delivered or given up on.
4. Nothing goes missing silently. What can't be rebuilt is reported as a gap, and the stream goes on after it.
5. Nothing that comes over the radio can crash my program, and a packet that's refused changes nothing.
6. The suggested repair rate is never too low to make up for the loss that was measured, if repairs are lost as often as data, unless it's already the highest rate.
7. Every lost data packet is measured unless it was in an outage, which is more data packets lost in a row than both twice the span and 32. Any shorter run counts, wherever it falls in the pass.

## Other rules
What the link and the caller have to do, and what the suggestion aims for, are under Limits in [README.md](README.md).
- The window is the latest `window` data packets, up to the newest that any accepted packet has mentioned. A packet moves the window before it's used for solving.
- A packet that mentions one older than the window is refused as too late. A repeat within the window is accepted, and delivers nothing more.
- Neighboring lost packets are one gap. It's reported once the packet after it is known, which gives its exact size in bytes, or else at `finish`.
- A stream ends with an empty data packet. If that's never recovered, the last gap has no size, even if no bytes were lost.
- A repair selects the newest packet, every packet in the span since the last repair, and a random half of the rest of the span. So no rate guarantees recovery: now and then, every repair has both of two lost packets or neither.
- A rebuilt packet that fails its checksum is part of a gap. That can happen if two senders use one stream id, and the receiver can't tell their intact packets apart.
- A stream has at most 2^32 data packets. A push that would need more is refused whole.
- A pass is measured up to the newest data packet that any accepted packet has mentioned, since the receiver can't know that later ones were sent.
- The suggested rate sizes a burst by the repairs that it took as well as the data, up to one span in all. So on a bursty link it errs high after a pass with far more repairs than it needed, and comes down after the next.
- Rebuilt packets count as lost for the suggested rate, and ones that arrive late but within the window don't. Even a clean pass is suggested two repairs for each span, and there's no suggestion if no data packet arrived.
