# Notes

## Open questions
- **Does the radio link keep packet boundaries?** We assume so. The sender is given any bytes, but the receiver is given one packet in each call.
- **Can someone hostile transmit on the link?** We assume not. The checksum catches damage and mix-ups, but anyone can forge it, and one forged packet can end a stream or move it far ahead.
- **What should the suggested repair rate aim for?** The spec doesn't say. We aim to cover nearly all of the loss that the pass saw, apart from long outages, which no rate would have covered.

## Rules that must always hold
1. Every byte that I'm given is the byte that was sent at that place in the stream.
2. I get the stream in order, and no part of it twice.
3. If the packets in the receiver's window determine a lost packet, I get it, without waiting for anything more.
4. Nothing goes missing silently. What can't be rebuilt is reported as a gap, and the stream goes on after it.
5. Nothing that comes over the radio can crash my program, and a packet that's refused changes nothing.
6. The suggested repair rate is never too low to make up for the loss that was measured, unless it's already the highest rate.
