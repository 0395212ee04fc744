# slr: Sliding Loss Repair Stream

A library for C programs that send data over a lossy one-way link. The sender cuts a byte stream into packets, and mixes in repair packets, each an exclusive-or of recent ones. The receiver solves for lost packets as the repairs come in. It gives back ordered bytes, explicit gaps, and a repair rate for the next pass. Your programs keep the radio, and the library does no input or output.

## Try it
```sh
stet release --lib c slr.stet -o dist/c
cc -O2 -iquote dist/c hosts/c/pass.c dist/c/libslr.a -pthread -o dist/pass
seq 500000 > dist/data
dist/pass send 1 25 < dist/data | dist/pass lose 10 | dist/pass receive 1 > dist/copy
cmp dist/data dist/copy
```
That sends pass 1 with 25 repairs for every 100 data packets, loses a tenth of all packets, and still gets an exact copy. With 8 in place of 25, it reports gaps.

## Calling it
[hosts/c/pass.c](hosts/c/pass.c) has both ends, and the build's dist/c/slr.h documents each call.

| To send | |
|-|-|
| `slr_Sender_new` | Starts a stream. |
| `slr_Sender_push` | Adds any number of bytes. |
| `slr_Sender_next_packet` | Gives the next packet to transmit, if there is one. Free it with `slr_drop_U8List`. |
| `slr_Sender_flush`, `slr_Sender_extra_repair` | For a pause in the data: send a short packet, and fill the idle link with repairs. |
| `slr_Sender_finish` | Ends the stream. Transmit the packets that are left, and then call `slr_drop_Sender`. |

| To receive | |
|-|-|
| `slr_Receiver_new` | Starts listening for one stream. |
| `slr_Receiver_push` | Takes one packet, in any order. If it's refused, just carry on. |
| `slr_Receiver_next_event` | Gives the next `chunk`, `gap` or `end`, if there is one. Free it with `slr_drop_Event`. |
| `slr_Receiver_finish` | Gives up on missing packets when the pass is over. Read the events that are left. |
| `slr_Receiver_suggested_repair_rate` | Gives a rate for you to send back to the base. Then call `slr_drop_Receiver`. |

Use each handle from one thread at a time.

| Setting | End | What to choose |
|-|-|-|
| `stream` | both | A new 32-bit id for each pass. |
| `span` | both | How many recent packets a repair draws on, up to 65,535. Make it several times the longest burst of loss. 64 is a good start. |
| `window` | receiver | How many packets are kept for solving, from `span` to 65,535. Twice the span is good. |
| `packet_size` | sender | The link's largest packet, up to 65,535. At a span of 64, a payload is 46 bytes less. |
| `repair_rate` | sender | Repairs for every 100 data packets, up to 1,000. Below `100 / span`, some packets are in no repair. |

At a span of 64, with 1,200-byte packets, a rate of 30 and 5% loss, both ends together handle about 1 GB a second on one core, in 400 KB. A repair's cost grows with the span: at 65,535, with a rate of 7 and 100-byte payloads, that's about 1 MB a second. The packet format is at the top of [core/wire.stet](core/wire.stet).

## What's proved
- **No call panics,** whatever the settings are and whatever comes over the link. Running out of memory still aborts the process.
- **A packet that's refused changes nothing.**
- **No byte position comes twice or out of order, and none is skipped without a gap.** Each chunk or gap begins where the one before it ended, starting from 0.
- **The solver never gives a wrong byte.** If the packets and sums that it's given are true of a stream, so is each byte of each packet that it returns. The sender's sum is the exclusive-or of the packets that it selected.
- **No packet is larger than `packet_size`.**
- **The suggested rate makes up for the loss that was measured,** unless it's already the highest rate.

## What's only tested
- That every packet which the window's equations determine is recovered, as soon as they do. Whole passes with lost, late, repeated and damaged packets are compared with a plain model after each packet.
- The way from `push` to a chunk, apart from the steps above: cutting the stream, and writing and reading packets. Each packet's checksum is also checked at run time before it's delivered, even if it was rebuilt.
- That gaps cover just the packets that were lost, and that a stream that's cut off ends with one.
- Measuring the loss, and that the suggested rate carries a similar pass.
- The C callers, and that memory doesn't grow with the length of a pass.
