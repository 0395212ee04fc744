# slr: Sliding Loss Repair Stream

This is a library for C programs that send data over a one-way link that loses packets, when there's no time to ask for them again. It was written for an Antarctic base that sends its instruments' data while a satellite is overhead.

The sender cuts your bytes into packets and mixes in repair packets, from which the receiver rebuilds the lost ones. The receiver gives you the bytes in order, and says exactly which it couldn't rebuild, so that you can send just those next time. Your programs keep the radio, and the library does no input or output.

## Try it
You need `stet` and a C compiler. From the project's top, these lines build the library and a sample program, `pass`, which uses pipes in place of a radio. Then they send a file through it.
```sh
stet release --lib c slr.stet -o dist/c
cc -O2 -iquote dist/c hosts/c/pass.c dist/c/libslr.a -pthread -o dist/pass
seq 500000 > dist/data
dist/pass send 1 25 < dist/data | dist/pass lose 10 | dist/pass receive 1 > dist/copy
cmp dist/data dist/copy
```
That sends stream 1 with 25 repairs for every 100 data packets, and loses a tenth of all the packets. The copy is still exact, so `cmp` prints nothing. With 8 in place of 25, there are too few repairs, and `receive` reports the bytes that are missing.

## How it works
The *base* is the end that sends, and the *far end* receives. A *recording* is all the bytes that the base has to deliver, such as one file. A *pass* is one spell of transmitting, and carries one *stream* of packets, which has an id of its own.

A *repair* is the exclusive-or of some of the latest data packets. The *span* is how many of those it can draw on, and the *repair rate* is how many repairs go out for every 100 data packets. The receiver keeps a *window* of the latest data packets, and solves for the missing ones as repairs arrive. It hands you *chunks* of bytes, and reports a *gap* for those that it couldn't rebuild before they left the window. It also suggests a repair rate for the next pass.

One pass may not deliver a whole recording. The receiver's *want list*, or just *list*, has the ranges of bytes that are still missing. If you get it back to the base, the next pass can be a *refill*, which sends only those ranges. Until a pass has shown the recording's length, the list ends with an *open range*, which wants everything from some offset on.

The base ends a pass in one of two ways.
- It *finishes* the stream once it has pushed the whole recording. That marks the end, and so tells the far end the length.
- It *winds up* when the satellite is about to set, which drops the data that hasn't gone out. All that's then left to transmit is the repairs that were due, the end, and a span's worth of repairs. The dropped bytes are a gap and stay wanted, but their packets count neither in the gap's `packet_count` nor as loss. Unless the base's list has the length or it had already finished, the pass has an *open end*, which says nothing of the length.

Either way, a receiver that gets or rebuilds every packet gives its `end` event without your having to finish it.

## Calling it
[hosts/c/pass.c](hosts/c/pass.c) shows the calls for both ends, and the build's dist/c/slr.h documents each one.

| To send | |
|-|-|
| `slr_Sender_new` | Starts a stream. |
| `slr_Sender_from_list` | Starts a refill, which transmits only a want list's bytes, at their original offsets. Push the recording again from its start. |
| `slr_Sender_push` | Adds any number of bytes, up to the list's length if it has one. |
| `slr_Sender_next_wanted`, `slr_Sender_skip_to` | Give the next wanted offset, and move forward over unwanted bytes instead of pushing them. |
| `slr_Sender_next_packet` | Gives the next packet to transmit, if there is one. Free it with `slr_drop_U8List`. |
| `slr_Sender_flush`, `slr_Sender_extra_repair` | For a pause in the data: send a short packet, and fill the idle link with repairs. |
| `slr_Sender_finish` | Marks the end, at the list's length or else where you stopped. Transmit the packets that are left, and then call `slr_drop_Sender`. |
| `slr_Sender_wind_up` | Ends the pass now, whether or not you've finished it, and drops the data that you haven't taken. Then go on as after `finish`. It changes nothing if you've taken the end, or already wound up. |

| To receive | |
|-|-|
| `slr_Receiver_new` | Starts listening for one stream, and wants all of it. |
| `slr_Receiver_from_list` | The same, but gives chunks and gaps for just a list's bytes. The pass may be an ordinary one, or a refill from any list of that recording. |
| `slr_Receiver_push` | Takes one packet, in any order. If it's refused, just carry on. |
| `slr_Receiver_next_event` | Gives the next `chunk`, `gap` or `end`, if there is one. Free it with `slr_drop_Event`. |
| `slr_Receiver_finish` | Gives up on missing packets when the pass is over. Read the events that are left. |
| `slr_Receiver_suggested_repair_rate` | Gives a rate for you to send back to the base. |
| `slr_Receiver_want_list` | At any time, gives a list of the bytes that you haven't been handed, on this pass or earlier ones. Free it with `slr_drop_U8List`. When you're done, call `slr_drop_Receiver`. |

| With a list, at either end | |
|-|-|
| `slr_read_list` | Gives its ranges, the recording's id and length, and the suggested rate. Until a pass has shown the length, the last range has no size. Free the result with `slr_drop_ListContents`. |
| `slr_shorten_list` | Gives a list of at most N ranges, joined across the shortest stretches between them, earliest first. Free it with `slr_drop_U8List`. |

A list takes 25 bytes, plus 12 for each range. Its format is at the top of [want_list.stet](want_list.stet). Every call refuses one that's damaged or malformed. The packets' format is at the top of [core/wire.stet](core/wire.stet).

Use each handle from one thread at a time.

### Choosing the settings
A *fade* is a spell in which the link loses every packet.

| Setting | End | What to choose |
|-|-|-|
| `stream` | both | A new 32-bit id for each pass, and whenever the sender restarts. |
| `span` | both | How many recent packets a repair draws on, up to 65,535. Make it several times the longest fade. 64 is a good start. The suggested rate says nothing about a fade that takes more data packets in a row than both twice the span and 32. See below. |
| `window` | receiver | How many packets are kept for solving, from `span` to 65,535. Twice the span is good. |
| `packet_size` | sender | The link's largest packet, up to 65,535. At a span of 64, a payload is 46 bytes less. |
| `repair_rate` | sender | Repairs for every 100 data packets, up to 1,000. Below `100 / span`, some packets are in no repair. |

**Choosing a span for a link that fades.** More data packets lost in a row than both twice the span and 32 is an *outage*. The suggestion leaves outages out, so a link whose fades are that long gets the rate of a clean one. A gap's `packet_count` shows how long they are, so widen the span to several times that.

A wider span mends a long fade with far fewer repairs than a higher rate does. A link that loses 100 packets in a row of every 1,000, counting repairs, is carried by a rate of 115 at a span of 64, by 40 at 256, and by 20 at 512. Widen it too if gaps keep coming at a suggested rate of over 100: a fade of nearly twice the span or more, counting repairs, may be only partly mended even though it's measured.

### Speed and memory
At a span of 64, with 1,200-byte packets, a rate of 30 and 5% loss, both ends together handle about 1 GB a second on one core, in 400 KB, plus up to 32 bytes for each gap and each range of a list. A repair's cost grows with the span: at 65,535, with a rate of 7 and 100-byte payloads, that's about 1 MB a second. If more is lost than can be repaired, it grows with the window too: at 65,535, with a span of 64, that's about 25 MB a second at up to 25% loss, and about 3 at 50%.

## Limits
- **The link has to keep packet boundaries.** Give the receiver one packet in each call.
- **Nobody hostile may transmit on it.** The 32-bit checksum catches damage, but anyone can forge it, and one forged packet can end a stream or move it far ahead.
- **A sender that restarts must take a new stream id,** and the far end needs a new receiver for it. If it reuses the id, the receiver takes the two streams for one. It drops the new packets whose numbers it has already passed, and joins the rest to the old stream's bytes, perhaps with no gap to show it. If the old stream has ended, it refuses them all.
- **Pushing the same recording again is your job.** The library keeps no copy of it, and can't tell if the base pushes different bytes in a refill.
- **While a list has no length, finish only at the recording's real end.** Finishing after the last wanted byte isn't enough. An end that's marked in the open range is taken as the length for good, and nothing after it is wanted again. If a pass runs out of time, wind it up without finishing it.
- **Start each receiver from your latest full list,** and only save a list once the chunks before it are safely written. A shortened or older list is for the base. A receiver can't tell that it has one, and would hand you some bytes again.
- **Each pass replaces or removes the list's suggested rate,** even if it carried no data.
- **The suggested rate aims to lose one packet in 1,000** on a similar pass. On a link that loses 40% or more, it can be one in 100. The aim is also missed on very short passes, at spans of 2 and 4, and where reordering makes repairs too late.
- **A fade of nearly twice the span or more, counting repairs, can be measured and still not be carried,** since the allowance for a burst stops at one span. At a span of 64, a link that loses 128 of every 5,000 packets is suggested 106 on every pass, and loses about 0.5%. One that loses 150 of every 1,000 is suggested 122 and loses 2%, though 200 loses nothing. A wider span carries both.
- **Rare short fades can miss the aim a little.** At a span of 64, a link that loses 20 of every 5,000 packets is suggested about 26, and loses up to two in 1,000.
- **The radio has to lose large and small packets equally often.** Repairs are larger than data packets, so if they were lost more often, the suggestion could be far too low.
- **Even a short stream ends with a span's worth of repairs,** which is 16,384 at a span of 65,535 and a rate of 25. You may stop transmitting them early, which only protects the last packets less. If you `flush` and take every packet before `finish`, the next packet marks the end, and the rest are those repairs.

## The sample program
`pass` has a span of 64, a window of 128 and packets of up to 1,200 bytes. Each command reads its standard input.

| Command | What it does |
|-|-|
| `pass send [--wind-up-after PACKETS] ID RATE [LIST]` | Turns a recording into a pass, which is a refill if there's a list. |
| `pass lose PERCENT` | Passes packets on, but loses that share of them. |
| `pass receive ID [LIST]` | Writes a new copy to its output, with zeros for each gap that has a size, and saves what's still wanted in the list. |
| `pass fill ID LIST COPY` | Writes the wanted bytes into an earlier copy, and updates the list. |
| `pass show` | Prints a list in words. |
| `pass shorten RANGES` | Shortens a list to at most that many ranges. |

`receive` and `fill` exit with 0 once the copy is known to be whole. They exit with 1 if there was a gap, as there always is until a pass has shown the length. Any command that can't do its job says why, and exits with 2.

### Completing a recording over several passes
This goes on from the example above. Here `head` is the satellite setting.
```sh
# Pass 1 has too few repairs, and stops early. It saves a want list beside the copy.
dist/pass send 1 8 < dist/data | dist/pass lose 10 | head -c 1500000 | dist/pass receive 1 dist/list > dist/copy
dist/pass show < dist/list

# The base gets a list of 20 ranges. Pass 2 fills in the gaps, but doesn't reach the end either.
dist/pass shorten 20 < dist/list > dist/short
dist/pass send 2 25 dist/short < dist/data | dist/pass lose 10 | head -c 2000000 | dist/pass fill 2 dist/list dist/copy

# Pass 3 sends the rest.
dist/pass shorten 20 < dist/list > dist/short
dist/pass send 3 25 dist/short < dist/data | dist/pass lose 10 | dist/pass fill 3 dist/list dist/copy
cmp dist/data dist/copy
```

### Winding up a pass
```sh
# Pass 1 winds up after 2,000 packets, counting repairs, and transmits just 17 more.
dist/pass send --wind-up-after 2000 1 25 < dist/data | dist/pass lose 10 | dist/pass receive 1 dist/list > dist/copy
dist/pass show < dist/list

# What was dropped is still wanted, so pass 2 sends it. A refill can be wound up too.
dist/pass send 2 25 dist/list < dist/data | dist/pass lose 10 | dist/pass fill 2 dist/list dist/copy
cmp dist/data dist/copy
```

### The sample's rules and limits
`send` seeks past a file's unwanted bytes, so a refill's end follows its last range at once. It has to read a pipe to its end. It won't refill from a source that has outgrown the list's length: it exits with 2 and transmits no end, unless it winds up before it has seen that.

`receive` and `fill` save a pass's progress only when their input closes, and only after the copy is on the disk. So if one fails or is killed, that pass's bytes are still wanted. They give the list mode 600. If the list is a symbolic link, they update the file that it leads to, which `receive` creates if need be.

They refuse the following files before they read the link, and change neither the list nor the copy.
- They refuse a list or a copy that another `receive` or `fill` is using as either, under any name, even if that run has no list. The first run carries on, and anyone may read its list. One that was killed blocks nothing, and runs may share a pipe, a terminal or /dev/null as their output.
- They refuse a list and a copy that are one file.
- They refuse a list that's a device, or that they can't open to lock.
- `fill` refuses a copy that's shorter than its list says, or longer than the list's length. If it's only the pass that shows that length, `fill` exits with 2 afterward and leaves the list as it was, though the file may have changed.

Exit 0 from `receive` or `fill` means that the copy is whole, and a saved list wants every byte that its copy lacks, except after these slips:
- **A source that's cut short can fix a short length for good,** if the list has none yet, and `fill` then exits with 0. If the source stops before the list's open range, it shows no length, and `fill` exits with 1.
- **A wrong file whose size fits the list** is filled as if it were the copy, and the list forgets what the real copy lacks.
- **A device is allowed as the copy,** and always fits, since it has no size. With /dev/null, either command can exit with 0 though nothing was kept.
- **Another program that changes or replaces the copy during a pass** isn't stopped, and may not be noticed. That includes the shell's `>`, which empties the copy before a second `receive` can be refused.
- **A list's other hard links keep the old list,** since saving it makes a new file. Use a symbolic link.
- **`receive` takes its output to be empty, and for the recording alone.** It allows `>>` and `2>&1`, and can exit with 0 though they leave older bytes or its own messages in the copy. If the output is a pipe, it can't see or guard the file at the other end.

## What's proved
These are claims on the calls that C makes, in [sender.stet](sender.stet), [receiver.stet](receiver.stet) and [want_list.stet](want_list.stet). They're proved of the Stet source, so they trust the compiler and its runtime.

Whatever the settings are, and whatever comes over the link:
- **No call panics or loops forever.** Running out of memory still aborts the process, and no limit on time is proved.
- **A setting, a list, a push, a skip or a packet is refused only for the documented reasons, and that changes nothing.**
- **The sender's data packets carry exactly the wanted bytes that were pushed,** which in an ordinary pass is all of them. Each goes out once, in order, and no byte is held back after `flush` or `finish`, unless `wind_up` drops it. A push only makes a short packet at a range's end. Each repair is the exclusive-or of the packets that it names.
- **Repairs go out at the chosen rate,** with a span's worth after the end, and no data goes ahead of one that's due. A repair draws only on the latest `span` data packets. Of those, it always has the newest, and all that went out since the last repair.
- **After `wind_up`, `next_packet` gives at most the repairs that were due, the end, and a span's worth of repairs.** The end is numbered next after the last data packet that was taken. If it had already been taken, or was next, nothing changes.
- **Winding up never makes up a length.** Its end is where `finish` had already marked it, or else at the list's length, or else open. No later call moves it.
- **No packet is larger than `packet_size`, and each reads back as it was written,** with or without padding.
- **No byte position comes twice or out of order, and no wanted one is skipped without a gap.** Chunks and gaps have only wanted bytes. After `finish`, the events don't run out before an `end`, and nothing follows that.
- **A want list has exactly the bytes that are still wanted, and reads back as it was written.** A byte only leaves it when a chunk hands it over, or a pass shows that it's past the length.
- **Shortening a list drops no byte.** It leaves N ranges if there were more, and joins across the shortest stretches, earliest first.
- **The suggested rate makes up for the loss that was measured,** unless it's already the highest rate. That is, if repairs are lost as often as data packets were, more repairs arrive than data packets are lost. Every data packet that left the window without arriving is measured, unless it was in an outage: a run longer than both twice the span and 32. Once the stream is over, the last window is measured too, up to the newest packet that the receiver heard of.

If every packet that the receiver accepts is one that a single sender wrote, then however they're lost, repeated or reordered:
- **Every byte that's delivered is the byte that was pushed at that place.** [proved.stet](proved.stet) proves that of a whole pass, through both ends' calls.
- **Over any number of passes, every byte that's given is the recording's, none comes twice, and none before the list's length is forgotten.** Each has been given once or is still on the list. Any of the passes may be wound up. It assumes that the base pushes the same recording, and that each receiver starts from the list that the last one left. That's in proved.stet too.
- **If the accepted packets are enough to rebuild a lost one before it leaves the window, its wanted bytes are delivered.** A packet, rebuilt or not, only waits while an earlier one in the window can't be rebuilt yet. A late repair isn't accepted if even one of its packets has left the window, so on a link that reorders, keep the window well above the span.
- **A gap has only bytes that weren't sent, or whose packets couldn't be rebuilt in time.** It names only such packets, and comes only once they've left the window or the stream is over. It runs from the packet before them to the packet after, or else to the edge of its wanted range.
- **`end` comes only once the list has a length,** or else just after a gap with no size.

The proofs stop at that condition. It's the 32-bit checksum that keeps damaged packets out, and about one in four billion gets past it, as does any that's forged.

**The list's length isn't proved to be the recording's,** only to have come from a `finish` or from the base's list. If the base finishes too soon, or starts from another recording's list, the far end can take a length that's too short, and never wants the rest again.

slr.h lists each `every method` claim under "not proved". That label is wrong: the toolchain puts it on any claim of that form. `stet prove --list-claims` shows them proved for each method, and `stet prove` fails if a method breaks one.

## What's checked at run time
Each packet's checksum is checked as it arrives, and each list's wherever it's used. A data packet's checksum, stream id and number are checked again before it's delivered, even if it was rebuilt.

## What's only tested
- The checksum catches damage to a packet or a list. Tests also show what's delivered if two senders share an id or packets are forged.
- A repair selects the span's older packets at random, so nothing is proved about how much loss a rate will repair.
- The suggested rate allows for bursts, isn't needlessly high, and carries a similar pass. [Limits](#limits) has some links on which it doesn't.
- A gap names the whole run of lost packets, and has the right `packet_count` if the pass's end never came.
- Memory grows only with the ranges, and not with the length of a pass.
- The sample follows its rules above. None of the C is proved. [test/operators.py](test/operators.py) draws files' names and sizes, and runs that overlap, start together or are killed, and checks each list against its copy.

Whole passes are also compared with a plain model after each packet. They have flushes and extra repairs, and lost, late, repeated and damaged packets. Series of refills, from full, shortened and older lists, are compared with a plain account of each byte.

## Working on it
Run `stet prove --thorough`, and then `stet test --thorough --scripts`, which needs Python 3.11 or later. [NOTES.md](NOTES.md) has the rules that must always hold, and [AGENTS.md](AGENTS.md) says where the code and the tests are.
