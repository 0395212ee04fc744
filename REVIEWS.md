# Reviews

## 2027-01-08, at a98a3a1
I found no wrong byte, gap, end or list from the library when it's used as README.md says. I found two bugs in the sample caller, and one speed that README.md overstates. Below, `data` is `seq 500000`, which is 3,388,895 bytes.

### What I tried
- 111,000 random passes through the C interface, against a solver and a byte account of my own. 35,000 were wound up, about half of those with an open end. They had spans of 1 to 130, refills from full, shortened and older lists, and lost, late, repeated, padded and damaged packets. All agreed.
- The ticket's cases 1 to 6, README.md's examples, and its suggested rates for fading links. Passes that aren't wound up have the same packets as with the older library, and an older far end keeps the right list after an open end.
- A stream of all 2^32 packets, offsets up to 2^48, a list of a million ranges, the largest packet, span and window, and handles moved from thread to thread.
- `pass` piped through itself, the same pass twice, a source cut short, a list behind a link, and a copy replaced during `fill`.

### Bugs, worst first
1. **`pass` doesn't update a list that's reached through a symbolic link, so a partial copy can pass for whole.**
   ```sh
   seq 9 | pass send 9 25 | pass receive 9 list > copy
   ln -s list link
   pass send --wind-up-after 2000 1 25 < data | pass receive 1 link > copy
   pass send 2 25 link < data | pass fill 2 list copy
   ```
   - Right: both names still give one list and the copy is completed, or else the link is refused. README.md says that `fill` exits with 0 once the copy is whole.
   - Seen: `link` silently becomes a file of its own, and `list` still says that nothing is wanted. `fill` exits with 0, and the copy has 1,846,400 bytes. `fill` replaces a link in the same way.
2. **`pass send` holds back a refill's end and closing repairs until it has read the whole unwanted rest of the file.**
   - Input: `pass send 2 25 list < file`, with a sparse file of 100 GiB, and a list with that length and one range, 1,154 bytes at 0.
   - Right: its 18 packets at once, since a pass is short. With the range at the file's end, that takes 0.001 s.
   - Seen: one data packet, and then 57 s of silence before the other 17. If the satellite sets meanwhile, that packet gets no repair and the pass has no end.
3. **A wide window on an overloaded link is nine times slower than README.md says.**
   - Input: 100,000 payloads of 1,154 bytes, a span of 64, a window of 65,535, a rate of 90 and 50% random loss.
   - Right: about 5 s, since README.md gives "about 25 MB a second" for that span and window when more is lost than can be repaired.
   - Seen: 41 s, or 2.8 MB a second. A window of 128 takes 0.3 s. README.md's figure did hold at up to 25% loss.

### For the owner to decide
These are named limits, or could be deliberate, but I saw each do harm. "After pass 1" means after `pass send --wind-up-after 2000 1 25 < data | pass receive 1 list > copy`.
- **Should the far end warn when a pass contradicts its length?** After pass 1, a refill from a source that's cut to 2,000,000 bytes makes that the length, and `fill` exits with 0. A later ordinary pass of all of `data` also exits with 0, and its last 1,388,895 bytes are silently thrown away.
- **Should a pass say which recording it's of?** After pass 1, I ran `pass send --wind-up-after 10 2 25 other_list < data`, with the list of a recording of 1,988,895 bytes. Neither end objected, though the lists' recording ids differ. The far end took that length for good, with no `finish`. Also, with the right list and different bytes, `fill` mixes the two files and exits with 0.
- **Should the suggested rate allow for repairs that are lost or refused more often than data?** All three of these are at a span of 64, and Limits doesn't mention reordering.
  - With 5% loss, every packet delayed at random by up to 10 places, and a window of 64, about half of the repairs are refused as too late. The suggestion stays at 17, which loses 11 to 16 packets in 1,000, against an aim of one. A window of 128 meets the aim.
  - With delays of up to 200 places and a window of 128, it swings between about 40 and 24, and 24 loses 16%.
  - A link that loses every fifth packet can take only repairs at a rate of 25. It's then suggested 4, which loses 20%.
- **Should the aim of one in 1,000 hold at small spans?** With 38% random loss and a window of twice the span, the suggested rate loses 7 in 1,000 at a span of 2, and 4 or 5 at a span of 4. With 70% loss, both lose 3%, where Limits says 1%.
- **Should an outage show in the suggestion?** At a span of 64, a link that loses 200 packets in a row of every 1,000 is suggested 4 on every pass, and loses 20%.
- **Are a reused stream id and a forged packet acceptable risks?** A sender that restarted under its old id with other bytes gave a mixed copy, no gap and exit 0. One forged end gave an empty copy, a list with a length of 0, and exit 0.
- **Should `pass receive` and `pass fill` save the list at the stream's end?** They wait for their input to close. A `fill` that was killed by a timeout after the end had a whole copy, but its list still wanted the whole refill. So the sample's far end still has the wait that winding up was meant to spare it.
- **Should `fill` notice that its copy was replaced while it ran?** It exits with 0, and the file now at that path lacks the refill.

## 2027-01-08, a second review, at da7992d
I looked where the review above didn't, and `data` is as it is there. I found no wrong byte or crash from the library. I found three bugs in the sample caller, and the first loses data silently.

### What I tried
- `pass` with a `receive` and a `fill` at once, two `fill`s at once, closed outputs, a full disk, the wrong copy, a source that has grown, and a list's path that's the copy or a named pipe.
- `pass` wound up after each possible count of packets, for 11 sizes around its packet and read sizes, at 5 rates. One refill made each of the 1,051 copies exact.
- 300,000 passes with 1.6 million packets, and their lists, altered and given good checksums. None crashed, the events stayed in order, and the bytes handed over and still wanted always added up. Valgrind found no leak or bad access in 3,000 of them.
- Eight threads with their own handles at once, and one push of 5 GiB that was wound up past 4 GiB, which gave its memory back.
- A whole span rebuilt from repairs alone, at spans of 64 to 16,384. It took at most 4 more repairs than packets.
- The suggested rate, fed back over passes of 10 to 30,000 packets, with random loss and bursts, and spans of 64 to 4,096. README.md's speed at the widest span about held.

### Bugs, worst first
1. **If `pass fill` starts while `pass receive` is still listening, the copy is left with zeros, and the list says that it's whole.** Here pass 1 goes silent, and its input isn't closed until pass 2 has begun.
   ```sh
   (pass send 1 8 < data | pass lose 10 | head -c 1500000; sleep 2) | pass receive 1 list > copy &
   sleep 1
   (pass send 2 25 list < data; sleep 2) | pass fill 2 list copy
   ```
   - Right: an exact copy, or a list that wants what it lacks, or else `fill` is refused. Rule 8 says that no byte is forgotten, and README.md that `fill` exits with 0 once the copy is whole. It started from the latest saved list, and nothing says to wait for `receive`.
   - Seen, in three runs of three: `fill` exits with 0 and the list wants nothing, but 8,078 bytes of the copy are zeros. No later pass would ask for them.
2. **`pass receive` takes a minute to write a large gap, ten times as long as receiving those bytes.**
   ```sh
   truncate -s 2G big
   pass send 1 0 < big | tail -c 23 > end
   time pass receive 1 list < end > copy
   ```
   - Right: a few seconds at most. Sending and receiving the whole file takes 7 s. A long outage makes such a gap, and so does winding up a finished sender with a long queue.
   - Seen: 73 s for that one packet, or 62 s into /dev/null. It doesn't read the link meanwhile.
3. **`pass receive` destroys a whole pass if its list's path is the copy's, and reports success.** It takes a slip by the user.
   - Input: `pass send 1 25 < data | pass receive 1 copy > copy`.
   - Right: a refusal, or at least a failure, since exit 0 tells the far end that it has the recording.
   - Seen: exit 0 and no warning. `copy` is a list of 25 bytes that wants nothing, and the data is gone.

### For the owner to decide
- **Should `fill` refuse a copy that's longer than the list's length, as it does one that's too short?** After `pass send 1 8 < data | pass lose 10 | pass receive 1 list > copy`, I gave `fill` an unrelated file of 4,800,008 bytes. It changed 239,029 of them, emptied the list and exited with 0. A `fill` of the real copy then exited with 0 too, with 266,574 bytes still missing. If pass 1 is appended to a file with `>>`, `fill` likewise overwrites the older content, leaves the gaps and exits with 0.
- **Is "only finish a stream after the recording's last wanted byte" enough of a warning?** Take 800 bytes whose first pass lost 8 at 80, and the end. A refill that pushes 88 bytes and finishes obeys those words. But the far end doesn't learn the length, and still gets a gap with no size. A receiver from `slr_Receiver_new` that hears that refill takes 88 as the length.
- **Should the aim of one in 1,000 hold for short passes, as refills often are?** At a span of 64 and 10% random loss, with each pass at the last one's suggestion, passes of 10 packets lose 9 in 1,000, of 30 lose 4, and of 1,000 lose 0.2. With 1% loss in bursts that average 10 packets, passes of 3,000 lose 4 in 1,000, where Limits' example of rare fades has two.
- **Should a pass with no data replace the list's suggested rate?** On a link that loses 30%, the list said 65. A refill that was wound up before its first packet made that 4, on the same link. A `fill` that heard nothing removed it.
- **Should `pass send` refill from a file that has grown?** With five bytes appended to a recording of 8,893, it exits with 2 and transmits nothing, though every wanted byte is there.
- **Should `pass send` mark the length when it winds up just as its file runs out?** It does for 1,153 bytes with `--wind-up-after 1`. For 1,154, an exact number of payloads, it sends an open end, so `receive` has every byte but exits with 1, and another pass is needed.
- **Should saving a list keep what was at its path?** A list with mode 664 becomes 600, so an uplink that runs as another user couldn't read it. A named pipe is silently replaced by a plain file.
