# Reviews

## 2027-01-08, at a98a3a1
I found no wrong byte, gap, end or list from the library when it's used as README.md says. I found two bugs in the sample caller, and one speed that README.md overstates. Below, `data` is `seq 500000`, which is 3,388,895 bytes.

### What I tried
- 111,000 random passes through the C interface, against a solver and a byte account of my own. 35,000 were wound up, about half of those with an open end. They had spans of 1 to 130, refills from full, shortened and older lists, and lost, late, repeated, padded and damaged packets. All agreed.
- The ticket's cases 1 to 6, README.md's examples, and its suggested rates for fading links. Passes that aren't wound up have the same packets as with the older library, and an older far end keeps the right list after an open end.
- A stream of all 2^32 packets, offsets up to 2^48, a list of a million ranges, the largest packet, span and window, and handles moved from thread to thread.
- `pass` piped through itself, the same pass twice, a source cut short, a list behind a link, and a copy replaced during `fill`.

### Bugs, worst first
1. **`pass` doesn't update a list that's reached through a symbolic link, so a partial copy can pass for whole.**
   ```sh
   seq 9 | pass send 9 25 | pass receive 9 list > copy
   ln -s list link
   pass send --wind-up-after 2000 1 25 < data | pass receive 1 link > copy
   pass send 2 25 link < data | pass fill 2 list copy
   ```
   - Right: both names still give one list and the copy is completed, or else the link is refused. README.md says that `fill` exits with 0 once the copy is whole.
   - Seen: `link` silently becomes a file of its own, and `list` still says that nothing is wanted. `fill` exits with 0, and the copy has 1,846,400 bytes. `fill` replaces a link in the same way.
2. **`pass send` holds back a refill's end and closing repairs until it has read the whole unwanted rest of the file.**
   - Input: `pass send 2 25 list < file`, with a sparse file of 100 GiB, and a list with that length and one range, 1,154 bytes at 0.
   - Right: its 18 packets at once, since a pass is short. With the range at the file's end, that takes 0.001 s.
   - Seen: one data packet, and then 57 s of silence before the other 17. If the satellite sets meanwhile, that packet gets no repair and the pass has no end.
3. **A wide window on an overloaded link is nine times slower than README.md says.**
   - Input: 100,000 payloads of 1,154 bytes, a span of 64, a window of 65,535, a rate of 90 and 50% random loss.
   - Right: about 5 s, since README.md gives "about 25 MB a second" for that span and window when more is lost than can be repaired.
   - Seen: 41 s, or 2.8 MB a second. A window of 128 takes 0.3 s. README.md's figure did hold at up to 25% loss.

### For the owner to decide
These are named limits, or could be deliberate, but I saw each do harm. "After pass 1" means after `pass send --wind-up-after 2000 1 25 < data | pass receive 1 list > copy`.
- **Should the far end warn when a pass contradicts its length?** After pass 1, a refill from a source that's cut to 2,000,000 bytes makes that the length, and `fill` exits with 0. A later ordinary pass of all of `data` also exits with 0, and its last 1,388,895 bytes are silently thrown away.
- **Should a pass say which recording it's of?** After pass 1, I ran `pass send --wind-up-after 10 2 25 other_list < data`, with the list of a recording of 1,988,895 bytes. Neither end objected, though the lists' recording ids differ. The far end took that length for good, with no `finish`. Also, with the right list and different bytes, `fill` mixes the two files and exits with 0.
- **Should the suggested rate allow for repairs that are lost or refused more often than data?** All three of these are at a span of 64, and Limits doesn't mention reordering.
  - With 5% loss, every packet delayed at random by up to 10 places, and a window of 64, about half of the repairs are refused as too late. The suggestion stays at 17, which loses 11 to 16 packets in 1,000, against an aim of one. A window of 128 meets the aim.
  - With delays of up to 200 places and a window of 128, it swings between about 40 and 24, and 24 loses 16%.
  - A link that loses every fifth packet can take only repairs at a rate of 25. It's then suggested 4, which loses 20%.
- **Should the aim of one in 1,000 hold at small spans?** With 38% random loss and a window of twice the span, the suggested rate loses 7 in 1,000 at a span of 2, and 4 or 5 at a span of 4. With 70% loss, both lose 3%, where Limits says 1%.
- **Should an outage show in the suggestion?** At a span of 64, a link that loses 200 packets in a row of every 1,000 is suggested 4 on every pass, and loses 20%.
- **Are a reused stream id and a forged packet acceptable risks?** A sender that restarted under its old id with other bytes gave a mixed copy, no gap and exit 0. One forged end gave an empty copy, a list with a length of 0, and exit 0.
- **Should `pass receive` and `pass fill` save the list at the stream's end?** They wait for their input to close. A `fill` that was killed by a timeout after the end had a whole copy, but its list still wanted the whole refill. So the sample's far end still has the wait that winding up was meant to spare it.
- **Should `fill` notice that its copy was replaced while it ran?** It exits with 0, and the file now at that path lacks the refill.
