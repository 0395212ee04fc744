#!/bin/sh
# Recordings that the sample completes over several passes, and the sources that it refills from.
. hosts/support/cases.sh

begin "A recording is completed over several passes, as README.md shows."
cut_off_pass | exits 1 pass receive 1 list > copy
pass shorten 20 < list > short
[ "$(pass show < short | grep -c '^wanted')" = 20 ]
pass send 2 25 short < data | pass lose 10 | head -c 2000000 | exits 1 pass fill 2 list copy
pass shorten 20 < list > short
pass send 3 25 short < data | pass lose 10 | exits 0 pass fill 3 list copy
cmp data copy
shows list 'recording: 1' 'length: 3388895'

begin "A first pass that's wound up doesn't end the recording, so a refill completes it."
pass send --wind-up-after 2000 1 25 < data | pass lose 10 | exits 1 pass receive 1 list > copy
pass show < list | grep -qx 'wanted: anything from byte 1846400 on'
pass send 2 25 list < data | pass lose 10 | exits 0 pass fill 2 list copy
cmp data copy

begin "A pass that winds up as its source runs out shows the length only after a short packet."
head -c 1153 data > source
pass send --wind-up-after 1 1 25 < source | exits 0 pass receive 1 list > copy
cmp source copy
shows list 'recording: 1' 'length: 1153'
head -c 1154 data > source
pass send --wind-up-after 1 1 25 < source | exits 1 pass receive 1 list > copy
cmp source copy
shows list 'recording: 1' 'wanted: anything from byte 1154 on'
pass send 2 25 list < source | exits 0 pass fill 2 list copy
shows list 'recording: 1' 'length: 1154'

begin "A refill that's wound up after 100 packets transmits 117, and the rest stays wanted."
head -c 1000000 data > source
pass send 1 0 < source | only_the_end | exits 1 pass receive 1 list > copy
shows list 'recording: 1' 'length: 1000000' 'wanted: 1000000 bytes at 0'
pass send --wind-up-after 100 2 25 list < source > refill
[ "$(count_packets < refill)" = 117 ]
exits 1 pass fill 2 list copy < refill
{ head -c 92320 source; head -c 907680 /dev/zero; } | cmp - copy
shows list 'recording: 1' 'length: 1000000' 'wanted: 907680 bytes at 92320'

begin "A refill that's over before it would wind up is the same as if it hadn't been told."
head -c 1000000 data > source
pass send 1 0 < source | only_the_end | exits 1 pass receive 1 list > copy
pass send 2 25 list < source > refill
pass send --wind-up-after 5000 2 25 list < source | cmp - refill

begin "A refill is the same whether its source can seek or not."
cut_off_pass | exits 1 pass receive 1 list > copy
pass send 2 0 list < data > refill
cat data | pass send 2 0 list | cmp - refill

begin "A refill from a file ends as soon as its last range has gone out."
truncate -s 100G sparse
make_list $((100 << 30)) 0 1154 > list
shows list 'recording: 1' 'length: 107374182400' 'wanted: 1154 bytes at 0'
exits 0 timeout 1 pass send 2 25 list < sparse > refill
[ "$(count_packets < refill)" = 18 ]
make_list $((100 << 30)) > list
shows list 'recording: 1' 'length: 107374182400'
exits 0 timeout 1 pass send 2 25 list < sparse > refill
[ "$(count_packets < refill)" = 17 ]

begin "A source that stops before the list's open range doesn't end the recording."
pass send 1 0 < data | head -c 500000 | exits 1 pass receive 1 list > copy
head -c 100000 data > shorter
pass send 2 0 list < shorter | exits 1 pass fill 2 list copy
shows list 'recording: 1' 'wanted: anything from byte 489296 on'

begin "A source that's too long is refused, even if the list wants nothing."
pass send 1 0 < data | exits 0 pass receive 1 list > copy
seq 550000 > longer
exits 2 pass send 2 0 list < longer > /dev/null
complained "the input is longer than the list's recording"

begin "A file and a pipe give one refill, which has no end if they're too long, unless wound up."
# Only the first packet is lost. It takes 1,177 bytes of the link.
pass send 1 0 < data | tail -c +1178 | exits 1 pass receive 1 list > copy
shows list 'recording: 1' 'length: 3388895' 'wanted: 1154 bytes at 0'
exits 0 pass send 2 25 list < data > refill
[ "$(count_packets < refill) $(cksum < refill)" = "18 1364118843 12242" ]
cat data | exits 0 pass send 2 25 list > packets
cmp refill packets
{ cat data; echo 1234; } > longer
exits 2 pass send 2 25 list < longer > packets
head -c 1177 refill | cmp - packets
cat longer | exits 2 pass send 2 25 list > packets
head -c 1177 refill | cmp - packets
exits 0 pass send --wind-up-after 1 2 25 list < longer > packets
cmp refill packets

begin "A damaged list is refused by each command, and so is shortening to no ranges."
cut_off_pass | exits 1 pass receive 1 list > copy
head -c 100 list > damaged
for command in "show" "shorten 1" "send 2 0 damaged" "fill 2 damaged copy"; do
  exits 2 pass $command < damaged
  complained "the list is damaged or malformed"
done
exits 2 pass shorten 0 < list
