#!/bin/sh
# A recording's first pass, through the sample's `send`, `lose` and `receive`, and its command line.
. hosts/support/cases.sh

# Checks that a command whose output can't be written stops, and leaves some of its input unread.
stops_early() {
  exits 2 pass "$@" 1< /dev/null
  complained "couldn't write the output"
  cat > unread
  [ -s unread ] || fail "pass $* read all of its input"
}

# pausing_source SOURCE COPY
# Prints a file, and stays open for up to 30 seconds. It creates `arrived` if the copy catches up.
pausing_source() {
  cat "$1"
  for _ in $(seq 30); do
    if cmp -s "$1" "$2"; then touch arrived; return; fi
    sleep 1
  done
}

begin "With enough repairs, the copy is exact."
pass send 1 25 < data | pass lose 10 | exits 0 pass receive 1 > copy
cmp data copy

begin "With too few repairs, the copy differs in just the gaps that were reported."
lossy_pass | exits 1 pass receive 1 > copy
cp data expected
sed -n 's/^gap: \([0-9]*\) bytes at /\1 /p' log | while read -r size offset; do
  head -c "$size" /dev/zero | dd of=expected bs=2 seek=$((offset / 2)) conv=notrunc 2> /dev/null
done
cmp expected copy

begin "The rate that a pass with gaps suggests is enough for the next."
lossy_pass | exits 1 pass receive 1 > copy
rate=$(sed -n 's/^suggested repair rate: //p' log)
pass send 2 "$rate" < data | pass lose 10 | exits 0 pass receive 2 > copy
cmp data copy

begin "A pass's packets, copy, gaps, suggestion and list are exactly these."
[ "$(pass send 1 25 < data | cksum)" = "1886039969 4357907" ]
lossy_pass | pass receive 1 list 2> log | cksum > sum
[ "$(cat sum)" = "3969598999 3388895" ]
[ "$(grep -c '^gap: ' log)" = 210 ]
grep -qx 'suggested repair rate: 27' log
[ "$(stat -c %a list) $(cksum < list)" = "600 3002640701 2545" ]

begin "A pass that's cut short says where."
pass send 1 0 < data | head -c 5000 | exits 1 pass receive 1 > copy
grep -qx 'gap: anything from byte 4616 on' log
head -c 4616 data | cmp - copy

begin "A gap is written as zeros to a pipe, to a new file, and over a file's other bytes."
head -c 1000000 data > source
head -c 1000000 /dev/zero > zeros
pass send 1 0 < source | only_the_end > end
{ exits 1 pass receive 1 < end; touch exited; } | cmp zeros -
[ -e exited ]
exits 1 pass receive 1 < end > copy
cmp zeros copy
cp source copy
exits 1 pass receive 1 < end 1<> copy
cmp zeros copy

begin "A large gap doesn't hold the receiver up."
truncate -s 1G source
make_list $((1 << 30)) > list
pass send 1 0 list < source > end
exits 1 timeout 5 pass receive 1 < end > /dev/null
grep -qx 'gap: 1073741824 bytes at 0' log

begin "Another pass's packets deliver nothing."
pass send 1 0 < data > packets
exits 1 pass receive 2 < packets > copy
[ ! -s copy ]

begin "An empty stream is complete."
pass send 1 25 < /dev/null | exits 0 pass receive 1 > copy
[ ! -s copy ]

begin "A source that can't be read doesn't pass for an empty one."
exits 2 pass send 1 25 0> /dev/null > packets
exits 1 pass receive 1 < packets > copy

begin "A command that can't write stops, and doesn't use up its input."
pass send 1 0 < data > packets
stops_early send 1 25 < data
stops_early lose 10 < packets
stops_early receive 1 < packets

begin "Whole packets reach the far end's file while the source is paused."
head -c $((2 * 1154)) data > source
: > copy
pausing_source source copy | pass send 1 25 | pass lose 0 | exits 0 pass receive 1 > copy
[ -e arrived ] || fail "the bytes didn't arrive until the source closed"

begin "A sender winds up without waiting for more input, even before its first packet."
exits 0 pass send --wind-up-after 0 1 25 0> /dev/null > packets
[ "$(count_packets < packets)" = 17 ]
mkfifo paused
exec 3<> paused
head -c 1154 data >&3
exits 0 timeout 30 pass send --wind-up-after 1 1 25 < paused > packets
exec 3>&-
[ "$(count_packets < packets)" = 18 ]

begin "A wrong count of packets is refused."
for count in -1 soon ""; do
  exits 2 pass send --wind-up-after $count 1 25 < data
done

begin "A number that's out of range is refused, and a wrong command gives the usage."
for command in "lose 101" "send 1 1001" "receive 4294967296" "send --wind-up-after 1 1"; do
  exits 2 pass $command < data > output
  [ ! -s output ]
  complained "a number is out of range"
done
for command in "" "send 1" "fill 2 list" "send --wind-up-after soon 1 25 list more"; do
  exits 2 pass $command < data
  grep -q "^pass: usage: pass send " log
done

begin "The highest numbers are taken."
seq 9 | pass send 4294967295 1000 | pass lose 0 | exits 0 pass receive 4294967295 > copy
seq 9 | cmp - copy
pass send 1 25 < data | exits 0 pass lose 100 > output
[ ! -s output ]
