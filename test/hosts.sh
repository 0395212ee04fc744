#!/bin/sh
# Builds the library for C, and runs the C programs against it.
set -eu

work=$(mktemp -d)
trap 'rm -rf "$work"' EXIT

test/support/build.sh "$work"
cd "$work"

./tests

# Runs the rest of the line with its messages in `log`, and checks its exit status.
exits() {
  wanted=$1
  shift
  status=0
  "$@" 2> log || status=$?
  [ "$status" = "$wanted" ] || { echo "$* exited with $status" >&2; cat log >&2; exit 1; }
}

seq 500000 > data

echo "With enough repairs, the copy is exact."
./pass send 1 25 < data | ./pass lose 10 | exits 0 ./pass receive 1 > copy
cmp data copy

echo "With too few, it differs in just the gaps that were reported."
./pass send 1 8 < data | ./pass lose 10 | exits 1 ./pass receive 1 > copy
cp data expected
sed -n 's/^gap: \([0-9]*\) bytes at /\1 /p' log | while read -r size offset; do
  head -c "$size" /dev/zero | dd of=expected bs=2 seek=$((offset / 2)) conv=notrunc 2> /dev/null
done
cmp expected copy

echo "The rate that that pass suggests is enough for the next."
rate=$(sed -n 's/^suggested repair rate: //p' log)
./pass send 2 "$rate" < data | ./pass lose 10 | exits 0 ./pass receive 2 > copy
cmp data copy

echo "A pass that's cut short says where."
./pass send 1 0 < data > packets
head -c 5000 packets | exits 1 ./pass receive 1 > copy
grep -qx 'gap: anything from byte 4616 on' log
head -c 4616 data | cmp - copy

echo "Another pass's packets deliver nothing."
exits 1 ./pass receive 2 < packets > copy
[ ! -s copy ]

echo "An empty stream is complete."
./pass send 1 25 < /dev/null | exits 0 ./pass receive 1 > copy
[ ! -s copy ]

echo "A command that can't write stops, and doesn't use up its input."
stops_early() {
  exits 2 ./pass "$@" 1< /dev/null
  grep -qx "pass: couldn't write the output" log
  cat > unread
  [ -s unread ] || { echo "pass $* read all of its input" >&2; exit 1; }
}
stops_early send 1 25 < data
stops_early lose 10 < packets
stops_early receive 1 < packets

echo "Whole packets reach the far end's file while the source is paused."
head -c $((2 * 1154)) data > expected
: > copy
pausing_source() {
  cat expected
  for _ in $(seq 30); do
    if cmp -s expected copy; then touch arrived; return; fi
    sleep 1
  done
}
pausing_source | ./pass send 1 25 | ./pass lose 0 | exits 0 ./pass receive 1 > copy
[ -e arrived ] || { echo "the bytes didn't arrive until the source closed" >&2; exit 1; }

echo "A source that can't be read doesn't pass for an empty one."
exits 2 ./pass send 1 25 0> /dev/null > packets
exits 1 ./pass receive 1 < packets > copy

echo "A recording is completed over several passes, as README.md shows."
./pass send 1 8 < data > packets
./pass lose 10 < packets | head -c 1500000 | exits 1 ./pass receive 1 list > copy
cp list first_list
cp copy first_copy
./pass shorten 20 < list > short
[ "$(./pass show < short | grep -c '^wanted')" = 20 ]
./pass send 2 25 short < data | ./pass lose 10 | head -c 2000000 | exits 1 ./pass fill 2 list copy
./pass shorten 20 < list > short
./pass send 3 25 short < data | ./pass lose 10 | exits 0 ./pass fill 3 list copy
cmp data copy
./pass show < list | grep -v '^suggested repair rate: [0-9]*$' > shown
printf 'recording: 1\nlength: 3388895\n' | cmp - shown

echo "A refill is the same whether its source can seek or not."
./pass send 2 0 first_list < data > refill
cat data | ./pass send 2 0 first_list | cmp - refill

echo "A source that's too short doesn't end the recording, and one that's too long is refused."
exits 2 ./pass send 2 0 list < packets > /dev/null
grep -qx "pass: the input is longer than the list's recording" log
./pass send 1 0 < data | head -c 500000 | exits 1 ./pass receive 1 list > copy
head -c 100000 data > part
./pass send 2 0 list < part | exits 1 ./pass fill 2 list copy
./pass show < list | grep -qx 'wanted: anything from byte 489296 on'

echo "A list never omits bytes that couldn't be written."
with_little_room() (
  trap '' XFSZ
  ulimit -f 100
  exits 2 ./pass "$@"
  grep -qx "pass: couldn't write the output" log
)
cp first_list list
cp first_copy copy
with_little_room fill 2 list copy < refill
cmp first_list list
exits 0 ./pass fill 2 list copy < refill
cmp data copy
with_little_room receive 1 list < packets > copy
./pass show < list | grep -qx 'wanted: anything from byte 0 on'

echo "A copy that's missing or cut short isn't filled."
cp first_list list
exits 2 ./pass fill 2 list missing < refill
exits 2 ./pass fill 2 list part < refill
cmp first_list list

echo "A damaged list is refused by each command, and so is shortening to no ranges."
head -c 100 first_list > list
for command in "show" "shorten 1" "send 2 0 list" "fill 2 list copy"; do
  exits 2 ./pass $command < list
  grep -qx "pass: the list is damaged or malformed" log
done
exits 2 ./pass shorten 0 < first_list

echo "A refill that's wound up after 100 packets transmits 117, and the rest stays wanted."
count_packets() {
  od -An -v -tu1 | awk '
    { for (i = 1; i <= NF; i++) bytes[size++] = $i }
    END { for (at = 0; at < size; at += 2 + 256 * bytes[at] + bytes[at + 1]) count++; print count }'
}
head -c 1000000 data > million
# Only the first pass's end gets through.
./pass send 1 0 < million | tail -c 23 | exits 1 ./pass receive 1 list > copy
./pass show < list | grep -qx 'wanted: 1000000 bytes at 0'
cp list whole_list
./pass send --wind-up-after 100 2 25 list < million > packets
[ "$(count_packets < packets)" = 117 ]
exits 1 ./pass fill 2 list copy < packets
{ head -c 92320 million; head -c 907680 /dev/zero; } | cmp - copy
./pass show < list | grep -qx 'wanted: 907680 bytes at 92320'

echo "One that's over before then is the same as if it hadn't been told."
./pass send 2 25 whole_list < million > packets
./pass send --wind-up-after 5000 2 25 whole_list < million | cmp - packets

echo "A first pass that's wound up doesn't end the recording, so a refill completes it."
./pass send --wind-up-after 2000 1 25 < data | ./pass lose 10 | exits 1 ./pass receive 1 list > copy
./pass show < list | grep -qx 'wanted: anything from byte 1846400 on'
./pass send 2 25 list < data | ./pass lose 10 | exits 0 ./pass fill 2 list copy
cmp data copy

echo "A sender winds up without waiting for more input, even before its first packet."
exits 0 ./pass send --wind-up-after 0 1 25 0> /dev/null > packets
[ "$(count_packets < packets)" = 17 ]
mkfifo paused
exec 3<> paused
head -c 1154 data >&3
exits 0 timeout 30 ./pass send --wind-up-after 1 1 25 < paused > packets
exec 3>&-
[ "$(count_packets < packets)" = 18 ]

echo "A wrong count of packets is refused."
for count in -1 soon ""; do
  exits 2 ./pass send --wind-up-after $count 1 25 < data
done

short_pass() {
  ./pass send --wind-up-after 2000 1 25 < data | exits 1 ./pass receive 1 "$1" > copy
}
refill_completes() {
  ./pass send 2 25 "$1" < data | exits 0 ./pass fill 2 "$1" copy
  cmp data copy
}
shows() {
  ./pass show < "$1" | grep -v '^suggested repair rate: ' > shown
  shift
  printf '%s\n' "$@" | diff - shown
}

echo "A list behind a symbolic link is updated, or else created, and the link stays."
mkdir folder
ln -s list link
ln -s ../list folder/link
for link in link folder/link; do
  for at_first in present absent; do
    for name in list $link; do
      seq 9 | ./pass send 9 25 | exits 0 ./pass receive 9 list > copy
      [ $at_first = present ] || rm list
      short_pass $link
      for each in list $link; do
        shows $each 'recording: 1' 'wanted: anything from byte 1846400 on'
      done
      refill_completes $name
      for each in list $link; do shows $each 'recording: 1' 'length: 3388895'; done
      [ -L $link ]
    done
  done
done

echo "A link that can't lead to a list is refused, and stays."
ln -s loop loop
ln -s nowhere/list astray
ln -s folder/ nameless
for link in loop astray nameless; do
  exits 2 ./pass receive 1 $link < packets > copy
  [ -L $link ]
done
[ "$(ls -A folder)" = link ]
ln -s /dev/null device
exits 2 ./pass fill 2 device copy < packets
grep -qx "pass: the list is a device" log

# Checks that a command exits with 2, gives this reason, and reads none of the link.
is_refused() {
  why=$1
  shift
  exits 2 ./pass "$@"
  echo "pass: $why" | diff - log >&2
  cmp - packets >&2
} < packets
./pass send 1 25 < data > packets

echo "A list and a copy that are one file are refused."
ln -s copy soft
ln copy hard
for name in copy soft hard; do
  is_refused "the list and the copy are the same file" receive 1 $name > copy
  [ ! -s copy ]
  [ $name -ef copy ]
done
exits 1 ./pass receive 1 list < /dev/null > copy
cp list saved_list
is_refused "the list and the copy are the same file" fill 2 list list
cmp saved_list list

# Starts a command on a link that goes silent after a file's packets. The file has to be more than a
# pipe holds, so that the command is surely listening when this returns.
mkfifo radio
start_listening() {
  heard=$1
  shift
  ./pass "$@" < radio 2> /dev/null &
  listener=$!
  exec 3> radio
  cat "$heard" >&3
}
stop_listening() {
  exec 3>&-
  exits "$1" wait $listener
}
./pass send 1 8 < data | ./pass lose 10 > lossy
head -c 1500000 lossy > lossy_part

echo "While a pass is being received, another run on its list or its copy is refused."
start_listening lossy_part receive 1 list > copy
cp list duplicate
is_refused "another run is using the copy" fill 2 list copy
is_refused "another run is using the copy" fill 2 link copy
is_refused "another run is using the copy" fill 2 duplicate copy
is_refused "another run is using the list" receive 3 list > elsewhere
shows list 'recording: 1' 'wanted: anything from byte 0 on'
exits 0 ./pass receive 1 other_list < packets > elsewhere
stop_listening 1
refill_completes list

echo "So is a second fill, but not once the first is killed."
exits 1 ./pass receive 1 list < lossy > copy
start_listening packets fill 2 list copy
is_refused "another run is using the copy" fill 2 list copy
kill -9 $listener
stop_listening 137
refill_completes list

echo "A file that's longer than the list's recording isn't filled."
seq 1000000 1600000 > other
exits 1 ./pass receive 1 list < lossy > copy
{ cat copy; echo; } > longer
cp list saved_list
for wrong in other longer; do
  cp $wrong saved_copy
  is_refused "the copy is longer than the recording" fill 2 list $wrong
  cmp saved_copy $wrong
  cmp saved_list list
done
refill_completes list

echo "If only the pass shows that it's longer, the list is left as it was."
short_pass list
cp list saved_list
./pass send 2 25 list < data | exits 2 ./pass fill 2 list other
grep -qx "pass: the copy is longer than the recording" log
cmp saved_list list
refill_completes list

echo "A copy may be ahead of its list."
start_listening lossy_part receive 1 list > copy
kill -9 $listener
stop_listening 137
[ -s copy ]
shows list 'recording: 1' 'wanted: anything from byte 0 on'
refill_completes list

echo "A refill from a file ends as soon as its last range has gone out."
truncate -s 100G sparse
./make_list $((100 << 30)) 0 1154 > list
shows list 'recording: 1' 'length: 107374182400' 'wanted: 1154 bytes at 0'
exits 0 timeout 1 ./pass send 2 25 list < sparse > packets
[ "$(count_packets < packets)" = 18 ]
./make_list $((100 << 30)) > list
shows list 'recording: 1' 'length: 107374182400'
exits 0 timeout 1 ./pass send 2 25 list < sparse > packets
[ "$(count_packets < packets)" = 17 ]

echo "A file and a pipe give the same packets, and no end if they're too long."
# Only the first packet is lost. It takes 1,177 bytes of the link.
./pass send 1 0 < data | tail -c +1178 | exits 1 ./pass receive 1 list > copy
shows list 'recording: 1' 'length: 3388895' 'wanted: 1154 bytes at 0'
exits 0 ./pass send 2 25 list < data > refill
[ "$(count_packets < refill) $(cksum < refill)" = "18 1364118843 12242" ]
cat data | exits 0 ./pass send 2 25 list > packets
cmp refill packets
{ cat data; echo 1234; } > longer
exits 2 ./pass send 2 25 list < longer > packets
head -c 1177 refill | cmp - packets
cat longer | exits 2 ./pass send 2 25 list > packets
head -c 1177 refill | cmp - packets

echo "A refill that's wound up doesn't look at the rest of its source."
exits 0 ./pass send --wind-up-after 1 2 25 list < longer > packets
cmp refill packets

echo "A pass that winds up as its source runs out only shows the length if its last packet is short."
head -c 1153 data > source
./pass send --wind-up-after 1 1 25 < source | exits 0 ./pass receive 1 list > copy
cmp source copy
shows list 'recording: 1' 'length: 1153'
head -c 1154 data > source
./pass send --wind-up-after 1 1 25 < source | exits 1 ./pass receive 1 list > copy
cmp source copy
shows list 'recording: 1' 'wanted: anything from byte 1154 on'
./pass send 2 25 list < source | exits 0 ./pass fill 2 list copy
shows list 'recording: 1' 'length: 1154'

echo "A number that's out of range is refused, and a wrong command gives the usage."
for command in "lose 101" "send 1 1001" "receive 4294967296"; do
  exits 2 ./pass $command < data > output
  [ ! -s output ]
  grep -qx "pass: a number is out of range" log
done
for command in "" "send 1" "fill 2 list"; do
  exits 2 ./pass $command < data
  grep -q "^pass: usage: pass send " log
done

echo "The highest numbers are taken."
seq 9 | ./pass send 4294967295 1000 | ./pass lose 0 | exits 0 ./pass receive 4294967295 > copy
seq 9 | cmp - copy
./pass send 1 25 < data | exits 0 ./pass lose 100 > output
[ ! -s output ]

echo "A gap is written as zeros to a pipe, to a new file, and over a file's other bytes."
./pass send 1 0 < million | tail -c 23 > end
head -c 1000000 /dev/zero > zeros
{ exits 1 ./pass receive 1 < end; touch exited; } | cmp zeros -
[ -e exited ]
exits 1 ./pass receive 1 < end > copy
cmp zeros copy
cp million copy
exits 1 ./pass receive 1 < end 1<> copy
cmp zeros copy

echo "A pass's packets, copy, gaps, suggestion and list are exactly these."
[ "$(./pass send 1 25 < data | cksum)" = "1886039969 4357907" ]
./pass send 1 8 < data | ./pass lose 10 | ./pass receive 1 list 2> log | cksum > sum
[ "$(cat sum)" = "3969598999 3388895" ]
[ "$(grep -c '^gap: ' log)" = 210 ]
grep -qx 'suggested repair rate: 27' log
[ "$(stat -c %a list) $(cksum < list)" = "600 3002640701 2545" ]
