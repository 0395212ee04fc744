#!/bin/sh
# Builds the library for C, and runs the C programs against it.
. test/support/cases.sh

# Checks that a command whose output can't be written stops, and leaves some of its input unread.
stops_early() {
  exits 2 pass "$@" 1< /dev/null
  complained "couldn't write the output"
  cat > unread
  [ -s unread ] || fail "pass $* read all of its input"
}

# pausing_source SOURCE COPY
# Prints a file, and stays open for up to 30 seconds. It creates `arrived` if the copy catches up.
pausing_source() {
  cat "$1"
  for _ in $(seq 30); do
    if cmp -s "$1" "$2"; then touch arrived; return; fi
    sleep 1
  done
}

# Prints pass 1 of `data`, which is wound up after 1,846,400 bytes.
wound_up_pass() {
  pass send --wind-up-after 2000 1 25 < data
}

# refill_completes LIST COPY
refill_completes() {
  pass send 2 25 "$1" < data | exits 0 pass fill 2 "$1" "$2"
  cmp data "$2"
}

# Checks that a command stops if it may only write a little of its copy.
runs_out_of_room() (
  trap '' XFSZ
  ulimit -f 100
  exits 2 pass "$@"
  complained "couldn't write the output"
)

# is_refused REASON ARGUMENT...
# Checks that a command exits with 2, gives just this reason, and reads none of the link.
is_refused() {
  why=$1
  shift
  pass send 1 25 < data > unheard
  { exits 2 pass "$@"; cmp - unheard >&2; } < unheard
  echo "pass: $why" | diff - log >&2
}

# start_listening PACKETS ARGUMENT...
# Starts a command on a link that goes silent after a file's packets. The file has to be more than a
# pipe holds, so that the command is surely listening when this returns.
start_listening() {
  heard=$1
  shift
  mkfifo radio
  pass "$@" < radio 2> /dev/null &
  listener=$!
  exec 3> radio
  cat "$heard" >&3
}

# Closes that command's link, and checks its exit status.
stop_listening() {
  exec 3>&-
  exits "$1" wait $listener
}

kill_listener() {
  kill -9 $listener
  stop_listening 137
}

tests

begin "With enough repairs, the copy is exact."
pass send 1 25 < data | pass lose 10 | exits 0 pass receive 1 > copy
cmp data copy

begin "With too few repairs, the copy differs in just the gaps that were reported."
lossy_pass | exits 1 pass receive 1 > copy
cp data expected
sed -n 's/^gap: \([0-9]*\) bytes at /\1 /p' log | while read -r size offset; do
  head -c "$size" /dev/zero | dd of=expected bs=2 seek=$((offset / 2)) conv=notrunc 2> /dev/null
done
cmp expected copy

begin "The rate that a pass with gaps suggests is enough for the next."
lossy_pass | exits 1 pass receive 1 > copy
rate=$(sed -n 's/^suggested repair rate: //p' log)
pass send 2 "$rate" < data | pass lose 10 | exits 0 pass receive 2 > copy
cmp data copy

begin "A pass's packets, copy, gaps, suggestion and list are exactly these."
[ "$(pass send 1 25 < data | cksum)" = "1886039969 4357907" ]
lossy_pass | pass receive 1 list 2> log | cksum > sum
[ "$(cat sum)" = "3969598999 3388895" ]
[ "$(grep -c '^gap: ' log)" = 210 ]
grep -qx 'suggested repair rate: 27' log
[ "$(stat -c %a list) $(cksum < list)" = "600 3002640701 2545" ]

begin "A pass that's cut short says where."
pass send 1 0 < data | head -c 5000 | exits 1 pass receive 1 > copy
grep -qx 'gap: anything from byte 4616 on' log
head -c 4616 data | cmp - copy

begin "A gap is written as zeros to a pipe, to a new file, and over a file's other bytes."
head -c 1000000 data > source
head -c 1000000 /dev/zero > zeros
pass send 1 0 < source | only_the_end > end
{ exits 1 pass receive 1 < end; touch exited; } | cmp zeros -
[ -e exited ]
exits 1 pass receive 1 < end > copy
cmp zeros copy
cp source copy
exits 1 pass receive 1 < end 1<> copy
cmp zeros copy

begin "Another pass's packets deliver nothing."
pass send 1 0 < data > packets
exits 1 pass receive 2 < packets > copy
[ ! -s copy ]

begin "An empty stream is complete."
pass send 1 25 < /dev/null | exits 0 pass receive 1 > copy
[ ! -s copy ]

begin "A source that can't be read doesn't pass for an empty one."
exits 2 pass send 1 25 0> /dev/null > packets
exits 1 pass receive 1 < packets > copy

begin "A command that can't write stops, and doesn't use up its input."
pass send 1 0 < data > packets
stops_early send 1 25 < data
stops_early lose 10 < packets
stops_early receive 1 < packets

begin "Whole packets reach the far end's file while the source is paused."
head -c $((2 * 1154)) data > source
: > copy
pausing_source source copy | pass send 1 25 | pass lose 0 | exits 0 pass receive 1 > copy
[ -e arrived ] || fail "the bytes didn't arrive until the source closed"

begin "A sender winds up without waiting for more input, even before its first packet."
exits 0 pass send --wind-up-after 0 1 25 0> /dev/null > packets
[ "$(count_packets < packets)" = 17 ]
mkfifo paused
exec 3<> paused
head -c 1154 data >&3
exits 0 timeout 30 pass send --wind-up-after 1 1 25 < paused > packets
exec 3>&-
[ "$(count_packets < packets)" = 18 ]

begin "A wrong count of packets is refused."
for count in -1 soon ""; do
  exits 2 pass send --wind-up-after $count 1 25 < data
done

begin "A number that's out of range is refused, and a wrong command gives the usage."
for command in "lose 101" "send 1 1001" "receive 4294967296"; do
  exits 2 pass $command < data > output
  [ ! -s output ]
  complained "a number is out of range"
done
for command in "" "send 1" "fill 2 list"; do
  exits 2 pass $command < data
  grep -q "^pass: usage: pass send " log
done

begin "The highest numbers are taken."
seq 9 | pass send 4294967295 1000 | pass lose 0 | exits 0 pass receive 4294967295 > copy
seq 9 | cmp - copy
pass send 1 25 < data | exits 0 pass lose 100 > output
[ ! -s output ]

begin "A recording is completed over several passes, as README.md shows."
cut_off_pass | exits 1 pass receive 1 list > copy
pass shorten 20 < list > short
[ "$(pass show < short | grep -c '^wanted')" = 20 ]
pass send 2 25 short < data | pass lose 10 | head -c 2000000 | exits 1 pass fill 2 list copy
pass shorten 20 < list > short
pass send 3 25 short < data | pass lose 10 | exits 0 pass fill 3 list copy
cmp data copy
shows list 'recording: 1' 'length: 3388895'

begin "A first pass that's wound up doesn't end the recording, so a refill completes it."
pass send --wind-up-after 2000 1 25 < data | pass lose 10 | exits 1 pass receive 1 list > copy
pass show < list | grep -qx 'wanted: anything from byte 1846400 on'
pass send 2 25 list < data | pass lose 10 | exits 0 pass fill 2 list copy
cmp data copy

begin "A pass that winds up as its source runs out shows the length only after a short packet."
head -c 1153 data > source
pass send --wind-up-after 1 1 25 < source | exits 0 pass receive 1 list > copy
cmp source copy
shows list 'recording: 1' 'length: 1153'
head -c 1154 data > source
pass send --wind-up-after 1 1 25 < source | exits 1 pass receive 1 list > copy
cmp source copy
shows list 'recording: 1' 'wanted: anything from byte 1154 on'
pass send 2 25 list < source | exits 0 pass fill 2 list copy
shows list 'recording: 1' 'length: 1154'

begin "A refill that's wound up after 100 packets transmits 117, and the rest stays wanted."
head -c 1000000 data > source
pass send 1 0 < source | only_the_end | exits 1 pass receive 1 list > copy
shows list 'recording: 1' 'length: 1000000' 'wanted: 1000000 bytes at 0'
pass send --wind-up-after 100 2 25 list < source > refill
[ "$(count_packets < refill)" = 117 ]
exits 1 pass fill 2 list copy < refill
{ head -c 92320 source; head -c 907680 /dev/zero; } | cmp - copy
shows list 'recording: 1' 'length: 1000000' 'wanted: 907680 bytes at 92320'

begin "A refill that's over before it would wind up is the same as if it hadn't been told."
head -c 1000000 data > source
pass send 1 0 < source | only_the_end | exits 1 pass receive 1 list > copy
pass send 2 25 list < source > refill
pass send --wind-up-after 5000 2 25 list < source | cmp - refill

begin "A refill is the same whether its source can seek or not."
cut_off_pass | exits 1 pass receive 1 list > copy
pass send 2 0 list < data > refill
cat data | pass send 2 0 list | cmp - refill

begin "A refill from a file ends as soon as its last range has gone out."
truncate -s 100G sparse
make_list $((100 << 30)) 0 1154 > list
shows list 'recording: 1' 'length: 107374182400' 'wanted: 1154 bytes at 0'
exits 0 timeout 1 pass send 2 25 list < sparse > refill
[ "$(count_packets < refill)" = 18 ]
make_list $((100 << 30)) > list
shows list 'recording: 1' 'length: 107374182400'
exits 0 timeout 1 pass send 2 25 list < sparse > refill
[ "$(count_packets < refill)" = 17 ]

begin "A source that stops before the list's open range doesn't end the recording."
pass send 1 0 < data | head -c 500000 | exits 1 pass receive 1 list > copy
head -c 100000 data > shorter
pass send 2 0 list < shorter | exits 1 pass fill 2 list copy
shows list 'recording: 1' 'wanted: anything from byte 489296 on'

begin "A source that's too long is refused, even if the list wants nothing."
pass send 1 0 < data | exits 0 pass receive 1 list > copy
seq 550000 > longer
exits 2 pass send 2 0 list < longer > /dev/null
complained "the input is longer than the list's recording"

begin "A file and a pipe give one refill, which has no end if they're too long, unless wound up."
# Only the first packet is lost. It takes 1,177 bytes of the link.
pass send 1 0 < data | tail -c +1178 | exits 1 pass receive 1 list > copy
shows list 'recording: 1' 'length: 3388895' 'wanted: 1154 bytes at 0'
exits 0 pass send 2 25 list < data > refill
[ "$(count_packets < refill) $(cksum < refill)" = "18 1364118843 12242" ]
cat data | exits 0 pass send 2 25 list > packets
cmp refill packets
{ cat data; echo 1234; } > longer
exits 2 pass send 2 25 list < longer > packets
head -c 1177 refill | cmp - packets
cat longer | exits 2 pass send 2 25 list > packets
head -c 1177 refill | cmp - packets
exits 0 pass send --wind-up-after 1 2 25 list < longer > packets
cmp refill packets

begin "A damaged list is refused by each command, and so is shortening to no ranges."
cut_off_pass | exits 1 pass receive 1 list > copy
head -c 100 list > damaged
for command in "show" "shorten 1" "send 2 0 damaged" "fill 2 damaged copy"; do
  exits 2 pass $command < damaged
  complained "the list is damaged or malformed"
done
exits 2 pass shorten 0 < list

begin "A list never omits bytes that couldn't be written."
cut_off_pass | exits 1 pass receive 1 list > copy
cp list saved_list
pass send 2 0 list < data > refill
runs_out_of_room fill 2 list copy < refill
cmp saved_list list
exits 0 pass fill 2 list copy < refill
cmp data copy
pass send 1 8 < data > packets
runs_out_of_room receive 1 list < packets > copy
shows list 'recording: 1' 'wanted: anything from byte 0 on'

begin "A copy may be ahead of its list."
cut_off_pass > packets
start_listening packets receive 1 list > copy
kill_listener
[ -s copy ]
shows list 'recording: 1' 'wanted: anything from byte 0 on'
refill_completes list copy

begin "A copy that's missing or cut short isn't filled."
cut_off_pass | exits 1 pass receive 1 list > copy
cp list saved_list
pass send 2 0 list < data > refill
head -c 100000 data > shorter
exits 2 pass fill 2 list missing < refill
exits 2 pass fill 2 list shorter < refill
cmp saved_list list

begin "A file that's longer than the list's recording isn't filled."
lossy_pass | exits 1 pass receive 1 list > copy
cp list saved_list
seq 1000000 1600000 > other
{ cat copy; echo; } > longer
for wrong in other longer; do
  cp $wrong saved_copy
  is_refused "the copy is longer than the recording" fill 2 list $wrong
  cmp saved_copy $wrong
  cmp saved_list list
done
refill_completes list copy

begin "If only the pass shows that the file is longer, the list is left as it was."
wound_up_pass | exits 1 pass receive 1 list > copy
cp list saved_list
seq 1000000 1600000 > other
pass send 2 25 list < data | exits 2 pass fill 2 list other
complained "the copy is longer than the recording"
cmp saved_list list
refill_completes list copy

begin "A list behind a symbolic link is updated, or else created, and the link stays."
mkdir folder
ln -s list link
ln -s ../list folder/link
for link in link folder/link; do
  for at_first in present absent; do
    for name in list $link; do
      seq 9 | pass send 9 25 | exits 0 pass receive 9 list > copy
      [ $at_first = present ] || rm list
      wound_up_pass | exits 1 pass receive 1 $link > copy
      for each in list $link; do
        shows $each 'recording: 1' 'wanted: anything from byte 1846400 on'
      done
      refill_completes $name copy
      for each in list $link; do shows $each 'recording: 1' 'length: 3388895'; done
      [ -L $link ]
    done
  done
done
[ "$(ls -A folder)" = link ]

begin "A link that can't lead to a list is refused, and stays."
pass send 1 25 < data > packets
mkdir folder
ln -s loop loop
ln -s nowhere/list astray
ln -s folder/ nameless
for link in loop astray nameless; do
  exits 2 pass receive 1 $link < packets > copy
  [ -L $link ]
done
[ -z "$(ls -A folder)" ]
ln -s /dev/null device
exits 2 pass fill 2 device copy < packets
complained "the list is a device"

begin "A list and a copy that are one file are refused."
touch copy
ln -s copy soft
ln copy hard
for name in copy soft hard; do
  is_refused "the list and the copy are the same file" receive 1 $name > copy
  [ ! -s copy ]
  [ $name -ef copy ]
done
exits 1 pass receive 1 list < /dev/null > copy
cp list saved_list
is_refused "the list and the copy are the same file" fill 2 list list
cmp saved_list list

begin "While a pass is being received, another run on its list or its copy is refused."
exits 1 pass receive 1 list < /dev/null > copy
ln -s list link
cut_off_pass > packets
start_listening packets receive 1 list > copy
cp list duplicate
is_refused "another run is using the copy" fill 2 list copy
is_refused "another run is using the copy" fill 2 link copy
is_refused "another run is using the copy" fill 2 duplicate copy
is_refused "another run is using the list" receive 3 list > elsewhere
shows list 'recording: 1' 'wanted: anything from byte 0 on'
pass send 1 25 < data | exits 0 pass receive 1 other_list > elsewhere
stop_listening 1
refill_completes list copy

begin "A second fill is refused, but not once the first is killed."
lossy_pass | exits 1 pass receive 1 list > copy
pass send 1 25 < data > packets
start_listening packets fill 2 list copy
is_refused "another run is using the copy" fill 2 list copy
kill_listener
refill_completes list copy
