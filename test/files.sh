#!/bin/sh
# How the sample keeps a copy and its list in step. operators.py draws more cases of these kinds.
. hosts/support/cases.sh

# Prints pass 1 of `data`, which is wound up after 1,846,400 bytes.
wound_up_pass() {
  pass send --wind-up-after 2000 1 25 < data
}

# refill_completes LIST COPY
refill_completes() {
  pass send 2 25 "$1" < data | exits 0 pass fill 2 "$1" "$2"
  cmp data "$2"
}

# Checks that a command stops if it may only write a little of its copy.
runs_out_of_room() (
  trap '' XFSZ
  ulimit -f 100
  exits 2 pass "$@"
  complained "couldn't write the output"
)

# is_refused REASON ARGUMENT...
# Checks that a command exits with 2, gives just this reason, and reads none of the link.
is_refused() {
  why=$1
  shift
  pass send 1 25 < data > unheard
  { exits 2 pass "$@"; cmp - unheard >&2; } < unheard
  echo "pass: $why" | diff - log >&2
}

# start_listening PACKETS ARGUMENT...
# Starts a command on a link that goes silent after a file's packets. The file has to be more than a
# pipe holds, so that the command is surely listening when this returns.
start_listening() {
  heard=$1
  shift
  mkfifo radio
  pass "$@" < radio 2> /dev/null &
  listener=$!
  exec 3> radio
  cat "$heard" >&3
}

# Closes that command's link, and checks its exit status.
stop_listening() {
  exec 3>&-
  exits "$1" wait $listener
}

kill_listener() {
  kill -9 $listener
  stop_listening 137
}

begin "A list never omits bytes that couldn't be written."
cut_off_pass | exits 1 pass receive 1 list > copy
cp list saved_list
pass send 2 0 list < data > refill
runs_out_of_room fill 2 list copy < refill
cmp saved_list list
exits 0 pass fill 2 list copy < refill
cmp data copy
pass send 1 8 < data > packets
runs_out_of_room receive 1 list < packets > copy
shows list 'recording: 1' 'wanted: anything from byte 0 on'

begin "A copy may be ahead of its list."
cut_off_pass > packets
start_listening packets receive 1 list > copy
kill_listener
[ -s copy ]
shows list 'recording: 1' 'wanted: anything from byte 0 on'
refill_completes list copy

begin "A fill that starts with a standard stream closed doesn't take the copy for that stream."
cut_off_pass | exits 1 pass receive 1 list > copy
cp copy saved_copy
exits 2 pass fill 2 list copy <&-
complained "couldn't read the input"
exits 1 pass fill 2 list copy < /dev/null >&-
exits 1 sh -c 'pass fill 2 list copy 2>&-' < /dev/null
cmp saved_copy copy

begin "A copy that's missing or cut short isn't filled."
cut_off_pass | exits 1 pass receive 1 list > copy
cp list saved_list
pass send 2 0 list < data > refill
head -c 100000 data > shorter
exits 2 pass fill 2 list missing < refill
exits 2 pass fill 2 list shorter < refill
cmp saved_list list

begin "A file that's longer than the list's recording isn't filled."
lossy_pass | exits 1 pass receive 1 list > copy
cp list saved_list
seq 1000000 1600000 > other
{ cat copy; echo; } > longer
for wrong in other longer; do
  cp $wrong saved_copy
  is_refused "the copy is longer than the recording" fill 2 list $wrong
  cmp saved_copy $wrong
  cmp saved_list list
done
refill_completes list copy

begin "If only the pass shows that the file is longer, the list is left as it was."
wound_up_pass | exits 1 pass receive 1 list > copy
cp list saved_list
seq 1000000 1600000 > other
pass send 2 25 list < data | exits 2 pass fill 2 list other
complained "the copy is longer than the recording"
cmp saved_list list
refill_completes list copy

begin "A list behind a symbolic link is updated, or else created, and the link stays."
mkdir folder
ln -s list link
ln -s ../list folder/link
for link in link folder/link; do
  for at_first in present absent; do
    for name in list $link; do
      seq 9 | pass send 9 25 | exits 0 pass receive 9 list > copy
      [ $at_first = present ] || rm list
      wound_up_pass | exits 1 pass receive 1 $link > copy
      for each in list $link; do
        shows $each 'recording: 1' 'wanted: anything from byte 1846400 on'
      done
      refill_completes $name copy
      for each in list $link; do shows $each 'recording: 1' 'length: 3388895'; done
      [ -L $link ]
    done
  done
done
[ "$(ls -A folder)" = link ]

begin "A list is saved in the folder where it was found, even if that's renamed during the pass."
mkdir folder
cut_off_pass > packets
start_listening packets receive 1 folder/list > copy
mv folder renamed
mkdir folder
stop_listening 1
[ -z "$(ls -A folder)" ]
exits 1 pass receive 1 expected < packets > other_copy
cmp expected renamed/list

begin "A link that can't lead to a list is refused, and stays."
pass send 1 25 < data > packets
mkdir folder
ln -s loop loop
ln -s nowhere/list astray
ln -s folder/ nameless
for link in loop astray nameless; do
  exits 2 pass receive 1 $link < packets > copy
  [ -L $link ]
done
[ -z "$(ls -A folder)" ]
ln -s /dev/null device
exits 2 pass fill 2 device copy < packets
complained "the list is a device"

begin "A list and a copy that are one file are refused."
touch copy
ln -s copy soft
ln copy hard
for name in copy soft hard; do
  is_refused "the list and the copy are the same file" receive 1 $name > copy
  [ ! -s copy ]
  [ $name -ef copy ]
done
exits 1 pass receive 1 list < /dev/null > copy
cp list saved_list
is_refused "the list and the copy are the same file" fill 2 list list
cmp saved_list list

begin "While a pass is being received, another run on its list or its copy is refused."
exits 1 pass receive 1 list < /dev/null > copy
ln -s list link
cut_off_pass > packets
start_listening packets receive 1 list > copy
cp list duplicate
is_refused "another run is using the copy" fill 2 list copy
is_refused "another run is using the copy" fill 2 link copy
is_refused "another run is using the copy" fill 2 duplicate copy
is_refused "another run is using the list" receive 3 list > elsewhere
shows list 'recording: 1' 'wanted: anything from byte 0 on'
pass send 1 25 < data | exits 0 pass receive 1 other_list > elsewhere
stop_listening 1
refill_completes list copy

begin "A second fill is refused, but not once the first is killed."
lossy_pass | exits 1 pass receive 1 list > copy
pass send 1 25 < data > packets
start_listening packets fill 2 list copy
is_refused "another run is using the copy" fill 2 list copy
kill_listener
refill_completes list copy
