#!/bin/sh
# Builds the library for C, and runs the C programs against it.
set -eu

work=$(mktemp -d)
trap 'rm -rf "$work"' EXIT

stet build --lib c slr.stet -o "$work/lib"
compile() {
  cc -O2 -Wall -Wextra -Werror -iquote "$work/lib" "hosts/c/$1.c" "$work/lib/libslr.a" -pthread -o "$work/$1"
}
compile pass
compile tests
cd "$work"

./tests

# Runs the rest of the line with its messages in `log`, and checks its exit status.
exits() {
  wanted=$1
  shift
  status=0
  "$@" 2> log || status=$?
  [ "$status" = "$wanted" ] || { echo "$* exited with $status" >&2; cat log >&2; exit 1; }
}

seq 500000 > data

echo "With enough repairs, the copy is exact."
./pass send 1 25 < data | ./pass lose 10 | exits 0 ./pass receive 1 > copy
cmp data copy

echo "With too few, it differs in just the gaps that were reported."
./pass send 1 8 < data | ./pass lose 10 | exits 1 ./pass receive 1 > copy
cp data expected
sed -n 's/^gap: \([0-9]*\) bytes at /\1 /p' log | while read -r size offset; do
  head -c "$size" /dev/zero | dd of=expected bs=2 seek=$((offset / 2)) conv=notrunc 2> /dev/null
done
cmp expected copy

echo "The rate that that pass suggests is enough for the next."
rate=$(sed -n 's/^suggested repair rate: //p' log)
./pass send 2 "$rate" < data | ./pass lose 10 | exits 0 ./pass receive 2 > copy
cmp data copy

echo "A pass that's cut short says where."
./pass send 1 0 < data > packets
head -c 5000 packets | exits 1 ./pass receive 1 > copy
grep -qx 'gap: anything from byte 4616 on' log
head -c 4616 data | cmp - copy

echo "Another pass's packets deliver nothing."
exits 1 ./pass receive 2 < packets > copy
[ ! -s copy ]

echo "An empty stream is complete."
./pass send 1 25 < /dev/null | exits 0 ./pass receive 1 > copy
[ ! -s copy ]

echo "A command that can't write stops, and doesn't use up its input."
stops_early() {
  exits 2 ./pass "$@" 1< /dev/null
  grep -qx "pass: couldn't write the output" log
  cat > unread
  [ -s unread ] || { echo "pass $* read all of its input" >&2; exit 1; }
}
stops_early send 1 25 < data
stops_early lose 10 < packets
stops_early receive 1 < packets

echo "Whole packets reach the far end's file while the source is paused."
head -c $((2 * 1154)) data > expected
: > copy
pausing_source() {
  cat expected
  for _ in $(seq 30); do
    if cmp -s expected copy; then touch arrived; return; fi
    sleep 1
  done
}
pausing_source | ./pass send 1 25 | ./pass lose 0 | exits 0 ./pass receive 1 > copy
[ -e arrived ] || { echo "the bytes didn't arrive until the source closed" >&2; exit 1; }

echo "A source that can't be read doesn't pass for an empty one."
exits 2 ./pass send 1 25 0> /dev/null > packets
exits 1 ./pass receive 1 < packets > copy
