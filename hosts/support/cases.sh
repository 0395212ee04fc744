# What the shell scripts share. Sourcing this builds the programs, and puts them on the PATH. From
# then on, any command that fails ends the script.
set -eu

work=$(mktemp -d)
trap 'rm -rf "$work"' EXIT
hosts/support/build.sh "$work"
PATH="$work:$PATH"

# Begins a case, in a new folder that has only `data`, a recording of 3,388,895 bytes.
begin() {
  echo "$1"
  cd "$(mktemp -d "$work/case.XXXXXX")"
  seq 500000 > data
}

fail() {
  echo "$1" >&2
  exit 1
}

# exits STATUS COMMAND...
# Runs a command with its messages in `log`, and checks its exit status.
exits() {
  wanted=$1
  shift
  status=0
  "$@" 2> log || status=$?
  [ "$status" = "$wanted" ] || fail "$* exited with $status: $(cat log)"
}

# Checks that the last command that `exits` ran gave this reason for stopping.
complained() {
  grep -qx "pass: $1" log || fail "it should have said that $1, but said: $(cat log)"
}

# shows LIST LINE...
# Checks all that a list says, apart from its suggested rate.
shows() {
  pass show < "$1" | grep -v '^suggested repair rate: [0-9]*$' > shown
  shift
  printf '%s\n' "$@" | diff - shown
}

# Counts the packets in its input, where each follows its size in two bytes.
count_packets() {
  od -An -v -tu1 | awk '
    { for (i = 1; i <= NF; i++) bytes[size++] = $i }
    END { for (at = 0; at < size; at += 2 + 256 * bytes[at] + bytes[at + 1]) count++; print count }'
}

# A link that loses all of a pass but its marked end. The pass must have no repairs.
only_the_end() {
  tail -c 23
}

# Prints what gets through of pass 1 of `data`, which has too few repairs for its link.
lossy_pass() {
  pass send 1 8 < data | pass lose 10
}

# The same, but the satellite sets before it's half over.
cut_off_pass() {
  lossy_pass | head -c 1500000
}
