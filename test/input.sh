#!/bin/sh
# However a program reads, it gets its input whole, though the runner keeps emptying its pipe.
set -eu
. "$(dirname "$0")/common.sh"

seq 1 100000 > receipts

# copy_slowly SETUP is a program that reads in odd sizes, with its input set up that way.
copy_slowly() {
  echo "python3 -c '
import fcntl, os, select, sys, time
$1
while select.select([0], [], []):
    try: chunk = os.read(0, 997)
    except BlockingIOError: continue
    if not chunk: break
    sys.stdout.buffer.write(chunk)
    time.sleep(0.0002)'"
}

new_class
add_step enlarges_pipe "$(copy_slowly 'F_SETPIPE_SZ = 1031; fcntl.fcntl(0, F_SETPIPE_SZ, 1 << 20)')" cat
add_step never_blocks "$(copy_slowly 'os.set_blocking(0, False)')" cat
add_step by_bytes 'while read -r n; do echo "$n"; done' "$(copy_slowly pass)"
add_step closes_it 'exec < /dev/null; sleep 0.2' cat
add_step by_name 'cat /dev/stdin' cat

# The flood of errors keeps the runner looking at the pipes as fast as it can.
add_step noisy 'yes >&2 & cat; kill $!; wait' cat
run_class 0 receipts --patience 20s
budget | cmp receipts -
for learner in enlarges_pipe never_blocks by_bytes by_name noisy; do
  expect_credit "$learner" 100,000 0
done
expect_credit closes_it 0 100,000

# A program that writes to its own input spoils nobody else's.
seq 1 3 > few
new_class
add_step writes_to_it 'seq 100 > /dev/stdin; sleep 0.2' cat
add_step next cat cat
run_class 0 few
budget | cmp few -
expect_credit writes_to_it 0 3
expect_credit next 3 0

# An empty input ends too, and to go on reading after its end isn't to take input.
new_class
add_step finds_none 'sed d' 'sed d'
add_step misses_end 'while :; do read -r n; done' 'wc -l'
run_class 0 receipts --patience 2s
[ "$(budget)" = 0 ] || fail "the budget is wrong"
expect_text class/notes/finds_none/note.txt 'nothing to fix'
expect_text class/notes/misses_end/note.txt 'It hung without writing record 1'

# Whatever a program writes to its own input, it's given each of its records once.
# expect_unharmed COUNT SCRIPT
expect_unharmed() {
  new_class
  add_step ana "$2" cat
  seq "$1" | "$PROGRAM" class --practice ana > out || fail "on $1 records, $2 got: $(cat out)"
}

python="$(python3 -c 'import sys; print(sys.executable)') -S"
for count in 5 30000; do
  for junk in 'echo junk' '(yes junk | head -n 500)'; do
    for pause in : 'sleep 0.2'; do
      expect_unharmed "$count" "sleep 0.2; read -r x; echo \$x; $junk > /dev/stdin; $pause; grep -v junk"
    done
  done

  # These keep on writing there, and read a byte or a buffer at a time. The second shows the runner
  # that it does before it reads, since one that's first seen in mid-record can split that record.
  expect_unharmed "$count" 'while read -r x; do
    [ "$x" = junk ] || { echo "$x"; case $x in *1) echo junk > /dev/stdin;; esac; }
  done'
  expect_unharmed "$count" "echo junk > /dev/stdin; sleep 0.5; $python -c '
import sys
for line in sys.stdin:
    if line != \"junk\\n\":
        print(line, end=\"\")
        if line.endswith(\"1\\n\"): open(\"/dev/stdin\", \"w\").write(\"junk\\n\")'"
done
