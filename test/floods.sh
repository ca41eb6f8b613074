#!/bin/sh
# Programs that print or allocate without end.
set -eu
. "$(dirname "$0")/common.sh"

seq 1 100 > receipts

# The floods go on for as long as the first teacher's version sleeps. It then notes the peak memory
# of the runner, which is the process above it that was given --memory.
note_peak='pid=$$
  until grep -q -e --memory "/proc/$pid/cmdline"; do
    pid=$(awk "/^PPid/ { print \$2 }" "/proc/$pid/status") || exit
  done
  grep VmHWM "/proc/$pid/status" > peak'
new_class
add_step lines 'yes 1' "sleep 2; $note_peak; cat"
add_step one_line 'cat /dev/zero' cat
add_step errors 'yes oops >&2' cat
add_step hoards 'awk "BEGIN { s = 1; while (1) s = s s }" 2> why' cat
run_class 0 receipts --patience 1s --memory 100M
budget | cmp receipts -
expect_credit lines 1 99
expect_credit one_line 0 100
[ ! -s err ] || fail "the class saw: $(head -n 3 err)"
expect_text class/learners/hoards/why memory
peak_kb=$(awk '{ print $2 }' class/teacher/peak)
[ "$peak_kb" -lt 100000 ] || fail "the runner grew to $peak_kb KB"

# A program that's being timed may get about 200 MiB ahead, but only one at a time.
echo manga > one
new_class
n=0
for flood in yes 'cat /dev/zero' yes 'cat /dev/zero'; do
  n=$((n + 1))
  add_step "flood$n" "$flood" "cat > seen$n; sleep 1; $note_peak; cat seen$n"
done
run_class 0 one --time-limit 1m --memory 100M
expect_credit flood4 0 1
peak_kb=$(awk '{ print $2 }' class/teacher/peak)
[ "$peak_kb" -lt 300000 ] || fail "with a time limit the runner grew to $peak_kb KB"
