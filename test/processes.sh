#!/bin/sh
# Programs that hang, and what's left of them afterward.
set -eu
. "$(dirname "$0")/common.sh"

seq 1 50000 > receipts

# This leaves a process in a session of its own, which holds the program's output open.
escape='setsid sh -c "echo \$\$ > escaped; exec sleep 100" & until [ -s escaped ]; do sleep 0.1; done'

new_class
add_step never_reads "trap '' TERM; $escape; sleep 100" cat
add_step spins 'head -n 10; while :; do :; done' cat
add_step stops_itself 'kill -STOP $$' cat
add_step kills_its_group 'kill -KILL 0' cat
add_step leaves_one "$escape; cat" cat
add_step last 'cat > seen; cat seen' cat
run_class 0 receipts --patience 2s
budget | cmp receipts -
expect_credit never_reads 0 50,000
expect_credit spins 10 49,990
expect_credit leaves_one 50,000 0
expect_credit last 50,000 0
cmp receipts class/learners/last/seen
for learner in never_reads leaves_one; do
  is_gone "class/learners/$learner/escaped" || fail "a process of $learner outlived the run"
done

# Nothing outlives a runner that's interrupted or killed, either.
for signal in TERM KILL; do
  new_class
  add_step ana "$escape; sleep 100" cat
  "$PROGRAM" class receipts --patience 1m > out &
  runner=$!
  eventually test -s class/learners/ana/escaped
  kill -"$signal" "$runner"
  wait "$runner" 2> /dev/null && fail "a run that got SIG$signal claimed success"
  eventually is_gone class/learners/ana/escaped
done
