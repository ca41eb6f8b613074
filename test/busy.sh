#!/bin/sh
# Programs that have to share one processor.
set -eu
. "$(dirname "$0")/common.sh"
. "$(dirname "$0")/processor.sh"

echo manga > receipts

spin="$pin sh -c 'while :; do :; done'"

# `$work SECONDS` needs that much of a processor's time.
work="$python -S $PWD/work.py"
cat > work.py <<'END'
import sys, time
while time.process_time() < float(sys.argv[1]): pass
END

# Three later steps loop, and leave a quarter of the processor to a program that's right.
new_class
add_step ana "cat > seen; $pin $work 0.25; cat seen" cat
for learner in bia caio davi; do add_step "$learner" "$spin" cat; done
run_class 0 receipts --patience 500ms
expect_credit ana 1 0
for learner in bia caio davi; do expect_credit "$learner" 0 1; done

# A busy processor is no excuse for a program that's asleep, nor for the one that keeps it busy.
new_class
add_step ana 'sleep 2; cat' cat
add_step bia "for _ in 1 2 3 4 5 6 7 8; do $spin & done; wait" cat
run_class 0 receipts --patience 300ms
expect_credit ana 0 1
expect_credit bia 0 1

# With a twentieth of the processor, this one reaches the limit on the clock before it's done.
new_class
add_step ana "cat > seen; $pin $work 0.15; cat seen" cat
for n in $(seq 19); do add_step "learner$n" "$crowd" cat; done
run_class 0 receipts --patience 200ms
expect_credit ana 0 1
