#!/bin/sh
# Teacher's versions that have to share one processor with the learners' endless loops.
set -eu
. "$(dirname "$0")/common.sh"

python=$(python3 -c 'import sys; print(sys.executable)')
pin="taskset -c $("$python" -c 'import os; cpus = sorted(os.sched_getaffinity(0)); print(cpus[len(cpus) // 2])')"
spin="$pin sh -c 'while :; do :; done'"

# `$count SECONDS` reads all that has come, and then needs that much of the processor for each record.
count="$pin $python -S $PWD/count.py"
cat > count.py << 'END'
import sys, time
n = 0
for line in sys.stdin:
    n += 1
    end = time.process_time() + float(sys.argv[1])
    while time.process_time() < end: pass
print(n)
END

add_loops() { for n in $(seq 6); do add_step "learner$n" "$spin" cat; done; }

echo manga > one
new_class
add_step ana 'wc -l' "$count 0.6"
add_loops
run_class 0 one --patience 150ms
[ "$(budget)" = 1 ] || fail "the budget is wrong"
expect_credit ana 1 0

# This one keeps up by itself. Beside the loops it falls behind, and then reads the rest at once.
seq 20 > receipts
new_class
add_step ana cat 'while read x; do echo $x; sleep 0.1; done'
add_step bia 'wc -l' "$count 0.09"
add_loops
run_class 0 receipts --patience 80ms
[ "$(budget)" = 20 ] || fail "the budget is wrong"

# The same goes for a learner's program.
new_class
add_step ana cat 'while read x; do echo $x; sleep 0.1; done'
add_step bia "$count 0.06" 'wc -l'
for n in 1 2 3; do add_step "learner$n" "$spin" cat; done
run_class 0 receipts --patience 450ms
expect_credit bia 1 0

# The loops don't save one that would hang without them.
for hang in "$spin" 'sleep 100' "$count 1.2"; do
  new_class
  add_step ana 'wc -l' "$hang"
  add_loops
  run_class 1 one --patience 60ms
  expect_text err 'hung, so nobody was judged'
done
