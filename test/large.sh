#!/bin/sh
# Far more receipts, and far more learners, than a class has.
set -eu
. "$(dirname "$0")/common.sh"

seq 1 1000000 > receipts
new_class
add_step streams cat cat
add_step reads_all_first 'tac | tac' cat
add_step slips 'sed "s/^900000$/0/"' 'tac | tac'
add_step last cat cat
run_class 0 receipts --patience 20s
budget | cmp receipts -
expect_credit reads_all_first 1,000,000 0
expect_credit slips 899,999 100,001
expect_credit last 1,000,000 0
echo 900000 | cmp - class/notes/slips/example-input.txt

# Each learner gets one record further than the one before.
seq 1 60 > receipts
new_class
for n in $(seq 60); do add_step "learner$n" "sed 's/^$n\$/0/'" cat; done
run_class 0 receipts --patience 20s
budget | cmp receipts -
for n in $(seq 60); do expect_credit "learner$n" $((n - 1)) $((61 - n)); done
