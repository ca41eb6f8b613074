#!/bin/sh
# A class that needs more open files than the runner may have.
set -eu
. "$(dirname "$0")/common.sh"

seq 1 10 > receipts
new_class
for n in $(seq 30); do add_step "learner$n" cat cat; done
(ulimit -n 256; run_class 2 receipts)
expect_text err 'ulimit -n'
[ ! -s out ] || fail "right programs were given no credit: $(cat out)"
