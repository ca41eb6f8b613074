#!/bin/sh
# A class that needs more open files than the runner may have.
set -eu
. "$(dirname "$0")/common.sh"

seq 1 10 > receipts
new_class
for n in $(seq 30); do add_step "learner$n" cat cat; done
(ulimit -n 256; run_class 2 receipts)
expect_text err 'ulimit -n'
[ ! -s out ] || fail "right programs were given no credit: $(cat out)"

# Wherever the files run out, everybody is judged fairly or nobody is judged.
new_class
for learner in ana bia caio; do add_step "$learner" cat cat; done
outcomes=
for limit in $(seq 30 100); do
  rm -rf class/notes
  code=0
  (ulimit -n "$limit"; "$PROGRAM" class receipts > out 2> err) || code=$?
  if [ "$code" = 0 ]; then
    for learner in ana bia caio; do expect_credit "$learner" 10 0; done
  else
    [ "$code" = 2 ] || fail "with $limit files the exit code is $code: $(cat err)"
    expect_text err 'ulimit -n'
    [ ! -s out ] && [ -z "$(ls class/notes)" ] || fail "with $limit files, somebody was judged"
  fi
  outcomes=$outcomes$code
done
case $outcomes in 2*0) ;; *) fail "the limits should go from too few to enough: $outcomes";; esac
