#!/bin/sh
# Programs that are slow but steady, with a time limit and without.
set -eu
. "$(dirname "$0")/common.sh"

count='read n; seq $n'
stall='read n; echo 1; sleep 5; seq 2 $n'

# count_with_pause SECONDS
count_with_pause() {
  new_class
  add_step Ana "echo \$\$ > pid; read n; for i in \$(seq \$n); do echo \$i; sleep $1; done" "$count"
}

seq 5 > five
count_with_pause 2
echo 5 | run_class 0 --time-limit 3s
diff - out << END
$(seq 5)

Step     Learner  Own records  Understudy's
1. Step  Ana                2             3  ████████░░░░░░░░░░░░
END
expect_text class/notes/Ana/note.txt 'It used up its time limit.'
is_gone class/learners/Ana/pid || fail "Ana's program is still running"

echo 3 | run_class 4 --practice Ana --time-limit 3s
diff - out << 'END'
Ana's practice of "Step"
Right: 2 of 3. Wrong: 0. Missing: 1. Extra: 0.
Credit in class: 2.
Record 3 was missing.
  expected: "3"
It hung.
It may have got further, if it was holding printed records in a buffer.
It used up its time limit.
END

count_with_pause 0.8
echo 5 | run_class 0
budget | cmp five -
expect_credit Ana 5 0

count_with_pause 0.2
echo 5 | run_class 0 --time-limit 5s
budget | cmp five -
expect_credit Ana 5 0

new_class
add_step Ana cat cat
add_step Bruno "$stall" "$count"
echo 5 | run_class 0 --patience 20s --time-limit 1s
budget | cmp five -
expect_credit Ana 1 0
expect_credit Bruno 1 4

# The patience runs out first.
echo 2 | run_class 4 --practice Bruno --patience 1s --time-limit 8s
diff - out << 'END'
Bruno's practice of "Step"
Right: 1 of 2. Wrong: 0. Missing: 1. Extra: 0.
Credit in class: 1.
Record 2 was missing.
  expected: "2"
It hung.
It may have got further, if it was holding printed records in a buffer.
END

# This one has written everything, and goes on reading.
new_class
add_step Ana 'read first; echo $first; while read rest; do sleep 0.5; done' 'sed -n 1p'
seq 10 | run_class 4 --practice Ana --time-limit 1s
diff - out << 'END'
Ana's practice of "Step"
Right: 1 of 1. Wrong: 0. Missing: 0. Extra: 0.
Credit in class: 1.
It hung.
It used up its time limit.
END

# A slow classmate neither adds to a learner's time nor takes from it.
dawdle='while read x; do echo $x; sleep 1; done'
new_class
add_step Ana "$dawdle" cat
add_step Bruno "$dawdle" cat
add_step Caio cat cat
run_class 0 five --time-limit 1700ms
budget | cmp five -
expect_credit Ana 2 3
expect_credit Bruno 2 3
expect_credit Caio 5 0

# The example is just long enough for twice the time to run out.
seq 4 | cmp - class/notes/Bruno/example-input.txt

# A note's line practices with the same limit.
understudy() { "$PROGRAM" "$@"; }
eval "$(grep -e 'five --practice' class/notes/Bruno/note.txt)" > out || :
expect_text out 'Credit in class: 2.'
