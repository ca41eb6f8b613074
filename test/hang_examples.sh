#!/bin/sh
# A program that hangs still does when it practices on its example.
set -eu
. "$(dirname "$0")/common.sh"

understudy() { "$PROGRAM" "$@"; }

# expect_failing LEARNER FILE does as their note says to practice on that example.
expect_failing() {
  line=$(grep -e "/$2 --practice" "class/notes/$1/note.txt") || fail "$1's note has no line for $2"
  code=0
  (cd /; eval "$line") > out || code=$?
  [ "$code" = 4 ] || fail "$1's practice on $2 gave $code: $(cat out)"
  expect_text out 'It hung.'
  expect_text "class/notes/$1/note.txt" "doesn't check the time"
}

new_class
add_step Ana 'while read x; do sleep 0.1; done; echo done' 'cat > /dev/null; echo done'
seq 8 | run_class 0 --time-limit 250ms
expect_credit Ana 0 1
run_class 4 class/notes/Ana/example-input.txt --practice Ana --time-limit 400ms
diff - out << 'END'
Ana's practice of "Step"
Right: 0 of 1. Wrong: 0. Missing: 1. Extra: 0.
Credit in class: 0.
Record 1 was missing.
  expected: "done"
It hung.
It may have got further, if it was holding printed records in a buffer.
It used up its time limit.
END
expect_failing Ana example-input.txt

# This one runs out of patience, and no part takes it twice as long.
new_class
add_step Ana 'n=$(wc -l); sleep "0.$n"; echo "$n"' 'wc -l'
seq 7 | run_class 0 --patience 400ms
[ ! -e class/notes/Ana/example-input.txt ] || fail "a part that barely hangs is the example"
expect_failing Ana input.txt

# A later step's example is its own input, and not receipts for the steps before it.
new_class
add_step Ana 'sed s/^/n/' 'sed s/^/n/'
add_step Bia 'while read x; do [ "$x" != n3 ] || sleep 100; echo "$x"; done' cat
seq 5 | run_class 0 --patience 500ms
echo n3 | cmp - class/notes/Bia/example-input.txt
expect_failing Bia example-input.txt

# With a time limit, this one only runs out of patience because its understudy can start sooner.
slow='n=0; while read x; do sleep 0.1; n=$((n + 1)); done; echo $n'
seq 10 > receipts
new_class
add_step Ana cat 'while read x; do echo $x; sleep 0.1; done'
add_step Bia "cat | ($slow)" "$slow"
run_class 0 receipts --patience 500ms --time-limit 1m
[ "$(grep -c '/receipts --practice' class/notes/Bia/note.txt)" = 2 ] || fail "Bia needs the receipts"
run_class 4 receipts --practice Bia --patience 500ms --time-limit 1m
