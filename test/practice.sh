#!/bin/sh
# The reports that real programs get in a practice.
set -eu
. "$(dirname "$0")/common.sh"

# practice SCRIPT ARGUMENTS... runs a faulty version of `cat`.
practice() {
  new_class
  add_step Ana "$1" cat
  shift
  run_class 4 --practice Ana "$@"
}

seq 7 | practice "sed 's/2/x/; /4/d; /6/p'"
diff - out << 'END'
Ana's practice of "Step"
Right: 5 of 7. Wrong: 1. Missing: 1. Extra: 1.
Credit in class: 1.
Record 2 was wrong.
  expected: "2"
  yours:    "x"
             ^
Record 4 was missing.
  expected: "4"
Your record 6 was extra.
  yours:    "6"
END

printf '%s\n' a b c d e f g | practice "printf '%s\n' b a c f e d g"
diff - out << 'END'
Ana's practice of "Step"
Right: 4 of 7. Wrong: 2. Missing: 1. Extra: 1.
Credit in class: 0.
Record 1 was missing.
  expected: "a"
Your record 2 was extra.
  yours:    "a"
Record 4 was wrong.
  expected: "d"
  yours:    "f"
             ^
Record 6 was wrong.
  expected: "f"
  yours:    "d"
             ^
END

seq 60 | practice "sed '2,21d; 30,50d'"
{
  echo "Ana's practice of \"Step\""
  echo 'Right: 9 of 60. Wrong: 10. Missing: 41. Extra: 0.'
  echo 'Credit in class: 1.'
  for n in 2 3 4 5 6; do printf 'Record %s was missing.\n  expected: "%s"\n' "$n" "$n"; done
  echo 'And 46 more.'
} | diff - out

seq 5 | practice "printf '1\nx\n3\n4'; echo stuck >&2; sleep 20" --patience 500ms
diff - out << 'END'
Ana's practice of "Step"
Right: 2 of 5. Wrong: 1. Missing: 2. Extra: 0.
Credit in class: 1.
Record 2 was wrong.
  expected: "2"
  yours:    "x"
             ^
Record 4 was missing.
  expected: "4"
Record 5 was missing.
  expected: "5"
It hung.
It may have got further, if it was holding printed records in a buffer.
END
expect_text err stuck

seq 2 | practice 'yes 1'
{
  echo "Ana's practice of \"Step\""
  echo 'Right: 1 of 2. Wrong: 1. Missing: 0. Extra: 102.'
  echo 'Credit in class: 1.'
  printf 'Record 2 was wrong.\n  expected: "2"\n  yours:    "1"\n             ^\n'
  printf 'Your record %s was extra.\n  yours:    "1"\n' 3 4 5 6
  echo 'And 98 more.'
  echo 'It wrote too much.'
} | diff - out

seq 2 | run_class 2 --practice Zeca
expect_text err Zeca
[ ! -s out ] || fail "an unknown learner got a report"

# The limit on memory applies, and a message names the real file and not its copy.
seq 2 | practice 'ulimit -d; cat "$(pwd -P)/lost"' --memory 100M
expect_text out 'yours:    "102400"'
expect_text out 'It stopped with exit code 1.'
expect_text err " $(pwd -P)/class/learners/Ana/lost"

new_class
add_step Ana "touch '$PWD/ran'; echo junk; sleep 20" 'sort | tee saved'
add_step Célia 'tr a-z A-Z | tee mine' 'tr a-z A-Z'
add_step Davi "touch '$PWD/ran'; wc -l" false
mkdir -p class/notes/Célia
echo 'last week' > class/teacher/saved
echo 'my draft' > class/learners/Célia/mine
echo 'an old note' > class/notes/Célia/note.txt
cp -R class before
printf 'manga\ncaju\n' | run_class 0 --practice CÉLIA
diff - out << 'END'
Célia's practice of "Step"
Right: 2 of 2. Wrong: 0. Missing: 0. Extra: 0.
Credit in class: 2.
There's nothing to fix.
END
diff -r before class
[ ! -e ran ] || fail "a classmate's program ran"
[ ! -s err ] || fail "the learner saw: $(cat err)"

# A program can read its author's notes, as it can in class, but can't change them.
new_class
add_step Ana 'cat ../../notes/Ana/prices; rm ../../notes/Ana/prices' 'echo 12'
mkdir -p class/notes/Ana
echo 12 > class/notes/Ana/prices
run_class 0 /dev/null --practice Ana
expect_text class/notes/Ana/prices 12

# A note's line starts a practice from any folder, with the class's receipts and limits.
understudy() { "$PROGRAM" "$@"; }
seq 3 > "week 1"
for patience in 2500ms 90s 1h; do
  new_class
  add_step -Zé 'ulimit -d; cat' cat
  run_class 0 'week 1' --patience "$patience" --memory 100M
  line=$(grep -e --practice class/notes/-Zé/note.txt)
  (cd class/learners/-Zé; eval "$line") > out || :
  expect_text out 'Right: 3 of 3. Wrong: 0. Missing: 0. Extra: 1.'
  expect_text out 'yours:    "102400"'
done

for receipts in '' /dev/stdin; do
  seq 3 | run_class 0 $receipts
  expect_text class/notes/-Zé/note.txt 'where RECEIPTS is'
  expect_text class/notes/-Zé/note.txt ' RECEIPTS --practice='
done
