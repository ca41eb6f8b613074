#!/bin/sh
# Teachers' versions that write as much as they may, and more.
set -eu
. "$(dirname "$0")/common.sh"

# expect_allowed TEACHERS_SCRIPT COUNTER COUNT
expect_allowed() {
  new_class
  add_step ana true "$1"
  add_step bia "$2" "$2"
  run_class 0 /dev/null
  [ "$(budget)" = "$3" ] || fail "the budget is wrong for: $1"
  expect_credit bia 1 0
}

# The `sleep` shows that the runner doesn't wait for the end.
expect_refused() {
  new_class
  add_step ana true "echo starting >&2; $1; sleep 100"
  add_step bia 'wc -l' 'wc -l'
  run_class 1 /dev/null
  message="understudy: the teacher's version of \"Step\" wrote too much, so nobody was judged"
  printf 'starting\n%s\n' "$message" | diff - err || fail "in the message for: $1"
  [ ! -s out ] && [ -z "$(ls class/notes)" ] || fail "somebody was judged after: $1"
}

expect_allowed 'yes | head -n 5000000' 'wc -l' 5000000
expect_allowed 'yes | head -n 4999999; printf y' 'wc -l' 5000000
expect_refused 'yes | head -n 5000001'
expect_refused 'yes | head -n 5000000; printf y'

# Each of these lines is 1 KiB, with its CR and LF.
lines='yes "$(printf "%1022s\r" x)" | head -n 204800'
expect_allowed "$lines" 'wc -l' 204800
expect_refused "$lines; printf y"
expect_refused 'head -c 209715201 /dev/zero'

expect_refused yes
