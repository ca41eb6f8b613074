#!/bin/sh
# Programs that write as much as a practice allows, and more.
set -eu
. "$(dirname "$0")/common.sh"

# expect_report THEIR_SCRIPT TEACHERS_SCRIPT EXIT_CODE COUNTS LAST_LINE
expect_report() {
  new_class
  add_step ana "$1" "$2"
  run_class "$3" /dev/null --practice ana --patience 20s
  expect_text out "$4"
  [ "$(tail -n 1 out)" = "$5" ] || fail "the report on $1 ends: $(tail -n 1 out)"
}

expect_report yes 'seq 5000000' 4 'Wrong: 5,000,000. Missing: 0. Extra: 5,000,100.' \
  'It wrote too much.'
expect_report 'echo 1; cat /dev/zero' 'seq 3' 4 'Right: 1 of 3. Wrong: 0. Missing: 2.' \
  'It wrote too much.'

# These lines come to just 200 MiB, unless they're given a CR.
lines() { printf '%s' "yes \"\$(printf '%1023s${2-}' $1)\" | head -n 204800"; }
all_wrong='Wrong: 204,800. Missing: 0. Extra: 0.'
expect_report "$(lines y)" "$(lines x)" 4 "$all_wrong" 'And 204,795 more.'
expect_report "$(lines y); echo" "$(lines x)" 4 "$all_wrong" 'It wrote too much.'
expect_report "$(lines x '\r')" "$(lines x)" 0 'Credit in class: 204,800.' "There's nothing to fix."

# A flood has to wait while the teacher's version is still running.
watch="seq 10000; sleep 2; [ ! -e '$PWD/flooded' ] || { echo it got through >&2; exit 1; }"
for flood in yes 'cat /dev/zero' 'yes "$(printf %60000s y)"'; do
  rm -f flooded
  expect_report "$flood | head -c 220000000 && touch '$PWD/flooded'" "$watch" 4 \
    'Right: 0 of 10,000.' 'It wrote too much.'
done
