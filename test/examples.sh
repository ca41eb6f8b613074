#!/bin/sh
# Each kind of mistake is cut down to an example that still shows it.
set -eu
. "$(dirname "$0")/common.sh"

{ echo price; seq 1 200; } > receipts

expect_example() {
  learner=$1
  shift
  printf '%s\n' "$@" | diff - "class/notes/$learner/example-input.txt" || fail "in $learner's example"
}

new_class
add_step wrong 'sed "s/^77$/7/"' cat
add_step hangs 'while read -r n; do [ "$n" != 120 ] || sleep 100; echo "$n"; done' cat
add_step drops_last 'sed "\$d"' cat
add_step right cat cat

# Without the heading this one crashes too, but that isn't the mistake that it made in class.
add_step crashes 'read -r heading; [ "$heading" = price ] || { echo no heading >&2; exit 1; }
  echo price; awk "\$1 == 150 { print \"too dear\" > \"/dev/stderr\"; exit 1 } 1"' cat

# This one's teacher refuses an input with no heading.
add_step doubles 'sed "1d; s/^30$/60/"' 'read -r heading; [ "$heading" = price ] && cat'
run_class 0 receipts --patience 2s

expect_example wrong 77
expect_example hangs 120
expect_example drops_last 200
expect_example crashes price 150
expect_example doubles price 30
[ "$(cat class/notes/doubles/example-expected.txt)" = 30 ] || fail "the example's answer is wrong"
expect_text class/notes/doubles/note.txt "cat example-input.txt | /bin/sh -c 'ulimit -d 1048576; . ./step.sh'"

# A learner who does as their note says sees the mistake, where the teacher's version makes none.
for learner in wrong drops_last crashes doubles; do
  notes=$PWD/class/notes/$learner
  follow_note "$learner" | cmp -s - "$notes/example-expected.txt" &&
    fail "$learner's example doesn't fail"
  (cd class/teacher; sh "$learner.sh" < "$notes/example-input.txt") |
    cmp - "$notes/example-expected.txt"
done

[ "$(ls class/notes/right)" = note.txt ] || fail "a right program was given an example"
[ -z "$(find class/notes -perm /077)" ] || fail "other users can read the examples"
[ ! -s err ] || fail "the class saw: $(cat err)"

# This program's mistake only shows on a pipe, since `head` gives back to a file what it didn't use.
new_class
add_step ana 'head -n 1; sort -n' 'read -r heading; echo "$heading"; sort -n'
run_class 0 receipts
if follow_note ana | cmp -s - class/notes/ana/example-expected.txt; then
  fail "ana's example doesn't fail when she does as her note says"
fi

# This one hangs on 8. Without the END it hangs too, but only once it has written every record.
{ seq 1 10; echo END; } > receipts
new_class
add_step bia 'while :; do
    read -r n || sleep 100
    case $n in END) exit;; 8) sleep 100;; *[02468]) echo "$n";; esac
  done' 'sed -n "/[02468]\$/p"'
run_class 0 receipts --patience 1s
expect_example bia 8
