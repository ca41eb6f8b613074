#!/bin/sh
# Real programs that go wrong in different ways, all in one chain.
set -eu
. "$(dirname "$0")/common.sh"

seq 1 20000 > receipts
add_one='awk "{ print \$1 + 1 }"'

# Each learner who reads all of their input keeps a copy of it.
new_class
add_step right "tee seen | $add_one" "$add_one"
add_step wrong 'awk "{ print NR == 7000 ? 0 : \$1 + 1 }"' "$add_one"
add_step crashes "head -n 5 | $add_one; printf 9; kill -SEGV \$\$" "$add_one"
add_step quits "head -n 3 | $add_one" "$add_one"
add_step adds "$add_one; echo done" "$add_one"
add_step absent '' "$add_one"
add_step last "cat > seen; $add_one seen" "$add_one"
rm -r class/learners/absent
run_class 0 receipts
[ "$(budget)" = "$(seq 8 20007)" ] || fail "the budget is wrong"
expect_credit right 20,000 0
expect_credit wrong 6,999 13,001
expect_credit crashes 5 19,995
expect_credit quits 3 19,997
expect_credit adds 20,000 0
expect_credit absent 0 20,000
expect_credit last 20,000 0
cmp receipts class/learners/right/seen
seq 7 20006 | cmp - class/learners/last/seen
[ ! -s err ] || fail "the class saw: $(cat err)"

expect_text class/notes/right/note.txt 'nothing to fix'
expect_text class/notes/wrong/note.txt 'Record 7000 was wrong'
expect_text class/notes/crashes/note.txt 'killed by signal 11 without writing record 6'
expect_text class/notes/quits/note.txt 'ended without writing record 4'
expect_text class/notes/adds/note.txt 'Record 20001 was one too many'
expect_text class/notes/absent/note.txt "couldn't be started in its folder"
seq 2 20001 | cmp - class/notes/wrong/input.txt
seq 3 20002 | cmp - class/notes/wrong/expected.txt
[ -z "$(find class/notes -perm /077)" ] || fail "other users can read the notes"

# Neither program has to read all of its input.
new_class
add_step first 'head -n 2' 'head -n 2'
run_class 0 receipts
[ "$(budget)" = "$(seq 1 2)" ] || fail "the budget is wrong"
expect_credit first 2 0

new_class
add_step ana cat 'head -n 2; exit 3'
run_class 1 receipts
expect_text err 'stopped with exit code 3, so nobody was judged'
[ ! -s out ] || fail "a broken understudy still gave a budget"

# Output that may have been cut short is never passed off as the whole.
new_class
add_step ana cat 'head -n 2; (sleep 5; echo 3) &'
run_class 1 receipts
expect_text err 'ended while a process that it had started was still running'

# This one has printed seven records when it hangs, but they're still in its buffer.
seq 1 10 > few
new_class
add_step ana "perl -ne 'sleep 100 if \$_==8; print'" cat
run_class 0 few --patience 1s
expect_credit ana 0 10
expect_text class/notes/ana/note.txt 'hung without writing record 1'
expect_text class/notes/ana/note.txt 'may have got further, if it was holding printed records in a buffer'
