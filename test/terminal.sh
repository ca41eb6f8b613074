#!/bin/sh
# A class that's run on a terminal, which the whole class can see.
set -eu
. "$(dirname "$0")/common.sh"

# on_terminal COMMAND... gives the command a terminal, and leaves what it showed in the file screen.
# What's on standard input is typed there.
on_terminal() {
  python3 -c '
import pty, signal, sys
signal.signal(signal.SIGINT, signal.SIG_DFL)  # It is ignored if the tests run in the background.
sys.exit(pty.spawn(sys.argv[1:]) != 0)' "$@" > screen
}

seq 1 10 > receipts
new_class
add_step prints 'echo SECRET > /dev/tty; cat' cat
add_step asks 'read x < /dev/tty; cat' cat
add_step needs_answer 'read x < /dev/tty && cat' cat
add_step sets_modes 'stty raw < /dev/tty; cat' cat
add_step wrong 'echo SECRET >&2; sed s/^4$/SECRET/ | tee /dev/tty' cat

# The screen has just what's printed without a terminal, even while the examples are searched for.
run_class 0 receipts
on_terminal "$PROGRAM" class receipts < /dev/null || fail "the run failed: $(cat screen)"
{ cat out; printf '\n%s\n' "Preparing the learners' notes in class/notes ..."; } > expected
tr -d '\r' < screen | diff expected - || fail "the class saw more than the display"
if grep -q SECRET screen; then fail "the class saw a learner's words"; fi
budget | cmp receipts -
for learner in prints asks sets_modes; do expect_credit "$learner" 10 0; done
expect_credit needs_answer 0 10
expect_credit wrong 3 7
expect_text class/notes/asks/note.txt 'nothing to fix'
expect_text class/notes/needs_answer/note.txt 'stopped with exit code'
expect_text class/notes/needs_answer/note.txt /dev/tty
echo 4 | cmp - class/notes/wrong/example-input.txt

# Ctrl-C doesn't reach the programs, and still ends them.
new_class
add_step ana 'echo $$ > pid; exec sleep 100' cat
{ eventually test -s class/learners/ana/pid; printf '\003'; } |
  on_terminal "$PROGRAM" class receipts --patience 1m && fail "a run that got Ctrl-C claimed success"
eventually is_gone class/learners/ana/pid
