#!/bin/sh
# The line in a note runs the learner's command just as the class did.
set -eu
. "$(dirname "$0")/common.sh"

# This program writes down how it was run, and is then wrong whatever its input is.
probe='{
  echo "input: $(stat -L -c %F /dev/stdin), starting with $(head -n 1)"
  echo "shell: $(readlink /proc/$$/exe)"
  echo "memory: $(ulimit -d)"
  echo "word: ${word-}"
} > how; echo wrong'

# With one receipt the note has no small example, and with two it has.
for count in 1 2; do
  seq "$count" > receipts
  for command in '. ./step.sh' '. ./step.sh # mine' "word='it'\\''s \$HOME'
    . ./step.sh;"; do
    for memory in '' '--memory 100M' '--memory 50000001'; do
      new_class
      add_step ana "$probe" cat
      python3 -c '
import json, sys
step = {"title": "Step", "learner": "ana", "command": sys.argv[1], "understudy": "cat"}
print(json.dumps({"steps": [step]}))' "$command" > class/class.json
      run_class 0 receipts $memory
      mv class/learners/ana/how in_class
      [ "$(follow_note ana)" = wrong ] || fail "$command didn't run: $(cat class/learners/ana/errors)"
      diff in_class class/learners/ana/how || fail "$command was run differently, with '$memory'"
    done
  done
done
