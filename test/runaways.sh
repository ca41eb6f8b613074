#!/bin/sh
# Teachers' versions that are right on the class's input, and never end on some parts of it.
set -eu
. "$(dirname "$0")/common.sh"

{ seq 1 10; echo END; } > receipts

# expect_example_despite TEACHERS_SCRIPT
expect_example_despite() {
  new_class
  add_step ana 'sed "/END/,\$d; s/^4$/x/"' "$1"
  timeout 40 "$PROGRAM" class receipts --patience 1s > out || fail "the run didn't end well: $1"
  expect_credit ana 3 7
  printf '4\nEND\n' | diff - class/notes/ana/example-input.txt || fail "in the example for: $1"
}

# Without the END, this one writes empty lines forever.
expect_example_despite 'while read -r n; [ "$n" != END ]; do echo "$n"; done'

for runaway in 'sleep 100' 'while sleep 0.2; do echo more; done'; do
  expect_example_despite "while read -r n || { $runaway; }; [ \"\$n\" != END ]; do echo \"\$n\"; done"
done

# A flood is stopped long before it can fill the runner's memory, whether or not it has lines.
for flood in yes 'cat /dev/zero'; do
  expect_example_despite "tee seen | sed /END/d
    grep -q END seen || { $flood | head -c 2000000 && touch $PWD/flooded; }"
  [ ! -e flooded ] || fail "the runner took all that $flood wrote"
done
