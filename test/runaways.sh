#!/bin/sh
# A teacher's version that's right on the class's input, and never ends on some parts of it.
set -eu
. "$(dirname "$0")/common.sh"

{ seq 1 10; echo END; } > receipts

# expect_example_despite TEACHERS_SCRIPT
expect_example_despite() {
  new_class
  add_step ana 'sed "/END/,\$d; s/^4$/x/"' "$1"
  timeout 40 "$PROGRAM" class receipts --patience 1s > out || fail "the run didn't end well: $1"
  expect_credit ana 3 7
  printf '4\nEND\n' | diff - class/notes/ana/example-input.txt || fail "in the example for: $1"
}

# Without the END, this one writes empty lines forever.
expect_example_despite 'while read -r n; [ "$n" != END ]; do echo "$n"; done'
