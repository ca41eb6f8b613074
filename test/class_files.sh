#!/bin/sh
# The search for an example leaves the class's files as the class's own run left them.
set -eu
. "$(dirname "$0")/common.sh"

seq 1 10 > receipts

new_class
echo s/7/x/ > class/slip.sed
add_step ana 'sed -f ../../slip.sed' 'tee saved'
run_class 0 receipts
expect_credit ana 6 4
cmp receipts class/teacher/saved
echo 7 | cmp - class/notes/ana/example-input.txt
