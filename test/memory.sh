#!/bin/sh
# How much memory a learner's program may have.
set -eu
. "$(dirname "$0")/common.sh"

echo manga > receipts

# room MEBIBYTES is a program that asks for so much, without touching it, and is then right.
room() { echo "python3 -c 'import mmap; mmap.mmap(-1, $1 << 20, flags=mmap.MAP_PRIVATE)' && cat"; }

new_class
add_step ana "$(room 800)" cat
add_step bia "$(room 1500)" "$(room 1500)"
run_class 0 receipts
expect_credit ana 1 0
expect_credit bia 0 1
expect_text class/notes/bia/note.txt "/bin/sh -c 'ulimit -d 1048576; . ./step.sh'"

run_class 0 receipts --memory 2G
expect_credit ana 1 0
expect_credit bia 1 0

run_class 0 receipts --memory 500M
expect_credit ana 0 1
expect_credit bia 0 1
