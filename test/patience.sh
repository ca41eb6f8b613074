#!/bin/sh
# Programs that are held up or slow, but haven't hung.
set -eu
. "$(dirname "$0")/common.sh"

# The runner is suspended for longer than its patience, while a learner waits for the rest of the
# input.
seq 1 100000 > receipts
new_class
add_step ana 'sleep 0.5; touch ready; until [ -e go ]; do sleep 0.05; done; sleep 0.3; tac | tac' cat
"$PROGRAM" class receipts --patience 3s > out &
runner=$!
for _ in $(seq 200); do [ -e class/learners/ana/ready ] || sleep 0.05; done
kill -STOP "$runner"
touch class/learners/ana/go
sleep 4
kill -CONT "$runner"
wait "$runner"
expect_credit ana 100,000 0

# This one writes nothing for longer than the runner's patience, but keeps on reading.
new_class
add_step bia 'for _ in 1 2 3 4 5 6 7 8 9 10; do head -c 60000; sleep 0.4; done > seen; wc -l < seen' 'wc -l'
run_class 0 receipts --patience 3s
expect_credit bia 1 0

# So does this one, on an input that fits in a pipe many times over.
count_slowly='n=0; while read -r x; do sleep 0.5; n=$((n+1)); done; echo $n'
seq 1 10 > few
new_class
add_step caio "$count_slowly" 'wc -l'
run_class 0 few
expect_credit caio 1 0

# This one takes only a few bytes at a time from a pipe that's full.
new_class
add_step davi 'for _ in 1 2 3 4 5 6 7 8; do read -r x; sleep 0.5; done; wc -l' 'sed 1,8d | wc -l'
run_class 0 receipts
expect_credit davi 1 0

# This one reads everything at once, and then works in silence, so it can't be told from one that
# has hung. Its example will come out right at home, and its note has to explain that.
new_class
add_step eva 'cat > seen; sleep 5; wc -l < seen' 'wc -l'
echo 1 > one
run_class 0 one --patience 1500ms
expect_credit eva 0 1
expect_text class/notes/eva/note.txt 'takes more than 1.5s without reading or writing'
