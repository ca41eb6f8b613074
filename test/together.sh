#!/bin/sh
# Several practices at once, while the class is running and changing its files.
set -eu
. "$(dirname "$0")/common.sh"

seq 1 10 > receipts

# In class, Caio's program makes, overwrites and removes files until the practices are over.
cat > churn.py << 'END'
import os, shutil, sys
draft = os.open("draft", os.O_WRONLY | os.O_CREAT)
os.write(draft, b"x" * 5_000_000)
while not os.path.exists(sys.argv[1]):
    os.mkdir("work")
    for n in range(5):
        open(f"work/{n}", "w").close()
        os.pwrite(draft, b"y", 0)
    os.symlink("0", "work/link")
    shutil.rmtree("work")
END

new_class
add_step ana 'tee -a seen' 'tee -a saved'
add_step bia 'sed s/7/x/; [ "$(wc -c < ../caio/draft)" = 5000000 ]' cat
add_step caio "python3 '$PWD/churn.py' '$PWD/over'; cat" cat
"$PROGRAM" class receipts --patience 2m > out &
class=$!
trap 'touch over' EXIT
eventually grep -qs y class/learners/caio/draft

for round in 1 2 3 4 5; do
  practices=
  for run in ana.1 ana.2 bia.1 bia.2; do
    "$PROGRAM" class receipts --practice "${run%.*}" > "$run" 2>&1 &
    practices="$practices $!"
  done
  wait $practices || :
  for n in 1 2; do
    expect_text "ana.$n" "There's nothing to fix."
    expect_text "bia.$n" 'Right: 9 of 10. Wrong: 1. Missing: 0. Extra: 0.'
    ! grep '^It' "bia.$n" || fail "a file that was being written was left out of the copy"
  done
done

touch over
wait "$class"
expect_credit caio 10 0
cmp receipts class/teacher/saved
cmp receipts class/learners/ana/seen

# A whole class can run during a practice, too. Davi's program waits for that the first time.
wait_for_class="until [ -e '$PWD/class/notes/davi' ]; do sleep 0.1; done"
add_step davi "if mkdir '$PWD/begun'; then $wait_for_class; fi; cat" cat
"$PROGRAM" class receipts --practice davi --patience 1m > report &
practice=$!
eventually test -e begun
run_class 0 receipts
expect_credit davi 10 0
wait "$practice" || fail "the class spoiled a practice: $(cat report)"
[ "$(ls -A class/notes | xargs)" = 'ana bia caio davi' ] || fail "a copy was left behind"
