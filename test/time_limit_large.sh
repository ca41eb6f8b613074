#!/bin/sh
# A time limit, for programs that get far ahead of their understudies.
set -eu
. "$(dirname "$0")/common.sh"

python=$(python3 -c 'import sys; print(sys.executable)')

new_class
add_step Ana 'read n; seq $n; sleep 3' 'read n; sleep 4; seq $n'
echo 13000 | run_class 4 --practice Ana --time-limit 1s
diff - out << 'END'
Ana's practice of "Step"
Right: 13,000 of 13,000. Wrong: 0. Missing: 0. Extra: 0.
Credit in class: 13,000.
It hung.
It used up its time limit.
END

# It's the same whether its records fit in a pipe or not, and if they're all on one line.
for copy in cat 'tr -d "\n"; echo'; do
  for count in 700 1310 100000; do
    seq -f %099g "$count" > receipts
    new_class
    add_step Ana "$copy; sleep 2" "sleep 2.5; $copy"
    run_class 4 receipts --practice Ana --time-limit 1s
    expect_text out 'Wrong: 0. Missing: 0. Extra: 0.'
    expect_text out 'It used up its time limit.'
  done
done

# One that's done in time has nothing to fix, however long it has to wait to be judged.
new_class
add_step Ana cat 'sleep 2.5; cat'
run_class 0 receipts --practice Ana --time-limit 1s

# This one is always just ahead of its understudy.
cat > pause.py << 'END'
import sys, time
for line in sys.stdin:
    print(line, end="")
    time.sleep(float(sys.argv[1]))
END
seq -f %0999g 1000 > receipts
new_class
add_step Ana "$python -S $PWD/pause.py 0.002" "$python -S $PWD/pause.py 0.0022"
run_class 4 receipts --practice Ana --time-limit 1s
expect_text out 'It used up its time limit.'
