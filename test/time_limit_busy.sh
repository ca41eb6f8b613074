#!/bin/sh
# What counts towards a time limit, when the program, its classmates or the runner are busy.
set -eu
. "$(dirname "$0")/common.sh"

python=$(python3 -c 'import sys; print(sys.executable)')

# It's right, and takes 2 seconds on a processor of its own, in thousands of tiny steps.
cat > hurry.py << 'END'
import os, sys, time
busy_with, between = sys.argv[1:]

def own_time():
    return time.monotonic() - int(open('/proc/self/schedstat').read().split()[1]) / 1e9

left, end = 200000, own_time() + 2
while own_time() < end:
    if busy_with == 'reading': os.read(0, 1)
    else: os.write(1, b'y\n'); left -= 1
    if between == 'sleeping': time.sleep(0.00001)
    else:
        until = time.thread_time() + 0.00005
        while time.thread_time() < until: pass
print('y\n' * left, end='')
END
yes | head -n 200000 > receipts
for way in 'reading sleeping' 'reading working' 'writing sleeping' 'writing working'; do
  new_class
  add_step ana "$python -S $PWD/hurry.py $way" cat
  run_class 4 receipts --practice ana --time-limit 1s
  expect_text out 'It used up its time limit.'
done

# The runner takes longer than this limit to pass on the records, and these programs don't.
seq 5000000 > receipts
for quick in cat 'wc -l'; do
  new_class
  add_step ana "$quick" "$quick"
  run_class 0 receipts --practice ana --time-limit 500ms
done

# The later understudies keep the runner busy all the while, which neither adds time nor takes any.
seq 1000000 > receipts
for program in cat 'sleep 1; cat'; do
  new_class
  add_step ana "$program" cat
  for n in $(seq 12); do add_step "learner$n" '' cat; done
  add_step last 'wc -l' 'wc -l'
  rm -r class/learners/learner*
  run_class 0 receipts --time-limit 400ms
  if [ "$program" = cat ]; then expect_credit ana 1,000,000 0; else expect_credit ana 0 1,000,000; fi
done

# Seven classmates keep the one processor busy while they wait for their input, which costs neither
# them nor ana any of the limit.
pin="taskset -c $("$python" -c 'import os; print(max(os.sched_getaffinity(0)))')"
cat > crowd.py << 'END'
import select, sys
while not select.select([0], [], [], 0)[0]: pass
END
cat > work.py << 'END'
import time
while time.process_time() < 0.3: pass
END
new_class
add_step ana "$pin $python -S $PWD/work.py; cat" cat
for n in $(seq 7); do add_step "learner$n" "$pin $python -S $PWD/crowd.py; cat" cat; done
echo manga | run_class 0 --time-limit 1s
for learner in ana $(seq -f learner%g 7); do expect_credit "$learner" 1 0; done
