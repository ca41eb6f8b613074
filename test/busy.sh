#!/bin/sh
# Programs that have to share one processor.
set -eu
. "$(dirname "$0")/common.sh"

echo manga > receipts

# The python3 on the PATH may be a wrapper, which would add work of its own.
python=$(python3 -c 'import sys; print(sys.executable)')

# `$pin COMMAND...` runs the command on the processor that they all share.
pin="taskset -c $("$python" -c 'import os; print(min(os.sched_getaffinity(0)))')"

# `$crowd` keeps that processor busy until ana's program is gone, and is then right.
cat > crowd.py <<'END'
import os, sys
while not os.path.exists('../ana/seen'): pass
ana = '/proc/' + open('../ana/pid').read().strip()
while os.path.exists(ana): pass
sys.stdout.write(sys.stdin.read())
END
crowd="$pin $python -S $PWD/crowd.py"

spin="$pin sh -c 'while :; do :; done'"

# `$work SECONDS` needs that much of a processor's time.
work="$python -S $PWD/work.py"
cat > work.py <<'END'
import sys, time
while time.process_time() < float(sys.argv[1]): pass
END

# Three later steps loop, and leave a quarter of the processor to a program that's right.
new_class
add_step ana "cat > seen; $pin $work 0.25; cat seen" cat
for learner in bia caio davi; do add_step "$learner" "$spin" cat; done
run_class 0 receipts --patience 500ms
expect_credit ana 1 0
for learner in bia caio davi; do expect_credit "$learner" 0 1; done

# A busy processor is no excuse for a program that's asleep, nor for the one that keeps it busy.
new_class
add_step ana 'sleep 2; cat' cat
add_step bia "for _ in 1 2 3 4 5 6 7 8; do $spin & done; wait" cat
run_class 0 receipts --patience 300ms
expect_credit ana 0 1
expect_credit bia 0 1

# With a twentieth of the processor, this one reaches the limit on the clock before it's done.
new_class
add_step ana "echo \$\$ > pid; cat > seen; $pin $work 0.15; cat seen" cat
for n in $(seq 19); do add_step "learner$n" "$crowd" cat; done
run_class 0 receipts --patience 200ms
expect_credit ana 0 1

# `$spend WAY SECONDS` would take that long on a processor of its own.
spend="$pin $python -S $PWD/spend.py"
cat > spend.py <<'END'
import os, sys, threading, time
way, seconds = sys.argv[1], float(sys.argv[2])

def work(seconds):
    end = time.thread_time() + seconds
    while time.thread_time() < end: pass

def start(job):
    if os.fork() == 0: job(); os._exit(0)

if way == 'working': work(seconds)
if way == 'sleeping': time.sleep(seconds)
if way == 'in_a_thread': threading.Thread(target=work, args=[seconds]).start()
if way == 'side_by_side':
    for _ in range(4): start(lambda: work(seconds / 4))
    for _ in range(4): os.wait()
if way == 'in_brief_processes':
    while sum(os.times()[:4]) < seconds: start(lambda: work(0.001)); os.wait()
if way == 'in_an_orphan':
    done, held = os.pipe()
    start(lambda: start(lambda: work(seconds)))
    os.close(held); os.wait(); os.read(done, 1)
if way == 'with_naps':
    for _ in range(int(seconds / 0.03)): work(0.023); print(file=sys.stderr); time.sleep(0.007)
END

# expect_verdict SECONDS WORDS
expect_verdict() {
  new_class
  add_step ana "echo \$\$ > pid; cat > seen; $spend $way $1; cat seen" cat
  for learner in bia caio davi; do add_step "$learner" "$crowd" cat; done
  run_class 0 receipts --patience 500ms
  grep -q "$2" class/notes/ana/note.txt || fail "after $1s $way: $(cat class/notes/ana/note.txt)"
}

# However a program spends its time, it's judged in a crowd just as it would be alone.
for way in working sleeping in_a_thread side_by_side in_brief_processes in_an_orphan with_naps; do
  expect_verdict 0.25 'nothing to fix'
  expect_verdict 0.9 'It hung'
done
