#!/bin/sh
# However a program spends its time, it's judged in a crowd just as it would be alone.
set -eu
. "$(dirname "$0")/common.sh"
. "$(dirname "$0")/processor.sh"

echo manga > receipts

# `$spend WAY SECONDS` would take that long on a processor of its own.
spend="$pin $python -S $PWD/spend.py"
cat > spend.py <<'END'
import os, sys, threading, time
way, seconds = sys.argv[1], float(sys.argv[2])

def work(seconds):
    end = time.thread_time() + seconds
    while time.thread_time() < end: pass

def start(job):
    if os.fork() == 0: job(); os._exit(0)

if way == 'working': work(seconds)
if way == 'sleeping': time.sleep(seconds)
if way == 'in_a_thread': threading.Thread(target=work, args=[seconds]).start()
if way == 'side_by_side':
    for _ in range(4): start(lambda: work(seconds / 4))
    for _ in range(4): os.wait()
if way == 'in_brief_processes':
    while sum(os.times()[:4]) < seconds: start(lambda: work(0.001)); os.wait()
if way == 'in_an_orphan':
    done, held = os.pipe()
    start(lambda: start(lambda: work(seconds)))
    os.close(held); os.wait(); os.read(done, 1)
if way == 'with_naps':
    for _ in range(int(seconds / 0.03)): work(0.023); print(file=sys.stderr); time.sleep(0.007)
END

# expect_verdict SECONDS WORDS
expect_verdict() {
  new_class
  add_step ana "cat > seen; $spend $way $1; cat seen" cat
  for learner in bia caio davi; do add_step "$learner" "$crowd" cat; done
  run_class 0 receipts --patience 500ms
  grep -q "$2" class/notes/ana/note.txt || fail "after $1s $way: $(cat class/notes/ana/note.txt)"
}

for way in working sleeping in_a_thread side_by_side in_brief_processes in_an_orphan with_naps; do
  expect_verdict 0.25 'nothing to fix'
  expect_verdict 0.9 'It hung'
done
