#!/bin/sh
# Right programs that have to keep up with a slow teacher's version, whatever the learners do.
set -eu
. "$(dirname "$0")/common.sh"

python=$(python3 -c 'import sys; print(sys.executable)')

seq 20 > receipts
add='awk "{ t += \$1 } END { print t }"'

# drip SECONDS hands on a record at a time.
drip() { echo "while read x; do echo \$x; sleep $1; done"; }

# `$sum SECONDS` reads all that has come, and then silently takes that long over each record.
sum="$python -S $PWD/sum.py"
cat > sum.py << 'END'
import sys, time
t = 0
for line in sys.stdin:
    t += int(line)
    time.sleep(float(sys.argv[1]))
print(t)
END

# expect_sum ANAS_CREDIT BRUNOS_CREDIT ARGUMENTS...
expect_sum() {
  anas=$1 brunos=$2
  shift 2
  run_class 0 receipts "$@"
  [ "$(budget)" = 210 ] || fail "the budget is wrong"
  expect_credit Ana "$anas" $((20 - anas))
  expect_credit Bruno "$brunos" $((1 - brunos))
}

new_class
add_step Ana 'sleep 1000' "$(drip 0.1)"
add_step Bruno "$add" "$sum 0.09"
expect_sum 0 1 --patience 150ms

new_class
add_step Ana cat "$(drip 0.1)"
add_step Bruno "$add" "$sum 0.09"
expect_sum 20 1 --patience 150ms --time-limit 10m

new_class
add_step Ana 'sleep 1000' "$(drip 0.05)"
add_step Bruno "$sum 0.03" "$add"
expect_sum 0 1 --patience 300ms

# With a time limit Bruno waits for his turn, and then gets everything at once.
expect_sum 0 0 --patience 300ms --time-limit 10m

# A slow learner doesn't save a teacher's version that would hang without them.
new_class
add_step Ana "$(drip 0.1)" cat
add_step Bruno "$add" "$sum 0.15"
run_class 1 receipts --patience 200ms
expect_text err 'hung, so nobody was judged'

# One that loops forever is stopped even if its work is done by children that it never waits for.
cat > careless.py << 'END'
import os, signal, time
signal.signal(signal.SIGCHLD, signal.SIG_IGN)
while True:
    done, held = os.pipe()
    if os.fork() == 0:
        while time.process_time() < 0.2: pass
        os._exit(0)
    os.close(held); os.read(done, 1); os.close(done)
END
new_class
add_step Ana cat "$python -S $PWD/careless.py"
code=0
timeout 30 "$PROGRAM" class receipts --patience 100ms 2> err || code=$?
[ "$code" = 1 ] || fail "a teacher's version that loops forever gave exit code $code"
expect_text err 'hung, so nobody was judged'
