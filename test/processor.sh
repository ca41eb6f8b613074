# Helpers for the scripts whose programs compete for a processor.

# The python3 on the PATH may be a wrapper, which would add work of its own.
python=$(python3 -c 'import sys; print(sys.executable)')

# `$pin COMMAND...` runs the command on the processor that they all share.
pin="taskset -c $("$python" -c 'import os; print(min(os.sched_getaffinity(0)))')"
# `$crowd` keeps that processor busy until its input comes, and is then right.
cat > crowd.py <<'END'
import select, sys
while not select.select([0], [], [], 0)[0]: pass
sys.stdout.write(sys.stdin.read())
END
crowd="$pin $python -S $PWD/crowd.py"
