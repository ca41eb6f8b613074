# Reviews

## 2027-01-08, at fb58d43
Tried with the built program, on 4 processors and on one:
- `--time-limit` on shell, Python, Perl, Node and Java programs that sleep, spin, stop themselves, flood either stream, or keep starting threads and processes. Also with slow and busy classmates, slow understudies, up to 5,000,000 records, odd durations, and following a note.
- Practices in classes with odd file names, link loops, linked folders, a venv, and 10,000 links (14 s).
- 300 random practices, whose counts, credit and exit codes all matched a separate model of README.md's rule.

All three bugs need `--time-limit`.

### Bugs
**1. A time limit that nobody comes near can cost the class its budget, or a right program its credit.**

The receipts are `seq 120`. sum.py is:

    import sys, time
    t = 0
    for line in sys.stdin:
        t += int(line); time.sleep(float(sys.argv[1]))
    print(t)

| Step | Learner's command | Understudy |
|-|-|-|
| 1, Ana | `cat` | `while read x; do echo $x; sleep 0.3; done` |
| 2, Bruno | `awk '{t+=$1} END {print t}'` | `python3 sum.py 0.3` |

- Right: the budget 7260, full credit and exit code 0, as without the option (36 s). The ticket says that the limit doesn't apply to the teacher's versions, and no learner uses it up. NOTES.md gives a longer wait as the only price of taking turns.
- Seen with `--time-limit 10m`: after 66 s, "the teacher's version of … hung, so nobody was judged", no budget, and exit code 1.
- A learner is hit sooner. Swap step 2's two commands, and make both pauses 0.05. Without the option Bruno has nothing to fix, in class and in a practice. With `--time-limit 10m` he gets 0 of 1 in both, and is told to look for a loop that never ends.

**2. A program that has written more than 64 KiB can run far past its limit, and is told there's nothing to fix.**

There's one step, and 5,000 receipts of 99 digits each. The learner's program is this, and the understudy is the same with 0.0022:

    import sys, time
    for line in sys.stdin:
        print(line, end=""); time.sleep(0.002)

- Right, with `--time-limit 3s`: it's stopped with about 1,370 records, as it is when the understudy is `cat`. Its own pauses come to 10 s. The ticket's first "must hold" is that such a program is stopped, however busily it reads and writes.
- Seen: 5,000 of 5,000 after 12 s, in class and in a practice.
- NOTES.md excuses time while a program is held back, but this also happens to one that's waiting for nobody. Take `cat; sleep 8`, the understudy `sleep 10; cat`, and `--time-limit 1s`. On 600 such receipts it "used up its time limit". On 700 it has "nothing to fix".

**3. The small example for a program that used up its time often doesn't fail.**

There's one step, `while read x; do sleep 0.01; echo $x; done`, with the understudy `cat`, the receipts `seq 120`, and `--time-limit 300ms`. The note says "It makes the same mistake on this part of its input", and gives 25 or 26 records. Practice on that example-input.txt, with the same limit and the program unchanged.

- Right: "It used up its time limit" and exit code 4. Rule 6 promises "an example that really fails".
- Seen: "There's nothing to fix" and exit code 0 in 38 of 40 practices, over four classes. So a learner who checks a fix on the example is told that it works, whatever they changed.
- The same in 28 of 30 for `while read x; do echo $x | sed s/a/b/; done` on `seq 2000` with 200ms, and in 9 of 20 for a one-second pause on `seq 20` with 3s.

### Named gaps, for the owner to decide
- **May slow steps take turns?** (NOTES.md's open question.) Four learners who each pause a second per record, on 10 receipts, took 10 s without the option and 37 s with `--time-limit 10m`. So an option that's meant to shorten the class's wait can multiply it. See also bug 1.
- **Should time before a program first reads be free?** With `--time-limit 1500ms`, three learners with `sleep 2; cat` got full credit behind a slow classmate. The one who then practiced used up the limit.
- **Should a note's `cat example-input.txt | …` line have the time limit?** It has none, so a slow program prints just the expected output. The note goes on "Once that works, …", and doesn't say that speed is what to look at.
- **Should the time limit have a backstop on the clock, as the patience has?** README.md says that a child's work may be missed if nothing waits for it. A Perl program with `$SIG{CHLD}="IGNORE"` that runs a short `awk` for each record ran for 19 s under a 2s limit, with nothing to fix. Programs with a hundred or more short-lived children got 3.2 to 3.6 s, and a shell loop with `sleep 0.001` got 2.3 s, where README.md says "a tenth or so".
