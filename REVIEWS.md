# Reviews

## 2027-01-08, at fb58d43
Tried with the built program, on 4 processors and on one:
- `--time-limit` on shell, Python, Perl, Node and Java programs that sleep, spin, stop themselves, flood either stream, or keep starting threads and processes. Also with slow and busy classmates, slow understudies, up to 5,000,000 records, odd durations, and following a note.
- Practices in classes with odd file names, link loops, linked folders, a venv, and 10,000 links (14 s).
- 300 random practices, whose counts, credit and exit codes all matched a separate model of README.md's rule.

All three bugs need `--time-limit`.

### Bugs
**1. A time limit that nobody comes near can cost the class its budget, or a right program its credit.**

The receipts are `seq 120`. sum.py is:

    import sys, time
    t = 0
    for line in sys.stdin:
        t += int(line); time.sleep(float(sys.argv[1]))
    print(t)

| Step | Learner's command | Understudy |
|-|-|-|
| 1, Ana | `cat` | `while read x; do echo $x; sleep 0.3; done` |
| 2, Bruno | `awk '{t+=$1} END {print t}'` | `python3 sum.py 0.3` |

- Right: the budget 7260, full credit and exit code 0, as without the option (36 s). The ticket says that the limit doesn't apply to the teacher's versions, and no learner uses it up. NOTES.md gives a longer wait as the only price of taking turns.
- Seen with `--time-limit 10m`: after 66 s, "the teacher's version of … hung, so nobody was judged", no budget, and exit code 1.
- A learner is hit sooner. Swap step 2's two commands, and make both pauses 0.05. Without the option Bruno has nothing to fix, in class and in a practice. With `--time-limit 10m` he gets 0 of 1 in both, and is told to look for a loop that never ends.

**2. A program that has written more than 64 KiB can run far past its limit, and is told there's nothing to fix.**

There's one step, and 5,000 receipts of 99 digits each. The learner's program is this, and the understudy is the same with 0.0022:

    import sys, time
    for line in sys.stdin:
        print(line, end=""); time.sleep(0.002)

- Right, with `--time-limit 3s`: it's stopped with about 1,370 records, as it is when the understudy is `cat`. Its own pauses come to 10 s. The ticket's first "must hold" is that such a program is stopped, however busily it reads and writes.
- Seen: 5,000 of 5,000 after 12 s, in class and in a practice.
- NOTES.md excuses time while a program is held back, but this also happens to one that's waiting for nobody. Take `cat; sleep 8`, the understudy `sleep 10; cat`, and `--time-limit 1s`. On 600 such receipts it "used up its time limit". On 700 it has "nothing to fix".

**3. The small example for a program that used up its time often doesn't fail.**

There's one step, `while read x; do sleep 0.01; echo $x; done`, with the understudy `cat`, the receipts `seq 120`, and `--time-limit 300ms`. The note says "It makes the same mistake on this part of its input", and gives 25 or 26 records. Practice on that example-input.txt, with the same limit and the program unchanged.

- Right: "It used up its time limit" and exit code 4. Rule 6 promises "an example that really fails".
- Seen: "There's nothing to fix" and exit code 0 in 38 of 40 practices, over four classes. So a learner who checks a fix on the example is told that it works, whatever they changed.
- The same in 28 of 30 for `while read x; do echo $x | sed s/a/b/; done` on `seq 2000` with 200ms, and in 9 of 20 for a one-second pause on `seq 20` with 3s.

### Named gaps, for the owner to decide
- **May slow steps take turns?** (NOTES.md's open question.) Four learners who each pause a second per record, on 10 receipts, took 10 s without the option and 37 s with `--time-limit 10m`. So an option that's meant to shorten the class's wait can multiply it. See also bug 1.
- **Should time before a program first reads be free?** With `--time-limit 1500ms`, three learners with `sleep 2; cat` got full credit behind a slow classmate. The one who then practiced used up the limit.
- **Should a note's `cat example-input.txt | …` line have the time limit?** It has none, so a slow program prints just the expected output. The note goes on "Once that works, …", and doesn't say that speed is what to look at.
- **Should the time limit have a backstop on the clock, as the patience has?** README.md says that a child's work may be missed if nothing waits for it. A Perl program with `$SIG{CHLD}="IGNORE"` that runs a short `awk` for each record ran for 19 s under a 2s limit, with nothing to fix. Programs with a hundred or more short-lived children got 3.2 to 3.6 s, and a shell loop with `sleep 0.001` got 2.3 s, where README.md says "a tenth or so".

## 2027-01-08, at 9d8c089
This review left `--time-limit` out, and looked at the class itself. Tried with the built program:
- 200 random classes of up to five steps, with wrong, short, crashing and hung programs, odd bytes, CR LF and records of up to 140 KB. The budget, the credit and the notes' input.txt all matched a separate model.
- Programs that write to their own input, signal their parent, flood standard error, or end while held back. Four mistaken steps on 5,000,000 records (28 s, 3.1 GB), and twelve searches with compiled programs in one class.
- `notes/` and `learners/` as links, a class.json that's cut short or oddly encoded, extreme limits, `nohup`, and pausing the runner.

The first and third bugs are like 1 and 3 above, so a fix that only touches the time limit would leave them.

### Bugs
**1. One learner's hang can cost the class its budget, or the next learner their credit.**

There are no options, the receipts are `seq 120`, and sum.py is as above.

| Step | Learner's command | Understudy |
|-|-|-|
| 1, Ana | `sleep 1000` | `while read x; do echo $x; sleep 0.3; done` |
| 2, Bruno | `awk '{t+=$1} END {print t}'` | `python3 sum.py 0.3` |

- Right: the budget 7260, full credit for Bruno and exit code 0, as when Ana's command is `cat` or `echo x` (36 s). SPEC.md says that one mistake doesn't spoil everyone's turn, and rule 1 promises the budget whatever any learner's program does.
- Seen: after 69 s, "the teacher's version of … hung, so nobody was judged", no budget, and exit code 1.
- A learner is hit sooner. Swap step 2's two commands, and make both pauses 0.05. Bruno gets 1 of 1 when Ana's command is `cat`, and 0 of 1 when she hangs. His practice says "Credit in class: 1. There's nothing to fix", against rule 10. NOTES.md only excuses the opposite case.
- It also happens with no mistake at all. Take three steps whose learners run the slow loop above, `sed 's/ //'` and the `awk`, and whose understudies are `cat`, `cat` and `python3 sum.py 0.3`. There's no budget after 66 s. With `cat` in place of the `sed`, there is after 36 s.

**2. Learners' endless loops can get a right understudy called hung, and the budget is lost.**

There are no options, and the receipts are `seq 120`. Step 1's learner runs `wc -l`, and its understudy is this, which needs 5 s of a processor:

    import sys, time
    rows = sys.stdin.readlines()
    while time.process_time() < 5: pass
    print(len(rows))

Six more steps each have the command `while :; do :; done` and the understudy `cat`. Run the class on one processor, as with `taskset -c 0`.

- Right: the budget 120, six takeovers and exit code 0, by rule 1. With `cat` in place of the loops it takes 5 s. README.md does say that an understudy's time is on the clock, but rule 1 has no such exception.
- Seen: after 32 s, "the teacher's version of … hung, so nobody was judged", no budget, and exit code 1. On four processors, 29 such learners did the same.

**3. The small example for a program that ran out of patience often doesn't fail.**

There's one step, `python3 sum.py 0.05`, with the understudy `awk '{t+=$1} END {print t}'`, the receipts `seq 120`, and no options. The program hangs in class, and its example has 60 records. Practice on that example-input.txt, with the program unchanged.

- Right: "It hung" and exit code 4. Rule 6 promises "an example that really fails".
- Seen: nothing to fix, and exit code 0, in 8 of 10 practices. With a pause of 0.1 it was 9 of 10.

### Named gaps, for the owner to decide
- **Is any crash with the same exit code the same mistake?** The receipts are `item,price`, `rice,5`, `beans,7`, `refund,-2` and `oil,9`, and the understudy is `awk -F, '{t+=$2} END {print t}'`. A Node program finds the price's column by the heading, and crashes on the minus sign. Its note says "It makes the same mistake" on `refund,-2` and `oil,9`, where it crashes for lack of a heading. Once it's mended it passes on the whole input, and still fails on the example. The same program in Python got the heading and the refund, which is right.
- **Should a helper process that's about to end by itself count as left running?** An understudy that used Python's `multiprocessing.get_context("spawn").Pool` in a `with` block lost the class its budget in 10 of 10 runs, and so did `"forkserver"`. `bash -c 'tee >(wc -l > count.txt)'` lost it in 12 of 30. A learner with such a pool is told of a process that their own code doesn't show.
- **Should a note spell out a difference that can't be seen?** Records are compared byte for byte, but a no-break space in `R$ 5`, a byte order mark or a separate accent in `pão` is printed as it is. So in a practice's report "expected" and "yours" look the same, with only the `^` to go by.
