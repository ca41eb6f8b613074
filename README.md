# understudy

Joins beginners' small programs into one pipeline, on Linux. The teacher's version of each step runs beside the learner's on the same input, and takes over at the first record where the learner's is wrong, crashes or hangs. The class sees a finished budget, and each learner gets a private example to fix.

## Try it
The runner needs `setsid`, from util-linux or BusyBox, and GNU's `find` and `realpath` to practice or find small examples in a class that has links or uses files outside its folder. The sample class needs `python3`. Bruno's program loses a centavo, and Célia's loops forever.

    stet release -o out/understudy
    out/understudy example example/receipts.txt
    cat example/notes/Bruno/note.txt

The budget is printed first, and then:

    Step                 Learner  Own records  Understudy's
    1. Tidy up           Ana               14             0  ████████████████████
    2. Count centavos    Bruno              4            10  █████░░░░░░░░░░░░░░░
    3. Sort into kinds   Célia              9             5  ████████████░░░░░░░░
    4. Add up each week  Davi              13             0  ████████████████████

Bruno's note shows the wrong record, and the one receipt that brings it about. He can check a fix by himself:

    out/understudy example example/receipts.txt --practice Bruno

## Your own class
    understudy CLASS [RECEIPTS] [--practice NAME] [--patience DURATION] [--time-limit DURATION] [--memory SIZE]

| In the folder CLASS | What it's for |
|-|-|
| `class.json` | The steps in order, each with a `title`, a `learner`, their `command` and the teacher's `understudy`. See example/class.json |
| `learners/NAME/` | Where that learner's command runs |
| `teacher/` | Where the understudies run |
| `notes/NAME/` | That learner's note, readable only by you. Hand it to them. Each finished run replaces or removes `note.txt`, `input.txt`, `expected.txt`, `example-input.txt` and `example-expected.txt`, and keeps your own files |

A command is a shell line, in any language, that reads records on standard input and writes records on standard output. A record is a line. Without RECEIPTS, the first step gets the runner's standard input. A later step gets each record as soon as the teacher's version of the step before has written it, since a right record is the same whoever is credited with it. So the teacher's versions go at their own pace, whatever the learners' programs do. Only a time limit makes a learner's program wait for a classmate's.

- `--patience` (3s) is how long a learner's program may go without taking input or writing a record. Its clock starts only once the earlier steps and its own understudy have finished. Working, sleeping and being blocked all count, and waiting for a processor doesn't. But a program is hung anyway once it has kept the class waiting for ten times the patience at a stretch, on the clock. A program that waited for a processor while its input was still coming gets that time back, to catch up. An understudy gets ten times the patience, once the understudy before it has finished. Its waits for a processor never count, so one that loops forever takes longer to stop on a busy machine.
- `--time-limit` (none) is the most time that each learner's program may take over its whole step, however steadily it reads and writes, such as `30s`. A program that uses it up has hung: it's stopped and keeps its credit, the understudy takes over, and the note says "It used up its time limit." The patience still applies, and whichever runs out first ends the program. Waiting for an earlier step or for a processor doesn't count. The clock runs while the program's own understudy is still working, however far ahead of it the program gets. So that everybody has the same time, the learners' programs take turns: each gets its input only once the earlier steps have handed on all of theirs, and its clock starts then. **One that then reads everything at once and works silently may run out of patience,** though it would keep up without a time limit. An understudy has no time limit, and doesn't wait for a turn.
- `--memory` (1G) limits each process of a learner's program, as `ulimit -d` does. You can give more or less, such as `2G` or `500M`.
- A teacher's version fails as soon as its output in one step passes 5,000,000 records or 200 MiB, counting line endings and an unfinished line. Exactly that much is allowed.
- The exit code is 0 if the budget was finished, with or without takeovers. It's 1 if a teacher's version failed, 2 if the class couldn't start, and 3 if the display or a note couldn't be written.

Waits for a processor are estimated from /proc, by a look at all of a program's processes and threads every 10 ms, or less often if there are many. The measuring has these limits:
- Work and sleep are right to about one look, and the limit on the clock may come a little late. A program that switches between them faster than that gets an estimate, which may be out by a tenth or so either way. It's never charged more than the time on the clock.
- A program that switches every millisecond or so, on the same processor as the runner, may get about twice its time limit.
- A little of the runner's own time for passing on records counts towards a time limit. For `cat` on 200 MiB, between 0.1 and 0.4 seconds were counted in all.
- Work that's done on several processors at once counts once. The work of a child that nothing ever waits for is partly missed, so a program that keeps starting brief ones may get several times as long.
- Waiting for memory or a disk is being blocked, even if a classmate's program is the cause.
- If Linux has no /proc/PID/task/PID/children, or hides it, all of the time counts.

To find a small example, both versions of a step with a mistake are run again after the display, on parts of its input. They run in a copy of the class's folder, so its own files stay as the class left them, even if the search is interrupted. In the copy, `../` and links work as they did in class, except that the folders in `notes/` are empty.
- Timing varies, so after a hang a part of the input is the example only if the program also hangs on it with twice the patience and twice the time limit. Otherwise the example is the whole input.
- Files outside the class's folder, or named by an absolute path, aren't protected. Nor is one that a program names by way of some other folder, as in `../../lib/../night/saved`.
- Each learner's search has its own copy, in `notes/tmp-…~`. If that can't be made, as on a full disk, the example is the whole input.
- The copy is removed afterward, also at Ctrl-C. If the runner is killed outright, remove it yourself. It has links to the folders around the class's, which `rm -r` doesn't follow.

This isn't a sandbox: the programs run with your rights. All records are kept in memory, and a million of them through six steps took about a second and 460 MB. With a time limit, a program that prints without end beside a slow understudy can add about 200 MiB, one at a time.

## Practicing
`--practice NAME` runs one learner's program, with the teacher's versions up to and including that step. NAME may be in any capitals, and a note with a mistake has the line to type. A report replaces the budget and the table:

    Ana's practice of "Copy"
    Right: 5 of 7. Wrong: 1. Missing: 1. Extra: 1.
    Credit in class: 1.
    Record 2 was wrong.
      expected: "2"
      yours:    "x"
                 ^
    Record 4 was missing.
      expected: "4"
    Your record 6 was extra.
      yours:    "6"

Where a report or a note quotes a record, these characters are spelled out, as in `<U+00A0>`: U+00A0, U+00AD, U+0300 to U+036F, U+2000 to U+200F, U+202F, U+2060 and U+FEFF. The budget and the saved records keep their bytes.

The report shows the first five mistakes, and how the program ended if that wasn't cleanly. The program's last error messages go to standard error. The exit code is 0 if there's nothing to fix, and 4 if there is. It's 1 if a teacher's version failed, 2 if the practice couldn't start, and 3 if the report couldn't be written.

There's no takeover, so the program goes on until it ends or hangs, with the same patience, time limit and memory as in class. It's stopped, as "wrote too much", once it passes twice the teacher's number of records plus 100, or 200 MiB. Only its whole records within those limits are compared. As in class, a program may pass 200 MiB for as long as all of its records are right.

The two outputs are compared from the start, by this rule. **It's a guess at what the learner meant,** so a record that it calls wrong may really be one that's missing and another that's extra.
- Two equal records count as one right.
- Where they differ, it skips the fewest records, 20 at most from both outputs together, that bring two equal records level. On a tie it skips most evenly, and then more of the teacher's. Skipped records pair off in order as wrong. Those left over are missing (the teacher's) or extra (the learner's).
- If there's no such skip, the pair counts as one wrong.
- Once either output is used up, the rest of the other is missing or extra.

If RECEIPTS is the `input.txt` or `example-input.txt` in that learner's own `notes/NAME/`, it goes straight to their step, and the earlier ones aren't run. A copy of it elsewhere counts as receipts. A hang's note has this line too, since its plain `cat … |` line doesn't check the time.

A practice writes no notes. It runs in its own copy of the class's folder, which protects the same files as a search's does, and has the notes in it too. If the copy can't be made, nothing runs. Several practices and the class may run at once, and a file that the class is writing is copied as it's found. A program can tell the copy by its path, and because hard links and folders' permissions aren't kept.

The slowest practice that was tried, with 5,000,000 records and 200 MiB all wrong, took 5 seconds and 1.6 GB.

## What's proved, and what's tested
Proved for one step, given the records of its two programs in any order of arrival (src/relay.stet):
- What the step hands on is always the start of the teacher's output, and only ever grows at its end. Once the teacher's version has finished and the learner's is judged, it's all of that output. So a takeover neither repeats nor skips a record.
- Every credited record is one that the learner's program wrote, and matches the teacher's at that position. The credit stops only at a record that's wrong, extra or missing.
- A record is judged as soon as both programs have written it, and the verdict is final. Hearing a record never changes how the learner's program ended.
- The counts that are passed to the display are that credit and the rest of the step's output. A bar is full only if every record is credited to the learner.

Proved for the whole chain, whatever its programs do (src/chain.stet, src/feed.stet):
- Both programs of a step are given the receipts, or the records of the teacher's version of the step before, once each and in order. Their input is closed only after they've read the last. The proof assumes that the runner can take back all that's unread in a pipe, up to 64 KiB, with one read. If a program writes to its own input, nothing is offered again unless it was found in the pipe. What that program then reads is only tested.
- Whenever a teacher's version is fed, it's offered all that the one before it has written, whatever the learners have done and with any limits. So is a learner's program, unless there's a time limit.
- A learner's patience doesn't run until the earlier steps have handed on everything and their understudy has finished. It starts again when their program is seen to read a byte or write a record. It runs out only once the time counted has reached it, or the time on the clock is ten times that.
- A program that's found working or waiting for a processor is charged no more than the processor time that it got (src/stopwatch.stet).
- Only a learner has a time limit, and it doesn't run until the earlier steps have handed on everything. With a limit, their program gets no input before then.
- Once a learner's turn has come, their time limit is set to run for as long as their program is running and has written no more than a right one could. The runner never pauses the output of a program that's being timed.
- When the runner checks a time limit, it ends the program's turn if the time counted has reached the limit, and never otherwise. The program keeps its credit.
- Each learner's program is given a limit on its memory. Its size, and passing it on to Linux, are only tested.
- An understudy is called hung only once the time counted against it has reached ten times the patience, however long that takes on the clock.
- No way of ending a learner's program stops the run, and any unclean end of an understudy does. Finding out how a program ended is only tested.
- Output stops the run just when it takes a teacher's version past one of its two limits.
- The display begins with all the records of the teacher's version of the last step. That the steps' results reach the display in the right order is only tested.

**It isn't proved that a program which takes too long is stopped.** Measuring the time, running the clocks, checking them often, stopping the program, and saying which limit ran out first are only tested.

Proved for a practice (src/relay.stet, src/attempt.stet, src/comparison.stet):
- Its credit and verdict follow the rules above for one step, as the class's do. It finds nothing to fix just when that verdict has no mistake. That a program behaves the same in the copy, and printing the report and its exit code, are only tested.
- The compared records are the first that were heard from the program, and include all of the credited ones. None is left out unless it "wrote too much". That a program is stopped for this only once it's past a limit, and never while all of its records are right, is only tested.
- Each compared record, the learner's and the teacher's, is counted exactly once. It's counted as right only if both wrote it, and none is matched twice. Which skip is chosen, and which mistakes are listed, are only tested.
- It starts the teacher's versions and one learner's program, and no classmate's. Finding that learner by name is only tested.

Also proved:
- A stream is cut at every line feed, wherever its chunks end. No byte is lost, repeated or moved, except that a CR at the end of a line is dropped. Records are joined with one line feed after each.
- A small example has really been run once, and the learner's program got the same verdict on it as in class. If it missed a record in class, it missed one there. The right output is the teacher's from that run. After a hang, the program has also hung on it with twice the patience and twice the time limit. It isn't proved that the cause is the same, or that it will fail again.
- Saving a learner's note removes or replaces no name but those in the runner's list. That the list has just the five above, that it's done in the right folder, and that none of the five is left over, are only tested.
- The code that runs the programs or searches for examples prints nothing. Stet prints a line of its own if a program's folder is a link out of the class's, or a copy of the class can't be removed.

It's checked on every run that each understudy has finished, and each learner has been judged, before anything is shown.

The rest is only tested, with simulated programs and with real ones:
- that each program is started in its own role and joined to its own pipes, that all it writes there reaches the judging, and that the run comes to an end
- that programs get their input whole if they read slowly, don't block, enlarge their pipe or write to it
- reading the receipts, and when a last line with no line ending counts
- containing a learner's floods of output, and leaving no process behind
- that a class doesn't start if the runner has too few open files for it
- keeping the programs away from the class's screen and keyboard
- the printed table, including that each row is the right learner's
- the notes, their privacy, that a note's line runs the program as the class did, and that a practice on a hang's example fails
- that the search for a small example finds one, and comes to an end
- that the search and a practice run in a true copy of the class's folder, and leave the real one alone
- where a practice's 200 MiB end, and that practices can run beside each other and the class
