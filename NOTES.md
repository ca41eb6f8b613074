# Notes

## Open questions
These are the places where a rule below doesn't hold in full.
- **May busy learners spare a teacher's version that would hang by itself?** (Rule 1.) If their loops slow down the version before it, its clock starts later, and it may finish in time. The runner can't tell that version's own pauses from waits for input, so it errs towards making the budget.
- **May what a program writes to its own input land inside a record?** (Rule 2.) It still gets each byte of its input once, in order. But the runner has to empty the pipe to see a read, and a write can get in first. That splits a record only if it's over 2 KiB, or the program was halfway through it when the runner first saw it write there.
- **Should a note keep the receipts?** (Rule 6.) A later step gets `input.txt` all at once, without the earlier steps' pace. An understudy that relies on that pace hangs on it. And with a time limit, a program may run out of patience only because its understudy started sooner. The note's line then names the receipts, but can't if they came from standard input.

## Rules that must always hold
1. The class gets the finished budget that the teacher's versions would make, whatever any learner's program does. Whether it gets one depends on no learner's program, nor on the time limit.
2. My program is judged on correct input, whatever happened earlier in the chain. Every program is given each record of its input once, in order.
3. A takeover neither repeats nor skips a record.
4. My program is credited with just the records that it really produced correctly, up to its first mistake.
5. My program isn't called hung for time that it spent waiting for somebody else. That includes time that my classmates' programs took from it, short of ten times the patience at a stretch.
6. My mistake is shown to me, with an example that really fails, and never to the class. If my program behaves the same each time, it still fails when I practice on that example.
7. When the run is over, none of the class's programs is still running.
8. Looking for an example never changes the class's files outside `notes/`.
9. A run removes no file in `notes/` other than those that the runner writes.
10. For a program that behaves the same each time, a practice tells me just the credit that the class would, and says there's nothing to fix just when my note would.
11. In a practice each compared record, mine and the teacher's, is counted exactly once, and as right only if we both wrote it.
12. A practice changes none of the class's files or notes, and never runs a classmate's program.

Rules 8 and 12 don't cover a file that a program names by an absolute path, or by way of a folder outside the class's.

Rule 10 doesn't cover a program that's slow to start. A learner's clocks start once the earlier steps have finished, and in class a classmate's slow or hung program puts that off. So a program that's silent for longer than the patience, or slow before it first reads, may be hung in a practice and get away with it in class.

## Other rules
- In class, a record is right if it's the same, byte for byte, as the teacher's at the same position. So `12.5` for `12.50` is wrong, and so are the right records in another order.
- A program that works in silence past its patience is hung, even if it would have been right. That includes one that reads everything at once, as Python does with a small input.
- With a time limit, an understudy may get its input before the learner's turn comes. The learner's patience then starts later, by as long as a practice would have waited for that understudy.
- A program that has written more than any right one could, which is 200 MiB and a CR for each of 5,000,000 records, is held back until its understudy has caught up. Its time limit doesn't run again until the understudy has finished.
- If the patience and the time limit run out together, it's the time limit that ended the program.
- If a teacher's version fails, nothing is known to be right, so the run stops with no budget, no credit and no new notes.
- A learner's program only gets back the time that it waited for a processor, while its input was still coming, from its first read on.
- A takeover is final. The learner's program is killed, and earns nothing for later records, even if they would have been right.
- A line may end in LF or CR LF, and an empty line is a record. A last line with no ending counts only if its program then ends cleanly.
- A program ends cleanly if it exits with 0 and leaves no process running. A learner's program that writes every record and then doesn't, or writes one too many, keeps its credit, and only its note tells of the mistake.
- No program has a terminal, even when the runner does, so opening /dev/tty fails at once.
- An exit code from 129 to 159 is reported as the signal that a shell means by it, even if the program chose that code.
- What a program writes to its own input is dropped, unless it reads that first. What comes back may be part of a line.
- A program takes input whenever it reads a byte from its pipe. Working through what it has already read into a buffer of its own doesn't count.
- A record that's still in a program's own buffer when it's killed was never produced. So if it hangs or is killed by a signal with records missing, its note adds that it may have got further. Only Python is told not to buffer.
- In class, an unfinished line that's 64 KiB longer than the right one is judged as it stands. In a practice it's one record if it's ever ended, and none otherwise.
- A learner whose program can't be started gets a takeover like anybody else, as when their folder or program is missing, their folder is a link that leads out of the class's, or the system refuses another process.
- Each learner has one step, so two names can't be the same, even in different capitals.
- After the display, a step with a mistake is run again, in both versions, on parts of its input. A part is the example only if the teacher's version accepts it and the learner's makes the same mistake as in class. A try is dropped once it has taken the patience longer than the step did in class, not counting the learner's waits for a processor since it last read or wrote, or the teacher's version has written twice as much and 64 KiB more. No new try starts after 20 seconds for that learner, and if none worked the example is the whole input.
- After a hang, the smallest part that was found is tried with twice the limits, and may take twice as long. If it doesn't hang then, a second search of 20 seconds looks for a longer part that does.
- A hang or crash on a part is the same mistake if it ends in the same way, with records missing in both runs or in neither. So a step that writes only a total may get an example on which it hangs for another reason.
- A learner's tries share one copy of the class's folder, so each sees what the ones before it wrote. The 20 seconds start once it's made.
- A copy of the class leaves out sockets, devices, what the runner can't read, and what's removed while the copy is being made.
- A note's line runs the learner's command as the class did: by /bin/sh, reading a pipe, and with the same memory limit.
- A run makes `notes/NAME/` private, even if the teacher made it. If that's a link or a file, or one of the five names in it is a folder with something inside, it's left alone and the note isn't saved. The notes of somebody who's no longer in class.json are left alone too.
- A note has the last 4 KiB of the program's standard error. An understudy's is shown only if it fails.
- The notes are kept off the class's screen, in files that only the user who ran the class can read. The learners' programs run as that same user, so this guards against accidents and not against snooping.
- A note's line for practicing has the full paths of the class and the receipts, and the class's patience, memory and any time limit. If the receipts didn't come from a named file, the learner is asked to fill one in.
- If a program ran out of patience in a class with a time limit, and its example is the whole input, the line for that example names the receipts where it can.
- A practicing program that passes a limit on its output "wrote too much", even if it ended before it could be stopped. As for a teacher's version, line endings and a line that has been begun count towards the limits, and exactly that much is allowed.
- A practice doesn't stop a program at 200 MiB for as long as it has made no mistake, since the class would credit it. With CR LF endings that's at most about 5 MB more.
- A record's number has no commas, in a report as in a note.
- A practice shows the program's last error messages even if there's nothing to fix. Paths in them name the class's files, and not the copy's.
- A practice makes an empty `notes/` if there's none, and leaves it, since another run may be using it by then.
- The display, the notes and the reports are in English.
- A class can't be run twice at once. Nor does it start if the runner can't have about 14 open files for each step.
