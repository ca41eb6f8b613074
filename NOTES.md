# Notes

## Open questions
SPEC.md is a short brief. These are the guesses that the owner may want to change.

- **What is a record, and when is it right?** Here it's one line, and it's right if it's the same, byte for byte, as the teacher's line at the same position. So `12.5` for `12.50` is wrong, and so are the right records in another order.
- **When does a step hang?** Here it's when it has all of its input, the teacher's version has finished, and it has neither taken input nor written a right record for 3 seconds (`--patience`). So a program that reads everything at once, as Python does with a small input, and then works in silence for longer is called hung.
- **Should a record count once it's printed, though it's still in the program's buffer?** Here it doesn't, and only Python is told not to buffer. A Perl program that hung on record 8 was credited with 0, and told that it hung before record 1. The alternative is to give each program a private terminal for its output, on which some would add colours.
- **When is a hang or crash on a part the same mistake?** Here it has to end in the same way, with records missing in both runs or in neither. A step that writes only a total may so get an example on which it hangs for another reason. The alternative, to ask for the same missing record, leaves such a step no small example.
- **Whose fault is it if a learner's program can't be started?** Here it's a takeover, unless the runner is out of open files. So a right program gets no credit if its folder is a link out of the class's, or the system refuses another process. The alternative is not to start the class, which would let one learner stop everybody.
- **What if the teacher's version fails?** Nothing is then known to be right, so the run stops with no budget, no credit and no notes.
- **How private is an example?** It's kept off the class's screen, in files that only the user who ran the class can read, for the teacher to hand out. The learners' programs run as that same user, so this guards against accidents and not against snooping.
- **Which language?** The class is in Recife, but the brief is in English, and so are the display and the notes.

## Rules that must always hold
1. The class gets the finished budget that the teacher's versions would make, whatever any learner's program does.
2. My program is judged on correct input, whatever happened earlier in the chain.
3. A takeover neither repeats nor skips a record.
4. My program is credited with just the records that it really produced correctly, up to its first mistake.
5. My program isn't called hung for time that it spent waiting for somebody else. That includes time that my classmates' programs took from it, short of ten times the patience at a stretch.
6. My mistake is shown to me, with an example that really fails, and never to the class.
7. When the run is over, none of the class's programs is still running.
8. Looking for an example never changes the class's files outside `notes/`.
9. A run removes no file in `notes/` other than those that the runner writes.

## Other rules
- A takeover is final. The learner's program is killed, and earns nothing for later records, even if they would have been right.
- A line may end in LF or CR LF, and an empty line is a record. A last line with no ending counts only if its program then ends cleanly.
- A program ends cleanly if it exits with 0 and leaves no process running. A learner's program that writes every record and then doesn't, or writes one too many, keeps its credit, and only its note tells of the mistake.
- No program has a terminal, even when the runner does, so opening /dev/tty fails at once.
- An exit code from 129 to 159 is reported as the signal that a shell means by it, even if the program chose that code.
- A program takes input whenever it reads a byte from its pipe. Working through what it has already read into a buffer of its own doesn't count.
- A record that's still in a program's own buffer when it's killed was never produced. Python is told not to buffer.
- An unfinished line that's 64 KiB longer than the right one is judged as it stands.
- A learner whose folder or program is missing gets a takeover like anybody else. So does one whose folder is a link that leads out of the class's folder.
- Each learner has one step, so two names can't be the same, even in different capitals.
- After the display, a step with a mistake is run again, in both versions, on parts of its input. A part is the example only if the teacher's version accepts it and the learner's makes the same mistake as in class. A try is dropped once it has taken the patience longer than the step did in class, not counting the learner's waits for a processor since it last read or wrote, or the teacher's version has written twice as much and 64 KiB more. No new try starts after 20 seconds for that learner, and if none worked the example is the whole input.
- A learner's tries share one copy of the class's folder, so each sees what the ones before it wrote. The 20 seconds start once it's made. Sockets, devices and what the runner can't read are left out of it.
- A note's line runs the learner's command as the class did: by /bin/sh, reading a pipe, and with the same memory limit.
- A run makes `notes/NAME/` private, even if the teacher made it. If that's a link or a file, or one of the five names in it is a folder with something inside, it's left alone and the note isn't saved. The notes of somebody who's no longer in class.json are left alone too.
- A note has the last 4 KiB of the program's standard error. An understudy's is shown only if it fails.
- A class can't be run twice at once. Nor does it start if the runner can't have about 14 open files for each step.
