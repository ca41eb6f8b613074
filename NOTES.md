# Notes

## Open questions
SPEC.md is a short brief. These are the guesses that the owner may want to change.

- **What is a record, and when is it right?** Here it's one line, and it's right if it's the same, byte for byte, as the teacher's line at the same position. So `12.5` for `12.50` is wrong, and so are the right records in another order.
- **When does a step hang?** Here it's when it has all of its input, the teacher's version has finished, and it has neither taken input nor written a right record for 3 seconds (`--patience`).
- **What if the teacher's version fails?** Nothing is then known to be right, so the run stops with no budget, no credit and no notes.
- **How private is an example?** It's kept off the class's screen, in files that only the user who ran the class can read, for the teacher to hand out. The learners' programs run as that same user, so this guards against accidents and not against snooping.
- **Which language?** The class is in Recife, but the brief is in English, and so are the display and the notes.

## Rules that must always hold
1. The class gets the finished budget that the teacher's versions would make, whatever any learner's program does.
2. My program is judged on correct input, whatever happened earlier in the chain.
3. A takeover neither repeats nor skips a record.
4. My program is credited with just the records that it really produced correctly, up to its first mistake.
5. My program isn't called hung for time that it spent waiting for somebody else.
6. My mistake is shown to me, with an example that really fails, and never to the class.
7. When the run is over, none of the class's programs is still running.
