# understudy

Joins beginners' small programs into one pipeline, on Linux. The teacher's version of each step runs beside the learner's on the same input, and takes over at the first record where the learner's is wrong, crashes or hangs. The class sees a finished budget, and each learner gets a private example to fix.

## Try it
The runner needs `setsid`, from util-linux or BusyBox, and the sample class needs `python3`. Bruno's program loses a centavo, and Célia's loops forever.

    stet release -o out/understudy
    out/understudy example example/receipts.txt
    cat example/notes/Bruno/note.txt

The budget is printed first, and then:

    Step                 Learner  Own records  Understudy's
    1. Tidy up           Ana               14             0  ████████████████████
    2. Count centavos    Bruno              4            10  █████░░░░░░░░░░░░░░░
    3. Sort into kinds   Célia              9             5  ████████████░░░░░░░░
    4. Add up each week  Davi              13             0  ████████████████████

Bruno's note shows the wrong record, and the one receipt that brings it about.

## Your own class
    understudy CLASS [RECEIPTS] [--patience DURATION] [--memory SIZE]

| In the folder CLASS | What it's for |
|-|-|
| `class.json` | The steps in order, each with a `title`, a `learner`, their `command` and the teacher's `understudy`. See example/class.json |
| `learners/NAME/` | Where that learner's command runs |
| `teacher/` | Where the understudies run |
| `notes/NAME/` | Replaced by each finished run, and readable only by you. Hand it to that learner |

A command is a shell line, in any language, that reads records on standard input and writes records on standard output. A record is a line. Without RECEIPTS, the first step gets the runner's standard input.

- `--patience` (3s) is how long a learner's program may go without taking input or writing a record. Its clock starts only once the earlier steps and its own understudy have finished. An understudy gets ten times as long.
- `--memory`, such as `500M`, limits each process of a learner's program. There's no limit without it.
- The exit code is 0 if the budget was finished, with or without takeovers. It's 1 if a teacher's version failed, 2 if the class couldn't start, and 3 if the display or a note couldn't be written.

This isn't a sandbox: the programs run with your rights. All records are kept in memory, and a million of them through six steps took about a second and 460 MB.

## What's proved, and what's tested
Proved for one step, given the records of its two programs in any order of arrival (src/relay.stet):
- What the step hands on is always the start of the teacher's output, and only ever grows at its end. Once the teacher's version has finished and the learner's is judged, it's all of that output. So a takeover neither repeats nor skips a record.
- Every credited record is one that the learner's program wrote, and matches the teacher's at that position. The credit stops only at a record that's wrong, extra or missing.
- The counts that are passed to the display are that credit and the rest of the step's output. A bar is full only if the understudy wrote nothing.

It's also proved that cutting a stream at its line feeds loses, repeats and moves no byte, and that records are joined with one line feed after each.

The rest is only tested, with simulated programs and with real ones:
- carrying the records through the pipes, so that each learner gets correct input and the class gets its budget
- CR LF, and last lines with no line ending
- telling a hang from a wait, containing floods of output, and leaving no process behind
- the printed table, the notes, their privacy and the search for small examples
