// These tests run the real main on a simulated machine, where each program follows a script.
import exec { Script, ScriptStep }
import server/scenarios {
  main_host, CommandResult, read_file, run_command, start_command, wait, write_file,
}

with scenarios

const class_json = """
  \{"steps": [
    \{"title": "Tidy", "learner": "Ana", "command": "ana", "understudy": "tidy"},
    \{"title": "Add up", "learner": "Bia", "command": "bia", "understudy": "sum"}
  ]}
  """

const receipts = "A\nB\nC\n"
const tidied = "a\nb\nc\n"
const budget = "food 12\nbus 3\n"

fn play(command: Str, steps: [ScriptStep], code: Int = 0) {
  Exec.register("/bin/sh", Script { steps: copy steps, code }, [command])
}

fn answer(command: Str, output: Str) { play(command, [:read_to_end, :stdout(output)]) }

// What the first run of a command was given to read.
fn input_of(command: Str) -> Text {
  Exec.stdin_of(Exec.calls.find_where(words => words.has(command)) else panic("it never ran"))
}

fn with_class(scene: fn()) {
  files: [(Str, [u8])] = [("night/class.json", class_json), ("receipts", receipts)]
  scenarios.run(main, autostart: false, files: files, () => {
    Exec.register("find", Script {})
    scene()
  })
}

fn answer_as_teacher() {
  answer("tidy", tidied)
  answer("sum", budget)
}

fn display_for(anas_credit: Int) -> Text {
  bar = [
    "░░░░░░░░░░░░░░░░░░░░", "██████░░░░░░░░░░░░░░", "█████████████░░░░░░░", "████████████████████",
  ]
  """
    {budget}
    Step       Learner  Own records  Understudy's
    1. Tidy    Ana                {anas_credit}             {3 - anas_credit}  {bar[anas_credit]}
    2. Add up  Bia                2             0  ████████████████████

    """
}

// What Ana's program does, and how many records that earns.
table Case         | output: Str       | code: Int | credit: Int {
  right            | "a\nb\nc\n"       | 0         | 3
  cr_lf            | "a\r\nb\r\nc\r\n" | 0         | 3
  no_last_newline  | "a\nb\nc"         | 0         | 3
  silent           | ""                | 0         | 0
  quits            | "a\n"             | 0         | 1
  crashes_mid_line | "a\nb"            | 1         | 1
  crashes_at_end   | "a\nb\nc\n"       | 1         | 3
  wrong            | "a\nx\nc\n"       | 0         | 1
  trailing_space   | "a\nb\nc \n"      | 0         | 2
  repeats          | "a\na\nb\nc\n"    | 0         | 1
  skips            | "b\nc\n"          | 0         | 0
  extra            | "a\nb\nc\nd\n"    | 0         | 3
}

test "whatever one learner does, the next gets correct input and the budget is finished" {
  with_class(() => {
    answer_as_teacher()
    answer("bia", budget)
    case = each(Case.all)
    play("ana", [:read_to_end, :stdout(case.output), :stderr("secret\n")], code: case.code)
    expect run_command("night receipts") == CommandResult { stdout: display_for(case.credit) }
    expect input_of("tidy") == receipts and input_of("sum") == tidied and input_of("bia") == tidied
  })
}

test "a teacher's version that fails ends the run" {
  with_class(() => {
    play("tidy", [:stdout("a\n"), :stderr("no prices\n")], code: 4)
    answer("ana", tidied)
    for command in ["sum", "bia"] { answer(command, budget) }
    message = "the teacher's version of \"Tidy\" stopped with exit code 4, so nobody was judged"
    expect run_command(
      each("night", "night --practice Ana", "night --practice Bia"),
      input: receipts,
    ) == CommandResult { exit_code: 1, stderr: "no prices\nunderstudy: {message}\n" }
  })
}

test "nothing runs without a class and its receipts" {
  with_class(() => {
    result = run_command(each("day receipts", "night lost"))
    expect result.exit_code == 2 and result.stderr.contains("no such file")
    expect Exec.calls.is_empty()
  })
}

test "a limit has to make sense" {
  with_class(() => {
    result = run_command("night receipts {each("--patience 0s", "--memory 0", "--memory lots")}")
    expect result.exit_code == 2 and result.stderr.contains("must be")
  })
}

test "a time limit has to be a duration of more than 0s" {
  with_class(() => {
    result = run_command("night receipts --time-limit {each("0s", "-1s", "3", "soon")}")
    expect result.exit_code == 2 and result.stdout == "" and result.stderr.contains("--time-limit")
    expect Exec.calls.is_empty()
  })
}

test "a note tells of the time limit, and has it in the line for practicing" {
  with_class(() => {
    answer_as_teacher()
    play("ana", [:stdout("a\n"), :sleep(1s), :stdout("b\n"), :sleep(1s), :stdout("c\n")])
    answer("bia", budget)
    expect run_command("night receipts --time-limit 1500ms")
      == CommandResult { stdout: display_for(2) }
    note = read_file("night/notes/Ana/note.txt") else panic("there's no note")
    expect note.contains("\nIt used up its time limit.\n")
    expect note.contains("--practice Ana --patience 3s --memory 1G --time-limit 1.5s\n")

    // It wouldn't use up twice the limit on any part.
    expect read_file("night/notes/Ana/example-input.txt") is none
  })
}

test "a hang's note has a line that gives the learner just their example, and fails" {
  with_class(() => {
    example = each("a\n", "\u{feff}a\n", "a\r\n")
    answer("tidy", example.replace("\r", "\r\r").repeat(each(1, 3)))
    answer("sum", budget)
    answer("ana", tidied)
    play("bia", [:read_to_end, :sleep(24h)])
    expect run_command("night receipts --patience 1s").exit_code == 0
    note = read_file("night/notes/Bia/note.txt") else panic("there's no note")
    line = note.lines().first_where(line => line.contains("input.txt --practice Bia --patience 1s"))
    expect line is not none

    before = Exec.calls.size
    expect run_command((line else "").trim_prefix("  understudy ")).exit_code == 4
    expect Exec.calls[before..].all(words => not words.has("tidy"))
    run = Exec.calls.find_last_where(words => words.has("bia")) else panic("it never ran")
    expect Exec.stdin_of(run) == example
  })
}

test "each learner's note is about their own program, and is replaced by the next run" {
  with_class(() => {
    answer_as_teacher()
    answer("ana", tidied)
    failing = Script { steps: [:stdout("food 12\n"), :stderr("KeyError: 'bus'\n")], code: 1 }
    Exec.register_once("/bin/sh", failing, ["bia"])
    answer("bia", budget)

    expect run_command("night receipts").exit_code == 0
    expect read_file("night/notes/Ana/note.txt")
      == "Ana, your program for \"Tidy\" wrote 3 records with no mistake. There's nothing to fix.\n"
    expect read_file("night/notes/Bia/input.txt") == tidied
    expect read_file("night/notes/Bia/expected.txt") == budget
    expect read_file("night/notes/Bia/note.txt") == """
      Bia, your program for "Add up" is credited with 1 of 2 records.

      It stopped with exit code 1 without writing record 2.
        expected: "bus 3"

      Its last error messages were:
        KeyError: 'bus'

      To see all of your program's mistakes, or to check a fix, practice with this:

        understudy /here/night /here/receipts --practice Bia --patience 3s --memory 1G

      Its input is in input.txt, and the right output is in expected.txt. To try it again, copy them
      to your folder and run:

        cat input.txt | /bin/sh -c 'ulimit -d 1048576; bia'

      """

    expect run_command("night receipts").exit_code == 0
    expect read_file("night/notes/Bia/note.txt") is some(note) and note.contains("nothing to fix")
    expect read_file("night/notes/Bia/input.txt") is none
  })
}

test "a teacher's own file in a learner's notes is kept" {
  with_class(() => {
    answer_as_teacher()
    answer("ana", "x\n")
    answer("bia", budget)
    write_file("night/notes/Ana/from-teacher.txt", "See you on Monday\n")
    expect run_command("night receipts").exit_code == 0
    expect read_file("night/notes/Ana/from-teacher.txt") == "See you on Monday\n"
  })
}

test "a note that can't be saved costs nobody else theirs, nor the class its budget" {
  with_class(() => {
    answer_as_teacher()
    answer("ana", tidied)
    answer("bia", budget)
    write_file("night/notes/Ana/note.txt/in the way", "")
    result = run_command("night receipts")
    expect result.exit_code == 3 and result.stdout == display_for(3)
    expect result.stderr.contains("Ana's note wasn't saved")
    expect read_file("night/notes/Bia/note.txt") is not none
  })
}

test "if there's no room for a copy of the class, nothing is run again and the example is the whole" {
  with_class(() => {
    answer_as_teacher()
    answer("ana", "x\n")
    answer("bia", budget)
    write_file("night/photo", "x".repeat(200_000))
    has_room = each(true, false)
    if not has_room { main_host().edit_disk(disk => disk.free_bytes = 100_000) }
    expect run_command("night receipts") == CommandResult { stdout: display_for(0) }
    expect (Exec.calls.count(words => words.has("tidy")) > 1) == has_room
    expect (read_file("night/notes/Ana/example-input.txt") is not none) == has_room
    expect read_file("night/notes/Ana/input.txt") == receipts
  })
}

test "a class can't be run twice at once" {
  with_class(() => {
    answer_as_teacher()
    play("ana", [:sleep(2s), :stdout(tidied)])
    answer("bia", budget)
    first = start_command("night receipts")
    wait(1s)
    expect run_command("night receipts")
      == CommandResult { exit_code: 2, stderr: "understudy: this class is already running\n" }
    expect first.wait_for_exit(1m) == 0
  })
}

test "a practice gives the class's credit, and has nothing to fix just when the note has nothing" {
  with_class(() => {
    answer_as_teacher()
    answer("bia", budget)
    case = each(Case.all)
    play("ana", [:read_to_end, :stdout(case.output)], code: case.code)
    result = run_command("night receipts --practice ANA")
    expect result.stdout.contains("\nCredit in class: {case.credit}.\n")
    expect not Exec.calls.any(words => words.has("sum") or words.has("bia"))
    expect read_file("night/notes/Ana/note.txt") is none

    expect run_command("night receipts").stdout == display_for(case.credit)
    note = read_file("night/notes/Ana/note.txt") else panic("there's no note")
    is_flawless = note.ends_with("There's nothing to fix.\n")
    expect result.stdout.ends_with("There's nothing to fix.\n") == is_flawless
    expect result.exit_code == if is_flawless { 0 } else { 4 }
  })
}

test "a practice shows the last of the program's errors, made safe, and none of the teacher's" {
  with_class(() => {
    play("tidy", [:stdout(tidied), :stderr("secret\n")])
    play("ana", [:stdout(tidied), :stderr("x".repeat(5000) + "\n\u{1b}[31mred\r!\n")])
    result = run_command("night receipts --practice Ana")
    [heading, long, last] = result.stderr.lines() else panic("there should be three lines")
    expect heading == "Its last error messages were:" and long == "  " + "x".repeat(4096 - 12)
    expect last.ends_with(`red\r!`) and last.bytes.all(byte => byte >= ' ')
  })
}

test "a practice runs nothing for an unknown name, or without room for a copy of the class" {
  with_class(() => {
    write_file("night/photo", "x".repeat(200_000))
    main_host().edit_disk(disk => disk.free_bytes = 100_000)
    (name, message) = each(("Zeca", "no learner named \"Zeca\""), ("Ana", "couldn't be copied"))
    result = run_command("night receipts --practice {name}")
    expect result.exit_code == 2 and result.stdout == "" and result.stderr.contains(message)
    expect Exec.calls.is_empty()
  })
}

test "a report that can't be written gives exit code 3" {
  with_class(() => {
    answer_as_teacher()
    play("ana", [:sleep(1s), :stdout(each(tidied, "x\n"))])
    running = start_command("night receipts --practice Ana")
    running.close_output()
    expect running.wait_for_exit(1m) == 3
  })
}
