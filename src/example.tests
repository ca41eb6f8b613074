import exec { FakeExec, FakeStreams, Script, ScriptStep, Scripts }
import io
import system { FakeDisk }
import unix { FakeProcess }
import ./class { Program, Step }

with Exec, Scripts = FakeExec.new(), Net = FakeStreams.new()
with Fs, Disk, FileInfo, FileControl = FakeDisk.new(), Process = FakeProcess.new()

type Index = Int where 0 <= it < 50

test "shrinking leaves just the items that the mistake needs" (
  first: Index,
  more: List<Index>,
  suspect: u8,
) {
  items = List.filled_by(50, at => at)
  needed = items.filter(item => item == first or more.has(item))
  var smallest = copy items
  shrink(items, suspect, candidate => {
    expect 0 < candidate.size < smallest.size and candidate.is_sorted()
    if not needed.all(item => candidate.has(item)) { return :reject }
    smallest = copy candidate
    :accept
  })

  expect smallest == needed
}

test "shrinking stops when it's told to" {
  var attempts = 0
  shrink([1, 2, 3, 4], each(0, 4), _ => {
    attempts += 1
    :give_up
  })

  expect attempts == 1
}

test "two crashes are alike if they end with the same words" {
  expect last_message("debug\nbad price at line 40\n") == last_message("bad price at line 1")
  expect last_message("Traceback\nKeyError\n") != last_message("Traceback\nValueError\n")
}

const right = Script { steps: [:stdout("right\n")] }
const wrong = Script { steps: [:stdout("wrong\n")] }

// Unless it's told otherwise, in class the learner writes "wrong" for "right". On any part of the
// input, they play the first two scripts.
fn search(
  learner: Script,
  teacher: Script,
  teacher_in_class: Script = right,
  learner_in_class: Script = wrong,
  time: Duration? = none,
) -> Example? {
  Exec.register_once("/bin/sh", learner_in_class, ["learner"])
  Exec.register_once("/bin/sh", teacher_in_class, ["teacher"])
  Exec.register("/bin/sh", learner, ["learner"])
  Exec.register("/bin/sh", teacher, ["teacher"])
  step = Step {
    title: "Tidy",
    learner: "Ana",
    program: Program { command: "learner", folder: "." },
    understudy: Program { command: "teacher", folder: "." },
  }

  input = List.filled_by(16, at => "{at}".into_bytes())
  limits = Limits { patience: 3s, memory: 1 << 30, time }
  in_class = chain.run([step], input, limits)[0]
  Exec.register("find", Script {})
  io.make_folders("night/notes")
  scratch.with_copy("night", [step], :search, copied => find(copied, input, in_class, limits))
}

test "a part that shows the same mistake is the example" {
  expect search(wrong, right) == Example { input: [copy "0".bytes], expected: [copy "right".bytes] }
}

test "a part is no example if the mistake differs, or the teacher's version refuses it" {
  other = Script { steps: [:stdout("other\n")] }
  expect search(each(right, other, Script { code: 1 }), right) is none
  expect search(wrong, each(other, Script { ..right, code: 1 })) is none
}

test "a teacher's version may be as slow, and write as much, as it did in class" {
  heavy = Script { steps: [:sleep(10s), :stdout("right\n" + "x".repeat(3 * spare_bytes))] }
  expect search(wrong, heavy, teacher_in_class: heavy) is some(small) and small.input.size == 1
}

test "no new try starts once the search's time is up" {
  began = Clock.monotonic()
  expect search(Script { steps: [:sleep(24h)] }, right) is none
  expect 20s <= Clock.monotonic() - began < 24s
}

test "after a hang, a part is the example just if the program takes twice as long as it may" {
  (time, limit) = each<(Duration?, Duration)>((none, 3s), (1s, 1s), (1m, 3s))
  tenths = each(11, 19, 21, 1000)
  slow = Script { steps: [:sleep(limit * tenths / 10), :stdout("right\n")] }
  expect search(slow, right, learner_in_class: slow, time: time)?.input.size
    == if tenths > 20 { 1 } else { none }
}

type Move = works | writes_record | writes_piece | complains
type Moves = List<Move> where it.size <= 4

// A program that goes on making these moves for far longer than any search should take.
fn repeating(moves: [Move]) -> Script {
  round: List<ScriptStep> = moves.map(move => match move {
    :works => ScriptStep.sleep(2s)
    :writes_record => ScriptStep.stdout("right\n")
    :writes_piece => ScriptStep.stdout("ri")
    :complains => ScriptStep.stderr("still here\n")
  })

  Script { steps: List.filled(40, round).flat_map(steps => copy steps) }
}

test "the search ends on time, whatever the programs do on a part" (
  learner: Moves,
  teacher: Moves,
) {
  set_time_limit(120s)
  began = Clock.monotonic()
  expect search(repeating(learner), repeating(teacher)) is none
  expect Clock.monotonic() - began < 24s
}
