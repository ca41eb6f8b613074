import file_details
import system { FakeDisk }
import ./chain { Limits }
import ./class { Program }
import ./relay { Relay }

with Fs, Disk, FileInfo, FileControl = FakeDisk.new()

const limits = Limits { patience: 3s, memory: 1 << 30 }
const lesson = Lesson { class: "/night", receipts: none, limits, memory: "1G" }

fn anas_step() -> Step {
  program = Program { command: "cat", folder: "." }
  Step { title: "Tidy", learner: "Ana", program, understudy: program }
}

// How a run went for Ana, and how many of the runner's files that leaves.
table Outcome   | files: Size {
  right         | 1
  wrong         | 3
  small_example | 5
}

const runners_files = [
  "note.txt", "input.txt", "expected.txt", "example-input.txt", "example-expected.txt",
]

fn run_class(outcome: Outcome) {
  record = copy "a".bytes
  var relay = Relay.new()
  relay.teacher_wrote(record)
  relay.teacher_finished()
  if outcome is :right { relay.learner_wrote(record) }
  relay.learner_ended(:exited(0))
  turn = Turn { relay, errors: [], unfinished: [] }
  save("notes", anas_step(), [record], turn, lesson)
  if outcome is :small_example {
    add_example("notes", anas_step(), turn, lesson, Example { input: [record], expected: [record] })
  }
}

table TeachersFile | path: Str {
  beside           | "notes/Ana/from-teacher.txt"
  hidden           | "notes/Ana/.marks"
  similar          | "notes/Ana/example-2.txt"
  backup           | "notes/Ana/note.txt.bak"
  below            | "notes/Ana/week 1/note.txt"
  above            | "notes/note.txt"
  former_learner   | "notes/Bia/note.txt"
}

type Event = runs(Outcome) | teacher_saves(TeachersFile) | teacher_opens_folder
type Events = List<Event> where it.size <= 8

test "a run leaves just its own files and all of the teacher's, in private" (events: Events) {
  var kept = Set<Text>()
  io.make_private_folders("notes/Ana")
  for event in events {
    match event {
      :teacher_saves(file) => {
        Fs.write_file(file.path, "mine")
        kept.add(file.path)
      }
      :teacher_opens_folder => file_details.chmod("notes/Ana", 0o755)
      :runs(outcome) => {
        run_class(outcome)
        written = Set.of(runners_files[..outcome.files].map(name => "notes/Ana/{name}"))
        expect Set.of(Fs.files.keys()) == kept.union(written)
        expect kept.all(path => Fs.files[path] == "mine".bytes)
        expect file_details.metadata("notes/Ana", false)?.mode == 0o700
      }
    }
  }
}

test "a file that can't be removed keeps none of the others" {
  run_class(:small_example)
  blocked = "notes/Ana/{each(runners_files)}"
  _ = Fs.files.swap_remove(blocked)
  Fs.write_file("{blocked}/in the way", "mine")
  expect run_class(:right) fails io.Error { reason: :not_empty, .. }
  expect Fs.files.keys() == ["{blocked}/in the way"]
}
