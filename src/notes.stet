// The class's notes/ folder, which has a private folder for each learner.
import file_details
import io
import ./advice { Lesson }
import ./chain { Turn }
import ./class { Step }
import ./example { Example }
import ./lines { Record }

// All that the runner writes in a learner's folder. Anything else there is the teacher's.
const own_files = [
  "note.txt", "input.txt", "expected.txt", "example-input.txt", "example-expected.txt",
]

// Makes the folder, and keeps other runs of this class out for as long as the result is held. They
// would share the learners' folders as well as their notes.
pub fn claim_folder(notes: Path) -> io.Lock {
  io.make_private_folders(notes)
  io.lock("{notes}/", 0s)
}

// Replaces what an earlier run left for this learner. note.txt is removed first and saved last, so
// the files that it speaks of are always there.
pub fn save(notes: Path, step: Step, input: [Record], turn: Turn, lesson: Lesson) {
  // No file of the teacher's is removed or replaced.
  claim before io.Folder.remove(_, name, _) { own_files.has(name) }
  claim before write(_, name, _) { own_files.has(name) }
  claim never uses files except [open_private, io.Folder.remove, write]

  folder = open_private(notes, step.learner)

  // A file that can't be removed is no reason to leave the others.
  var failure: io.Error? = none
  for name in own_files {
    folder.remove(name) catch e { failure = e }
  }

  if failure is some(e) { fail e }

  if turn.relay.verdict is :mistaken(_) {
    write(folder, "input.txt", lines.join(input))
    write(folder, "expected.txt", lines.join(turn.relay.expected))
  }

  write(folder, "note.txt", advice.note(step, turn, lesson))
}

// Adds a small example to the note that `save` has left.
pub fn add_example(notes: Path, step: Step, turn: Turn, lesson: Lesson, small: Example) {
  claim before write(_, name, _) { own_files.has(name) }
  claim never uses files except [open_private, write]

  folder = open_private(notes, step.learner)
  write(folder, "example-input.txt", lines.join(small.input))
  write(folder, "example-expected.txt", lines.join(small.expected))
  write(folder, "note.txt", advice.note(step, turn, lesson, small))
}

// Whether `file` is the input that was saved for a learner's step, or the small example of it.
pub fn is_saved_input(notes: Path, learner: Str, file: Path) -> Bool {
  ["input.txt", "example-input.txt"].any(name => {
    // A practice doesn't need notes that it can't look at.
    io.is_same_file(file, "{notes}/{learner}/{name}") catch _ { false }
  })
}

// Gives back just the records that were saved, even one with a byte order mark or a CR.
pub fn read_input(file: Path) -> List<Record> {
  var records = List<Record>(), reader = io.reader(file)
  while reader.read_until('\n') is some(record) { records.push(record) }
  records
}

// The teacher may have made the folder. If it's a link this fails, since that could lead anywhere.
fn open_private(notes: Path, learner: Str) -> io.Folder {
  claim never uses files except [
    io.make_private_folders,
    io.Folder.open_to_edit,
    io.Folder.make_folders,
    io.Folder.subfolder,
    file_details.set_metadata,
  ]

  io.make_private_folders(notes)  // A program may have removed it.
  all = io.Folder.open_to_edit(notes)
  all.make_folders(learner, mode: 0o700)
  folder = all.subfolder(learner)
  file_details.set_metadata(folder, mode: 0o700)
  folder
}

fn write(folder: io.Folder, name: Str, bytes: [u8]) {
  claim before io.Folder.save(_, saved, _, _, _) { saved == name }
  claim never uses files except [io.Folder.save]

  folder.save(name, bytes, mode: 0o600)
}
