// The class's notes/ folder, which has a private folder for each learner.
import io
import ./advice
import ./chain { Limits, Turn }
import ./class { Step }
import ./example { Example }
import ./lines { Record }

// Makes the folder, and keeps other runs of this class out for as long as the result is held. They
// would share the learners' folders as well as their notes.
pub fn claim_folder(notes: Path) -> io.Lock {
  io.make_private_folders(notes)
  io.lock("{notes}/", 0s)
}

// Replaces what an earlier run left for this learner. note.txt is saved last, so the files that it
// speaks of are always there.
pub fn save(notes: Path, step: Step, input: [Record], turn: Turn, limits: Limits) {
  folder: Path = "{notes}/{step.learner}"
  io.remove("{folder}/note.txt")
  io.remove_tree(folder)
  io.make_private_folders(folder)
  if turn.relay.verdict is :mistaken(_) {
    io.save_private("{folder}/input.txt", lines.join(input))
    io.save_private("{folder}/expected.txt", lines.join(turn.relay.expected))
  }

  io.save_private("{folder}/note.txt", advice.note(step, turn, limits))
}

// Adds a small example to the note that `save` has left.
pub fn add_example(notes: Path, step: Step, turn: Turn, limits: Limits, small: Example) {
  folder: Path = "{notes}/{step.learner}"
  io.save_private("{folder}/example-input.txt", lines.join(small.input))
  io.save_private("{folder}/example-expected.txt", lines.join(small.expected))
  io.save_private("{folder}/note.txt", advice.note(step, turn, limits, small))
}
