// understudy CLASS [RECEIPTS] [--practice NAME] [--patience DURATION] [--time-limit DURATION]
//   [--memory SIZE]
//
// Runs the receipts through the learners' programs, with the teacher's versions standing by.
import cli
import exec
import io
import settings
import sockets
import system
import tasks
import unix
import ./advice { Lesson }
import ./attempt { Attempt }
import ./chain
import ./class { Step }
import ./display { Credit }
import ./example
import ./lines { Record }
import ./notes
import ./scratch

// Runs a class's programs as one pipeline, with the teacher's versions as understudies.
data Options {
  class: cli.File,         // the folder that has class.json, teacher/ and learners/
  receipts: cli.File?,     // the first step's input, if it isn't standard input
  practice: Text?,         // run only this learner's program, and show its mistakes
  patience: Timeout = 3s,  // how long a learner's program may keep the class waiting
  time_limit: Timeout?,    // the most time that a learner's program may take over its whole step
  memory: Memory = "1G",   // the most that a learner's program may allocate, such as 500M
}

type Timeout = Duration where it > 0s, "must be more than 0s"
type Memory = Text where bytes_of(it) is some(bytes) and bytes > 0, "must be a size, such as 500M"

fn bytes_of(size: Str) -> Int? { settings.SizeBase.binary.parse_size(size) }

Options is cli.Cli {
  class as "CLASS", receipts as "RECEIPTS"
  practice as "--practice NAME"
  patience as "--patience DURATION"
  time_limit as "--time-limit DURATION"
  memory as "--memory SIZE"
}

fn Options.limits(self) -> chain.Limits {
  memory = bytes_of(@memory) else panic("a Memory is a size")
  chain.Limits { patience: @patience, memory, time: @time_limit }
}

fn Options.lesson(self) -> Lesson {
  // A class can run even if its full path can't be found, as below a folder that's closed to us.
  folder = io.real_path(@class.path()) catch _ { @class.path().display() }
  receipts = if @receipts is some(file) { lasting_path(file.path()) } else { none }
  Lesson { class: folder, receipts, limits: @limits(), memory: @memory }
}

// There's none for a pipe, or for a file that has been removed, as a shell's here-document has.
fn lasting_path(file: Path) -> Text? {
  stat = io.stat(file) catch _ { return none }
  if stat?.kind != :file { return none }
  io.real_path(file) catch _ { return none }
}

table Failure       | exit_code: u8 {
  understudy_failed | 1
  bad_setup         | 2
  output_lost       | 3
  something_to_fix  | 4
}

fn report(failure: Failure, message: Str) -> u8 {
  io.report(failure.exit_code, "understudy: {system.unquoted_line(message)}")
}

// They're all read before any program starts, so that none can change them.
fn read_receipts(file: cli.File?) -> List<Record> {
  var receipts = List<Record>()
  io.reader_or_stdin(file?.path()).each_line(line => receipts.push(copy line))
  receipts
}

fn report_understudy(steps: [Step], failure: chain.UnderstudyFailed) -> u8 {
  for line in failure.errors.utf8_lossy().lines() { io.print_error(line) }
  what = "the teacher's version of \"{steps[failure.step].title}\" {failure.ending.describe()}"
  report(:understudy_failed, "{what}, so nobody was judged")
}

fn report_out_of_files() -> u8 {
  report(:bad_setup, "this class needs more open files than ulimit -n allows")
}

fn show(steps: [Step], turns: [chain.Turn]) {
  // The budget is all that the teacher's version of the last step wrote.
  claim if succeeds {
    io.printed() is some(out)
      and turns.last() is some(turn)
      and out.starts_with(lines.as_lines(turn.relay.expected) + ['\n'])
  }

  var credits = List<Credit>()
  for at, step in steps { credits.push(Credit.new(step, turns[at].relay)) }
  last = turns.last() else panic("a class has at least one step")
  io.write_stdout(display.render(last.relay.output(), credits))
}

// Tries every learner's note, even if one can't be saved, and returns whether they all were.
fn save_notes(
  folder: Path,
  steps: [Step],
  receipts: [Record],
  turns: [chain.Turn],
  lesson: Lesson,
) -> Bool {
  var are_all_saved = true
  for at, step in steps {
    input = chain.input_of_step(at, receipts, turns)
    notes.save(folder, step, input, turns[at], lesson) catch e {
      _ = report(:output_lost, "{step.learner}'s note wasn't saved: {e}")
      are_all_saved = false
    }
  }

  are_all_saved
}

// Searches for several learners' examples at once, and returns whether those found were all saved.
fn add_examples(
  class_folder: Path,
  folder: Path,
  steps: [Step],
  receipts: [Record],
  turns: [chain.Turn],
  lesson: Lesson,
) -> Bool {
  are_saved = tasks.map_index(steps.size, max_tasks: Process.cpu_count(), at => {
    input = chain.input_of_step(at, receipts, turns)
    if not example.is_worth_seeking(input, turns[at]) { return true }

    // Without a copy to run in, the note keeps the whole input as its example.
    found = scratch.with_copy(class_folder, steps[at..=at], :search, copied => {
      example.find(copied, input, turns[at], lesson.limits)
    }) catch _ {
      none
    }

    small = found else return true
    if tasks.is_canceled() { return true }
    notes.add_example(folder, steps[at], turns[at], lesson, small) catch e {
      _ = report(:output_lost, "{steps[at].learner}'s example wasn't saved: {e}")
      return false
    }

    true
  })

  not are_saved.has(false)
}

// Keeps a teacher who's watching informed.
fn tell(news: Str) {
  if Terminal.is_terminal(:error) { io.print_error(news) }
}

// The programs' error messages name the class's own files, since the copy is gone by then.
fn attempt_in_copy(
  class_folder: Path,
  steps: [Step],
  receipts: [Record],
  limits: chain.Limits,
) -> Attempt? {
  scratch.with_copy(class_folder, steps, :practice, copied => {
    finished = chain.practice(copied.steps, receipts, limits) catch chain.UnderstudyFailed(e) {
      fail chain.UnderstudyFailed { ..e, errors: e.errors.replace(copied.root, "") }
    }

    var attempt = finished else return none
    attempt.errors = attempt.errors.replace(copied.root, "")
    attempt
  })
}

// Returns the step that a practice of step `at` starts from, and its input. What's saved with a
// learner's note has already been through the earlier steps.
fn practice_input(options: Options, steps: [Step], at: Size) -> (Size, List<Record>) {
  folder: Path = "{options.class.path()}/notes"
  if options.receipts is some(file)
      and notes.is_saved_input(folder, steps[at].learner, file.path()) {
    return (at, notes.read_input(file.path()))
  }

  (0, read_receipts(options.receipts))
}

// This takes no lock, since it shares no file with the class or with another practice.
fn practice(options: Options, steps: [Step], name: Str) -> u8 {
  at = class.find_learner(steps, name)
    else return report(:bad_setup, "this class has no learner named \"{name}\"")

  (first, input) = practice_input(options, steps, at) catch e { return report(:bad_setup, "{e}") }
  practiced = steps[first..=at]

  // The signal is put off until the copy of the class has been removed.
  (finished, received) = sockets.until_signal([:int, :term, :hup], 5s, () => {
    attempt_in_copy(options.class.path(), practiced, input, options.limits()) catch e {
      if not tasks.is_canceled() { fail e }
      none
    }
  }) catch e {
    return match e {
      chain.UnderstudyFailed(failure) => report_understudy(practiced, failure)
      chain.OutOfFiles(_) => report_out_of_files()
      io.Error(_) | exec.RunError(_) =>
        report(:bad_setup, "the class couldn't be copied to practice in: {e}")
    }
  }

  if received is some(signal) {
    Signals.exit_with_signal(signal)
    return signal.exit_code()
  }

  show_report(steps[at], finished else panic("only a signal cancels a practice"))
}

fn show_report(step: Step, attempt: Attempt) -> u8 {
  shown = advice.report(step, attempt)
  io.write_stdout(shown.text) catch e {
    return report(:output_lost, "the report is incomplete: {e}")
  }

  if not attempt.errors.is_empty() { io.print_error(advice.last_errors(attempt.errors)) }
  if shown.is_flawless { 0 } else { Failure.something_to_fix.exit_code }
}

fn main() -> u8 {
  options = cli.read<Options>("understudy") catch e { return cli.report(e) }
  steps = class.load(options.class.path()) catch e { return report(:bad_setup, "{e}") }
  if options.practice is some(name) { return practice(options, steps, name) }

  receipts = read_receipts(options.receipts) catch e { return report(:bad_setup, "{e}") }
  notes_folder: Path = "{options.class.path()}/notes"
  _lock = notes.claim_folder(notes_folder) catch e {
    return report(
      :bad_setup,
      if e.reason is :busy { "this class is already running" } else { "{e}" },
    )
  }

  lesson = options.lesson()
  turns = chain.run(steps, receipts, lesson.limits) catch e {
    return match e {
      chain.UnderstudyFailed(failure) => report_understudy(steps, failure)
      chain.OutOfFiles(_) => report_out_of_files()
    }
  }

  // The search for examples takes a while, so the class doesn't wait for it, and the notes are
  // already of use if it's interrupted.
  are_notes_saved = save_notes(notes_folder, steps, receipts, turns, lesson)
  show(steps, turns) catch e {
    return report(:output_lost, "the display is incomplete: {e}")
  }

  tell("\nPreparing the learners' notes in {notes_folder.display()} ...")

  // The signal is put off until the copies of the class have been removed.
  (are_examples_saved, received) = sockets.until_signal([:int, :term, :hup], 5s, () => {
    add_examples(options.class.path(), notes_folder, steps, receipts, turns, lesson)
  })

  if received is some(signal) { Signals.exit_with_signal(signal) }
  if are_notes_saved and are_examples_saved { 0 } else { Failure.output_lost.exit_code }
}
