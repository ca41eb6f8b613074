// A class's folder, and the list of steps in its class.json.
import json { Json }
import settings
import unicode

// A shell command, and the folder that it runs in.
pub data Program { command: Text, folder: Path }

pub data Step { title: Text, learner: Text, program: Program, understudy: Program }

type CommandLine = Text where not it.is_blank() and not it.has('\0'), "must be a shell command"

// A learner's name is also the name of their folders.
type Name = Text where is_folder_name(it), "must be usable as a folder's name"

fn is_folder_name(name: Str) -> Bool {
  not (name.is_blank() or name == "." or name == ".." or name.has('/') or name.has('\0'))
}

data Entry { title: Text, learner: Name, command: CommandLine, understudy: CommandLine }

data Roster { steps: List<Entry> }
  where not steps.is_empty(), "there has to be at least one step",
    has_distinct_learners(steps), "each learner writes one step, so their names have to differ"

Roster is Json

fn has_distinct_learners(entries: [Entry]) -> Bool {
  Set.of(entries.map(entry => unicode.name_key(entry.learner))).size == entries.size
}

pub fn load(folder: Path) -> List<Step> {
  settings.json_file<Roster>("{folder}/class.json").steps.map(entry => entry.step_in(folder))
}

// The position of a learner's step. Their name may be in any capitals.
pub fn find_learner(steps: [Step], name: Str) -> Size? {
  steps.find_where(step => unicode.name_key(step.learner) == unicode.name_key(name))
}

// The same step, in another folder that's laid out as a class's.
pub fn Step.in_class(self, folder: Path) -> Step {
  (command, understudy) = (@program.command, @understudy.command)
  Entry { title: @title, learner: @learner, command, understudy }.step_in(folder)
}

// Each learner works in a folder of their own, so that a file which their program writes can't
// disturb the understudy beside it.
fn Entry.step_in(self, folder: Path) -> Step {
  learners_folder: Path = "{folder}/learners/{@learner}"
  Step {
    title: @title,
    learner: @learner,
    // The teacher chose the name, and means to run the code that's there.
    program: Program { command: @command, folder: learners_folder.any_links() },
    understudy: Program { command: @understudy, folder: "{folder}/teacher" },
  }
}
