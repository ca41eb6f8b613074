// The words of a learner's note, and of the report on their practice.
import printf
import shlex
import unicode
import ./attempt { Attempt }
import ./chain { Limits, Turn }
import ./class { Step }
import ./comparison { Difference }
import ./example { Example }
import ./lines { Record }
import ./relay { Ending, Mistake }

// How much of a long record is shown, before and after the place that matters.
const context_bytes = 80

const listed_records = 12

const time_limit_line = "It used up its time limit.\n"

// How the class was run, so that a note can say how to do the same. The paths are full ones, and
// `receipts` is none unless they came from a named file. `memory` is the limit as it was typed.
pub data Lesson { class: Text, receipts: Text?, limits: Limits, memory: Text }

pub fn note(step: Step, turn: Turn, lesson: Lesson, example: Example? = none) -> Text {
  relay = turn.relay
  records = relay.expected.size.with_noun("record", "records")
  opening = "{step.learner}, your program for \"{step.title}\""
  :mistaken(mistake) =
    relay.verdict else return "{opening} wrote {records} with no mistake. There's nothing to fix.\n"

  timing = if relay.verdict.is_hang() {
    how_to_time(step.learner, mistake, lesson, example)
  } else {
    ""
  }

  """
    {opening} is credited with {relay.credited.with_commas()} of {records}.

    {explain(mistake, turn, lesson.limits.patience)}
    {how_to_practice(step.learner, lesson)}
    {how_to_repeat(shell_line(step, lesson.limits), example, timing)}
    """
}

fn how_to_practice(learner: Str, lesson: Lesson) -> Text {
  blank = if lesson.receipts is none { ", where RECEIPTS is a file of receipts" } else { "" }
  """
    To see all of your program's mistakes, or to check a fix, practice with this{blank}:

      {practice_line(learner, lesson, lesson.receipts else "RECEIPTS")}

    """
}

fn how_to_time(learner: Str, mistake: Mistake, lesson: Lesson, example: Example?) -> Text {
  (what, name) = if example is none {
    ("all of its input", "input.txt")
  } else {
    ("that", "example-input.txt")
  }

  var input = "{lesson.class}/notes/{learner}/{name}"

  // With a time limit the understudy can start before the learner does, and so have finished
  // sooner. It takes the earlier steps to bring that about again.
  may_need_steps = example is none and lesson.limits.time is not none and mistake is :stopped(:hung)
  if may_need_steps and lesson.receipts is some(receipts) { input = receipts }
  """
    To see whether it still hangs on {what}, practice with this:

      {practice_line(learner, lesson, input)}

    The plain line below doesn't check the time.

    """
}

fn practice_line(learner: Str, lesson: Lesson, input: Str) -> Text {
  option = if learner.starts_with("-") { "--practice=" } else { "--practice " }
  var limits = shlex.join(["--patience", "{lesson.limits.patience}", "--memory", lesson.memory])
  if lesson.limits.time is some(time) { limits.add(" --time-limit {time}") }
  "understudy {shlex.join([lesson.class, input])} {option}{shlex.quote(learner)} {limits}"
}

// Runs the learner's command as the class did, whichever shell it's typed into.
fn shell_line(step: Step, limits: Limits) -> Text {
  limit = "ulimit -d {limits.memory / 1024}; "
  "/bin/sh -c {shlex.quote(limit + step.program.command)}"
}

// The input comes through a pipe, as in class. A program can go back in a file, and so may be right
// on one.
fn how_to_repeat(line: Str, example: Example?, timing: Str) -> Text {
  some(small) = example else {
    return timing + """
      Its input is in input.txt, and the right output is in expected.txt. To try it again, copy them
      to your folder and run:

        cat input.txt | {line}

      """
  }

  """
    It makes the same mistake on this part of its input, which is in example-input.txt:
    {listing(small.input)}
    The right output for that is in example-expected.txt:
    {listing(small.expected)}
    {timing}To try it, copy those files to your folder and run:

      cat example-input.txt | {line}

    Once that works, try the whole of input.txt, and compare the output with expected.txt.

    """
}

fn listing(records: [Record]) -> Text {
  if records.is_empty() { return "  (no records)\n" }
  var text = records.first_items(listed_records).map(record => "  {quote(record)}\n").join("")
  if records.size > listed_records {
    text.add("  and {(records.size - listed_records).with_commas()} more\n")
  }

  text
}

fn explain(mistake: Mistake, turn: Turn, patience: Duration) -> Text {
  number = turn.relay.credited + 1
  expected = turn.relay.next_expected()
  var text = match mistake {
    :wrong(yours) => {
      right = expected else panic("a record is only wrong beside a right one")
      "Record {number} was wrong.\n{contrast(right, yours)}"
    }
    :extra(yours) => "Record {number} was one too many.\n  yours:    {quote(yours)}\n"
    :stopped(ending) => if expected is some(right) {
      "It {ending.describe()} without writing record {number}.\n  expected: {quote(right)}\n"
    } else {
      "It {ending.describe()}, with no records left to write.\n"
    }
  }

  if mistake is :stopped(ending) {
    if not turn.unfinished.is_empty() { text.add("  begun:    {quote(turn.unfinished)}\n") }
    if expected is not none { text.add(buffer_hint(ending)) }
    if ending is :hung {
      text.add("Look for a loop that never ends,\n")
      text.add("or for work that takes more than {patience} without reading or writing.\n")
    } else if ending is :out_of_time {
      text.add(time_limit_line)
    }
  }

  if not turn.errors.is_empty() { text.add("\n{last_errors(turn.errors)}\n") }
  text
}

// For a program that has ended with records missing.
fn buffer_hint(ending: Ending) -> Text {
  if ending is not :hung | :out_of_time | :killed(_) { return "" }
  "It may have got further, if it was holding printed records in a buffer.\n"
}

pub fn last_errors(errors: [u8]) -> Text {
  var text = "Its last error messages were:"
  for line in errors.utf8_lossy().lines() { text.add("\n  {visible(line.bytes)}") }
  text
}

pub data Report { text: Text, is_flawless: Bool }

pub fn report(step: Step, attempt: Attempt) -> Report {
  claim result.is_flawless == (attempt.yours == attempt.expected and attempt.ending is :exited(0))

  found = comparison.compare(attempt.expected, attempt.yours)
  counts = [
    "Right: {found.right.with_commas()} of {attempt.expected.size.with_commas()}.",
    "Wrong: {found.wrong.with_commas()}.",
    "Missing: {found.missing.with_commas()}.",
    "Extra: {found.extra.with_commas()}.",
  ]

  var text = """
    {step.learner}'s practice of "{step.title}"
    {counts.join(" ")}
    Credit in class: {attempt.credit.with_commas()}.

    """

  for mistake in found.first_mistakes { text.add(explain_difference(mistake, attempt)) }
  unlisted = found.mistakes() - found.first_mistakes.size
  if unlisted > 0 { text.add("And {unlisted.with_commas()} more.\n") }
  if attempt.ending is not :exited(0) { text.add("It {attempt.ending.describe()}.\n") }
  if found.missing > 0 { text.add(buffer_hint(attempt.ending)) }
  if attempt.ending is :out_of_time { text.add(time_limit_line) }
  is_flawless = found.mistakes() == 0 and attempt.ending is :exited(0)
  if is_flawless { text.add("There's nothing to fix.\n") }
  Report { text, is_flawless }
}

fn explain_difference(mistake: Difference, attempt: Attempt) -> Text {
  (theirs, mine) = (mistake.at.teacher, mistake.at.learner)
  match mistake.kind {
    :wrong =>
      "Record {theirs + 1} was wrong.\n{contrast(attempt.expected[theirs], attempt.yours[mine])}"
    :missing => "Record {theirs + 1} was missing.\n  expected: {quote(attempt.expected[theirs])}\n"
    :extra => "Your record {mine + 1} was extra.\n  yours:    {quote(attempt.yours[mine])}\n"
  }
}

// Shows one record above the other, and points to where they first differ.
fn contrast(expected: [u8], yours: [u8]) -> Text {
  var same = 0
  while same < min(expected.size, yours.size) and expected[same] == yours[same] { same += 1 }
  from = expected[..max(same - context_bytes, 0)].trim_partial_char().size
  column = unicode.display_width(lead_in(from) + spelled(expected[from..same].trim_partial_char()))
  """
      expected: {quote(expected, from)}
      yours:    {quote(yours, from)}
                {" ".repeat(column)}^

    """
}

// The quotes show any spaces at a record's ends.
fn quote(record: [u8], from: Size = 0) -> Text {
  rest = record[from..]
  if rest.size <= 2 * context_bytes { return "{lead_in(from)}{spelled(rest)}\"" }
  "{lead_in(from)}{spelled(rest[..2 * context_bytes].trim_partial_char())}\"…"
}

fn lead_in(from: Size) -> Text {
  if from > 0 { "…\"" } else { "\"" }
}

// Two records that differ shouldn't look the same.
fn spelled(record: [u8]) -> Text {
  var text = ""
  for char in record.utf8_lossy().chars {
    code = Int(char)
    if is_unseen(code) { text.add("<U+{code.hex(4).upper_ascii()}>") } else { text.push_char(char) }
  }

  visible(text.bytes)
}

// Spaces other than the usual one, characters with no width, and accents that stand by themselves.
fn is_unseen(code: Int) -> Bool {
  code is 0xa0 | 0xad | 0x300..=0x36f | 0x2000..=0x200f | 0x202f | 0x2060 | 0xfeff
}

// A program may print anything, and none of it should control the reader's terminal.
fn visible(bytes: [u8]) -> Text {
  printf.replace_control_chars(bytes.utf8_lossy().replace("\t", `\t`).replace("\r", `\r`))
}
