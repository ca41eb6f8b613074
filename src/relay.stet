// The rules of one step: which records are handed on, who is credited with them, and when the
// understudy takes over. Nothing here depends on which of the two programs happens to write first.
import ./lines { Record }

// How a program came to an end.
pub type Ending =
  | exited(Int)
  | killed(Int)
  | hung
  | out_of_time
  | left_running
  | wrote_too_much
  | not_started(Text)

// Finishes a sentence whose subject is the program.
pub fn Ending.describe(self) -> Text {
  match self {
    :exited(0) => "ended"
    :exited(code) => "stopped with exit code {code}"
    :killed(signal) => "was killed by signal {signal}"
    :hung | :out_of_time => "hung"
    :left_running => "ended while a process that it had started was still running"
    :wrote_too_much => "wrote too much"
    :not_started(reason) => "couldn't be started in its folder ({reason})"
  }
}

// What went wrong at the first record that the learner's program isn't credited with.
pub type Mistake =
  | wrong(Record)    // It wrote this in place of the teacher's record.
  | extra(Record)    // It wrote this after the teacher's last record.
  | stopped(Ending)  // It ended too soon, or badly.

pub type Verdict = undecided | flawless | mistaken(Mistake)

pub fn Verdict.is_hang(self) -> Bool { self is :mistaken(:stopped(:hung | :out_of_time)) }

pub type Relay {
  // In a practice the learner's program is heard to its end. It's judged just as it is in class.
  pub readonly is_practice: Bool,
  // The records that the teacher's version has written so far, and whether that's all of them.
  pub readonly expected: List<Record> = [],
  pub readonly has_all_expected: Bool = false,
  // The records that the learner's program has written, for as long as it was heard.
  pub readonly written: ProofOnly<List<Record>> = proof_only([]),
  // Those that the teacher's version has yet to catch up with, or those from the first mistake on.
  uncredited: Deque<Record> = Deque(),
  pub readonly ending: Ending? = none,
  pub readonly credited: Size = 0,
  pub readonly verdict: Verdict = :undecided,
} where credited <= expected.size
  // Each credited record is one that the learner's program wrote, and is right.
  claim @credited <= @written.size
  claim every at in 0..@credited { @written[at] == @expected[at] }
  // None of its other records is lost.
  claim @written.size == @credited + @uncredited.size
  claim every at in 0..@uncredited.size { @uncredited[at] == @written[@credited + at] }
  // A verdict is true, and so the credit stops only where the right records do.
  claim if @verdict is :flawless {
    @has_all_expected
      and @credited == @expected.size == @written.size
      and @ending is some(:exited(0))
  }
  claim if @verdict is :mistaken(:wrong(record)) {
    @credited < min(@expected.size, @written.size)
      and record == @written[@credited]
      and record != @expected[@credited]
  }
  claim if @verdict is :mistaken(:extra(record)) {
    @has_all_expected
      and @credited == @expected.size < @written.size
      and record == @written[@credited]
  }
  claim if @verdict is :mistaken(:stopped(ending)) {
    @ending == ending
      and @credited == @written.size
      and (ending is not :exited(0) or @credited < @expected.size)
  }
  // Records are only ever added to the output, at its end.
  claim every method { @output().size >= (old self).output().size }
  claim every method {
    @expected.size >= (old @expected).size and @expected[..(old @expected).size] == old @expected
  }
  // A verdict is final, and so is the credit that goes with it.
  claim every method {
    if old @verdict is not :undecided { @verdict == old @verdict and @credited == old @credited }
  }
  claim every method { @is_practice == old @is_practice }
  claim every method {
    if (old self).is_up_to_date() { @is_up_to_date() }
  }

// Whether all that can be judged has been. While there's no verdict, each record that both programs
// have written is credited, and the step is waiting for a program that hasn't ended.
spec fn Relay.is_up_to_date(self) -> Bool {
  if @verdict is not :undecided { return true }
  if @credited != min(@expected.size, @written.size) { return false }
  needs_teacher = @written.size > @expected.size
    or (@written.size == @expected.size and @ending is some(:exited(0)))
  if needs_teacher { not @has_all_expected } else { @ending is none }
}

pub fn Relay.new(is_practice: Bool = false) -> Relay {
  claim result.expected.is_empty() and not result.has_all_expected
  claim result.written.is_empty() and result.is_listening() and result.is_up_to_date()

  Relay { is_practice }
}

fn Relay.handed_on(self) -> Size {
  if @verdict is :mistaken(_) { @expected.size } else { @credited }
}

// The records that may go on to the next step: the learner's for as long as they're right, and the
// understudy's from there on. A right record is the same as the teacher's, so one copy serves.
pub fn Relay.output(self) -> [Record] {
  claim result.size <= @expected.size and result == @expected[..result.size]
  claim result.size == if @verdict is :mistaken(_) { @expected.size } else { @credited }

  @expected[..@handed_on()]
}

pub fn Relay.is_output_complete(self) -> Bool {
  claim result == (@has_all_expected and @output() == @expected)

  // Whatever the verdict is, the next step isn't left waiting.
  claim if @has_all_expected and @verdict is not :undecided { result }

  @has_all_expected and @handed_on() == @expected.size
}

pub fn Relay.teacher_wrote(edit self, take record: Record) {
  require not @has_all_expected
  claim @expected == old @expected + [old record] and not @has_all_expected
  claim @written == old @written and @ending == old @ending

  @expected.push(record)
  @judge()
}

pub fn Relay.teacher_finished(edit self) {
  claim @has_all_expected and @expected == old @expected
  claim @written == old @written and @ending == old @ending
  claim if @ending is not none { @verdict is not :undecided }

  @has_all_expected = true
  @judge()
}

// In class, whatever the program writes after its first mistake is ignored.
pub fn Relay.learner_wrote(edit self, take record: Record) {
  claim @expected == old @expected and @has_all_expected == old @has_all_expected
  claim @ending == old @ending
  claim @written
    == if (old self).is_listening() { old @written + [old record] } else { old @written }

  if not @is_listening() { return }
  @written = proof_only(@written + [record])
  @uncredited.push_back(record)
  @judge()
}

// Only the first ending counts, since a program that has hung is then killed.
pub fn Relay.learner_ended(edit self, take ending: Ending) {
  claim @expected == old @expected and @has_all_expected == old @has_all_expected
  claim @written == old @written
  claim if (old self).is_listening() { @ending == old ending } else { @ending == old @ending }
  claim if @has_all_expected { @verdict is not :undecided }

  if @is_listening() { @ending = ending }
  @judge()
}

pub fn Relay.is_listening(self) -> Bool {
  // A program that's still running is always heard, unless it has been judged in class.
  claim result
    == not (@ending is not none or (not @is_practice and @verdict is :flawless | :mistaken(_)))

  (@is_practice or @verdict is :undecided) and @ending is none
}

pub fn Relay.written_count(self) -> Size {
  claim result == @written.size

  @credited + @uncredited.size
}

// The first records that the learner's program wrote.
pub fn Relay.first_written(self, count: Size) -> List<Record> {
  require count <= @written_count()
  claim result == @written[..count]

  List.filled_by(count, at => if at < @credited {
    @expected[at]
  } else {
    @uncredited[at - @credited]
  })
}

// Whether the learner's program has written a record that can't be judged yet.
pub fn Relay.is_learner_ahead(self) -> Bool {
  // A program that's ahead is paused, so once the teacher's has finished it would be called hung.
  claim if @is_up_to_date() and @is_listening() {
    (result == (@written.size > @expected.size) or (@is_practice and @has_all_expected))
      and not (result and @has_all_expected)
  }

  not @has_all_expected and @written_count() > @expected.size
}

// The teacher's record at the first position that the learner isn't credited with.
pub fn Relay.next_expected(self) -> read Record? { @expected.get(@credited) }

// Compares as many records as both programs have written, and gives the verdict once it's known.
fn Relay.judge(edit self) {
  if @verdict is not :undecided { return }
  while @credited < @expected.size and @uncredited.first() is some(record) {
    if record != @expected[@credited] {
      @verdict = :mistaken(:wrong(record))
      return
    }

    @uncredited.pop_front()
    @credited += 1
  }

  if @uncredited.first() is some(record) {
    if @has_all_expected { @verdict = :mistaken(:extra(record)) }
  } else if @ending is some(ending) {
    if ending is not :exited(0) or @credited < @expected.size {
      @verdict = :mistaken(:stopped(ending))
    } else if @has_all_expected {
      @verdict = :flawless
    }
  }
}
