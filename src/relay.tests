// With so few different records, the two programs often agree, and often repeat themselves.
table Word | text: Str {
  a        | "a"
  b        | "b"
  blank    | ""
}

fn Word.record(self) -> Record { copy @text.bytes }

table Finish | ending: Ending {
  clean      | :exited(0)
  error      | :exited(1)
  killed     | :killed(11)
  hung       | :hung
}

// The credit and the verdict, worked out from all that both programs wrote.
fn model(teacher: [Word], learner: [Word], finish: Finish) -> (Int, Verdict) {
  for at, word in learner {
    if at == teacher.size { return (at, :mistaken(:extra(word.record()))) }
    if word != teacher[at] { return (at, :mistaken(:wrong(word.record()))) }
  }

  is_flawless = learner.size == teacher.size and finish is :clean
  (learner.size, if is_flawless { :flawless } else { :mistaken(:stopped(finish.ending)) })
}

test "the outcome doesn't depend on which program writes first, nor on whether it's a practice" (
  agreed: List<Word>,
  teacher_rest: List<Word>,
  learner_rest: List<Word>,
  finish: Finish,
  teacher_turns: List<Bool>,
) {
  teacher = agreed + teacher_rest
  learner = agreed + learner_rest
  is_practice = each(false, true)
  var relay = Relay.new(is_practice), passed = List<Record>(), teacher_at = 0, learner_at = 0
  for turn in 0..teacher.size + learner.size + 2 {
    is_teachers_turn = teacher_turns.get(turn) else (turn % 2 == 0)
    if learner_at > learner.size or (is_teachers_turn and teacher_at <= teacher.size) {
      match teacher.get(teacher_at) {
        some(word) => relay.teacher_wrote(word.record())
        none => relay.teacher_finished()
      }

      teacher_at += 1
    } else {
      match learner.get(learner_at) {
        some(word) => relay.learner_wrote(word.record())
        none => relay.learner_ended(finish.ending)
      }

      learner_at += 1
    }

    passed.extend(relay.output()[passed.size..])
  }

  expect passed == teacher.map(word => word.record()) and relay.is_output_complete()
  expect (Int(relay.credited), relay.verdict) == model(teacher, learner, finish)
  if is_practice {
    expect relay.first_written(relay.written_count()) == learner.map(word => word.record())
    expect relay.ending == finish.ending
  }
}

test "a record waits for the learner, until the understudy takes over" {
  var relay = Relay.new()
  for word in [Word.a, :b, :a] { relay.teacher_wrote(word.record()) }
  expect relay.output().is_empty()

  relay.learner_wrote(Word.a.record())
  expect relay.output().size == 1

  relay.learner_ended(:hung)
  expect relay.output().size == 3 and relay.credited == 1
}

test "a program gets no credit for what it writes as it's being stopped" {
  var relay = Relay.new()
  relay.teacher_wrote(Word.a.record())
  relay.learner_ended(:hung)
  relay.learner_wrote(Word.a.record())
  relay.learner_ended(:exited(0))
  expect relay.credited == 0 and relay.verdict == :mistaken(:stopped(:hung))
}
