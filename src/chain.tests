// These tests run a chain of scripted programs, in simulated time.
import exec { FakeExec, FakeStreams, Script, ScriptStep, Scripts }
import sim
import system { FakeDisk }
import unix { FakeProcess }
import ./class { Program }
import ./fake_proc
import ./relay { Verdict }

with Exec, Scripts = FakeExec.new(), Net = FakeStreams.new()
with Fs, Disk, FileInfo, FileControl = FakeDisk.new(), unix.Process = FakeProcess.new()

const hang = ScriptStep.sleep(24h)
const limits = Limits { patience: 3s, memory: 1 << 30 }

fn scripted(command: Str, steps: [ScriptStep], code: Int = 0) -> Program {
  Exec.register("/bin/sh", Script { steps: copy steps, code }, [command])
  Program { command, folder: "." }
}

fn step_of(name: Str, learner: [ScriptStep], teacher: [ScriptStep], code: Int = 0) -> Step {
  Step {
    title: name,
    learner: name,
    program: scripted(name, learner, code),
    understudy: scripted("{name}'s understudy", teacher),
  }
}

fn input_of(command: Str) -> Text {
  Exec.stdin_of(Exec.calls.find_where(words => words.has(command)) else panic("it never ran"))
}

fn judged(steps: [Step], time: Duration? = none) -> List<(Int, Verdict)> {
  turns = run(steps, [copy "r".bytes], Limits { ..limits, time })
  turns.map(turn => (Int(turn.relay.credited), turn.relay.verdict))
}

const hung = Verdict.mistaken(:stopped(:hung))

test "a hang costs the class its patience, and is blamed on nobody else" {
  began = Clock.monotonic()
  both: List<ScriptStep> = [:read_to_end, :stdout("a\nb\n")]
  steps = [
    step_of("Ana", [:stdout("a\nb"), hang], both),
    step_of("Bia", [hang], both),
    step_of("Caio", [:read_to_end, :sleep(2s), :stdout("a\nb\n")], both),
  ]

  expect judged(steps) == [(1, hung), (0, hung), (2, :flawless)]
  expect input_of("Caio") == "a\nb\n"
  expect 6s <= Clock.monotonic() - began < 7s
}

test "a program that keeps writing right records hasn't hung" {
  slow: List<ScriptStep> = [:sleep(2s), :stdout("a\n"), :sleep(2s), :stdout("b\n"), :sleep(2s)]
  expect judged([step_of("Ana", slow, [:stdout("a\nb\n")])]) == [(2, :flawless)]
}

test "a learner needn't be quicker than the teacher" {
  teacher: List<ScriptStep> = [:stdout("a\n"), :sleep(20s), :stdout("b\n")]
  expect judged([step_of("Ana", [:sleep(22s), :stdout("a\nb\n")], teacher)]) == [(2, :flawless)]
}

test "a learner has the whole of the patience, however long the steps before took" {
  (pause, outcome) = each((2900ms, (1, Verdict.flawless)), (3200ms, (0, hung)))
  slow: List<ScriptStep> = [:sleep(25s), :stdout("a\n"), :sleep(25s)]
  steps = [
    step_of("Ana", slow, slow),
    step_of("Bia", [:read_to_end, :sleep(pause), :stdout("b\n")], [:stdout("b\n")]),
  ]

  expect judged(steps) == [(1, :flawless), outcome]
}

test "a learner who gets no processor has ten times the patience, at each stretch" {
  fake_proc.starve_children()
  (pause, outcome) = each((29s, (2, Verdict.flawless)), (31s, (1, hung)))
  slow: List<ScriptStep> = [:sleep(29s), :stdout("a\n"), :sleep(pause), :stdout("b\n")]
  expect judged([step_of("Ana", slow, [:stdout("a\nb\n")])]) == [outcome]
}

test "a teacher's version has ten times the patience" {
  expect judged([step_of("Ana", [], [:sleep(29s)])]) == [(0, :flawless)]
  expect judged([step_of("Bia", [], [:sleep(31s)])]) fails UnderstudyFailed { ending: :hung, .. }
}

test "a teacher's version isn't called hung for waiting for a processor" {
  fake_proc.starve_children()
  expect judged([step_of("Ana", [], [:sleep(45s)])]) == [(0, :flawless)]
}

test "a try isn't dropped for the time that its learner waited for a processor" {
  fake_proc.starve_children()
  step = step_of("Ana", [hang], [:stdout("a\n")])
  expect rerun(step, [], limits, Cost { time: 6s, bytes: 9 })?.relay.verdict == hung
}

test "error messages and pieces of a line don't put off a takeover" {
  noise = each(ScriptStep.stderr("working\n"), ScriptStep.stdout("."))
  busy = List.filled_by(40, at => if at % 2 == 0 { noise } else { :sleep(1s) })
  expect judged([step_of("Ana", busy, [:stdout("a\n")])]) == [(0, hung)]
}

test "a program that never ends keeps the credit for its records" {
  expect judged([step_of("Ana", [:stdout("a\n"), hang], [:stdout("a\n")])]) == [(1, hung)]
}

test "a teacher's version that hangs ends the run" {
  expect judged([step_of("Ana", [:stdout("a\n")], [:stdout("a\n"), hang])]) fails UnderstudyFailed {
    step: 0,
    ending: :hung,
    ..,
  }
}

test "a line that never ends is judged without waiting for its end" {
  endless: List<ScriptStep> = [:stdout("a\n"), :stdout("b".repeat(3 * overrun_bytes)), hang]
  delay = each(0s, 5s)
  expect judged([step_of("Ana", endless, [:sleep(delay), :stdout("a\nb\n")])])[0]
    is (1, :mistaken(:wrong(_)))
}

test "a long line is fine if the teacher's is as long" {
  line = ScriptStep.stdout("b".repeat(3 * overrun_bytes) + "\n")
  step = step_of("Ana", [line, line], [:sleep(each(0s, 5s)), line, line])
  expect judged([step]) == [(2, :flawless)]
}

type Slip = no_slip | skips | repeats | garbles | crashes | hangs
type Position = Int where 0 <= it <= 2

// Each teacher writes three records. The learner gets `right` of them right, and then slips.
data Plan { right: Position, slip: Slip, is_learner_slow: Bool, is_teacher_slow: Bool }
type Plans = List<Plan> where 1 <= it.size <= 4

fn records_of(step: Int, numbers: [Int]) -> Text {
  numbers.map(number => "{step}.{number}\n").join("")
}

fn Plan.as_step(self, step: Int) -> Step {
  all = [0, 1, 2]
  after: ScriptStep = match @slip {
    :no_slip => :stdout(records_of(step, all[@right..]))
    :skips => :stdout(records_of(step, all[@right + 1..]))
    :repeats => :stdout(records_of(step, [@right - 1] + all[@right..]))
    :garbles => :stdout("?" + records_of(step, all[@right..]))
    :crashes => :stdout(records_of(step, [@right]).trim())
    :hangs => hang
  }

  delay = if @is_learner_slow { 1s } else { 0s }
  teachers_delay = if @is_teacher_slow { 5s } else { 0s }
  step_of(
    "learner {step}",
    [:read_to_end, :stdout(records_of(step, all[..@right])), :sleep(delay), after],
    [:read_to_end, :sleep(teachers_delay), :stdout(records_of(step, all))],
    code: if @slip is :crashes { 1 } else { 0 },
  )
}

test "in any class, everybody gets correct input and just the credit they earned" (plans: Plans) {
  set_time_limit(120s)
  var steps = List<Step>()
  for step, plan in plans { steps.push(plan.as_step(step)) }
  turns = run(steps, [copy "r".bytes], limits)
  for step, plan in plans {
    input = if step == 0 { "r\n" } else { records_of(step - 1, [0, 1, 2]) }
    expect input_of("learner {step}") == input and input_of("learner {step}'s understudy") == input

    relay = turns[step].relay
    expect lines.join(relay.output()) == records_of(step, [0, 1, 2]).bytes
    expect relay.credited == if plan.slip is :no_slip { 3 } else { plan.right }
    expect (relay.verdict is :flawless) == (plan.slip is :no_slip)
    expect (relay.verdict == hung) == (plan.slip is :hangs)
  }
}

test "whichever programs die or stall, there's a whole budget or none" {
  first: List<ScriptStep> = [:read_to_end, :stdout("a1\na2\na3\n")]
  second: List<ScriptStep> = [:read_to_end, :stdout("b1\nb2\nb3\n")]
  steps = [step_of("Ana", first, first), step_of("Bia", second, second)]
  simulate(() => {
    turns = run(steps, [copy "r".bytes], limits) catch e {
      match e {
        UnderstudyFailed(_) | OutOfFiles(_) => return
      }
    }

    expect lines.join(turns[1].relay.output()) == "b1\nb2\nb3\n".bytes
    expect input_of("Bia's understudy") == "a1\na2\na3\n"

    // These learners' programs are right, so half a record is never held against them.
    expect turns.all(turn => turn.relay.verdict is :flawless | :mistaken(:stopped(_)))
  })
}

fn practiced(steps: [Step], time: Duration? = none) -> Attempt {
  practice(steps, [copy "r".bytes], Limits { ..limits, time }) else panic("nothing cancels it")
}

test "a practice runs no classmate's program, and agrees with the class" (plans: Plans) {
  set_time_limit(120s)
  var steps = List<Step>()
  for step, plan in plans { steps.push(plan.as_step(step)) }
  last = steps.size - 1
  mine = practiced(steps)
  expect Exec.calls.size == steps.size + 1
  expect input_of("learner {last}")
    == if last == 0 { "r\n" } else { records_of(last - 1, [0, 1, 2]) }

  in_class = run(steps, [copy "r".bytes], limits)[last].relay
  expect mine.credit == in_class.credited and mine.expected == in_class.expected
  expect (mine.yours == mine.expected and mine.ending is :exited(0))
    == (in_class.verdict is :flawless)
}

test "a practice goes on after a mistake, with the same patience for each record" {
  (pause, output, ending) =
    each((2900ms, "x\ny\nz\n", Ending.exited(0)), (3200ms, "x\ny\n", Ending.hung))
  slow: List<ScriptStep> = [:stdout("x\n"), :sleep(2s), :stdout("y\n"), :sleep(pause), :stdout("z")]
  mine = practiced([step_of("Ana", slow, [:stdout("a\n")])])
  expect lines.join(mine.yours) == output.bytes and mine.ending == ending
}

test "a line that's far too long is still one record in a practice" {
  long = "x".repeat(3 * overrun_bytes)
  learner: List<ScriptStep> = [:stdout(long), :sleep(1s), :stdout("\nb\n")]
  mine = practiced([step_of("Ana", learner, [:sleep(each(0s, 5s)), :stdout("a\nb\n")])])
  expect lines.join(mine.yours) == "{long}\nb\n".bytes and mine.ending is :exited(0)
}

test "whether a program writes too much doesn't depend on which version is quicker" {
  (count, ending) = each((104, Ending.exited(0)), (105, Ending.wrote_too_much))
  learner: List<ScriptStep> = [:stdout("x\n".repeat(count)), :sleep(each(0s, 2s))]
  mine = practiced([step_of("Ana", learner, [:sleep(each(0s, 1s, 5s)), :stdout("a\nb\n")])])
  expect mine.yours.size == 104 and mine.ending == ending
}

test "whichever programs die or stall, a practice compares only whole records" {
  both: List<ScriptStep> = [:read_to_end, :stdout("a1\na2\na3\n")]
  steps = [step_of("Ana", both, both), step_of("Bia", both, both)]
  simulate(() => {
    mine = practiced(steps) catch e {
      match e {
        UnderstudyFailed(_) | OutOfFiles(_) => return
      }
    }

    expect lines.join(mine.expected) == "a1\na2\na3\n".bytes
    expect mine.yours == mine.expected[..mine.credit]
  })
}

const out_of_time = Verdict.mistaken(:stopped(:out_of_time))

// Writes five records, with a pause after each.
fn steady(pause: Duration) -> List<ScriptStep> {
  var steps: List<ScriptStep> = [:read_to_end]
  for number in 1..=5 { steps.extend([:stdout("{number}\n"), :sleep(pause)]) }
  steps
}

test "a steady program is stopped at its time limit, and keeps its credit" {
  began = Clock.monotonic()
  expect judged([step_of("Ana", steady(2s), steady(0s))], time: 5s) == [(3, out_of_time)]
  expect 5s <= Clock.monotonic() - began < 5100ms
}

test "whichever of the patience and the time limit runs out first ends the program" {
  sim.set_max_delay(0ms)  // The understudy then takes no time, so both clocks start together.
  (time, verdict) = each((1s, out_of_time), (3s, out_of_time), (3002ms, hung), (forever, hung))
  expect judged([step_of("Ana", [hang], [:stdout("a\n")])], time) == [(0, verdict)]
}

test "a slow teacher's version has no time limit, and doesn't change the learner's" {
  (pause, outcome) = each((900ms, (5, Verdict.flawless)), (2s, (3, out_of_time)))
  teacher = each([ScriptStep.sleep(20s)] + steady(0s), steady(4s))
  expect judged([step_of("Ana", steady(pause), teacher)], time: 5s) == [outcome]
}

table Burst | bytes: Size {
  short     | 10
  long      | 50_000
  huge      | 150_000
}

// A program writes a record, and then may pause for 400ms.
data Beat { burst: Burst, pauses: Bool }
type Beats = List<Beat> where it.size <= 5

test "however far a program is ahead of its understudy, it has just its time limit" (
  beats: Beats,
  is_practice: Bool,
) {
  set_time_limit(120s)
  var learner = List<ScriptStep>(), teacher: List<ScriptStep> = [:sleep(3s)], pauses = 0, credit = 0
  for beat in beats {
    record = ScriptStep.stdout("b".repeat(beat.burst.bytes) + "\n")
    teacher.push(record)
    learner.push(record)
    if pauses < 3 { credit += 1 }
    if beat.pauses {
      learner.push(:sleep(400ms))
      pauses += 1
    }
  }

  steps = [step_of("Ana", learner, teacher)]
  if is_practice {
    mine = practiced(steps, time: 1s)
    expect mine.credit == credit
      and mine.ending == if pauses < 3 { :exited(0) } else { :out_of_time }
  } else {
    expect judged(steps, time: 1s) == [(credit, if pauses < 3 { :flawless } else { out_of_time })]
  }
}

test "a program spends none of its time limit waiting for a processor" {
  fake_proc.starve_children()
  expect judged([step_of("Ana", steady(2s), steady(0s))], time: 100ms) == [(5, :flawless)]
}

test "a practice has the time limit after a mistake too" {
  learner = [ScriptStep.stdout("x\n")] + steady(2s)
  mine = practiced([step_of("Ana", learner, steady(each(0s, 4s)))], time: 3s)
  expect lines.join(mine.yours) == "x\n1\n2\n".bytes and mine.ending is :out_of_time
}

test "a learner has just the time limit, however slow the classmate before them is" {
  (classmates_pause, first) = each((0s, (5, Verdict.flawless)), (2s, (3, out_of_time)))
  (pause, second) = each((900ms, (5, Verdict.flawless)), (2s, (3, out_of_time)))
  var echoes = List<ScriptStep>()
  for number in 1..=5 {
    echoes.extend([:read_until("{number}\n"), :stdout("{number}\n"), :sleep(pause)])
  }

  steps = [step_of("Ana", steady(classmates_pause), steady(0s)), step_of("Bia", echoes, steady(0s))]
  expect judged(steps, time: 5s) == [first, second]
  expect practiced(steps, time: 5s).credit == second.0
}

// A program that starts on its first record, takes `work` in silence, and answers once it has both.
// It pauses between its own two, so the next step can start early too.
table Pace | work: Duration | pause: Duration {
  quick    | 0s             | 0s
  drips    | 0s             | 2s
  ponders  | 2s             | 0s
  labors   | 11s            | 0s
  stalls   | 24h            | 0s
}

fn Pace.script(self) -> List<ScriptStep> {
  [:read_until("a\n"), :sleep(@work), :read_to_end, :stdout("a\n"), :sleep(@pause), :stdout("b\n")]
}

data Pair { learner: Pace, teacher: Pace }
type Pairs = List<Pair> where 1 <= it.size <= 3

fn paced(pairs: [Pair]) -> List<Step> {
  var steps = List<Step>()
  for at, pair in pairs {
    steps.push(step_of("learner {at}", pair.learner.script(), pair.teacher.script()))
  }

  steps
}

const first_receipt: List<Record> = [copy "a".bytes]

fn short_limits(has_time_limit: Bool) -> Limits {
  Limits { ..limits, patience: 950ms, time: if has_time_limit { 10m } else { none } }
}

test "there's a budget just when the teacher's versions would make one by themselves" (
  pairs: Pairs,
  has_time_limit: Bool,
) {
  set_time_limit(120s)

  // Each can start as long before its input ends as the one before it pauses.
  var is_made = true, head_start = 0s
  for pair in pairs {
    if pair.teacher.work - head_start > 9500ms { is_made = false }
    head_start = pair.teacher.pause
  }

  _ = run(paced(pairs), first_receipt, short_limits(has_time_limit)) catch e {
    expect not is_made and e is UnderstudyFailed(_)
    return
  }

  expect is_made
}

test "no classmate's pace costs a learner what their practice promised" {
  set_time_limit(120s)
  before = Pair { learner: each(Pace.all), teacher: each(Pace.quick, :drips) }
  mine = Pair { learner: :ponders, teacher: each(Pace.quick, :drips, :ponders) }
  (steps, short) = (paced([before, mine]), short_limits(each(false, true)))
  promised = practice(steps, first_receipt, short) else panic("nothing cancels it")
  expect run(steps, first_receipt, short)[1].relay.credited >= promised.credit
}
