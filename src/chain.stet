// Runs both versions of every step at once, and moves the records between them.
//
// A step hands on the teacher's records whoever is credited with them, so each program is fed at
// its own pace from what the teacher's version of the step before has written. No learner's program
// holds up another's input, except that with a time limit the learners take turns.
import children { Children }
import tasks
import ./attempt { Attempt }
import ./class { Step }
import ./feed { Feed }
import ./lines { Record }
import ./process { Process }
import ./relay { Ending, Relay }
import ./scheduler
import ./stopwatch { Stopwatch }

// How often the programs' clocks and inputs are looked at. Nothing wakes the runner when a program
// reads, so it looks again soon after any activity, and then ever less often.
const shortest_tick = 125us
const longest_tick = 50ms

// A wait is rounded up to this, which would starve a fast reader. So a shorter tick doesn't wait.
const timer_resolution = 1ms

// A hung understudy ends the run for everybody, so it gets this many times a learner's patience.
const understudy_patience_factor = 10

// So that the class ends, a learner gets no more than this many times the patience on the clock.
const crowded_patience_factor = 10

// How often the runner looks at what the programs are doing, while their clocks run.
const look_interval = 10ms

// How far a learner's unfinished line may outgrow the right one before it's judged as it stands.
const overrun_bytes = 64 << 10

// This much input or output at once, half of a pipe, shows that the runner isn't keeping up.
const burst_bytes = 32 << 10

// The most that an understudy may write, since the runner keeps all of it in memory.
const max_understudy_records = 5_000_000
const max_understudy_bytes = 200 << 20

// The most that a right program can write, with a CR in each line and an LF after the last.
const max_right_bytes = max_understudy_bytes + max_understudy_records + 1

// `memory` is in bytes. It and `time` apply only to the learners' programs.
pub data Limits { patience: Duration, memory: Int, time: Duration? = none }
  where patience > 0s and if time is some(limit) { limit > 0s }

type Role = teacher | learner

// Names one of the running programs.
data Key { step: Size, role: Role }

// How long a step took until both of its programs were gone, and how much its understudy wrote.
pub data Cost { time: Duration = 0s, bytes: Int = 0 }

// What came of one finished step. `errors` is the end of the learner's standard error, and
// `unfinished` is a line that their program began but never ended.
pub data Turn { relay: Relay, errors: List<u8>, unfinished: List<u8>, cost: Cost = Cost {} }
  where relay.has_all_expected and relay.verdict is not :undecided

// Without the teacher's version nothing is known to be right, so nobody can be judged.
pub data UnderstudyFailed { step: Size, ending: Ending, errors: List<u8> }

// The runner can't hold the pipes of so many programs, which is no fault of theirs.
pub data OutOfFiles {}

type Chain {
  limits: Limits,
  receipts: [Record],
  running: Children<Key>,
  processes: Map<Key, Process> = Map(),
  relays: List<Relay>,
  began: MonotonicTime,
  tick: Duration = shortest_tick,
  next_look: MonotonicTime,
  // The step whose programs get the next look, if their input is still coming.
  next_early_step: Size = 0,
}
  // Everybody is judged on correct input. What a program has read is a start of what the teacher's
  // version of the step before wrote, and it has seen the end only after all of that.
  claim every key, each in @processes {
    key.step < @relays.size
      and if each.input is some(feed) {
        if key.step == 0 {
          feed.follows(@receipts, true)
        } else {
          feed.follows(@relays[key.step - 1].expected, @relays[key.step - 1].has_all_expected)
        }
      }
  }
  // Nobody's clock runs while they could be waiting for an earlier step, or for their understudy.
  claim every key, each in @processes {
    if key.step < @relays.size and each.idle.waited > 0s {
      match key.role {
        :teacher => key.step == 0 or @relays[key.step - 1].has_all_expected
        :learner => @relays[key.step].has_all_expected
          and every step in 0..key.step { @relays[step].is_output_complete() }
      }
    }
  }
  // A time limit is only spent by a learner, and never while they could be waiting for input.
  claim every key, each in @processes {
    if key.step < @relays.size and each.total.waited > 0s {
      key.role is :learner and every step in 0..key.step { @relays[step].is_output_complete() }
    }
  }

// Returns a Turn for each step, once all of the programs are gone.
pub fn run(steps: [Step], receipts: [Record], limits: Limits) -> List<Turn> {
  // Nothing that the programs write is passed on to the class's screen from here.
  claim never uses Stdout
  claim never uses Log

  var chain = Chain.begin(steps, receipts, limits)
  while not chain.running.is_empty() {
    chain.advance() catch e {
      chain.running.stop_all()
      fail e
    }
  }

  chain.into_turns()
}

// Runs one step by itself, on records that its understudy may never have been meant for. Returns
// none if it can't be run, if the understudy fails, if the task is canceled, or once the step has
// cost more than `allowance`. Time that isn't held against the learner isn't held against that.
pub fn rerun(step: Step, input: [Record], limits: Limits, allowance: Cost) -> Turn? {
  var chain = Chain.begin([step], input, limits) catch OutOfFiles(_) { return none }
  while not chain.running.is_empty() {
    chain.advance() catch UnderstudyFailed(_) {
      chain.running.stop_all()
      return none
    }

    cost = chain.cost_of(0)
    excused = chain.processes[Key { step: 0, role: :learner }].idle.excused()
    if cost.time - excused > allowance.time or cost.bytes > allowance.bytes or tasks.is_canceled() {
      // Otherwise a flood would be read for as long as it takes to stop.
      chain.running.pause(Key { step: 0, role: :teacher }, :output, true)
      chain.running.stop_all()
      return none
    }
  }

  chain.into_turns()[0]
}

// Runs the teacher's versions of the steps, and only the last step's learner's program, which goes
// on after a mistake. Returns none if the task is canceled.
pub fn practice(steps: [Step], receipts: [Record], limits: Limits) -> Attempt? {
  require not steps.is_empty()

  // No classmate's program is ever run.
  claim before process.start(program, _) {
    identical(program, steps[steps.size - 1].program)
      or any step in steps { identical(program, step.understudy) }
  }

  claim never uses Stdout
  claim never uses Log

  key = Key { step: steps.size - 1, role: :learner }
  var chain = Chain.begin(steps, receipts, limits, is_practice: true)
  while not chain.running.is_empty() {
    chain.advance() catch e {
      chain.running.stop_all()
      fail e
    }

    if tasks.is_canceled() {
      chain.running.stop_all()
      return none
    }
  }

  learner = chain.processes[key]
  Attempt.new(chain.relays[key.step], learner.quota, learner.output.unfinished.size, learner.errors)
}

// What both programs of a step were given to read.
pub fn input_of_step(step: Size, receipts: [Record], turns: [Turn]) -> [Record] {
  if step == 0 { receipts } else { turns[step - 1].relay.output() }
}

fn Chain.begin(
  steps: [Step],
  receipts: [Record],
  limits: Limits,
  is_practice: Bool = false,
) -> Chain {
  var chain = Chain {
    limits,
    receipts,
    running: Children<Key>.new(max_queued_bytes: 0),
    relays: steps.map(_ => Relay.new(is_practice)),
    began: Clock.monotonic(),
    next_look: Clock.monotonic(),
  }

  // The understudies start first, in case a learner's program uses up the system's processes.
  for at, step in steps {
    chain.start(Key { step: at, role: :teacher }, step.understudy)
  }

  for at, step in steps {
    if is_practice and at < steps.size - 1 {
      // The understudy takes over from the first record.
      chain.relays[at].learner_ended(:not_started("a classmate is practicing"))
    } else {
      chain.start(Key { step: at, role: :learner }, step.program)
    }
  }

  chain
}

fn Chain.start(edit self, key: Key, program: class.Program) {
  require key.step < @relays.size

  // No other failure to start stops the run here, since it may be a learner's doing.
  claim every process.start(_, _) returned outcome { fails == (outcome.1 is :failed(:too_many)) }

  // No learner's program runs without a limit on its memory, and no teacher's version with one.
  claim before process.start(_, limit) { (limit is none) == (key.role is :teacher) }

  memory: Int? = if key.role is :learner { @limits.memory } else { none }
  (fresh, started) = process.start(program, memory)
  if started is :failed(:too_many) { fail OutOfFiles {} }
  @processes[key] = fresh
  if not @running.add(key, started) { panic("each program is started once") }
}

// Waits for at most a tick, and deals with all that has happened.
fn Chain.advance(edit self) {
  for key in @processes.keys() { @processes[key].is_runner_behind = false }
  woke = @wait()
  while @running.next() is some(event) { @handle(event) }
  for key in @processes.keys() {
    if key.role is :learner { @catch_up(key.step) }
  }

  for key in @processes.keys() {
    if @running.has(key) { @feed(key) }
  }

  @run_time_limits(woke)
  if Clock.monotonic() >= @next_look { @look_at_programs() }
  for key in @processes.keys() {
    if key.role is :learner and @end_if_out_of_time(key.step) { @catch_up(key.step) }
    @end_if_hung(key)
  }

  for key in @processes.keys() {
    if key.role is :learner { @restrain_learner(key.step) }
  }
}

// Hears as much of what a learner's program has done as the teacher's version has caught up with.
fn Chain.catch_up(edit self, step: Size) {
  key = Key { step, role: :learner }
  loop {
    @judge_flood(step)
    if not @relays[step].is_listening() {
      @processes[key].backlog.clear()
      return
    }

    if @is_too_far_ahead(step) { return }
    chunk = @processes[key].backlog.pop_front() else break
    if @relays[step].is_practice { @processes[key].quota.add(chunk) }
    @hear_output(key, chunk)
  }

  if @processes[key].ending is some(ending) { @end(key, ending) }
}

// Doesn't wait for the end of a line, or of a practice, that has gone on for too long.
fn Chain.judge_flood(edit self, step: Size) {
  is_overrun = @is_overrun(step)
  edit relay = @relays[step]
  edit learner = @processes[Key { step, role: :learner }]
  can_judge = relay.next_expected() is not none or relay.has_all_expected
  if relay.is_practice {
    begun = learner.output.unfinished.size
    if relay.has_all_expected and attempt.is_too_much(relay, learner.quota, begun) {
      relay.learner_ended(:wrote_too_much)
    }
  } else if is_overrun and can_judge and learner.output.end_line() is some(line) {
    relay.learner_wrote(line)
  }
}

fn Chain.is_overrun(self, step: Size) -> Bool {
  begun = @processes[Key { step, role: :learner }].output.unfinished.size
  begun > (@relays[step].next_expected()?.size else 0) + overrun_bytes
}

// Whether a learner's program can't be judged any further until its understudy has written more.
fn Chain.is_too_far_ahead(self, step: Size) -> Bool {
  relay = @relays[step]
  may_be_flooding = @is_overrun(step) or @processes[Key { step, role: :learner }].quota.is_passed
  relay.is_learner_ahead() or (may_be_flooding and not relay.has_all_expected)
}

// Whether what a learner's program does from now on can make any difference.
fn Chain.is_in_play(self, step: Size) -> Bool {
  @relays[step].is_listening() and @processes[Key { step, role: :learner }].ending is none
}

// Stops a learner's program once it's out of play. Until then, this keeps one that prints without
// end from filling the runner's memory: it's left to wait on a full pipe for the teacher. That wait
// couldn't be told from a pause of its own, so a program that's being timed adds to its backlog
// instead. The learners take turns, so only one at a time does.
fn Chain.restrain_learner(edit self, step: Size) {
  // A program that's stopped counts as hung, so one that's still in play never is.
  claim every Children<Key>.stop(_, stopped) returned _ {
    stopped == Key { step, role: :learner } and not @is_in_play(step)
  }

  claim if not @is_in_play(step) { Children<Key>.stop called }

  // Nobody is timed while they're left to wait.
  claim every Children<Key>.pause(_, paused, _, is_on) returned _ {
    not (is_on and @is_timed(paused))
  }

  key = Key { step, role: :learner }
  if @is_in_play(step) {
    @running.pause(key, :output, @is_too_far_ahead(step) and not @is_timed(key))
  } else {
    @running.stop(key)
  }
}

// Waits for the programs, and charges that time to the ones that are holding up their steps.
// Returns when the runner went back to work.
fn Chain.wait(edit self) -> MonotonicTime {
  began = Clock.monotonic()
  var limit = if @tick < timer_resolution { 0s } else { @tick }

  // A look has to come by the timer. One that followed a program's output would find it awake.
  if @processes.any((key, _) => @is_timed(key) or @is_holding_up(key)) {
    limit = min(limit, max(@next_look - began, timer_resolution))
  }

  tasks.limit_waits(limit, () => @running.wait())
  @tick = min(@tick * 2, longest_tick)
  @run_clocks(began)

  // With no time to wait, all of it went on reading the programs' output.
  if limit == 0s { return began }
  @run_time_limits(began)
  Clock.monotonic()
}

fn Chain.run_clocks(edit self, since: MonotonicTime) {
  // Any more than a tick means that the runner itself was held up, as by Ctrl-Z.
  waited = min(Clock.monotonic() - since, longest_tick)
  for key in @processes.keys() {
    if @is_understudy_gaining(key) { @processes[key].grace += waited }
    if @is_holding_up(key) {
      edit timed = @processes[key]
      if timed.grace > 0s { timed.grace -= waited } else { timed.idle.run(waited) }
    }

    if @is_early(key) { @processes[key].early.run(waited) }
  }
}

// A busy program keeps the runner from waiting, so its time limit runs while the runner works too.
// But if the runner is behind that program, it may be asleep because it's waiting for the runner.
fn Chain.run_time_limits(edit self, since: MonotonicTime) {
  spent = min(Clock.monotonic() - since, longest_tick)
  for key in @processes.keys() {
    if not @is_timed(key) { continue }
    edit timed = @processes[key]
    if timed.is_runner_behind { timed.total.run_for_work(spent) } else { timed.total.run(spent) }
  }
}

// Finds out whether the programs whose clocks are running have had a processor. Nearly all of them
// may be early, so those get a look by turns.
fn Chain.look_at_programs(edit self) {
  (began, work_before) = (Clock.monotonic(), scheduler.own_work())
  for key in @processes.keys() {
    is_idle = @processes[key].idle.waited > 0s
    is_timed = @is_timed(key)
    is_early = @is_early(key) and key.step == @next_early_step
    if (is_idle or is_timed or is_early) and @running.child(key) is some(child) {
      usage = scheduler.usage_of(Exec.pid(child), edit @processes[key].caught)
      if is_idle { @processes[key].idle.look(usage) }
      if is_timed { @processes[key].total.look(usage) }
      if is_early { @processes[key].early.look(usage) }
    }
  }

  @next_early_step = (@next_early_step + 1) % @relays.size
  @run_clocks(began)
  @run_time_limits(began)

  // However many processes there are, looking takes a tenth of a processor at most.
  @next_look = Clock.monotonic() + max(look_interval, (scheduler.own_work() - work_before) * 10)
}

// A program may read all of its input before it writes, or keep its output in a buffer until then.
// So it's never at fault while an earlier step has more to send. Nor does a learner have to be
// quicker than the teacher.
fn Chain.is_holding_up(self, key: Key) -> Bool {
  relay = @relays[key.step]
  match key.role {
    :teacher => not relay.has_all_expected and @is_input_complete(key.step)
    :learner => relay.has_all_expected and relay.is_listening() and @has_turn(key.step)
  }
}

// Whether a learner is kept from their input by nobody but a classmate, while their understudy
// works on its own. In a practice they'd have this time to work too, before their patience began to
// run.
fn Chain.is_understudy_gaining(self, key: Key) -> Bool {
  @is_waiting_for_turn(key)
    and not @relays[key.step].has_all_expected
    and @relays[..key.step].all(relay => relay.has_all_expected)
}

// Whether a program may be falling behind with input that's still coming. A learner's has to have
// begun on it, or each endless loop would keep the class waiting for longer.
fn Chain.is_early(self, key: Key) -> Bool {
  not @is_input_complete(key.step) and (key.role is :teacher or @processes[key].has_read)
}

// Whether a program is spending its time limit, as it does unless it may be waiting for another.
fn Chain.is_timed(self, key: Key) -> Bool {
  // Once its turn has come, nothing stops the clock of a running program that could still be right.
  spec program = @processes[key]
  spec is_running = @relays[key.step].is_listening() and program.ending is none
  claim if key.role is :learner and @limits.time is not none and @has_turn(key.step) {
    if is_running and program.output_bytes <= 200 * 1024 * 1024 + 5_000_001 { result }
  }

  @limits.time is not none
    and key.role is :learner
    and @has_turn(key.step)
    and @is_in_play(key.step)
    and (@relays[key.step].has_all_expected or @processes[key].output_bytes <= max_right_bytes)
}

// Returns whether it ended the program.
fn Chain.end_if_out_of_time(edit self, step: Size) -> Bool {
  require step < @relays.size and @processes.has(Key { step, role: :learner })

  spec was = (old @processes)[Key { step, role: :learner }]
  spec has_run_out =
    (old @limits).time is some(most) and max(was.total.counted, was.idle.counted) >= most

  // A program is out of time once its limit is used up, and never before, nor without a limit.
  claim if not has_run_out { identical(@processes, old @processes) }
  claim if has_run_out { not @is_in_play(step) }

  // It costs the learner none of their records.
  claim identical(@relays, old @relays)
  claim @processes[Key { step, role: :learner }].backlog == was.backlog

  limit = @limits.time else return false
  edit learner = @processes[Key { step, role: :learner }]

  // Both clocks are estimates, but the whole step is never shorter than its latest stretch.
  overdue = max(learner.total.counted, learner.idle.counted) - limit
  if overdue < 0s or learner.ending is not none { return false }

  // Both may have run out since the last look.
  was_patience_first = learner.idle.counted - @limits.patience > overdue
  learner.ending = if was_patience_first { :hung } else { :out_of_time }
  true
}

fn Chain.end_if_hung(edit self, key: Key) {
  require @processes.has(key)

  // A program is called hung once its patience has run out, and never before.
  spec was_idle = (old @processes)[key].idle
  spec patience = (old @limits).patience
  spec counted = was_idle.counted - (old @processes)[key].early.excused()
  spec has_run_out = match key.role {
    :teacher => counted >= patience * 10
    :learner => counted >= patience or was_idle.waited >= patience * 10
  }

  claim if not has_run_out { succeeds and identical(@relays, old @relays) }
  claim if has_run_out and key.role is :learner {
    succeeds and not @relays[key.step].is_listening()
  }

  // No wait for a processor, which a learner may be the cause of, stops the run.
  claim if fails { key.role is :teacher and was_idle.counted >= patience * 10 }

  // Time that it lost while its input was coming may have left it that much work to catch up on.
  idle = @processes[key].idle
  spent = idle.counted - @processes[key].early.excused()
  is_overdue = match key.role {
    :teacher => spent >= @limits.patience * understudy_patience_factor
    :learner =>
      spent >= @limits.patience or idle.waited >= @limits.patience * crowded_patience_factor
  }

  if @is_holding_up(key) and is_overdue { @end(key, :hung) }
}

fn Chain.is_input_complete(self, step: Size) -> Bool {
  step == 0 or @relays[step - 1].has_all_expected
}

// A learner's turn comes once all of the earlier steps have handed on everything.
fn Chain.has_turn(self, step: Size) -> Bool {
  @relays[..step].all(relay => relay.is_output_complete())
}

fn Chain.is_waiting_for_turn(self, key: Key) -> Bool {
  key.role is :learner and @limits.time is not none and not @has_turn(key.step)
}

fn Chain.feed(edit self, key: Key) {
  // A program that takes any input has its clock started again.
  claim if Feed.refill returned true { @processes[key].idle.waited == 0s }

  // With a time limit, no learner gets input that they could work on before their clock starts.
  claim if key.role is :learner and @limits.time is not none and not @has_turn(key.step) {
    Feed.refill never called
  }

  // A teacher's version is offered all that the one before it has written, whatever the learners
  // have done and with any limits. So is a learner's program, unless there's a time limit.
  claim if (key.role is :teacher or @limits.time is none) and @processes[key].input is not none {
    Feed.refill called
  }

  claim before Feed.refill(_, offered, is_all) {
    if key.step > 0 {
      offered == (old @relays)[key.step - 1].expected
        and is_all == (old @relays)[key.step - 1].has_all_expected
    }
  }

  if @is_waiting_for_turn(key) { return }
  is_complete = @is_input_complete(key.step)
  input = if key.step == 0 { @receipts } else { @relays[key.step - 1].expected[..] }
  edit fed = @processes[key]
  edit feed = fed.input else return
  has_read = feed.refill(input, is_complete)

  // A program that's writing to its input may have got in ahead of the offer.
  if has_read or feed.latest_written > 0 { @tick = shortest_tick }
  if has_read {
    if feed.latest_read >= burst_bytes { fed.is_runner_behind = true }
    fed.idle = Stopwatch.new()
    fed.has_read = true
  }
}

fn Chain.handle(edit self, event: children.Event<Key>) {
  // Output stops the run just when it takes a teacher's version past 5,000,000 records or 200 MiB.
  claim if event is :output(key, chunk) {
    bytes = (old @processes)[key].output_bytes + chunk.size
    records = @relays[key.step].expected.size + min(@processes[key].output.unfinished.size, 1)
    @processes[key].output_bytes == bytes
      and fails == (key.role is :teacher and (records > 5_000_000 or bytes > 200 * 1024 * 1024))
  }

  @tick = shortest_tick
  match event {
    :output(key, chunk) => {
      if chunk.size >= burst_bytes { @processes[key].is_runner_behind = true }
      @processes[key].output_bytes += chunk.size
      if key.role is :teacher {
        @hear_output(key, chunk)
        if @has_written_too_much(key) { @end(key, :wrote_too_much) }
      } else if @is_in_play(key.step) {
        @processes[key].backlog.push_back(chunk)
      }
    }
    :error(key, chunk) => @processes[key].add_errors(chunk)
    :writable(_) => panic("input goes through each program's Feed")
    :exited(key, result) => {
      @processes[key].ended = Clock.monotonic()
      if key.role is :teacher {
        @end(key, process.ending_of(result))
      } else if @is_in_play(key.step) {
        @processes[key].ending = process.ending_of(result)
      }
    }
  }
}

// A line that has been begun counts as a record.
fn Chain.has_written_too_much(self, teacher: Key) -> Bool {
  writer = @processes[teacher]
  records = @relays[teacher.step].expected.size + min(writer.output.unfinished.size, 1)
  records > max_understudy_records or writer.output_bytes > max_understudy_bytes
}

fn Chain.hear_output(edit self, key: Key, chunk: [u8]) {
  for record in take @processes[key].output.add(chunk) { @hear(key, record) }
}

fn Chain.hear(edit self, key: Key, take record: Record) {
  claim @processes[key].idle.waited == 0s

  // A learner's record is never taken for the right answer, nor a teacher's credited to a learner.
  claim every step, relay in @relays {
    was = (old @relays)[step].expected
    relay.expected
      == if key.role is :teacher and key.step == step { was + [old record] } else { was }
  }

  claim Relay.learner_wrote.calls.size == if key.role is :learner { 1 } else { 0 }
  claim before Relay.learner_wrote(relay, heard) {
    identical(relay, (old @relays)[key.step]) and heard == old record
  }

  @processes[key].idle = Stopwatch.new()
  match key.role {
    :teacher => @relays[key.step].teacher_wrote(record)
    :learner => @relays[key.step].learner_wrote(record)
  }
}

fn Chain.end(edit self, key: Key, ending: Ending) {
  // No learner's ending stops the run, and an understudy that's cut short always does.
  claim fails == (key.role is :teacher and ending is not :exited(0))

  // A last line needs no line ending, unless a crash may have cut it short.
  if ending is :exited(0) and @processes[key].output.end_line() is some(last) { @hear(key, last) }
  match key.role {
    :learner => @relays[key.step].learner_ended(ending)
    :teacher if ending is :exited(0) => @relays[key.step].teacher_finished()
    :teacher => fail UnderstudyFailed { step: key.step, ending, errors: @processes[key].errors }
  }
}

// What the step has cost so far.
fn Chain.cost_of(self, step: Size) -> Cost {
  teacher = @processes[Key { step, role: :teacher }]
  learner = @processes[Key { step, role: :learner }]
  now = Clock.monotonic()
  Cost {
    time: max(teacher.ended else now, learner.ended else now) - @began,
    bytes: teacher.output_bytes,
  }
}

fn Chain.into_turns(take self) -> List<Turn> {
  costs = List.filled_by(@relays.size, step => @cost_of(step))
  var turns = List<Turn>()
  for step, relay in take @relays {
    learner = @processes[Key { step, role: :learner }]
    turns.push(Turn {
      relay,
      errors: learner.errors,
      unfinished: learner.output.unfinished,
      cost: costs[step],
    })
  }

  turns
}
