// How long a program has taken, at a stretch or over its whole step, and how much of that was its
// own doing rather than a wait for a processor.
import ./scheduler { Usage }

pub type Stopwatch {
  // All of the time, on the clock.
  pub readonly waited: Duration = 0s,
  // The part of it that the program was seen to spend working, asleep or blocked.
  pub readonly counted: Duration = 0s,
  // The part of `waited` that the next look can't take for sleep, and the work seen so far.
  looked_at: Duration = 0s,
  work: Duration? = none,
}
  // A program is never blamed for more time than has passed.
  claim 0s <= @counted <= @looked_at <= @waited

pub fn Stopwatch.new() -> Stopwatch { Stopwatch {} }

pub fn Stopwatch.run(edit self, time: Duration) {
  require time >= 0s

  @waited += time
}

// For time in which the program may have been left waiting, so that only its work can count.
pub fn Stopwatch.run_for_work(edit self, time: Duration) {
  require time >= 0s

  @waited += time
  @looked_at += time
}

// Judges the time since the last look. Work is known exactly. Sleep isn't, so all of that time is
// taken for sleep if the program is asleep now, and none of it if not, which evens out.
pub fn Stopwatch.look(edit self, usage: Usage?) {
  claim @waited == old @waited and @counted >= old @counted

  // A program that wants a processor is charged no more than the processor time that it got.
  claim if usage is some(now) and now.wanted > 0 {
    @counted - old @counted <= if old @work is some(then) { max(now.work - then, 0s) } else { 0s }
  }

  // Any other is charged all of the time.
  claim if usage is none or usage?.wanted == 0 {
    @counted - old @counted >= @waited - old @looked_at
  }

  var spent = @waited - @looked_at
  if usage is some(now) {
    before = @work else now.work

    // The total dips if a look misses a child just as it's being waited for.
    work = max(now.work - before, 0s)
    @work = max(now.work, before)
    spent = if now.wanted == 0 { spent + work } else { work / now.wanted }
  }

  @counted = min(@counted + spent, @waited)
  @looked_at = @waited
}

// The time that the program is known to have lost to waiting for a processor.
pub fn Stopwatch.excused(self) -> Duration { @looked_at - @counted }
