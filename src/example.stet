// Looks for a few records on which a learner's program makes the mistake that it made in class.
// These runs come after the class's, and change nobody's credit, nor any of the class's files.
import tasks
import ./chain { Cost, Limits, Turn }
import ./lines { Record }
import ./scratch { Scratch }

// After this long, a search settles for the smallest example that it has.
const search_time = 20s

// Room for a part's output to be longer than the whole's, however short that was.
const spare_bytes = 64 << 10

pub data Example { input: List<Record>, expected: List<Record> }

pub fn is_worth_seeking(input: [Record], in_class: Turn) -> Bool {
  input.size > 1 and in_class.relay.verdict is not :flawless | :mistaken(:stopped(:not_started(_)))
}

// Returns none if the mistake wasn't seen on anything less than the whole input.
pub fn find(scratch: Scratch, input: [Record], in_class: Turn, limits: Limits) -> Example? {
  require scratch.steps.size == 1

  // An example has really been run, and got the same verdict as in class. If the learner's program
  // missed a record in class then it misses one there, and not otherwise.
  claim if result is some(small) {
    any chain.rerun(tried, records, _, _) returned outcome {
      identical(tried, scratch.steps[0])
        and records == small.input
        and outcome is some(turn)
        and turn.relay.verdict == in_class.relay.verdict
        and turn.relay.expected == small.expected
        and (turn.relay.credited < small.expected.size)
          == (in_class.relay.credited < in_class.relay.expected.size)
    }
  }

  // After a hang, the program has also hung on it with twice the patience and twice the time limit.
  claim if result is some(small)
      and in_class.relay.verdict is :mistaken(:stopped(:hung | :out_of_time)) {
    any chain.rerun(_, records, used, _) returned outcome {
      records == small.input
        and used.patience == limits.patience * 2
        and (if limits.time is some(time) { used.time == time * 2 } else { used.time is none })
        and outcome is some(turn)
        and turn.relay.verdict is :mistaken(:stopped(:hung | :out_of_time))
    }
  }

  claim before chain.rerun(tried, _, _, _) { identical(tried, scratch.steps[0]) }
  claim if result is not none { in_class.relay.verdict is :mistaken(_) }
  claim never uses Stdout
  claim never uses Log

  if not is_worth_seeking(input, in_class) { return none }
  small = try smallest_part(scratch, input, in_class, limits, _ => true)
  if not in_class.relay.verdict.is_hang() { return small }

  // An endless loop hangs with any limits, so asking only now saves it a longer run at each try.
  if hangs_with_twice(scratch, small.input, in_class, limits) { return small }

  // A slow program has been cut down to where it barely hangs, and needs more than that.
  smallest_part(scratch, input, in_class, limits, part => {
    part.size > small.input.size and hangs_with_twice(scratch, part, in_class, limits)
  })
}

// Returns the smallest part that's found to be suitable, and to show the same mistake.
fn smallest_part(
  scratch: Scratch,
  input: [Record],
  in_class: Turn,
  limits: Limits,
  is_suitable: fn([Record]) -> Bool,
) -> Example? {
  deadline = Clock.monotonic() + search_time
  allowed = allowance(in_class, limits)
  var smallest: Example? = none
  shrink(input, in_class.relay.credited, candidate => {
    if Clock.monotonic() >= deadline or tasks.is_canceled() { return :give_up }
    if not is_suitable(candidate) { return :reject }

    // If the teacher's version refuses these records, they aren't a correct input.
    turn = chain.rerun(scratch.steps[0], candidate, limits, allowed) else return :reject
    if not is_same_mistake(turn, in_class, scratch.root) { return :reject }
    smallest = Example { input: copy candidate, expected: turn.relay.expected }
    :accept
  })

  smallest
}

// Timing varies, so a part that only just hangs wouldn't when the learner tries it.
fn hangs_with_twice(scratch: Scratch, part: [Record], in_class: Turn, limits: Limits) -> Bool {
  twice = Limits {
    ..limits,
    patience: limits.patience * 2,
    time: limits.time.map(time => time * 2),
  }

  once = allowance(in_class, limits)
  turn = chain.rerun(scratch.steps[0], part, twice, Cost { ..once, time: once.time * 2 })
  turn is some(tried) and tried.relay.verdict.is_hang()
}

// A version that's right on the whole input may never end on a part, as when it reads up to a last
// line that was left out. So a try may cost only a little more than the step did in class.
fn allowance(in_class: Turn, limits: Limits) -> Cost {
  Cost { time: in_class.cost.time + limits.patience, bytes: 2 * in_class.cost.bytes + spare_bytes }
}

// Any failure won't do. Leaving out records, such as a heading, can break a program in ways that
// the real input never would. The full paths in the messages of `one` begin with `root`.
fn is_same_mistake(one: Turn, other: Turn, root: Str) -> Bool {
  if (one.relay.next_expected() is none) != (other.relay.next_expected() is none) { return false }
  one.relay.verdict == other.relay.verdict and match one.relay.verdict {
    :mistaken(:wrong(_)) | :mistaken(:stopped(:exited(0))) =>
      one.relay.next_expected() == other.relay.next_expected()
    :mistaken(:stopped(:exited(_))) =>
      last_message(one.errors.replace(root, "")) == last_message(other.errors)
    else => true
  }
}

// The digits are left out, since a message may give the record's number.
fn last_message(errors: [u8]) -> List<u8> {
  (first, last) = errors.trim_end().cut_last('\n')
  (last else first).filter(byte => not byte.is_digit())
}

type Answer = accept | reject | give_up

// Offers `attempt` ever smaller selections of the items, in their order and never empty. The item
// at `suspect` is tried alone first, since many steps write one record for each that they read.
fn shrink<T: Copy>(items: [T], suspect: Size, attempt: fn([T]) -> Answer) {
  if items.size <= 1 { return }
  if suspect < items.size and attempt(items[suspect..=suspect]) is :accept | :give_up { return }

  var kept = copy items, gap = items.size
  while gap > 1 {
    gap = gap.ceil_div(2)
    var at = 0
    while at < kept.size {
      end = min(at + gap, kept.size)
      if end - at == kept.size { break }
      candidate = kept[..at] + kept[end..]
      match attempt(candidate) {
        :accept => kept = candidate
        :reject => at = end
        :give_up => return
      }
    }
  }
}
