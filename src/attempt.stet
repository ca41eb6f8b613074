// How much a learner's program may write in a practice, and which of its records are compared.
import ./lines { Record }
import ./relay { Ending, Relay }

const max_bytes = 200 << 20

fn max_records(relay: Relay) -> Int { 2 * relay.expected.size + 100 }

// Counts a program's output against the limit on its size. `lines` ended within that limit.
pub data Quota { room: Size = max_bytes, lines: Size = 0, is_passed: Bool = false }

pub fn Quota.add(edit self, chunk: [u8]) {
  allowed = chunk.first_items(@room)
  @room -= allowed.size
  @lines += allowed.count(byte => byte == '\n')
  if allowed.size < chunk.size { @is_passed = true }
}

// `begun` is the size of a line that the program hasn't ended, which counts as a record.
pub fn is_too_much(relay: Relay, quota: Quota, begun: Size) -> Bool {
  require relay.has_all_expected

  // With CR LF, the right records take more room than the teacher's did. The class would credit
  // them, so the size isn't held against a program until it goes wrong.
  has_gone_wrong = match relay.verdict {
    :flawless => false
    :mistaken(:wrong(_) | :extra(_)) => true
    :mistaken(:stopped(_)) | :undecided => begun
      > if relay.next_expected() is some(right) { right.size + "\r".size } else { 0 }
  }

  relay.written_count() + min(begun, 1) > max_records(relay) or (quota.is_passed and has_gone_wrong)
}

// What came of a practice. `errors` is the end of the learner's standard error.
pub data Attempt {
  expected: List<Record>,
  yours: List<Record>,
  credit: Size,
  ending: Ending,
  errors: List<u8>,
}

// A program may get far past a limit, or even end, before it can be stopped. So the limits are
// applied again here, and the result doesn't depend on how soon that was.
pub fn Attempt.new(relay: Relay, quota: Quota, begun: Size, errors: [u8]) -> Attempt {
  require relay.has_all_expected and relay.ending is not none and relay.verdict is not :undecided

  // The records are the first that the program wrote, and only a limit leaves any out.
  spec count = result.yours.size
  spec most = min(relay.written.size, 2 * relay.expected.size + 100)
  claim result.expected == relay.expected
  claim count <= most and result.yours == relay.written[..count]
  claim if not quota.is_passed { count == most }
  claim result.ending is :wrote_too_much
    or (relay.ending == result.ending and result.yours == relay.written)

  // No limit changes what the class would say.
  claim result.credit == relay.credited <= count
  claim (result.yours == result.expected and result.ending is :exited(0))
    == (relay.verdict is :flawless)

  var kept = min(relay.written_count(), max_records(relay))
  if quota.is_passed { kept = min(kept, max(quota.lines, relay.credited)) }
  ending = relay.ending else panic("the program has ended")
  Attempt {
    expected: relay.expected,
    yours: relay.first_written(kept),
    credit: relay.credited,
    ending: if is_too_much(relay, quota, begun) { :wrote_too_much } else { ending },
    errors: copy errors,
  }
}
