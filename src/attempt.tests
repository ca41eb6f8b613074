// The teacher writes "a" and "b", and the learner's output arrives in chunks of some size. Returns
// how many of its records are compared, and its ending.
fn outcome(output: Str, ending: Ending, room: Size = max_bytes) -> (Int, Ending) {
  var relay = Relay.new(is_practice: true), quota = Quota { room }, splitter = lines.Splitter.new()
  for record in ["a", "b"] { relay.teacher_wrote(copy record.bytes) }
  relay.teacher_finished()
  for chunk in output.bytes.chunks(each(1, 3, 1000)) {
    quota.add(chunk)
    for record in splitter.add(chunk) { relay.learner_wrote(record) }
  }

  if ending is :exited(0) and splitter.end_line() is some(last) { relay.learner_wrote(last) }
  relay.learner_ended(ending)
  attempt = Attempt.new(relay, quota, splitter.unfinished.size, [])
  (attempt.yours.size, attempt.ending)
}

const clean = Ending.exited(0)

test "a program may write twice the teacher's records and 100 more, and not begin another" {
  ending = each(clean, Ending.hung)
  most = "x\n".repeat(104)
  expect outcome(most, ending) == (104, ending)
  expect outcome(most + each("x", "\n", "x\nx\nx\n"), ending) == (104, :wrote_too_much)
}

test "only the records that end within the limit on size are compared" {
  expect outcome("x\ny\nz\n", clean, room: 6) == (3, clean)
  expect outcome("x\ny\nz", clean, room: 5) == (3, clean)
  expect outcome("x\ny\nz\n", clean, room: 5) == (2, :wrote_too_much)
  expect outcome("a\nb\nz", :hung, room: 4) == (2, :wrote_too_much)
  expect outcome("a\nbbb", :hung, room: 4) == (1, :wrote_too_much)
}

test "line endings don't make a right program write too much" {
  expect outcome("a\r\nb\r\n", clean, room: 4) == (2, clean)
  expect outcome("a\r\nb\r", :hung, room: 4) == (1, :hung)
  expect outcome("a\r\nb\r\nc\r\n", clean, room: 4) == (2, :wrote_too_much)
}
