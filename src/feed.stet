// Gives a program its input through a pipe, and finds out how much of it the program has read.
//
// A pipe doesn't tell its writer when a few bytes are read. So the runner holds both ends, takes
// out whatever is still there, and offers the input again from that point. The program only sees a
// pipe that's empty for a moment.
import exec
import net
import ./lines { Record, as_lines }

// The most that's ever in the pipe. One read has to be able to take it all out, since the program
// could get in between two, and `Net.read_some` reads no more than this.
const window_bytes = 64 << 10

pub type Feed {
  reader: net.Conn,
  writer: net.Conn,
  // How many records of the input have been put in the buffer.
  buffered: Size = 0,
  // The program has read the buffer up to `at`, and the next `offered` bytes were put in the pipe.
  buffer: List<u8> = [],
  at: Size = 0,
  offered: Size = 0,
  is_closed: Bool = false,
  // How many bytes the program had read of the last offer that was taken back.
  pub readonly latest_read: Size = 0,
  // The bytes that went into the pipe and didn't come back, which are those that the program read.
  taken: ProofOnly<List<u8>> = proof_only([]),
}
  claim @at + @offered <= @buffer.size and @offered <= window_bytes
  claim if @is_closed { @at == @buffer.size }

// Whether the program has read just a start of `input`, and has seen its end only after all of it.
pub spec fn Feed.follows(self, input: [List<u8>], is_complete: Bool) -> Bool {
  @buffered <= input.size
    and @taken + @buffer[@at..] == as_lines(input[..@buffered])
    and (not @is_closed or (is_complete and @buffered == input.size))
}

pub fn Feed.open() -> Feed {
  claim if succeeds { result.follows([], false) }

  match Exec.pipe() {
    :ok(reader, writer) => Feed { reader, writer }
    :failed(reason) => fail reason
  }
}

// The end of the pipe that's the program's standard input.
pub fn Feed.programs_end(self) -> net.ConnId { @reader.id() }

// Offers the program the next part of `input`, which may only have grown since the last call, or
// closes the pipe if it has read all that there will be. Returns whether it has read any more.
pub fn Feed.refill(edit self, input: [Record], is_complete: Bool) -> Bool {
  proved require @follows(input, is_complete)
  claim @follows(input, is_complete)

  // The program is only offered what comes next, and sees the end only once it has read it all.
  claim every Net.write_some(_, bytes) returned _ { as_lines(input).starts_with(@taken + bytes) }
  claim if Net.close called { is_complete and @taken == as_lines(input) }

  // Nor is it left waiting, for a record or for the end.
  claim if @taken != as_lines(input) {
    any Net.write_some(_, bytes) returned _ { bytes.size > 0 }
  }

  claim if is_complete and @taken == as_lines(input) { @is_closed }
  claim if @is_closed and not old @is_closed { Net.close(@writer) called }

  // What counts as read is what the pipe accepted, less what came back out of it.
  claim result == (@taken.size > (old @taken).size)
  claim Net.read_some.calls.size == min(old @offered, 1) and Net.write_some.calls.size <= 1
  claim if old @offered == 0 { @taken == old @taken }
  claim every Net.read_some(_, _, max_bytes) returned outcome {
    max_bytes >= old @offered
      and if outcome is :ok(left) {
        @taken.size == (old @taken).size + max(old @offered - left, 0)
      }
  }

  claim if @offered > 0 { Net.write_some called }
  claim every Net.write_some(_, _) returned outcome {
    if outcome is :sent(sent) { @offered == sent }
  }

  if @is_closed { return false }
  has_read = @withdraw()
  @top_up(input)
  if @at < @buffer.size { @offer() } else if is_complete { @close() }
  has_read
}

// Empties the pipe, and returns whether the program had read any of what was there.
fn Feed.withdraw(edit self) -> Bool {
  if @offered == 0 { return false }
  var unread = List<u8>()
  unread.reserve(window_bytes)
  :ok(_) = Net.read_some(@reader, edit unread, window_bytes) else panic("the pipe is open")

  // More comes back than went in if the program has written to its own input.
  count = max(@offered - unread.size, 0)
  @taken = proof_only(@taken + @buffer[@at..@at + count])
  @at += count
  @offered = 0
  @latest_read = count
  count > 0
}

fn Feed.top_up(edit self, input: [Record]) {
  proved require not @is_closed

  if @buffer.size - @at >= window_bytes { return }
  batch = lines.first_batch(input[@buffered..], window_bytes)
  @buffer = @buffer[@at..] + lines.join(batch)
  @at = 0
  @buffered += batch.size
}

fn Feed.offer(edit self) {
  proved require @offered == 0 and not @is_closed

  bytes = @buffer[@at..].first_items(window_bytes)
  :sent(count) = Net.write_some(@writer, bytes) else panic("the pipe is open")
  @offered = count
}

fn Feed.close(edit self) {
  proved require @at == @buffer.size

  Net.close(@writer)
  Net.close(@reader)
  @is_closed = true
}
