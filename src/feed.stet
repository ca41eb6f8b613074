// Gives a program its input through a pipe, and finds out how much of it the program has read.
//
// A pipe doesn't tell its writer when a few bytes are read. So the runner holds both ends, takes
// out whatever is still there, and offers the input again from that point. The program only sees a
// pipe that's empty for a moment.
//
// A program can also write to the pipe, as by /dev/stdin. So what comes out is compared with what
// was offered, and the rest is dropped.
import exec
import net
import ./lines { Record, as_lines }

// What a pipe holds, which is also the most that `Net.read_some` reads, and what it can be made to.
const pipe_bytes = 64 << 10
const enlarged_pipe_bytes = 1 << 20

// The most that's offered. One read has to be able to take it all out, since the program could get
// in between two. This leaves room for a program to write a little without being blocked.
const window_bytes = 60 << 10

// What a program writes while the pipe is empty may be the next thing that it reads. So one that
// writes there is offered less than its buffer holds, and doesn't stop in the middle of a record.
const small_window_bytes = 2 << 10

pub type Feed {
  reader: net.Conn,
  writer: net.Conn,
  // How many records of the input have been put in the buffer.
  buffered: Size = 0,
  // The program has read the buffer up to `at`, and the next `offered` bytes were put in the pipe.
  buffer: List<u8> = [],
  at: Size = 0,
  offered: Size = 0,
  is_closed: Bool = false,
  // Whether the program has read up to the end of a record.
  is_between_records: Bool = true,
  // Whether it has ever written to the pipe, and whether the last of that was an unfinished line.
  has_program_written: Bool = false,
  is_dropping_line: Bool = false,
  // How many bytes the program had read of the last offer that was taken back.
  pub readonly latest_read: Size = 0,
  // How many bytes of the program's own the last refill found in the pipe.
  pub readonly latest_written: Size = 0,
  // The bytes that went into the pipe and didn't come back, which are those that the program read.
  taken: ProofOnly<List<u8>> = proof_only([]),
}
  claim @at + @offered <= @buffer.size and @offered <= window_bytes
  claim if @is_closed { @at == @buffer.size }

// Whether the program has read just a start of `input`, and has seen its end only after all of it.
pub spec fn Feed.follows(self, input: [List<u8>], is_complete: Bool) -> Bool {
  @buffered <= input.size
    and @taken + @buffer[@at..] == as_lines(input[..@buffered])
    and (not @is_closed or (is_complete and @buffered == input.size))
}

pub fn Feed.open() -> Feed {
  claim if succeeds { result.follows([], false) }

  match Exec.pipe() {
    :ok(reader, writer) => Feed { reader, writer }
    :failed(reason) => fail reason
  }
}

// The end of the pipe that's the program's standard input.
pub fn Feed.programs_end(self) -> net.ConnId { @reader.id() }

// Offers the program the next part of `input`, which may only have grown since the last call, or
// closes the pipe if it has read all that there will be. Returns whether it has read any more.
pub fn Feed.refill(edit self, input: [Record], is_complete: Bool) -> Bool {
  proved require @follows(input, is_complete)
  claim @follows(input, is_complete)

  // The program is only offered what comes next, and sees the end only once it has read it all.
  claim every Feed.send(_, bytes) returned _ { as_lines(input).starts_with(@taken + bytes) }
  claim never uses Net.write_some except [Feed.send, Feed.drop_own]
  claim if Net.close called { is_complete and @taken == as_lines(input) }

  // Nor is it left waiting, for a record or for the end.
  claim if @taken != as_lines(input) {
    any Feed.send(_, bytes) returned _ { bytes.size > 0 }
  }

  claim if is_complete and @taken == as_lines(input) { @is_closed }
  claim if @is_closed and not old @is_closed { Net.close(@writer) called }

  // What counts as read is what the pipe accepted, less the part of that which came back out of it.
  claim result == (@taken.size > (old @taken).size)
  claim Feed.send.calls.size <= 1
  claim if old @offered == 0 { @taken == old @taken } else { unread_size called }
  claim before unread_size(_, left) { Feed.empty_pipe(_) returned left }
  claim every unread_size(offer, _) returned unread {
    offer == (old @buffer)[old @at..old @at + old @offered]
      and @taken.size == (old @taken).size + old @offered - unread
  }

  claim if @offered > 0 { Feed.send called }
  claim every Feed.send(_, _) returned sent { @offered == sent }

  @latest_written = 0
  if @is_closed { return false }
  has_read = (@at < @buffer.size or @buffered < input.size) and @withdraw()
  @top_up(input)
  if @at < @buffer.size { @offer() } else if is_complete { @close() }
  has_read
}

// Empties the pipe, and returns whether the program had read any of what was there.
fn Feed.withdraw(edit self) -> Bool {
  left = @empty_pipe()
  offer = @buffer[@at..@at + @offered]
  unread = unread_size(offer, left)
  count = @offered - unread
  if count > 0 { @is_between_records = offer[count - 1] == '\n' }
  if left.size > unread {
    in_front = if unread == 0 { left[..] } else { left.cut_bytes(offer[count..]).0 }
    @drop_own(in_front, left[in_front.size + unread..])
  }

  @taken = proof_only(@taken + @buffer[@at..@at + count])
  @at += count
  @offered = 0
  @latest_read = count
  count > 0
}

// It takes a second read only if the program has filled the pipe itself.
fn Feed.empty_pipe(self) -> List<u8> {
  var left = List<u8>()
  loop {
    left.reserve(pipe_bytes)
    :ok(count) = Net.read_some(@reader, edit left, pipe_bytes) else panic("the pipe is open")
    if count < pipe_bytes or left.size >= enlarged_pipe_bytes { return left }
  }
}

// How much of the end of `offer` is among what was `left` in the pipe. The program's own bytes may
// follow it, and may come first if it's all there. If they look like more of it, they come back.
fn unread_size(offer: [u8], left: [u8]) -> Size {
  // Nothing is offered again unless it was in the pipe, and nothing that was unread is skipped.
  claim result <= offer.size and left.contains(offer[offer.size - result..])
  claim every at in 0..offer.size {
    if left.starts_with(offer[at..]) { result >= offer.size - at }
  }

  claim if left.contains(offer) { result == offer.size }

  if left.contains(offer) { return offer.size }
  for at in max(offer.size - left.size, 0)..offer.size {
    if left.starts_with(offer[at..]) { return offer.size - at }
  }

  0
}

// Drops what the program wrote, which was in front of its unread input and behind it. It may have
// begun to read the first of those lines, which is put back so as not to run into the next record.
fn Feed.drop_own(edit self, in_front: [u8], behind: [u8]) {
  if @is_between_records and not @is_dropping_line and in_front.find('\n') is some(end) {
    _ = Net.write_some(@writer, in_front[..=end])
  }

  @is_dropping_line = (behind.last() else in_front.last()) != '\n'
  @latest_written = in_front.size + behind.size
  @has_program_written = true
}

fn Feed.top_up(edit self, input: [Record]) {
  proved require not @is_closed

  if @buffer.size - @at >= window_bytes { return }
  batch = lines.first_batch(input[@buffered..], window_bytes)
  @buffer = @buffer[@at..] + lines.join(batch)
  @at = 0
  @buffered += batch.size
}

fn Feed.offer(edit self) {
  proved require @offered == 0 and not @is_closed

  // It ends with a record if it can, since what the program writes comes next.
  most = @buffer[@at..].first_items(window_bytes)
  wanted = if @has_program_written { most.first_items(small_window_bytes) } else { most }
  end = wanted.find_last('\n') else most.find('\n')
  @offered = @send(if end is some(last) { most[..=last] } else { most })
}

// Returns how many bytes the pipe accepted.
fn Feed.send(self, bytes: [u8]) -> Size {
  claim result <= bytes.size and Net.write_some.calls.size == 1
  claim every Net.write_some(_, written) returned outcome {
    written == bytes and if outcome is :sent(count) { result == count }
  }

  :sent(count) = Net.write_some(@writer, bytes) else panic("the pipe is open")
  count
}

fn Feed.close(edit self) {
  proved require @at == @buffer.size

  Net.close(@writer)
  Net.close(@reader)
  @is_closed = true
}
