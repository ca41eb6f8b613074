// Gives a program its input through a pipe, and finds out how much of it the program has read.
//
// A pipe doesn't tell its writer when a few bytes are read. So the runner holds both ends, takes
// out whatever is still there, and offers the input again from that point. The program only sees a
// pipe that's empty for a moment.
import exec
import net
import ./lines { Record }

// The most that's ever in the pipe. One read has to be able to take it all out, since the program
// could get in between two, and `Net.read_some` reads no more than this.
const window_bytes = 64 << 10

pub type Feed {
  reader: net.Conn,
  writer: net.Conn,
  // How many records of the input have been put in the buffer.
  buffered: Size = 0,
  // The program has read the buffer up to `at`, and the next `offered` bytes were put in the pipe.
  buffer: List<u8> = [],
  at: Size = 0,
  offered: Size = 0,
  is_closed: Bool = false,
}

pub fn Feed.open() -> Feed {
  match Exec.pipe() {
    :ok(reader, writer) => Feed { reader, writer }
    :failed(reason) => fail reason
  }
}

// The end of the pipe that's the program's standard input.
pub fn Feed.programs_end(self) -> net.ConnId { @reader.id() }

// Offers the program the next part of `input`, which may only have grown since the last call, or
// closes the pipe if it has read all that there will be. Returns whether it has read anything
// since.
pub fn Feed.refill(edit self, input: [Record], is_complete: Bool) -> Bool {
  if @is_closed { return false }
  has_read = @withdraw()
  @top_up(input)
  if @at < @buffer.size { @offer() } else if is_complete { @close() }
  has_read
}

// Empties the pipe, and returns whether the program had read any of what was there.
fn Feed.withdraw(edit self) -> Bool {
  if @offered == 0 { return false }
  var unread = List<u8>()
  unread.reserve(window_bytes)
  :ok(_) = Net.read_some(@reader, edit unread, window_bytes) else panic("the pipe is open")

  // More comes back than went in if the program has written to its own input.
  count = max(@offered - unread.size, 0)
  @at += count
  @offered = 0
  count > 0
}

fn Feed.top_up(edit self, input: [Record]) {
  if @buffer.size - @at >= window_bytes { return }
  batch = lines.first_batch(input[@buffered..], window_bytes)
  @buffer = @buffer[@at..] + lines.join(batch)
  @at = 0
  @buffered += batch.size
}

fn Feed.offer(edit self) {
  bytes = @buffer[@at..].first_items(window_bytes)
  :sent(count) = Net.write_some(@writer, bytes) else panic("the pipe is open")
  @offered = count
}

fn Feed.close(edit self) {
  Net.close(@writer)
  Net.close(@reader)
  @is_closed = true
}
