// In these tests, the test itself reads from the program's end of the pipe.
import exec { FakeExec, FakeStreams, Scripts }

with Exec, Scripts = FakeExec.new(), Net = FakeStreams.new()

table Amount | bytes: Size {
  nothing    | 0
  little     | 3
  much       | 40_000
  too_much   | 70_000
}

type Move = arrives(Amount) | reads(Amount)
type Moves = List<Move> where it.size <= 12

// Returns whether there was anything to read.
fn Feed.read_as_program(self, edit seen: List<u8>, max_bytes: Int) -> Bool {
  not @is_closed and Net.read_some(@reader, edit seen, max_bytes) is :ok(count) and count > 0
}

test "a program reads each record once, at any pace, and each read is noticed" (moves: Moves) {
  set_time_limit(120s)
  var feed = Feed.open(), input = List<Record>(), whole = List<u8>(), seen = List<u8>()
  for at, move in moves {
    var has_read = false
    match move {
      :arrives(amount) => {
        record = List.filled_by(amount.bytes, place => u8(32 + (at + place) % 89))
        whole.append(record + ['\n'])
        input.push(record)
      }
      :reads(amount) => has_read = feed.read_as_program(edit seen, amount.bytes)
    }

    expect feed.refill(input, false) == has_read and not feed.is_closed
  }

  expect not feed.refill(input, true)
  while seen.size < whole.size {
    expect feed.read_as_program(edit seen, 50_000) and feed.refill(input, true)
  }

  expect seen == whole and feed.is_closed
}

table Count | lines: Size {
  one       | 1
  few       | 7
  many      | 9000
}

// Between two refills a program may do any number of things.
type Deed = arrive(Count) | reads(Amount) | writes_back(Count) | refill
type Deeds = List<Deed> where it.size <= 16

test "a program reads each record once and whole, whatever it writes to its input" (deeds: Deeds) {
  set_time_limit(120s)
  var feed = Feed.open(), input = List<Record>(), seen = List<u8>()
  for deed in deeds {
    match deed {
      :arrive(count) => for _ in 0..count.lines { input.push("record {input.size}".into_bytes()) }
      :reads(amount) => _ = feed.read_as_program(edit seen, amount.bytes)
      :writes_back(count) => {
        // A real program would be blocked in the middle of this line, and not go on to another
        // deed.
        sent = Net.write_some(feed.writer, "~\n".repeat(count.lines))
        if sent is :sent(bytes) and bytes % 2 == 1 { return }
      }
      :refill => _ = feed.refill(input, false)
    }
  }

  while not feed.is_closed {
    _ = feed.read_as_program(edit seen, 50_000)
    _ = feed.refill(input, true)
  }

  expect seen.split('\n').filter(line => line != "~".bytes).join("\n") == lines.join(input)
}
