// Turns the bytes of a pipe into records, and records into bytes.

// One line, without its line ending.
pub type Record = List<u8>

spec fn as_lines(records: [List<u8>]) -> [u8] { records.flat_map(record => record + ['\n']) }

pub fn join(records: [Record]) -> List<u8> {
  claim result == as_lines(records)

  var bytes = List<u8>()
  for record in records {
    bytes.extend(record)
    bytes.push('\n')
  }

  bytes
}

// Returns the first records, up to the one that brings their lines to `target_bytes`.
pub fn first_batch(records: [Record], target_bytes: Size) -> [Record] {
  claim result.size <= records.size and result == records[..result.size]
  claim result.is_empty() == records.is_empty()

  var bytes = 0
  for at, record in records {
    bytes += record.size + 1
    if bytes >= target_bytes { return records[..=at] }
  }

  records
}

// Collects a stream's chunks, which may end anywhere, into whole lines.
pub type Splitter { pub readonly unfinished: List<u8> = [] }

pub fn Splitter.new() -> Splitter { Splitter {} }

// Returns the records that `chunk` completes. A line may end in CR LF, as Python's csv module's do.
pub fn Splitter.add(edit self, chunk: [u8]) -> List<Record> {
  var records = @cut_lines(chunk)
  for edit record in records {
    if record.last() == '\r' { record.pop() }
  }

  records
}

fn Splitter.cut_lines(edit self, chunk: [u8]) -> List<Record> {
  // No byte is lost, repeated or moved.
  claim as_lines(result) + @unfinished == old @unfinished + chunk

  var records = List<Record>()
  for byte in chunk {
    if byte == '\n' { records.push(replace(edit @unfinished, [])) } else { @unfinished.push(byte) }
  }

  records
}

// Returns the line that has been begun, if any, as though it had just been ended.
pub fn Splitter.end_line(edit self) -> Record? {
  if @unfinished.is_empty() { return none }
  var records = @add("\n")
  records.pop()
}
