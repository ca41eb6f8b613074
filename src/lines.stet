// Turns the bytes of a pipe into records, and records into bytes.

// One line, without its line ending.
pub type Record = List<u8>

pub spec fn as_lines(records: [List<u8>]) -> [u8] { records.flat_map(record => record + ['\n']) }

pub fn join(records: [Record]) -> List<u8> {
  claim result == as_lines(records)

  var bytes = List<u8>()
  for record in records {
    bytes.extend(record)
    bytes.push('\n')
  }

  bytes
}

// Returns the first records, up to the one that brings their lines to `target_bytes`.
pub fn first_batch(records: [Record], target_bytes: Size) -> [Record] {
  claim result.size <= records.size and result == records[..result.size]
  claim result.is_empty() == records.is_empty()

  var bytes = 0
  for at, record in records {
    bytes += record.size + 1
    if bytes >= target_bytes { return records[..=at] }
  }

  records
}

// Collects a stream's chunks, which may end anywhere, into whole lines.
pub type Splitter { pub readonly unfinished: List<u8> = [] }
  // A line that has ended is never held back.
  claim not @unfinished.has('\n')

pub fn Splitter.new() -> Splitter { Splitter {} }

spec fn without_cr(line: [u8]) -> [u8] {
  if line.last() == '\r' { line[..line.size - 1] } else { line }
}

// Returns the records that `chunk` completes. A line may end in CR LF, as Python's csv module's do.
pub fn Splitter.add(edit self, chunk: [u8]) -> List<Record> {
  claim every record in result { not record.has('\n') }

  // The records are the stream's lines, and all that's left out is a CR at the end of one.
  claim any ended: List<Record> {
    as_lines(ended) + @unfinished == old @unfinished + chunk
      and result == ended.map(line => without_cr(line))
  }

  var records = @cut_lines(chunk)
  for edit record in records {
    if record.last() == '\r' { record.pop() }
  }

  records
}

fn Splitter.cut_lines(edit self, chunk: [u8]) -> List<Record> {
  // No byte is lost, repeated or moved.
  claim as_lines(result) + @unfinished == old @unfinished + chunk

  // The stream is cut at every line feed.
  claim every record in result { not record.has('\n') }

  var records = List<Record>()
  for byte in chunk {
    if byte == '\n' { records.push(replace(edit @unfinished, [])) } else { @unfinished.push(byte) }
  }

  records
}

// Returns the line that has been begun, if any, as though it had just been ended.
pub fn Splitter.end_line(edit self) -> Record? {
  claim @unfinished.is_empty() and (result is none) == (old @unfinished).is_empty()
  claim if result is some(record) { record == without_cr(old @unfinished) }

  if @unfinished.is_empty() { return none }
  var records = @add("\n")
  records.pop()
}
