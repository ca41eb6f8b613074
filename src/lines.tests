table Piece | text: Str {
  letter    | "a"
  accent    | "ç"
  lf        | "\n"
  cr_lf     | "\r\n"
}

fn records_of(texts: [Str]) -> List<Record> { texts.map(text => copy text.bytes) }

test "the records are the text's lines, wherever its chunks end" (pieces: List<Piece>, size: u8) {
  text = pieces.map(piece => piece.text).join("")
  var splitter = Splitter.new(), records = List<Record>()
  for chunk in text.bytes.chunks(Int(size) + 1) { records.append(splitter.add(chunk)) }
  if splitter.end_line() is some(last) { records.push(last) }
  expect records == records_of(text.lines())
}

test "a line isn't a record until it has ended" {
  var splitter = Splitter.new()
  expect splitter.add("12\n1") == records_of(["12"])
  expect splitter.add("3").is_empty()
  expect splitter.end_line() == copy "13".bytes
  expect splitter.end_line() is none
}

test "only the CR just before a line's end is dropped" {
  var splitter = Splitter.new()
  expect splitter.add("\ra\rb\r\r\n\r\nc\r") == records_of(["\ra\rb\r", ""])
  expect splitter.end_line() == copy "c".bytes
}

test "a batch stops once it's large enough, but never cuts a record" {
  records = records_of(["ab", "", "cdef", "g"])
  expect join(first_batch(records, 1)) == "ab\n".bytes
  expect join(first_batch(records, 5)) == "ab\n\ncdef\n".bytes
  expect first_batch(records, 99) == records
}
