import ./attempt { Quota }
import ./class { Program }
import ./relay { Relay }

fn explained(expected: [Str], yours: [Str], ending: Ending, unfinished: Str = "") -> Text {
  var relay = Relay.new()
  for record in expected { relay.teacher_wrote(copy record.bytes) }
  relay.teacher_finished()
  for record in yours { relay.learner_wrote(copy record.bytes) }
  relay.learner_ended(ending)
  :mistaken(mistake) = relay.verdict else panic("there's no mistake")
  explain(mistake, Turn { relay, errors: [], unfinished: copy unfinished.bytes }, 3s)
}

test "a wrong record is shown below the right one" {
  expect explained(["a", "pão\tcafé"], ["a", "pão\tcafè "], :exited(0)) == """
    Record 2 was wrong.
      expected: "pão\\tcafé"
      yours:    "pão\\tcafè "
                         ^

    """
}

test "each other kind of mistake has its own words" {
  expect explained(["a"], ["a", ""], :exited(0)) == "Record 2 was one too many.\n  yours:    \"\"\n"
  expect explained(["a"], [], :exited(0))
    == "It ended without writing record 1.\n  expected: \"a\"\n"
  expect explained(["a"], ["a"], :killed(11))
    == "It was killed by signal 11, with no records left to write.\n"
  expect explained(["ab"], [], :hung, unfinished: "a") == """
    It hung without writing record 1.
      expected: "ab"
      begun:    "a"
    It may have got further, if it was holding printed records in a buffer.
    Look for a loop that never ends,
    or for work that takes more than 3s without reading or writing.

    """
}

test "a note on a program that used up its time has no advice about loops" {
  expect explained(["a"], [], :out_of_time) == """
    It hung without writing record 1.
      expected: "a"
    It may have got further, if it was holding printed records in a buffer.
    It used up its time limit.

    """
  expect explained(["a"], ["a"], :out_of_time)
    == "It hung, with no records left to write.\nIt used up its time limit.\n"
}

test "a note speaks of a buffer just when a program was cut off with records missing" (
  ending: Ending,
) {
  (yours, is_missing) =
    each(("", true), ("a", true), ("a b", false), ("x", false), ("a b c", false))
  if yours == "a b" and ending is :exited(0) { return }  // That's no mistake.

  // The system's reason for not starting a program is quoted, and may say anything.
  text = explained(["a", "b"], yours.words().list(), ending).replace(ending.describe(), "")
  expect text.contains("may have got further, if it was holding printed records in a buffer")
    == (is_missing and ending is :hung | :out_of_time | :killed(_))
}

test "a long record is cut down to the part that differs" {
  padding = "é".repeat(5000)
  text = contrast("{padding}1{padding}".bytes, "{padding}2{padding}".bytes)
  expect text.size < 500 and text.contains("é1é") and text.contains("é2é")
}

test "any two records can be shown safely" (same: List<u8>, one: List<u8>, other: List<u8>) {
  text = contrast(same + one, same + other)
  expect text.lines().size == 3 and text.bytes.all(byte => byte == '\n' or byte >= ' ')
}

// Each word is a record.
fn reported(expected: Str, yours: Str, ending: Ending) -> Text {
  var relay = Relay.new(is_practice: true)
  for record in expected.words() { relay.teacher_wrote(copy record.bytes) }
  relay.teacher_finished()
  for record in yours.words() { relay.learner_wrote(copy record.bytes) }
  relay.learner_ended(ending)
  program = Program { command: "cat", folder: "." }
  step = Step { title: "Copy", learner: "Ana", program, understudy: program }
  report(step, Attempt.new(relay, Quota {}, 0, [])).text
}

test "a report shows each kind of mistake" {
  expect reported("1 2 3 4 5 6 7", "1 x 3 5 6 6 7", :exited(0)) == """
    Ana's practice of "Copy"
    Right: 5 of 7. Wrong: 1. Missing: 1. Extra: 1.
    Credit in class: 1.
    Record 2 was wrong.
      expected: "2"
      yours:    "x"
                 ^
    Record 4 was missing.
      expected: "4"
    Your record 6 was extra.
      yours:    "6"

    """
}

test "a report lists five mistakes, and counts the rest" {
  fifth = "Record 5 was missing.\n  expected: \"a\"\n"
  (count, rest) = each((5, ""), (6, "And 1 more.\n"), (1005, "And 1,000 more.\n"))
  expect reported("a ".repeat(count), "", :exited(0)).ends_with(fifth + rest)
}

test "right records leave nothing to fix only if the ending is clean" (ending: Ending) {
  last = match ending {
    :exited(0) => "There's nothing to fix."
    :out_of_time => "It hung.\nIt used up its time limit."
    else => "It {ending.describe()}."
  }

  expect reported("a", "a", ending).ends_with("Credit in class: 1.\n{last}\n")
}

test "the report on a program that used up its time is that of a hang, and one more line" {
  yours = each("", "a", "a b", "x b c")
  expect reported("a b", yours, :out_of_time)
    == reported("a b", yours, :hung) + "It used up its time limit.\n"
}

test "a report speaks of a buffer just when a program was cut off with any record missing" (
  ending: Ending,
) {
  (yours, is_missing) =
    each(("a", true), ("b", true), ("a b", false), ("a x", false), ("a b c", false))
  text = reported("a b", yours, ending).replace(ending.describe(), "")
  expect text.contains("may have got further, if it was holding printed records in a buffer")
    == (is_missing and ending is :hung | :out_of_time | :killed(_))
}

test "a difference that can't be seen is spelled out" {
  expect contrast("R$ 5".bytes, "R$\u{a0}5".bytes) == """
      expected: "R$ 5"
      yours:    "R$<U+00A0>5"
                   ^

    """
  expect contrast("pão".bytes, "pa\u{303}o".bytes) == """
      expected: "pão"
      yours:    "pa<U+0303>o"
                  ^

    """
  expect contrast("\u{feff}sal,1".bytes, "\u{feff}sal,2".bytes) == """
      expected: "<U+FEFF>sal,1"
      yours:    "<U+FEFF>sal,2"
                             ^

    """
}

// The ticket's characters, as ranges of code points.
const unseen: List<(Int, Int)> = [
  (0xa0, 0xa0),
  (0xad, 0xad),
  (0x300, 0x36f),
  (0x2000, 0x200f),
  (0x202f, 0x202f),
  (0x2060, 0x2060),
  (0xfeff, 0xfeff),
]

test "wherever a record is quoted, just the characters that can't be seen are spelled out" {
  (first, last) = each(unseen)
  code = each(first - 1..=last + 1)
  record = "a{Char.of(u32(code)) else panic("it's a character")}"
  spelled = "\"a<U+{code.hex(4).upper_ascii()}>"
  for text in [
    explained([record], ["b"], :exited(0)),
    explained(["b"], [record], :exited(0)),
    explained([], [record], :exited(0)),
    explained([record], [], :hung),
    explained(["b"], [], :hung, unfinished: record),
    listing([copy record.bytes]),
    reported(record, "b", :exited(0)),
    reported("b", record, :exited(0)),
    reported(record, "", :exited(0)),
    reported("", record, :exited(0)),
  ] {
    expect text.contains(spelled) == (first <= code <= last)
  }

  // The mark is under the first difference, whether that's the character or comes after it.
  if not (first <= code <= last) { return }
  (right, marked) = each(("{record}1", "2"), ("ab2", "<U+"))
  [_, yours, mark] = contrast(right.bytes, "{record}2".bytes).lines() else panic("it's three lines")
  expect yours[mark.size - 1..].starts_with(marked)
}
