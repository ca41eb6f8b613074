fn Difference.text(self) -> Text {
  "{@kind} {1 + if @kind is :extra { @at.learner } else { @at.teacher }}"
}

// Each letter is a record.
fn mistakes_in(expected: Str, yours: Str) -> Text {
  found = compare(records_of(expected.bytes), records_of(yours.bytes))
  found.first_mistakes.map(mistake => mistake.text()).join(", ")
}

fn records_of(letters: [u8]) -> List<Record> { letters.map(letter => List.filled(1, letter)) }

test mistakes_in {
  "", ""               => ""
  "abc", "abc"         => ""
  "ab", ""             => "missing 1, missing 2"
  "", "ab"             => "extra 1, extra 2"
  "1234567", "1x35667" => "wrong 2, missing 4, extra 6"
  "abcdefg", "bacfedg" => "missing 1, extra 2, wrong 4, wrong 6"
  "abcd", "xd"         => "wrong 1, missing 2, missing 3"
  "ad", "xyzd"         => "wrong 1, extra 2, extra 3"
  "abcdefg", "xy"      => "wrong 1, wrong 2, missing 3, missing 4, missing 5"
}

test "20 records can be skipped from either output, and no more" {
  total = each(20, 21)
  teachers = each(0, total)
  expected = records_of("{"t".repeat(teachers)}=".bytes)
  yours = records_of("{"l".repeat(total - teachers)}=".bytes)
  expect compare(expected, yours).right == if total == 20 { 1 } else { 0 }
}

// The rule as README.md words it. Returns the number right, and every mistake.
fn model(expected: [u8], yours: [u8]) -> (Int, List<Text>) {
  var right = 0, mistakes = List<Text>(), t = 0, l = 0
  while t < expected.size and l < yours.size {
    if expected[t] == yours[l] {
      right += 1
      t += 1
      l += 1
      continue
    }

    var level = List<(Int, Int)>()
    for a, theirs in expected[t..] {
      for b, mine in yours[l..] {
        if a + b <= 20 and theirs == mine { level.push((a, b)) }
      }
    }

    (down, across) = level.min_by(((a, b)) => (a + b, max(a, b), -a)) else (1, 1)
    for n in 1..=max(down, across) {
      mistakes.push(
        if n > down {
          "extra {l + n}"
        } else if n > across {
          "missing {t + n}"
        } else {
          "wrong {t + n}"
        }
      )
    }

    t += down
    l += across
  }

  for at in t..expected.size { mistakes.push("missing {at + 1}") }
  for at in l..yours.size { mistakes.push("extra {at + 1}") }
  (right, mistakes)
}

test "any two outputs are compared by the rule" (one: List<u8>, other: List<u8>) {
  // Few kinds of record make for ties, and many for long skips.
  kinds: u8 = each(2, 5, 60)
  (expected, yours) = (one.map(byte => byte % kinds), other.map(byte => byte % kinds))
  found = compare(records_of(expected), records_of(yours))
  (right, mistakes) = model(expected, yours)
  expect found.right == right
  expect found.wrong == mistakes.count(mistake => mistake.starts_with("wrong"))
  expect found.missing == mistakes.count(mistake => mistake.starts_with("missing"))
  expect found.extra == mistakes.count(mistake => mistake.starts_with("extra"))
  expect found.first_mistakes.map(mistake => mistake.text()) == mistakes.first_items(5)
}
