type Index = Int where 0 <= it < 50

test "shrinking leaves just the items that the mistake needs" (
  first: Index,
  more: List<Index>,
  suspect: u8,
) {
  items = List.filled_by(50, at => at)
  needed = items.filter(item => item == first or more.has(item))
  var smallest = copy items
  shrink(items, suspect, candidate => {
    expect 0 < candidate.size < smallest.size and candidate.is_sorted()
    if not needed.all(item => candidate.has(item)) { return :reject }
    smallest = copy candidate
    :accept
  })

  expect smallest == needed
}

test "shrinking stops when it's told to" {
  var attempts = 0
  shrink([1, 2, 3, 4], each(0, 4), _ => {
    attempts += 1
    :give_up
  })

  expect attempts == 1
}

test "two crashes are alike if they end with the same words" {
  expect last_message("debug\nbad price at line 40\n") == last_message("bad price at line 1")
  expect last_message("Traceback\nKeyError\n") != last_message("Traceback\nValueError\n")
}
