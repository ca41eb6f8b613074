type Width = Int where 1 <= it <= 4
type Share = Int where 0 <= it <= 10

// In each 100ms a program is asleep, or gets some tenths of each processor that it wants.
type Spell = asleep | busy(Width, Share)

test "the time counted is what the program would have taken alone" (spells: List<Spell>) {
  var watch = Stopwatch.new(), work = 7s, alone = 0s
  watch.look(Usage { work, wanted: 1 })
  for spell in spells {
    watch.run(100ms)
    match spell {
      :asleep => {
        alone += 100ms
        watch.look(Usage { work, wanted: 0 })
      }
      :busy(width, share) => {
        alone += 10ms * share
        work += 10ms * share * width
        watch.look(Usage { work, wanted: width })
      }
    }
  }

  expect watch.counted == alone and watch.excused() == 100ms * spells.size - alone
}

test "work that one look misses isn't counted twice" {
  var watch = Stopwatch.new()
  for work in [500ms, 0s, 510ms] {
    watch.run(1s)
    watch.look(Usage { work, wanted: 1 })
  }

  expect watch.counted == 10ms
}

test "while a program may have been left waiting, its work counts and its sleep doesn't" {
  var watch = Stopwatch.new()
  watch.look(Usage { work: 0s, wanted: 1 })
  watch.run_for_work(1s)
  watch.look(Usage { work: 300ms, wanted: each(0, 1) })
  expect watch.counted == 300ms
}
