import system { FakeDisk }
import ./fake_proc { add_process, add_thread }

with Fs, Disk, FileInfo, FileControl = FakeDisk.new()

// Process 3 is the child, and 2 keeps its tree.
fn add_tree(orphans: Str = "", children: Str = "") {
  add_process(2, 1)
  add_thread(2, 2, "S (sleeping)", children: "3 {orphans}")
  add_process(3, 2, "1 2 30 40")
  add_thread(3, 3, "S (sleeping)", children: children)
}

fn first_look() -> Usage? {
  var caught = Tally.new()
  usage_of(3, edit caught)
}

test "a program's work includes its orphans', and that of the children of any thread" {
  add_tree(orphans: "4 ")
  add_process(4, 2, "100 0 0 0")
  add_thread(4, 4, each("D (disk sleep)", "T (stopped)", "Z (zombie)"))
  add_thread(4, 5, "S (sleeping)", children: "6 ")
  for pid in [6, 7] {
    add_process(pid, 4, "1000 0 0 0")
    add_thread(pid, pid, if pid == 6 { "S (sleeping)" } else { "R (running)" })
  }

  expect first_look() == Usage { work: 11_730ms, wanted: 0 }
}

test "a program wants a processor for each thread that's ready, if it may use so many" {
  (processors, wanted) = each(("2", 1), ("0,2", 2), ("0-1,4-7", 3))
  add_tree()
  for id in 4..7 { add_thread(3, id, "R (running)", processors) }
  expect first_look()?.wanted == wanted
}

test "a program whose child has just ended isn't asleep" {
  add_tree(children: "4 ")
  expect first_look()?.wanted == 1
}

test "nothing is known without /proc, or without its lists of children" {
  expect first_look() is none
  add_tree()
  io.remove("/proc/2/task/2/children")
  expect first_look() is none
}

test "the work of children that nothing waits for is remembered, once" {
  var caught = Tally.new()
  for (child, nanoseconds, work) in [
    (4, 500_000_000, 730ms),
    (4, 900_000_000, 900ms),
    (5, 200_000_000, 1100ms),
  ] {
    add_tree(children: "{child} ")
    add_process(child, 3)
    add_thread(child, child, "R (running)")
    io.save("/proc/{child}/task/{child}/schedstat", "{nanoseconds} 7 7\n")
    expect usage_of(3, edit caught)?.work == work
  }
}
