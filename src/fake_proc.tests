// Puts processes in the /proc of a fake disk.
import io

// `ticks` has its user and system time, and then those of the children that it waited for.
pub fn add_process(pid: Int, parent: Int, ticks: Str = "0 0 0 0") {
  io.make_folders("/proc/{pid}/task")
  io.save("/proc/{pid}/stat", "{pid} (a) R 1 (b) S {parent} 1 1 0 -1 0 9 9 9 9 {ticks} 20 0 1\n")
}

pub fn add_thread(pid: Int, id: Int, state: Str, processors: Str = "0", children: Str = "") {
  folder: Path = "/proc/{pid}/task/{id}"
  io.make_folders(folder)
  io.save("{folder}/children", children)
  io.save(
    "{folder}/status",
    "Name:\tState:\tR\nState:\t{state}\nCpus_allowed_list:\t{processors}\n",
  )
}

// From now on, each of a FakeExec's first children is always waiting for a processor.
pub fn starve_children() {
  add_process(2, 1)
  add_thread(2, 2, "R (running)")
  for pid in 4_000_000..4_000_008 { add_process(pid, 2) }
}
