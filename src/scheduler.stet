// Asks Linux what a program's processes are doing.
//
// Linux also counts how long each thread has waited for a processor. But it adds a wait only once
// that's over, and forgets it when the thread ends, as a shell script's commands do all the time.
import io
import unix

// The unit of the times in /proc/PID/stat.
const clock_tick = 10ms

// `work` is the processor time that a program has had so far. `wanted` is how many processors it
// could be using at this moment, which is 0 if all of it is asleep or blocked.
pub data Usage { work: Duration, wanted: Size }

data Stat { parent: Int, work: Duration }
data Thread { id: Int, is_ready: Bool, processors: List<Int>, children: List<Int> }

// The work that a program's threads were caught doing. Linux forgets the work of a child that
// nothing waits for, so without this an endless loop of those would seem to get no processor.
pub type Tally { by_thread: Map<Int, Duration> = Map(), total: Duration = 0s }

pub fn Tally.new() -> Tally { Tally {} }

fn Tally.add(edit self, pid: Int, thread: Int) {
  times = io.read("/proc/{pid}/task/{thread}/schedstat") catch _ { return }
  nanoseconds = times.cut(' ').0.to_int() else return
  edit known = @by_thread.get_or_insert(thread, 0s)
  more = max(1us * (nanoseconds / 1000) - known, 0s)
  known += more
  @total += more
}

// Covers all the processes of a child that was started as a tree. Returns none if Linux won't say.
pub fn usage_of(child: Int, edit caught: Tally) -> Usage? {
  // The child's parent is the process that keeps the tree, and adopts the orphans in it.
  keeper = (try read_stat(child)).parent
  var pending: List<Int> = [keeper], seen = Set.of([keeper])
  var work = 0s, ready = 0, processors = Set<Int>()
  while pending.pop() is some(pid) {
    (some(stat), some(threads)) = (read_stat(pid), read_threads(pid)) else {
      if pid == keeper { return none }

      // It has just ended, so the program isn't asleep.
      ready += 1
      continue
    }

    work += stat.work
    for thread in threads {
      if thread.is_ready {
        ready += 1
        processors.extend(thread.processors)
        caught.add(pid, thread.id)
      }

      for born in thread.children {
        if not seen.has(born) { pending.push(born) }
        seen.add(born)
      }
    }
  }

  // Each of these may be too little, and neither too much.
  Usage { work: max(work, caught.total), wanted: min(ready, max(processors.size, 1)) }
}

// The processor time that the runner itself has had.
pub fn own_work() -> Duration { 1us * (Process.read_clock(:thread) / 1000) }

// The work includes that of the process's finished threads, and of the children that it waited for.
fn read_stat(pid: Int) -> Stat? {
  stat = io.read("/proc/{pid}/stat") catch _ { return none }

  // The fields follow the process's name, which may have anything in it.
  fields = (try stat.cut_last(')').1).words().list()
  var ticks = 0
  for at in 11..=14 { ticks += try (try fields.get(at)).to_int() }
  Stat { parent: try (try fields.get(1)).to_int(), work: clock_tick * ticks }
}

fn read_threads(pid: Int) -> List<Thread>? {
  var threads = List<Thread>()
  for name in io.list_names("/proc/{pid}/task") catch _ { return none } {
    threads.push(try read_thread(pid, try name.to_int()))
  }

  threads
}

fn read_thread(pid: Int, id: Int) -> Thread? {
  children = io.read("/proc/{pid}/task/{id}/children") catch _ { return none }
  status = io.read("/proc/{pid}/task/{id}/status") catch _ { return none }
  Thread {
    id,
    is_ready: (try field(status, "State")).starts_with("R"),
    processors: try numbers_in(try field(status, "Cpus_allowed_list")),
    children: children.words().filter_map(word => word.to_int()),
  }
}

fn field(status: [u8], name: Str) -> [u8]? { (try status.cut_bytes("\n{name}:\t").1).cut('\n').0 }

// Reads a list such as "0-2,5".
fn numbers_in(ranges: [u8]) -> List<Int>? {
  var numbers = List<Int>()
  for range in ranges.split(',') {
    (first, last) = range.cut('-')
    for number in (try first.to_int())..=(try (last else first).to_int()) { numbers.push(number) }
  }

  numbers
}
