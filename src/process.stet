// Starts one of the class's programs, and keeps track of its three streams.
import exec
import ./attempt { Quota }
import ./class { Program }
import ./feed { Feed }
import ./lines { Record, Splitter }
import ./relay { Ending }
import ./scheduler { Tally }
import ./stopwatch { Stopwatch }

// Enough for a traceback, however much the program prints before it.
const kept_error_bytes = 4096

// Runs the command in $1 in a session of its own, where there's no /dev/tty by which to reach the
// class's screen or keyboard. A Start can ask for a session or for a tree, but not for both. The
// `exit` keeps this shell from becoming setsid, which as a group's leader would fork and not wait.
const without_terminal = `setsid /bin/sh -c -- "$1"; exit`

pub data Process {
  // This is none if there was no pipe to be had, and so it never started.
  input: Feed?,
  has_read: Bool = false,
  output: Splitter = Splitter.new(),
  output_bytes: Int = 0,
  // This is only counted for a learner who's practicing.
  quota: Quota = Quota {},
  // The end of what it has written to standard error.
  errors: List<u8> = [],
  // How long it has kept the class waiting, since it last took input or wrote a record.
  idle: Stopwatch = Stopwatch.new(),
  // How long that clock's start is put off, to make up for its understudy having started sooner.
  grace: Duration = 0s,
  // How long it has taken over its whole step. This only runs for a learner with a time limit.
  total: Stopwatch = Stopwatch.new(),
  // Whether it has been reading or writing faster than the runner in this tick.
  is_runner_behind: Bool = false,
  // How long it has run while its input was still coming.
  early: Stopwatch = Stopwatch.new(),
  // The work that the looks have caught it doing, for all three clocks.
  caught: Tally = Tally.new(),
  // What a learner's program has written, and then how it ended, wait here to be heard for as long
  // as it's ahead of the teacher's version.
  backlog: Deque<List<u8>> = Deque(),
  ending: Ending? = none,
  // When its last process was gone.
  ended: MonotonicTime? = none,
}

pub fn Process.add_errors(edit self, bytes: [u8]) {
  @errors.extend(bytes)
  if @errors.size > kept_error_bytes { @errors.remove_range(0, @errors.size - kept_error_bytes) }
}

// `memory` limits each of the program's processes, in bytes.
pub fn start(program: Program, memory: Int?) -> (Process, exec.StartResult) {
  input = Feed.open() catch reason { return (Process { input: none }, :failed(reason)) }

  // A crash is routine here, and shouldn't leave a core file.
  var limits: List<exec.ResourceLimit> = [exec.ResourceLimit { resource: :core, soft: 0, hard: 0 }]
  if memory is some(bytes) {
    limits.push(exec.ResourceLimit { resource: :heap, soft: bytes, hard: bytes })
  }

  options = exec.Start {
    input: :conn(input.programs_end()),
    output: :pipe,
    error: :pipe,  // A learner's traceback is private.
    folder: program.folder,
    limits,
    // Whatever the program starts ends with it, even if it detaches or the runner is killed.
    group: :tree(0s),
    // Otherwise the right records that a Python program printed before it hung would die with it.
    settings: [exec.EnvVar { name: "PYTHONUNBUFFERED", value: "1" }],
  }

  command = exec.any_program("/bin/sh", ["-c", "--", without_terminal, "sh", program.command])
  (Process { input }, exec.start(command, options))
}

pub fn ending_of(result: exec.RunResult) -> Ending {
  match result.status {
    // What it left behind was killed, and may have had more to write.
    :exited(0) if not result.complete => :left_running
    // This is how the shell that waits for the program reports one of the usual signals.
    :exited(code) if code is 129..=159 => :killed(code - 128)
    :exited(code) => :exited(code)
    :killed(signal) => :killed(signal)
    :failed(reason) => :not_started("{reason}")
    :not_runnable => :not_started("/bin/sh isn't a program")
    // The runner only stops a program that's still being judged if it has hung.
    :canceled | :needs_terminal => :hung
    :timed_out | :too_large => panic("the runner applies its limits on time and output itself")
  }
}

test ending_of {
  exec.RunResult { status: :exited(0), complete: true }  => :exited(0)
  exec.RunResult { status: :exited(0), complete: false } => :left_running
  exec.RunResult { status: :exited(128) }                => :exited(128)
  exec.RunResult { status: :exited(139) }                => :killed(11)
  exec.RunResult { status: :exited(255) }                => :exited(255)
  exec.RunResult { status: :killed(9) }                  => :killed(9)
}
