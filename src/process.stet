// Starts one of the class's programs, and keeps track of its three streams.
import exec
import ./class { Program }
import ./lines { Record, Splitter }
import ./relay { Ending }

// Enough for a traceback, however much the program prints before it.
const kept_error_bytes = 4096

pub data Process {
  // How many records of its input it has been sent.
  sent: Size = 0,
  is_input_full: Bool = false,
  output: Splitter = Splitter.new(),
  // The end of what it has written to standard error.
  errors: List<u8> = [],
  // How long it has kept the class waiting, since it last took input or wrote a record.
  idle: Duration = 0s,
}

pub fn Process.add_errors(edit self, bytes: [u8]) {
  @errors.extend(bytes)
  if @errors.size > kept_error_bytes { @errors.remove_range(0, @errors.size - kept_error_bytes) }
}

// `memory` limits each of the program's processes, in bytes.
pub fn start(program: Program, memory: Int?) -> exec.StartResult {
  // A crash is routine here, and shouldn't leave a core file.
  var limits: List<exec.ResourceLimit> = [exec.ResourceLimit { resource: :core, soft: 0, hard: 0 }]
  if memory is some(bytes) {
    limits.push(exec.ResourceLimit { resource: :heap, soft: bytes, hard: bytes })
  }

  options = exec.Start {
    input: :pipe,
    output: :pipe,
    error: :pipe,  // A learner's traceback is private.
    folder: program.folder,
    limits,
    // Whatever the program starts ends with it, even if it detaches or the runner is killed.
    group: :tree(0s),
    // Otherwise the right records that a Python program printed before it hung would die with it.
    settings: [exec.EnvVar { name: "PYTHONUNBUFFERED", value: "1" }],
  }

  exec.start(exec.any_program("/bin/sh", ["-c", "--", program.command]), options)
}

pub fn ending_of(result: exec.RunResult) -> Ending {
  match result.status {
    // What it left behind was killed, and may have had more to write.
    :exited(0) if not result.complete => :left_running
    :exited(code) => :exited(code)
    :killed(signal) => :killed(signal)
    :failed(reason) => :not_started("{reason}")
    :not_runnable => :not_started("/bin/sh isn't a program")
    // The runner only stops a program that's still being judged if it has hung.
    :canceled | :needs_terminal => :hung
    :timed_out | :too_large => panic("no program is given a limit on its total time or output")
  }
}
