// Runs a tester of the user's own, for `claim`.
import exec
import net
import ./claims { Held }
import ./command { CannotRun, CommandLine }
import ./ending { complain, left_running, time_to_finish }
import ./job
import ./shield
import ./usher

// Scripts use the lower descriptors for files of their own.
const claim_descriptor = 10

// Runs the tester with this program's output, and returns its exit code as a shell would.
pub fn run(tester: CommandLine, held: Held) -> u8 {
  // The tree keeps this open, so the claim outlasts its processes even if this one is killed.
  lock = held.share()

  // Only the tester is canceled. It may use up all the time that a canceled task has for its
  // cleanup, and its copy's folder still has to be removed.
  shield.hold_back_cancel(cancel => {
    tester.with_copy(held.bytes, (command, start) => {
      options = start_options(start, held, lock)
      shield.let_through(cancel, () => run_command(tester.program, command, options))
    })
  })
}

fn start_options(start: exec.Start, held: Held, lock: net.Conn) -> exec.Start {
  exec.Start {
    ..start,
    output: :inherit,
    error: :inherit,
    extra_fds: [lock.id()],
    first_extra_fd: claim_descriptor,
    env: [
      exec.Variable { name: "SHELF_PARENT", value: "{held.input}" },
      exec.Variable { name: "SHELF_CHECKPOINT", value: held.checkpoint },
    ],
  }
}

fn run_command(program: Str, command: Command, options: exec.Start) -> u8 {
  if usher.open_terminal() is some(terminal) { return job.run(terminal, command, options) }

  result = exec.run(command, options, stop: exec.StopOptions { grace: time_to_finish }) catch e {
    if e.result.code() < 0 { fail CannotRun { program, cause: e.reason } }
    e.result
  }

  code = u8(result.code())
  if result.complete { code } else { complain(code, left_running) }
}
