// Runs a tester of the user's own, for `claim`.
import exec
import io
import tasks
import ./claims { Held }
import ./command { CannotRun, CommandLine }
import ./ending { complain, left_running, time_to_finish }
import ./job
import ./usher

// Scripts use the lower descriptors for files of their own.
const claim_descriptor = 10

const stopping = tasks.Notify.new()

// Runs the tester with this program's output, and returns its exit code as a shell would.
pub fn run(tester: CommandLine, held: Held) -> u8 {
  // The tree keeps this open, so the claim outlasts its processes even if this one is killed.
  lock = held.share()
  with_lasting_copy(tester, held.bytes, (command, start) => {
    options = exec.Start {
      ..start,
      output: :inherit,
      error: :inherit,
      extra_fds: [lock.id()],
      first_extra_fd: claim_descriptor,
      env: [
        exec.Variable { name: "SHELF_PARENT", value: "{held.input}" },
        exec.Variable { name: "SHELF_CHECKPOINT", value: held.checkpoint },
      ],
    }

    if usher.open_terminal() is some(terminal) { return job.run(terminal, command, options) }

    result = exec.run(command, options, stop: exec.StopOptions { grace: time_to_finish }) catch e {
      if e.result.code() < 0 { fail CannotRun { program: tester.program, cause: e.reason } }
      e.result
    }

    code = u8(result.code())
    if result.complete { code } else { complain(code, left_running) }
  })
}

// Like `with_copy`, but a cancel only reaches `run`. The tester may use up all the time that a
// canceled task has for its cleanup, and the folder still has to be removed.
fn with_lasting_copy<E>(
  tester: CommandLine,
  input: [u8],
  run: fn(Command, exec.Start) -> u8 fails E | io.Error,
) -> u8 {
  stopping.watch(
    watch => tasks.cancel_when(
      () => tasks.uncanceled(forever, () => tester.with_copy(input, (command, start) => {
        tasks.cancel_when(() => run(command, start), () => { _ = watch.wait() })
      })),
      () => {
        _ = tasks.sleep(forever)
        stopping.wake_all()
      },
    )
  )
}
