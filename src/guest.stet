// Runs a tester of the user's own, for `claim`.
//
// None of the tester's processes may outlive its claim. So it runs in a *tree*: a process group of
// its own, under a watcher from the runtime (stet-exec) that kills whatever is left in it when its
// leader or `claim` ends. There are two routes:
//
//     no terminal   claim -> watcher -> tester            `run_without_terminal`, below
//     a terminal    claim -> watcher -> usher -> tester   job.stet, and usher.stet
//
// A tree is out of reach of the user's shell, and only a member can give it the terminal. So on the
// second route the usher, a second copy of this program, leads the tree and takes the terminal for
// it. A `Job` in `claim` says when, and passes keys and stops between the tree and the shell.
//
// Who stops what:
//
// - The tester exits, and leaves a process running. The watcher kills that, or the usher does if
//   there is one, and `claim` complains of it.
// - `claim` gets SIGINT, SIGTERM or SIGHUP, and `main` cancels it. `exec.run` or `Job.stop` sends
//   the tree SIGTERM, and kills it after `time_to_finish`. Then the tester's copy is removed.
// - Ctrl-C is typed while the tester has the terminal, so only the tree gets SIGINT. The usher
//   tells `claim`, which interrupts its own group. It goes on as above, but sends no SIGTERM.
// - Ctrl-Z stops whichever of the two has the terminal, and the `Job` stops the other. At `fg` it
//   resumes the tree.
// - The tester needs the terminal, and `claim` is in the background. If `claim` can't stop until
//   `fg`, `Job.stop` ends the tester, and `claim` fails.
// - `claim` gets SIGKILL or a second Ctrl-C. The watcher kills the tree at once, and the claim
//   lasts until that's done.
import exec
import io
import net
import system
import ./claims { Held }
import ./command { CannotRun, CommandLine }
import ./job
import ./shield
import ./usher

// After a signal, the tester's processes have this long before they're killed.
pub const time_to_finish = 5s

// Scripts use the lower descriptors for files of their own.
const claim_descriptor = 10

// Both routes end with this. `code` is the tester's exit code, as a shell would give it.
pub data Ending { code: u8, complaint: Text? = none }

pub const left_running = "the tester left a process running, which was killed"

// Runs the tester with this program's output, and returns its exit code as a shell would.
pub fn run(tester: CommandLine, held: Held) -> u8 {
  // The tree keeps this open, so the claim outlasts its processes even if this one is killed.
  lock = held.share()

  // Only the tester is canceled. It may use up all the time that a canceled task has for its
  // cleanup, and its copy's folder still has to be removed.
  shield.hold_back_cancel(cancel => {
    tester.with_copy(held.bytes, (command, start) => {
      options = start_options(start, held, lock)
      shield.let_through(cancel, () => run_command(tester.program, command, options))
    })
  })
}

fn start_options(start: exec.Start, held: Held, lock: net.Conn) -> exec.Start {
  exec.Start {
    ..start,
    output: :inherit,
    error: :inherit,
    extra_fds: [lock.id()],
    first_extra_fd: claim_descriptor,
    env: [
      exec.Variable { name: "SHELF_PARENT", value: "{held.input}" },
      exec.Variable { name: "SHELF_CHECKPOINT", value: held.checkpoint },
    ],
  }
}

fn run_command(program: Str, command: Command, options: exec.Start) -> u8 {
  ending = match usher.open_terminal() {
    some(terminal) => job.run(terminal, command, options)
    none => run_without_terminal(program, command, options)
  }

  // A complaint makes it a failure, even if the tester exited with 0.
  complaint = ending.complaint else return ending.code
  io.report(max(ending.code, 1), "shelf: {system.unquoted_line(complaint)}")
}

fn run_without_terminal(program: Str, command: Command, options: exec.Start) -> Ending {
  result = exec.run(command, options, stop: exec.StopOptions { grace: time_to_finish }) catch e {
    if e.result.code() < 0 { fail CannotRun { program, cause: e.reason } }
    e.result
  }

  Ending { code: u8(result.code()), complaint: if result.complete { none } else { left_running } }
}
