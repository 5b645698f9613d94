// Runs a tester of the user's own, for `claim`.
import exec
import ./claims { Held }
import ./command { CannotRun, CommandLine }

// Runs the tester with this program's output, and returns its exit code as a shell would.
pub fn run(tester: CommandLine, held: Held) -> u8 {
  tester.with_copy(held.bytes, (command, start) => {
    options = exec.Start {
      ..start,
      output: :inherit,
      error: :inherit,
      env: [
        exec.Variable { name: "SHELF_PARENT", value: "{held.input}" },
        exec.Variable { name: "SHELF_CHECKPOINT", value: held.checkpoint },
      ],
    }

    result = exec.run(command, options) catch e {
      if e.result.code() < 0 { fail CannotRun { program: tester.program, cause: e.reason } }
      e.result
    }

    code = u8(result.code())
    if result.complete { return code }
    Log.line("shelf: the tester left a process running, which was killed")
    max(code, 1)
  })
}
