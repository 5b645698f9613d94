// A command that the user supplied, and the way that it's given an input.
import exec
import io
import shlex

pub type CommandLine { pub readonly program: Text, arguments: List<Text> }

// Splits the line by a shell's rules for quotes, though no shell runs it.
pub CommandLine is Shown, FromText {
  fn text(self) -> Text {
    ([copy @program] + @arguments).map(word => shlex.quote(word)).join(" ")
  }

  fn read(text: Str) -> CommandLine? {
    words = try shlex.split(text)
    CommandLine { program: try words.first(), arguments: copy words[1..] }
  }
}

pub data CannotRun { program: Text, cause: exec.FailureCause }

pub CannotRun is Shown {
  fn text(self) -> LogLine {
    if @cause is :output_incomplete { return "{@program} left a process running, which was killed" }
    "can't run {@program}: {@cause}"
  }
}

// Saves the input as `file`, and returns a command that has that path in place of each {} and reads
// it as standard input. The file is written afresh each time, in case the last run changed it.
pub fn CommandLine.prepare(self, file: Path, input: [u8]) -> (Command, exec.Start) {
  io.save(file, input, durable: false)
  path = io.real_path(file)  // It has to be absolute, since the command may change folder.
  command = exec.any_program(@program, @arguments.map(word => word.replace("\{}", path)))

  // In a tree, all that the command starts ends with it, even if this process is killed.
  (command, exec.Start { input: :file(file, :read), group: :tree(0s) })
}

// Runs the command with this program's output, and returns its exit code as a shell would.
pub fn CommandLine.run_to_end(self, file: Path, input: [u8], take env: List<exec.Variable>) -> u8 {
  (command, start) = @prepare(file, input)
  result = exec.run(command, exec.Start {
    ..start,
    output: :inherit,
    error: :inherit,
    env,
  }) catch e {
    fail CannotRun { program: @program, cause: e.reason }
  }

  u8(result.code())
}
