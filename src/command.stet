// A command that the user supplied, and the way that it's given an input.
import exec
import io
import shlex

pub type CommandLine { pub readonly program: Text, arguments: List<Text> }

// Splits the line by a shell's rules for quotes, though no shell runs it.
pub CommandLine is Shown, FromText {
  fn text(self) -> Text {
    ([copy @program] + @arguments).map(word => shlex.quote(word)).join(" ")
  }

  fn read(text: Str) -> CommandLine? {
    words = try shlex.split(text)
    CommandLine { program: try words.first(), arguments: copy words[1..] }
  }
}

pub data CannotRun { program: Text, cause: exec.FailureCause }

pub CannotRun is Shown {
  fn text(self) -> LogLine { "can't run {@program}: {@cause}" }
}

// Calls `run` with a command that has the path of a copy of the input in place of each {}, and
// reads that as standard input. The copy is alone in a new folder, which is removed afterward.
pub fn CommandLine.with_copy<T: Owned, E>(
  self,
  input: [u8],
  run: fn(Command, exec.Start) -> T fails E | io.Error,
) -> T {
  io.with_temp_folder(folder => {
    file: Path = "{folder}/input"
    io.save(file, input, durable: false)
    path = io.real_path(file)  // It has to be absolute, since the command may change folder.
    command = exec.any_program(@program, @arguments.map(word => word.replace("\{}", path)))

    // In a tree, all that the command starts ends with it, even if this process is killed.
    run(command, exec.Start { input: :file(file, :read), group: :tree(0s) })
  })
}

// Starts a command, given as its program and arguments.
pub fn start_child(words: [Text], options: exec.Start) -> exec.Child {
  match exec.start(exec.any_program(words[0], words[1..]), options) {
    :started(child) => child
    :not_runnable => fail CannotRun { program: words[0], cause: :not_runnable }
    :failed(reason) => fail CannotRun { program: words[0], cause: :file(reason) }
  }
}
