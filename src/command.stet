// A command that the user supplied, and the way that it's given an input.
import exec
import file_details
import io
import shlex

pub type CommandLine { pub readonly program: Text, arguments: List<Text> }

// Splits the line by a shell's rules for quotes, though no shell runs it.
pub CommandLine is Shown, FromText {
  fn text(self) -> Text {
    ([copy @program] + @arguments).map(word => shlex.quote(word)).join(" ")
  }

  fn read(text: Str) -> CommandLine? {
    words = try shlex.split(text)
    CommandLine { program: try words.first(), arguments: copy words[1..] }
  }
}

pub data CannotRun { program: Text, cause: exec.FailureCause }

pub CannotRun is Shown {
  fn text(self) -> LogLine { "can't run {@program}: {@cause}" }
}

// Calls `run` with a command that has the path of a copy of the input in place of each {}, and
// reads that as standard input. The copy is alone in a new folder, which is removed afterward.
pub fn CommandLine.with_copy<T: Owned, E>(
  self,
  input: [u8],
  run: fn(Command, exec.Start) -> T fails E | io.Error,
) -> T {
  io.with_temp_folder(folder => {
    file: Path = "{folder}/input"
    io.save(file, input, durable: false)
    path = io.real_path(file)  // It has to be absolute, since the command may change folder.
    command = exec.any_program(@program, @arguments.map(word => word.replace("\{}", path)))

    // In a tree, all that the command starts ends with it, even if this process is killed.
    result = run(command, exec.Start { input: :file(file, :read), group: :tree(0s) })

    // Whatever still can't be removed is reported by `with_temp_folder`.
    io.remove_tree(folder, durable: false) catch e {
      if e.reason is :denied {
        make_removable(folder) catch _ {}
      }
    }

    result
  })
}

// A run may leave folders that even their owner can't change, as some caches do.
fn make_removable(path: Path) {
  file_details.chmod(path, 0o700)
  folder = io.Folder.open_to_edit(path)
  _ = folder.walk(enter: below => {
    file_details.set_metadata(folder, below, mode: 0o700)
    true
  })
}

// Starts the usher, or the tester under it, given as a program and its arguments. This is here
// because package.stet lets no other module name a program to run.
pub fn start_child(words: [Text], options: exec.Start) -> exec.Child {
  match exec.start(exec.any_program(words[0], words[1..]), options) {
    :started(child) => child
    :not_runnable => fail CannotRun { program: words[0], cause: :not_runnable }
    :failed(reason) => fail CannotRun { program: words[0], cause: :file(reason) }
  }
}
