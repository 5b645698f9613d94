// The usher is a second copy of this program, which leads a tester's tree when `claim` has a
// terminal (see guest.stet). It runs the tester in its own process group, takes the terminal for
// that group when it's told to, and tells `claim` of the keys that only the group then gets.
import exec
import net
import sockets
import tasks
import unix { SignalKind }
import ./command { CannotRun, start_child }
import ./guest { left_running, time_to_finish }

// This program is an usher if it's started under this name.
const name = "shelf-usher"

// `claim` sends the first of these to the usher, and the usher sends the second to `claim`.
pub const take_terminal = SignalKind.usr1
pub const ctrl_c = SignalKind.usr1

// What a terminal or a shell sends to a whole group.
const group_signals: List<SignalKind> = [:int, :quit, :hup, :tstp, :cont, :winch]

pub fn open_terminal() -> net.Conn? {
  if Exec.open_stream("/dev/tty", :reads) is :ok(terminal) { terminal } else { none }
}

// Starts an usher in the tester's place, and returns it with a pipe for what it has to complain of.
// It can't print that itself, since it may not have the terminal.
pub fn start(tester: Command, options: exec.Start, takes_terminal: Bool) -> (exec.Child, net.Conn) {
  (complaints, other_end) = match Exec.pipe() {
    :ok(from, to) => (from, to)
    :failed(reason) => fail CannotRun { program: tester.words()[0], cause: :file(reason) }
  }

  number = options.first_extra_fd + options.extra_fds.size
  words: List<Text> = ["/proc/self/exe", "{Process.pid()}", "{number}", "{takes_terminal}"]
  with_pipe = exec.Start { ..options, extra_fds: options.extra_fds + [other_end.id()], argv0: name }
  (start_child(words + tester.words(), with_pipe), complaints)
}

pub fn is_usher() -> Bool { Process.program_name() == :ok(name) }

// Returns the tester's exit code.
pub fn run() -> u8 {
  arguments = Env.args()
  [pid, pipe, takes_terminal, _, ..] = arguments else return 2
  claim_pid = pid.to_int() else return 2
  :ok(complaints) = Exec.inherited(pipe) else return 2
  terminal = open_terminal() else return 1

  // The tester's orphans become this process's children, so that it can wait for them.
  _ = Exec.adopt_orphans()
  sockets.receive_signals(group_signals + [take_terminal, :term, :chld], signals => {
    if takes_terminal == "true" { _ = Exec.reclaim_foreground(terminal) }
    options = exec.Start { input: :inherit, output: :inherit, error: :inherit, group: :inherit }
    tester = start_child(arguments[3..].map(word => "{word}"), options) catch e {
      complaints.add("{e}")
      return 1
    }

    var usher = Usher { claim_pid, terminal: terminal.id(), tester }
    code = usher.attend(signals)
    if not usher.is_stopping and Exec.adopted() is :ok(left) and not left.is_empty() {
      complaints.add(left_running)
    }

    // If they're stopping, they have been signaled already. The tree reports any that can't be
    // killed.
    exec.stop_adopted(:cont, if usher.is_stopping { time_to_finish } else { 0s }) catch _ {}
    code
  }) catch _ {
    1
  }
}

// `is_stopping` is set once the tree has been asked to end, so its processes get time to finish.
type Usher { claim_pid: Int, terminal: net.ConnId, tester: exec.Child, is_stopping: Bool = false }

// Returns the tester's exit code.
fn Usher.attend(edit self, signals: sockets.SignalQueue) -> u8 {
  loop {
    (status, first) = tasks.race(() => Exec.wait(@tester), () => signals.next())
    var was_resumed = false, next = first else signals.next(wait: 0s)
    while next is some(signal) {
      @handle(signal)
      was_resumed = was_resumed or signal is :cont
      next = signals.next(wait: 0s)
    }

    match status {
      :exited(code) => return u8(code)
      :killed(signal) => return code_of_signal(signal)
      :stopped(_) => if not was_resumed and @has_terminal() {
        _ = ProcessControl.signal(Process.pid(), :stop)  // `claim` only sees this process stop.
      }
      else => {}
    }
  }
}

fn Usher.handle(edit self, signal: SignalKind) {
  if signal is :int | :hup | :term { @is_stopping = true }
  if signal is :int { _ = ProcessControl.signal(@claim_pid, ctrl_c) }
  if signal is :hup { _ = ProcessControl.signal(@claim_pid, :hup) }
  if signal is :chld {
    while Exec.reap() is :exited(_, _) | :killed(_, _) {}
  }

  if signal == take_terminal {
    _ = Exec.reclaim_foreground(@terminal)
    _ = ProcessControl.signal_group(Process.pid(), :cont)
  }

  // A tester such as `timeout` moves to a group of its own, which the terminal doesn't signal.
  pid = Exec.pid(@tester)
  if group_signals.has(signal) and pid > 1 { _ = ProcessControl.signal_group(pid, signal) }
}

fn Usher.has_terminal(self) -> Bool { Exec.foreground(@terminal) == :ok(Process.pid()) }

// Returns the exit code that a shell gives for a process that a signal killed.
pub fn code_of_signal(number: Int) -> u8 { u8(128 + number) }
