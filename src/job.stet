// Job control for a tester, when `claim` has a terminal. guest.stet says how the pieces fit.
//
// This side decides when the tester's tree gets the terminal, and shows the user's shell what
// befalls the tester, by stopping or interrupting the job that `claim` is part of.
import exec
import net
import sockets { SignalQueue }
import tasks
import unix { SignalKind }
import ./guest { Ending, time_to_finish }
import ./usher { code_of_signal }

// A job that can be stopped has stopped within this time.
const time_to_pause = 200ms

// `kill %1` resumes a job only so that it can end. The cancel follows within this time.
const time_to_cancel = 50ms

pub data NoTerminal {}

pub NoTerminal is Shown {
  fn text(self) -> LogLine {
    "the tester needs the terminal, so run claim in the foreground, and only one at a time"
  }
}

// `group` is the process group of `claim`, and `tree` is led by the usher.
type Job {
  terminal: net.ConnId,
  group: Int,
  tree: exec.Child,
  // The tree is to have the terminal whenever `claim` is in the foreground. Once set, it stays so.
  wants_terminal: Bool,
  // The tree had the terminal when it was last started or resumed, so `claim` must take it back.
  has_lent_terminal: Bool,
  // The terminal has sent the tree SIGINT, so it needs no SIGTERM as well.
  has_had_ctrl_c: Bool = false,
  // The tree is in its time to finish, so `claim` no longer stops to wait for the terminal.
  is_stopping: Bool = false,
}

pub fn run(terminal: net.Conn, command: Command, options: exec.Start) -> Ending {
  // If `claim` is a job by itself, nobody else needs the terminal. In a script or a pipeline others
  // may, so there the tester doesn't get it until it asks.
  group = Process.identity().process_group
  lends = group == Process.pid()
    and Terminal.is_terminal(:output)
    and Exec.foreground(terminal) == :ok(group)

  sockets.receive_signals([usher.ctrl_c, :winch], signals => {
    (tree, complaints) = usher.start(command, options, lends)
    var job = Job {
      terminal: terminal.id(),
      group,
      tree,
      wants_terminal: lends,
      has_lent_terminal: lends,
    }

    code = job.attend(signals)
    if code is none { job.stop(signals) }
    job.reclaim_terminal()
    ended = code else fail NoTerminal {}
    Ending { code: ended, complaint: complaints.next().map(bytes => bytes.utf8_lossy()) }
  })
}

// Returns the exit code, or none at a cancel or if the tester can't have the terminal.
fn Job.attend(edit self, signals: SignalQueue) -> u8? {
  loop {
    // Ctrl-Z is only caught during the wait, since this process has to be stopped by it too.
    (status, ctrl_z, other) = sockets.receive_signals([:tstp], pauses => {
      tasks.race(() => Exec.wait(@tree), () => pauses.next(), () => signals.next())
    })

    if other is some(signal) { @pass_on(signal) }
    while signals.next(wait: 0s) is some(signal) { @pass_on(signal) }
    match status {
      :exited(code) => return u8(code)
      :killed(signal) => return code_of_signal(signal)
      :stopped(signal) => if not @follow_stop(signal) { return none }
      else => if tasks.is_canceled() { return none }
    }

    if ctrl_z is not none {
      _ = Exec.signal(@tree, :tstp, true)

      // If the tester has the terminal, the usher will report its stop.
      if not @is_foreground(Exec.pid(@tree)) {
        _ = pause(() => ProcessControl.signal(Process.pid(), :tstp))
        @resume()
      }
    }
  }
}

fn Job.pass_on(edit self, signal: SignalKind) {
  if signal is :winch {
    _ = Exec.signal(@tree, :winch, true)
    return
  }

  // This cancels `claim`, and a script around it, as it would have if they had kept the terminal.
  @has_had_ctrl_c = true
  _ = ProcessControl.signal_group(@group, :int)
}

// Returns false if the tester needs the terminal, and can't have it.
fn Job.follow_stop(edit self, number: Int) -> Bool {
  if SignalKind.of_number(number) is some(signal) and signal is :ttin | :ttou {
    @wants_terminal = true
    if not @is_foreground(@group) and not @is_foreground(Exec.pid(@tree)) {
      if @is_stopping { return true }

      // A job of its own can wait for `fg`. In a script, another tester may have the terminal.
      if @group != Process.pid() { return false }
      if not pause(() => ProcessControl.signal_group(@group, signal)) { return false }
    }
  } else if @is_foreground(Exec.pid(@tree)) {
    _ = pause(() => ProcessControl.signal_group(@group, :tstp))
  } else {
    return true  // Whoever stopped it can resume it.
  }

  @resume()
  true
}

// Stops this process with the signal that `send` sends, and returns true once it's resumed to go
// on. If there's no shell to resume it, the system drops the signal, and this returns false.
fn pause<T>(send: fn() -> T) -> Bool {
  sockets.receive_signals([:cont], signals => {
    _ = send()
    signals.next(wait: time_to_pause) is not none and tasks.sleep(time_to_cancel) is :woke
  })
}

fn Job.resume(edit self) {
  if tasks.is_canceled() { return }  // The tester has to be told to stop first.
  lends = @wants_terminal and @is_foreground(@group)
  @has_lent_terminal = lends or @is_foreground(Exec.pid(@tree))

  // The usher resumes the rest of the group once it has the terminal.
  if lends { _ = Exec.signal(@tree, usher.take_terminal, false) }
  _ = Exec.signal(@tree, :cont, not lends)
}

// Gives the tester's processes their time to finish, and then kills them.
fn Job.stop(edit self, signals: SignalQueue) {
  @is_stopping = true
  if not @has_had_ctrl_c { _ = Exec.signal(@tree, :term, true) }
  code = tasks.uncanceled(time_to_finish, () => {
    @resume()
    @attend(signals)
  })

  if code is none {
    _ = tasks.uncanceled(forever, () => exec.stop(@tree, :kill, 0s))
  }
}

// The tree has ended, so a living process that has the terminal got it from the user's shell.
fn Job.reclaim_terminal(self) {
  if @has_lent_terminal
      and Exec.foreground(@terminal) is :ok(group)
      and not Process.is_alive(group) {
    _ = Exec.reclaim_foreground(@terminal)
  }
}

fn Job.is_foreground(self, group: Int) -> Bool { Exec.foreground(@terminal) == :ok(group) }
