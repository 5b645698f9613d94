// Runs the supplied command on one input, and reads the checkpoints that it lists.
import exec
import io
import sockets
import ./command { CannotRun, CommandLine }

// Stopping a command that has run out of time takes less than this.
const time_to_stop = 2s

// A tester gets a checkpoint's name in a variable, and Linux allows each one just 128 KiB.
const max_line_bytes = 131_000

// The most different names that one run may list, and the most bytes that they may have in all.
pub const max_names = 1_000_000
pub const max_name_bytes = 100_000_000

pub data Simulator { command: CommandLine, timeout: Duration }

// Each name in `reached` is there once. `errors` is the end of the command's standard error.
pub type Outcome = reached(List<Text>) | failed(Failure, errors: Text)

// After any of these, the list may be incomplete, and its last name may be cut short.
pub type Failure =
  | exited(Int)
  | killed(Int)
  | timed_out
  | left_running
  | not_text
  | line_too_long
  | too_many_checkpoints

// Returns a name that's fit for a file.
pub fn Failure.label(self) -> Text {
  match self {
    :exited(code) => "exit-{code}"
    :killed(signal) => "signal-{signal}"
    :timed_out => "timeout"
    :left_running => "left-a-process-running"
    :not_text => "output-not-text"
    :line_too_long => "line-too-long"
    :too_many_checkpoints => "too-many-checkpoints"
  }
}

pub fn Failure.describe(self) -> Text { "the command failed ({@label()})" }

// Passes on what a failed run wrote to standard error, if it wrote anything.
pub fn print_errors(errors: Str) {
  if not errors.is_blank() { io.print_error(errors.trim_end()) }
}

// Fails if the command can't be started, or if this task is canceled.
pub fn Simulator.run(self, input: [u8]) -> Outcome {
  claim if succeeds and result is :reached(names) {
    names.size <= 1_000_000 and total_size(names) <= 100_000_000
  }

  started = Clock.monotonic()
  (outcome, was_resumed) = sockets.receive_signals([:cont], signals => {
    (@run_once(input), signals.next(wait: 0s) is not none)
  })

  // The input isn't to blame if this process was suspended. A frozen cgroup or a paused machine
  // sends no signal, and only shows as a time limit that passed unnoticed.
  was_suspended = was_resumed or Clock.monotonic() - started > @timeout + time_to_stop
  if outcome is :failed(_, _) and was_suspended { @run_once(input) } else { outcome }
}

// Returns what two runs both list, in the order of the first, or else the first failure.
pub fn Simulator.run_twice(self, input: [u8]) -> Outcome {
  claim before Simulator.run(_, given) { given == input }
  claim if succeeds { (result is :failed(_, _)) == has_failed_run() }
  claim if succeeds and result is :reached(names) {
    Simulator.run.calls.size == 2 and every name: Text { names.has(name) == is_always_listed(name) }
  }

  first = @run(input)
  :reached(names) = first else return first
  @run_again(input, names)
}

// Makes a second run, and returns those of the `first` run's names that it lists too.
pub fn Simulator.run_again(self, input: [u8], first: [Text]) -> Outcome {
  second = @run(input)
  :reached(listed) = second else return second
  again = Set.of(listed)
  :reached(first.filter(name => again.has(name)))
}

pub spec fn has_failed_run() -> Bool { Simulator.run returned :failed(_, _) }

pub spec fn is_always_listed(name: Text) -> Bool {
  every Simulator.run(_, _) returned outcome { outcome is :reached(names) and names.has(name) }
}

fn Simulator.run_once(self, input: [u8]) -> Outcome {
  @command.with_copy(input, (line, start) => @run_command(line, start))
}

fn Simulator.run_command(self, line: Command, start: exec.Start) -> Outcome {
  var listing = Listing {}
  result = exec.run_streaming(
    line,
    start,
    @timeout,
    on_output: chunk => listing.add(chunk),
  ) catch e {
    return match e.reason {
      :timed_out => failed(:timed_out, e.result)
      :output_incomplete => failed(:left_running, e.result)
      :exited(code) => failed(:exited(code), e.result)
      :killed(signal) => failed(:killed(signal), e.result)
      :file(_) | :not_utf8 | :not_runnable | :needs_terminal | :canceled => {
        fail CannotRun { program: @command.program, cause: e.reason }
      }
    }
  }

  if result.status is :killed(signal) { return failed(:killed(signal), result) }
  if result.code() != 0 { return failed(:exited(result.code()), result) }
  :reached(listing.finish() catch failure { return failed(failure, result) })
}

fn failed(failure: Failure, result: exec.RunResult) -> Outcome {
  :failed(failure, errors: result.error.utf8_lossy())
}

// Collects names as they arrive, so that a long trace of a few checkpoints takes little memory.
// After a `failure`, the rest is ignored.
type Listing {
  names: Set<Text> = Set(),
  name_bytes: Size = 0,
  partial_line: List<u8> = [],
  failure: Failure? = none,
}
  // Whatever is printed, no line takes more memory than this, and every name fits in a variable.
  claim @partial_line.size <= 131_000
  claim every name in @names { name.size <= 131_000 }
  // However long it goes on, the names take no more than this.
  claim @names.size <= 1_000_000 and total_size(@names.keys()) <= 100_000_000
  claim @name_bytes == total_size(@names.keys())

pub spec fn total_size(names: [Text]) -> Int { names.sum(name => name.size) }

fn Listing.add(edit self, chunk: [u8]) {
  for index, piece in chunk.split('\n') {
    if index > 0 { @end_line() }
    if @failure is not none { return }
    if @partial_line.size + piece.size > max_line_bytes {
      @failure = :line_too_long
      return
    }

    @partial_line.extend(piece)
  }
}

fn Listing.end_line(edit self) {
  if @failure is not none { return }

  // A name with a NUL couldn't be passed to a tester in its environment.
  if @partial_line.utf8() is some(text) and not text.has(0) {
    name = text.trim()
    if not name.is_empty() and not @names.has(name) {
      if @names.size < max_names and @name_bytes + name.size <= max_name_bytes {
        @name_bytes += name.size
        @names.add(name)
      } else {
        @failure = :too_many_checkpoints
      }
    }
  } else {
    @failure = :not_text
  }

  @partial_line.clear()
}

// Fails with a Failure if the output wasn't a list of names.
fn Listing.finish(edit self) -> List<Text> {
  @end_line()
  if @failure is some(failure) { fail failure }
  @names.keys()
}
