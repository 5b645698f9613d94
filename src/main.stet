// The command line.
import cli
import io
import printf
import sockets
import tasks
import unix
import ./audit
import ./claims
import ./command { CommandLine }
import ./explorer { Explorer, Plan }
import ./guest
import ./recheck { Recheck }
import ./reports
import ./shelf { InputId, Refusal }
import ./simulator { Simulator, print_errors }
import ./store
import ./tallies
import ./tester { Tester }
import ./usher

// Lets random testers pool the inputs that reach new checkpoints, in a shared folder.
data Options { shelf: cli.File, action: Action }

Options is cli.Cli { shelf as "SHELF", action as "COMMAND" }

type Action =
  | init  // make an empty shelf
  | offer(files: Files, OfferOptions)  // run these inputs, and keep the useful ones
  | explore(ExploreOptions)  // keep claiming inputs, and offering random variations of them
  | claim_input(ClaimOptions)  // claim an input while a tester of your own varies it
  | status  // show the totals, and who is exploring what
  | checkpoints  // list the checkpoints, with the rarest first
  | history(id: InputId?)  // list the inputs that were admitted, or the ones that led to ID
  | check(CheckOptions)  // check that the collection is intact
  | recheck(RecheckOptions)  // run the collection again, after the simulator has changed

// `claim` is a word of the language, so the code has a longer name for it.
Action is cli.Cli { claim_input as "claim" }

type Files = List<cli.File> where it.size > 0
type Count = Int where it >= 1
type TimeLimit = Duration where it > 0s, "has to be more than 0s"

data OfferOptions {
  run: CommandLine,          // lists the checkpoints that an input reaches, one on each line
  parent: InputId?,          // the input that these were made from
  name: Text?,               // the tester's name in the record (default: HOST:PID)
  timeout: TimeLimit = 10s,  // the time limit for each run
}

OfferOptions is cli.Cli {
  run as "--run COMMAND"
  parent as "--parent ID"
  name as "--name NAME"
  timeout as "--timeout DURATION"
}

data ExploreOptions {
  run: CommandLine,          // lists the checkpoints that an input reaches, one on each line
  runs: Count?,              // stop after this many variations
  time: TimeLimit?,          // stop after this long
  turn: Count = 100,         // how many variations to try for each claim
  seed: Int?,                // the seed for the variations (default: a random one)
  name: Text?,               // the tester's name in the record (default: HOST:PID)
  timeout: TimeLimit = 10s,  // the time limit for each run
  skips_stale: Bool,         // pass over stale checkpoints when choosing what to claim
}

ExploreOptions is cli.Cli {
  run as "--run COMMAND"
  time as "--for DURATION"
  name as "--name NAME"
  timeout as "--timeout DURATION"
  skips_stale as "--skip-stale"
}

data ClaimOptions {
  // gets the input, with its id in SHELF_PARENT and its goal in SHELF_CHECKPOINT
  tester: CommandLine,
  name: Text?,        // the tester's name in the status (default: HOST:PID)
  skips_stale: Bool,  // pass over stale checkpoints when choosing what to claim
}

ClaimOptions is cli.Cli {
  tester as "--tester COMMAND"
  name as "--name NAME"
  skips_stale as "--skip-stale"
}

data CheckOptions {
  run: CommandLine?,  // also check that each input still reaches the checkpoints that it holds
  timeout: TimeLimit = 10s,  // the time limit for each run
}

CheckOptions is cli.Cli { run as "--run COMMAND", timeout as "--timeout DURATION" }

data RecheckOptions {
  run: CommandLine,          // lists the checkpoints that an input reaches, one on each line
  timeout: TimeLimit = 10s,  // the time limit for each run
  is_dry_run: Bool,          // show what would change, and change nothing
}

RecheckOptions is cli.Cli {
  run as "--run COMMAND"
  timeout as "--timeout DURATION"
  is_dry_run as "--dry-run"
}

// What a shell reports for a program that's ended by SIGPIPE, as after `| head`.
const closed_pipe_code: u8 = 141

// After a signal, a command has this long to finish an admission and clean up, and is then ended.
// It's the time that `as_cleanup` allows.
const time_to_clean_up = 5s

fn default_name() -> Text {
  pid = Process.pid()
  if Process.host_name() is :ok(host) { "{host}:{pid}" } else { "{pid}" }
}

fn offer(shelf: Path, files: [cli.File], options: OfferOptions) -> u8 {
  opened = store.open_to_edit(shelf)
  if options.parent is some(parent) and not opened.shelf.has_input(parent) {
    fail Refusal.unknown_parent
  }

  simulator = Simulator { command: options.run, timeout: options.timeout }
  var tester = Tester.new(options.name else default_name(), opened, simulator), exit_code: u8 = 0
  for file in files {
    verdict = tester.try_input(io.read(file.path()), options.parent)
    io.write_stdout("{printf.replace_control_chars(file.text())}: {verdict.describe()}\n")
    if verdict is :failed(_, errors) {
      print_errors(errors)
      exit_code = 1
    }
  }

  tester.report_runs()
  exit_code
}

fn explore(shelf: Path, options: ExploreOptions) -> u8 {
  deadline = options.time.map(time => Clock.monotonic() + time)
  opened = store.open_to_edit(shelf, deadline)
  simulator = Simulator { command: options.run, timeout: options.timeout }
  tester = Tester.new(options.name else default_name(), opened, simulator)
  seed = options.seed else Random.below(1 << 53)
  plan = Plan {
    max_runs: options.runs,
    deadline,
    runs_per_turn: options.turn,
    seed,
    skips_stale: options.skips_stale,
  }

  var explorer = Explorer.new(tester, plan)
  explorer.run()

  runs = explorer.runs.with_noun("run", "runs")
  totals = "{runs} with seed {seed}: {explorer.admitted} admitted, {explorer.failed} failed"
  as_cleanup(() => io.write_stdout("{totals}\n{reports.summary(explorer.tester.store.shelf)}\n"))
  if explorer.runs > 0 and explorer.failed == explorer.runs {
    io.report(1, "shelf: every run failed")
  } else {
    0
  }
}

// Holds a claim for as long as the user's own tester runs, and returns that tester's exit code.
fn claim_input(shelf: Path, options: ClaimOptions) -> u8 {
  var opened = store.open_to_edit(shelf)
  held = claims.acquire(edit opened, options.name else default_name(), options.skips_stale)
    else return io.report(1, "shelf: there's nothing to claim, so offer an input first")

  guest.run(options.tester, held)
}

fn status(shelf: Path) -> u8 {
  var opened = store.open_to_read(shelf)
  current = claims.current(opened)
  opened.catch_up()  // A claim may be on an input that has only just been admitted.
  io.write_stdout(reports.status(opened.shelf, current))
  0
}

fn checkpoints(shelf: Path) -> u8 {
  opened = store.open_to_read(shelf)
  io.write_stdout(reports.checkpoints(opened.shelf, tallies.load(opened)))
  0
}

fn history(shelf: Path, last: InputId?) -> u8 {
  opened = store.open_to_read(shelf)
  if last is some(id) and not opened.shelf.has_input(id) {
    return io.report(1, "shelf: there's no input {id}")
  }

  ids = if last is some(id) {
    reports.lineage(opened.shelf, id)
  } else {
    reports.all_ids(opened.shelf)
  }

  io.write_stdout(reports.history(opened.shelf, ids))
  0
}

fn check(shelf: Path, options: CheckOptions) -> u8 {
  var opened = store.open_to_read(shelf)
  simulator = options.run.map(command => Simulator { command, timeout: options.timeout })
  if not audit.check(edit opened, simulator) { return 1 }
  io.write_stdout("ok: {reports.summary(opened.shelf)}\n")
  0
}

fn recheck(shelf: Path, options: RecheckOptions) -> u8 {
  claim if options.is_dry_run {
    store.open_to_edit never called and Recheck.carry_out never called
  }

  opened = if options.is_dry_run { store.open_to_read(shelf) } else { store.open_to_edit(shelf) }
  simulator = Simulator { command: options.run, timeout: options.timeout }
  var rechecking = Recheck.new(opened, simulator)
  result = if options.is_dry_run { rechecking.preview() } else { rechecking.carry_out() }
  report = result else return io.report(1, "shelf: no input reached a checkpoint")
  as_cleanup(() => io.write_stdout(report))
  if rechecking.has_failures() { 1 } else { 0 }
}

fn run(shelf: Path, action: Action) -> u8 {
  // A print that's lost ends the program with a code of its own. `io.write_stdout` fails instead.
  claim never uses Console except [io.write_stdout]

  // A removal anywhere else would get around the claim that no needed input is removed.
  claim never uses io.Folder.remove except [
    store.Store.remove_input,
    store.Store.remove_if_unfinished,
    claims.acquire,
  ]

  match action {
    :init => {
      store.create(shelf)
      0
    }
    :offer(files, options) => offer(shelf, files, options)
    :explore(options) => explore(shelf, options)
    :claim_input(options) => claim_input(shelf, options)
    :status => status(shelf)
    :checkpoints => checkpoints(shelf)
    :history(id) => history(shelf, id)
    :check(options) => check(shelf, options)
    :recheck(options) => recheck(shelf, options)
  }
}

fn main() -> u8 {
  if usher.is_usher() { return usher.run() }
  options = cli.read<Options>("shelf") catch e { return cli.report(e) }

  // `claim` has to outlast its tester, and can only then clean up.
  time_for_tester = if options.action is :claim_input(_) { guest.time_to_finish } else { 0s }
  grace = time_for_tester + time_to_clean_up
  (exit_code, received) = sockets.until_signal([:int, :term, :hup], grace, () => {
    run(options.shelf.path(), options.action) catch e {
      if e is io.Error { reason: :closed, .. } { return closed_pipe_code }

      // A signal makes the call that it interrupts fail, which isn't worth reporting.
      if tasks.is_canceled() { 1 } else { io.report(1, "shelf: {e}") }
    }
  })

  if received is some(signal) { Signals.exit_with_signal(signal) }
  exit_code
}
