import exec { FakeExec, FakeStreams, Script, Scripts }
import sockets { FakeSignals }
import system { FakeDisk }
import unix { FakeProcess }
import ./command { CommandLine }
import ./store

with Fs, Disk, FileInfo, FileControl = FakeDisk.new(), Process = FakeProcess.new()
with Exec, Scripts = FakeExec.new(), Net = FakeStreams.new(), Signals = FakeSignals.new()

test "names that never come again don't pile up from run to run, and no run goes uncounted" {
  run_as_written()
  store.create("s")
  command = CommandLine.read("sim") else panic("the line is valid")
  simulator = Simulator { command, timeout: 5s }
  var tester = Tester.new("ann", store.open_to_edit("s"), simulator)
  Exec.register("sim", Script { steps: [:stdout("steady\n")] })
  expect tester.try_input("x", none) == :admitted(1)

  // Each first run lists 52 MB of new names, and the second doesn't repeat them.
  padding = ".".repeat(130_000)
  for run in 0..4 {
    noise = List.filled_by(400, line => "{run}-{line}{padding}\n").join("")
    Exec.register_once("sim", Script { steps: [:stdout("steady\n"), :stdout(noise)] })
    expect tester.try_input("x", none) == :not_repeated
  }

  expect tester.unreported.keys().sum(name => name.size) <= 200_000_000
  tester.report_runs()
  expect tallies.load(tester.store).of(tester.store.shelf.checkpoints["steady"]).runs == 5
}
