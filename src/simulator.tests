import exec { FakeExec, FakeStreams, Script, Scripts }
import io
import sockets { FakeSignals }
import system { FakeDisk }
import unix { FakeProcess }

with Fs, Disk, FileInfo, FileControl = FakeDisk.new(), Process = FakeProcess.new()
with Exec, Scripts = FakeExec.new(), Net = FakeStreams.new(), Signals = FakeSignals.new()

fn run_script(script: Script, line: Str = "sim") -> Outcome {
  Exec.register("sim", script)
  command = CommandLine.read(line) else panic("the line is valid")
  Simulator { command, timeout: 5s }.run("abc")
}

test "names are trimmed, and blank lines and repeats are dropped" {
  script = Script { steps: [:stdout("a\r\n\n  b c \na"), :sleep(1s), :stdout("\nlast")] }
  expect run_script(script) == :reached(["a", "b c", "last"])
}

test "the input's absolute path takes the place of each pair of braces" {
  expect run_script(Script {}, `sim 'a b' {} --in={}`) == :reached([])
  path = Exec.calls[0][2]
  expect path.starts_with("/") and Exec.calls == [["sim", "a b", path, "--in={path}"]]
}

test "the command's path and its standard input are both a copy of the input" {
  command = CommandLine.read(`sim {}`) else panic("the line is valid")
  command.with_copy("abc", (line, start) => {
    :file(file, :read) = start.input else panic("the input is a file")
    expect line.words() == ["sim", io.real_path(file)] and io.read_text(file) == "abc"
  })
}

test "nothing that a failed run listed counts" {
  script = Script { code: 3, steps: [:stdout("a\n"), :stderr("oops")] }
  expect run_script(script) == :failed(:exited(3), errors: "oops")
}

test "a run that hangs is stopped, and isn't tried again" {
  script = Script { steps: [:stdout("a\n"), :sleep(1h)], ignores_signals: each(false, true) }
  expect run_script(script) is :failed(:timed_out, _)
  expect Exec.calls.size == 1
}

test "a command that can't start isn't the input's fault" {
  expect run_script(Script { runnable: false }) fails CannotRun { cause: :not_runnable, .. }
}

expect CommandLine.read("") is none and CommandLine.read("sim 'open") is none

test "it doesn't matter where the output is cut into chunks" {
  output = "é\n\nbb\né\nc".bytes
  first = each(0..=output.size)
  second = each(first..=output.size)
  var listing = Listing {}
  for chunk in [output[..first], output[first..second], output[second..]] { listing.add(chunk) }
  expect listing.finish() == ["é", "bb", "c"]
}

test "output that isn't text is refused" {
  var listing = Listing {}
  listing.add(['a', '\n', each(0xff, 0), '\n', 'b'])
  expect listing.finish() fails :not_text
}

test "only ASCII spaces, tabs, returns and form feeds are trimmed" {
  var listing = Listing {}
  listing.add([' ', '\t', '\r', 12, '\n', 11, '\n'])
  expect listing.finish() == ["{Char(11)}"]
}

test "a line that never ends isn't kept in memory, or taken for a name" {
  var listing = Listing {}
  for _ in 0..20 { listing.add(".".repeat(65_536)) }
  expect listing.partial_line.size < 200_000
  expect run_script(Script { steps: [:stdout(".".repeat(200_000))] }) is :failed(:line_too_long, _)
}

test "the limit is on each line, wherever the output is cut" {
  (size, ending) = (each(131_000, 131_001), each("", "\nb\n"))
  output = "a\n{"é".repeat(65_500)}{".".repeat(size - 131_000)}{ending}"
  var listing = Listing {}
  for chunk in output.bytes.chunks(each(999, 65_536, 200_000)) { listing.add(chunk) }
  if size == 131_000 {
    expect listing.finish() == output.lines().map(line => "{line}")
  } else {
    expect listing.finish() fails :line_too_long
  }
}

test "a simulator that's stuck printing new names doesn't fill memory" {
  var listing = Listing {}
  for cycle in 0..1_100_000 { listing.add("waiting for ready at cycle {cycle}\n") }
  expect listing.names.size <= 1_000_000
}

test "a run may list 1,000,000 different names, and repeats don't count" {
  var listing = Listing {}
  for number in 0..1_000_000 { listing.add("{number}\n") }
  listing.add("7\n\n  8 \n")
  expect listing.finish().size == 1_000_000

  listing.add(each("more", "more\n7\n"))
  expect listing.finish() fails :too_many_checkpoints
}

test "a run's names may have 100,000,000 bytes once they're trimmed, and repeats don't count" {
  run_as_written()
  padding = "é".repeat(49_998)
  var listing = Listing {}
  for number in 0..999 { listing.add(" {number.zero_pad(4)}{padding}\r\n".repeat(2)) }
  last = each("last", "last!")
  listing.add("{last}{padding}\n0000{padding}")
  if last == "last" {
    expect listing.finish().sum(name => name.size) == 100_000_000
  } else {
    expect listing.finish() fails :too_many_checkpoints
  }
}
