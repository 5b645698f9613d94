// Claims: who gets which checkpoint, how long a claim lasts, and how a user's tester is stopped.
import exec { Script }
import tasks
import unix
import server/scenarios { CommandResult, HostProcess, run_command, start_command }
import /src/main { with_shelf }
import ./helpers { scratch_files, start_claim, suspend_anywhere }
import ./printed { explored, explored_now }
import ./programs { sim }

with scenarios

test "claims go to the rarest free checkpoint, and end with their testers" {
  with_shelf(["a", "b", "aa"], () => {
    _ = run_command("s offer {sim} a b aa aa")
    ann = start_claim("ann")
    expect explored() == ["ann 2 b"]
    bo = start_claim("bo")
    expect explored() == ["ann 2 b", "bo 1 a"]

    bo.signal(:kill)
    expect explored() == ["ann 2 b"]
    cy = start_claim("cy")
    expect explored() == ["ann 2 b", "cy 1 a"]

    ann.signal(:term)
    expect cy.wait_for_exit(2h) == 0
    expect run_command("s status").stdout
      == "2 checkpoints covered by 2 inputs (2 bytes)\n2 admitted, 0 replaced\nnobody is exploring\n"
  })
}

test "testers that claim at the same moment get different inputs" {
  with_shelf(["a", "b", "c"], () => {
    _ = run_command("s offer {sim} a b c")
    simulate(only: [], () => {
      for _ in 0..3 { _ = start_claim("ann") }
      _ = tasks.sleep(5m)
    })

    expect explored() == ["ann 1 a", "ann 2 b", "ann 3 c"]
  })
}

test "whichever tester ends, the next takes its place and leaves the other claims alone" {
  ended = each(0..3)
  with_shelf(["a", "b", "c"], () => {
    _ = run_command("s offer {sim} a b c")
    var testers = List<HostProcess>()
    for _ in 0..3 {
      testers.push(start_claim("ann"))
      _ = tasks.sleep(1m)
    }

    testers[ended].signal(:kill)
    expect explored().size == 2
    _ = start_claim("ann")
    expect explored() == ["ann 1 a", "ann 2 b", "ann 3 c"]
  })
}

test "a claim on a checkpoint outlasts the replacement of its input" {
  with_shelf(["a--", "b", "a"], () => {
    _ = run_command("s offer {sim} a-- b")
    _ = start_claim("ann")
    expect explored() == ["ann 1 a"]
    _ = run_command("s offer {sim} a")
    _ = run_command("s claim --tester 'sim \{}'")
    expect run_command("s claim --tester 'sim \{}'") == CommandResult { stdout: "b\n" }
  })
}

test "a suspended tester keeps its claim" {
  with_shelf(["a", "b"], () => {
    _ = run_command("s offer {sim} a b b b")
    ann = start_claim("ann")
    expect explored() == ["ann 1 a"]
    ann.signal(:stop)
    _ = tasks.sleep(24h)
    expect explored() == ["ann 1 a"]
    for _ in 0..3 {
      expect run_command("s claim --tester 'sim \{}'").stdout == "b\n"
    }

    ann.signal(:kill)
    expect explored().is_empty()
  })
}

test "wherever a tester is killed, it leaves nothing in the way of the next claim" {
  with_shelf(["a"], () => {
    _ = run_command("s offer {sim} a")
    Exec.register("quick", Script {})
    ann = start_command("s claim --name ann --tester quick")
    _ = suspend_anywhere(ann, 100, () => ann.signal(:kill))
    expect explored().is_empty()
    _ = start_claim("bo")
    expect explored() == ["bo 1 a"]
  })
}

test "a suspended status holds up nobody, and doesn't show two testers on one checkpoint" {
  with_shelf(["a", "b", "c"], () => {
    _ = run_command("s offer {sim} a b")
    ann = start_claim("ann")
    expect explored() == ["ann 1 a"]
    bo = start_claim("bo")
    expect explored() == ["ann 1 a", "bo 2 b"]
    _ = run_command("s offer {sim} a")

    // The new testers take the same two files, with the checkpoints the other way round.
    status = start_command("s status")
    _ = suspend_anywhere(status, 60, () => {
      for tester in [ann, bo] { tester.signal(:kill) }
      _ = start_claim("cy")
      expect explored(2s) == ["cy 2 b"]
      _ = start_claim("di")
      expect explored(2s) == ["cy 2 b", "di 1 a"]
    })

    expect status.exit_code() == 0
    expect status.stdout().count(" a\n") <= 1 and status.stdout().count(" b\n") <= 1
  })
}

test "at a signal, a tester has 5 s to finish, and its claim lasts just as long as it does" {
  run_as_written()
  signal = each(unix.SignalKind.int, unix.SignalKind.term, unix.SignalKind.hup)
  needed = each(600ms, 2s, 4800ms, 5200ms, 1h)
  with_shelf(["a"], () => {
    _ = run_command("s offer {sim} a")
    ann = start_command("s claim --name ann --tester 'saver {needed.ms()}'")
    expect explored() == ["ann 1 a"]
    ann.signal(signal)
    expect explored(min(needed, 5s) - 300ms) == ["ann 1 a"]
    expect ann.wait_for_exit(600ms) == Int(signal.exit_code()) and ann.stderr() == ""
    expect ann.stdout() == if needed < 5s { "saved\n" } else { "" }
    expect explored_now().is_empty() and scratch_files().is_empty()
  })
}
