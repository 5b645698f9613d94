// The shelf's lock: who waits for it, who gives up, and what a signal does to the wait.
import exec { Script }
import tasks
import unix
import server/scenarios { run_command, start_command, write_file }
import /src/main { with_shelf }
import ./helpers { collection, files_in_inputs, hold_lock, scratch_files, suspend_anywhere }
import ./printed { columns, counts, explored_now, family_tree, files_on_record, first_number }
import ./programs { sim }

with scenarios

const waiting = "shelf: waiting for the shelf's lock, which a suspended tester may have\n"
const gave_up = "shelf: gave up waiting for the shelf's lock\n"
const not_counted = "shelf: the latest runs weren't counted, since the shelf's lock was busy\n"

test "readers answer wherever a tester is suspended, and other testers finish once it resumes" {
  run_as_written()
  with_shelf(["a--", "b"], () => {
    _ = run_command("s offer {sim} a--")
    Exec.register("constant", Script { steps: [:stdout("a\n")] })
    ann = start_command("s explore --run constant --timeout 1h --runs 1 --seed 3")
    was_suspended = suspend_anywhere(ann, 190, () => {
      for reader in ["status", "checkpoints", "history", "check"] {
        expect start_command("s {reader}").wait_for_exit(1s) == 0
      }

      _ = start_command("s offer {sim} b").wait_for_exit(2s)
    })

    _ = tasks.sleep(1m)
    expect ann.exit_code() == 0 and ann.stdout().contains("1 admitted")
    if was_suspended { expect collection().has("b") }
    expect run_command("s check").exit_code == 0
  })
}

test "any other writer goes on waiting for the lock, and says so once" {
  writer = each(
    "offer --run quick a",
    "claim --tester quick",
    "explore --run quick --runs 1",
    "explore --run quick --runs 1 --for 2h",
    "explore --run quick --runs 1 --for 100000000h",
  )

  with_shelf(["a"], () => {
    _ = run_command("s offer {sim} a")
    Exec.register("quick", Script {})
    holder = hold_lock()
    ann = start_command("s {writer}")
    expect ann.wait_for_exit(9500ms) is none and ann.stderr() == ""
    expect ann.wait_for_exit(1s) is none and ann.stderr() == waiting
    expect ann.wait_for_exit(1h) is none
    holder.signal(:kill)
    expect ann.wait_for_exit(1s) == 0 and ann.stderr() == waiting
  })
}

test "a shorter wait for the lock is no failure, and counts toward an explorer's time" {
  with_shelf([], () => {
    holder = hold_lock()
    ann = start_command("s explore {sim} --for 5s --seed 1")
    _ = tasks.sleep(9s)
    holder.signal(:kill)
    expect ann.wait_for_exit(1s) == 0 and ann.stderr() == ""
    expect ann.stdout().starts_with("0 runs with seed 1")
  })
}

test "an explorer gives up once its time is up and it has waited 10 s for the lock" {
  (limit, end) = each((2s, 10s), (10s, 10s), (15s, 15s), (5m, 5m))
  with_shelf([], () => {
    _ = hold_lock()
    ann = start_command("s explore {sim} --for {limit}")
    expect ann.wait_for_exit(end - 500ms) is none
    expect ann.wait_for_exit(1s) == 1 and ann.stdout() == "" and ann.stderr() == waiting + gave_up
  })
}

test "whenever the lock is taken for good, an explorer ends in time and leaves the shelf whole" {
  run_as_written()
  with_shelf(["ab--"], () => {
    _ = run_command("s offer {sim} ab--")
    Exec.register("steady", Script { steps: [:sleep(2s), :stdout("a\n")] })
    holder = start_command("", program: "holder")
    holder.signal(:stop)

    // It has time for two turns, and the first admits an input.
    began = Clock.monotonic()
    ann = start_command("s explore --run steady --turn 1 --for 5500ms --seed 3")
    _ = suspend_anywhere(ann, 300, () => holder.signal(:cont))
    expect Clock.monotonic() - began < 20s
    has_finished = ann.stdout().contains("2 runs with seed 3")
    expect (ann.exit_code(), ann.stderr())
      == if has_finished { (0, "") } else { (1, waiting + gave_up) }

    expect holder.exit_code() is none and explored_now().is_empty()
    expect family_tree().size == 1 + ann.stdout().count("admitted as")
    expect files_in_inputs() == files_on_record()
    expect run_command("s check").stdout.starts_with("ok: 2 checkpoints")
    expect columns("checkpoints", ["first"]) == ["1", "1"]
  })
}

test "an explorer that's stopped while the lock is held says plainly that its runs weren't counted" {
  with_shelf(["a"], () => {
    _ = run_command("s offer {sim} a")
    Exec.register("steady", Script { steps: [:sleep(100ms), :stdout("a\n")] })
    ann = start_command("s explore --run steady --seed 1")
    _ = tasks.sleep(3s)
    _ = hold_lock()
    _ = tasks.sleep(2s)
    ann.signal(:term)
    expect ann.wait_for_exit(5s) == 143 and ann.stderr() == not_counted
    expect scratch_files().is_empty()
  })
}

test "whatever an explorer is doing at a signal, it ends in 5 s, and counts its runs or says so" {
  run_as_written()
  signal = each(unix.SignalKind.int, unix.SignalKind.term, unix.SignalKind.hup)
  is_released = each(false, true)

  // By then it's in a run that's slow to stop, or waiting to offer, or waiting to count its runs.
  (turn, listed) = each((100, "a\n"), (100, "new\n"), (2, "a\n"))
  with_shelf([], () => {
    write_file("empty", "")
    Exec.register("steady", Script { steps: [:stdout("a\n")] })
    _ = run_command("s offer --run steady empty")
    Exec.register_once("steady", Script { steps: [:stdout("a\n")] })
    Exec.register("steady", Script { steps: [:sleep(2s), :stdout(listed)], ignores_signals: true })
    ann = start_command("s explore --run steady --turn {turn} --seed 1")
    _ = tasks.sleep(1s)
    holder = hold_lock()
    _ = tasks.sleep(5500ms)
    ann.signal(signal)
    expect ann.wait_for_exit(4s) is none
    if is_released { holder.signal(:kill) }
    expect ann.wait_for_exit(900ms) == Int(signal.exit_code()) and scratch_files().is_empty()
    expect ann.stderr() == if is_released { "" } else { not_counted }

    runs = first_number(ann.stdout()) else panic("the totals are printed")
    expect counts() == ["{if not is_released { 1 } else { 1 + runs }} 1 a"]
  })
}
