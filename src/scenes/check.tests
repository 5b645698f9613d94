// The command `check`, and shelves that have been damaged or have lost their empty folders.
import exec { Script }
import io
import tasks
import server/scenarios {
  CommandResult, main_host, remove_file, run_command, start_command, write_file,
}
import /src/main { with_shelf }
import ./helpers { Mishap, remove_folder, spoil, start_claim, with_old_shelf }
import ./printed { explored }
import ./programs { cat_lines, changed, sim }

with scenarios

test "check finds a simulator that has changed, and a file that has" {
  with_shelf(["ab"], () => {
    _ = run_command("s offer {sim} ab")
    expect run_command("s check --run 'sim \{}'")
      == CommandResult { stdout: "ok: 2 checkpoints covered by 1 input (2 bytes)\n" }

    Exec.register("newer", Script { steps: [:stdout("a\n")] })
    expect run_command("s check --run newer")
      == CommandResult { exit_code: 1, stdout: "input 1: didn't reach b\n" }
    Exec.register("broken", Script { code: 2 })
    expect run_command("s check --run broken")
      == CommandResult { exit_code: 1, stdout: "input 1: the command failed (exit-2)\n" }

    write_file("s/inputs/000001", "aa")
    result = run_command("s check")
    expect result.exit_code == 1 and result.stderr.contains("isn't what was admitted")
  })
}

test "check fails on tallies that can't be read, and not on missing ones" {
  command = each("s check", "s check --run 'sim \{}'")
  with_shelf(["a"], () => {
    _ = run_command("s offer {sim} a")
    write_file("s/tallies", "junk\n")
    expect run_command(command) == CommandResult {
      exit_code: 1,
      stderr: "shelf: the shelf is damaged: tallies can't be read, so delete it\n",
    }

    remove_file("s/tallies")
    expect run_command(command).exit_code == 0
  })
}

test "check passes over stale checkpoints, but still looks at their holders' files" {
  with_old_shelf(() => {
    _ = run_command("s recheck {changed}")
    expect run_command("s check {changed}")
      == CommandResult { stdout: "ok: 6 checkpoints (2 stale) covered by 3 inputs (33 bytes)\n" }
    expect run_command("s check {cat_lines}")
      == CommandResult { exit_code: 1, stdout: "input 3: didn't reach sleep\n" }

    write_file("s/inputs/000004", "other\n")
    result = run_command("s check {changed}")
    expect result.exit_code == 1 and result.stderr.contains("000004 isn't what was admitted")
  })
}

test "check goes on to an input that replaces another while it runs" {
  with_shelf(["a", "b--", "b"], () => {
    _ = run_command("s offer {sim} a b--")
    Exec.register("newer", Script { steps: [:sleep(5s), :stdout("a\n")] })
    check = start_command("s check --run newer")
    _ = tasks.sleep(1s)
    _ = run_command("s offer {sim} b")
    expect check.wait_for_exit(1m) == 1 and check.stdout() == "input 3: didn't reach b\n"
  })
}

test "check goes back to an older input that a recheck has given a checkpoint meanwhile" {
  with_shelf(["ab-", "b"], () => {
    _ = run_command("s offer {sim} ab- b")
    Exec.register("only_a", Script { steps: [:sleep(5s), :stdout("a\n")] })
    check = start_command("s check --run only_a")
    _ = tasks.sleep(1s)
    Exec.register("newer", Script {})
    for _ in 0..2 {
      Exec.register_once("newer", Script { steps: [:stdout("a\nb\n")] })
    }

    expect run_command("s recheck --run newer").stdout.starts_with("b: moved from 2 to 1\n")
    expect check.wait_for_exit(1m) == 1 and check.stdout() == "input 1: didn't reach b\n"
  })
}

test "whatever befalls any part of a shelf, check says ok only if every command works" {
  run_as_written()
  with_shelf(["a--", "a", "b", "c"], () => {
    Exec.register("quick", Script {})
    Exec.register("broken", Script { code: 4 })
    _ = run_command("s offer {sim} a-- a b")
    _ = run_command("s explore --run broken --runs 1")
    _ = start_claim("ann")
    expect explored().size == 1

    parts = main_host().run_function(() => {
      io.Folder.open_to_read("s").walk(enter: _ => true) catch e { panic("{e}") }
    })

    (name, mishap) = (parts[each(0..parts.size)].name, each(Mishap.all))
    main_host().run_function(() => spoil(name, mishap) catch e { panic("{e}") })
    works = run_command("s check").exit_code == 0
    failures = [
      "status",
      "checkpoints",
      "history",
      "claim --tester quick",
      "claim --tester quick",
      "explore --run quick --runs 1",
      "offer {sim} c",
    ]
      .map(command => run_command("s {command}"))
      .filter(result => result.exit_code != 0)

    if works { expect (name, mishap, failures) == (name, mishap, []) }
  })
}

test "every command answers the same on a shelf that has lost its empty folders" {
  run_as_written()
  is_seeded = each(false, true)
  command = each(
    "status",
    "checkpoints",
    "history",
    "check",
    "offer {sim} b",
    "claim --tester 'sim \{}'",
    "explore --run broken --runs 2 --seed 1",
  )

  with_shelf(["a", "b"], () => {
    Exec.register("broken", Script { code: 4 })
    _ = run_command("whole init")
    for shelf in ["s", "whole"] {
      if is_seeded { _ = run_command("{shelf} offer {sim} a") }
    }

    for name in ["claims", "failures"] { remove_folder(name) }
    for name in ["records", "inputs"] {
      if not is_seeded { remove_folder(name) }
    }

    expect run_command("s {command}") == run_command("whole {command}")
  })
}
