// The examples of failures that `explore` keeps in failures/.
import exec { Script }
import random
import tasks
import unix
import server/scenarios {
  CommandResult, main_host, read_file, read_file_bytes, run_command, start_command, write_file,
}
import /src/variation
import /src/main { with_shelf }
import ./helpers { Mishap, remove_folder, spoil, suspend_anywhere }
import ./printed { counts }
import ./programs { inputs_run, obedient, sim }

with scenarios

test "one example of each kind of failure is kept, outside the collection" {
  with_shelf([], () => {
    Exec.register("broken", Script { code: 4, steps: [:stdout("a\n"), :stderr("no license\n")] })
    expect run_command("s explore --run broken --runs 3 --seed 1") == CommandResult {
      exit_code: 1,
      stdout: "from nothing: the command failed (exit-4). The shelf's failures/exit-4 is an example\n"
        + "3 runs with seed 1: 0 admitted, 3 failed\n0 checkpoints covered by 0 inputs (0 bytes)\n",
      stderr: "no license\nshelf: every run failed\n",
    }

    example = read_file_bytes("s/failures/exit-4")
    _ = run_command("s explore --run broken --runs 3 --seed 2")
    expect example is not none and read_file_bytes("s/failures/exit-4") == example
  })
}

test "clearing away failures/ doesn't stop an explorer, or lose the next example" {
  with_shelf([], () => {
    Exec.register("broken", Script { code: 4, steps: [:sleep(5s)] })
    ann = start_command("s explore --run broken --runs 2 --seed 1")
    _ = tasks.sleep(1s)
    remove_folder("failures")
    expect ann.wait_for_exit(1m) == 1 and ann.stdout().contains("2 runs with seed 1")
    expect read_file_bytes("s/failures/exit-4") is not none
  })
}

test "an old example that now passes doesn't hide a new failure" {
  with_shelf([], () => {
    write_file("s/failures/exit-3", "flush\n")
    expect run_command("s explore --run 'needs_flush \{}' --runs 1 --seed 1") == CommandResult {
      exit_code: 1,
      stdout: "from nothing: the command failed (exit-3). The shelf's failures/exit-3 is an example\n"
        + "1 run with seed 1: 0 admitted, 1 failed\n0 checkpoints covered by 0 inputs (0 bytes)\n",
      stderr: "shelf: every run failed\n",
    }

    expect run_command("s offer --run 'needs_flush \{}' s/failures/exit-3")
      == CommandResult { exit_code: 1, stdout: "s/failures/exit-3: the command failed (exit-3)\n" }
  })
}

test "an example is run once, and stays just if it fails in the same way" {
  example = "{each("pass", "other", "hang", "same")}, and longer than any variation".repeat(3)
  with_shelf([], () => {
    write_file("s/failures/exit-3", example)
    expect run_command("s explore {obedient} --runs 3 --seed 1") == CommandResult {
      exit_code: 1,
      stdout: "from nothing: the command failed (exit-3). The shelf's failures/exit-3 is an example\n"
        + "3 runs with seed 1: 0 admitted, 3 failed\n0 checkpoints covered by 0 inputs (0 bytes)\n",
      stderr: "shelf: every run failed\n",
    }

    runs = inputs_run()
    expect runs.size == 4 and runs[1] == example.bytes
    expect read_file_bytes("s/failures/exit-3")
      == runs[if example.starts_with("same") { 1 } else { 0 }]
    expect read_file("s/failures/exit-4") is none and read_file("s/failures/timeout") is none
  })
}

test "the run of an example adds to no count" {
  with_shelf(["a"], () => {
    _ = run_command("s offer {sim} a")
    write_file("s/failures/exit-3", "pass")
    _ = run_command("s explore {obedient} --runs 1 --seed 1")
    expect inputs_run().size == 2 and counts() == ["1 1 a"]
  })
}

test "of explorers that meet an old example together, only the first replaces it" {
  with_shelf([], () => {
    write_file("s/failures/exit-3", "pass")
    ann = start_command("s explore {obedient} --runs 1 --seed 1")
    _ = tasks.sleep(500ms)
    bo = start_command("s explore {obedient} --runs 1 --seed 2")
    expect ann.wait_for_exit(1m) == 1 and bo.wait_for_exit(1m) == 1
    expect ann.stdout().contains("is an example") and bo.stdout().contains("is an example")
    runs = inputs_run()
    expect runs[0] != runs[1] and read_file_bytes("s/failures/exit-3") == runs[0]
  })
}

test "wherever an explorer is stopped, the example is the old one or the new one, whole" {
  run_as_written()
  signal = each(unix.SignalKind.kill, unix.SignalKind.term)
  with_shelf([], () => {
    write_file("s/failures/exit-3", "pass")
    Exec.register("newer", Script {})
    Exec.register_once("newer", Script { code: 3 })
    ann = start_command("s explore --run newer --runs 1 --seed 1")
    _ = suspend_anywhere(ann, 200, () => ann.signal(signal))
    var rng = random.new(1)
    example = read_file_bytes("s/failures/exit-3")
    if example != variation.vary(edit rng, []) {
      expect example == copy "pass".bytes and not ann.stdout().contains("is an example")
    }
  })
}

test "a link or a folder in an example's place is left alone, and isn't named as an example" {
  mishap = each(Mishap.now_a_link, Mishap.now_a_folder)
  with_shelf([], () => {
    write_file("s/failures/elsewhere", "same")
    main_host().run_function(() => spoil("failures/exit-3", mishap) catch e { panic("{e}") })
    result = run_command("s explore {obedient} --runs 3 --seed 1")
    expect result.stdout.starts_with(
      "from nothing: the command failed (exit-3). No example was kept"
    )
    expect result.stdout.contains("3 runs with seed 1") and inputs_run().size == 3
    expect read_file("s/failures/elsewhere") == "same"
  })
}
