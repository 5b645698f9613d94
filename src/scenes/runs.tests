// The runs of the simulator: each has a folder of its own, and none is blamed for a pause.
import exec { Script }
import tasks
import server/scenarios {
  CommandResult, main_host, read_file, run_command, start_command, write_file,
}
import /src/main { with_shelf }
import ./helpers { collection, scratch_files }
import ./programs { Litter, cat_lines }

with scenarios

test "an input isn't replaced because of files that an earlier run left behind" {
  with_shelf([], () => {
    write_file("a", "deep\nreset\n")
    write_file("b", "reset\n")
    write_file("c", "idle\n")
    expect run_command("s offer --run 'cov \{}' a b")
      == CommandResult { stdout: "a: admitted as 1\nb: admitted as 2\n" }
    expect run_command("s checkpoints").stdout.lines() == [
      "runs  claims  first  holder  bytes  checkpoint",
      "   1       0      1       1     11  deep",
      "   2       0      1       2      6  reset",
    ]

    expect run_command("s recheck --run 'cov \{}'")
      == CommandResult { stdout: "2 checkpoints covered by 2 inputs (17 bytes)\n" }
    expect run_command("s offer --run 'work \{}' c")
      == CommandResult { stdout: "c: admitted as 3\n" }
  })
}

test "whatever a run leaves behind, every run of every command finds its copy alone" {
  run_as_written()
  litter = each(Litter.all)
  (command, runs) = each(
    ("offer b! ccc dddd", 5),
    ("explore --runs 3 --seed 1", 3),
    ("check", 2),
    ("recheck", 3),
    ("recheck --dry-run", 3),
  )

  with_shelf(["a!", "b", "b!", "ccc", "dddd"], () => {
    _ = run_command("s offer {cat_lines} a! b")
    _ = run_command("s {command} --run 'litter \{} {litter.name}'")
    seen = (read_file("seen") else "").lines().map(line => "{line}")
    expect seen.size >= runs and seen.all(was_alone => was_alone == "true")
    expect scratch_files().is_empty()
  })
}

test "however long a tester is suspended during a run, a good input is admitted" {
  pause = each(1s, 8500ms, 9s, 9500ms, 10s, 11s, 12s, 1h)
  with_shelf(["a"], () => {
    Exec.register("steady", Script { steps: [:sleep(3s), :stdout("a\n")] })
    ann = start_command("s offer --run steady --timeout 10s a")
    _ = tasks.sleep(1s)
    ann.signal(:stop)
    _ = tasks.sleep(pause)
    ann.signal(:cont)
    expect ann.wait_for_exit(1m) == 0 and collection() == ["a"]
  })
}

test "a long pause that comes with no signal isn't blamed on the input either" {
  with_shelf(["a"], () => {
    Exec.register("steady", Script { steps: [:stdout("a\n")] })
    Exec.register_once("steady", Script { steps: [:sleep(2h)] })
    ann = start_command("s offer --run steady a")
    _ = tasks.sleep(1s)
    main_host().pause(1h)
    expect ann.wait_for_exit(3h) == 0 and collection() == ["a"]
  })
}
