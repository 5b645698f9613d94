// What a recheck reports and changes.
import exec { Script }
import server/scenarios { CommandResult, read_file, remove_file, run_command }
import /src/main { with_shelf }
import ./helpers {
  all_files, collection, files_in_inputs, hold_lock, remove_folder, start_claim, with_old_shelf,
}
import ./printed { counts, explored }
import ./programs { cat_lines, changed, sim }

with scenarios

test "a recheck moves, finds and restores checkpoints, and marks the rest as stale" {
  with_old_shelf(() => {
    expect run_command("s recheck {changed}") == CommandResult {
      exit_code: 1,
      stdout: "input 4: the command failed (exit-3)\n"
        + "full: moved from 2 to 1\nidle: stale\nflush: stale\nsleep: found by 3\n"
        + "6 checkpoints (2 stale) covered by 3 inputs (33 bytes)\n",
    }

    expect files_in_inputs() == ["000001", "000003", "000004"]
    expect read_file("s/failures/input-4") == "flush\n"
    expect run_command("s offer {changed} --name t --parent 2 e f")
      == CommandResult { stdout: "e: admitted as 5\nf: nothing gained\n" }

    before = all_files()
    expected = CommandResult {
      stdout: "idle: moved from 5 to 3\nflush: restored by 4\nsleep: stale\nnap: found by 5\n"
        + "7 checkpoints (1 stale) covered by 4 inputs (52 bytes)\n",
    }

    expect run_command("s recheck {cat_lines} --dry-run") == expected and all_files() == before
    expect run_command("s history").stdout.lines() == [
      "input  parent  bytes  found     holds  tester",
      "    1       -     16      3         2  t",
      "    2       -      5      0  replaced  t",
      "    3       -     11      2         2  t",
      "    4       -      6      1         1  t",
      "    5       2     19      0         1  t",
    ]

    expect run_command("s recheck {cat_lines}") == expected
    expect run_command("s status").stdout.starts_with("7 checkpoints (1 stale) covered by")
  })
}

test "if no input reaches anything, a recheck prints only the failures and changes nothing" {
  mode = each("", "--dry-run")
  with_old_shelf(() => {
    before = all_files()
    nothing = "shelf: no input reached a checkpoint\n"
    Exec.register("quick", Script {})
    expect run_command("s recheck --run quick {mode}")
      == CommandResult { exit_code: 1, stderr: nothing }

    Exec.register_once("quick", Script { steps: [:stdout("a\n"), :stderr("slow\n"), :sleep(2s)] })
    expect run_command("s recheck --run quick --timeout 1s {mode}") == CommandResult {
      exit_code: 1,
      stdout: "input 1: the command failed (timeout)\n",
      stderr: "slow\n" + nothing,
    }

    expect all_files() == before
  })
}

test "a recheck that finds nothing to change changes nothing, even on an empty shelf" {
  with_shelf(["ab"], () => {
    expect run_command("s recheck --run 'sim \{}'")
      == CommandResult { stdout: "0 checkpoints covered by 0 inputs (0 bytes)\n" }
    _ = run_command("s offer {sim} ab ab")
    before = all_files()
    expect run_command("s recheck --run 'sim \{}'")
      == CommandResult { stdout: "2 checkpoints covered by 1 input (2 bytes)\n" }
    expect all_files() == before
  })
}

test "in a recheck, an input reaches what both runs list, or nothing if the second fails" {
  with_shelf(["ab", "c"], () => {
    _ = run_command("s offer {sim} ab c")
    Exec.register_once("flaky", Script { steps: [:stdout("z\na\ny\u{1}\nc\nw\n")] })
    Exec.register_once("flaky", Script { steps: [:stdout("y\u{1}\nb\nz\nc\nv\n")] })
    Exec.register_once("flaky", Script { steps: [:stdout("c\n")] })
    Exec.register_once("flaky", Script { code: 3, steps: [:stdout("c\n"), :stderr("bang\n")] })
    remove_folder("failures")
    result = run_command("s recheck --run flaky")
    expect result.exit_code == 1 and result.stderr == "bang\n"
    expect result.stdout.lines() == [
      "input 2: the command failed (exit-3)",
      "a: stale",
      "b: stale",
      "c: moved from 2 to 1",
      "z: found by 1",
      `y\u{1}: found by 1`,
      "5 checkpoints (2 stale) covered by 1 input (2 bytes)",
    ]

    expect collection() == ["ab"] and read_file("s/failures/input-2") == "c"
  })
}

test "a checkpoint that's still stale isn't listed again, though its holder's failure is" {
  with_old_shelf(() => {
    _ = run_command("s recheck {changed}")
    remove_file("s/failures/input-4")
    expect run_command("s recheck {changed}") == CommandResult {
      exit_code: 1,
      stdout: "input 4: the command failed (exit-3)\n"
        + "6 checkpoints (2 stale) covered by 3 inputs (33 bytes)\n",
    }

    expect read_file("s/failures/input-4") == "flush\n"
  })
}

test "a dry run doesn't wait for the lock, and gives the same report" {
  with_old_shelf(() => {
    holder = hold_lock()
    before = all_files()
    previewed = run_command("s recheck {changed} --dry-run")
    expect all_files() == before
    holder.signal(:kill)
    expect run_command("s recheck {changed}") == previewed
  })
}

test "a recheck starts the counts again, with one run for each input that reached a checkpoint" {
  with_old_shelf(() => {
    _ = run_command("s claim --tester 'cat \{}'")
    _ = run_command("s recheck {changed}")
    expect run_command("s checkpoints").stdout.lines() == [
      "runs  claims  first  holder  bytes  checkpoint",
      "   0       0      3       3  stale  idle",
      "   0       0      4       4  stale  flush",
      "   1       0      1       1     16  full",
      "   1       0      1       1     16  wrap",
      "   1       0      3       3     11  sleep",
      "   2       0      1       3     11  reset",
    ]

    remove_file("s/tallies")
    expect counts() == ["0 0 reset", "0 0 full", "0 0 wrap", "0 0 idle", "0 0 flush", "0 0 sleep"]
  })
}

test "a stale checkpoint is claimed as usual, and a claim outlasts a recheck" {
  with_old_shelf(() => {
    _ = start_claim("ann")
    expect explored() == ["ann 1 wrap"]
    _ = run_command("s recheck {changed}")
    expect explored() == ["ann 1 wrap"]
    expect run_command("s claim --tester 'cat \{}'") == CommandResult { stdout: "reset\nidle\n" }
    expect counts()[..4] == ["0 1 idle", "0 0 flush", "1 0 full", "1 0 wrap"]
  })
}
