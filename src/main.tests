// Runs the real main on a simulated machine. The tests of the command line itself are here, and
// scenes/ has a file for each other topic.
//
// `stet test` also runs a scene again with damaged files. The long ones opt out with
// `run_as_written()`, since shorter ones try the same commands in that way.
import exec { Script }
import tasks
import server/scenarios {
  CommandResult, check_all_or_nothing, check_concurrent, read_file, remove_file, run_command,
  start_command, write_file,
}
import ./scenes/helpers {
  all_files, collection, files_in_inputs, hold_lock, recheck_as_only_b, remove_folder, start_claim,
  suspend_anywhere, with_old_shelf,
}
import ./scenes/printed { counts, explored, files_on_record, holders }
import ./scenes/programs { cat_lines, changed, other_program, sim }

with scenarios

// Runs a scene that has an empty shelf named s, and a file for each input, named for its contents.
pub fn with_shelf(inputs: [Str], scene: fn()) {
  scenarios.run(main, autostart: false, other_programs: name => other_program(name), () => {
    for input in inputs { write_file(input, input) }
    expect run_command("s init") == CommandResult {}
    scene()
  })
}

test "a reader that goes away ends the tool quietly" {
  with_shelf([], () => {
    process = start_command("s history")
    process.close_output()
    expect process.wait_for_exit(1m) == 141 and process.stderr() == ""
  })
}

table Mistake | arguments: Str                   | exit_code: Int | message: Str {
  no_shelf    | ". offer --run sim a"            | 1              | "isn't a shelf"
  full_folder | ". init"                         | 1              | "has other files"
  no_file     | "s offer --run sim missing"      | 1              | "no such file"
  no_parent   | "s offer --run sim --parent 1 a" | 1              | "the parent isn't"
  zero_parent | "s offer --run sim --parent 0 a" | 2              | "--parent"
  no_command  | "s offer --run '' a"             | 2              | "--run"
  no_program  | "s offer --run absent a"         | 1              | "can't run absent"
  empty_shelf | "s claim --tester sim"           | 1              | "nothing to claim"
  no_input    | "s history 1"                    | 1              | "there's no input 1"
}

test "each mistake has its message and exit code" {
  mistake = each(Mistake.all)
  with_shelf(["a"], () => {
    Exec.only_scripts = true
    result = run_command(mistake.arguments)
    expect result.exit_code == mistake.exit_code and result.stderr.contains(mistake.message)
  })
}

test "a recheck moves, finds and restores checkpoints, and marks the rest as stale" {
  with_old_shelf(() => {
    expect run_command("s recheck {changed}") == CommandResult {
      exit_code: 1,
      stdout: "input 4: the command failed (exit-3)\n"
        + "full: moved from 2 to 1\nidle: stale\nflush: stale\nsleep: found by 3\n"
        + "6 checkpoints (2 stale) covered by 3 inputs (33 bytes)\n",
    }

    expect files_in_inputs() == ["000001", "000003", "000004"]
    expect read_file("s/failures/input-4") == "flush\n"
    expect run_command("s offer {changed} --name t --parent 2 e f")
      == CommandResult { stdout: "e: admitted as 5\nf: nothing gained\n" }

    before = all_files()
    expected = CommandResult {
      stdout: "idle: moved from 5 to 3\nflush: restored by 4\nsleep: stale\nnap: found by 5\n"
        + "7 checkpoints (1 stale) covered by 4 inputs (52 bytes)\n",
    }

    expect run_command("s recheck {cat_lines} --dry-run") == expected and all_files() == before
    expect run_command("s history").stdout.lines() == [
      "input  parent  bytes  found     holds  tester",
      "    1       -     16      3         2  t",
      "    2       -      5      0  replaced  t",
      "    3       -     11      2         2  t",
      "    4       -      6      1         1  t",
      "    5       2     19      0         1  t",
    ]

    expect run_command("s recheck {cat_lines}") == expected
    expect run_command("s status").stdout.starts_with("7 checkpoints (1 stale) covered by")
  })
}

test "if no input reaches anything, a recheck prints only the failures and changes nothing" {
  mode = each("", "--dry-run")
  with_old_shelf(() => {
    before = all_files()
    nothing = "shelf: no input reached a checkpoint\n"
    Exec.register("quick", Script {})
    expect run_command("s recheck --run quick {mode}")
      == CommandResult { exit_code: 1, stderr: nothing }

    Exec.register_once("quick", Script { steps: [:stdout("a\n"), :stderr("slow\n"), :sleep(2s)] })
    expect run_command("s recheck --run quick --timeout 1s {mode}") == CommandResult {
      exit_code: 1,
      stdout: "input 1: the command failed (timeout)\n",
      stderr: "slow\n" + nothing,
    }

    expect all_files() == before
  })
}

test "a recheck that finds nothing to change changes nothing, even on an empty shelf" {
  with_shelf(["ab"], () => {
    expect run_command("s recheck --run 'sim \{}'")
      == CommandResult { stdout: "0 checkpoints covered by 0 inputs (0 bytes)\n" }
    _ = run_command("s offer {sim} ab ab")
    before = all_files()
    expect run_command("s recheck --run 'sim \{}'")
      == CommandResult { stdout: "2 checkpoints covered by 1 input (2 bytes)\n" }
    expect all_files() == before
  })
}

test "in a recheck, an input reaches what both runs list, or nothing if the second fails" {
  with_shelf(["ab", "c"], () => {
    _ = run_command("s offer {sim} ab c")
    Exec.register_once("flaky", Script { steps: [:stdout("z\na\ny\u{1}\nc\nw\n")] })
    Exec.register_once("flaky", Script { steps: [:stdout("y\u{1}\nb\nz\nc\nv\n")] })
    Exec.register_once("flaky", Script { steps: [:stdout("c\n")] })
    Exec.register_once("flaky", Script { code: 3, steps: [:stdout("c\n"), :stderr("bang\n")] })
    remove_folder("failures")
    result = run_command("s recheck --run flaky")
    expect result.exit_code == 1 and result.stderr == "bang\n"
    expect result.stdout.lines() == [
      "input 2: the command failed (exit-3)",
      "a: stale",
      "b: stale",
      "c: moved from 2 to 1",
      "z: found by 1",
      `y\u{1}: found by 1`,
      "5 checkpoints (2 stale) covered by 1 input (2 bytes)",
    ]

    expect collection() == ["ab"] and read_file("s/failures/input-2") == "c"
  })
}

test "a checkpoint that's still stale isn't listed again, though its holder's failure is" {
  with_old_shelf(() => {
    _ = run_command("s recheck {changed}")
    remove_file("s/failures/input-4")
    expect run_command("s recheck {changed}") == CommandResult {
      exit_code: 1,
      stdout: "input 4: the command failed (exit-3)\n"
        + "6 checkpoints (2 stale) covered by 3 inputs (33 bytes)\n",
    }

    expect read_file("s/failures/input-4") == "flush\n"
  })
}

test "a dry run doesn't wait for the lock, and gives the same report" {
  with_old_shelf(() => {
    holder = hold_lock()
    before = all_files()
    previewed = run_command("s recheck {changed} --dry-run")
    expect all_files() == before
    holder.signal(:kill)
    expect run_command("s recheck {changed}") == previewed
  })
}

test "a recheck starts the counts again, with one run for each input that reached a checkpoint" {
  with_old_shelf(() => {
    _ = run_command("s claim --tester 'cat \{}'")
    _ = run_command("s recheck {changed}")
    expect run_command("s checkpoints").stdout.lines() == [
      "runs  claims  first  holder  bytes  checkpoint",
      "   0       0      3       3  stale  idle",
      "   0       0      4       4  stale  flush",
      "   1       0      1       1     16  full",
      "   1       0      1       1     16  wrap",
      "   1       0      3       3     11  sleep",
      "   2       0      1       3     11  reset",
    ]

    remove_file("s/tallies")
    expect counts() == ["0 0 reset", "0 0 full", "0 0 wrap", "0 0 idle", "0 0 flush", "0 0 sleep"]
  })
}

test "a stale checkpoint is claimed as usual, and a claim outlasts a recheck" {
  with_old_shelf(() => {
    _ = start_claim("ann")
    expect explored() == ["ann 1 wrap"]
    _ = run_command("s recheck {changed}")
    expect explored() == ["ann 1 wrap"]
    expect run_command("s claim --tester 'cat \{}'") == CommandResult { stdout: "reset\nidle\n" }
    expect counts()[..4] == ["0 1 idle", "0 0 flush", "1 0 full", "1 0 wrap"]
  })
}

test "whatever fails, a recheck and its new counts happen completely or not at all" {
  // One kind of :error kills the simulator. That's its input's failure, and rightly gives another
  // result. But a lone input then reaches nothing, so there every fault can be tried.
  has_rivals = each(false, true)
  with_shelf(["ab-", "b", "c"], () => {
    _ = run_command(if has_rivals { "s offer {sim} ab- b c" } else { "s offer {sim} ab- ab-" })
    Exec.register("constant", Script { steps: [:stdout("a\nd\n")] })
    check_all_or_nothing(
      "s recheck --run constant",
      reads: ["s checkpoints", "s history", "s check"],
      except: if has_rivals { [:error] } else { [] },
    )
  })
}

test "wherever a recheck is killed, no failed input is lost, and the next tester adds to its counts" {
  run_as_written()
  with_shelf(["ab-", "b"], () => {
    _ = run_command("s offer {sim} ab- b")
    Exec.register("newer", Script { code: 3 })
    for _ in 0..2 {
      Exec.register_once("newer", Script { steps: [:stdout("a\nb\n")] })
    }

    recheck = start_command("s recheck --run newer --timeout 1h")
    _ = suspend_anywhere(recheck, 200, () => recheck.signal(:kill))
    expect collection().has("b") or read_file("s/failures/input-2") == "b"

    expect run_command("s offer {sim} ab-").stdout == "ab-: nothing gained\n"
    has_taken_effect = collection() == ["ab-"]
    expect counts() == ["2 0 a", if has_taken_effect { "2 0 b" } else { "3 0 b" }]
    expect files_in_inputs() == files_on_record() and run_command("s check").exit_code == 0
  })
}

test "a running offer follows a recheck, and doesn't count its runs from before it" {
  with_shelf(["ab", "large", "larger"], () => {
    _ = run_command("s offer {sim} ab")
    Exec.register("steady", Script { steps: [:sleep(5s), :stdout("a\nb\n")] })
    ann = start_command("s offer --run steady large larger larger")
    _ = tasks.sleep(7s)
    recheck_as_only_b()
    expect ann.wait_for_exit(1m) == 0
    expect ann.stdout() == "large: nothing gained\nlarger: admitted as 2\nlarger: nothing gained\n"
    expect counts() == ["2 0 a", "3 0 b"]
  })
}

test "runs from before a recheck aren't counted, even if no good run follows them" {
  with_shelf(["ab"], () => {
    _ = run_command("s offer {sim} ab")
    Exec.register("flaky", Script { code: 3, steps: [:sleep(5s)] })
    Exec.register_once("flaky", Script { steps: [:stdout("a\nb\n")] })
    ann = start_command("s offer --run flaky ab ab")
    _ = tasks.sleep(2s)
    recheck_as_only_b()
    expect ann.wait_for_exit(1m) == 1 and counts() == ["0 0 a", "1 0 b"]
  })
}

test "a running explorer follows a recheck, and takes a stale checkpoint over" {
  with_shelf([], () => {
    write_file("empty", "")
    Exec.register("both", Script { steps: [:sleep(1s), :stdout("a\nb\n")] })
    _ = run_command("s offer --run both empty")
    ann = start_command("s explore --run both --turn 3 --runs 9 --seed 1")
    _ = tasks.sleep(2500ms)
    expect ann.stdout() == ""
    recheck_as_only_b()
    expect ann.wait_for_exit(1m) == 0 and ann.stdout().starts_with("from 1: admitted as 2")
    expect ann.stdout().contains("\n2 checkpoints covered by 2 inputs")
  })
}

test "a tester doesn't wait for a recheck's runs, and what it admits is rechecked too" {
  mode = each("", "--dry-run")
  with_shelf(["a--", "b--", "c--", "ac"], () => {
    _ = run_command("s offer {sim} a-- b-- c--")
    Exec.register("slow", Script { steps: [:sleep(5s), :stdout("a\nb\n")] })
    Exec.register_once("slow", Script { code: 3, steps: [:sleep(5s)] })
    recheck = start_command("s recheck --run slow {mode}")

    // This replaces input 1, which is being run, and input 3, which has yet to be.
    _ = tasks.sleep(1s)
    expect start_command("s offer {sim} ac").wait_for_exit(1s) == 0
    expect recheck.wait_for_exit(1m) == 1
    expect recheck.stdout().lines() == [
      "input 1: the command failed (exit-3)",
      "b: moved from 2 to 4",
      "c: stale",
      "3 checkpoints (1 stale) covered by 1 input (2 bytes)",
    ]

    expect read_file("s/failures/input-1") == if mode == "" { "a--" } else { none }
  })
}

test "wherever a recheck is when a tester offers an input, that input gets all that it should" {
  run_as_written()
  with_shelf(["ab--", "bc"], () => {
    _ = run_command("s offer {sim} ab--")

    // The tester's list leaves out d, so only a recheck of its input can give it that.
    Exec.register("newer", Script { steps: [:stdout("b\nd\n")] })
    recheck = start_command("s recheck --run newer --timeout 1h")
    was_suspended = suspend_anywhere(recheck, 200, () => {
      _ = start_command("s offer {sim} bc").wait_for_exit(2s)
    })

    if not was_suspended { return }
    _ = tasks.sleep(1m)
    expect recheck.exit_code() == 0 and files_in_inputs() == files_on_record()
    expect holders()
      == if recheck.stdout().contains("by 2 inputs") {
        ["1 1 stale a", "1 2 2 b", "2 2 stale c", "2 2 2 d"]
      } else {
        ["1 1 stale a", "1 2 2 b", "2 2 2 c", "1 1 4 d"]
      }
  })
}

test "two rechecks at once act as if one came after the other" {
  run_as_written()
  (first, second) = each(("sim \{}", "constant"), ("constant", "sim \{}"), ("constant", "constant"))
  with_shelf(["ab-", "b", "c"], () => {
    _ = run_command("s offer {sim} ab- b c")
    Exec.register("constant", Script { steps: [:stdout("a\nd\n")] })
    check_concurrent("s recheck --run '{first}'", "s recheck --run '{second}'")
  })
}

test "a reader sees the shelf from before a recheck or after it" {
  run_as_written()
  reader = each("s history", "s status", "s check", "s recheck --run constant --dry-run")
  writer = "s recheck --run constant"
  with_shelf(["ab-", "b", "c"], () => {
    _ = run_command("s offer {sim} ab- b c")
    Exec.register("constant", Script { steps: [:stdout("a\nd\n")] })
    (first, second) = each((reader, writer), (writer, reader))
    check_concurrent(first, second)
  })
}

test "wherever a recheck is asked to stop, it leaves just the collection, and reports any changes" {
  run_as_written()
  with_shelf(["ab-", "b", "c"], () => {
    _ = run_command("s offer {sim} ab- b c")
    Exec.register("constant", Script { steps: [:stdout("a\n")] })
    recheck = start_command("s recheck --run constant --timeout 1h")
    _ = suspend_anywhere(recheck, 290, () => recheck.signal(:int))
    expect (collection(), recheck.stdout().lines().first())
      == if holders()[0] == "1 1 3 a" {
        (["ab-", "b", "c"], none)
      } else {
        (["b", "c"], "a: moved from 1 to 2")
      }
  })
}
