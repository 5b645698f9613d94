// A recheck that fails or is stopped, or runs beside testers, readers or another recheck.
import exec { Script }
import tasks
import server/scenarios {
  check_all_or_nothing, check_concurrent, read_file, run_command, start_command, write_file,
}
import /src/main { with_shelf }
import ./helpers { collection, files_in_inputs, recheck_as_only_b, suspend_anywhere }
import ./printed { counts, files_on_record, holders }
import ./programs { sim }

with scenarios

test "whatever fails, a recheck and its new counts happen completely or not at all" {
  // One kind of :error kills the simulator. That's its input's failure, and rightly gives another
  // result. But a lone input then reaches nothing, so there every fault can be tried.
  has_rivals = each(false, true)
  with_shelf(["ab-", "b", "c"], () => {
    _ = run_command(if has_rivals { "s offer {sim} ab- b c" } else { "s offer {sim} ab- ab-" })
    Exec.register("constant", Script { steps: [:stdout("a\nd\n")] })
    check_all_or_nothing(
      "s recheck --run constant",
      reads: ["s checkpoints", "s history", "s check"],
      except: if has_rivals { [:error] } else { [] },
    )
  })
}

test "wherever a recheck is killed, no failed input is lost, and the next tester adds to its counts" {
  run_as_written()
  with_shelf(["ab-", "b"], () => {
    _ = run_command("s offer {sim} ab- b")
    Exec.register("newer", Script { code: 3 })
    for _ in 0..2 {
      Exec.register_once("newer", Script { steps: [:stdout("a\nb\n")] })
    }

    recheck = start_command("s recheck --run newer --timeout 1h")
    _ = suspend_anywhere(recheck, 200, () => recheck.signal(:kill))
    expect collection().has("b") or read_file("s/failures/input-2") == "b"

    expect run_command("s offer {sim} ab-").stdout == "ab-: nothing gained\n"
    has_taken_effect = collection() == ["ab-"]
    expect counts() == ["2 0 a", if has_taken_effect { "2 0 b" } else { "3 0 b" }]
    expect files_in_inputs() == files_on_record() and run_command("s check").exit_code == 0
  })
}

test "wherever a recheck is asked to stop, it leaves just the collection, and reports any changes" {
  run_as_written()
  with_shelf(["ab-", "b", "c"], () => {
    _ = run_command("s offer {sim} ab- b c")
    Exec.register("constant", Script { steps: [:stdout("a\n")] })
    recheck = start_command("s recheck --run constant --timeout 1h")
    _ = suspend_anywhere(recheck, 290, () => recheck.signal(:int))
    expect (collection(), recheck.stdout().lines().first())
      == if holders()[0] == "1 1 3 a" {
        (["ab-", "b", "c"], none)
      } else {
        (["b", "c"], "a: moved from 1 to 2")
      }
  })
}

test "a running offer follows a recheck, and doesn't count its runs from before it" {
  with_shelf(["ab", "large", "larger"], () => {
    _ = run_command("s offer {sim} ab")
    Exec.register("steady", Script { steps: [:sleep(5s), :stdout("a\nb\n")] })
    ann = start_command("s offer --run steady large larger larger")
    _ = tasks.sleep(7s)
    recheck_as_only_b()
    expect ann.wait_for_exit(1m) == 0
    expect ann.stdout() == "large: nothing gained\nlarger: admitted as 2\nlarger: nothing gained\n"
    expect counts() == ["2 0 a", "3 0 b"]
  })
}

test "runs from before a recheck aren't counted, even if no good run follows them" {
  with_shelf(["ab"], () => {
    _ = run_command("s offer {sim} ab")
    Exec.register("flaky", Script { code: 3, steps: [:sleep(5s)] })
    Exec.register_once("flaky", Script { steps: [:stdout("a\nb\n")] })
    ann = start_command("s offer --run flaky ab ab")
    _ = tasks.sleep(2s)
    recheck_as_only_b()
    expect ann.wait_for_exit(1m) == 1 and counts() == ["0 0 a", "1 0 b"]
  })
}

test "a running explorer follows a recheck, and takes a stale checkpoint over" {
  with_shelf([], () => {
    write_file("empty", "")
    Exec.register("both", Script { steps: [:sleep(1s), :stdout("a\nb\n")] })
    _ = run_command("s offer --run both empty")
    ann = start_command("s explore --run both --turn 3 --runs 9 --seed 1")
    _ = tasks.sleep(2500ms)
    expect ann.stdout() == ""
    recheck_as_only_b()
    expect ann.wait_for_exit(1m) == 0 and ann.stdout().starts_with("from 1: admitted as 2")
    expect ann.stdout().contains("\n2 checkpoints covered by 2 inputs")
  })
}

test "a tester doesn't wait for a recheck's runs, and what it admits is rechecked too" {
  mode = each("", "--dry-run")
  with_shelf(["a--", "b--", "c--", "ac"], () => {
    _ = run_command("s offer {sim} a-- b-- c--")
    Exec.register("slow", Script { steps: [:sleep(5s), :stdout("a\nb\n")] })
    Exec.register_once("slow", Script { code: 3, steps: [:sleep(5s)] })
    recheck = start_command("s recheck --run slow {mode}")

    // This replaces input 1, which is being run, and input 3, which has yet to be.
    _ = tasks.sleep(1s)
    expect start_command("s offer {sim} ac").wait_for_exit(1s) == 0
    expect recheck.wait_for_exit(1m) == 1
    expect recheck.stdout().lines() == [
      "input 1: the command failed (exit-3)",
      "b: moved from 2 to 4",
      "c: stale",
      "3 checkpoints (1 stale) covered by 1 input (2 bytes)",
    ]

    expect read_file("s/failures/input-1") == if mode == "" { "a--" } else { none }
  })
}

test "wherever a recheck is when a tester offers an input, that input gets all that it should" {
  run_as_written()
  with_shelf(["ab--", "bc"], () => {
    _ = run_command("s offer {sim} ab--")

    // The tester's list leaves out d, so only a recheck of its input can give it that.
    Exec.register("newer", Script { steps: [:stdout("b\nd\n")] })
    recheck = start_command("s recheck --run newer --timeout 1h")
    was_suspended = suspend_anywhere(recheck, 200, () => {
      _ = start_command("s offer {sim} bc").wait_for_exit(2s)
    })

    if not was_suspended { return }
    _ = tasks.sleep(1m)
    expect recheck.exit_code() == 0 and files_in_inputs() == files_on_record()
    expect holders()
      == if recheck.stdout().contains("by 2 inputs") {
        ["1 1 stale a", "1 2 2 b", "2 2 stale c", "2 2 2 d"]
      } else {
        ["1 1 stale a", "1 2 2 b", "2 2 2 c", "1 1 4 d"]
      }
  })
}

test "two rechecks at once act as if one came after the other" {
  run_as_written()
  (first, second) = each(("sim \{}", "constant"), ("constant", "sim \{}"), ("constant", "constant"))
  with_shelf(["ab-", "b", "c"], () => {
    _ = run_command("s offer {sim} ab- b c")
    Exec.register("constant", Script { steps: [:stdout("a\nd\n")] })
    check_concurrent("s recheck --run '{first}'", "s recheck --run '{second}'")
  })
}

test "a reader sees the shelf from before a recheck or after it" {
  run_as_written()
  reader = each("s history", "s status", "s check", "s recheck --run constant --dry-run")
  writer = "s recheck --run constant"
  with_shelf(["ab-", "b", "c"], () => {
    _ = run_command("s offer {sim} ab- b c")
    Exec.register("constant", Script { steps: [:stdout("a\nd\n")] })
    (first, second) = each((reader, writer), (writer, reader))
    check_concurrent(first, second)
  })
}
