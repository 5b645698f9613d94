// Offering inputs: what is admitted and replaced, even at the same time or when something fails.
import exec { Script }
import tasks
import server/scenarios {
  CommandResult, check_all_or_nothing, check_concurrent, power_loss, read_file, run_command,
}
import /src/main { with_shelf }
import ./helpers { collection }
import ./programs { sim }

with scenarios

test "inputs are admitted for new checkpoints or fewer bytes, and replace bulky ones" {
  with_shelf(["ab--", "ba--", "a", "b-", "---"], () => {
    expect run_command("s offer {sim} ab-- ba-- a").stdout
      == "ab--: admitted as 1\nba--: nothing gained\na: admitted as 2\n"
    expect collection() == ["ab--", "a"]
    expect run_command("s offer {sim} --parent 1 b- ./---")
      == CommandResult { stdout: "b-: admitted as 3\n./---: nothing gained\n" }
    expect collection() == ["a", "b-"]
  })
}

test "an input that fails the simulator isn't admitted, and the rest are still tried" {
  with_shelf(["a!", "b"], () => {
    expect run_command("s offer {sim} a! b") == CommandResult {
      exit_code: 1,
      stdout: "a!: the command failed (exit-3)\nb: admitted as 1\n",
      stderr: "bang\n",
    }
  })
}

test "a checkpoint that's reached by luck doesn't push out the input that holds it" {
  with_shelf(["ab", "x"], () => {
    _ = run_command("s offer {sim} ab")
    Exec.register("flaky", Script {})
    Exec.register_once("flaky", Script { steps: [:stdout("a\nb\n")] })
    expect run_command("s offer --run flaky x").stdout.contains("a second run didn't reach")

    Exec.register("flaky", Script { steps: [:stdout("x\nb\n")] })
    Exec.register_once("flaky", Script { steps: [:stdout("x\na\n")] })
    expect run_command("s offer --run flaky x").stdout == "x: admitted as 2\n"
    expect read_file("s/records/000002.json") is some(record) and record.contains(`"gained":["x"]`)
  })
}

test "an input whose second run fails isn't admitted" {
  with_shelf(["x"], () => {
    Exec.register("flaky", Script { code: 3, steps: [:stdout("a\n")] })
    Exec.register_once("flaky", Script { steps: [:stdout("a\n")] })
    expect run_command("s offer --run flaky x")
      == CommandResult { exit_code: 1, stdout: "x: the command failed (exit-3)\n" }
    expect collection().is_empty()
  })
}

test "an offer stops at a file that it can't read, and keeps what it has admitted" {
  with_shelf(["a", "b"], () => {
    result = run_command("s offer {sim} a missing b")
    expect result.exit_code == 1 and result.stdout == "a: admitted as 1\n"
    expect collection() == ["a"]
  })
}

test "two replacements at once act as if one came after the other" {
  (first, second) = each(("ac", "bc"), ("ab", "ba"), ("ab-", "ab"))
  with_shelf(["ab--", first, second], () => {
    _ = run_command("s offer {sim} ab--")
    check_concurrent("s offer {sim} {first}", "s offer {sim} {second}")
  })
}

test "a reader sees the shelf from before a replacement or after it" {
  reader = each("s history", "s check")
  with_shelf(["ab--", "abc"], () => {
    _ = run_command("s offer {sim} ab--")
    (first, second) = each((reader, "s offer {sim} abc"), ("s offer {sim} abc", reader))
    check_concurrent(first, second)
  })
}

test "whatever fails, a replacement happens completely or not at all" {
  with_shelf(["ab--", "abc"], () => {
    _ = run_command("s offer {sim} ab--")

    // Offering an input again is another run, which the tallies rightly count.
    check_all_or_nothing("s offer {sim} abc", reads: ["s history", "s check"], ignored_files: [
      "s/tallies",
    ])
  })
}

fn covers(letters: Str) -> Bool {
  inputs = collection()
  letters.bytes.all(letter => inputs.any(input => input.bytes.has(letter)))
}

test "whatever fails while two testers replace an input, nothing is uncovered" {
  with_shelf(["ab--", "ac", "bc"], () => {
    _ = run_command("s offer {sim} ab--")
    simulate(() => {
      _ = tasks.all(() => run_command("s offer {sim} ac"), () => run_command("s offer {sim} bc"))
    })

    expect covers("ab")

    // Offering them again finishes the work, and clears away what was left.
    expect run_command("s offer {sim} ac bc").exit_code == 0
    power_loss()
    expect collection().sorted() == ["ac", "bc"]
  })
}
