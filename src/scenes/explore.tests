// The built-in tester: what it finds, its turns, and the counting of its runs.
import exec { Script }
import random
import tasks
import server/scenarios { CommandResult, remove_file, run_command, start_command, write_file }
import /src/variation
import /src/main { with_shelf }
import ./helpers { collection, suspend_anywhere }
import ./printed { columns, counts, explored, explored_now, family_tree, first_number }
import ./programs { sim }

with scenarios

test "exploring finds new checkpoints, shrinks a bulky input and records the parents" {
  bulky = "----------a----------"
  with_shelf([], () => {
    write_file("bulky", bulky)
    _ = run_command("s offer {sim} bulky")
    result = run_command("s explore {sim} --runs 150 --turn 30 --seed 1")
    expect result.exit_code == 0 and result.stdout.contains("150 runs with seed 1")
    expect result.stdout.starts_with("from 1: admitted as 2")
    expect collection().any(input => input.has('a') and input.size <= 5)
    expect not collection().has(bulky) and collection().size > 1
    expect run_command("s check --run 'sim \{}'").exit_code == 0

    expect columns("history", ["parent"])[1..].all(parent => parent.to_int() is not none)
  })
}

test "each parent on record is the input that was really varied" {
  seed = each(1..=3)
  bulky = "----------a----------"
  with_shelf(["z", "a{bulky}"], () => {
    write_file("bulky", bulky)
    _ = run_command("s offer {sim} z z a{bulky} bulky")
    _ = run_command("s offer {sim} z")
    expect run_command("s explore {sim} --runs 60 --turn 60 --seed {seed}").exit_code == 0

    // The same seed repeats the turn here. It's on a, and varies the smallest input that has one.
    var rng = random.new(seed), parent = 3, original = copy bulky.bytes
    var smallest = Map.of_pairs([(u8('z'), 1), (u8('a'), bulky.size)])
    var expected: List<Text> = ["1 - 1", "2 - 22", "3 - 21"]
    for _ in 0..60 {
      varied = variation.vary(edit rng, original)
      gained = varied.filter(byte => {
        byte is 'a'..='z' and varied.size < (smallest.get(byte) else Int.max_value())
      })

      if gained.is_empty() or varied.has('!') { continue }
      for letter in gained { smallest[letter] = varied.size }
      expected.push("{expected.size + 1} {parent} {varied.size}")
      if gained.has('a') { (parent, original) = (expected.size, varied) }
    }

    expect parent > 4 and family_tree() == expected
  })
}

test "exploring can start from an empty shelf" {
  with_shelf([], () => {
    Exec.register("constant", Script { steps: [:stdout("start\n")] })
    result = run_command("s explore --run constant --runs 50 --seed 1")
    expect result.stdout.starts_with("from nothing: admitted as 1")
    expect collection() == [""]
  })
}

test "an explorer holds its claim for the whole turn, and keeps other testers away" {
  with_shelf(["a--------", "b"], () => {
    _ = run_command("s offer {sim} a-------- b b b")
    Exec.register("steady", Script { steps: [:stdout("a\n"), :sleep(1m)] })
    ann = start_command("s explore --name ann --run steady --timeout 1h --runs 8 --turn 8 --seed 1")

    // Look in the middle of each run. Claims add to b's attention, so only ann keeps them from a.
    _ = tasks.sleep(30s)
    var looks = 0
    while ann.exit_code() is none {
      expect explored_now() == ["ann 1 a"]
      expect run_command("s claim --tester 'sim \{}'") == CommandResult { stdout: "b\n" }
      looks += 1
      _ = tasks.sleep(1m)
    }

    // The turn went on after it had replaced the input that it claimed.
    expect looks > 8 and not collection().has("a--------")
    expect ann.exit_code() == 0 and explored_now().is_empty()
  })
}

test "an explorer gives up its claim after each turn, and the next goes to another checkpoint" {
  with_shelf(["a", "b"], () => {
    _ = run_command("s offer {sim} a b")
    Exec.register("steady", Script { steps: [:sleep(1m)] })
    _ = start_command("s explore --name ann --run steady --timeout 1h --turn 2")
    _ = tasks.sleep(30s)
    expect explored_now() == ["ann 1 a"]
    for held in ["ann 1 a", "ann 2 b", "ann 2 b", "ann 1 a"] { expect explored() == [held] }
    expect run_command("s checkpoints").stdout.lines()[1..]
      == ["   1       2      1       1      1  a", "   1       1      2       2      1  b"]
  })
}

test "each turn's runs are counted once, a failed run isn't, and the counts can start again" {
  with_shelf(["a", "a!"], () => {
    _ = run_command("s offer {sim} a a!")
    Exec.register("constant", Script { steps: [:stdout("a\n")] })
    _ = run_command("s explore --run constant --runs 7 --turn 2 --seed 1")
    expect counts() == ["8 4 a"]

    remove_file("s/tallies")
    _ = run_command("s offer {sim} a")
    expect counts() == ["1 0 a"]
  })
}

test "a time limit or a signal stops the exploring, and its runs are still counted" {
  is_signaled = each(false, true)
  with_shelf(["a"], () => {
    _ = run_command("s offer {sim} a")
    Exec.register("slow", Script { steps: [:stdout("a\n"), :sleep(1m)] })
    limit = if is_signaled { "" } else { "--for 270s" }
    process = start_command("s explore --run slow --timeout 1h {limit}")
    _ = tasks.sleep(330s)
    if is_signaled { process.signal(:int) }
    expect process.wait_for_exit(1h) == if is_signaled { 130 } else { 0 }

    runs = first_number(process.stdout().lines().first_where(line => line.contains("with seed")))
    counted = first_number(counts().first())
    expect runs is some(count) and count >= 4 and counted == count + 1
  })
}

test "wherever an explorer is asked to stop, each of its runs is counted once" {
  run_as_written()
  with_shelf([], () => {
    write_file("empty", "")
    Exec.register("constant", Script { steps: [:stdout("a\n")] })
    _ = run_command("s offer --run constant empty")
    ann = start_command("s explore --run constant --runs 1 --seed 1 --timeout 1h")
    _ = suspend_anywhere(ann, 190, () => ann.signal(:term))
    runs = first_number(ann.stdout()) else return
    expect ann.stderr() == "" and first_number(counts()[0]) == 1 + runs
  })
}
