// The option --skip-stale of `claim` and `explore`.
import exec { Script }
import tasks
import server/scenarios { CommandResult, run_command, start_command, write_file }
import /src/main { with_shelf }
import ./helpers { collection, recheck_as_only_b, start_claim }
import ./printed { counts, explored, explored_now }
import ./programs { cat_lines, changed, sim }

with scenarios

// Runs a scene in which input 1 holds deep, which is stale, input 2 holds old, which is stale, and
// reset, and input 3 holds idle.
fn with_stale_shelf(scene: fn()) {
  with_shelf([], () => {
    write_file("a", "deep\n")
    write_file("b", "old\nreset\n")
    write_file("c", "idle\n")
    write_file("d", "old\nold\nold\n")
    expect run_command("s offer {cat_lines} a b c")
      == CommandResult { stdout: "a: admitted as 1\nb: admitted as 2\nc: admitted as 3\n" }
    expect run_command("s recheck --run 'shallow \{}'") == CommandResult {
      stdout: "deep: stale\nold: stale\n4 checkpoints (2 stale) covered by 3 inputs (20 bytes)\n",
    }

    Exec.register("silent", Script { steps: [:sleep(1s)] })
    scene()
  })
}

test "--skip-stale passes over stale checkpoints, for that tester only and until they're restored" {
  with_stale_shelf(() => {
    expect run_command("s claim --skip-stale --tester goal")
      == CommandResult { stdout: "2 reset\n" }
    expect run_command("s claim --tester goal") == CommandResult { stdout: "1 deep\n" }
    expect run_command("s explore --skip-stale --run silent --runs 3 --turn 1 --seed 1")
      == CommandResult {
        stdout: "3 runs with seed 1: 0 admitted, 0 failed\n"
          + "4 checkpoints (2 stale) covered by 3 inputs (20 bytes)\n",
      }

    expect run_command("s checkpoints").stdout.lines() == [
      "runs  claims  first  holder  bytes  checkpoint",
      "   0       1      1       1  stale  deep",
      "   0       0      2       2  stale  old",
      "   1       2      2       2     10  reset",
      "   1       2      3       3      5  idle",
    ]

    expect run_command("s offer {cat_lines} d") == CommandResult { stdout: "d: admitted as 4\n" }
    expect run_command("s claim --skip-stale --tester goal") == CommandResult { stdout: "4 old\n" }
  })
}

test "an explorer without --skip-stale still chases stale checkpoints" {
  with_stale_shelf(() => {
    _ = run_command("s explore --run silent --runs 2 --turn 1")
    expect counts() == ["0 1 deep", "0 1 old", "1 0 reset", "1 0 idle"]
  })
}

test "an explorer with --skip-stale still takes over a stale checkpoint that it happens on" {
  with_stale_shelf(() => {
    Exec.register("lucky", Script { steps: [:stdout("deep\n")] })
    result = run_command("s explore --skip-stale --run lucky --runs 1 --seed 1")
    expect result.stdout.starts_with("from 2: admitted as 4")
    expect result.stdout.contains("\n4 checkpoints (1 stale) covered by 3 inputs")
    expect counts() == ["0 0 old", "1 0 deep", "1 1 reset", "1 0 idle"]
  })
}

test "a running explorer with --skip-stale follows each recheck from its next turn" {
  with_shelf(["a", "b"], () => {
    _ = run_command("s offer {sim} a b")
    Exec.register("steady", Script { steps: [:sleep(1m)] })
    _ = start_command("s explore --skip-stale --name ann --run steady --timeout 1h --turn 1")
    expect explored(30s) == ["ann 1 a"]
    recheck_as_only_b()
    expect explored_now() == ["ann 1 a"]
    for _ in 0..2 { expect explored() == ["ann 1 b"] }
    expect counts() == ["0 0 a", "2 2 b"]

    expect run_command("s recheck --run 'sim \{}'").stdout
      .starts_with("a: restored by 1\nb: stale\n")
    for _ in 0..2 { expect explored() == ["ann 1 a"] }
  })
}

test "testers with and without --skip-stale can claim at the same moment" {
  with_stale_shelf(() => {
    simulate(only: [], () => {
      _ = start_claim("ann", "--skip-stale")
      _ = start_claim("bo")
      _ = start_claim("ann", "--skip-stale")
      _ = tasks.sleep(5m)
    })

    expect explored() == ["ann 2 reset", "ann 3 idle", "bo 1 deep"]
  })
}

test "even with --skip-stale, no checkpoint is shared while another is free" {
  with_stale_shelf(() => {
    var held = List<Text>()
    for row in ["a 2 reset", "b 3 idle", "c 1 deep", "d 2 old", "e 2 reset", "f 3 idle"] {
      _ = start_claim(row[..1], "--skip-stale")
      held.push(row)
      expect explored() == held
    }
  })
}

test "--skip-stale changes nothing on an empty shelf, or on one with nothing stale" {
  option = each("", "--skip-stale")
  with_shelf(["ab", "c"], () => {
    expect run_command("s claim --tester goal {option}") == CommandResult {
      exit_code: 1,
      stderr: "shelf: there's nothing to claim, so offer an input first\n",
    }

    Exec.register("constant", Script { steps: [:stdout("start\n")] })
    result = run_command("s explore --run constant --runs 50 --seed 1 {option}")
    expect result.stdout.starts_with("from nothing: admitted as 1") and collection() == [""]

    _ = run_command("s offer {sim} ab c")
    for goal in ["a", "b", "c"] {
      expect run_command("s claim --tester goal {option}").stdout.ends_with(" {goal}\n")
    }
  })
}

test "no other command takes --skip-stale" {
  command =
    each("init", "offer {sim} a", "status", "checkpoints", "history", "check", "recheck {changed}")
  with_shelf(["a"], () => {
    result = run_command("s {command} --skip-stale")
    expect result.exit_code == 2 and result.stderr.contains("--skip-stale")
  })
}
