// What a tester leaves in the collection when it is stopped or killed during an admission.
import exec { Script }
import unix
import server/scenarios { read_file, run_command, start_command }
import /src/main { with_shelf }
import ./helpers { collection, files_in_inputs, suspend_anywhere }
import ./printed { family_tree, files_on_record }
import ./programs { sim }

with scenarios

test "Ctrl-C just after an input is saved doesn't leave it there without a record" {
  run_as_written()
  with_shelf(["a--", "a"], () => {
    _ = run_command("s offer {sim} a--")
    ann = start_command("s offer {sim} a")
    _ = suspend_anywhere(ann, 170, () => {
      if collection().size == 2 and read_file("s/records/000002.json") is none { ann.signal(:int) }
    })

    expect collection() == ["a"]
  })
}

test "wherever a tester is asked to stop, it leaves just the collection, and counts it right" {
  run_as_written()
  (command, signal) = each(
    ("offer --run constant a", unix.SignalKind.term),
    ("explore --run constant --runs 1 --seed 3", unix.SignalKind.int),
  )

  with_shelf(["a--", "a"], () => {
    _ = run_command("s offer {sim} a--")
    Exec.register("constant", Script { steps: [:stdout("a\n")] })
    ann = start_command("s {command} --timeout 1h")
    _ = suspend_anywhere(ann, 190, () => ann.signal(signal))
    expect files_in_inputs() == files_on_record()
    if ann.stdout().contains("with seed") {
      expect ann.stdout().contains(": {family_tree().size - 1} admitted")
    }
  })
}

test "the half-saved input of a killed tester is removed by an offer that admits nothing" {
  run_as_written()
  with_shelf(["a--", "a"], () => {
    _ = run_command("s offer {sim} a--")
    ann = start_command("s offer {sim} a")
    _ = suspend_anywhere(ann, 170, () => {
      if files_in_inputs().any(name => name.starts_with(".")) { ann.signal(:kill) }
    })

    expect run_command("s offer {sim} a--").stdout == "a--: nothing gained\n"
    expect files_in_inputs().size == 1
  })
}

test "wherever a tester is killed, the next writer leaves just the collection" {
  run_as_written()
  writer = each("offer --run quick a", "explore --run quick --runs 1", "claim --tester quick")
  with_shelf(["a--", "a"], () => {
    _ = run_command("s offer {sim} a--")
    Exec.register("quick", Script {})
    ann = start_command("s offer {sim} a")
    _ = suspend_anywhere(ann, 170, () => ann.signal(:kill))
    expect run_command("s {writer}").exit_code == 0
    expect files_in_inputs() == files_on_record()
  })
}
