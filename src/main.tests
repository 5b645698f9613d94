// Runs the real main on a simulated machine. The tests of the command line itself are here, and
// scenes/ has a file for each other topic.
//
// `stet test` also runs a scene again with damaged files. The long ones opt out with
// `run_as_written()`, since shorter ones try the same commands in that way.
import server/scenarios { CommandResult, run_command, start_command, write_file }
import ./scenes/programs { other_program }

with scenarios

// Runs a scene that has an empty shelf named s, and a file for each input, named for its contents.
pub fn with_shelf(inputs: [Str], scene: fn()) {
  scenarios.run(main, autostart: false, other_programs: name => other_program(name), () => {
    for input in inputs { write_file(input, input) }
    expect run_command("s init") == CommandResult {}
    scene()
  })
}

test "a reader that goes away ends the tool quietly" {
  with_shelf([], () => {
    process = start_command("s history")
    process.close_output()
    expect process.wait_for_exit(1m) == 141 and process.stderr() == ""
  })
}

table Mistake | arguments: Str                   | exit_code: Int | message: Str {
  no_shelf    | ". offer --run sim a"            | 1              | "isn't a shelf"
  full_folder | ". init"                         | 1              | "has other files"
  no_file     | "s offer --run sim missing"      | 1              | "no such file"
  no_parent   | "s offer --run sim --parent 1 a" | 1              | "the parent isn't"
  zero_parent | "s offer --run sim --parent 0 a" | 2              | "--parent"
  no_command  | "s offer --run '' a"             | 2              | "--run"
  no_program  | "s offer --run absent a"         | 1              | "can't run absent"
  empty_shelf | "s claim --tester sim"           | 1              | "nothing to claim"
  no_input    | "s history 1"                    | 1              | "there's no input 1"
}

test "each mistake has its message and exit code" {
  mistake = each(Mistake.all)
  with_shelf(["a"], () => {
    Exec.only_scripts = true
    result = run_command(mistake.arguments)
    expect result.exit_code == mistake.exit_code and result.stderr.contains(mistake.message)
  })
}
