// Steps and looks at the shelf's files that the scenes of several topics share.
import exec { Script }
import file_details
import io
import sim as simulation
import tasks
import server/scenarios {
  HostProcess, main_host, read_file, read_file_bytes, run_command, start_command, write_file,
}
import /src/main { with_shelf }
import ./programs { cat_lines }

with scenarios

// Runs a scene whose shelf has inputs 1 to 4, which were admitted before the design changed.
pub fn with_old_shelf(scene: fn()) {
  with_shelf([], () => {
    write_file("a", "reset\nfull\nwrap\n")
    write_file("b", "full\n")
    write_file("c", "reset\nidle\n")
    write_file("d", "flush\n")
    write_file("e", "reset\nwrap\nnap\nnap\n")
    write_file("f", "reset\nwrap\nnap\nnap\nnap\n")
    expect run_command("s offer {cat_lines} --name t a b c d").stdout
      == "a: admitted as 1\nb: admitted as 2\nc: admitted as 3\nd: admitted as 4\n"
    scene()
  })
}

// Has a recheck find that every input reaches just b.
pub fn recheck_as_only_b() {
  Exec.register("only_b", Script { steps: [:stdout("b\n")] })
  expect run_command("s recheck --run only_b").stdout.starts_with("a: stale\n")
}

// Starts a tester that holds its claim for an hour.
pub fn start_claim(name: Str, options: Str = "") -> HostProcess {
  Exec.register("slow", Script { steps: [:sleep(1h)] })
  start_command("s claim --name {name} --tester slow {options}")
}

pub fn hold_lock() -> HostProcess {
  holder = start_command("", program: "holder")
  _ = tasks.sleep(100ms)
  holder
}

// Tries suspending a process before each of its file operations, until `meanwhile` has run. Returns
// false if it ended first. Here the pause counts toward the operation's time limit of 30s.
pub fn suspend_anywhere(
  process: HostProcess,
  max_operations: Int,
  meanwhile: concurrent fn(),
) -> Bool {
  operation = each(1..=max_operations)
  (_, was_suspended) = simulation.pause_at_file_operation(
    operation,
    1h,
    () => process.wait_for_exit(2h),
    _ => {
      meanwhile()
      true
    },
  )

  if operation == 1 { expect was_suspended is not none }
  if operation == max_operations { expect was_suspended is none }  // So none was left out.
  was_suspended is not none
}

// Returns the contents of the collection's files.
pub fn collection() -> List<Text> {
  ids = List.filled_by(200, index => index + 1)
  ids.filter_map(id => read_file("s/inputs/{id.zero_pad(6)}"))
}

pub fn files_in_inputs() -> List<Text> {
  main_host().run_function(() => io.list_names("s/inputs") catch e { panic("{e}") })
}

// Returns the name and contents of everything in the shelf's folder.
pub fn all_files() -> List<(Text, List<u8>?)> {
  parts = main_host().run_function(() => {
    io.Folder.open_to_read("s").walk(enter: _ => true) catch e { panic("{e}") }
  })

  parts.map(part => (copy part.name, read_file_bytes("s/{part.name}")))
}

pub fn scratch_files() -> List<Text> {
  main_host().run_function(() => io.list_names(io.temp_folder()) catch e { panic("{e}") })
}

pub fn remove_folder(name: Str) {
  main_host().run_function(() => io.remove_tree("s/{name}") catch e { panic("{e}") })
}

pub type Mishap = overwritten | emptied | removed | now_a_file | now_a_folder | now_a_link

pub fn spoil(name: Str, mishap: Mishap) {
  folder = io.Folder.open_to_edit("s")
  if mishap is :overwritten | :emptied {
    // This is done in place, so a tester keeps its lock on the file.
    file = folder.open_to_write(name) catch io.Error { reason: :is_folder, .. } { return }
    file.resize(0)
    if mishap is :overwritten { file.add("junk\n") }
    return
  }

  folder.remove_tree(name)
  if mishap is :now_a_file { folder.save(name, "junk\n") }
  if mishap is :now_a_folder { folder.make_folders(name) }
  if mishap is :now_a_link { file_details.make_symlink_below(folder, name, "elsewhere") }
}
