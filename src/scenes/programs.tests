// The simulators, testers and other programs that a scene can run, and the options that name them.
import codec
import file_details
import io
import sockets
import system
import tasks
import server/scenarios { read_file }

pub const sim = "--run 'sim \{}' --name ann"
pub const cat_lines = "--run 'cat \{}'"
pub const changed = "--run 'changed \{}'"
pub const obedient = "--run 'obedient \{}'"

pub fn other_program(name: Str) -> u8 {
  match name {
    "holder" => lock_holder()
    "changed" => changed_simulator()
    "cat" => cat()
    "shallow" => shallow_simulator()
    "needs_flush" => flush_simulator()
    "obedient" => obedient_simulator()
    "saver" => saving_tester()
    "goal" => print_goal()
    "litter" => exit_code_of(littering_simulator)
    "cov" => exit_code_of(covering_simulator)
    "work" => exit_code_of(working_simulator)
    else => letters_simulator()
  }
}

fn exit_code_of(program: fn() fails io.Error) -> u8 {
  program() catch e { return io.report(2, "{e}") }
  0
}

// The simulator reaches one checkpoint for each lower-case letter of its input, and fails at a "!".
fn letters_simulator() -> u8 {
  [file] = Env.args() else return 2
  input = io.read("{file}") catch _ { return 2 }
  for byte in input {
    if byte == '!' { return io.report(3, "bang") }
    if byte is 'a'..='z' { Console.print("{Char(byte)}") }
  }

  0
}

fn cat() -> u8 {
  [file] = Env.args() else return 2
  io.write_stdout(io.read("{file}")) catch _ { return 2 }
  0
}

// The design has changed. Of the lines of its input, flush now fails, idle reaches sleep, nap
// reaches idle, and full only counts after an ordinary one.
fn changed_simulator() -> u8 {
  [file] = Env.args() else return 2
  input = io.read_text("{file}") catch _ { return 2 }
  var has_begun = false
  for line in input.lines() {
    match line {
      "flush" => return 3
      "idle" => Console.print("sleep")
      "nap" => Console.print("idle")
      "full" => if has_begun { Console.print("full") }
      else => {
        Console.print(line)
        has_begun = true
      }
    }
  }

  0
}

// Like cat, but no longer reaches deep or old.
fn shallow_simulator() -> u8 {
  [file] = Env.args() else return 2
  input = io.read_text("{file}") catch _ { return 2 }
  for line in input.lines() {
    if line != "deep" and line != "old" { Console.print(line) }
  }

  0
}

// Exits with 3 unless its input has a flush.
fn flush_simulator() -> u8 {
  [file] = Env.args() else return 2
  input = io.read("{file}") catch _ { return 2 }
  if not input.contains("flush") { return 3 }
  Console.print("flush")
  0
}

// Ends the way that its input's first word says, and exits with 3 if it doesn't say. It notes each
// input, in hex.
fn obedient_simulator() -> u8 {
  [file] = Env.args() else return 2
  input = io.read("{file}") catch _ { return 2 }
  io.append_lines("seen", "{codec.hex(input)}\n") catch _ { return 2 }
  _ = tasks.sleep(1s)
  if input.starts_with("hang") { _ = tasks.sleep(1h) }
  if input.starts_with("other") { return 4 }
  if not input.starts_with("pass") { return 3 }
  Console.print("a")
  0
}

pub fn inputs_run() -> List<List<u8>> {
  (read_file("seen") else "").lines().map(line => codec.from_hex(line) else panic("it's in hex"))
}

// Adds its input to a coverage file that's named after it, and lists all that's in there.
fn covering_simulator() {
  [file] = Env.args() else panic("it's given the copy")
  io.append_lines("{file}.cov", io.read("{file}"))
  io.write_stdout(io.read("{file}.cov"))
}

// Like cat, but needs to make a folder that's named after its input.
fn working_simulator() {
  [file] = Env.args() else panic("it's given the copy")
  file_details.make_folder("{file}.work", 0o777)
  io.copy_file("{file}", "{file}.work/trace")
  io.write_stdout(io.read("{file}.work/trace"))
}

pub type Litter =
  | file
  | hidden_file
  | folders
  | locked_folders
  | link
  | folder_for_copy
  | link_for_copy
  | no_folder

// Notes what's in its copy's folder and in the copy, and then leaves a mess there.
fn littering_simulator() {
  [file, litter_name] = Env.args() else panic("it's given the copy, and what to leave")
  (parent, some(name)) = file.cut_last('/') else panic("the path is absolute")
  path = system.any_path(parent)
  folder = io.Folder.open_to_edit(path)
  io.append_lines("seen", "{folder.list_names() == [name]}\n")
  input = folder.read(name)
  io.write_stdout("{input.size}\n")

  litter = Litter.from_name(litter_name) else panic("there's no such litter")
  if litter is :folder_for_copy | :link_for_copy { folder.remove(name) }
  match litter {
    :file => folder.save("{name}.cov", input)
    :hidden_file => folder.save(".state", input)
    :folders => folder.make_folders("work/deep/er")
    :locked_folders => {
      folder.make_folders("cache/deep/er")
      file_details.set_metadata(folder, "cache/deep", mode: 0)
      file_details.set_metadata(folder, "cache", mode: 0o500)
      file_details.chmod(path, 0o500)
    }
    :link => file_details.make_symlink_below(folder, "latest", "elsewhere")
    :folder_for_copy => folder.make_folders("{name}/inner")
    :link_for_copy => file_details.make_symlink_below(folder, name, "elsewhere")
    :no_folder => io.remove_tree(path)
  }

  if input.has('!') { fail io.error(path, :other) }
}

// A tester that prints what it was given to explore.
fn print_goal() -> u8 {
  parent = Env.get("SHELF_PARENT") else return 2
  checkpoint = Env.get("SHELF_CHECKPOINT") else return 2
  Console.print("{parent} {checkpoint}")
  0
}

// A tester that takes the given number of milliseconds to save its work once it's asked to stop.
fn saving_tester() -> u8 {
  [word] = Env.args() else return 2
  time = Duration.from_ms(word.to_int() else return 2)
  _ = sockets.receive_signals([:term], signals => {
    _ = signals.next()
    tasks.sleep(time)
  })

  Console.print("saved")
  0
}

// Has the shelf's lock until it's killed, as a suspended tester might.
fn lock_holder() -> u8 {
  _lock = io.lock("s/shelf.lock") catch _ { return 2 }
  _ = tasks.sleep(forever)
  0
}
