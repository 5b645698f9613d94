// The shelf as a folder that many processes share. This file opens it, and reads it without the
// lock. store/locking.stet takes the lock, and store/changes.stet makes admissions and rechecks.
// layout.stet lists the folder's files.
part store/locking, store/changes

import file_trees
import io
import tasks
import ./checksums { Checksums, fingerprint }
import ./layout {
  checksums_file, input_file, lock_file, parse_input_name, parse_record_name, record_file,
  subfolders,
}
import ./records { AdmissionRecord, RecheckRecord, Record }
import ./shelf { Change, Input, InputId, Refusal, Shelf, is_gain, is_kept }

pub type Problem = not_a_shelf | not_empty | gave_up | damaged(file: Text, why: Literal)

pub Problem is Shown {
  fn text(self) -> LogLine {
    match self {
      :not_a_shelf => "that folder isn't a shelf (`shelf init` makes one)"
      :not_empty => "that folder has other files in it"
      :gave_up => "gave up waiting for the shelf's lock"
      :damaged(file, why) => "the shelf is damaged: {file} {why}"
    }
  }
}

// `shelf` is what the records say, as far as they've been read. `last_record` is the last of those,
// and `checksums` has a line for each. After `deadline`, a long wait for the lock is given up.
pub type Store {
  pub readonly folder: io.Folder,
  pub readonly shelf: Shelf,
  last_record: List<u8> = [],
  checksums: Checksums = Checksums.new(),
  // The number of each input's record.
  admission_numbers: List<Int> = [],
  deadline: MonotonicTime = MonotonicTime.distant_future(),
}

// Makes an empty shelf, or leaves one that's there as it is.
pub fn create(path: Path) {
  folder = io.Folder.open_or_create(path)

  // The lock file comes first, so whatever another `create` has made is never seen without it.
  if not folder.list_names().is_empty() and not folder.exists(lock_file) { fail Problem.not_empty }
  _ = folder.open_to_write(lock_file)
  for name in subfolders { folder.make_folders(name) }
}

pub fn open_to_read(path: Path) -> Store { load(io.Folder.open_to_read(path)) }

// Also clears away what a crash has left.
pub fn open_to_edit(path: Path, deadline: MonotonicTime? = none) -> Store {
  var store = load(io.Folder.open_to_edit(path))
  if deadline is some(time) { store.deadline = time }
  for name in subfolders { store.folder.make_folders(name, durable: false) }  // It's synced below.
  _lock = store.lock()

  // A writer may have been killed before the checksums, or their file's name, were durable.
  store.folder.sync(checksums_file)
  store.folder.sync()
  store.remove_unkept()
  store
}

fn load(take folder: io.Folder) -> Store {
  if not folder.exists(lock_file) { fail Problem.not_a_shelf }

  // The listings come first, so that a file that's added meanwhile can't look like one after a gap.
  var store = Store { folder, shelf: Shelf.new() }
  listed = store.names_in("records").filter_map(parse_record_name)
  present = store.names_in("inputs").filter_map(parse_input_name)
  store.catch_up()

  // The next input may be waiting for its record, or may have been left by a crash. But only the
  // checksums can tell that from an input that has lost its record.
  next = store.shelf.next_id()
  if listed.any(number => number > store.record_count())
      or present.any(id => id > next)
      or (present.has(next) and not store.folder.exists(checksums_file)) {
    fail Problem.damaged(store.next_record_file(), "is missing")
  }

  store
}

fn Store.record_count(self) -> Int { @shelf.inputs.size + @shelf.rechecks }

fn Store.next_record_file(self) -> Text { record_file(@record_count() + 1) }

pub fn Store.read_if_there(self, file: Str) -> List<u8>? {
  @folder.read(file) catch io.Error { reason: :missing, .. } { none }
}

// A missing subfolder counts as empty, since git and some other tools don't keep empty ones.
pub fn Store.names_in(self, subfolder: Str) -> List<Text> {
  @folder.list_names(subfolder) catch io.Error { reason: :missing, .. } { [] }
}

// Fails if the lock file or a subfolder is something else, such as a link. Doesn't take the lock.
pub fn Store.check_layout(self) {
  _ = @folder.open(lock_file)
  for name in subfolders { _ = @names_in(name) }
}

// Reads the records that have been added since the last time. That needs no lock.
pub fn Store.catch_up(edit self) {
  // Someone may have emptied the folder and begun a new shelf in it.
  last = @record_count()
  if last > 0 and @read_if_there(record_file(last)) != @last_record {
    fail Problem.damaged(record_file(last), "has changed since it was read")
  }

  // The checksums are read first, since each is written after its record.
  expected = @checksums.read_further(@folder)
  loop {
    file = @next_record_file()
    saved = @read_if_there(file) else {
      if expected.has(file) { fail Problem.damaged(file, "is missing") }
      return
    }

    record = records.decode(saved) else fail Problem.damaged(file, "can't be read as a record")
    found = fingerprint(saved)
    if expected.get(file) is some(checksum) and checksum != found {
      fail Problem.damaged(file, "doesn't match its checksum")
    }

    @replay(record) catch _ {
      fail Problem.damaged(file, "doesn't follow from the records before it")
    }

    @last_record = saved
    @checksums.add(file, found)
  }
}

// Like `catch_up`, but cheap enough to follow every run, since it reads nothing unless there's
// news.
pub fn Store.refresh(edit self) {
  if @folder.exists(@next_record_file()) { @catch_up() }
}

fn Store.replay(edit self, take record: Record) {
  match record {
    :admission(admission) => {
      _ = @shelf.admit(admission.input, admission.gained)
      @admission_numbers.push(@record_count())
    }
    :recheck(changes) => @shelf.apply(changes.recheck)
  }
}

// Returns the bytes of an admitted input, or none if another process has replaced and removed it.
pub fn Store.read_input(edit self, id: InputId) -> List<u8>? {
  claim if succeeds and result is not none { identical(@shelf, old @shelf) }
  claim if succeeds and result is some(bytes) {
    bytes.size == @shelf.input(id).size and fingerprint(bytes) == @shelf.input(id).sha256
  }

  file = input_file(id)
  bytes = @read_if_there(file) else {
    @catch_up()
    if @shelf.kept().has(id) { fail Problem.damaged(file, "is missing") }
    return none
  }

  if fingerprint(bytes) != @shelf.input(id).sha256 {
    fail Problem.damaged(file, "isn't what was admitted")
  }

  // The record may have been edited before it had a checksum.
  if bytes.size != @shelf.input(id).size {
    fail Problem.damaged(
      record_file(@admission_numbers[id - 1]),
      "has the wrong size for its input",
    )
  }

  bytes
}
