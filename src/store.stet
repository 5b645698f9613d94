// The shelf as a folder that many processes share. layout.stet lists its files.
//
// Saving a record is the one step that admits an input. The input's file is saved before that. The
// record's checksum is added after, and only then are the files that it replaces removed. So a
// crash can only leave too many inputs, or too few checksums. A recheck takes effect the same way.
import file_trees
import io
import tasks
import ./checksums { Checksums, fingerprint }
import ./layout {
  checksums_file, input_file, lock_file, parse_input_name, parse_record_name, record_file,
  subfolders,
}
import ./records { AdmissionRecord, RecheckRecord, Record }
import ./shelf { Change, Input, InputId, Refusal, Shelf, is_gain, is_kept }

// A wait for the lock that's shorter than this is never mentioned, or given up.
const patience = 10s

pub type Problem = not_a_shelf | not_empty | gave_up | damaged(file: Text, why: Literal)

pub Problem is Shown {
  fn text(self) -> LogLine {
    match self {
      :not_a_shelf => "that folder isn't a shelf (`shelf init` makes one)"
      :not_empty => "that folder has other files in it"
      :gave_up => "gave up waiting for the shelf's lock"
      :damaged(file, why) => "the shelf is damaged: {file} {why}"
    }
  }
}

// `shelf` is what the records say, as far as they've been read. `last_record` is the last of those,
// and `checksums` has a line for each. After `deadline`, a long wait for the lock is given up.
pub type Store {
  pub readonly folder: io.Folder,
  pub readonly shelf: Shelf,
  last_record: List<u8> = [],
  checksums: Checksums = Checksums.new(),
  // The number of each input's record.
  admission_numbers: List<Int> = [],
  deadline: MonotonicTime = MonotonicTime.distant_future(),
}

// Makes an empty shelf, or leaves one that's there as it is.
pub fn create(path: Path) {
  folder = io.Folder.open_or_create(path)

  // The lock file comes first, so whatever another `create` has made is never seen without it.
  if not folder.list_names().is_empty() and not folder.exists(lock_file) { fail Problem.not_empty }
  _ = folder.open_to_write(lock_file)
  for name in subfolders { folder.make_folders(name) }
}

pub fn open_to_read(path: Path) -> Store { load(io.Folder.open_to_read(path)) }

// Also clears away what a crash has left.
pub fn open_to_edit(path: Path, deadline: MonotonicTime? = none) -> Store {
  var store = load(io.Folder.open_to_edit(path))
  if deadline is some(time) { store.deadline = time }
  for name in subfolders { store.folder.make_folders(name, durable: false) }  // It's synced below.
  _lock = store.lock()

  // A writer may have been killed before the checksums, or their file's name, were durable.
  store.folder.sync(checksums_file)
  store.folder.sync()
  store.remove_unkept()
  store
}

fn load(take folder: io.Folder) -> Store {
  if not folder.exists(lock_file) { fail Problem.not_a_shelf }

  // The listings come first, so that a file that's added meanwhile can't look like one after a gap.
  var store = Store { folder, shelf: Shelf.new() }
  listed = store.names_in("records").filter_map(parse_record_name)
  present = store.names_in("inputs").filter_map(parse_input_name)
  store.catch_up()

  // The next input may be waiting for its record, or may have been left by a crash. But only the
  // checksums can tell that from an input that has lost its record.
  next = store.shelf.next_id()
  if listed.any(number => number > store.record_count())
      or present.any(id => id > next)
      or (present.has(next) and not store.folder.exists(checksums_file)) {
    fail Problem.damaged(store.next_record_file(), "is missing")
  }

  store
}

fn Store.record_count(self) -> Int { @shelf.inputs.size + @shelf.rechecks }

fn Store.next_record_file(self) -> Text { record_file(@record_count() + 1) }

pub fn Store.read_if_there(self, file: Str) -> List<u8>? {
  @folder.read(file) catch io.Error { reason: :missing, .. } { none }
}

// A missing subfolder counts as empty, since git and some other tools don't keep empty ones.
pub fn Store.names_in(self, subfolder: Str) -> List<Text> {
  @folder.list_names(subfolder) catch io.Error { reason: :missing, .. } { [] }
}

// Fails if the lock file or a subfolder is something else, such as a link. Doesn't take the lock.
pub fn Store.check_layout(self) {
  _ = @folder.open(lock_file)
  for name in subfolders { _ = @names_in(name) }
}

// Reads the records that have been added since the last time. That needs no lock.
pub fn Store.catch_up(edit self) {
  // Someone may have emptied the folder and begun a new shelf in it.
  last = @record_count()
  if last > 0 and @read_if_there(record_file(last)) != @last_record {
    fail Problem.damaged(record_file(last), "has changed since it was read")
  }

  // The checksums are read first, since each is written after its record.
  expected = @checksums.read_further(@folder)
  loop {
    file = @next_record_file()
    saved = @read_if_there(file) else {
      if expected.has(file) { fail Problem.damaged(file, "is missing") }
      return
    }

    record = records.decode(saved) else fail Problem.damaged(file, "can't be read as a record")
    found = fingerprint(saved)
    if expected.get(file) is some(checksum) and checksum != found {
      fail Problem.damaged(file, "doesn't match its checksum")
    }

    @replay(record) catch _ {
      fail Problem.damaged(file, "doesn't follow from the records before it")
    }

    @last_record = saved
    @checksums.add(file, found)
  }
}

// Like `catch_up`, but cheap enough to follow every run, since it reads nothing unless there's
// news.
pub fn Store.refresh(edit self) {
  if @folder.exists(@next_record_file()) { @catch_up() }
}

fn Store.replay(edit self, take record: Record) {
  match record {
    :admission(admission) => {
      _ = @shelf.admit(admission.input, admission.gained)
      @admission_numbers.push(@record_count())
    }
    :recheck(changes) => @shelf.apply(changes.recheck)
  }
}

// Keeps other writers out until the result is dropped, and brings `shelf` up to date.
pub fn Store.lock(edit self) -> io.File {
  // However the wait ends, nothing goes on without the lock.
  claim if succeeds { last io.File.lock returned _ }
  claim before Checksums.save(_, _) { last io.File.lock returned _ }

  lock = @folder.open_to_write(lock_file, create: false)
  lock.lock(wait: patience) catch e {
    // It's also busy if the time to clean up after a signal has run out.
    if e.reason is not :busy or tasks.is_canceled() { fail e }
    Log.line("shelf: waiting for the shelf's lock, which a suspended tester may have")

    // Even a distant deadline isn't `forever`, for which the library prints a notice of its own.
    time_left = max(@deadline - Clock.monotonic(), 0s)
    lock.lock(wait: time_left) catch io.Error { reason: :busy, .. } { fail Problem.gave_up }
  }

  @catch_up()

  // A writer may have been killed before its record was durable, and we're about to rely on it.
  @folder.sync("records")
  @checksums.save(@folder)
  lock
}

pub data Offer { bytes: [u8], reached: [Text], parent: InputId?, tester: Str }

// Admits the input if it gains anything over the shelf as it is now, and otherwise returns none.
pub fn Store.offer(edit self, offer: Offer) -> InputId? {
  // The steps come in the order that's safe at a crash, and none is taken if the one before failed.
  claim before Store.save_input(_, _, _) { Store.lock returned _ }
  claim before Store.save_admission(_, id, _) { Store.save_input(_, id, _) returned _ }
  claim before Store.remove_input(_, _) {
    Store.save_admission returned _
      and after Store.save_admission(_, _, _) returned _ { Checksums.save returned _ }
  }

  // What's saved is what was offered.
  claim before Store.save_input(_, _, bytes) { bytes == offer.bytes }
  claim before Store.save_admission(_, _, record) {
    record.input.size == offer.bytes.size
      and record.input.sha256 == fingerprint(offer.bytes)
      and record.input.parent == offer.parent
      and every name in record.gained { offer.reached.has(name) }
  }

  // No gain is left out of the record, and an offer is only turned down if it has none.
  claim before Store.save_admission(store, _, record) {
    every name in offer.reached {
      if is_gain(store.shelf, name, offer.bytes.size) { record.gained.has(name) }
    }
  }

  claim if succeeds {
    if result is some(id) {
      Store.save_admission(id: id) returned _
    } else {
      Store.save_input never called
        and every name in offer.reached { not is_gain(@shelf, name, offer.bytes.size) }
    }
  }

  _lock = @lock()
  if offer.parent is some(parent) and not @shelf.has_input(parent) { fail Refusal.unknown_parent }
  size = offer.bytes.size
  gained = @shelf.gains(size, offer.reached)
  if gained.is_empty() { return none }

  id = @shelf.next_id()
  input = Input {
    size,
    parent: offer.parent,
    tester: offer.tester,
    sha256: fingerprint(offer.bytes),
  }

  record = AdmissionRecord { input, gained }

  // Ctrl-C is the usual way to stop, and no other writer may come to finish these steps.
  as_cleanup(() => {
    @save_input(id, offer.bytes)
    @save_admission(id, record)
    @catch_up()
    @checksums.save(@folder)
    @remove_unkept()
  })

  id
}

fn Store.save_input(self, id: InputId, bytes: [u8]) { @folder.save(input_file(id), bytes) }

fn Store.save_admission(self, id: InputId, record: AdmissionRecord) {
  // A record that broke the rules would make the shelf unreadable for everyone.
  proved require id == @shelf.inputs.size + 1 and (record.input.parent else 0) < id
  proved require not record.gained.is_empty()
  proved require every name in record.gained { is_gain(@shelf, name, record.input.size) }

  @folder.save_new(@next_record_file(), record.encode())
}

// Makes a recheck's changes. The caller has held the lock since it worked them out.
pub fn Store.apply(edit self, changes: Map<Text, Change>) {
  // The record will be readable, and gives no checkpoint to an input whose file has been removed.
  proved require every name, change in changes {
    @shelf.allows(name, change) and if change is :held_by(id) { is_kept(@shelf, id) }
  }

  claim before Store.save_recheck(_, saved) { identical(saved, changes) }
  claim if succeeds { Store.save_recheck.calls.size == 1 }
  claim before Store.remove_input(_, _) {
    Store.save_recheck returned _
      and after Store.save_recheck(_, _) returned _ { Checksums.save returned _ }
  }

  as_cleanup(() => {
    @save_recheck(changes)
    @catch_up()
    @checksums.save(@folder)
    @remove_unkept()
  })
}

fn Store.save_recheck(self, changes: Map<Text, Change>) {
  record = RecheckRecord { recheck: changes }
  @folder.save_new(@next_record_file(), record.encode())
}

// Removes the inputs that have been replaced, and one that was never admitted or is half saved. The
// caller holds the lock. If the files and the records disagree in any other way, none is removed.
fn Store.remove_unkept(self) {
  names = @names_in("inputs")
  present = Set.of(names.filter_map(parse_input_name))
  kept = @shelf.kept()
  for id in kept {
    if not present.has(id) { fail Problem.damaged(input_file(id), "is missing") }
  }

  if present.any(id => id > @shelf.next_id()) {
    fail Problem.damaged(@next_record_file(), "is missing")
  }

  for id in present {
    if not kept.has(id) { @remove_input(id) }
  }

  for name in names { @remove_if_unfinished(name) }

  // This also covers the removals of a process that was stopped before it got here.
  @folder.sync("inputs")
}

fn Store.remove_input(self, id: InputId) {
  // No checkpoint depends on the file.
  proved require every _, checkpoint in @shelf.checkpoints { checkpoint.holder != id }

  @folder.remove(input_file(id), durable: false)
}

fn Store.remove_if_unfinished(self, name: Str) {
  if file_trees.is_unfinished(name) { @folder.remove("inputs/{name}", durable: false) }
}

// Returns the bytes of an admitted input, or none if another process has replaced and removed it.
pub fn Store.read_input(edit self, id: InputId) -> List<u8>? {
  claim if succeeds and result is not none { identical(@shelf, old @shelf) }
  claim if succeeds and result is some(bytes) {
    bytes.size == @shelf.input(id).size and fingerprint(bytes) == @shelf.input(id).sha256
  }

  file = input_file(id)
  bytes = @read_if_there(file) else {
    @catch_up()
    if @shelf.kept().has(id) { fail Problem.damaged(file, "is missing") }
    return none
  }

  if fingerprint(bytes) != @shelf.input(id).sha256 {
    fail Problem.damaged(file, "isn't what was admitted")
  }

  // The record may have been edited before it had a checksum.
  if bytes.size != @shelf.input(id).size {
    fail Problem.damaged(
      record_file(@admission_numbers[id - 1]),
      "has the wrong size for its input",
    )
  }

  bytes
}
