// Runs the collection through a simulator that may have changed, and brings the shelf into line.
import io
import ./failures
import ./findings { Findings, is_complete }
import ./reports
import ./shelf { InputId }
import ./simulator { Simulator, print_errors }
import ./store { Store }
import ./tallies { Tallies }

// `failed` has the bytes of each input that failed, since a tester may yet remove its file.
pub type Recheck {
  store: Store,
  simulator: Simulator,
  findings: Findings = Findings.new(),
  failed: Map<InputId, List<u8>> = Map(),
}

pub fn Recheck.new(take store: Store, take simulator: Simulator) -> Recheck {
  Recheck { store, simulator }
}

pub fn Recheck.has_failures(self) -> Bool { not @failed.is_empty() }

// Prints each failure as it comes, and returns the rest of the report. If no input reached
// anything, it returns none and changes nothing.
pub fn Recheck.carry_out(edit self) -> Text? {
  claim before Recheck.take_effect(_) { last Store.lock returned _ }

  loop {
    @run_collection()

    // Testers would have to wait for a run that was made with the lock. So if they have admitted
    // more, it's released again.
    _lock = @store.lock()
    if @findings.remaining(@store.shelf).is_empty() { return @take_effect() }
  }
}

// Gives the same report as `carry_out`, and changes nothing.
pub fn Recheck.preview(edit self) -> Text? {
  claim never uses files except [files.read, Simulator.run]
  claim io.File.lock never called

  @run_collection()
  reports.recheck(@store.shelf, try @findings.revision(@store.shelf))
}

// The caller holds the lock.
fn Recheck.take_effect(edit self) -> Text? {
  proved require is_complete(@findings, @store.shelf)

  // No tester waits for a run.
  claim never uses programs

  // The changes are those worked out for the shelf as it is, and are made if there are any.
  claim before Store.apply(store, changes) {
    any Findings.revision(_, shelf) returned some(revision) {
      identical(shelf, store.shelf) and identical(changes, revision.changes)
    }
  }

  claim if succeeds and Store.apply never called {
    every Findings.revision(_, _) returned found {
      if found is some(revision) { revision.changes.is_empty() }
    }
  }

  // An input that failed isn't removed until it has been copied.
  claim before Store.apply(_, _) {
    every id, bytes in old @failed { failures.keep_failed_input(_, id, bytes) returned _ }
  }

  revision = try @findings.revision(@store.shelf)
  report = reports.recheck(@store.shelf, revision)

  // The copies come first, since the changes may replace these inputs.
  for id, bytes in @failed { failures.keep_failed_input(@store, id, bytes) }
  if not revision.changes.is_empty() {
    var counts = Tallies.new()
    counts.add_runs(revision.shelf, revision.runs)
    tallies.prepare_restart(@store, counts)
    @store.apply(revision.changes)
  }

  as_cleanup(() => tallies.finish_restart(@store))
  report
}

// Goes on until it has run every input in the collection, including those admitted meanwhile.
fn Recheck.run_collection(edit self) {
  claim if succeeds { is_complete(@findings, @store.shelf) }
  claim before Recheck.run_input(_, id, bytes) {
    last Store.read_input(_, id) returned some(saved) and saved == bytes
  }

  loop {
    ids = @findings.remaining(@store.shelf)
    if ids.is_empty() { return }
    for id in ids {
      if @store.read_input(id) is some(bytes) { @run_input(id, bytes) }
    }

    @store.catch_up()
  }
}

fn Recheck.run_input(edit self, id: InputId, bytes: [u8]) {
  // It's taken to reach what two runs of its own bytes listed, or nothing if one failed.
  claim before Simulator.run_twice(_, input) { input == bytes }
  claim before Findings.add(_, given, names) {
    given == id
      and last Simulator.run_twice returned outcome
      and if outcome is :reached(listed) { names == listed } else { names.is_empty() }
  }

  match @simulator.run_twice(bytes) {
    :reached(names) => @findings.add(id, names)
    :failed(failure, errors) => {
      @findings.add(id, [])
      @failed[id] = copy bytes
      io.write_stdout(reports.failure(id, failure))
      print_errors(errors)
    }
  }
}
