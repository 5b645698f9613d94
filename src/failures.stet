// The shelf's failures/, which has inputs that made the simulator fail: an example of each kind of
// failure that `explore` has met, and a copy of each input that failed in a recheck.
import io
import ./layout { example_file, failed_input_file }
import ./shelf { InputId }
import ./simulator { Failure, Simulator }
import ./store { Store }

// Sees that the shelf has an example of the way that these bytes have just failed. Returns a
// sentence that says where it is, or why there's none.
pub fn keep_example(
  edit store: Store,
  simulator: Simulator,
  failure: Failure,
  bytes: [u8],
) -> Text {
  file = example_file(failure.label())
  renew_example(edit store, simulator, file, failure, bytes) catch io.Error(e) {
    // What can't be run or replaced is left for the user, and is no reason to stop exploring.
    if e.reason is not :link | :is_folder | :not_file | :denied { fail e }
    return "No example was kept: {e}"
  }

  "The shelf's {file} is an example"
}

fn renew_example(
  edit store: Store,
  simulator: Simulator,
  file: Str,
  failure: Failure,
  bytes: [u8],
) {
  // An old example stays if it has just failed in this way, and is only replaced if it hasn't.
  claim before save_example(_, _, saved, outdated) {
    saved == bytes
      and if outdated is some(example) {
        last Simulator.run(_, example) returned outcome
          and not (outcome is :failed(seen, _) and seen == failure)
      }
  }

  claim if succeeds {
    last save_example returned true or last Simulator.run returned :failed(failure, _)
  }

  // Another tester may save its own example meanwhile, which is then judged in turn.
  loop {
    example = store.read_if_there(file)
    if example is some(known) and simulator.run(known) is :failed(seen, _) and seen == failure {
      return
    }

    if save_example(edit store, file, bytes, example) { return }
  }
}

// Saves the bytes as `file`, in place of `outdated` or of nothing. Returns false, and saves
// nothing, if that's no longer what is there.
fn save_example(edit store: Store, file: Str, bytes: [u8], outdated: [u8]?) -> Bool {
  restore_folder(store)
  if outdated is none {
    store.folder.save_new(file, bytes) catch e {
      if e.reason is :exists { return false }
      if e.reason is not :busy { fail e }  // If it's busy, another tester is saving one right now.
    }

    return true
  }

  _lock = store.lock()
  if store.read_if_there(file) != outdated { return false }
  store.folder.save(file, bytes)
  true
}

// Saves a copy of an input that failed in a recheck. The caller holds the lock.
pub fn keep_failed_input(store: Store, id: InputId, bytes: [u8]) {
  restore_folder(store)
  store.folder.save(failed_input_file(id), bytes)
}

// The user may have removed it, to get new examples.
fn restore_folder(store: Store) { store.folder.make_folders("failures") }
