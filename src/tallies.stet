// How often each checkpoint has been reached and claimed, by all the testers together. The counts
// only steer the testers, so the shelf's file `tallies` can be deleted to start them again.
//
// A recheck also starts them again. It saves its counts in a file of their own before it takes
// effect, and they're used from that moment, even if it's killed before it can rename the file.
import bytes { Bytes }
import ./shelf { Checkpoint, Shelf }
import ./store { Problem, Store }

const file = "tallies"

pub data Tally { runs: Size = 0, claims: Size = 0 }

// The list is in the order of the checkpoints' numbers, and may stop short of the newest.
pub type Tallies { by_number: List<Tally> = [] }
Tallies is Bytes { is_saved = true }

pub fn Tallies.new() -> Tallies { Tallies {} }

pub fn Tallies.of(self, checkpoint: Checkpoint) -> Tally {
  @by_number.get(checkpoint.number) else Tally {}
}

pub fn Tallies.add(edit self, checkpoint: Checkpoint, more: Tally) {
  claim @of(checkpoint).runs == old @of(checkpoint).runs + more.runs
  claim @of(checkpoint).claims == old @of(checkpoint).claims + more.claims
  claim every other: Checkpoint {
    if other.number != checkpoint.number { @of(other) == (old self).of(other) }
  }

  @by_number.grow_to(checkpoint.number + 1, Tally {})
  edit tally = @by_number[checkpoint.number]
  tally.runs += more.runs
  tally.claims += more.claims
}

// Leaves out any name that isn't on the shelf, as one that was reached only by luck isn't.
pub fn Tallies.add_runs(edit self, shelf: Shelf, runs: Map<Text, Size>) {
  for name, count in runs {
    if shelf.checkpoints.get(name) is some(checkpoint) { @add(checkpoint, Tally { runs: count }) }
  }
}

fn file_of_recheck(number: Int) -> Text { "{file}.{number}" }

pub fn load(store: Store) -> Tallies {
  rechecks = store.shelf.rechecks
  if rechecks > 0 and load_file(store, file_of_recheck(rechecks)) is some(fresh) { return fresh }
  load_file(store, file) else Tallies {}
}

fn load_file(store: Store, name: Str) -> Tallies? {
  saved = try store.read_if_there(name)
  bytes.try_decode<Tallies>(saved) else fail Problem.damaged(name, "can't be read, so delete it")
}

// The caller has held the store's lock since it loaded these.
pub fn save(store: Store, tallies: Tallies) {
  finish_restart(store)
  store.folder.save(file, bytes.encode(tallies))
}

// Saves the counts that the next recheck starts with. The caller holds the lock.
pub fn prepare_restart(store: Store, tallies: Tallies) {
  finish_restart(store)
  store.folder.save(file_of_recheck(store.shelf.rechecks + 1), bytes.encode(tallies))
}

// Gives the last recheck's counts their usual name, if they haven't got it. The caller holds the
// lock.
pub fn finish_restart(store: Store) {
  rechecks = store.shelf.rechecks
  if rechecks > 0 and store.folder.exists(file_of_recheck(rechecks)) {
    store.folder.rename(file_of_recheck(rechecks), file)
  }
}
