// How often each checkpoint has been reached and claimed, by all the testers together. The counts
// only steer the testers, so the shelf's file `tallies` can be deleted to start them again.
import bytes { Bytes }
import io
import ./shelf { Checkpoint, Shelf }
import ./store { Problem, Store }

const file = "tallies"

pub data Tally { runs: Size = 0, claims: Size = 0 }

// The list is in the order of the checkpoints' numbers, and may stop short of the newest.
pub type Tallies { by_number: List<Tally> = [] }
Tallies is Bytes { is_saved = true }

pub fn Tallies.new() -> Tallies { Tallies {} }

pub fn Tallies.of(self, checkpoint: Checkpoint) -> Tally {
  @by_number.get(checkpoint.number) else Tally {}
}

pub fn Tallies.add(edit self, checkpoint: Checkpoint, more: Tally) {
  claim @of(checkpoint).runs == old @of(checkpoint).runs + more.runs
  claim @of(checkpoint).claims == old @of(checkpoint).claims + more.claims
  claim every other: Checkpoint {
    if other.number != checkpoint.number { @of(other) == (old self).of(other) }
  }

  @by_number.grow_to(checkpoint.number + 1, Tally {})
  edit tally = @by_number[checkpoint.number]
  tally.runs += more.runs
  tally.claims += more.claims
}

// Leaves out any name that isn't on the shelf, as one that was reached only by luck isn't.
pub fn Tallies.add_runs(edit self, shelf: Shelf, runs: Map<Text, Size>) {
  for name, count in runs {
    if shelf.checkpoints.get(name) is some(checkpoint) { @add(checkpoint, Tally { runs: count }) }
  }
}

pub fn load(store: Store) -> Tallies {
  saved = store.folder.read(file) catch io.Error { reason: :missing, .. } { return Tallies {} }
  bytes.try_decode<Tallies>(saved) else fail Problem.damaged(file, "can't be read, so delete it")
}

// The caller has held the store's lock since it loaded these.
pub fn save(store: Store, tallies: Tallies) { store.folder.save(file, bytes.encode(tallies)) }
