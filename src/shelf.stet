// The rules of the shelf: which inputs it admits, which it keeps, and who gets the credit.
import json { Json }

// Inputs are numbered from 1, in the order that they were admitted.
pub type InputId = Int where it >= 1

// An input that was admitted. The shelf remembers it even after it has been replaced.
pub data Input { size: Size, parent: InputId?, tester: Text, sha256: Text }

pub data Checkpoint {
  // Checkpoints are numbered from 0, in the order that they were first reached.
  number: Size,
  // The input that has the credit for reaching it first.
  first: InputId,
  // The smallest input known to reach it, or the earliest of those if there's a tie.
  holder: InputId,
  // No input reached it at the last recheck, and none has since. `holder` is the last that did.
  is_stale: Bool = false,
}

// What a recheck does to one checkpoint.
pub type Change = held_by(InputId) | stale
pub Change is Json

pub type Refusal = unknown_parent | nothing_gained

pub Refusal is Shown {
  fn text(self) -> LogLine {
    match self {
      :unknown_parent => "the parent isn't an input of this shelf"
      :nothing_gained => "the input reaches nothing new, and nothing with fewer bytes"
    }
  }
}

// A change names an input that isn't on record, or makes an unknown checkpoint stale.
pub data ImpossibleChange {}

pub type Shelf {
  pub readonly inputs: List<Input> = [],
  pub readonly checkpoints: Map<Text, Checkpoint> = Map(),
  // How many rechecks have changed it.
  pub readonly rechecks: Size = 0,
}
  // Every checkpoint is credited to an admitted input, and held by one.
  claim every _, checkpoint in @checkpoints {
    checkpoint.first <= @inputs.size and checkpoint.holder <= @inputs.size
  }
  // No two checkpoints have the same number, so no two share a tally.
  claim is_numbered(@checkpoints)
  // A parent is older than its child, so following parents always ends at a starting input.
  claim every index, input in @inputs {
    if input.parent is some(parent) { parent <= index }
  }
  claim every method { forgets_nothing(old self, self) }
  claim every method { @rechecks > old @rechecks or only_improves(old self, self) }

// No input or checkpoint is dropped, no history is rewritten, and no credit moves.
spec fn forgets_nothing(before: Shelf, after: Shelf) -> Bool {
  after.inputs.starts_with(before.inputs) and every name, was in before.checkpoints {
    after.checkpoints.get(name) is some(now) and now.first == was.first and now.number == was.number
  }
}

// No checkpoint turns stale, and only one that was stale passes to a larger input.
spec fn only_improves(before: Shelf, after: Shelf) -> Bool {
  every name, was in before.checkpoints {
    after.checkpoints.get(name) is some(now)
      and (was.is_stale
        or (not now.is_stale and size_of(after, now.holder) <= size_of(before, was.holder)))
  }
}

spec fn is_numbered(checkpoints: Map<Text, Checkpoint>) -> Bool {
  every name, checkpoint in checkpoints {
    checkpoint.number < checkpoints.size and every other_name, other in checkpoints {
      if other.number == checkpoint.number { other_name == name }
    }
  }
}

pub spec fn size_of(shelf: Shelf, id: Int) -> Int { shelf.inputs.get(id - 1)?.size else 0 }

// An input of this size would add the checkpoint, restore it, or reach it with fewer bytes.
pub spec fn is_gain(shelf: Shelf, name: Str, size: Int) -> Bool {
  known = shelf.checkpoints.get(name) else return true
  known.is_stale or size < size_of(shelf, known.holder)
}

// So between rechecks, a tester can turn an input down by an old view of the shelf, with no lock.
pub proof fn no_gain_appears_later(earlier: Shelf, later: Shelf, name: Text, size: Int) {
  require only_improves(earlier, later)

  claim if is_gain(later, name, size) { is_gain(earlier, name, size) }
}

pub fn Shelf.new() -> Shelf { Shelf {} }

pub fn Shelf.next_id(self) -> InputId { @inputs.size + 1 }

pub fn Shelf.has_input(self, id: InputId) -> Bool { id <= @inputs.size }

pub fn Shelf.input(self, id: InputId) -> read Input { @inputs[id - 1] }

// Returns the checkpoints that an input of this size would become the holder of.
pub fn Shelf.gains(self, size: Size, reached: [Text]) -> List<Text> {
  claim every name in result { reached.has(name) and is_gain(self, name, size) }
  claim every name in reached {
    if is_gain(self, name, size) { result.has(name) }
  }

  reached.filter(name => @is_gained(name, size))
}

fn Shelf.is_gained(self, name: Str, size: Size) -> Bool {
  known = @checkpoints.get(name) else return true
  known.is_stale or size < @input(known.holder).size
}

// Admits an input that reached these checkpoints, or fails with a Refusal.
pub fn Shelf.admit(edit self, take input: Input, reached: [Text]) -> InputId {
  claim succeeds
    == old ((input.parent else 0) <= @inputs.size
      and any name in reached { is_gain(self, name, input.size) })
  claim if fails { identical(self, old self) }
  claim @rechecks == old @rechecks
  claim if succeeds {
    @inputs == old @inputs + [old input] and result == @inputs.size
  }

  // It takes over the checkpoints that it gains, and no others.
  claim if succeeds {
    every name: Text {
      if reached.has(name) and is_gain(old self, name, old input.size) {
        @checkpoints.get(name) is some(now) and now.holder == result and not now.is_stale
      } else {
        @checkpoints.get(name) == (old @checkpoints).get(name)
      }
    }
  }

  // It gets the credit for just those that are new.
  claim if succeeds {
    every name, checkpoint in @checkpoints {
      (checkpoint.first == result) == not (old @checkpoints).has(name)
    }
  }

  if input.parent is some(parent) and not @has_input(parent) { fail Refusal.unknown_parent }
  gained = @gains(input.size, reached)
  if gained.is_empty() { fail Refusal.nothing_gained }

  id = @next_id()
  @inputs.push(input)
  hand_over(edit @checkpoints, gained, id)
  id
}

// Makes an input the holder of these checkpoints, and the first to reach any that are new.
fn hand_over(edit checkpoints: Map<Text, Checkpoint>, names: [Text], id: InputId) {
  proved require is_numbered(checkpoints)

  claim is_handed_over(old checkpoints, checkpoints, names, id)
  claim is_numbered(checkpoints)

  for done, name in names {
    invariant is_handed_over(old checkpoints, checkpoints, names[..done], id)

    set_holder(edit checkpoints, name, id)
  }
}

fn set_holder(edit checkpoints: Map<Text, Checkpoint>, name: Str, id: InputId) {
  fresh = Checkpoint { number: checkpoints.size, first: id, holder: id }
  edit checkpoint = checkpoints.get_or_insert(name, fresh)
  checkpoint.holder = id
  checkpoint.is_stale = false
}

spec fn is_handed_over(
  before: Map<Text, Checkpoint>,
  after: Map<Text, Checkpoint>,
  names: [Text],
  id: InputId,
) -> Bool {
  every name: Text {
    if names.has(name) {
      is_changed(before.get(name), after.get(name), :held_by(id))
    } else {
      after.get(name) == before.get(name)
    }
  }
}

// The checkpoint has had this change and no other. If it's new, its holder has the credit.
spec fn is_changed(before: Checkpoint?, after: Checkpoint?, change: Change) -> Bool {
  match change {
    :stale => before is some(was) and after == Checkpoint { ..was, is_stale: true }
    :held_by(id) => if before is some(was) {
      after == Checkpoint { ..was, holder: id, is_stale: false }
    } else {
      after is some(now) and now.first == id and now.holder == id and not now.is_stale
    }
  }
}

// The checkpoints have had these changes and no others.
pub spec fn is_applied(
  before: Map<Text, Checkpoint>,
  after: Map<Text, Checkpoint>,
  changes: Map<Text, Change>,
) -> Bool {
  every name: Text {
    if changes.get(name) is some(change) {
      is_changed(before.get(name), after.get(name), change)
    } else {
      after.get(name) == before.get(name)
    }
  }
}

// Makes all of a recheck's changes, or none. New checkpoints are numbered in the order given.
pub fn Shelf.apply(edit self, changes: Map<Text, Change>) {
  claim succeeds == old (every name, change in changes { @allows(name, change) })
  claim if fails { identical(self, old self) }
  claim @inputs == old @inputs
  claim if succeeds { is_applied(old @checkpoints, @checkpoints, changes) }

  if not changes.all((name, change) => @allows(name, change)) { fail ImpossibleChange {} }
  @rechecks += 1
  for name, change in changes {
    invariant every other: Text {
      if changes.get(other) is some(made) and not _rest.has(other) {
        is_changed((old @checkpoints).get(other), @checkpoints.get(other), made)
      } else {
        @checkpoints.get(other) == (old @checkpoints).get(other)
      }
    }

    match change {
      :held_by(id) => set_holder(edit @checkpoints, name, id)
      :stale => @checkpoints[name].is_stale = true
    }
  }
}

pub fn Shelf.allows(self, name: Str, change: Change) -> Bool {
  match change {
    :held_by(id) => @has_input(id)
    :stale => @checkpoints.has(name)
  }
}

pub spec fn is_kept(shelf: Shelf, id: InputId) -> Bool {
  any _, checkpoint in shelf.checkpoints { checkpoint.holder == id }
}

// Returns the inputs that make up the collection. The rest have been replaced.
pub fn Shelf.kept(self) -> Set<InputId> {
  claim every _, checkpoint in @checkpoints { result.has(checkpoint.holder) }
  claim every id in result { is_kept(self, id) }

  var kept = Set<InputId>()
  for _, checkpoint in @checkpoints { kept.add(checkpoint.holder) }
  kept
}
