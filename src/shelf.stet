// The rules of the shelf: which inputs it admits, which it keeps, and who gets the credit.

// Inputs are numbered from 1, in the order that they were admitted.
pub type InputId = Int where it >= 1

// An input that was admitted. The shelf remembers it even after it has been replaced.
pub data Input { size: Size, parent: InputId?, tester: Text, sha256: Text }

pub data Checkpoint {
  // Checkpoints are numbered from 0, in the order that they were first reached.
  number: Size,
  // The input that has the credit for reaching it first.
  first: InputId,
  // The smallest input that reaches it, or the earliest of those if there's a tie.
  holder: InputId,
}

pub type Refusal = unknown_parent | nothing_gained

pub Refusal is Shown {
  fn text(self) -> LogLine {
    match self {
      :unknown_parent => "the parent isn't an input of this shelf"
      :nothing_gained => "the input reaches nothing new, and nothing with fewer bytes"
    }
  }
}

pub type Shelf {
  pub readonly inputs: List<Input> = [],
  pub readonly checkpoints: Map<Text, Checkpoint> = Map(),
}
  // Every checkpoint is credited to an admitted input, and held by that one or a later one.
  claim every _, checkpoint in @checkpoints {
    checkpoint.first <= checkpoint.holder <= @inputs.size
  }
  // No two checkpoints have the same number, so no two share a tally.
  claim is_numbered(@checkpoints)
  // A parent is older than its child, so following parents always ends at a starting input.
  claim every index, input in @inputs {
    if input.parent is some(parent) { parent <= index }
  }
  claim every method { only_improves(old self, self) }

// Nothing is forgotten or rewritten, no credit moves, and no holder gives way to a larger input.
spec fn only_improves(before: Shelf, after: Shelf) -> Bool {
  after.inputs.starts_with(before.inputs) and every name, was in before.checkpoints {
    after.checkpoints.get(name) is some(now)
      and now.first == was.first
      and now.number == was.number
      and size_of(after, now.holder) <= size_of(before, was.holder)
  }
}

spec fn is_numbered(checkpoints: Map<Text, Checkpoint>) -> Bool {
  every name, checkpoint in checkpoints {
    checkpoint.number < checkpoints.size and every other_name, other in checkpoints {
      if other.number == checkpoint.number { other_name == name }
    }
  }
}

spec fn size_of(shelf: Shelf, id: Int) -> Int { shelf.inputs.get(id - 1)?.size else 0 }

// An input of this size would add the checkpoint, or reach it with fewer bytes.
pub spec fn is_gain(shelf: Shelf, name: Str, size: Int) -> Bool {
  known = shelf.checkpoints.get(name) else return true
  size < size_of(shelf, known.holder)
}

// So a tester can turn an input down by an old view of the shelf, without taking the lock.
pub proof fn no_gain_appears_later(earlier: Shelf, later: Shelf, name: Text, size: Int) {
  require only_improves(earlier, later)

  claim if is_gain(later, name, size) { is_gain(earlier, name, size) }
}

pub fn Shelf.new() -> Shelf { Shelf {} }

pub fn Shelf.next_id(self) -> InputId { @inputs.size + 1 }

pub fn Shelf.has_input(self, id: InputId) -> Bool { id <= @inputs.size }

pub fn Shelf.input(self, id: InputId) -> read Input { @inputs[id - 1] }

// Returns the checkpoints that an input of this size would become the holder of.
pub fn Shelf.gains(self, size: Size, reached: [Text]) -> List<Text> {
  claim every name in result { reached.has(name) and is_gain(self, name, size) }
  claim every name in reached {
    if is_gain(self, name, size) { result.has(name) }
  }

  reached.filter(name => @is_gained(name, size))
}

fn Shelf.is_gained(self, name: Str, size: Size) -> Bool {
  known = @checkpoints.get(name) else return true
  size < @input(known.holder).size
}

// Admits an input that reached these checkpoints, or fails with a Refusal.
pub fn Shelf.admit(edit self, take input: Input, reached: [Text]) -> InputId {
  claim succeeds
    == old ((input.parent else 0) <= @inputs.size
      and any name in reached { is_gain(self, name, input.size) })
  claim if fails { identical(self, old self) }
  claim if succeeds {
    @inputs == old @inputs + [old input] and result == @inputs.size
  }

  // It takes over the checkpoints that it gains, and no others.
  claim if succeeds {
    every name: Text {
      if reached.has(name) and is_gain(old self, name, old input.size) {
        @checkpoints.get(name)?.holder == result
      } else {
        @checkpoints.get(name) == (old @checkpoints).get(name)
      }
    }
  }

  // It gets the credit for just those that are new.
  claim if succeeds {
    every name, checkpoint in @checkpoints {
      (checkpoint.first == result) == not (old @checkpoints).has(name)
    }
  }

  if input.parent is some(parent) and not @has_input(parent) { fail Refusal.unknown_parent }
  gained = @gains(input.size, reached)
  if gained.is_empty() { fail Refusal.nothing_gained }

  id = @next_id()
  @inputs.push(input)
  hand_over(edit @checkpoints, gained, id)
  id
}

// Makes an input the holder of these checkpoints, and the first to reach any that are new.
fn hand_over(edit checkpoints: Map<Text, Checkpoint>, names: [Text], id: InputId) {
  proved require is_numbered(checkpoints)

  claim is_handed_over(old checkpoints, checkpoints, names, id)
  claim is_numbered(checkpoints)

  for done, name in names {
    invariant is_handed_over(old checkpoints, checkpoints, names[..done], id)
    invariant is_numbered(checkpoints)

    fresh = Checkpoint { number: checkpoints.size, first: id, holder: id }
    checkpoints.get_or_insert(name, fresh).holder = id
  }
}

spec fn is_handed_over(
  before: Map<Text, Checkpoint>,
  after: Map<Text, Checkpoint>,
  names: [Text],
  id: InputId,
) -> Bool {
  every name: Text {
    if not names.has(name) {
      after.get(name) == before.get(name)
    } else if before.get(name) is some(was) {
      after.get(name) == Checkpoint { ..was, holder: id }
    } else {
      after.get(name) is some(now) and now.first == id and now.holder == id
    }
  }
}

// Returns the inputs that make up the collection. The rest have been replaced.
pub fn Shelf.kept(self) -> Set<InputId> {
  claim every _, checkpoint in @checkpoints { result.has(checkpoint.holder) }
  claim every id in result {
    any _, checkpoint in @checkpoints { checkpoint.holder == id }
  }

  var kept = Set<InputId>()
  for _, checkpoint in @checkpoints { kept.add(checkpoint.holder) }
  kept
}
