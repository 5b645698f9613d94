// What each input reached in a recheck, and what that means for the shelf.
import ./shelf { Change, Checkpoint, InputId, Shelf, is_applied, is_kept, size_of }

// Any input may be replaced before the recheck ends, so the whole of each one's list is kept. Most
// lists have much the same names, so they're kept as positions in `names`.
pub type Findings { names: Set<Text> = Set(), reached: Map<InputId, List<u32>> = Map() }
  claim every _, positions in @reached {
    every position in positions { position < @names.size }
  }

// What a recheck would do. `changes` has the oldest checkpoint first, and `shelf` is what they lead
// to. `runs` has the number of inputs that reached each checkpoint.
pub data Revision { changes: Map<Text, Change>, shelf: Shelf, runs: Map<Text, Size> }

pub spec fn reaches(findings: Findings, id: InputId, name: Text) -> Bool {
  findings.reached.get(id) is some(positions)
    and any position in positions { findings.names.key_at(position) == name }
}

// Every input in the collection has been run.
pub spec fn is_complete(findings: Findings, shelf: Shelf) -> Bool {
  every _, checkpoint in shelf.checkpoints { findings.reached.has(checkpoint.holder) }
}

// Some input in the collection reached this checkpoint.
spec fn is_reached(findings: Findings, shelf: Shelf, name: Text) -> Bool {
  any id: InputId { is_kept(shelf, id) and reaches(findings, id, name) }
}

spec fn is_broken(findings: Findings, shelf: Shelf) -> Bool {
  not shelf.checkpoints.is_empty() and every name: Text { not is_reached(findings, shelf, name) }
}

// Of the inputs in the collection that reached it, this is the smallest, or the earliest of those.
spec fn is_smallest(findings: Findings, shelf: Shelf, name: Text, id: InputId) -> Bool {
  is_kept(shelf, id) and reaches(findings, id, name) and every other: InputId {
    if is_kept(shelf, other) and reaches(findings, other, name) { is_ahead(shelf, id, other) }
  }
}

spec fn is_ahead(shelf: Shelf, id: InputId, other: InputId) -> Bool {
  size_of(shelf, id) < size_of(shelf, other)
    or (size_of(shelf, id) == size_of(shelf, other) and id <= other)
}

pub fn Findings.new() -> Findings { Findings {} }

// Each of `names` is there once.
pub fn Findings.add(edit self, id: InputId, names: [Text]) {
  claim every name: Text { reaches(self, id, name) == names.has(name) }
  claim every other: InputId {
    every name: Text {
      other == id or reaches(self, other, name) == reaches(old self, other, name)
    }
  }

  var positions = List<u32>()
  positions.reserve(names.size)
  for done, name in names {
    invariant positions.size == done
    invariant every at, position in positions {
      position < @names.size and @names.key_at(position) == names[at]
    }

    @names.add(name)
    positions.push(u32(@names.position(name) else panic("it has just been added")))
  }

  @reached[id] = positions
}

// Returns the inputs of the collection that have yet to be run, oldest first.
pub fn Findings.remaining(self, shelf: Shelf) -> List<InputId> {
  claim result.is_empty() == is_complete(self, shelf)

  shelf.kept().keys().filter(id => not @reached.has(id)).sorted()
}

// Returns none if the shelf has inputs and none of them reached anything.
pub fn Findings.revision(self, shelf: Shelf) -> Revision? {
  proved require is_complete(self, shelf)

  claim succeeds and (result is none) == is_broken(self, shelf)
  claim if succeeds and result is some(revision) {
    is_applied(shelf.checkpoints, revision.shelf.checkpoints, revision.changes)
  }

  // What was reached is held by the smallest input that reached it, and just the rest is stale.
  claim if succeeds and result is some(revision) {
    every name: Text {
      if is_reached(self, shelf, name) {
        revision.shelf.checkpoints.get(name) is some(now)
          and not now.is_stale
          and is_smallest(self, shelf, name, now.holder)
      } else if shelf.checkpoints.get(name) is some(was) {
        revision.shelf.checkpoints.get(name) == Checkpoint { ..was, is_stale: true }
      } else {
        not revision.shelf.checkpoints.has(name)
      }
    }
  }

  // No checkpoint is left with an input that had already been replaced.
  claim if succeeds and result is some(revision) {
    every name, change in revision.changes {
      shelf.allows(name, change) and if change is :held_by(id) { is_kept(shelf, id) }
    }
  }

  ids = shelf.kept().keys().sorted()
  if not ids.is_empty() and ids.all(id => @reached[id].is_empty()) { return none }

  prove every id in ids {
    if @reached[id].first() is some(position) { reaches(self, id, @names.key_at(position)) }
  }

  holders = @holders(shelf, ids)
  changes = changes_to(shelf, holders)

  // A change only names an input that was chosen, or a checkpoint that's there.
  prove every name, change in changes {
    if change is :held_by(id) { holders.get(name) == id } else { shelf.checkpoints.has(name) }
  }

  // So `apply` can't fail.
  prove every name, change in changes { shelf.allows(name, change) }

  var changed = copy shelf
  changed.apply(changes)
  Revision { changes, shelf: changed, runs: @runs(ids) }
}

// Returns the input that should hold each checkpoint that was reached. They're in the order of
// `ids`, and then in the order that each input listed them.
fn Findings.holders(self, shelf: Shelf, ids: [InputId]) -> Map<Text, InputId> {
  proved require every id: InputId { ids.has(id) == is_kept(shelf, id) }
  proved require every id in ids { shelf.has_input(id) and @reached.has(id) }

  claim every name, id in result { is_smallest(self, shelf, name, id) }
  claim every name: Text { result.has(name) == is_reached(self, shelf, name) }

  smallest = @smallest(shelf, ids)
  prove every position, leader in smallest {
    if leader is some(id) { is_smallest(self, shelf, @names.key_at(position), id) }
  } by {
    leader_is_smallest(self, shelf, ids, smallest, position)
  }

  var holders = Map<Text, InputId>()
  for done, id in ids {
    invariant every position, leader in smallest {
      if leader is some(known) and ids[..done].has(known) { holders.has(@names.key_at(position)) }
    }

    spec before = holders
    for at, position in @reached[id] {
      invariant every name, _ in before { holders.has(name) }
      invariant every seen in @reached[id][..at] {
        if smallest[seen] == id { holders.has(@names.key_at(seen)) }
      }

      if smallest[position] == id { holders[@names.key_at(position)] = id }
    }
  }

  holders
}

// Returns the changes that give the shelf these holders, and make its other checkpoints stale.
fn changes_to(shelf: Shelf, holders: Map<Text, InputId>) -> Map<Text, Change> {
  claim every name: Text {
    result.get(name) == change_to(shelf.checkpoints.get(name), holders.get(name))
  }

  var changes = Map<Text, Change>()
  for name, checkpoint in shelf.checkpoints {
    invariant every other: Text {
      changes.get(other)
        == if shelf.checkpoints.has(other) and not _rest.has(other) {
          change_to(shelf.checkpoints.get(other), holders.get(other))
        } else {
          none
        }
    }

    if change_to(checkpoint, holders.get(name)) is some(change) { changes[name] = change }
  }

  for name, id in holders {
    invariant every other: Text {
      changes.get(other)
        == if shelf.checkpoints.has(other) or not _rest.has(other) {
          change_to(shelf.checkpoints.get(other), holders.get(other))
        } else {
          none
        }
    }

    if not shelf.checkpoints.has(name) { changes[name] = :held_by(id) }
  }

  changes
}

// Returns none if the checkpoint is already as it should be.
fn change_to(checkpoint: Checkpoint?, holder: InputId?) -> Change? {
  current = if checkpoint is some(known) and not known.is_stale { known.holder } else { none }
  if holder == current { return none }
  :held_by(holder else return :stale)
}

// For each of `names`, returns the smallest of these inputs that reached it, or the earliest of
// those if there's a tie.
fn Findings.smallest(self, shelf: Shelf, ids: [InputId]) -> List<InputId?> {
  proved require every id in ids { shelf.has_input(id) and @reached.has(id) }

  claim are_leaders(self, shelf, ids, result)

  var smallest: List<InputId?> = List.filled(@names.size, none)
  for id in ids {
    for position in @reached[id] {
      if smallest[position] is some(leader) and not comes_before(shelf, id, leader) { continue }
      smallest[position] = id
    }
  }

  smallest
}

spec fn are_leaders(findings: Findings, shelf: Shelf, ids: [InputId], leaders: [InputId?]) -> Bool {
  leaders.size == findings.names.size
    and every position, leader in leaders {
      if leader is some(id) {
        ids.has(id) and any listed in findings.reached[id] { listed == position }
      }
    }
    and every id in ids {
      every position in findings.reached[id] {
        leaders[position] is some(leader) and is_ahead(shelf, leader, id)
      }
    }
}

proof fn leader_is_smallest(
  findings: Findings,
  shelf: Shelf,
  ids: [InputId],
  leaders: [InputId?],
  position: Int,
) {
  require every id: InputId { ids.has(id) == is_kept(shelf, id) }
  require every id in ids { findings.reached.has(id) }
  require are_leaders(findings, shelf, ids, leaders), 0 <= position < leaders.size

  claim if leaders[position] is some(id) {
    is_smallest(findings, shelf, findings.names.key_at(position), id)
  }

  prove every other: InputId {
    if reaches(findings, other, findings.names.key_at(position)) {
      any listed in findings.reached[other] { listed == position }
    }
  }
}

fn comes_before(shelf: Shelf, id: InputId, other: InputId) -> Bool {
  (shelf.input(id).size, id) < (shelf.input(other).size, other)
}

fn Findings.runs(self, ids: [InputId]) -> Map<Text, Size> {
  var counts = List.filled(@names.size, Size(0))
  for id in ids {
    for position in @reached[id] { counts[position] += 1 }
  }

  var runs = Map<Text, Size>()
  for position, count in counts { runs[@names.key_at(position)] = count }
  runs
}
