// What each input reached in a recheck, and what that means for the shelf.
import ./shelf { Change, InputId, Shelf }

// Any input may be replaced before the recheck ends, so the whole of each one's list is kept. Most
// lists have much the same names, so they're kept as positions in `names`.
pub type Findings { names: Set<Text> = Set(), reached: Map<InputId, List<u32>> = Map() }
  claim every _, positions in @reached {
    every position in positions { position < @names.size }
  }

// `changes` has the oldest checkpoint first, and `shelf` is what they lead to. `runs` has the
// number of inputs that reached each checkpoint.
pub data Outcome { changes: Map<Text, Change>, shelf: Shelf, runs: Map<Text, Size> }

pub spec fn reaches(findings: Findings, id: InputId, name: Text) -> Bool {
  findings.reached.get(id) is some(positions)
    and any position in positions { findings.names.key_at(position) == name }
}

pub fn Findings.new() -> Findings { Findings {} }

// Each of `names` is there once.
pub fn Findings.add(edit self, id: InputId, names: [Text]) {
  var positions = List<u32>()
  positions.reserve(names.size)
  for name in names {
    @names.add(name)
    positions.push(u32(@names.position(name) else panic("it has just been added")))
  }

  @reached[id] = positions
}

// Returns the inputs of the collection that have yet to be run, oldest first.
pub fn Findings.remaining(self, shelf: Shelf) -> List<InputId> {
  shelf.kept().keys().filter(id => not @reached.has(id)).sorted()
}

// Returns none if the shelf has inputs and none of them reached anything.
pub fn Findings.outcome(self, shelf: Shelf) -> Outcome? {
  ids = shelf.kept().keys().sorted()
  if not ids.is_empty() and ids.all(id => @reached[id].is_empty()) { return none }

  changes = @changes(shelf, ids)
  var changed = copy shelf
  changed.apply(changes)
  Outcome { changes, shelf: changed, runs: @runs(ids) }
}

fn Findings.changes(self, shelf: Shelf, ids: [InputId]) -> Map<Text, Change> {
  smallest = @smallest(shelf, ids)
  var changes = Map<Text, Change>()
  for name, checkpoint in shelf.checkpoints {
    if @names.position(name) is some(position) and smallest[position] is some(id) {
      if checkpoint.is_stale or checkpoint.holder != id { changes[name] = :held_by(id) }
    } else if not checkpoint.is_stale {
      changes[name] = :stale
    }
  }

  for id in ids {
    for position in @reached[id] {
      name = @names.key_at(position)
      if smallest[position] == id and not shelf.checkpoints.has(name) {
        changes[name] = :held_by(id)
      }
    }
  }

  changes
}

// For each of `names`, returns the smallest of these inputs that reached it, or the earliest of
// those if there's a tie.
fn Findings.smallest(self, shelf: Shelf, ids: [InputId]) -> List<InputId?> {
  var smallest: List<InputId?> = List.filled(@names.size, none)
  for id in ids {
    for position in @reached[id] {
      if smallest[position] is some(leader) and not comes_before(shelf, id, leader) { continue }
      smallest[position] = id
    }
  }

  smallest
}

fn comes_before(shelf: Shelf, id: InputId, other: InputId) -> Bool {
  (shelf.input(id).size, id) < (shelf.input(other).size, other)
}

fn Findings.runs(self, ids: [InputId]) -> Map<Text, Size> {
  var counts = List.filled(@names.size, Size(0))
  for id in ids {
    for position in @reached[id] { counts[position] += 1 }
  }

  var runs = Map<Text, Size>()
  for position, count in counts { runs[@names.key_at(position)] = count }
  runs
}
