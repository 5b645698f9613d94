import ./shelf { Checkpoint, Input }

fn sized(size: Size) -> Input { Input { size, parent: none, tester: "ann", sha256: "" } }

test "new checkpoints are numbered by their holders' ids, and then as those listed them" {
  var shelf = Shelf.new(), findings = Findings.new()
  _ = shelf.admit(sized(9), ["a"])
  _ = shelf.admit(sized(5), ["b"])
  findings.add(2, ["x", "b", "w"])
  findings.add(1, ["w", "z", "x", "y", "a"])
  expect findings.revision(shelf)?.changes.keys() == ["z", "y", "x", "w"]
}

test "an input that has been replaced since it was run wins nothing, and isn't counted" {
  var shelf = Shelf.new(), findings = Findings.new()
  _ = shelf.admit(sized(9), ["a"])
  _ = shelf.admit(sized(5), ["b"])
  findings.add(1, ["a"])
  findings.add(2, ["a", "b", "lost"])
  _ = shelf.admit(sized(4), ["b"])
  expect findings.remaining(shelf) == [3]
  findings.add(3, ["b"])
  revision = findings.revision(shelf) else panic("something was reached")
  expect revision.changes.is_empty() and revision.runs["a"] == 1 and revision.runs["b"] == 1
}

type Place = a | b | c | d
type SmallSize = Size where it <= 3

// In a recheck, input N reaches the Nth list, or nothing if there are too few.
type Step = offer(size: SmallSize, reached: List<Place>) | recheck(List<List<Place>>)

fn names_of(places: [Place]) -> List<Text> { Set.of(places).map(place => "{place.name}") }

// The shelf by the spec's words, with a plain search for everything.
data Model { sizes: List<Size> = [], checkpoints: Map<Text, Checkpoint> = Map() }

fn Model.give(edit self, name: Str, id: InputId) {
  number = @checkpoints.get(name)?.number else @checkpoints.size
  first = @checkpoints.get(name)?.first else id
  @checkpoints[name] = Checkpoint { number, first, holder: id }
}

fn Model.offer(edit self, size: Size, reached: [Text]) {
  gained = reached.filter(name => {
    known = @checkpoints.get(name) else return true
    known.is_stale or size < @sizes[known.holder - 1]
  })

  if not gained.is_empty() { @sizes.push(size) }
  for name in gained { @give(name, @sizes.size) }
}

// Returns how many inputs reached each place, or none if the simulator is probably broken.
fn Model.recheck(edit self, lists: [List<Text>]) -> List<Int>? {
  holders = @checkpoints.values().map(checkpoint => checkpoint.holder)
  ids = List.filled_by(@sizes.size, index => InputId(index + 1)).filter(id => holders.has(id))
  if not ids.is_empty() and ids.all(id => lists[id - 1].is_empty()) { return none }

  for _, edit checkpoint in @checkpoints { checkpoint.is_stale = true }
  for id in ids {
    for name in lists[id - 1] {
      rivals = ids.filter(other => lists[other - 1].has(name))
      if rivals.sorted_by(other => @sizes[other - 1])[0] == id { @give(name, id) }
    }
  }

  Place.all.map(place => ids.count(id => lists[id - 1].has(place.name)))
}

test "any series of offers and rechecks agrees with a plain model" (steps: List<Step>) {
  var shelf = Shelf.new(), model = Model {}
  for step in steps {
    match step {
      :offer(size, reached) => {
        _ = shelf.admit(sized(size), names_of(reached)) catch :nothing_gained {}
        model.offer(size, names_of(reached))
      }
      :recheck(given) => {
        lists = List.filled_by(shelf.inputs.size, index => names_of(given.get(index) else []))
        var findings = Findings.new()
        for index, names in lists { findings.add(index + 1, names) }

        before = copy model.checkpoints
        runs = model.recheck(lists)
        revision = findings.revision(shelf) else {
          expect runs is none
          continue
        }

        expect runs == Place.all.map(place => Int(revision.runs.get(place.name) else 0))
        expect revision.changes.keys()
          == model.checkpoints.filter((name, now) => before.get(name) != now).keys()
        shelf = revision.shelf
      }
    }

    expect shelf.checkpoints == model.checkpoints
  }
}
