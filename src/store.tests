import json
import system { FakeDisk }

with Fs, Disk, FileInfo, FileControl = FakeDisk.new()

fn new_store() -> Store {
  create("s")
  open_to_edit("s")
}

fn Store.add(edit self, bytes: Str, reached: [Text], parent: InputId? = none) -> InputId? {
  @offer(Offer { bytes: bytes.bytes, reached, parent, tester: "ann" })
}

test "an offer is judged by what other processes have added meanwhile" {
  var ann = new_store(), bo = open_to_edit("s"), reader = open_to_read("s")
  expect ann.add("large", ["a"]) == 1
  expect bo.add("equal", ["a"]) is none
  expect bo.add("tiny", ["a"], 1) == 2
  expect io.list_names("s/inputs") == ["000002"]
  expect ann.read_input(1) is none and ann.read_input(2) == "tiny".bytes
  reader.catch_up()
  expect reader.shelf == bo.shelf and open_to_read("s").shelf == bo.shelf
}

type Place = a | b | c
type SmallSize = Size where it <= 4
data Step { is_second_process: Bool, size: SmallSize, reached: List<Place> }
type Steps = List<Step> where it.size <= 10

test "the folder has just the earliest smallest input for each checkpoint" (steps: Steps) {
  var processes = [new_store(), open_to_edit("s")], offered = List<(Step, Text)>()
  for index, step in steps {
    is_useful = step.reached.any(place => {
      offered.all(((earlier, _)) => not earlier.reached.has(place) or step.size < earlier.size)
    })

    bytes = "{index}".repeat(step.size)
    names: List<Text> = step.reached.map(place => "{place.name}")
    id = processes[if step.is_second_process { 1 } else { 0 }].add(bytes, names)
    expect (id is not none) == is_useful
    offered.push((step, bytes))

    var expected = Set<Text>()
    for place in Place.all {
      reaching = offered.filter(((other, _)) => other.reached.has(place))
      if reaching.min_by(((other, _)) => other.size) is some((_, best)) { expected.add(best) }
    }

    kept = io.list_names("s/inputs").map(name => io.read_text("s/inputs/{name}"))
    expect Set.of(kept) == expected
  }
}

test "an unknown parent leaves nothing behind" {
  var store = new_store()
  expect store.add("x", ["a"], 1) fails Refusal.unknown_parent
  expect io.list_names("s/inputs").is_empty() and io.list_names("s/records").is_empty()
}

test "only an empty folder becomes a shelf, and a shelf is left as it is" {
  io.make_folders("mine/inputs")
  expect create("mine") fails Problem.not_empty
  expect open_to_edit("mine") fails Problem.not_a_shelf
  var store = new_store()
  _ = store.add("x", ["a"])
  expect new_store().shelf == store.shelf
}

test "what a crash left is removed, and other people's files aren't" {
  var store = new_store()
  _ = store.add("xx", ["a"])
  _ = store.add("x", ["a"])
  for name in ["000001", "000003", ".keep", "1", "notes"] { io.save("s/inputs/{name}", "left") }
  _ = open_to_edit("s")
  expect io.list_names("s/inputs") == [".keep", "000002", "1", "notes"]
}

table Damage   | file: Str             | contents: Str? | why: Literal {
  first_record | "records/000001.json" | none           | "is missing"
  last_record  | "records/000002.json" | none           | "is missing"
  torn_record  | "records/000002.json" | "\{"           | "can't be read as a record"
  kept_input   | "inputs/000002"       | none           | "is missing"
  idle_record  | "records/000003.json"
    | `{"input":{"size":1,"tester":"","sha256":""},"gained":["a"]}`
    | "doesn't follow from the records before it"
}

test "a damaged shelf is refused, and nothing is removed from it" {
  var store = new_store()
  _ = store.add("x", ["a"])
  _ = store.add("y", ["b"])
  damage = each(Damage.all)
  folder = io.Folder.open_to_edit("s")
  if damage.contents is some(text) {
    folder.save(damage.file, text)
  } else {
    folder.remove(damage.file)
  }

  before = io.list_names("s/inputs")
  expect open_to_edit("s") fails Problem.damaged(damage.file, damage.why)
  expect io.list_names("s/inputs") == before
}

fn edit_file(path: Path, from: Str, to: Str) {
  text = io.read_text(path)
  expect text.contains(from)
  io.save(path, text.replace(from, to))
}

test "an edit to any part of any record is blamed on that record" {
  var early = new_store(), store = open_to_edit("s")
  _ = store.add("xxxxx", ["a"])
  _ = store.add("yyyy", ["a", "b"], 1)
  _ = store.add("zzz", ["a", "b"], 1)
  (name, from, to) = each(
    ("000001.json", `"size":5`, `"size":1`),
    ("000001.json", `"ann"`, `"bo"`),
    ("000002.json", `"size":4`, `"size":9`),
    ("000002.json", `"a","b"`, `"a"`),
    ("000003.json", `"size":3`, `"size":1`),
    ("000003.json", `"parent":1`, `"parent":2`),
    ("000003.json", `"a","b"`, `"a","b","c"`),
  )

  edit_file("s/records/{name}", from, to)
  expect open_to_read("s") fails Problem.damaged("records/{name}", "doesn't match its checksum")
  expect early.add("w", ["d"]) fails Problem.damaged("records/{name}", "doesn't match its checksum")
  expect io.list_names("s/inputs") == ["000003"]
}

test "a running tester doesn't take the place of a record that has been lost" {
  var early = new_store(), store = open_to_edit("s")
  _ = store.add("x", ["a"])
  io.remove("s/records/000001.json")
  if each(false, true) { io.remove("s/inputs/000001") }
  before = io.list_names("s/inputs")
  expect early.add("y", ["b"]) fails Problem.damaged("records/000001.json", "is missing")
  expect io.list_names("s/inputs") == before
}

test "checksums that are lost, cut short or garbled are made again by the next writer" {
  var store = new_store()
  _ = store.add("x", ["a"])
  _ = store.add("y", ["b"])
  whole = io.read("s/records.sha256")
  io.save("s/records.sha256", concat([whole[..each(0, 10, 86, 171)], each("", "\0\0")]))
  if each(false, true) { io.remove("s/records.sha256") }
  expect open_to_read("s").shelf == store.shelf
  if each(false, true) { _ = open_to_edit("s") } else { _ = store.lock() }
  expect io.read("s/records.sha256") == whole
}

test "the next writer makes the checksums durable, if the last was killed before it had" {
  var store = new_store()
  _ = store.add("x", ["a"])
  whole = io.read("s/records.sha256")
  io.remove("s/records.sha256")
  io.save("s/records.sha256", whole, durable: false)
  _ = open_to_edit("s")
  Disk.restart(each(0..10))
  expect io.read("s/records.sha256") == whole
}

test "with no checksums, an input that has no record isn't taken for what a crash left" {
  var store = new_store()
  _ = store.add("x", ["a"])
  io.remove("s/records.sha256")
  io.remove("s/records/000001.json")
  expect open_to_read("s") fails Problem.damaged("records/000001.json", "is missing")
  expect open_to_edit("s") fails Problem.damaged("records/000001.json", "is missing")
  expect io.list_names("s/inputs") == ["000001"]
}

test "inputs aren't thrown away because their records are gone" {
  var store = new_store()
  _ = store.add("x", ["a"])
  _ = store.add("y", ["b"])
  io.remove_tree("s/records")
  expect new_store() fails Problem.damaged("records/000001.json", "is missing")
  expect io.list_names("s/inputs").size == 2
}

test "an edited input isn't handed out" {
  var store = new_store()
  _ = store.add("x", ["a"])
  io.save("s/inputs/000001", "y")
  expect store.read_input(1) fails Problem.damaged("inputs/000001", "isn't what was admitted")
}

test "a record's wrong size is found even if it had no checksum" {
  var store = new_store()
  _ = store.add("xxxxx", ["a"])
  io.remove("s/records.sha256")
  edit_file("s/records/000001.json", `"size":5`, each(`"size":1`, `"size":6`))
  store = open_to_edit("s")
  expect store.read_input(1) fails Problem.damaged(
    "records/000001.json",
    "has the wrong size for its input",
  )
}

test "a kept input that's gone isn't taken for one that was replaced" {
  var store = new_store()
  _ = store.add("x", ["a"])
  io.remove("s/inputs/000001")
  expect store.read_input(1) fails Problem.damaged("inputs/000001", "is missing")
}

test "a process that knew an earlier shelf can't write to a new one in the same folder" {
  var earlier = new_store()
  _ = earlier.add("x", ["a"])
  io.remove_tree("s/records")
  io.remove_tree("s/inputs")
  io.remove("s/records.sha256")
  var fresh = new_store()
  _ = fresh.add("y", ["b"])
  expect earlier.add("z", ["c"]) fails Problem.damaged(
    "records/000001.json",
    "has changed since it was read",
  )
}

// Input 1 has taken b from input 2 and found d, and c is stale.
fn rechecked_store() -> Store {
  var store = new_store()
  _ = store.add("large", ["a"])
  _ = store.add("x", ["b"])
  _ = store.add("y", ["c"])
  _lock = store.lock()
  store.apply(Map.of_pairs([("b", :held_by(1)), ("c", :stale), ("d", :held_by(1))]))
  store
}

test "a recheck reaches other processes, removes what it replaced and uses up no id" {
  var early = new_store()
  store = rechecked_store()
  expect io.list_names("s/inputs") == ["000001", "000003"]
  expect open_to_read("s").shelf == store.shelf
  expect early.add("larger", ["b", "c"]) == 4
  expect io.list_names("s/inputs") == ["000001", "000004"]
  expect open_to_edit("s").shelf == early.shelf
}

test "a recheck's record is where older releases look next, and isn't one that they can read" {
  _ = rechecked_store()
  saved = io.read_text("s/records/000004.json")
  expect saved == `{"recheck":{"b":{"held_by":1},"c":"stale","d":{"held_by":1}}}` + "\n"
  expect json.decode_saved<AdmissionRecord>(saved) fails json.Error { .. }
}

test "a recheck's record that's lost or edited is noticed, and nothing is removed" {
  _ = rechecked_store()
  file = "records/000004.json"
  if each(false, true) {
    io.remove("s/records/000004.json")
    expect open_to_edit("s") fails Problem.damaged(file, "is missing")
  } else {
    edit_file("s/records/000004.json", `"stale"`, `{"held_by":4}`)
    expect open_to_edit("s") fails Problem.damaged(file, "doesn't match its checksum")
    io.remove("s/records.sha256")
    expect open_to_edit("s") fails Problem.damaged(
      file,
      "doesn't follow from the records before it",
    )
  }

  expect io.list_names("s/inputs") == ["000001", "000003"]
}

test "after a recheck, a wrong size is still blamed on the input's own record" {
  var store = rechecked_store()
  _ = store.add("xxxxx", ["e"])
  io.remove("s/records.sha256")
  edit_file("s/records/000005.json", `"size":5`, `"size":1`)
  store = open_to_edit("s")
  expect store.read_input(4) fails Problem.damaged(
    "records/000005.json",
    "has the wrong size for its input",
  )
}

test "reading on without the lock doesn't graft a new shelf's records onto an earlier one's" {
  var earlier = new_store()
  _ = earlier.add("x", ["a"])
  for name in ["records", "inputs", "records.sha256"] { io.remove_tree("s/{name}") }
  var fresh = new_store()
  _ = fresh.add("y", ["b"])
  _ = fresh.add("z", ["c"])
  expect earlier.refresh() fails Problem.damaged(
    "records/000001.json",
    "has changed since it was read",
  )
}
