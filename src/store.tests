import system { FakeDisk }

with Fs, Disk, FileInfo, FileControl = FakeDisk.new()

fn new_store() -> Store {
  create("s")
  open_to_edit("s")
}

fn Store.add(edit self, bytes: Str, reached: [Text], parent: InputId? = none) -> InputId? {
  @offer(Offer { bytes: bytes.bytes, reached, parent, tester: "ann" })
}

test "an offer is judged by what other processes have added meanwhile" {
  var ann = new_store(), bo = open_to_edit("s"), reader = open_to_read("s")
  expect ann.add("large", ["a"]) == 1
  expect bo.add("equal", ["a"]) is none
  expect bo.add("tiny", ["a"], 1) == 2
  expect io.list_names("s/inputs") == ["000002"]
  expect ann.read_input(1) is none and ann.read_input(2) == "tiny".bytes
  reader.catch_up()
  expect reader.shelf == bo.shelf and open_to_read("s").shelf == bo.shelf
}

test "an unknown parent leaves nothing behind" {
  var store = new_store()
  expect store.add("x", ["a"], 1) fails Refusal.unknown_parent
  expect io.list_names("s/inputs").is_empty() and io.list_names("s/records").is_empty()
}

test "only an empty folder becomes a shelf, and a shelf is left as it is" {
  io.make_folders("mine/inputs")
  expect create("mine") fails Problem.not_empty
  expect open_to_edit("mine") fails Problem.not_a_shelf
  var store = new_store()
  _ = store.add("x", ["a"])
  expect new_store().shelf == store.shelf
}

test "what a crash left is removed, and other people's files aren't" {
  var store = new_store()
  _ = store.add("xx", ["a"])
  _ = store.add("x", ["a"])
  for name in ["000001", "000003", "1", "notes"] { io.save("s/inputs/{name}", "left") }
  _ = open_to_edit("s")
  expect io.list_names("s/inputs") == ["000002", "1", "notes"]
}

table Damage   | file: Str             | contents: Str? | why: Literal {
  first_record | "records/000001.json" | none           | "is missing"
  torn_record  | "records/000002.json" | "\{"           | "can't be read as a record"
  kept_input   | "inputs/000002"       | none           | "is missing"
  idle_record  | "records/000003.json"
    | `{"input":{"size":1,"tester":"","sha256":""},"gained":["a"]}`
    | "doesn't follow from the records before it"
}

test "a damaged shelf is refused, and nothing is removed from it" {
  var store = new_store()
  _ = store.add("x", ["a"])
  _ = store.add("y", ["b"])
  damage = each(Damage.all)
  folder = io.Folder.open_to_edit("s")
  if damage.contents is some(text) {
    folder.save(damage.file, text)
  } else {
    folder.remove(damage.file)
  }

  before = io.list_names("s/inputs")
  expect open_to_edit("s") fails Problem.damaged(damage.file, damage.why)
  expect io.list_names("s/inputs") == before
}

test "inputs aren't thrown away because their records are gone" {
  var store = new_store()
  _ = store.add("x", ["a"])
  _ = store.add("y", ["b"])
  io.remove_tree("s/records")
  expect new_store() fails Problem.damaged("records/000001.json", "is missing")
  expect io.list_names("s/inputs").size == 2
}

test "an edited input isn't handed out" {
  var store = new_store()
  _ = store.add("x", ["a"])
  io.save("s/inputs/000001", "y")
  expect store.read_input(1) fails Problem.damaged("inputs/000001", "isn't what was admitted")
}

test "a process that knew an earlier shelf can't write to a new one in the same folder" {
  var stale = new_store()
  _ = stale.add("x", ["a"])
  io.remove_tree("s/records")
  io.remove_tree("s/inputs")
  var fresh = new_store()
  _ = fresh.add("y", ["b"])
  expect stale.add("z", ["c"]) fails Problem.damaged(
    "records/000001.json",
    "has changed since it was read",
  )
}
