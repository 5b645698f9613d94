// Checks, while testers go on, that the collection's files really are what the records say, and
// that the other commands can use the shelf.
import io
import ./claims
import ./reports
import ./shelf { Checkpoint, InputId, Shelf }
import ./simulator { Simulator }
import ./store { Store }
import ./tallies

// Reads all that any command does, and fails if it's damaged. With a simulator, it also runs each
// input that holds a checkpoint that isn't stale, and prints a line for each that falls short.
// Returns true if none did.
pub fn check(edit store: Store, simulator: Simulator?) -> Bool {
  store.check_layout()
  _ = tallies.load(store)
  _ = claims.current(store)

  var is_sound = true, checked = List<Checkpoint>()

  // An input that's replaced before we get to it has another in its place, which comes up in a
  // later pass. So does a checkpoint that a recheck changes.
  loop {
    holdings = unchecked_holdings(store.shelf, checked)
    if holdings.is_empty() { return is_sound }
    checked = store.shelf.checkpoints.values()
    for id, names in holdings {
      bytes = store.read_input(id) else continue
      if names.is_empty() { continue }
      if simulator is some(given) and not reaches_all(given, id, bytes, names) { is_sound = false }
    }
  }
}

// Returns the holders of the checkpoints that aren't as they were in `checked`, with the names of
// those that aren't stale. `checked` is in the order of the checkpoints' numbers.
fn unchecked_holdings(shelf: Shelf, checked: [Checkpoint]) -> Map<InputId, List<Text>> {
  var holdings = Map<InputId, List<Text>>()
  for name, checkpoint in shelf.checkpoints {
    if checked.get(checkpoint.number) == checkpoint { continue }
    edit names = holdings.get_or_insert(checkpoint.holder, [])
    if not checkpoint.is_stale { names.push(name) }
  }

  holdings
}

fn reaches_all(simulator: Simulator, id: InputId, bytes: [u8], names: [Text]) -> Bool {
  match simulator.run(bytes) {
    :failed(failure, _) => {
      io.write_stdout(reports.failure(id, failure))
      false
    }
    :reached(listed) => {
      reached = Set.of(listed)
      missed = names.filter(name => not reached.has(name))
      for name in missed {
        io.write_stdout("input {id}: didn't reach {reports.escaped(name)}\n")
      }

      missed.is_empty()
    }
  }
}
