// Checks, while testers go on, that the collection's files really are what the records say, and
// that the other commands can use the shelf.
import io
import ./claims
import ./reports
import ./shelf { InputId }
import ./simulator { Simulator }
import ./store { Store }
import ./tallies

// Reads all that any command does, and fails if it's damaged. With a simulator, it also runs each
// kept input, and prints a line for each that falls short. Returns true if none did.
pub fn check(edit store: Store, simulator: Simulator?) -> Bool {
  store.check_layout()
  _ = tallies.load(store)
  _ = claims.current(store)

  var is_sound = true, checked = 0

  // An input that's replaced before we get to it has a newer one in its place, which comes up in a
  // later pass.
  while checked < store.shelf.inputs.size {
    holdings = holdings_after(store, checked)
    checked = store.shelf.inputs.size
    for id, names in holdings {
      bytes = store.read_input(id) else continue
      if simulator is some(given) and not reaches_all(given, id, bytes, names) { is_sound = false }
    }
  }

  is_sound
}

fn holdings_after(store: Store, last_checked: Int) -> Map<InputId, List<Text>> {
  var holdings = Map<InputId, List<Text>>()
  for name, checkpoint in store.shelf.checkpoints {
    if checkpoint.holder > last_checked { holdings.get_or_insert(checkpoint.holder, []).push(name) }
  }

  holdings
}

fn reaches_all(simulator: Simulator, id: InputId, bytes: [u8], names: [Text]) -> Bool {
  match simulator.run(bytes) {
    :failed(failure, _) => {
      io.write_stdout(reports.failure(id, failure))
      false
    }
    :reached(listed) => {
      reached = Set.of(listed)
      missed = names.filter(name => not reached.has(name))
      for name in missed {
        io.write_stdout("input {id}: didn't reach {reports.escaped(name)}\n")
      }

      missed.is_empty()
    }
  }
}
