// What the commands print about a shelf.
import unicode
import ./claims { Claim }
import ./findings { Revision }
import ./shelf { Change, Checkpoint, InputId, Shelf }
import ./simulator { Failure }
import ./tallies { Tallies }

// Returns an input's ancestors and the input itself, oldest first.
pub fn lineage(shelf: Shelf, id: InputId) -> List<InputId> {
  proved require shelf.has_input(id)

  claim terminates
  claim result.last() == id and shelf.input(result[0]).parent is none
  claim every at in 1..result.size { shelf.input(result[at]).parent == result[at - 1] }

  var ids: List<InputId> = [id], oldest = id
  while shelf.input(oldest).parent is some(parent) {
    invariant ids.first() == id
      and ids.last() == oldest
      and ids.all(known => shelf.has_input(known))
    decreases oldest

    ids.push(parent)
    oldest = parent
  }

  ids.reversed()
}

pub fn all_ids(shelf: Shelf) -> List<InputId> {
  List.filled_by(shelf.inputs.size, index => InputId(index + 1))
}

// Has a row for each input, with how many checkpoints it reached first and how many it holds.
pub fn history(shelf: Shelf, ids: [InputId]) -> Text {
  var credits = Map<InputId, Int>(), holdings = Map<InputId, Int>()
  for _, checkpoint in shelf.checkpoints {
    credits.increment(checkpoint.first)
    holdings.increment(checkpoint.holder)
  }

  var rows: List<List<Text>> = [["input", "parent", "bytes", "found", "holds", "tester"]]
  for id in ids {
    input = shelf.input(id)
    rows.push([
      "{id}",
      if input.parent is some(parent) { "{parent}" } else { "-" },
      "{input.size}",
      "{credits.get(id) else 0}",
      if holdings.get(id) is some(count) { "{count}" } else { "replaced" },
      input.tester,
    ])
  }

  unicode.format_table(rows, [:right, :right, :right, :right, :right])
}

// Returns a checkpoint's name as it's shown. Backslashes are kept, since Verilog names have them.
pub fn escaped(name: Str) -> Text {
  var shown = ""
  for char in name.chars {
    if char.is_unsafe_to_print() {
      shown.add("\\u\{{Int(char).hex(1)}}")
    } else {
      shown.push_char(char)
    }
  }

  shown
}

// Has a row for each checkpoint, with the rarest first.
pub fn checkpoints(shelf: Shelf, tallies: Tallies) -> Text {
  var rows: List<List<Text>> = [["runs", "claims", "first", "holder", "bytes", "checkpoint"]]
  for entry in shelf.checkpoints.entry_list().sorted_by(entry => tallies.of(entry.value).runs) {
    checkpoint = entry.value
    tally = tallies.of(checkpoint)
    rows.push([
      "{tally.runs}",
      "{tally.claims}",
      "{checkpoint.first}",
      "{checkpoint.holder}",
      if checkpoint.is_stale { "stale" } else { "{shelf.input(checkpoint.holder).size}" },
      escaped(entry.key),
    ])
  }

  unicode.format_table(rows, [:right, :right, :right, :right, :right])
}

pub fn summary(shelf: Shelf) -> Text {
  kept = shelf.kept()
  size = kept.keys().sum(id => shelf.input(id).size)
  covered = shelf.checkpoints.size.with_noun("checkpoint", "checkpoints")
  stale = shelf.checkpoints.count((_, checkpoint) => checkpoint.is_stale)
  aside = if stale > 0 { " ({stale.with_commas()} stale)" } else { "" }
  inputs = kept.size.with_noun("input", "inputs")
  "{covered}{aside} covered by {inputs} ({size.with_noun("byte", "bytes")})"
}

pub fn status(shelf: Shelf, current: [Claim]) -> Text {
  replaced = shelf.inputs.size - shelf.kept().size
  totals = "{summary(shelf)}\n{shelf.inputs.size} admitted, {replaced} replaced\n"
  if current.is_empty() { return "{totals}nobody is exploring\n" }

  var rows: List<List<Text>> = [["tester", "input", "exploring"]]
  for held in current {
    rows.push([held.tester, "{held.input}", escaped(held.checkpoint)])
  }

  "{totals}\n{unicode.format_table(rows, [:left, :right])}"
}

pub fn failure(id: InputId, kind: Failure) -> Text { "input {id}: {kind.describe()}\n" }

// Has a line for each checkpoint that a recheck changes, and then the summary.
pub fn recheck(before: Shelf, revision: Revision) -> Text {
  var report = ""
  for name, change in revision.changes {
    report.add("{escaped(name)}: {describe(change, before.checkpoints.get(name))}\n")
  }

  report + "{summary(revision.shelf)}\n"
}

fn describe(change: Change, before: Checkpoint?) -> Text {
  :held_by(id) = change else return "stale"
  was = before else return "found by {id}"
  if was.is_stale { "restored by {id}" } else { "moved from {was.holder} to {id}" }
}
