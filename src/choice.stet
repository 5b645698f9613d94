// Decides which checkpoint a tester should explore next.
import ./shelf { Checkpoint, InputId, Shelf }
import ./tallies { Tallies }

// A claim counts as this many runs. Otherwise a checkpoint that no variation reaches again would
// stay the rarest, and get every turn.
const runs_per_claim = 100

// Returns a checkpoint, whose holder is the input to vary. `claimed` has the checkpoints that other
// testers are exploring.
pub fn choose(shelf: Shelf, tallies: Tallies, claimed: [Text]) -> Text? {
  claim (result is none) == shelf.checkpoints.is_empty()
  claim if result is some(name) { shelf.checkpoints.has(name) }

  // Testers share a checkpoint, or an input, only if there's no other.
  claim if result is some(name) and claimed.has(name) {
    every other, _ in shelf.checkpoints { claimed.has(other) }
  }

  claim if result is some(name) and is_busy(shelf, claimed, shelf.checkpoints[name].holder) {
    every _, other in shelf.checkpoints { is_busy(shelf, claimed, other.holder) }
  }

  // No checkpoint whose input is free has had less attention.
  claim if result is some(name) {
    every _, other in shelf.checkpoints {
      if not is_busy(shelf, claimed, other.holder) {
        attention(tallies, shelf.checkpoints[name]) <= attention(tallies, other)
      }
    }
  }

  // Nor has any that's unclaimed if every input is busy, or any at all if the choice is shared.
  claim if result is some(name) and is_busy(shelf, claimed, shelf.checkpoints[name].holder) {
    every other_name, other in shelf.checkpoints {
      if claimed.has(name) or not claimed.has(other_name) {
        attention(tallies, shelf.checkpoints[name]) <= attention(tallies, other)
      }
    }
  }

  busy = claimed.filter_map(name => shelf.checkpoints.get(name)?.holder)
  least_attended(shelf, tallies, [], busy)
    else least_attended(shelf, tallies, claimed, [])
    else least_attended(shelf, tallies, [], [])
}

// Passes over the checkpoints that have one of `names`, or are held by one of `holders`. A tie goes
// to the oldest.
fn least_attended(shelf: Shelf, tallies: Tallies, names: [Text], holders: [InputId]) -> Text? {
  claim if result is some(name) {
    shelf.checkpoints.get(name) is some(chosen)
      and not names.has(name)
      and not holders.has(chosen.holder)
  }

  claim every name, other in shelf.checkpoints {
    if not names.has(name) and not holders.has(other.holder) {
      result is some(chosen)
        and attention(tallies, shelf.checkpoints[chosen]) <= attention(tallies, other)
    }
  }

  var best: Text? = none, least = 0
  for name, checkpoint in shelf.checkpoints {
    invariant if best is some(leader) {
      shelf.checkpoints.get(leader) is some(chosen)
        and not names.has(leader)
        and not holders.has(chosen.holder)
        and least == attention(tallies, chosen)
    }

    amount = attention(tallies, checkpoint)
    if best is not none and least <= amount { continue }
    if names.has(name) or holders.has(checkpoint.holder) { continue }
    best = name
    least = amount
  }

  best
}

// Some tester is exploring a checkpoint that this input holds.
spec fn is_busy(shelf: Shelf, claimed: [Text], id: InputId) -> Bool {
  any name in claimed { shelf.checkpoints.get(name)?.holder == id }
}

fn attention(tallies: Tallies, checkpoint: Checkpoint) -> Int {
  // The other claims are stated with this function, so it's held to the rule in NOTES.md.
  claim result == tallies.of(checkpoint).runs + 100 * tallies.of(checkpoint).claims

  tally = tallies.of(checkpoint)
  tally.runs + runs_per_claim * tally.claims
}
