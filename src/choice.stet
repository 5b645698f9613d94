// Decides which checkpoint a tester should explore next.
import ./shelf { Checkpoint, InputId, Shelf }
import ./tallies { Tallies }

// A claim counts as this many runs. Otherwise a checkpoint that no variation reaches again would
// stay the rarest, and get every turn.
const runs_per_claim = 100

// Returns a checkpoint, whose holder is the input to vary. `claimed` has the checkpoints that other
// testers are exploring. `skips_stale` passes over stale ones, unless only they are free.
pub fn choose(shelf: Shelf, tallies: Tallies, claimed: [Text], skips_stale: Bool = false) -> Text? {
  claim (result is none) == shelf.checkpoints.is_empty()
  claim if result is some(name) { shelf.checkpoints.has(name) }

  // Testers share a checkpoint, or an input, only if there's no other.
  claim if result is some(name) and claimed.has(name) {
    every other, _ in shelf.checkpoints { claimed.has(other) }
  }

  claim if result is some(name) and is_busy(shelf, claimed, shelf.checkpoints[name].holder) {
    every _, other in shelf.checkpoints {
      if is_rival(other, shelf.checkpoints[name], skips_stale) {
        is_busy(shelf, claimed, other.holder)
      }
    }
  }

  // No checkpoint whose input is free has had less attention.
  claim if result is some(name) {
    every _, other in shelf.checkpoints {
      if is_rival(other, shelf.checkpoints[name], skips_stale)
          and not is_busy(shelf, claimed, other.holder) {
        attention(tallies, shelf.checkpoints[name]) <= attention(tallies, other)
      }
    }
  }

  // Nor has any that's unclaimed if every input is busy, or any at all if the choice is shared.
  claim if result is some(name) and is_busy(shelf, claimed, shelf.checkpoints[name].holder) {
    every other_name, other in shelf.checkpoints {
      if is_rival(other, shelf.checkpoints[name], skips_stale)
          and (claimed.has(name) or not claimed.has(other_name)) {
        attention(tallies, shelf.checkpoints[name]) <= attention(tallies, other)
      }
    }
  }

  // A tester that skips stale checkpoints gets one only if it's free, and all the rest are claimed.
  claim if skips_stale and result is some(name) and shelf.checkpoints[name].is_stale {
    every other_name, other in shelf.checkpoints {
      other.is_stale or (claimed.has(other_name) and not claimed.has(name))
    }
  }

  usual = try best_choice(shelf, tallies, claimed, skips_stale: false)
  if not skips_stale or not shelf.checkpoints[usual].is_stale { return usual }
  fresh = best_choice(shelf, tallies, claimed, skips_stale: true) else return usual

  // No checkpoint is shared while another is free, even a stale one (rule 6 in NOTES.md).
  if claimed.has(fresh) and not claimed.has(usual) { usual } else { fresh }
}

// Skipping changes only a choice that would have been stale, so none on a shelf with nothing stale.
pub proof fn skipping_changes_no_other_choice(shelf: Shelf, tallies: Tallies, claimed: [Text]) {
  spec usual = choose(shelf, tallies, claimed, skips_stale: false)

  claim (usual is some(name) and shelf.checkpoints[name].is_stale)
    or choose(shelf, tallies, claimed, skips_stale: true) == usual
}

// Prefers a free input, and then a free checkpoint.
fn best_choice(shelf: Shelf, tallies: Tallies, claimed: [Text], skips_stale: Bool) -> Text? {
  busy = claimed.filter_map(name => shelf.checkpoints.get(name)?.holder)
  least_attended(shelf, tallies, [], busy, skips_stale)
    else least_attended(shelf, tallies, claimed, [], skips_stale)
    else least_attended(shelf, tallies, [], [], skips_stale)
}

// Passes over the checkpoints that have one of `names`, or are held by one of `holders`, and stale
// ones if it `skips_stale`. A tie goes to the oldest.
fn least_attended(
  shelf: Shelf,
  tallies: Tallies,
  names: [Text],
  holders: [InputId],
  skips_stale: Bool,
) -> Text? {
  claim if result is some(name) {
    shelf.checkpoints.get(name) is some(chosen)
      and not names.has(name)
      and not holders.has(chosen.holder)
      and not (skips_stale and chosen.is_stale)
  }

  claim every name, other in shelf.checkpoints {
    if not names.has(name)
        and not holders.has(other.holder)
        and not (skips_stale and other.is_stale) {
      result is some(chosen)
        and attention(tallies, shelf.checkpoints[chosen]) <= attention(tallies, other)
    }
  }

  var best: Text? = none, least = 0
  for name, checkpoint in shelf.checkpoints {
    invariant if best is some(leader) {
      shelf.checkpoints.get(leader) is some(chosen)
        and not names.has(leader)
        and not holders.has(chosen.holder)
        and not (skips_stale and chosen.is_stale)
        and least == attention(tallies, chosen)
    }

    amount = attention(tallies, checkpoint)
    if best is not none and least <= amount { continue }
    if names.has(name) or holders.has(checkpoint.holder) { continue }
    if skips_stale and checkpoint.is_stale { continue }
    best = name
    least = amount
  }

  best
}

// The chosen checkpoint has to beat every other, except the stale ones if those were passed over.
spec fn is_rival(other: Checkpoint, chosen: Checkpoint, skips_stale: Bool) -> Bool {
  not skips_stale or not other.is_stale or chosen.is_stale
}

// Some tester is exploring a checkpoint that this input holds.
spec fn is_busy(shelf: Shelf, claimed: [Text], id: InputId) -> Bool {
  any name in claimed { shelf.checkpoints.get(name)?.holder == id }
}

fn attention(tallies: Tallies, checkpoint: Checkpoint) -> Int {
  // The other claims are stated with this function, so it's held to the rule in NOTES.md.
  claim result == tallies.of(checkpoint).runs + 100 * tallies.of(checkpoint).claims

  tally = tallies.of(checkpoint)
  tally.runs + runs_per_claim * tally.claims
}
