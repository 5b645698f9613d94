import ./shelf { Change, Input }
import ./tallies { Tally }

// Input 1 holds rarest and rare, and input 2 holds common.
fn sample() -> (Shelf, Tallies) {
  var shelf = Shelf.new(), tallies = Tallies.new()
  input = Input { size: 1, parent: none, tester: "ann", sha256: "" }
  _ = shelf.admit(input, ["rare", "rarest"])
  _ = shelf.admit(input, ["common"])
  tallies.add_runs(shelf, Map.of_pairs([("rarest", 1), ("rare", 20), ("common", 950)]))
  (shelf, tallies)
}

test "testers spread over the inputs, then over the checkpoints, and then share" {
  (shelf, tallies) = sample()
  expect choose(shelf, tallies, []) == "rarest"
  expect choose(shelf, tallies, ["rarest"]) == "common"
  expect choose(shelf, tallies, ["rarest", "common"]) == "rare"
  expect choose(shelf, tallies, ["rarest", "common", "rare"]) == "rarest"
}

test "a checkpoint that's never reached again doesn't get every turn" {
  (shelf, counted) = sample()
  var tallies = counted, turns = Map<Text, Int>()
  for _ in 0..21 {
    name = choose(shelf, tallies, []) else panic("the shelf has checkpoints")
    tallies.add(shelf.checkpoints[name], Tally { claims: 1 })
    turns.increment(name)
  }

  expect turns == Map.of_pairs([("rarest", 10), ("rare", 10), ("common", 1)])
}

test "a new checkpoint has no runs yet, and an empty shelf has nothing to claim" {
  (shelf, _) = sample()
  expect choose(shelf, Tallies.new(), ["unknown"]) == "rare"
  expect choose(Shelf.new(), Tallies.new(), []) is none
}

fn sample_with_stale(names: [Text]) -> (Shelf, Tallies) {
  (whole, tallies) = sample()
  var shelf = whole
  shelf.apply(Map.of(names, name => (copy name, Change.stale)))
  (shelf, tallies)
}

test "an input whose stale checkpoint is skipped is still claimed for its other one" {
  (shelf, tallies) = sample_with_stale(["rarest"])
  expect choose(shelf, tallies, []) == "rarest"
  expect choose(shelf, tallies, [], skips_stale: true) == "rare"

  // A claim on the stale checkpoint makes that input busy, as any other does.
  expect choose(shelf, tallies, ["rarest"], skips_stale: true) == "common"
}

test "a tester that skips stale checkpoints shares an input sooner than take one" {
  (shelf, tallies) = sample_with_stale(["common"])
  expect choose(shelf, tallies, ["rarest"]) == "common"
  expect choose(shelf, tallies, ["rarest"], skips_stale: true) == "rare"
}

test "it takes a free stale checkpoint sooner than share another, but doesn't share a stale one" {
  (shelf, tallies) = sample_with_stale(["rarest"])
  expect choose(shelf, tallies, ["rare", "common"], skips_stale: true) == "rarest"
  expect choose(shelf, tallies, ["rare", "common", "rarest"], skips_stale: true) == "rare"
}

// The counts are small, so that there are many ties.
type Few = Int where 0 <= it <= 2
data Sketch { holder: Few, runs: Few, claims: Few, is_stale: Bool, is_claimed: Bool }

// Ranks the checkpoints by the rules in README.md and NOTES.md, and returns the best's position.
fn model_choice(sketches: [Sketch], skips_stale: Bool) -> Int? {
  positions = List.filled_by(sketches.size, at => at)
  positions.min_by(at => {
    sketch = sketches[at]
    is_input_busy = sketches.any(other => other.is_claimed and other.holder == sketch.holder)
    amount = sketch.runs + 100 * sketch.claims
    (sketch.is_claimed, skips_stale and sketch.is_stale, is_input_busy, amount, at)
  })
}

test "every choice is the model's, ties included" (sketches: List<Sketch>, skips_stale: Bool) {
  var shelf = Shelf.new(), tallies = Tallies.new(), claimed = List<Text>()
  input = Input { size: 1, parent: none, tester: "ann", sha256: "" }
  if not sketches.is_empty() {
    // Each of three inputs takes the first checkpoint from the one before.
    for size in [3, 2, 1] { _ = shelf.admit(Input { ..input, size: Size(size) }, ["0"]) }
  }

  for at, sketch in sketches {
    name = "{at}"
    shelf.apply(Map.of_pairs([(copy name, Change.held_by(sketch.holder + 1))]))
    if sketch.is_stale { shelf.apply(Map.of_pairs([(copy name, Change.stale)])) }
    tallies.add(shelf.checkpoints[name], Tally { runs: sketch.runs, claims: sketch.claims })
    if sketch.is_claimed { claimed.push(name) }
  }

  expected = model_choice(sketches, skips_stale).map(at => "{at}")
  expect choose(shelf, tallies, claimed, skips_stale) == expected
}
