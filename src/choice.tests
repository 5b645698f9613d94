import ./shelf { Input }
import ./tallies { Tally }

// Input 1 holds rarest and rare, and input 2 holds common.
fn sample() -> (Shelf, Tallies) {
  var shelf = Shelf.new(), tallies = Tallies.new()
  input = Input { size: 1, parent: none, tester: "ann", sha256: "" }
  _ = shelf.admit(input, ["rare", "rarest"])
  _ = shelf.admit(input, ["common"])
  tallies.add_runs(shelf, Map.of_pairs([("rarest", 1), ("rare", 20), ("common", 950)]))
  (shelf, tallies)
}

test "testers spread over the inputs, then over the checkpoints, and then share" {
  (shelf, tallies) = sample()
  expect choose(shelf, tallies, []) == "rarest"
  expect choose(shelf, tallies, ["rarest"]) == "common"
  expect choose(shelf, tallies, ["rarest", "common"]) == "rare"
  expect choose(shelf, tallies, ["rarest", "common", "rare"]) == "rarest"
}

test "a checkpoint that's never reached again doesn't get every turn" {
  (shelf, counted) = sample()
  var tallies = counted, turns = Map<Text, Int>()
  for _ in 0..21 {
    name = choose(shelf, tallies, []) else panic("the shelf has checkpoints")
    tallies.add(shelf.checkpoints[name], Tally { claims: 1 })
    turns.increment(name)
  }

  expect turns == Map.of_pairs([("rarest", 10), ("rare", 10), ("common", 1)])
}

test "a new checkpoint has no runs yet, and an empty shelf has nothing to claim" {
  (shelf, _) = sample()
  expect choose(shelf, Tallies.new(), ["unknown"]) == "rare"
  expect choose(Shelf.new(), Tallies.new(), []) is none
}
