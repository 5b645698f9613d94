fn sized(size: Size, parent: InputId? = none) -> Input {
  Input { size, parent, tester: "ann", sha256: "" }
}

test "a smaller input takes a checkpoint over, and the credit stays" {
  var shelf = Shelf.new()
  expect shelf.admit(sized(9), ["a", "b"]) == 1
  expect shelf.admit(sized(5, 1), ["a"]) == 2
  expect shelf.kept() == Set.of([1, 2])
  expect shelf.admit(sized(8, 1), ["a", "b", "b"]) == 3
  expect shelf.kept() == Set.of([2, 3])
  expect shelf.checkpoints["a"] == Checkpoint { number: 0, first: 1, holder: 2 }
  expect shelf.checkpoints["b"] == Checkpoint { number: 1, first: 1, holder: 3 }
}

test "a tie, an empty list and an unknown parent are refused" {
  var shelf = Shelf.new()
  expect shelf.admit(sized(0), ["a"]) == 1
  expect shelf.admit(sized(0), ["a"]) fails :nothing_gained
  expect shelf.admit(sized(0), []) fails :nothing_gained
  expect shelf.admit(sized(0, 2), ["b"]) fails :unknown_parent
}

test "a recheck may pass a checkpoint to an older and larger input, and the credit stays" {
  var shelf = Shelf.new()
  _ = shelf.admit(sized(9), ["a"])
  _ = shelf.admit(sized(5), ["b"])
  shelf.apply(Map.of_pairs([("b", Change.held_by(1)), ("c", Change.held_by(1))]))
  expect shelf.checkpoints["b"] == Checkpoint { number: 1, first: 2, holder: 1 }
  expect shelf.checkpoints["c"] == Checkpoint { number: 2, first: 1, holder: 1 }
  expect shelf.kept() == Set.of([1]) and shelf.next_id() == 3
}

test "a stale checkpoint keeps its holder until an input of any size takes it over" {
  size = each(0, 5, 9)
  var shelf = Shelf.new()
  _ = shelf.admit(sized(5), ["a"])
  shelf.apply(Map.of_pairs([("a", Change.stale)]))
  expect shelf.kept() == Set.of([1])
  expect shelf.admit(sized(size), ["a"]) == 2
  expect shelf.checkpoints["a"] == Checkpoint { number: 0, first: 1, holder: 2 }
  expect shelf.admit(sized(size), ["a"]) fails :nothing_gained
}

test "no change is made if one is impossible" {
  var shelf = Shelf.new()
  _ = shelf.admit(sized(5), ["a"])
  before = copy shelf
  changes: Map<Text, Change> = Map.of_pairs([("a", :stale), ("b", each(:stale, :held_by(2)))])
  expect shelf.apply(changes) fails ImpossibleChange {}
  expect shelf == before
}

type Place = a | b | c | d
data Offer { size: SmallSize, reached: List<Place> }
type SmallSize = Size where it <= 5

test "the shelf agrees with a plain list of all that was admitted" (offers: List<Offer>) {
  var shelf = Shelf.new(), admitted = List<Offer>()
  for offer in offers {
    is_useful = offer.reached.any(place => {
      admitted.all(earlier => not earlier.reached.has(place) or offer.size < earlier.size)
    })

    reached: List<Text> = offer.reached.map(place => "{place.name}")
    if is_useful {
      admitted.push(offer)
      expect shelf.admit(sized(offer.size), reached) == admitted.size
    } else {
      expect shelf.admit(sized(offer.size), reached) fails :nothing_gained
    }
  }

  var holders = Set<InputId>()
  for place in Place.all {
    checkpoint = shelf.checkpoints.get(place.name)
    first = admitted.find_where(offer => offer.reached.has(place))
    expect checkpoint?.first == first.map(index => index + 1)

    // Even a refused input is never smaller than the one that's kept.
    smallest = offers.filter(offer => offer.reached.has(place)).min_by(offer => offer.size)
    if checkpoint is some(known) {
      expect admitted[known.holder - 1] == smallest
      holders.add(known.holder)
    } else {
      expect smallest is none
    }
  }

  expect shelf.kept() == holders
}
