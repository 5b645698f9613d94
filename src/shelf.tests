fn sized(size: Size, parent: InputId? = none) -> Input {
  Input { size, parent, tester: "ann", sha256: "" }
}

test "a smaller input takes a checkpoint over, and the credit stays" {
  var shelf = Shelf.new()
  expect shelf.admit(sized(9), ["a", "b"]) == 1
  expect shelf.admit(sized(5, 1), ["a"]) == 2
  expect shelf.kept() == Set.of([1, 2])
  expect shelf.admit(sized(8, 1), ["a", "b", "b"]) == 3
  expect shelf.kept() == Set.of([2, 3])
  expect shelf.checkpoints["a"] == Checkpoint { number: 0, first: 1, holder: 2 }
  expect shelf.checkpoints["b"] == Checkpoint { number: 1, first: 1, holder: 3 }
}

test "a tie, an empty list and an unknown parent are refused" {
  var shelf = Shelf.new()
  expect shelf.admit(sized(0), ["a"]) == 1
  expect shelf.admit(sized(0), ["a"]) fails :nothing_gained
  expect shelf.admit(sized(0), []) fails :nothing_gained
  expect shelf.admit(sized(0, 2), ["b"]) fails :unknown_parent
}

type Place = a | b | c | d
data Offer { size: SmallSize, reached: List<Place> }
type SmallSize = Size where it <= 5

test "the shelf agrees with a plain list of all that was admitted" (offers: List<Offer>) {
  var shelf = Shelf.new(), admitted = List<Offer>()
  for offer in offers {
    is_useful = offer.reached.any(place => {
      admitted.all(earlier => not earlier.reached.has(place) or offer.size < earlier.size)
    })

    reached: List<Text> = offer.reached.map(place => "{place.name}")
    if is_useful {
      admitted.push(offer)
      expect shelf.admit(sized(offer.size), reached) == admitted.size
    } else {
      expect shelf.admit(sized(offer.size), reached) fails :nothing_gained
    }
  }

  var holders = Set<InputId>()
  for place in Place.all {
    checkpoint = shelf.checkpoints.get(place.name)
    first = admitted.find_where(offer => offer.reached.has(place))
    expect checkpoint?.first == first.map(index => index + 1)

    // Even a refused input is never smaller than the one that's kept.
    smallest = offers.filter(offer => offer.reached.has(place)).min_by(offer => offer.size)
    if checkpoint is some(known) {
      expect admitted[known.holder - 1] == smallest
      holders.add(known.holder)
    } else {
      expect smallest is none
    }
  }

  expect shelf.kept() == holders
}
