import ./cliff { Votes }
import ./helpers { Sketch, cliff_of }
import ./plain

test "the last gardener takes all that's left" {
  expect best_shares(cliff_of([3], [12])) == [12]
  expect expectations(cliff_of([3], [12])) == [0]
}

test "of two gardeners, only the stronger can ignore the other" {
  expect best_shares(cliff_of([3, 2], [24, 12])) == [24, 0]
  expect best_shares(cliff_of([2, 2], [24, 12])) == [11, 13]
  expect best_shares(cliff_of([1, 5], [24, 12])) == [11, 13]
}

test "prices pass up the cliff, a ledge at a time" {
  cliff = cliff_of([2, 4, 4, 6], [46, 35, 22, 11])
  expect expectations(cliff.below().below()) == [0, 11]
  expect expectations(cliff.below()) == [0, 10, 12]
  expect expectations(cliff) == [0, 24, 11, 0]
  expect best_shares(cliff) == [33, 0, 12, 1]
}

test "a gardener refuses exactly what it expects" {
  expect not accepts(6, 7) and not accepts(7, 7) and accepts(8, 7)
}

test "a proposer can't outbid with water that isn't there" {
  expect outbid(cliff_of([1, 5], [24, 12]), [23]) == [0, 24]
  expect outbid(cliff_of([1, 5], [24, 12]), [24]) is none
}

test "every proposer can afford a majority, and keep some" (sketch: Sketch) {
  cliff = sketch.cliff()
  expect best_shares(cliff)[0] > 0 or cliff.water() == 0
}

test "the reasoning agrees with trying every coalition on every ledge" (sketch: Sketch) {
  cliff = sketch.cliff()
  expect best_shares(cliff) == plain.best(cliff.ledges)
  expect expectations(cliff) == plain.waiting(cliff.ledges)
}

test "between equally cheap majorities, the nearer gardener is paid" {
  // With few votes and even drops, many majorities cost the same.
  votes: List<Votes> = List.filled_by(6, _ => each(1, 2))
  cliff = cliff_of(votes, [36, 30, 24, 18, 12, 6])
  expect best_shares(cliff) == plain.best(cliff.ledges)
}

test "the reasoning holds with the most votes and water, and the least that a drop can take" {
  votes: List<Votes> = List.filled_by(6, _ => each(1, 99, 100))
  cliff = cliff_of(votes, [100, 94, 88, 82, 76, 70])
  expect best_shares(cliff) == plain.best(cliff.ledges)
}
