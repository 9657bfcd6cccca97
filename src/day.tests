import ./cliff { Votes }
import ./helpers { Sketch, cliff_of, divisions, named_cliff }

test "a proposal that passes ends the day" {
  var day = Day(cliff_of([2, 2, 2], [30, 20, 10], seat: 0))
  expect day.offer() is none
  day.propose([20, 10, 0])
  expect day.is_over() and day.turns.size == 1 and day.winnings(:you) == 20
}

test "a rejected person is left above, and the others share less water without them" {
  var day = Day(cliff_of([2, 2, 2], [30, 20, 10], seat: 0))
  day.propose([21, 9, 0])
  expect day.is_over() and day.winnings(:you) == 0
  expect day.turns.map(turn => turn.shares) == [[21, 9, 0], [9, 11]]
}

test "a refusal can bring the water down to the person" {
  var day = Day(cliff_of([2, 2, 2], [30, 20, 10], seat: 1), guess: [22, 8, 0])
  expect day.offer() == [22, 8, 0] and day.best_winnings() == 9
  day.vote(false)
  expect day.offer() is none and day.cliff().water() == 20
  day.propose([9, 11])
  expect day.winnings(:you) == 9
}

test "only a computer on the top ledge has an opening, which is its best shares or its guess" {
  expect Day(cliff_of([2, 2, 2], [30, 20, 10], seat: 0)).opening is none
  cliff = cliff_of([2, 2, 2], [30, 20, 10], seat: 1)
  expect Day(cliff).opening == [20, 10, 0]
  expect Day(cliff, guess: [22, 8, 0]).opening == [22, 8, 0]
}

test "a person who's outvoted gets what was offered" {
  var day = Day(cliff_of([2, 2, 2], [30, 20, 10], seat: 2), guess: [20, 10, 0])
  day.vote(false)
  expect day.winnings(:you) == 0 and day.best_winnings() == 0
}

test "a person alone on the last ledge takes what's left" {
  var day = Day(cliff_of([2, 2], [20, 10], seat: 1))
  day.vote(false)
  expect day.is_over() and day.winnings(:you) == 10
}

test "the person votes on every ledge that the water passes, and computers pay their price" {
  var day = Day(cliff_of([1, 1, 1, 1, 1, 6], [60, 50, 40, 30, 20, 10], seat: 5))
  for offer in [11, 12, 13, 14, 15].reversed() {
    expect day.offer()?.last() == offer
    day.vote(false)
  }

  expect day.turns.map(turn => turn.shares[0]) == [45, 36, 27, 18, 9, 10]
  expect day.is_over() and day.winnings(:you) == 10
}

test "what gardeners expect from waiting is what they then get" (sketch: Sketch) {
  cliff = sketch.cliff(seat: 0)
  if cliff.is_last_ledge() { return }
  var day = Day(cliff)
  day.propose([cliff.water()] + List.filled(cliff.ledges.size - 1, 0))
  if day.turns.size > 1 {
    expect day.turns.size == 2
    expect [0] + day.turns[1].shares == reasoning.expectations(cliff)
  }
}

test "waiting pays what was expected after any number of falls" (sketch: Sketch) {
  // The person is on the lowest ledge, with enough votes to send the water down each time.
  votes: List<Votes> = List.filled(sketch.count - 1, 1) + [6]
  cliff = cliff_of(votes, sketch.cliff().ledges.map(ledge => ledge.water), seat: sketch.count - 1)
  var day = Day(cliff)
  while not day.is_over() {
    expected = reasoning.expectations(day.cliff())
    day.vote(false)
    var settled = copy day
    if not settled.is_over() { settled.vote(true) }
    expect settled.is_over()
    expect settled.turns.last()?.shares == expected[1..]
  }
}

test "a person who picks another majority that's as cheap pays another gardener" {
  var day = Day(cliff_of([1, 6, 4, 1, 1], [50, 40, 30, 20, 10], seat: 1), guess: [50, 0, 0, 0, 0])
  expect reasoning.expectations(day.dawn) == [0, 39, 0, 1, 0]
  day.vote(false)
  day.propose([39, 0, 0, 1])
  expect day.is_over() and day.winnings(:you) == 39
}

// Tries every move that the person has, to the end of the day.
fn most_by_any_play(day: Day) -> Int {
  if day.is_over() { return day.winnings(:you) }
  var most = 0
  if day.offer() is none {
    for shares in divisions(day.cliff().water(), day.cliff().ledges.size) {
      var next = day
      next.propose(shares)
      most = max(most, most_by_any_play(next))
    }
  } else {
    for accept in [true, false] {
      var next = day
      next.vote(accept)
      most = max(most, most_by_any_play(next))
    }
  }

  most
}

test "the day's best is the most that any play wins" {
  cliff = cliff_of([each(1, 3), each(1..=3), each(1..=3), 2], [22, 15, 9, 3], seat: each(0..4))
  opening: List<Measures> = each([22, 0, 0, 0], [4, 6, 6, 6], [11, 10, 1, 0], [17, 0, 1, 4])
  day = if cliff.proposer() == :you { Day(cliff) } else { Day(cliff, guess: opening) }
  expect day.best_winnings() == most_by_any_play(day)
}

test "each person below the proposer votes in turn, even once the result is certain" {
  var day = Day(named_cliff("Ann Bo Dill* Cy", [9, 1, 1, 1], [40, 30, 20, 10]))
  day.propose([37, 1, 0, 2])
  expect day.offer() == [37, 1, 0, 2] and day.voter() == :person("Bo")
  day.vote(false)
  expect day.turns.is_empty() and day.voter() == :person("Cy")
  day.vote(true)
  expect day.is_over() and day.turns[0].ayes == [true, false, false, true]
  expect day.dawn.gardeners().map(gardener => day.winnings(gardener)) == [37, 1, 0, 2]
}

test "after a fall, those still in reach vote afresh" {
  var day = Day(named_cliff("Dill* Ann Bo Cy", [1, 1, 1, 9], [40, 30, 20, 10]))
  for accept in [true, true, false] { day.vote(accept) }
  expect day.turns.size == 1 and day.offer() is none
  day.propose([30, 0, 0])
  expect day.voter() == :person("Bo")
  for accept in [false, true] { day.vote(accept) }
  expect day.is_over() and day.turns[1].ayes == [true, false, true]
}

test "moves are taken back from the last, and each leaves the day as it was before" {
  unplayed = Day(named_cliff("Ann Bo Dill* Cy Di", [1, 1, 1, 1, 1], [50, 40, 30, 20, 10]))
  var proposed = copy unplayed
  proposed.propose([50, 0, 0, 0, 0])
  var voted = copy proposed
  voted.vote(each(true, false))
  var day = copy voted
  day.vote(each(true, false))

  expect day.take_back() == :vote(:person("Cy")) and day == voted
  expect day.take_back() == :vote(:person("Bo")) and day == proposed
  expect day.take_back() == :proposal(:person("Ann")) and day == unplayed
  expect day.take_back() is none and day == unplayed
}

test "a computer's proposal is never taken back" {
  unplayed = Day(named_cliff("Dill* Ann Bo", [3, 4, 6], [39, 30, 20]))
  var day = copy unplayed
  day.vote(true)
  expect day.take_back() == :vote(:person("Ann"))
  expect day.take_back() is none and day == unplayed and day.offer() == [29, 10, 0]
}

test "votes that have been shown are never taken back" {
  names = each("Ann Bo Cy", "Ann Dill* Cy", "Fern* Bo Cy", "Fern* Dill* Cy")
  var day = Day(named_cliff(names, [1, 2, 4], [30, 20, 10]))
  if day.offer() is none { day.propose([30, 0, 0]) }
  while day.turns.is_empty() { day.vote(false) }
  fallen = day
  expect day.take_back() is none and day == fallen
}
