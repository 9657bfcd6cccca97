import ./helpers { Sketch, cliff_of, divisions, named_cliff }

test "votes are weighed, and not counted by heads" {
  turn = Turn(cliff_of([5, 1, 1, 1], [40, 30, 20, 10]), [40, 0, 0, 0], [])
  expect turn.ayes == [true, false, false, false]
  expect (turn.tally(true), turn.tally(false)) == (5, 3)
  expect turn.is_passed()
}

test "a tie is a rejection" {
  expect not Turn(cliff_of([2, 2], [24, 12]), [24, 0], []).is_passed()
}

test "a computer accepts one measure more than it expects, and nothing lower" {
  cliff = cliff_of([2, 2], [24, 12])
  expect Turn(cliff, [13, 11], []).ayes == [true, false]
  expect Turn(cliff, [12, 12], []).ayes == [true, false]
  expect Turn(cliff, [11, 13], []).ayes == [true, true]
}

test "the person votes as they like" {
  cliff = cliff_of([2, 2], [24, 12], seat: 1)
  expect Turn(cliff, [24, 0], [:you]).is_passed()
  expect not Turn(cliff, [0, 24], []).is_passed()
}

test "a person who's left above has no say" (you_accept: Bool) {
  below = cliff_of([6, 2, 2], [36, 24, 12], seat: 0).below()
  turn = Turn(below, [24, 0], if you_accept { [:you] } else { [] })
  expect (turn.tally(true), turn.tally(false)) == (2, 2)
}

test "the best shares pass" (sketch: Sketch) {
  cliff = sketch.cliff()
  expect Turn(cliff, reasoning.best_shares(cliff), []).is_passed()
}

test "no division of a small waterfall passes and keeps more than the best shares" {
  cliff = cliff_of([each(1..=4), each(1..=4), each(1..=4)], [16, 9, 3])
  passing = divisions(16, 3).filter(shares => Turn(cliff, shares, []).is_passed())
  expect reasoning.best_shares(cliff)[0] == passing.map(shares => shares[0]).max()
}

test "each person has a vote of their own, and a computer's can't be cast for it" {
  cliff = named_cliff("Ann Bo Cy Dill*", [1, 1, 1, 1], [40, 30, 20, 10])
  turn = Turn(cliff, [40, 0, 0, 0], [:person("Cy"), :computer("Dill")])
  expect turn.ayes == [true, false, true, false]
  expect turn.with_vote_changed(1).ayes == [true, true, true, false]
}
