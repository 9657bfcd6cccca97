import ./helpers { Sketch, cliff_of }

test "half of the votes isn't a majority" {
  expect cliff_of([2, 2], [20, 10]).majority() == 3
  expect cliff_of([2, 3], [20, 10]).majority() == 3
  expect cliff_of([1], [10]).majority() == 1
}

test "a fall leaves the proposer out of reach, with their votes" {
  below = cliff_of([5, 1, 2], [30, 20, 10], seat: 0).below()
  expect below.seat_of(:you) is none
  expect below.proposer() == :computer("Briar")
  expect below.water() == 20
  expect below.majority() == 2
}

test "shares divide exactly the water, among exactly those in reach" {
  cliff = cliff_of([1, 1, 1], [30, 20, 10])
  expect cliff.is_divided_by([29, 0, 1])
  expect not cliff.is_divided_by([28, 0, 1])
  expect not cliff.is_divided_by([30, 0, 1])
  expect not cliff.is_divided_by([29, 1])
  expect not cliff.below().is_divided_by([1, 19, 0])
}

test "the water shrinks all the way down" (sketch: Sketch) {
  var cliff = sketch.cliff()
  while not cliff.is_last_ledge() {
    expect cliff.below().water() < cliff.water()
    cliff = cliff.below()
  }
}
