fn sellers_of(pairs: [(Votes, Measures)]) -> List<Seller> {
  pairs.map(((votes, price)) => Seller { votes, price })
}

test "two small gardeners can be cheaper than one large one" {
  expect cheapest(sellers_of([(4, 9), (2, 3), (2, 4)]), 4) == [0, 3, 4]
}

test "the best price for each vote isn't always the cheapest coalition" {
  expect cheapest(sellers_of([(6, 6), (1, 2)]), 1) == [0, 2]
}

test "a tie goes to the earlier seller" {
  expect cheapest(sellers_of([(1, 5), (2, 5), (3, 5)]), 1) == [5, 0, 0]
  expect cheapest(sellers_of([(1, 2), (2, 4), (1, 2)]), 2) == [2, 0, 2]
}

test "nobody is paid if no votes are needed, and missing votes can't be bought" {
  expect cheapest(sellers_of([(1, 5), (2, 5)]), 0) == [0, 0]
  expect cheapest(sellers_of([(1, 5), (2, 5)]), 4) is none
  expect cheapest([], 1) is none
}

type Needed = Int where -2 <= it <= 502

test "costs the same as the best of every subset" (sellers: [Seller; 5], needed: Needed) {
  var costs = List<Int>()
  for subset in 0..32 {
    var votes = 0, cost = 0
    for at, seller in sellers {
      if ((subset >> at) & 1) == 1 {
        votes += seller.votes
        cost += seller.price
      }
    }

    if votes >= needed { costs.push(cost) }
  }

  expect cheapest(sellers, needed).map(payments => payments.sum()) == costs.min()
}
