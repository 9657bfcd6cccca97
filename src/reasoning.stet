// How computer gardeners think: backward from the last ledge, where one gardener takes all that's
// left, to what each can expect from waiting, and so to the price of each vote.
import ./cliff { Cliff, Measures }
import ./coalition { Seller }

// Says how a computer gardener votes on someone else's proposal.
pub fn accepts(share: Measures, expected: Measures) -> Bool { share > expected }

// Returns the least that wins over a gardener who expects this much from waiting.
pub fn price(expected: Measures) -> Measures {
  claim every share: Measures { accepts(share, expected) == (share >= result) }

  expected + 1
}

// `waiting` has what each gardener below the proposer expects if the water falls.
pub fn sellers(cliff: Cliff, waiting: [Measures]) -> List<Seller> {
  require waiting.size == cliff.ledges.size - 1

  List.filled_by(waiting.size, at => Seller {
    votes: cliff.ledges[at + 1].votes,
    price: price(waiting[at]),
  })
}

// Returns the shares that buy a majority most cheaply from gardeners who expect `waiting`, and
// leave the rest to the proposer. Returns none if there's too little water for that.
pub fn outbid(cliff: Cliff, waiting: [Measures]) -> List<Measures>? {
  require waiting.size == cliff.ledges.size - 1
  claim if result is some(shares) { cliff.is_divided_by(shares) }

  // Each gardener below is offered its exact price or nothing.
  claim if result is some(shares) {
    every at in 1..shares.size { shares[at] == 0 or shares[at] == waiting[at - 1] + 1 }
  }

  needed = cliff.majority() - cliff.ledges[0].votes
  payments = coalition.cheapest(sellers(cliff, waiting), needed)
    else panic("all of the votes make a majority")
  kept = try Measures.of(cliff.water() - payments.sum())
  [kept] + payments
}

// Returns the proposal that passes and leaves its proposer the most.
pub fn best_shares(cliff: Cliff) -> List<Measures> {
  claim cliff.is_divided_by(result)
  claim outbid(cliff, expectations(cliff)[1..]) == result

  // A proposer can always afford a majority. The recursion goes one level deep for each ledge.
  claim never panics except ["deep recursion"]
  claim terminates
  decreases cliff.ledges.size

  waiting: List<Measures> = if cliff.is_last_ledge() { [] } else { best_shares(cliff.below()) }

  // Buying every vote would cost the next ledge's water and one more each, which a drop covers.
  proof prices_add_up(sellers(cliff, waiting), waiting)
  prove waiting.sum() + waiting.size <= cliff.water()
  outbid(cliff, waiting) else panic("a drop evaporates enough to outbid the next ledge")
}

proof fn prices_add_up(sellers: [Seller], waiting: [Measures]) {
  require sellers.size == waiting.size
  require every at, seller in sellers { seller.price == waiting[at] + 1 }
  claim sellers.sum(seller => seller.price) == waiting.sum() + waiting.size

  if sellers.size > 0 { prices_add_up(sellers[1..], waiting[1..]) }
}

// Returns what each gardener in reach expects from waiting. The proposer would be left above.
pub fn expectations(cliff: Cliff) -> List<Measures> {
  claim result.size == cliff.ledges.size
  claim never panics except ["deep recursion"]
  claim terminates

  if cliff.is_last_ledge() { [0] } else { [0] + best_shares(cliff.below()) }
}

// Only votes and water count, so a person is priced just as a computer on that ledge would be.
pub proof fn names_change_nothing(one: Cliff, other: Cliff) {
  require one.ledges.size == other.ledges.size
  require every at, ledge in one.ledges {
    ledge.votes == other.ledges[at].votes and ledge.water == other.ledges[at].water
  }

  claim best_shares(one) == best_shares(other)
  decreases one.ledges.size

  if one.ledges.size > 1 { names_change_nothing(one.below(), other.below()) }
  prove expectations(one) == expectations(other)
  prove one.total_votes() == other.total_votes()
  prove sellers(one, expectations(one)[1..]) == sellers(other, expectations(other)[1..])
}
