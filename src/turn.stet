// One proposal and the vote on it.
import ./cliff { Cliff, Measures }
import ./reasoning

// Each list has an item for each gardener in reach, so the proposer's is first.
pub type Turn {
  pub readonly cliff: Cliff,
  pub readonly shares: List<Measures>,
  pub readonly ayes: List<Bool>,
}
  claim @shares.size == @cliff.ledges.size and @ayes.size == @cliff.ledges.size
  claim @shares.sum() == @cliff.ledges[0].water
  claim @ayes[0]
  // A computer gardener accepts more than it expects from waiting, and refuses anything else.
  claim every at in 1..@ayes.size {
    if @cliff.ledges[at].gardener != :you {
      @ayes[at] == (@shares[at] > reasoning.expectations(@cliff)[at])
    }
  }

// Puts the shares to the vote. `you_accept` only counts if the person is below the proposer.
pub fn Turn.new(cliff: Cliff, shares: [Measures], you_accept: Bool) -> Turn {
  require cliff.is_divided_by(shares)
  claim result.cliff == cliff and result.shares == shares
  claim every at in 1..shares.size {
    if cliff.ledges[at].gardener == :you { result.ayes[at] == you_accept }
  }

  expected = reasoning.expectations(cliff)
  ayes = List.filled_by(shares.size, at => {
    if at == 0 {
      true
    } else if cliff.ledges[at].gardener == :you {
      you_accept
    } else {
      reasoning.accepts(shares[at], expected[at])
    }
  })

  Turn { cliff, shares, ayes }
}

// The votes of the first `count` gardeners in reach who are on this side.
spec fn Turn.votes_on(self, side: Bool, count: Int) -> Int {
  if count <= 0 or count > @ayes.size { return 0 }
  last = if @ayes[count - 1] == side { @cliff.ledges[count - 1].votes } else { 0 }
  @votes_on(side, count - 1) + last
}

// Returns the votes for the proposal if `side` is true, and otherwise those against it.
pub fn Turn.tally(self, side: Bool) -> Int {
  claim result == @votes_on(side, @ayes.size)

  var total = 0
  for at, aye in @ayes {
    invariant total == @votes_on(side, at)

    if aye == side { total += @cliff.ledges[at].votes }
  }

  total
}

pub fn Turn.is_passed(self) -> Bool {
  claim result == (@votes_on(true, @ayes.size) > @votes_on(false, @ayes.size))

  @tally(true) > @tally(false)
}
