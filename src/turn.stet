// One proposal and the vote on it.
import ./cliff { Cliff, Gardener, Measures }
import ./coalition { votes_won }
import ./reasoning

// Each list has an item for each gardener in reach, so the proposer's is first.
pub type Turn {
  pub readonly cliff: Cliff,
  pub readonly shares: List<Measures>,
  pub readonly ayes: List<Bool>,
}
  // As a `where`, this takes the guard out of `tally`, and so lets a build drop each proved
  // `require` that would count the votes again.
  where ayes.size == cliff.ledges.size
  claim @shares.size == @cliff.ledges.size
  claim @shares.sum() == @cliff.ledges[0].water
  claim @ayes[0]
  // A computer gardener accepts more than it expects from waiting, and refuses anything else.
  claim every at in 1..@ayes.size {
    if @cliff.ledges[at].gardener is :computer(_) {
      @ayes[at] == (@shares[at] > reasoning.expectations(@cliff)[at])
    }
  }

// Puts the shares to the vote. `backers` are the people below the proposer who accept them.
pub fn Turn.new(cliff: Cliff, shares: [Measures], backers: [Gardener]) -> Turn {
  require cliff.is_divided_by(shares)
  claim result.cliff == cliff and result.shares == shares
  claim every at in 1..shares.size {
    if cliff.ledges[at].gardener is not :computer(_) {
      result.ayes[at] == backers.has(cliff.ledges[at].gardener)
    }
  }

  expected = reasoning.expectations(cliff)
  ayes = List.filled_by(shares.size, at => {
    if at == 0 {
      true
    } else if cliff.ledges[at].gardener.is_person() {
      backers.has(cliff.ledges[at].gardener)
    } else {
      reasoning.accepts(shares[at], expected[at])
    }
  })

  Turn { cliff, shares, ayes }
}

// Returns the turn as it would be if this person had voted the other way, and nobody else had.
pub fn Turn.with_vote_changed(self, seat: Size) -> Turn {
  require 0 < seat < @ayes.size, @cliff.ledges[seat].gardener.is_person()
  claim result.cliff == @cliff and result.shares == @shares
  claim every at, aye in result.ayes { (aye == @ayes[at]) == (at != seat) }

  var ayes = @ayes
  ayes[seat] = not ayes[seat]
  Turn { ..self, ayes }
}

// What the shares give this gardener, which is nothing if it's out of reach.
pub spec fn Turn.share_of(self, gardener: Gardener) -> Int {
  claim every seat, ledge in @cliff.ledges {
    if ledge.gardener == gardener { result == @shares[seat] }
  }

  if @cliff.seat_of(gardener) is some(seat) { @shares[seat] } else { 0 }
}

// The votes on this side, from `seat` down.
spec fn Turn.votes_on(self, side: Bool, seat: Int) -> Int {
  if seat < 0 or seat >= @ayes.size { return 0 }
  here = if @ayes[seat] == side { @cliff.ledges[seat].votes } else { 0 }
  here + @votes_on(side, seat + 1)
}

// Returns the votes for the proposal if `side` is true, and otherwise those against it.
pub fn Turn.tally(self, side: Bool) -> Int {
  claim result == @votes_on(side, 0)

  var total = 0
  for at, aye in @ayes {
    if aye == side { total += @cliff.ledges[at].votes }
  }

  total
}

pub fn Turn.is_passed(self) -> Bool {
  claim result == (2 * @votes_on(true, 0) > @cliff.total_votes())

  proof everyone_votes(self, 0)
  @tally(true) > @tally(false)
}

proof fn everyone_votes(turn: Turn, seat: Int) {
  require 0 <= seat <= turn.ayes.size
  claim turn.votes_on(true, seat) + turn.votes_on(false, seat)
    == turn.cliff.ledges[seat..].sum(ledge => ledge.votes)

  if seat < turn.ayes.size { everyone_votes(turn, seat + 1) }
}

// The best shares pass, and no shares that pass leave their proposer more. That supposes that each
// person who has a vote uses it as a computer would.
pub proof fn best_shares_are_best(turn: Turn, expected: [Measures], best: [Measures]) {
  require expected == reasoning.expectations(turn.cliff), best == reasoning.best_shares(turn.cliff)
  require expected.size == turn.ayes.size
  require every at in 1..turn.ayes.size { turn.ayes[at] == (turn.shares[at] > expected[at]) }
  claim if turn.shares == best { turn.is_passed() }
  claim if turn.is_passed() { turn.shares[0] <= best[0] }

  sellers = reasoning.sellers(turn.cliff, expected[1..])
  needed = turn.cliff.majority() - turn.cliff.ledges[0].votes
  ayes_are_bought(turn, sellers, 1)
  if turn.is_passed() {
    coalition.nothing_is_cheaper(sellers, needed, turn.shares[1..])
  }
}

proof fn ayes_are_bought(turn: Turn, sellers: [coalition.Seller], seat: Int) {
  require 1 <= seat <= turn.ayes.size, sellers.size == turn.ayes.size - 1
  require every at in 1..turn.ayes.size {
    sellers[at - 1].votes == turn.cliff.ledges[at].votes
      and turn.ayes[at] == (turn.shares[at] >= sellers[at - 1].price)
  }

  claim turn.votes_on(true, seat) == votes_won(sellers[seat - 1..], turn.shares[seat..])

  if seat < turn.ayes.size { ayes_are_bought(turn, sellers, seat + 1) }
}

// The best shares pass however people vote, unless one refuses more than they expect.
pub proof fn best_shares_pass(turn: Turn, expected: [Measures]) {
  require expected == reasoning.expectations(turn.cliff), expected.size == turn.ayes.size
  require turn.shares == reasoning.best_shares(turn.cliff)
  require every seat in 1..turn.ayes.size {
    if turn.cliff.ledges[seat].gardener.is_person() and turn.shares[seat] > expected[seat] {
      turn.ayes[seat]
    }
  }

  claim turn.is_passed()

  outbidding_passes(turn, expected[1..])
}

// Shares that outbid `waiting` pass, if those who are offered more than that are for them.
pub proof fn outbidding_passes(turn: Turn, waiting: [Measures]) {
  require waiting.size == turn.ayes.size - 1, reasoning.outbid(turn.cliff, waiting) == turn.shares
  require every at in 1..turn.ayes.size { turn.ayes[at] or turn.shares[at] <= waiting[at - 1] }
  claim turn.is_passed()

  bought_votes_are_ayes(turn, reasoning.sellers(turn.cliff, waiting), 1)
}

proof fn bought_votes_are_ayes(turn: Turn, sellers: [coalition.Seller], seat: Int) {
  require 1 <= seat <= turn.ayes.size, sellers.size == turn.ayes.size - 1
  require every at in 1..turn.ayes.size {
    sellers[at - 1].votes == turn.cliff.ledges[at].votes
      and (turn.ayes[at] or turn.shares[at] < sellers[at - 1].price)
  }

  claim turn.votes_on(true, seat) >= votes_won(sellers[seat - 1..], turn.shares[seat..])

  if seat < turn.ayes.size { bought_votes_are_ayes(turn, sellers, seat + 1) }
}

// A proposal that passes would still pass if more gardeners were for it.
pub proof fn more_ayes_still_pass(fewer: Turn, more: Turn) {
  require fewer.cliff == more.cliff
  require every at, aye in fewer.ayes {
    if aye { more.ayes[at] }
  }

  claim if fewer.is_passed() { more.is_passed() }
}
