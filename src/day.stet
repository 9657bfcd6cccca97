// One waterfall, from the top ledge until a proposal passes.
part proofs/day

import ./cliff { Cliff, Ledge, Measures }
import ./reasoning
import ./turn { Turn }

// A day only ever waits for the person, since computers play on by themselves.
pub type Day {
  pub readonly dawn: Cliff,  // the whole cliff
  opening: List<Measures>,   // what a computer on the top ledge proposes
  pub readonly turns: List<Turn>,
}
  claim @dawn.is_divided_by(@opening)
  claim @turns.size <= @dawn.ledges.size
  // Each turn is one ledge lower than the one before, and has lost just the gardeners above it.
  claim every at, turn in @turns { turn.cliff.ledges == @dawn.ledges[at..] }
  // The water only falls after a rejection.
  claim every at in 1..@turns.size { not @turns[at - 1].is_passed() }
  // It never falls off the last ledge.
  claim if @turns.size == @dawn.ledges.size { @turns[@turns.size - 1].is_passed() }
  // A computer proposes the opening on the top ledge, and its best shares on every other.
  claim every at, turn in @turns {
    if turn.cliff.proposer() != :you {
      turn.shares == if at == 0 { @opening } else { reasoning.best_shares(turn.cliff) }
    }
  }

// Says whether the person has a proposal to make or a vote to cast, with these ledges in reach.
spec fn is_your_move(ledges: [Ledge]) -> Bool {
  ledges.size > 1 and any ledge in ledges { ledge.gardener == :you }
}

// Says whether the day has played on from turn `first` to its end or the person's next move, and
// has made no move for them on the way.
spec fn Day.has_played_on(self, first: Int) -> Bool {
  (@is_over() or is_your_move(@dawn.ledges[@turns.size..])) and every at, turn in @turns {
    if at >= first { not is_your_move(turn.cliff.ledges) }
  }
}

// Says whether this is the day `before`, after exactly one move by the person.
pub spec fn Day.is_a_move_after(self, before: Day) -> Bool {
  @dawn == before.dawn
    and @opening == before.opening
    and @turns.size > before.turns.size
    and @turns[..before.turns.size] == before.turns
    and @has_played_on(before.turns.size + 1)
}

pub fn Day.new(dawn: Cliff, opening: [Measures]) -> Day {
  require dawn.is_divided_by(opening)
  claim result.dawn == dawn and result.opening == opening and result.has_played_on(0)

  var day = Day { dawn, opening, turns: [] }
  day.play_on()
  day
}

pub fn Day.is_over(self) -> Bool {
  claim result == any turn in @turns { turn.is_passed() }

  // So no day has more moves than ledges.
  claim result or @turns.size < @dawn.ledges.size

  @turns.last() is some(turn) and turn.is_passed()
}

// Returns what's still in reach.
pub fn Day.cliff(self) -> Cliff {
  require not @is_over()
  claim result.ledges == @dawn.ledges[@turns.size..]

  Cliff { ledges: copy @dawn.ledges[@turns.size..] }
}

// Returns the computer's proposal that the person has to vote on, or none if it's theirs to make.
pub fn Day.offer(self) -> List<Measures>? {
  require not @is_over()
  claim (result is none) == (@cliff().proposer() == :you)
  claim if result is some(shares) { @cliff().is_divided_by(shares) }

  if @cliff().proposer() == :you { return none }
  if @turns.is_empty() { @opening } else { reasoning.best_shares(@cliff()) }
}

pub fn Day.propose(edit self, shares: [Measures]) {
  require not @is_over(), @offer() is none
  proved require @cliff().is_divided_by(shares)
  claim @is_a_move_after(old self)
  claim @turns[(old @turns).size].shares == shares

  @turns.push(Turn(@cliff(), shares, true))
  @play_on()
}

pub fn Day.vote(edit self, accept: Bool) {
  require not @is_over(), @offer() is not none
  claim @is_a_move_after(old self)

  // The vote is on the shares that were offered, and the person's is the one that they gave.
  claim @turns[(old @turns).size].shares == (old self).offer()
  claim if (old self).cliff().seat_of(:you) is some(seat) {
    @turns[(old @turns).size].ayes[seat] == accept
  }

  shares = @offer() else panic("there's an offer")
  @turns.push(Turn(@cliff(), shares, accept))
  @play_on()
}

// Plays every turn in which the person has no choice to make.
fn Day.play_on(edit self) {
  claim @dawn == old @dawn and @opening == old @opening
  claim @turns.size >= (old @turns).size and @turns[..(old @turns).size] == old @turns
  claim @is_over() or @cliff().seat_of(:you) is not none
  claim @has_played_on((old @turns).size)
  claim terminates

  while not @is_over() and (@cliff().seat_of(:you) is none or @cliff().is_last_ledge()) {
    decreases @dawn.ledges.size - @turns.size

    shares = @offer() else [@cliff().water()]
    @turns.push(Turn(@cliff(), shares, true))
  }
}

// Returns the person's share of the water, which is nothing if they were left above it.
pub fn Day.winnings(self) -> Measures {
  require @is_over()
  claim every turn in @turns {
    if turn.is_passed() { result == turn.share_of(:you) }
  }

  turn = @turns[@turns.size - 1]
  if turn.cliff.seat_of(:you) is some(seat) { turn.shares[seat] } else { 0 }
}

// Returns the most that the person could win from this day.
pub fn Day.par(self) -> Measures {
  claim never panics except ["deep recursion"]

  seat = @dawn.seat_of(:you) else return 0
  if seat == 0 { return reasoning.best_shares(@dawn)[0] }

  waiting = reasoning.expectations(@dawn)[seat]
  if_accepted = if Turn(@dawn, @opening, true).is_passed() { @opening[seat] } else { waiting }
  if_refused = if Turn(@dawn, @opening, false).is_passed() { @opening[seat] } else { waiting }
  max(if_accepted, if_refused)
}
