// One waterfall, from the top ledge until a proposal passes. A person's `propose` or `vote` goes
// into the poll. Once all have voted, the poll becomes a turn, and computers play on from there.
part specs/day, proofs/day

import ./cliff { Cliff, Gardener, Ledge, Measures }
import ./reasoning
import ./turn { Turn }

// A day only ever waits for a person, since computers play on by themselves.
pub type Day {
  pub readonly dawn: Cliff,               // the whole cliff
  pub readonly opening: List<Measures>?,  // what a computer on top proposes, or none if a person is
  pub readonly turns: List<Turn>,
  poll: Poll = Poll {},
}
  claim (@opening is none) == @dawn.proposer().is_person()
  claim if @opening is some(shares) { @dawn.is_divided_by(shares) }
  claim @turns.size <= @dawn.ledges.size
  // Each turn is one ledge lower than the one before, and has lost just the gardeners above it.
  claim every at, turn in @turns { turn.cliff.ledges == @dawn.ledges[at..] }
  // The water only falls after a rejection.
  claim every at in 1..@turns.size { not @turns[at - 1].is_passed() }
  // It never falls off the last ledge.
  claim if @turns.size == @dawn.ledges.size { @turns[@turns.size - 1].is_passed() }
  // A computer proposes the opening on the top ledge, and its best shares on every other.
  claim every at, turn in @turns {
    if turn.cliff.proposer() is :computer(_) {
      if at == 0 {
        turn.shares == @opening
      } else {
        turn.shares == reasoning.best_shares(turn.cliff)
      }
    }
  }
  // Shares that wait for votes are from a person at the water, and divide all of it.
  claim if @poll.proposed is some(shares) {
    @turns.size < @dawn.ledges.size
      and @dawn.ledges[@turns.size].gardener.is_person()
      and shares.size == @dawn.ledges.size - @turns.size
      and shares.sum() == @dawn.ledges[@turns.size].water
  }
  // Nobody votes before there's a proposal.
  claim if @poll.proposed is none and not @poll.votes.is_empty() {
    @turns.size < @dawn.ledges.size and @dawn.ledges[@turns.size].gardener is :computer(_)
  }

// What people have said so far on the water's ledge. It stays private until it becomes a turn, so
// that no screen can show a vote before all are cast.
data Poll {
  proposed: List<Measures>? = none,  // the shares, if a person proposed them
  votes: List<Vote> = [],            // in the order that they were cast
}

data Vote { voter: Gardener, accept: Bool }

fn Poll.vote_of(self, gardener: Gardener) -> Bool? {
  @votes.first_where(vote => vote.voter == gardener)?.accept
}

// Who made a move, and of which kind. It leaves out how they voted, which is still private.
pub type Move = proposal(Gardener) | vote(Gardener)

// A computer on the top ledge opens with `guess` if there is one, and else with its best shares.
pub fn Day.new(dawn: Cliff, guess: [Measures]? = none) -> Day {
  require if guess is some(shares) {
    not dawn.proposer().is_person() and dawn.is_divided_by(shares)
  }

  claim result.dawn == dawn and result.has_played_on(0)
  claim if guess is none { result.has_no_guess() } else { result.opening == guess }

  opening: List<Measures>? = match guess {
    some(shares) => copy shares
    none if dawn.proposer().is_person() => none
    none => reasoning.best_shares(dawn)
  }

  var day = Day { dawn, opening, turns: [] }
  day.play_on()
  day
}

pub fn Day.propose(edit self, shares: [Measures]) {
  require not @is_over()
  proved require @awaits_shares(), @cliff().is_divided_by(shares)
  claim @is_a_proposal_after(old self) and @shares_in((old @turns).size) == shares
  claim if @turns.size == (old @turns).size { (old self).is_a_move_back_from(self) }

  @poll.proposed = copy shares
  if @voter() is none { @count_votes() }
}

// Casts the vote of the person who's being asked.
pub fn Day.vote(edit self, accept: Bool) {
  require not @is_over()
  proved require not @awaits_shares()
  claim @is_a_vote_after(old self, accept)
  claim if @turns.size == (old @turns).size { (old self).is_a_move_back_from(self) }

  voter = @voter() else panic("an offer only waits for a person's vote")
  @poll.votes.push(Vote { voter, accept })
  if @voter() is none { @count_votes() }
}

fn Day.count_votes(edit self) {
  require not @is_over()
  proved require @voter() is none
  claim @turns.size > (old @turns).size and @follows(old self)
  claim @shares_in((old @turns).size) == (old self).offer()
  claim every seat in 1..@dawn.ledges.size {
    @vote_in((old @turns).size, seat) == (old self).vote_in((old @turns).size, seat)
  }

  shares = @offer() else panic("there's an offer")
  cliff = @cliff()
  backers = cliff.gardeners().filter(gardener => @poll.vote_of(gardener) == true)
  turn = Turn(cliff, shares, backers)
  @poll = Poll {}
  @turns.push(turn)
  @play_on()
}

// Plays every turn in which no person has a choice to make.
fn Day.play_on(edit self) {
  proved require @poll == Poll {}
  claim @dawn == old @dawn and @opening == old @opening
  claim @turns.size >= (old @turns).size and @turns[..(old @turns).size] == old @turns
  claim @has_played_on((old @turns).size)
  claim terminates

  while not @is_over() and not @cliff().needs_a_person() {
    decreases @dawn.ledges.size - @turns.size

    // With no offer, this is a person alone on the last ledge, who takes what's left unasked.
    shares = @offer() else [@cliff().water()]
    @turns.push(Turn(@cliff(), shares, []))
  }
}

// Takes back the last move on the water's ledge, or returns none if no person has made one there.
// Moves on higher ledges stand: their votes have been shown, so nobody could be asked again fairly.
pub fn Day.take_back(edit self) -> Move? {
  require not @is_over()
  claim (result is none) == not (old self).has_an_open_move()
  claim if result is none { identical(self, old self) } else { @is_a_move_back_from(old self) }

  // Nobody gets to vote again on a proposal whose votes have been shown.
  claim @turns == old @turns

  // Only a person's proposal is withdrawn.
  claim if @cliff().proposer() is :computer(_) { @offer() == (old self).offer() }

  if @poll.votes.pop() is some(vote) { return :vote(vote.voter) }
  if @poll.proposed is none { return none }
  @poll.proposed = none
  :proposal(@cliff().proposer())
}

pub fn Day.is_over(self) -> Bool {
  claim result == any turn in @turns { turn.is_passed() }

  // So no day has more proposals than ledges.
  claim result or @turns.size < @dawn.ledges.size

  @turns.last() is some(turn) and turn.is_passed()
}

// Returns what's still in reach.
pub fn Day.cliff(self) -> Cliff {
  require not @is_over()
  claim result.ledges == @dawn.ledges[@turns.size..]

  Cliff { ledges: copy @dawn.ledges[@turns.size..] }
}

// Says whether a person has yet to propose. If not, the day awaits a vote.
pub fn Day.awaits_shares(self) -> Bool {
  require not @is_over()
  claim result == (@offer() is none)

  @dawn.ledges[@turns.size].gardener.is_person() and @poll.proposed is none
}

// Returns the proposal that people have to vote on, or none if a person has yet to make it.
pub fn Day.offer(self) -> List<Measures>? {
  require not @is_over()
  claim (result is none) == (@cliff().proposer().is_person() and @poll.proposed is none)
  claim if result is some(shares) { @cliff().is_divided_by(shares) }

  if @cliff().proposer().is_person() { return @poll.proposed }
  if @turns.is_empty() { @opening } else { reasoning.best_shares(@cliff()) }
}

// Returns the highest person below the proposer who has yet to vote on its shares.
pub fn Day.voter(self) -> Gardener? {
  require not @is_over()
  claim (result is none) == every seat in 1..@cliff().ledges.size { not @owes_a_vote(seat) }
  claim every seat in 1..@cliff().ledges.size {
    (result == @cliff().ledges[seat].gardener)
      == (@owes_a_vote(seat) and every above in 1..seat { not @owes_a_vote(above) })
  }

  for ledge in @dawn.ledges[@turns.size + 1..] {
    if ledge.gardener.is_person() and @poll.vote_of(ledge.gardener) is none {
      return ledge.gardener
    }
  }

  none
}

// Returns a gardener's share of the water, which is nothing if they were left above it.
pub fn Day.winnings(self, gardener: Gardener) -> Measures {
  require @is_over()
  claim every turn in @turns {
    if turn.is_passed() { result == turn.share_of(gardener) }
  }

  turn = @turns[@turns.size - 1]
  if turn.cliff.seat_of(gardener) is some(seat) { turn.shares[seat] } else { 0 }
}

// Returns the day's "best", which is the most that the person could win from this day of a week.
pub fn Day.best_winnings(self) -> Measures {
  claim never panics except ["deep recursion"]

  seat = @dawn.seat_of(:you) else return 0
  opening = @opening else return reasoning.best_shares(@dawn)[seat]

  waiting = reasoning.expectations(@dawn)[seat]
  if_accepted = if Turn(@dawn, opening, [:you]).is_passed() { opening[seat] } else { waiting }
  if_refused = if Turn(@dawn, opening, []).is_passed() { opening[seat] } else { waiting }
  max(if_accepted, if_refused)
}
