// The terms that claims about a day use. None of this runs.
part of day

// Says whether a person has a proposal to make or a vote to cast, with these ledges in reach.
spec fn is_a_persons_move(ledges: [Ledge]) -> Bool {
  ledges.size > 1 and any ledge in ledges { ledge.gardener is not :computer(_) }
}

// Says whether the day has played on from turn `first` to its end or a person's next move, and
// has made no move for anyone on the way.
spec fn Day.has_played_on(self, first: Int) -> Bool {
  (@is_over() or is_a_persons_move(@dawn.ledges[@turns.size..]))
    and @poll == Poll {}
    and every at, turn in @turns {
      if at >= first { not is_a_persons_move(turn.cliff.ledges) }
    }
}

// Says whether a computer on the top ledge opens with its best shares.
pub spec fn Day.has_no_guess(self) -> Bool {
  if @opening is some(shares) { shares == reasoning.best_shares(@dawn) }
}

// Says whether nobody has made a move yet.
pub spec fn Day.is_unplayed(self) -> Bool { @turns.is_empty() and @poll == Poll {} }

// Says whether this is the day `before`, in which at most the turn that it was at has been played.
spec fn Day.follows(self, before: Day) -> Bool {
  @dawn == before.dawn
    and @opening == before.opening
    and @turns.size >= before.turns.size
    and @turns[..before.turns.size] == before.turns
    and if @turns.size == before.turns.size {
      not @is_over() and @voter() is not none
    } else {
      @has_played_on(before.turns.size + 1)
    }
}

// The shares of turn `at`, whether or not all have voted on them.
pub spec fn Day.shares_in(self, at: Int) -> List<Measures>? {
  if 0 <= at < @turns.size { return @turns[at].shares }
  if at == @turns.size and not @is_over() { @offer() } else { none }
}

// The vote in turn `at` of the person who stands `seat` ledges below its proposer, if it's cast.
pub spec fn Day.vote_in(self, at: Int, seat: Int) -> Bool? {
  if at < 0 or at > @turns.size or seat < 1 or at + seat >= @dawn.ledges.size { return none }
  gardener = @dawn.ledges[at + seat].gardener
  if gardener is :computer(_) { return none }
  if at < @turns.size { @turns[at].ayes[seat] } else { @poll.vote_of(gardener) }
}

// Says whether the gardener `seat` ledges below the water is a person who has yet to vote.
spec fn Day.owes_a_vote(self, seat: Int) -> Bool {
  0 < seat < @dawn.ledges.size - @turns.size
    and @dawn.ledges[@turns.size + seat].gardener is not :computer(_)
    and @vote_in(@turns.size, seat) is none
}

// Says whether this is the day `before`, after its proposer has spoken and nobody else.
pub spec fn Day.is_a_proposal_after(self, before: Day) -> Bool {
  @follows(before)
    and @shares_in(before.turns.size) is not none
    and every seat in 1..@dawn.ledges.size {
      @vote_in(before.turns.size, seat) == before.vote_in(before.turns.size, seat)
    }
}

// Says whether this is the day `before`, after the person who was asked has cast this vote on its
// offer. Earlier votes stand, and nobody else has voted.
pub spec fn Day.is_a_vote_after(self, before: Day, accept: Bool) -> Bool {
  not before.is_over()
    and before.voter() is some(voter)
    and @follows(before)
    and @shares_in(before.turns.size) == before.offer()
    and every seat in 1..@dawn.ledges.size - before.turns.size {
      if @dawn.ledges[before.turns.size + seat].gardener == voter {
        @vote_in(before.turns.size, seat) == accept
      } else {
        @vote_in(before.turns.size, seat) == before.vote_in(before.turns.size, seat)
      }
    }
}

// Says whether a person has made a move on the water's ledge.
pub spec fn Day.has_an_open_move(self) -> Bool { @poll != Poll {} }

// Says whether this is the day `before`, without the last move on the water's ledge.
pub spec fn Day.is_a_move_back_from(self, before: Day) -> Bool {
  votes = before.poll.votes
  before.has_an_open_move()
    and @dawn == before.dawn
    and @opening == before.opening
    and @turns == before.turns
    and if votes.is_empty() {
      @poll == Poll {}
    } else {
      @poll.proposed == before.poll.proposed and @poll.votes == votes[..votes.size - 1]
    }
}
