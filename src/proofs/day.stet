// What's true of every day that can be played.
part of day

// Says whether each person in reach does what the backward reasoning recommends. The proposer
// offers the best shares, and a voter takes the larger of offer and waiting.
pub spec fn is_best_play(turn: Turn) -> Bool {
  every seat, ledge in turn.cliff.ledges {
    if ledge.gardener.is_person() {
      if seat == 0 {
        turn.shares == reasoning.best_shares(turn.cliff)
      } else {
        turn.ayes[seat] == (turn.shares[seat] > reasoning.expectations(turn.cliff)[seat])
      }
    }
  }
}

// What a gardener expects from waiting is what it really gets. Once the water has fallen from
// ledge `at`, the next proposal passes and pays each just that, if people play their best.
pub proof fn waiting_pays_what_was_expected(day: Day, at: Size) {
  require at + 1 < day.turns.size, is_best_play(day.turns[at + 1])
  claim day.is_over() and day.turns.size == at + 2
  claim every seat, ledge in day.turns[at].cliff.ledges {
    day.turns[at + 1].share_of(ledge.gardener) == reasoning.expectations(day.turns[at].cliff)[seat]
  }

  next = day.turns[at + 1]
  prove next.cliff == day.turns[at].cliff.below()
  turn.best_shares_pass(next, reasoning.expectations(next.cliff))
}

// In a week, no play wins more than the day's best, and the play that the backward reasoning
// recommends wins just that.
pub proof fn no_play_beats_the_best(day: Day) {
  require day.dawn.is_solo(), day.is_over()
  claim day.winnings(:you) <= day.best_winnings()
  claim if every turn in day.turns { is_best_play(turn) } {
    day.winnings(:you) == day.best_winnings()
  }

  if day.dawn.seat_of(:you) is some(seat) {
    if seat == 0 {
      best_shares_bound_winnings(day, 0, seat)
    } else {
      best_winnings_of_a_voter(day, seat, reasoning.expectations(day.dawn))
    }
  }
}

proof fn best_winnings_of_a_voter(day: Day, seat: Size, expected: [Measures]) {
  require day.dawn.is_solo(),
    day.is_over(),
    day.dawn.seat_of(:you) == seat,
    day.turns[0].cliff == day.dawn
  require expected == reasoning.expectations(day.dawn), 0 < seat < expected.size
  claim day.winnings(:you) <= day.best_winnings()
  claim if is_best_play(day.turns[0]) and (day.turns.size == 1 or is_best_play(day.turns[1])) {
    day.winnings(:you) == day.best_winnings()
  }

  vote_decides_the_opening(day.turns[0], seat)
  if day.turns.size > 1 {
    prove day.turns[1].cliff == day.dawn.below()
    best_shares_bound_winnings(day, 1, seat - 1)
    prove day.winnings(:you) <= expected[seat]
    prove if is_best_play(day.turns[1]) { day.winnings(:you) == expected[seat] }
  }
}

// A turn goes as `best_winnings` supposes that it would, and saying yes never sinks a proposal.
proof fn vote_decides_the_opening(first: Turn, seat: Size) {
  require first.cliff.is_solo(), first.cliff.seat_of(:you) == seat, seat > 0
  claim first.is_passed()
    == if first.ayes[seat] {
      Turn(first.cliff, first.shares, [:you]).is_passed()
    } else {
      Turn(first.cliff, first.shares, []).is_passed()
    }

  claim if Turn(first.cliff, first.shares, []).is_passed() {
    Turn(first.cliff, first.shares, [:you]).is_passed()
  }

  // The computers vote alike either way, so the person's yes only adds to the ayes.
  turn.more_ayes_still_pass(
    Turn(first.cliff, first.shares, []),
    Turn(first.cliff, first.shares, [:you]),
  )
}

// From a ledge whose proposer doesn't guess, the person in `seat` wins at most their part of its
// best shares, and the recommended play wins all of that.
proof fn best_shares_bound_winnings(day: Day, at: Size, seat: Size) {
  require day.dawn.is_solo(), day.is_over(), at < day.turns.size, at > 0 or seat == 0
  require day.turns[at].cliff.seat_of(:you) == seat
  claim day.winnings(:you) <= reasoning.best_shares(day.turns[at].cliff)[seat]
  claim if is_best_play(day.turns[at]) {
    day.winnings(:you) == reasoning.best_shares(day.turns[at].cliff)[seat]
  }

  decreases seat

  here = day.turns[at]
  expected = reasoning.expectations(here.cliff)
  if seat == 0 {
    turn.best_shares_are_best(here, expected, reasoning.best_shares(here.cliff))
  } else if here.ayes[seat] or here.shares[seat] <= expected[seat] {
    turn.best_shares_pass(here, expected)
  } else if at + 1 < day.turns.size {
    prove day.turns[at + 1].cliff == here.cliff.below()
    best_shares_bound_winnings(day, at + 1, seat - 1)
  }
}
