// What's true of every day that can be played.
part of day

// Says whether the person does what the backward reasoning recommends, if they're in reach. As the
// proposer they offer the best shares, and as a voter they take the larger of offer and waiting.
spec fn is_best_play(turn: Turn) -> Bool {
  seat = turn.cliff.seat_of(:you) else return true
  if seat == 0 { return turn.shares == reasoning.best_shares(turn.cliff) }
  turn.ayes[seat] == (turn.shares[seat] > reasoning.expectations(turn.cliff)[seat])
}

// What a gardener expects from waiting is what it really gets. Once the water has fallen from
// ledge `at`, the next proposal passes and pays each just that, if the person plays their best.
pub proof fn waiting_pays_what_was_expected(day: Day, at: Size) {
  require at + 1 < day.turns.size, is_best_play(day.turns[at + 1])
  claim day.is_over() and day.turns.size == at + 2
  claim every seat, ledge in day.turns[at].cliff.ledges {
    day.turns[at + 1].share_of(ledge.gardener) == reasoning.expectations(day.turns[at].cliff)[seat]
  }

  next = day.turns[at + 1]
  prove next.cliff == day.turns[at].cliff.below()
  turn.best_shares_pass(next, reasoning.expectations(next.cliff))
}
