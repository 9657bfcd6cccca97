// What's true of every match that can be finished.
part of rounds

// The gardener who starts on ledge `start` stands on ledge `seat` in one round, and in no other.
pub proof fn everyone_stands_on_every_ledge_once(contest: Match, start: Size, seat: Size) {
  require contest.is_finished(), start < contest.cliff.ledges.size, seat < contest.cliff.ledges.size

  spec once = if seat <= start { start - seat } else { start - seat + contest.cliff.ledges.size }
  claim 0 <= once < contest.rounds.size
  claim every at, round in contest.rounds {
    (round.dawn.ledges[seat].gardener == contest.cliff.ledges[start].gardener) == (at == once)
  }
}

// If every person opens each round as a computer would, all tie with the top ledge's water.
pub proof fn best_play_ties(contest: Match, start: Size) {
  require contest.is_finished(), start < contest.cliff.ledges.size
  require every round in contest.rounds { day.is_best_play(round.turns[0]) }
  claim contest.total(contest.cliff.ledges[start].gardener) == contest.cliff.water()

  best_play_adds_up(contest, start, reasoning.best_shares(contest.cliff), contest.rounds.size)
}

// Round by round, a gardener collects the best shares of its own ledge and those above, and then
// those from the bottom up.
proof fn best_play_adds_up(contest: Match, start: Size, best: [Measures], count: Size) {
  require start < contest.cliff.ledges.size, count <= contest.rounds.size
  require best == reasoning.best_shares(contest.cliff), best.size == contest.cliff.ledges.size
  require every round in contest.rounds { day.is_best_play(round.turns[0]) }
  claim won(contest.rounds[..count], contest.cliff.ledges[start].gardener)
    == if count <= start + 1 {
      best[start + 1 - count..start + 1].sum()
    } else {
      best[..start + 1].sum() + best[best.size + start + 1 - count..].sum()
    }

  if count > 0 {
    best_play_adds_up(contest, start, best, count - 1)
    round = contest.rounds[count - 1]
    seat = if count <= start + 1 { start + 1 - count } else { best.size + start + 1 - count }
    reasoning.names_change_nothing(round.dawn, contest.cliff)
    best_play_passes_at_once(round)
    prove round.dawn.ledges[seat].gardener == contest.cliff.ledges[start].gardener
  }
}

proof fn best_play_passes_at_once(round: Day) {
  require round.is_over(), round.opening == reasoning.best_shares(round.dawn)
  require day.is_best_play(round.turns[0])
  claim round.turns.size == 1 and round.turns[0].shares == round.opening

  turn.best_shares_pass(round.turns[0], reasoning.expectations(round.dawn))
}
