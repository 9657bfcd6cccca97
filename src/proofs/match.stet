// What's true of every match that can be finished.
part of match

// The gardener who starts on ledge `start` stands on ledge `seat` in one round, and in no other.
pub proof fn everyone_stands_on_every_ledge_once(the_match: Match, start: Size, seat: Size) {
  require the_match.is_finished(),
    start < the_match.cliff.ledges.size,
    seat < the_match.cliff.ledges.size

  spec once = if seat <= start { start - seat } else { start - seat + the_match.cliff.ledges.size }
  claim 0 <= once < the_match.rounds.size
  claim every at, round in the_match.rounds {
    (round.dawn.ledges[seat].gardener == the_match.cliff.ledges[start].gardener) == (at == once)
  }
}

// If every person opens each round as a computer would, all tie with the top ledge's water.
pub proof fn best_play_ties(the_match: Match, start: Size) {
  require the_match.is_finished(), start < the_match.cliff.ledges.size
  require every round in the_match.rounds { day.is_best_play(round.turns[0]) }
  claim the_match.total(the_match.cliff.ledges[start].gardener) == the_match.cliff.water()

  first = the_match.rounds[0]

  // The first round is on the match's own cliff, so its shares are the best ones to add up.
  best_play_passes_at_once(first)
  prove first.dawn == the_match.cliff
  best_play_adds_up(the_match, start, first.turns[0].shares, the_match.rounds.size)
}

// Round by round, a gardener collects the best shares of its own ledge and those above, and then
// those from the bottom up.
proof fn best_play_adds_up(the_match: Match, start: Size, best: [Measures], count: Size) {
  require start < the_match.cliff.ledges.size, count <= the_match.rounds.size
  require best == reasoning.best_shares(the_match.cliff), best.size == the_match.cliff.ledges.size
  require every round in the_match.rounds { day.is_best_play(round.turns[0]) }
  claim won(the_match.rounds[..count], the_match.cliff.ledges[start].gardener)
    == if count <= start + 1 {
      best[start + 1 - count..start + 1].sum()
    } else {
      best[..start + 1].sum() + best[best.size + start + 1 - count..].sum()
    }

  if count > 0 {
    best_play_adds_up(the_match, start, best, count - 1)
    round = the_match.rounds[count - 1]
    seat = if count <= start + 1 { start + 1 - count } else { best.size + start + 1 - count }

    // This round pays the gardener the best share of the ledge that it has climbed to.
    prove round.dawn.ledges[seat].gardener == the_match.cliff.ledges[start].gardener
    prove round.turns.size == 1 and round.turns[0].shares == best by {
      reasoning.names_change_nothing(round.dawn, the_match.cliff)
      best_play_passes_at_once(round)
    }
  }
}

proof fn best_play_passes_at_once(round: Day) {
  require round.is_over(), round.has_no_guess()
  require day.is_best_play(round.turns[0])
  claim round.turns.size == 1 and round.turns[0].shares == reasoning.best_shares(round.dawn)

  turn.best_shares_pass(round.turns[0], reasoning.expectations(round.dawn))
}
