// How everyone has done in a match.
import ./review { review_day }
import ./rounds { Match }
import ./wording { columns, listed, measures }

pub fn standings(contest: Match) -> List<Text> {
  numbers = List.filled_by(contest.rounds.size, at => "{at + 1}")
  var rows: List<List<Text>> = [["round"] + numbers + ["in all"]]
  for gardener in contest.ranking() {
    winnings = contest.rounds.map(round => "{round.winnings(gardener)}")
    rows.push([gardener.title()] + winnings + ["{contest.total(gardener)}"])
  }

  ["", "--- Standings ---"] + columns(rows)
}

// Ends a match, finished or not. Reviews wait until now, since they'd give later rounds away.
pub fn closing(contest: Match) -> List<Text> {
  var lines = List<Text>()
  for at, round in contest.rounds {
    lines += ["", "--- Review of round {at + 1} ---"] + review_day(round)
  }

  if not contest.rounds.is_empty() { lines += standings(contest) }
  lines + ["", verdict(contest)]
}

fn verdict(contest: Match) -> Text {
  winners = contest.winners()
  first = winners.first() else return "The match is unfinished, so nobody wins."
  total = measures(contest.total(first))
  if winners.size == 1 { return "{first.title()} wins, with {total}." }
  "{listed(winners.map(winner => "{winner.title()}"))} tie, with {total} each."
}
