// How everyone has done in a match.
import ./review { review_day }
import ./match { Match }
import ./wording { columns, listed, measures }

pub fn standings(the_match: Match) -> List<Text> {
  numbers = List.filled_by(the_match.rounds.size, at => "{at + 1}")
  var rows: List<List<Text>> = [["round"] + numbers + ["in all"]]
  for gardener in the_match.ranking() {
    winnings = the_match.rounds.map(round => "{round.winnings(gardener)}")
    rows.push([gardener.title()] + winnings + ["{the_match.total(gardener)}"])
  }

  ["", "--- Standings ---"] + columns(rows)
}

// Ends a match, finished or not. Reviews wait until now, since they'd give later rounds away.
pub fn closing(the_match: Match) -> List<Text> {
  var lines = List<Text>()
  for at, round in the_match.rounds {
    lines += ["", "--- Review of round {at + 1} ---"] + review_day(round)
  }

  if not the_match.rounds.is_empty() { lines += standings(the_match) }
  lines + ["", verdict(the_match)]
}

fn verdict(the_match: Match) -> Text {
  winners = the_match.winners()
  first = winners.first() else return "The match is unfinished, so nobody wins."
  total = measures(the_match.total(first))
  if winners.size == 1 { return "{first.title()} wins, with {total}." }
  "{listed(winners.map(winner => "{winner.title()}"))} tie, with {total} each."
}
