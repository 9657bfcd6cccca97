// What the person sees while a day is played. Each function returns whole lines.
import ./cliff { Cliff, Measures }
import ./turn { Turn }
import ./wording { columns, does, listed, measures, votes, whom, whose }

const measures_per_ripple = 3

// Draws the whole cliff, with the water `falls` ledges below the top.
pub fn picture(dawn: Cliff, falls: Size) -> List<Text> {
  require falls < dawn.ledges.size

  var rows: List<List<Text>> = [["", "votes", "water"]], art: List<Text> = [""]
  for at, ledge in dawn.ledges {
    rock = "  " + "##".repeat(at + 1)
    ripples = ledge.water.ceil_div(measures_per_ripple)
    if at < falls {
      rows.push([ledge.gardener.title, "-", "-"])
      art.push("{rock} left above")
    } else {
      rows.push([ledge.gardener.title, "{ledge.votes}", "{ledge.water}"])
      art.push(
        rock + if at == falls { "~".repeat(ripples) + " <- now" } else { ".".repeat(ripples) }
      )
    }
  }

  var lines = columns(rows)
  for at, edit line in lines { line += art[at] }
  lines
}

pub fn majority(cliff: Cliff) -> Text {
  "It takes {cliff.majority()} of the {votes(cliff.total_votes())} in reach to pass."
}

pub fn proposal(cliff: Cliff, shares: [Measures]) -> Text {
  require cliff.is_divided_by(shares)

  if cliff.is_last_ledge() { return "{does(cliff.proposer(), "take")} all that's left." }
  parts = List.filled_by(shares.size, at => "{whom(cliff.ledges[at].gardener)} {shares[at]}")
  "{does(cliff.proposer(), "propose")}: {parts.join(", ")}."
}

// Tells how everyone voted, and what became of the water.
pub fn outcome(turn: Turn) -> List<Text> {
  if turn.cliff.is_last_ledge() { return [] }
  count = "{votes(turn.tally(true))} to {turn.tally(false)}"
  sides: List<Text> = ["  For:     {side(turn, true)}", "  Against: {side(turn, false)}"]
  if turn.is_passed() { return sides + ["Passed, by {count}."] }

  below = turn.cliff.below()
  sides + [
    "Rejected, with {count}. {does(turn.cliff.proposer(), "stay")} above, out of reach.",
    "The water falls to {whose(below.proposer())} ledge, and shrinks to {measures(below.water())}.",
  ]
}

fn side(turn: Turn, aye: Bool) -> Text {
  var voters = List<Text>()
  for at, ledge in turn.cliff.ledges {
    if turn.ayes[at] == aye { voters.push("{whom(ledge.gardener)} ({ledge.votes})") }
  }

  listed(voters)
}
