// What people see while a day is played. Each function returns whole lines.
import ./cliff { Cliff, Measures }
import ./day { Day }
import ./reasoning
import ./turn { Turn }
import ./wording { columns, does, listed, measures, votes, whom, whose }

pub const welcome = """
  SHARING THE VANISHING WATERFALL

  The gardener at the water proposes how to share it. If most of the votes in
  reach agree, it's shared. If not, it falls a ledge and shrinks, and the
  proposer is left above with nothing. The others only vote for more than
  they'd get by waiting. You have a week to win all the water you can.

  Type rules for the details, hint for help with the reasoning, or quit.
  """

pub const rules = """
  The gardener on the water's ledge proposes shares, in whole measures that add
  up to all of the water. They and everyone below them vote. It takes more than
  half of those votes to pass. Otherwise the water falls one ledge and shrinks,
  and the proposer is left above, with no vote and no share.

  The other gardeners reason backward. The last would take all that's left. So
  the one above knows its price, buys the cheapest majority and keeps the rest,
  and so on up the cliff. Between equally cheap majorities, a proposer favors
  the nearer gardener. A gardener accepts more than it expects from waiting, and
  refuses the same or less, so even one who expects nothing costs 1 measure.
  On the top ledge a gardener only guesses at your price. It may be wrong.

    aster 5 fern 3   give these shares and keep the rest (a5 f3 works too)
    22 5 0 3         give every share, from yours down
    keep             propose to keep it all
    yes, no          vote on someone else's shares
    hint             see one more step of the backward reasoning
    cliff            see the cliff again
    quit             stop playing
  """

pub const match_welcome = """
  SHARING THE VANISHING WATERFALL

  Type rules for the details, hint for help with the reasoning, or quit.
  """

pub const match_rules = """
  A match has a round for each ledge. Votes and water belong to the ledges.
  After each round everyone climbs one ledge, and the top gardener goes to the
  bottom. The highest total wins. Reviews wait until the match ends.

  The gardener on the water's ledge proposes shares, in whole measures that add
  up to all of the water. They and everyone below them vote. It takes more than
  half of those votes to pass. Otherwise the water falls one ledge and shrinks,
  and the proposer is left above, with no vote and no share. People are asked in
  turn, from the top down, and no vote is shown until all are cast.

  Computers reason backward. The last gardener would take all that's left. So
  the one above knows its price, buys the cheapest majority and keeps the rest,
  and so on up the cliff. Between equally cheap majorities, a computer favors
  the nearer gardener. It accepts more than it expects from waiting, and refuses
  the same or less. It prices people in the same way, and never guesses.

    ann 5 bo 3       give these shares and keep the rest (a5 b3 works too,
                     if no other name starts that way)
    22 5 0 3         give every share, from yours down
    keep             propose to keep it all
    yes, no          vote on someone else's shares
    undo             take back the last proposal or vote that a person typed,
                     unless the votes on it have been shown
    hint             see one more step of the backward reasoning
    cliff            see the cliff again
    quit             stop playing, with no winner
  """

// Shows what a person has to decide on.
pub fn scene(day: Day) -> List<Text> {
  cliff = day.cliff()
  var lines = picture(day.dawn, day.turns.size) + ["", majority(cliff)]
  if day.offer() is some(offer) { lines.push(proposal(cliff, offer)) }
  lines
}

const measures_per_ripple = 3

// Draws the whole cliff, with the water `falls` ledges below the top.
fn picture(dawn: Cliff, falls: Size) -> List<Text> {
  require falls < dawn.ledges.size

  var rows: List<List<Text>> = [["", "votes", "water"]], art: List<Text> = [""]
  for at, ledge in dawn.ledges {
    rock = "  " + "##".repeat(at + 1)
    ripples = ledge.water.ceil_div(measures_per_ripple)
    if at < falls {
      rows.push([ledge.gardener.title(), "-", "-"])
      art.push("{rock} left above")
    } else {
      rows.push([ledge.gardener.title(), "{ledge.votes}", "{ledge.water}"])
      art.push(
        rock + if at == falls { "~".repeat(ripples) + " <- now" } else { ".".repeat(ripples) }
      )
    }
  }

  var lines = columns(rows)
  for at, edit line in lines { line += art[at] }
  lines
}

// Shows the first `steps` of the backward reasoning: the best shares on each ledge, from the last.
pub fn forecast(cliff: Cliff, steps: Size) -> List<Text> {
  require steps <= cliff.ledges.size

  names: List<Text> = cliff.ledges.map(ledge => "{ledge.gardener.title()}")
  var rows: List<List<Text>> = [["If it reaches", "water"] + names]
  for at in reverse cliff.ledges.size - steps..cliff.ledges.size {
    in_reach = Cliff { ledges: copy cliff.ledges[at..] }
    left_above: List<Text> = List.filled(at, "-")
    shares = reasoning.best_shares(in_reach).map(share => "{share}")
    rows.push([names[at], "{in_reach.water()}"] + left_above + shares)
  }

  ["Working backward, each proposer's best shares are:"] + columns(rows)
}

fn majority(cliff: Cliff) -> Text {
  "It takes {cliff.majority()} of the {votes(cliff.total_votes())} in reach to pass."
}

pub fn proposal(cliff: Cliff, shares: [Measures]) -> Text {
  require cliff.is_divided_by(shares)

  if cliff.is_last_ledge() { return "{does(cliff.proposer(), "take")} all that's left." }
  parts = List.filled_by(shares.size, at => "{whom(cliff.ledges[at].gardener)} {shares[at]}")
  "{does(cliff.proposer(), "propose")}: {parts.join(", ")}."
}

// Tells of these turns in order. The first one's proposal has been shown already.
pub fn outcomes(turns: [Turn]) -> List<Text> {
  var lines = List<Text>()
  for at, turn in turns {
    if at > 0 { lines += ["", proposal(turn.cliff, turn.shares)] }
    lines += outcome(turn)
  }

  lines
}

// Tells how everyone voted, and what became of the water.
fn outcome(turn: Turn) -> List<Text> {
  if turn.cliff.is_last_ledge() { return [] }
  count = "{votes(turn.tally(true))} to {turn.tally(false)}"
  sides: List<Text> = ["  For:     {side(turn, true)}", "  Against: {side(turn, false)}"]
  if turn.is_passed() { return sides + ["Passed, by {count}."] }

  below = turn.cliff.below()
  sides + [
    "Rejected, with {count}. {does(turn.cliff.proposer(), "stay")} above, out of reach.",
    "The water falls to {whose(below.proposer())} ledge, and shrinks to {measures(below.water())}.",
  ]
}

fn side(turn: Turn, aye: Bool) -> Text {
  var voters = List<Text>()
  for at, ledge in turn.cliff.ledges {
    if turn.ayes[at] == aye { voters.push("{whom(ledge.gardener)} ({ledge.votes})") }
  }

  listed(voters)
}
