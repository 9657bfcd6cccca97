// Follows a day or the rounds of a match by the plain rules, and says what each reply should show.
// Its lines are squeezed, and leave out the rock and the ripples.
import ./cliff { Cliff, Gardener, Ledge, Measures }
import ./helpers { squeezed }
import ./plain { Ballot }
import ./review { review }
import ./turn { Turn }
import ./wording { does, listed, measures, votes, whom, whose }

// `opening` is a computer's proposal from the top ledge, and `ballots` are the votes so far.
pub data Referee {
  dawn: List<Ledge>,
  opening: List<Measures>?,
  ballots: List<Ballot> = [],
  proposed: List<Measures>? = none,  // a person's shares, while people vote on them
  answers: List<Bool> = [],          // of the people who have been asked
}

// Reduces the game's lines to what the referee gives.
pub fn figures(lines: [Text]) -> List<Text> {
  squeezed(lines).map(line => {
    line.words().filter(word => not word.starts_with("#")).join(" ")
  })
}

pub fn Referee.is_over(self) -> Bool { @ballots.any(ballot => ballot.passes()) }
pub fn Referee.in_reach(self) -> List<Ledge> { copy @dawn[@ballots.size..] }

pub fn Referee.awaits_shares(self) -> Bool {
  @dawn[@ballots.size].gardener is not :computer(_) and @proposed is none
}

// Returns the people below the proposer, from the top down.
pub fn Referee.voters(self) -> List<Gardener> {
  @in_reach()[1..].map(ledge => ledge.gardener).filter(gardener => gardener is not :computer(_))
}

fn Referee.computer_shares(self) -> List<Measures> {
  if @ballots.is_empty() and @opening is some(shares) { shares } else { plain.best(@in_reach()) }
}

pub fn Referee.scene(self) -> List<Text> {
  var lines: List<Text> = ["votes water"]
  for at, ledge in @dawn {
    row = if at < @ballots.size { "- - left above" } else { "{ledge.votes} {ledge.water}" }
    lines.push("{ledge.gardener.title()} {row}{if at == @ballots.size { " <- now" } else { "" }}")
  }

  ledges = @in_reach()
  total = votes(plain.total_votes(ledges))
  lines.push("It takes {plain.votes_to_pass(ledges)} of the {total} in reach to pass.")
  if not @awaits_shares() {
    lines.push(proposal(ledges, @proposed else @computer_shares()))
  }

  lines
}

pub fn Referee.propose(edit self, shares: [Measures]) -> List<Text> {
  @proposed = copy shares
  [proposal(@in_reach(), shares)] + @count_votes()
}

pub fn Referee.vote(edit self, accept: Bool) -> List<Text> {
  @answers.push(accept)
  @count_votes()
}

// Takes back the last thing that a person typed since votes were last shown, and says what it was.
pub fn Referee.undo(edit self) -> Text {
  if @answers.pop() is not none {
    return "{@voters()[@answers.size].title()}'s vote is taken back."
  }

  if @proposed is none { return "There's nothing to take back." }
  @proposed = none
  "{@in_reach()[0].gardener.title()}'s proposal is taken back."
}

// Once everyone has answered, tells this vote, and those after it in which no person has a say.
fn Referee.count_votes(edit self) -> List<Text> {
  if @answers.size < @voters().size { return [] }
  var backers = List<Gardener>()
  for at, voter in @voters() {
    if @answers[at] { backers.push(voter) }
  }

  ballot = Ballot { ledges: @in_reach(), shares: @proposed else @computer_shares(), backers }
  @ballots.push(ballot)
  @proposed = none
  @answers = []
  lines = outcome(ballot)
  if @is_over() or has_a_persons_move(@in_reach()) { return lines }
  lines + @propose(@computer_shares())
}

// Returns a gardener's share of the proposal that passed.
pub fn Referee.winnings(self, gardener: Gardener) -> Measures {
  last = @ballots[@ballots.size - 1]
  seat = last.ledges.find_where(ledge => ledge.gardener == gardener) else return 0
  last.shares[seat]
}

// Every vote that a person had a part in gets its review, whose figures review.tests checks.
fn Referee.reviews(self) -> List<Text> {
  var lines = forecast(@dawn, @dawn.size)
  for ballot in @ballots.filter(ballot => has_a_persons_move(ballot.ledges)) {
    turn = Turn(Cliff { ledges: ballot.ledges }, ballot.shares, ballot.backers)
    lines += figures(review(turn))
  }

  lines
}

// Returns how a day of a week ends.
pub fn Referee.evening(self, best: Measures) -> List<Text> {
  won = @winnings(:you)
  beside = if won == best { "No play could win more." } else { "The best play wins {best}." }
  ["--- Review ---"] + @reviews() + ["You carry home {measures(won)}. {beside}"]
}

// Returns the standings after these rounds, by picking the leader of those left again and again.
pub fn standings(rounds: [Referee]) -> List<Text> {
  numbers = List.filled_by(rounds.size, at => "{at + 1}")
  var lines: List<Text> = ["--- Standings ---", "round {numbers.join(" ")} in all"]
  var left = rounds[0].dawn.map(ledge => ledge.gardener)
  while left.find_min_by(gardener => -total(rounds, gardener)) is some(at) {
    leader = left.remove(at)
    winnings = rounds.map(round => "{round.winnings(leader)}").join(" ")
    lines.push("{leader.title()} {winnings} {total(rounds, leader)}")
  }

  lines
}

fn total(rounds: [Referee], gardener: Gardener) -> Int {
  rounds.sum(round => Int(round.winnings(gardener)))
}

// Returns how a match ends, if it ends after these rounds.
pub fn closing(rounds: [Referee]) -> List<Text> {
  unfinished = "The match is unfinished, so nobody wins."
  if rounds.is_empty() { return [unfinished] }
  var lines = List<Text>()
  for at, round in rounds {
    lines += ["--- Review of round {at + 1} ---"] + round.reviews()
  }

  lines += standings(rounds)
  if rounds.size < rounds[0].dawn.size { return lines + [unfinished] }

  everyone = rounds[0].dawn.map(ledge => ledge.gardener)
  most = everyone.map(gardener => total(rounds, gardener)).max() else panic("someone played")
  leaders = everyone.filter(gardener => total(rounds, gardener) == most)
  names = listed(leaders.map(leader => "{leader.title()}"))
  if leaders.size == 1 { return lines + ["{names} wins, with {measures(most)}."] }
  lines + ["{names} tie, with {measures(most)} each."]
}

// Returns the first `steps` of the backward reasoning, for the gardeners on these ledges.
pub fn forecast(ledges: [Ledge], steps: Int) -> List<Text> {
  var lines: List<Text> = [
    "Working backward, each proposer's best shares are:",
    "If it reaches water {ledges.map(ledge => ledge.gardener.title()).join(" ")}",
  ]

  for step in 1..=steps {
    at = ledges.size - step
    shares = plain.best(ledges[at..]).map(share => "{share}").join(" ")
    lines.push("{ledges[at].gardener.title()} {ledges[at].water} {"- ".repeat(at)}{shares}")
  }

  lines
}

fn has_a_persons_move(ledges: [Ledge]) -> Bool {
  ledges.size > 1 and ledges.any(ledge => ledge.gardener is not :computer(_))
}

fn proposal(ledges: [Ledge], shares: [Measures]) -> Text {
  if ledges.size == 1 { return "{does(ledges[0].gardener, "take")} all that's left." }
  parts = List.filled_by(ledges.size, at => "{whom(ledges[at].gardener)} {shares[at]}")
  "{does(ledges[0].gardener, "propose")}: {parts.join(", ")}."
}

fn outcome(ballot: Ballot) -> List<Text> {
  [proposer, next, ..] = ballot.ledges else return []
  ayes = ballot.voters(true)
  noes = ballot.voters(false)
  sides: List<Text> = ["For: {names(ayes)}", "Against: {names(noes)}"]
  count = "{votes(plain.total_votes(ayes))} to {plain.total_votes(noes)}"
  if ballot.passes() { return sides + ["Passed, by {count}."] }

  sides + [
    "Rejected, with {count}. {does(proposer.gardener, "stay")} above, out of reach.",
    "The water falls to {whose(next.gardener)} ledge, and shrinks to {measures(next.water)}.",
  ]
}

fn names(voters: [Ledge]) -> Text {
  listed(voters.map(ledge => "{whom(ledge.gardener)} ({ledge.votes})"))
}
