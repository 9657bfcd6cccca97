// Looks back on a proposal: what each vote really cost, and who could have been won more cheaply.
import ./cliff { Cliff, Gardener, Measures }
import ./day { Day }
import ./reasoning { accepts, best_shares, expectations, price }
import ./screens
import ./turn { Turn }
import ./wording { columns, for_whom, listed, votes, was, whom, whose_title }

// Gives the backward reasoning, and reviews each proposal that a person made or voted on. In the
// others, computers paid exact prices.
pub fn review_day(day: Day) -> List<Text> {
  var lines = screens.forecast(day.dawn, day.dawn.ledges.size)
  for turn in day.turns {
    if turn.cliff.needs_a_person() { lines += [""] + review(turn) }
  }

  lines
}

pub fn review(turn: Turn) -> List<Text> {
  cheapest = cheapest_deal(turn)
  [heading(turn)]
    + price_table(turn, cheapest)
    + verdict_on_shares(turn, cheapest)
    + verdicts_on_votes(turn)
}

// Returns the shares that the proposal is held against. Several majorities may be equally cheap,
// and then it's the one that the proposal came nearest to buying.
fn cheapest_deal(turn: Turn) -> List<Measures> {
  claim turn.cliff.is_divided_by(result) and result[0] == best_shares(turn.cliff)[0]
  claim result == best_shares(turn.cliff)
    or (holding_out(turn.cliff, result) returns _ and holding_out(turn.cliff, result).is_passed())

  cliff = turn.cliff
  best = best_shares(cliff)
  var nearest = copy best
  for payments in exact_payments(expectations(cliff)[1..]) {
    deal = [best[0]] + payments
    if cliff.is_divided_by(deal)
        and holding_out(cliff, deal).is_passed()
        and distance(deal, turn.shares) < distance(nearest, turn.shares) {
      nearest = deal
    }
  }

  nearest
}

// Returns every way to pay gardeners who expect `waiting` their exact price or nothing.
fn exact_payments(waiting: [Measures]) -> List<List<Measures>> {
  var all: List<List<Measures>> = [[]]
  for expected in waiting {
    all = all.flat_map(paid => [paid + [price(expected)], paid + [0]])
  }

  all
}

// Returns how the vote on these shares goes if everyone holds out for their price.
fn holding_out(cliff: Cliff, shares: [Measures]) -> Turn {
  require cliff.is_divided_by(shares)
  claim result.cliff == cliff and result.shares == shares
  claim every seat in 1..shares.size {
    result.ayes[seat] == (shares[seat] > expectations(cliff)[seat])
  }

  expected = expectations(cliff)
  var backers = List<Gardener>()
  for seat, ledge in cliff.ledges {
    if accepts(shares[seat], expected[seat]) { backers.push(ledge.gardener) }
  }

  Turn(cliff, shares, backers)
}

fn distance(one: [Measures], other: [Measures]) -> Int {
  var total = 0
  for seat, share in one { total += (share - other[seat]).abs() }
  total
}

// The deal that the review calls cheapest passes, and none that passes leaves the proposer more.
// `trial` is any proposal from the same ledge, on which everyone holds out for their price.
pub proof fn the_cheapest_deal_is_honest(
  reviewed: Turn,
  trial: Turn,
  expected: [Measures],
  best: [Measures],
  cheapest: [Measures],
) {
  require trial.cliff == reviewed.cliff, cheapest == cheapest_deal(reviewed)
  require expected == expectations(trial.cliff), best == best_shares(trial.cliff)
  require expected.size == trial.ayes.size
  require every at in 1..trial.ayes.size { trial.ayes[at] == (trial.shares[at] > expected[at]) }
  claim if trial.shares == cheapest { trial.is_passed() }
  claim if trial.is_passed() { trial.shares[0] <= cheapest[0] }

  turn.best_shares_are_best(trial, expected, best)
}

fn heading(turn: Turn) -> Text {
  needed = turn.cliff.majority() - turn.cliff.ledges[0].votes
  need = if needed > 0 { votes(needed) } else { "no votes" }
  "{turn.cliff.proposer().title()} needed {need} from below."
}

fn price_table(turn: Turn, cheapest: [Measures]) -> List<Text> {
  expected = expectations(turn.cliff)
  var rows: List<List<Text>> = [["", "votes", "by waiting", "price", "offered", "cheapest deal"]]
  for seat in 1..turn.shares.size {
    ledge = turn.cliff.ledges[seat]
    figures: List<Int> = [
      ledge.votes,
      expected[seat],
      price(expected[seat]),
      turn.shares[seat],
      cheapest[seat],
    ]
    rows.push([ledge.gardener.title()] + figures.map(figure => "{figure}"))
  }

  columns(rows)
}

fn verdict_on_shares(turn: Turn, cheapest: [Measures]) -> List<Text> {
  if cheapest == turn.shares { return ["No majority was cheaper."] }

  expected = expectations(turn.cliff)
  var lines = List<Text>(), bought = List<Text>()
  for seat in 1..turn.shares.size {
    gardener = turn.cliff.ledges[seat].gardener
    is_needed = cheapest[seat] > 0
    if is_needed { bought.push(whom(gardener)) }
    if gardener.has_a_known_price() {
      lines += remarks(gardener, turn.shares[seat], price(expected[seat]), is_needed)
    }
  }

  proposer = turn.cliff.proposer()
  if bought.is_empty() {
    return lines + ["{proposer.title()} could have kept all {cheapest[0]}."]
  }

  lines + [
    "At these prices, the cheapest majority was with {listed(bought)}.",
    "It costs {turn.cliff.water() - cheapest[0]}, and leaves {whom(proposer)} {cheapest[0]}.",
  ]
}

// `is_needed` says whether the gardener is in the cheapest majority.
fn remarks(gardener: Gardener, offered: Measures, asked: Measures, is_needed: Bool) -> List<Text> {
  won_over = "{gardener.title()} could have been won over for {asked}"
  var lines = List<Text>()
  if offered > asked {
    lines.push("{won_over}, which is {offered - asked} less.")
  } else if 0 < offered < asked {
    lines.push("{offered} was too little for {whom(gardener)}, at a price of {asked}.")
  } else if offered == 0 and is_needed {
    lines.push("{won_over}, but got no offer.")
  }

  if offered >= asked and not is_needed {
    lines.push("Paying {whom(gardener)} {offered} was no part of the cheapest deal.")
  }

  lines
}

fn verdicts_on_votes(turn: Turn) -> List<Text> {
  var lines = List<Text>()
  for seat in 1..turn.ayes.size {
    if turn.cliff.ledges[seat].gardener.is_person() { lines.push(verdict_on_vote(turn, seat)) }
  }

  lines
}

// Judges one person's vote, with all the others as they were cast.
fn verdict_on_vote(turn: Turn, seat: Size) -> Text {
  voter = turn.cliff.ledges[seat].gardener
  if turn.with_vote_changed(seat).is_passed() == turn.is_passed() {
    return "{whose_title(voter)} vote couldn't change the result."
  }

  accepted = turn.ayes[seat]
  offered = turn.shares[seat]
  waiting = expectations(turn.cliff)[seat]
  judgment = if offered == waiting {
    "{was(voter)} free"
  } else if accepted == (offered > waiting) {
    "{was(voter)} right"
  } else {
    for_whom("It was a mistake", voter)
  }

  choice = if accepted { "accept" } else { "refuse" }
  "{judgment} to {choice} {offered}, since waiting was worth {waiting}."
}
