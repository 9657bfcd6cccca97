import ./cliff { Ledge, Votes }
import ./helpers { Sketch, cliff_of, divisions, named_cliff, shares_from, squeezed }
import ./plain { Ballot }

// You need 7 more votes. Briar expects 24, Clover 11 and Dill nothing.
fn proposed(shares: [Measures]) -> List<Text> {
  review(Turn(cliff_of([2, 4, 4, 6], [46, 35, 22, 11], seat: 0), shares, []))
}

test "it names who was overpaid, who wasn't needed and who was overlooked" {
  expect proposed([17, 25, 0, 4]).join("\n") == """
    You needed 7 votes from below.
              votes  by waiting  price  offered  cheapest deal
      Briar       4          24     25       25              0
      Clover      4          11     12        0             12
      Dill        6           0      1        4              1
    Paying Briar 25 was no part of the cheapest deal.
    Clover could have been won over for 12, but got no offer.
    Dill could have been won over for 1, which is 3 less.
    At these prices, the cheapest majority was with Clover and Dill.
    It costs 13, and leaves you 33.
    """
}

test "it says why a proposal failed" {
  expect proposed([34, 0, 11, 1])[5] == "11 was too little for Clover, at a price of 12."
}

test "the cheapest deal draws no complaint" {
  expect proposed([33, 0, 12, 1])[5..] == ["No majority was cheaper."]
}

test "either of two equally cheap majorities is the cheapest" {
  tied = cliff_of([6, 4, 1, 1], [40, 30, 20, 10], seat: 0)
  shares: List<Measures> = each([39, 0, 1, 0], [39, 0, 0, 1])
  expect review(Turn(tied, shares, [])).last() == "No majority was cheaper."
}

test "a proposer with a majority of their own needs nobody" {
  lines = review(Turn(cliff_of([3, 2], [24, 12], seat: 0), [11, 13], []))
  expect lines[0] == "You needed no votes from below."
  expect lines[3..]
    == ["Paying Briar 13 was no part of the cheapest deal.", "You could have kept all 24."]
}

fn your_vote(accept: Bool) -> List<Gardener> {
  if accept { [:you] } else { [] }
}

// Waiting is worth 9 to you, and 11 to Clover.
fn voted(shares: [Measures], accept: Bool) -> List<Text> {
  review(Turn(cliff_of([2, 2, 2], [30, 20, 10], seat: 1), shares, your_vote(accept)))
}

test "the person's vote is held against what waiting was worth" {
  expect voted([18, 12, 0], true).last()
    == "You were right to accept 12, since waiting was worth 9."
  expect voted([22, 8, 0], false).last() == "You were right to refuse 8, since waiting was worth 9."
  expect voted([22, 8, 0], true).last()
    == "It was a mistake to accept 8, since waiting was worth 9."
  expect voted([20, 10, 0], false).last()
    == "It was a mistake to refuse 10, since waiting was worth 9."
  expect voted([21, 9, 0], true).last() == "You were free to accept 9, since waiting was worth 9."
  expect voted([18, 0, 12], each(true, false)).last() == "Your vote couldn't change the result."
}

test "a computer's guess is reviewed too" {
  expect voted([18, 12, 0], true).has("You could have been won over for 10, which is 2 less.")
}

test "a deal that passed only by the person's mistake isn't called the cheapest" {
  expect not voted([20, 8, 2], true).has("No majority was cheaper.")
}

test "of every division, just the best that pass draw no complaint" {
  cliff = cliff_of([each(1..=3), each(1..=3), each(1..=3)], [16, 9, 3], seat: 0)
  turns = divisions(16, 3).map(shares => Turn(cliff, shares, []))
  most = turns.filter(turn => turn.is_passed()).map(turn => turn.shares[0]).max()
  for turn in turns {
    is_best = turn.is_passed() and turn.shares[0] == most
    expect review(turn).has("No majority was cheaper.") == is_best
    advised = Turn(cliff, cheapest_deal(turn), [])
    expect advised.is_passed() and advised.shares[0] == most
  }
}

// `due` is what the cheapest deal pays this gardener.
fn plain_remarks(gardener: Gardener, offered: Int, asked: Int, due: Int) -> List<Text> {
  if offered == due { return [] }
  won_over = "{gardener.title()} could have been won over for {asked}"
  if offered == 0 { return ["{won_over}, but got no offer."] }
  if offered < asked {
    return ["{offered} was too little for {whom(gardener)}, at a price of {asked}."]
  }

  var remarks = List<Text>()
  if offered > asked { remarks.push("{won_over}, which is {offered - asked} less.") }
  if due == 0 {
    remarks.push("Paying {whom(gardener)} {offered} was no part of the cheapest deal.")
  }

  remarks
}

fn plain_summary(ledges: [Ledge], deal: [Measures]) -> List<Text> {
  proposer = ledges[0].gardener
  var paid = List<Text>()
  for seat in 1..ledges.size {
    if deal[seat] != 0 { paid.push(whom(ledges[seat].gardener)) }
  }

  if paid.is_empty() {
    return ["{proposer.title()} could have kept all {ledges[0].water}."]
  }

  [
    "At these prices, the cheapest majority was with {listed(paid)}.",
    "It costs {deal[1..].sum()}, and leaves {whom(proposer)} {deal[0]}.",
  ]
}

// Returns how many measures go to the same gardener in both.
fn in_common(one: [Measures], other: [Measures]) -> Int {
  List.filled_by(one.size, seat => Int(min(one[seat], other[seat]))).sum()
}

// Holds a review's figures and verdicts against the plain rules.
fn check_review(cliff: Cliff, shares: [Measures], backers: [Gardener]) {
  ledges = cliff.ledges
  ballot = Ballot { ledges, shares, backers }
  waiting = plain.waiting(ledges)
  lines = squeezed(review(Turn(cliff, shares, backers)))

  needed = plain.votes_to_pass(ledges) - ledges[0].votes
  expect lines[0].starts_with(
    "{ledges[0].gardener.title()} needed {if needed > 0 { "{needed}" } else { "no" }} vote"
  )

  // Any of the cheapest deals will do, so shares are held against the one that they come nearest.
  deals = plain.cheapest_deals(ledges)
  is_as_cheap = deals.any(deal => deal == shares)
  expect lines.has("No majority was cheaper.") == is_as_cheap

  cheapest = deals.min_by(deal => -in_common(deal, shares)) else panic("there's a cheapest deal")
  for seat in 1..ledges.size {
    figures = "{waiting[seat]} {waiting[seat] + 1} {shares[seat]} {cheapest[seat]}"
    expect lines[seat + 1] == "{ledges[seat].gardener.title()} {ledges[seat].votes} {figures}"
  }

  // A gardener is said to cost less just when it would have accepted less than it was offered,
  // unless it's a person in a match.
  for seat in 1..ledges.size {
    is_named = lines.any(line => {
      line.starts_with("{ledges[seat].gardener.title()} could have been")
        and line.ends_with(" less.")
    })

    expect is_named
      == (shares[seat] - 1 > waiting[seat] and ledges[seat].gardener is not :person(_))
  }

  var remarks = List<Text>()
  for seat in 1..ledges.size {
    if ledges[seat].gardener is :person(_) { continue }
    remarks += plain_remarks(ledges[seat].gardener, shares[seat], waiting[seat] + 1, cheapest[seat])
  }

  // They follow the table, and then come the deal that the table calls cheapest and people's votes.
  verdict: List<Text> = if is_as_cheap {
    ["No majority was cheaper."]
  } else {
    remarks + plain_summary(ledges, cheapest)
  }

  expect lines[ledges.size + 1..] == verdict + plain_judgments(ballot)
}

// Holds what each person's vote won them against what the other vote would have.
fn plain_judgments(ballot: Ballot) -> List<Text> {
  var lines = List<Text>()
  for seat in 1..ballot.ledges.size {
    voter = ballot.ledges[seat].gardener
    (owner, subject, culprit) = match voter {
      :you => ("Your", "You were", "")
      :person(name) => ("{name}'s", "{name} was", " for {name}")
      :computer(_) => continue
    }

    accepted = ballot.backers.has(voter)
    others = ballot.backers.filter(backer => backer != voter)
    changed = Ballot { ..ballot, backers: if accepted { others } else { others + [voter] } }
    offered = ballot.shares[seat]
    waiting = plain.waiting(ballot.ledges)[seat]
    won = if ballot.passes() { offered } else { waiting }
    forgone = if changed.passes() { offered } else { waiting }
    choice = if accepted { "accept" } else { "refuse" }
    ending = "to {choice} {offered}, since waiting was worth {waiting}."
    lines.push(
      if changed.passes() == ballot.passes() {
        "{owner} vote couldn't change the result."
      } else if won < forgone {
        "It was a mistake{culprit} {ending}"
      } else {
        "{subject} {if won > forgone { "right" } else { "free" }} {ending}"
      }
    )
  }

  lines
}

type Seat = Int where 0 <= it <= 5

test "a review's figures agree with the plain rules, wherever the person stands" (
  sketch: Sketch,
  seat: Seat,
  gifts: [Measures; 6],
  you_accept: Bool,
) {
  cliff = sketch.cliff(seat % sketch.count)
  check_review(cliff, shares_from(gifts, cliff), your_vote(you_accept))
  check_review(cliff, plain.best(cliff.ledges), your_vote(you_accept))
}

test "every division of a small waterfall is reviewed as the plain rules say" {
  cliff = cliff_of([each(1..=3), each(1..=3), each(1..=3)], [16, 9, 3], seat: each(0..3))
  for shares in divisions(16, 3) {
    for you_accept in [true, false] { check_review(cliff, shares, your_vote(you_accept)) }
  }
}

test "on a tall cliff, each gardener's offer is held against its own price" {
  cliff = cliff_of([2, 4, 1, 5, 3, 2], [60, 50, 40, 30, 20, 10], seat: 0)
  for seat in 1..6 {
    for gift in 0..=60 {
      var shares: List<Measures> = [60 - gift, 0, 0, 0, 0, 0]
      shares[seat] = gift
      check_review(cliff, shares, [])
    }
  }
}

test "whoever picks a cheapest majority isn't told to pick another, whatever they pay it" {
  // With few votes and even drops, many majorities cost the same.
  votes: List<Votes> = List.filled_by(5, _ => each(1, 2))
  cliff = cliff_of(votes, [30, 24, 18, 12, 6], seat: 0)
  for deal in plain.cheapest_deals(cliff.ledges) {
    for seat in 1..5 {
      if deal[seat] == 0 { continue }
      for gift in 1..=deal[seat] + deal[0] {
        var shares = copy deal
        shares[seat] = gift
        shares[0] += deal[seat] - gift
        lines = review(Turn(cliff, shares, []))
        expect not lines.any(line => line.contains("no part of") or line.contains("got no offer"))
        check_review(cliff, shares, [])
      }
    }
  }
}

test "in a match, remarks are only of computers, and each person's vote is judged by name" {
  cliff = named_cliff("Ann bo Dill* Cy", [2, 4, 4, 6], [46, 35, 22, 11])
  expect review(Turn(cliff, [11, 30, 0, 5], [:person("bo")]))[5..] == [
    "Dill could have been won over for 12, but got no offer.",
    "At these prices, the cheapest majority was with Dill and Cy.",
    "It costs 13, and leaves Ann 33.",
    "bo's vote couldn't change the result.",
    "It was a mistake for Cy to refuse 5, since waiting was worth 0.",
  ]
}

test "a review agrees with the plain rules, whoever the people are and however they vote" (
  sketch: Sketch,
  people: [Bool; 6],
  answers: [Bool; 6],
  gifts: [Measures; 6],
) {
  cliff = sketch.match_cliff(people)
  var backers = List<Gardener>()
  for seat, gardener in cliff.gardeners() {
    if people[seat] and answers[seat] { backers.push(gardener) }
  }

  check_review(cliff, shares_from(gifts, cliff), backers)
  check_review(cliff, plain.best(cliff.ledges), backers)
}
