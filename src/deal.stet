// Deals the cliffs of a week. Most random cliffs are dull, so it draws until one is worth playing.
import random
import ./cliff { Cliff, Gardener, Ledge, Measures, week_gardeners }
import ./day { Day }
import ./reasoning
import ./turn { Turn }

// `seat` is how many ledges the person stands below the top.
pub table Weekday | title: Str  | gardeners: Int | seat: Int {
  monday          | "Monday"    | 3              | 0
  tuesday         | "Tuesday"   | 3              | 1
  wednesday       | "Wednesday" | 4              | 0
  thursday        | "Thursday"  | 4              | 2
  friday          | "Friday"    | 5              | 0
  saturday        | "Saturday"  | 5              | 1
  sunday          | "Sunday"    | 6              | 0
}

const max_dealt_votes = 6

// A person who has to judge an offer has at least this much to gain by waiting.
const min_stake = 6

// Says whether the cliff has the day's gardeners, with the person in their seat, and water in the
// ranges that NOTES.md gives.
spec fn suits(cliff: Cliff, weekday: Weekday) -> Bool {
  cliff.ledges.size == weekday.gardeners
    and cliff.is_solo()
    and cliff.ledges[weekday.seat].gardener == :you
    and 8 <= cliff.ledges[weekday.gardeners - 1].water <= 20
    and every at in 1..cliff.ledges.size {
      7 <= cliff.ledges[at - 1].water - cliff.ledges[at].water <= 14
    }
}

// The same seed and weekday always give the same day.
pub fn deal(seed: Int, weekday: Weekday) -> Day {
  claim suits(result.dawn, weekday) and result.turns.is_empty()

  // Nobody starts a day with half of the votes.
  claim every ledge in result.dawn.ledges {
    2 * ledge.votes < result.dawn.ledges.sum(each => each.votes)
  }

  // Waiting is worth 6 measures or more, an offer misses that by 1 to 3, and the person's vote
  // decides it.
  claim if result.offer() is some(offer) {
    reasoning.expectations(result.dawn)[weekday.seat] >= 6
      and 1 <= (offer[weekday.seat] - reasoning.expectations(result.dawn)[weekday.seat]).abs() <= 3
      and not Turn(result.dawn, offer, []).is_passed()
  }

  claim if result.offer() is some(offer) {
    if Turn(result.dawn, offer, [:you]) returns accepted { accepted.is_passed() }
  }

  var rng = random.stream(seed, Int(weekday))

  // Drawn just once, so that a mean offer is as likely as a generous one.
  margin = rng.between(1, 3) * (if rng.chance(0.5) { 1 } else { -1 })
  loop {
    cliff = draw_cliff(edit rng, weekday)
    if cliff.ledges.any(ledge => 2 * ledge.votes >= cliff.total_votes()) { continue }
    day = if weekday.seat == 0 { day_to_propose(cliff) } else { day_to_vote(cliff, margin) }
    if day is some(found) { return found }
  }
}

fn draw_cliff(edit rng: random.Rng, weekday: Weekday) -> Cliff {
  claim suits(result, weekday)

  var gardeners = rng.sample(week_gardeners[1..], weekday.gardeners - 1)
  gardeners.sort_by(gardener => gardener.name())
  gardeners.insert(weekday.seat, :you)

  var ledges = List<Ledge>()
  for gardener in reverse gardeners {
    water = if ledges.first() is some(below) {
      below.water + rng.between(7, 14)
    } else {
      rng.between(8, 20)
    }

    ledges.insert(0, Ledge { gardener, votes: rng.between(1, max_dealt_votes), water })
  }

  Cliff { ledges }
}

// Returns none if a majority costs under a fifth of the water, since that takes little thought.
fn day_to_propose(cliff: Cliff) -> Day? {
  best = reasoning.best_shares(cliff)
  if 5 * (cliff.water() - best[0]) < cliff.water() { return none }
  Day(cliff)
}

// The opener guesses at the person's price, and so offers `margin` more than waiting is worth.
// Returns none unless the person has something at stake, and their vote decides.
fn day_to_vote(cliff: Cliff, margin: Int) -> Day? {
  proved require cliff.is_solo(), cliff.proposer() != :you
  claim if result is some(day) { day.dawn == cliff and day.turns.is_empty() }
  claim if result is some(day) {
    day.offer() is some(offer)
      and cliff.seat_of(:you) is some(seat)
      and reasoning.expectations(cliff)[seat] >= min_stake
      and offer[seat] == reasoning.expectations(cliff)[seat] + margin
      and not Turn(cliff, offer, []).is_passed()
  }

  claim if result is some(day) and day.offer() is some(offer) {
    if Turn(cliff, offer, [:you]) returns accepted { accepted.is_passed() }
  }

  seat = cliff.seat_of(:you) else panic("the person is on every cliff that is drawn")
  var guessed = reasoning.expectations(cliff)
  if guessed[seat] < min_stake { return none }

  // `outbid` pays one more than it's told that a gardener expects, which makes up the margin.
  guessed[seat] += margin - 1
  opening = try reasoning.outbid(cliff, guessed[1..])
  if opening[seat] == 0 or opening[0] == 0 or Turn(cliff, opening, []).is_passed() { return none }

  proof a_yes_passes(cliff, guessed[1..], opening)
  day = Day(cliff, guess: opening)
  prove day.turns.is_empty()
  prove day.offer() == opening
  day
}

// A wrong guess at the person's price still buys a majority, if the person accepts it.
proof fn a_yes_passes(cliff: Cliff, guessed: [Measures], opening: [Measures]) {
  require cliff.is_solo()
  require guessed.size == cliff.ledges.size - 1, reasoning.outbid(cliff, guessed) == opening
  require every at in 1..cliff.ledges.size {
    cliff.ledges[at].gardener == :you or guessed[at - 1] == reasoning.expectations(cliff)[at]
  }

  claim Turn(cliff, opening, [:you]).is_passed()

  turn.outbidding_passes(Turn(cliff, opening, [:you]), guessed)
}
