// A match: a round for each ledge, with everyone one ledge higher each time.
part proofs/match

import ./cliff { Cliff, Gardener, Ledge, Measures }
import ./day { Day }
import ./reasoning
import ./turn

// `match` is a reserved word, so a variable that holds one is called `the_match`.
pub type Match {
  pub readonly cliff: Cliff,       // as it stands in the first round
  pub readonly rounds: List<Day>,  // those that are finished
}
  claim @cliff.needs_a_person()
  claim @rounds.size <= @cliff.ledges.size
  claim every at, round in @rounds { round.is_over() and is_round(round, @cliff, at) }

pub fn Match.new(cliff: Cliff) -> Match {
  require cliff.needs_a_person()
  claim result.cliff == cliff and result.rounds.is_empty()

  Match { cliff, rounds: [] }
}

pub fn Match.is_finished(self) -> Bool { @rounds.size == @cliff.ledges.size }

pub fn Match.next_round(self) -> Day {
  require not @is_finished()
  claim is_round(result, @cliff, @rounds.size)
  claim result.is_unplayed()

  Day(climbed(@cliff, @rounds.size))
}

fn climbed(first: Cliff, climbs: Size) -> Cliff {
  require climbs < first.ledges.size
  claim is_climbed(result, first, climbs)
  claim if first.needs_a_person() { result.needs_a_person() }

  order = first.ledges[climbs..] + first.ledges[..climbs]
  Cliff {
    ledges: List.filled_by(order.size, seat => Ledge {
      ..first.ledges[seat],
      gardener: order[seat].gardener,
    }),
  }
}

pub fn Match.record(edit self, round: Day) {
  proved require round.is_over(), is_round(round, @cliff, @rounds.size)
  claim @cliff == old @cliff and @rounds == old @rounds + [round]

  @rounds.push(round)
}

// Returns what the gardener has won in the finished rounds.
pub fn Match.total(self, gardener: Gardener) -> Int {
  claim result == won(@rounds, gardener)

  var total = 0
  for round in @rounds { total += round.winnings(gardener) }

  total
}

// Returns everyone, from the highest total down. Equal totals keep the first round's order.
pub fn Match.ranking(self) -> List<Gardener> {
  @cliff.gardeners().sorted_by(gardener => -@total(gardener))
}

// Returns those with the highest total, or nobody until the match is finished.
pub fn Match.winners(self) -> List<Gardener> {
  claim if not @is_finished() { result.is_empty() }
  claim every winner in result { @cliff.seat_of(winner) is not none }
  claim every ledge in @cliff.ledges {
    result.has(ledge.gardener)
      == (@is_finished() and every other in @cliff.ledges {
        won(@rounds, other.gardener) <= won(@rounds, ledge.gardener)
      })
  }

  if not @is_finished() { return [] }
  everyone = @cliff.gardeners()
  everyone.filter(gardener => everyone.all(other => @total(other) <= @total(gardener)))
}

// Says whether this day was the last round to be recorded, if it's over, and otherwise the next.
pub spec fn Match.is_at(self, day: Day) -> Bool {
  if day.is_over() {
    @rounds.size > 0 and @rounds[@rounds.size - 1] == day
  } else {
    is_round(day, @cliff, @rounds.size)
  }
}

// Says whether this is the match `before`, with every round that was finished then still as it was,
// and `added` more after them.
pub spec fn Match.keeps_rounds_of(self, before: Match, added: Size) -> Bool {
  @cliff == before.cliff
    and @rounds.size == before.rounds.size + added
    and @rounds[..before.rounds.size] == before.rounds
}

// Says whether the day is played after this many climbs, with no guess on the top ledge.
pub spec fn is_round(day: Day, first: Cliff, climbs: Int) -> Bool {
  is_climbed(day.dawn, first, climbs) and day.has_no_guess()
}

// Says whether everyone has climbed this many ledges, going from the top to the bottom, and left
// the votes and the water where they were.
spec fn is_climbed(cliff: Cliff, first: Cliff, climbs: Int) -> Bool {
  count = first.ledges.size
  0 <= climbs < count and cliff.ledges.size == count and every seat, ledge in cliff.ledges {
    ledge.votes == first.ledges[seat].votes
      and ledge.water == first.ledges[seat].water
      and ledge.gardener == first.ledges[start_of(seat, climbs, count)].gardener
  }
}

spec fn start_of(seat: Int, climbs: Int, count: Int) -> Int {
  if seat + climbs < count { seat + climbs } else { seat + climbs - count }
}

// The gardener's shares of the proposals that ended these rounds, added up.
spec fn won(rounds: [Day], gardener: Gardener) -> Int {
  round = rounds.last() else return 0
  here = if round.turns.last() is some(turn) { turn.share_of(gardener) } else { 0 }
  won(rounds[..rounds.size - 1], gardener) + here
}
