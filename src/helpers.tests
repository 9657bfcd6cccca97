// Cliffs, shares and lines for the other tests.
import ./cliff { Cliff, Gardener, Ledge, Measures, Votes, max_gardeners, min_loss, week_gardeners }

// Builds a cliff from its votes and water, from the top. `seat` is the person's, if they're on it.
pub fn cliff_of(votes: [Votes], water: [Measures], seat: Int? = none) -> Cliff {
  Cliff {
    ledges: List.filled_by(votes.size, at => Ledge {
      gardener: if seat == at { :you } else { week_gardeners[at + 1] },
      votes: votes[at],
      water: water[at],
    }),
  }
}

// Builds a match's cliff. A computer plays each name that ends with a star.
pub fn named_cliff(names: Str, votes: [Votes], water: [Measures]) -> Cliff {
  gardeners = names.words().map(name => {
    if name.strip_suffix("*") is some(bare) { Gardener.computer(bare) } else { :person(name) }
  })

  Cliff {
    ledges: List.filled_by(votes.size, at => Ledge {
      gardener: gardeners[at],
      votes: votes[at],
      water: water[at],
    }),
  }
}

type ExtraLoss = Int where 0 <= it <= 10
type FewVotes = Int where 1 <= it <= 6
type Count = Int where 1 <= it <= max_gardeners

// Tests generate these, since random ledges seldom make a cliff. Votes are few, so that many
// majorities are close, and `is_heavy` uses the whole range.
pub data Sketch {
  count: Count,
  votes: [FewVotes; max_gardeners],
  is_heavy: Bool,
  heavy_votes: [Votes; max_gardeners],
  extra_losses: [ExtraLoss; max_gardeners],
}

pub fn Sketch.cliff(self, seat: Int? = none) -> Cliff {
  var water: List<Measures> = [@extra_losses[0]]
  for at in 1..@count { water.insert(0, water[0] + min_loss + @extra_losses[at]) }
  votes: List<Votes> = List.filled_by(@count, at => {
    if @is_heavy { @heavy_votes[at] } else { @votes[at] }
  })

  cliff_of(votes, water, seat)
}

// Returns this cliff with a person at each seat that `people` marks, and computers elsewhere.
pub fn Sketch.match_cliff(self, people: [Bool; max_gardeners]) -> Cliff {
  names = ["Ann", "bo", "CY", "Di", "Dill", "Meg"]
  ledges = @cliff().ledges
  Cliff {
    ledges: List.filled_by(ledges.size, at => Ledge {
      ..ledges[at],
      gardener: if people[at] { :person(names[at]) } else { :computer(names[at]) },
    }),
  }
}

// Returns shares of this cliff's water, cut from `gifts` to fit. The proposer keeps the rest.
pub fn shares_from(gifts: [Measures; max_gardeners], cliff: Cliff) -> List<Measures> {
  var shares: List<Measures> = [cliff.water()]
  for seat in 1..cliff.ledges.size {
    gift = gifts[seat] % (shares[0] + 1)
    shares[0] -= gift
    shares.push(gift)
  }

  shares
}

// Returns every way to divide the water among this many gardeners.
pub fn divisions(water: Measures, count: Int) -> List<List<Measures>> {
  if count == 1 { return [[water]] }
  var all = List<List<Measures>>()
  for first in 0..=water {
    for rest in divisions(water - first, count - 1) { all.push([Measures(first)] + rest) }
  }

  all
}

// Drops blank lines and the spaces that line up columns, for tests that are about the figures.
pub fn squeezed(lines: [Text]) -> List<Text> {
  lines.filter(line => not line.is_blank()).map(line => line.words().list().join(" "))
}
