// Cliffs for the other tests.
import ./cliff { Cliff, Gardener, Ledge, Measures, Votes, max_gardeners, min_loss }

// Builds a cliff from its votes and water, from the top. `seat` is the person's, if they're on it.
pub fn cliff_of(votes: [Votes], water: [Measures], seat: Int? = none) -> Cliff {
  Cliff {
    ledges: List.filled_by(votes.size, at => Ledge {
      gardener: if seat == at { :you } else { Gardener.all[at + 1] },
      votes: votes[at],
      water: water[at],
    }),
  }
}

type ExtraLoss = Int where 0 <= it <= 10
type Count = Int where 1 <= it <= max_gardeners

// Tests generate these, since random ledges seldom make a cliff.
pub data Sketch {
  count: Count,
  votes: [Votes; max_gardeners],
  extra_losses: [ExtraLoss; max_gardeners],
}

pub fn Sketch.cliff(self, seat: Int? = none) -> Cliff {
  var water: List<Measures> = [@extra_losses[0]]
  for at in 1..@count { water.insert(0, water[0] + min_loss + @extra_losses[at]) }
  cliff_of(@votes[..@count], water, seat)
}
