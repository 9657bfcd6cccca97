// The cliff: who stands where, with how many votes, and how much water reaches them.

pub const max_gardeners = 6
pub const max_votes = 100
pub const max_water = 100

// Each drop evaporates at least this much. It's enough for a proposer to outbid the next ledge for
// every vote and still keep some, so nobody is ever doomed to be rejected.
pub const min_loss = max_gardeners

pub type Votes = Int where 1 <= it <= max_votes
pub type Measures = Int where 0 <= it <= max_water

// `you` is the lone person who plays a week. In a match, people have names as computers do.
pub type Gardener = you | person(Text) | computer(Text)

// Everyone who may turn up in a week.
pub const week_gardeners: List<Gardener> = [
  :you,
  :computer("Aster"),
  :computer("Briar"),
  :computer("Clover"),
  :computer("Dill"),
  :computer("Elder"),
  :computer("Fern"),
]

pub fn Gardener.is_person(self) -> Bool { self is not :computer(_) }

// Says whether a review may tell what this gardener would have taken. A week holds you to the
// backward reasoning, but nobody knows what a person in a match would settle for.
pub fn Gardener.has_a_known_price(self) -> Bool { self is not :person(_) }

// Returns the name as it's shown.
pub fn Gardener.title(self) -> Str {
  match self {
    :you => "You"
    :person(title) | :computer(title) => title
  }
}

// Returns the name as it's compared with what people type.
pub fn Gardener.name(self) -> Text { @title().lower_ascii() }

// `water` is what's left of the waterfall when it reaches this ledge.
pub data Ledge { gardener: Gardener, votes: Votes, water: Measures }

// The ledges that are still in reach, from the top. The water is at the first, whose gardener
// proposes. Those left above aren't in the list, so nothing can count their votes or pay them.
pub data Cliff { ledges: List<Ledge> }
  where 1 <= ledges.size <= max_gardeners,
    every i in 1..ledges.size { ledges[i].water + min_loss <= ledges[i - 1].water },
    // Nobody stands on two ledges, so a gardener who's left above is out of reach for good.
    every i in 0..ledges.size {
      every j in 0..i { ledges[i].gardener != ledges[j].gardener }
    }

pub fn Cliff.water(self) -> Measures { @ledges[0].water }
pub fn Cliff.proposer(self) -> Gardener { @ledges[0].gardener }
pub fn Cliff.is_last_ledge(self) -> Bool { @ledges.size == 1 }
pub fn Cliff.total_votes(self) -> Int { @ledges.sum(ledge => ledge.votes) }

pub fn Cliff.gardeners(self) -> List<Gardener> { @ledges.map(ledge => ledge.gardener) }

// Says whether a person has a proposal to make or a vote to cast, with the water here.
pub fn Cliff.needs_a_person(self) -> Bool {
  not @is_last_ledge() and @ledges.any(ledge => ledge.gardener.is_person())
}

// Says whether computers play everyone but `you`, as they do in a week.
pub spec fn Cliff.is_solo(self) -> Bool {
  every ledge in @ledges { ledge.gardener is not :person(_) }
}

// Returns how many ledges below the water this gardener is, or none if it's out of reach.
pub fn Cliff.seat_of(self, gardener: Gardener) -> Int? {
  claim every at, ledge in @ledges { (ledge.gardener == gardener) == (result == at) }
  claim if result is some(seat) { 0 <= seat < @ledges.size }

  @ledges.find_where(ledge => ledge.gardener == gardener)
}

// Returns the fewest votes that pass a proposal.
pub fn Cliff.majority(self) -> Int {
  claim 2 * result > @total_votes() >= 2 * (result - 1)

  @total_votes() / 2 + 1
}

// Returns what's in reach once the water has fallen by one ledge.
pub fn Cliff.below(self) -> Cliff {
  require @ledges.size > 1
  claim result.ledges == @ledges[1..]
  claim result.water() < @water()
  claim result.seat_of(@proposer()) is none

  Cliff { ledges: copy @ledges[1..] }
}

// Says whether these shares, one for each gardener in reach, divide exactly the water remaining.
pub fn Cliff.is_divided_by(self, shares: [Measures]) -> Bool {
  claim result == (shares.size == @ledges.size and shares.sum() == @ledges[0].water)

  shares.size == @ledges.size and shares.sum(share => Int(share)) == @water()
}
