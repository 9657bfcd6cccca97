// The game's rules, worked out the slow and obvious way for the other tests to compare with. This
// calls none of the game's code, so that a slip there can't be in both.
import ./cliff { Gardener, Ledge, Measures }

pub fn total_votes(ledges: [Ledge]) -> Int { ledges.sum(ledge => Int(ledge.votes)) }

// Returns the fewest votes that outnumber the rest.
pub fn votes_to_pass(ledges: [Ledge]) -> Int {
  var votes = 0
  while votes <= total_votes(ledges) - votes { votes += 1 }
  votes
}

// Returns what each gardener gets if the first one's proposal is rejected.
pub fn waiting(ledges: [Ledge]) -> List<Measures> {
  if ledges.size == 1 { [0] } else { [0] + best(ledges[1..]) }
}

// Returns the shares that a computer proposes.
pub fn best(ledges: [Ledge]) -> List<Measures> { cheapest_deals(ledges)[0] }

// Tries every coalition. A nearer gardener is a higher bit, so of two that cost the same, the one
// with the nearest gardener that the other lacks comes first.
pub fn cheapest_deals(ledges: [Ledge]) -> List<List<Measures>> {
  expected = waiting(ledges)
  var passing = List<List<Measures>>()
  for coalition in reverse 0..(1 << (ledges.size - 1)) {
    var payments = List<Measures>(), votes = Int(ledges[0].votes)
    for seat in 1..ledges.size {
      is_in = ((coalition >> (ledges.size - 1 - seat)) & 1) == 1
      payments.push(if is_in { expected[seat] + 1 } else { 0 })
      if is_in { votes += ledges[seat].votes }
    }

    if votes >= votes_to_pass(ledges)
        and Measures.of(ledges[0].water - payments.sum()) is some(kept) {
      passing.push([kept] + payments)
    }
  }

  most = passing.map(shares => shares[0]).max() else panic("no coalition can be afforded")
  passing.filter(shares => shares[0] == most)
}

// A proposal to the gardeners on `ledges`, and the people who accept it.
pub data Ballot { ledges: List<Ledge>, shares: List<Measures>, backers: List<Gardener> }

pub fn Ballot.is_for(self, seat: Int) -> Bool {
  if seat == 0 { return true }
  if @ledges[seat].gardener is not :computer(_) { return @backers.has(@ledges[seat].gardener) }
  @shares[seat] > waiting(@ledges)[seat]
}

// Returns the gardeners who are for the proposal if `side` is true, and otherwise the rest.
pub fn Ballot.voters(self, side: Bool) -> List<Ledge> {
  var voters = List<Ledge>()
  for seat, ledge in @ledges {
    if @is_for(seat) == side { voters.push(ledge) }
  }

  voters
}

pub fn Ballot.passes(self) -> Bool { total_votes(@voters(true)) >= votes_to_pass(@ledges) }
