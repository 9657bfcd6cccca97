// Finds the cheapest way to buy enough votes.
import ./cliff { Measures, Votes }

// A gardener whose votes can be had for `price` measures or more.
pub data Seller { votes: Votes, price: Measures }

// The votes that these payments win, given one payment for each seller.
pub spec fn votes_won(sellers: [Seller], payments: [Measures]) -> Int {
  claim result >= 0

  if sellers.size == 0 or payments.size == 0 { return 0 }
  first = if payments[0] >= sellers[0].price { sellers[0].votes } else { 0 }
  first + votes_won(sellers[1..], payments[1..])
}

// Returns what to pay each seller to win `needed` votes at the least cost, or none if they don't
// have that many. Between equally cheap choices, it favors the earlier seller.
pub fn cheapest(sellers: [Seller], needed: Int) -> List<Measures>? {
  claim (result is not none) == (needed <= sellers.sum(seller => seller.votes))
  claim if result is some(payments) {
    payments.size == sellers.size
      and votes_won(sellers, payments) >= needed
      and payments.sum() <= sellers.sum(seller => seller.price)
      and every at, paid in payments { paid == 0 or paid == sellers[at].price }
  }

  if needed <= 0 { return List.filled(sellers.size, 0) }
  first = try sellers.first()
  with_first = try cheapest(sellers[1..], needed - first.votes)
  if cheapest(sellers[1..], needed) is some(without_first)
      and without_first.sum() < first.price + with_first.sum() {
    return [0] + without_first
  }

  [first.price] + with_first
}

// No payments that win enough votes cost less than the ones that `cheapest` finds.
pub proof fn nothing_is_cheaper(sellers: [Seller], needed: Int, payments: [Measures]) {
  require payments.size == sellers.size, votes_won(sellers, payments) >= needed
  claim cheapest(sellers, needed) is some(best) and best.sum() <= payments.sum()

  if needed > 0 and sellers.size > 0 {
    won = if payments[0] >= sellers[0].price { sellers[0].votes } else { 0 }
    nothing_is_cheaper(sellers[1..], needed - won, payments[1..])
  }
}
