import ./cliff { Measures }
import ./helpers { named_cliff }

// The top gardener has all the say, and shares each round's 9 measures as given.
fn played(deals: [List<Measures>]) -> Match {
  var the_match = Match(named_cliff("Cy Ann", [2, 1], [9, 1]))
  for shares in deals {
    var day = the_match.next_round()
    day.propose(shares)
    day.vote(true)
    the_match.record(day)
  }

  the_match
}

test "the standings give winnings by round and in all, from the highest total down" {
  expect standings(played([[2, 7], [8, 1]])).join("\n") == """

    --- Standings ---
      round  1  2  in all
      Ann    7  8      15
      Cy     2  1       3
    """
}

test "the highest total wins, equal ones tie, and an unfinished match has no winner" {
  expect closing(played([[2, 7], [8, 1]])).last() == "Ann wins, with 15 measures."
  expect closing(played([[2, 7], [2, 7]])).last() == "Cy and Ann tie, with 9 measures each."
  expect closing(played([[9, 0]])).last() == "The match is unfinished, so nobody wins."
  expect closing(played([])) == ["", "The match is unfinished, so nobody wins."]
}

test "each finished round is reviewed before the last standings" {
  expect closing(played([[2, 7], [8, 1]])).filter(line => line.starts_with("---"))
    == ["--- Review of round 1 ---", "--- Review of round 2 ---", "--- Standings ---"]
}
