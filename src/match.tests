import ./helpers { Sketch, named_cliff }
import ./plain

// Plays the next round. People propose as computers would, and vote so too unless `all_refuse`.
fn play_round(edit the_match: Match, all_refuse: Bool = false) {
  var day = the_match.next_round()
  while not day.is_over() {
    ledges = day.cliff().ledges
    if day.offer() is some(offer) {
      seat = ledges.find_where(ledge => ledge.gardener == day.voter()) else panic("one is asked")
      day.vote(not all_refuse and offer[seat] > plain.waiting(ledges)[seat])
    } else {
      day.propose(plain.best(ledges))
    }
  }

  the_match.record(day)
}

test "everyone climbs one ledge, the top gardener goes to the bottom, and the ledges stay" {
  var the_match = Match(named_cliff("Ann Dill* Bo", [3, 4, 6], [39, 30, 20]))
  while not the_match.is_finished() { play_round(edit the_match) }
  expect the_match.rounds.map(round => round.dawn)
    == ["Ann Dill* Bo", "Dill* Bo Ann", "Bo Ann Dill*"].map(names => {
      named_cliff(names, [3, 4, 6], [39, 30, 20])
    })
}

test "if all play as computers would, all tie with the top ledge's water" (
  sketch: Sketch,
  people: [Bool; 6],
) {
  cliff = sketch.match_cliff(people)
  if not cliff.needs_a_person() { return }
  var the_match = Match(cliff)
  while not the_match.is_finished() {
    expect the_match.winners().is_empty()
    play_round(edit the_match)
  }

  expect cliff.gardeners().all(gardener => the_match.total(gardener) == cliff.water())
  expect the_match.winners() == cliff.gardeners() and the_match.ranking() == cliff.gardeners()
}

test "the highest total wins, and leads the ranking" {
  cliff = named_cliff("Ann Dill* Bo", [3, 4, 6], [39, 30, 20])
  var the_match = Match(cliff)
  while not the_match.is_finished() { play_round(edit the_match, all_refuse: true) }

  // Dill takes Ann's 10, then Ann is left the last 20, and then Ann buys Dill for 21.
  expect cliff.gardeners().map(gardener => the_match.total(gardener)) == [58, 31, 0]
  expect the_match.winners() == [:person("Ann")]

  the_match = Match(named_cliff("Ann Bo Dill*", [1, 1, 1], [39, 30, 20]))
  play_round(edit the_match, all_refuse: true)
  expect the_match.ranking().map(gardener => gardener.name()) == ["dill", "bo", "ann"]
}
