import ./helpers { Sketch, named_cliff }
import ./plain

// Plays the next round. People propose as computers would, and vote so too unless `all_refuse`.
fn play_round(edit contest: Match, all_refuse: Bool = false) {
  var day = contest.next_round()
  while not day.is_over() {
    ledges = day.cliff().ledges
    if day.offer() is some(offer) {
      seat = ledges.find_where(ledge => ledge.gardener == day.voter()) else panic("one is asked")
      day.vote(not all_refuse and offer[seat] > plain.waiting(ledges)[seat])
    } else {
      day.propose(plain.best(ledges))
    }
  }

  contest.record(day)
}

test "everyone climbs one ledge, the top gardener goes to the bottom, and the ledges stay" {
  var contest = Match(named_cliff("Ann Dill* Bo", [3, 4, 6], [39, 30, 20]))
  while not contest.is_finished() { play_round(edit contest) }
  expect contest.rounds.map(round => round.dawn)
    == ["Ann Dill* Bo", "Dill* Bo Ann", "Bo Ann Dill*"].map(names => {
      named_cliff(names, [3, 4, 6], [39, 30, 20])
    })
}

test "if all play as computers would, all tie with the top ledge's water" (
  sketch: Sketch,
  people: [Bool; 6],
) {
  cliff = sketch.match_cliff(people)
  if not cliff.needs_a_person() { return }
  var contest = Match(cliff)
  while not contest.is_finished() {
    expect contest.winners().is_empty()
    play_round(edit contest)
  }

  expect cliff.gardeners().all(gardener => contest.total(gardener) == cliff.water())
  expect contest.winners() == cliff.gardeners() and contest.ranking() == cliff.gardeners()
}

test "the highest total wins, and leads the ranking" {
  cliff = named_cliff("Ann Dill* Bo", [3, 4, 6], [39, 30, 20])
  var contest = Match(cliff)
  while not contest.is_finished() { play_round(edit contest, all_refuse: true) }

  // Dill takes Ann's 10, then Ann is left the last 20, and then Ann buys Dill for 21.
  expect cliff.gardeners().map(gardener => contest.total(gardener)) == [58, 31, 0]
  expect contest.winners() == [:person("Ann")]

  contest = Match(named_cliff("Ann Bo Dill*", [1, 1, 1], [39, 30, 20]))
  play_round(edit contest, all_refuse: true)
  expect contest.ranking().map(gardener => gardener.name()) == ["dill", "bo", "ann"]
}
