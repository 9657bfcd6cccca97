import ./plain

test "a seed repeats its days" (seed: Int, weekday: Weekday) {
  expect deal(seed, weekday).dawn == deal(seed, weekday).dawn
  expect deal(seed, weekday).offer() == deal(seed, weekday).offer()
}

test "each seed deals its own cliffs, and each day of a week its own" {
  var cliffs = Set<Text>()
  for seed in 0..20 {
    for weekday in Weekday.all { cliffs.add("{deal(seed, weekday).dawn}") }
  }

  expect cliffs.size == 20 * 7
}

test "the cliffs grow through the week, and the person proposes every other day" {
  dawns = Weekday.all.map(weekday => deal(7, weekday).dawn)
  expect dawns.map(dawn => dawn.ledges.size) == [3, 3, 4, 4, 5, 5, 6]
  expect dawns.map(dawn => dawn.proposer() == :you) == [true, false, true, false, true, false, true]
}

test "nobody starts a day with half of the votes" {
  weekday = each(Weekday.all)
  for seed in 0..100 {
    votes = deal(seed, weekday).dawn.ledges.map(ledge => Int(ledge.votes))
    expect votes.all(own => 1 <= own <= 6 and own < votes.sum() - own)
  }
}

test "each day has the person in their seat, and nobody twice" (seed: Int, weekday: Weekday) {
  day = deal(seed, weekday)
  expect day.turns.is_empty()
  expect day.dawn.seat_of(:you) == weekday.seat
  expect Set.of(day.dawn.ledges.map(ledge => ledge.gardener)).size == weekday.gardeners
}

test "every day has water to win, and a way to lose it" (seed: Int, weekday: Weekday) {
  day = deal(seed, weekday)
  expect day.best_winnings() > 0
  if day.offer() is some(offer) {
    expect Turn(day.dawn, offer, [:you]).is_passed()
    expect not Turn(day.dawn, offer, []).is_passed()
    expect 1 <= (offer[weekday.seat] - reasoning.expectations(day.dawn)[weekday.seat]).abs() <= 3
  } else {
    var greedy = copy day
    greedy.propose([day.dawn.water()] + List.filled(weekday.gardeners - 1, 0))
    expect greedy.winnings(:you) == 0
  }
}

test "a majority costs at least a fifth of the water, and a voter has 6 measures at stake" {
  weekday = each(Weekday.all)
  for seed in 0..100 {
    ledges = deal(seed, weekday).dawn.ledges
    if weekday.seat == 0 {
      expect 5 * plain.best(ledges)[0] <= 4 * ledges[0].water
    } else {
      expect plain.waiting(ledges)[weekday.seat] >= 6
    }
  }
}

test "always saying yes is wrong about half of the time" {
  weekday = each(Weekday.tuesday, Weekday.thursday, Weekday.saturday)
  var mistakes = 0
  for seed in 0..100 {
    var day = deal(seed, weekday)
    day.vote(true)
    if day.winnings(:you) < day.best_winnings() { mistakes += 1 }
  }

  expect 35 <= mistakes <= 65
}
