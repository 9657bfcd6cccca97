test "a day's winnings are set beside the best" {
  harvest = Harvest { weekday: :monday, won: 1, best: 29, hints: 0 }
  expect harvest.sentence() == "You carry home 1 measure. The best play wins 29."
  expect Harvest { ..harvest, won: 29 }.sentence()
    == "You carry home 29 measures. No play could win more."
}

test "each day's plant grows with its water" {
  harvests = [
    Harvest { weekday: :monday, won: 29, best: 29, hints: 2 },
    Harvest { weekday: :tuesday, won: 9, best: 12, hints: 0 },
    Harvest { weekday: :wednesday, won: 8, best: 12, hints: 1 },
    Harvest { weekday: :thursday, won: 0, best: 7, hints: 0 },
  ]

  expect ledger(harvests)[1..].join("\n") == """
    === Your garden ===
                 won  best  hints
      Monday      29    29      2  --<-<@
      Tuesday      9    12      0  --<-o
      Wednesday    8    12      1  --<
      Thursday     0     7      0  .
      In all      46    60      3

    Your garden is in bud.
    """
}

test growth {
  12, 12 => :blooming
  11, 12 => :budding
  9, 12  => :budding
  8, 12  => :sprouting
  1, 12  => :sprouting
  0, 12  => :bare
}

test "there's no garden before a day is finished" { expect ledger([]).is_empty() }
