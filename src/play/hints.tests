// What hints show, and how they're counted.
import server/scenarios
import ../game { Game }
import ../main { expect_week }
import ./games { week_of }

test "each hint adds a step, and none gives the answer away" {
  var game = Game(7, :monday)
  expect game.hear("hint")[2..] == [
    "  Elder             20    -     -     20",
    "Carry on from there, or type hint for the next step.",
  ]
  second = game.hear("hint")
  expect second[3] == "  Dill              30    -     9     21"
  expect game.hear("hint") == second
  expect game.hear("keep").has("  You               39   29    10      0")
  _ = game.hear("")
  expect game.hear("hint").size == 4
}

test "hints from higher up don't give away a lower ledge's answer" {
  var game = Game(7, :tuesday)
  for line in ["hint", "hint", "no"] { _ = game.hear(line) }
  expect game.hear("hint")[2..] == [
    "  Dill              15    -    15",
    "The bottom row is what each expects from waiting. A vote costs 1 more.",
  ]
}

test "a voter's last hint is about waiting, and not about buying votes" {
  var game = Game(7, :tuesday)
  _ = game.hear("hint")
  expect game.hear("hint").last() == "The bottom row is what each can expect if the water falls."
}

test "the summary counts each step that a hint showed once, on its own day" {
  var game = Game(7, :monday)
  for line in ["hint", "hint", "hint", "dill 12", "", "hint", "no", "hint", "dill 16", "", "keep"] {
    _ = game.hear(line)
  }

  expect week_of(game).harvests.map(harvest => harvest.hints) == [2, 1, 0]
  expect week_of(game).harvests.map(harvest => harvest.won) == [27, 10, 0]
}

test "hints carry on as the water falls, and the summary counts their steps" with scenarios {
  expect_week(
    arguments: "--seed 7 --day thursday",
    input: "hint\nno\nno\nhint\nkeep\ncliff\nexit\n",
    transcript: "hints/across_falls.txt",
  )
}
