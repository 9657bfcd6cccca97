// How a week is played, from a day's first move to the summary.
import server/scenarios
import ../day { Day }
import ../deal { Weekday }
import ../game { Game, Refusal }
import ../main { expect_week }
import ../reasoning
import ./games { week_of }

// With seed 7, Monday has you, Dill and Elder, and Tuesday has Clover, you and Dill.

test "the person is told what became of their proposal" {
  var game = Game(7, :monday)
  expect game.prompt() == "> Share out 39 measures, as in \"elder 5\". You keep the rest."
  expect game.hear("  Dill 10 ")[..5] == [
    "",
    "You propose: you 29, Dill 10, Elder 0.",
    "  For:     you (3) and Dill (4)",
    "  Against: Elder (6)",
    "Passed, by 7 votes to 6.",
  ]
}

test "a person who's left above watches the others share" {
  var game = Game(7, :monday)
  reply = game.hear("dill 9")
  expect reply.has("Dill proposes: Dill 9, Elder 21.")
  expect reply.has("Passed, by 10 votes to 0.")
  expect game.day.winnings(:you) == 0
}

test "refusing an offer can make the person the proposer" {
  var game = Game(7, :tuesday)
  expect game.greeting().last() == "Clover proposes: Clover 29, you 7, Dill 0."
  expect game.hear("NO").has("The water falls to your ledge, and shrinks to 26 measures.")
  expect game.hear("clover 1") fails Refusal { advice: "Clover isn't in reach of this water." }
  reply = game.hear("dill 16")
  expect reply.has("You were right to refuse 7, since waiting was worth 10.")
  expect reply.has("No majority was cheaper.")
  expect game.day.winnings(:you) == 10
}

test "after a fall, the scene leaves out those above" {
  var game = Game(7, :thursday)
  _ = game.hear("no")
  reply = game.hear("no")
  scene = game.hear("cliff")
  expect reply.last_items(scene.size) == scene
  expect scene.join("\n") == """
             votes  water
      Aster      -      -  ## left above
      Dill       -      -  #### left above
      You        2     18  ######~~~~~~ <- now
      Elder      5      9  ########...

    It takes 4 of the 7 votes in reach to pass.
    """
  expect game.prompt() == "> Share out 18 measures, as in \"elder 5\". You keep the rest."
}

test "each vote is reviewed, however far below the proposer the person stood" {
  var game = Game(7, :thursday)
  for line in ["no", "no"] { _ = game.hear(line) }
  reply = game.hear("keep")
  expect reply.filter(line => line.ends_with(" from below.")) == [
    "Aster needed 7 votes from below.",
    "Dill needed 1 vote from below.",
    "You needed 2 votes from below.",
  ]
  expect reply.has("You were right to refuse 6, since waiting was worth 9.")
  expect reply.has("It was a mistake to refuse 9, since waiting was worth 8.")
  expect reply.last() == "You carry home 0 measures. The best play wins 9."
}

test "overpaying one of two equally cheap gardeners isn't taken for buying the wrong one" {
  // Briar and Elder each make a majority with you, and each costs 13.
  var game = Game(10, :monday)
  reply = game.hear("elder 14")
  expect reply.last_items(5)[..3] == [
    "Elder could have been won over for 13, which is 1 less.",
    "At these prices, the cheapest majority was with Elder.",
    "It costs 13, and leaves you 23.",
  ]
  expect not reply.any(line => line.starts_with("Briar could have been won over"))
}

test "a gardener who was overpaid is named, even if another was cheaper still" {
  // Dill costs 10 and Elder 22.
  var game = Game(7, :monday)
  reply = game.hear("elder 30")
  expect reply.has("Elder could have been won over for 22, which is 8 less.")
  expect reply.has("Paying Elder 30 was no part of the cheapest deal.")
}

test "the next day waits until the person is ready, and Sunday is the last" {
  var game = Game(7, :saturday)
  _ = game.hear("yes")
  expect game.hear("yes") fails Refusal { advice: "Today's water has been shared." }
  expect game.prompt() == "> Press Enter for the next day, or type quit."
  expect game.hear(each("", "next")).has("=== Sunday ===")
  _ = game.hear("keep")
  expect game.is_over()
}

// Returns the move that the backward reasoning recommends.
fn best_move(day: Day) -> Text {
  if day.is_over() { return "" }
  cliff = day.cliff()
  offer = day.offer() else return reasoning.best_shares(cliff).map(share => "{share}").join(" ")
  seat = cliff.seat_of(:you) else panic("the person is in reach")
  if offer[seat] > reasoning.expectations(cliff)[seat] { "yes" } else { "no" }
}

test "every week can be played to a full bloom" (seed: Int) {
  var game = Game(seed, :monday)
  while not game.is_over() { _ = game.hear(best_move(game.day)) }
  expect week_of(game).harvests.map(harvest => harvest.weekday) == Weekday.all
  expect week_of(game).harvests.all(harvest => harvest.won == harvest.best)
  expect game.farewell().has("Your garden is in full bloom.")
}

test "a day's cliff doesn't depend on where the week began" (seed: Int) {
  var game = Game(seed, :monday)
  while not game.is_over() {
    is_new_day = game.day.is_over()
    reply = game.hear(best_move(game.day))
    if is_new_day {
      expect Game(seed, week_of(game).weekday).greeting().last_items(reply.size) == reply
    }
  }
}

test "a week can start on a later day, and ends with Sunday" with scenarios {
  expect_week(
    arguments: "--seed 7 --day saturday",
    input: "no\n19 0 23 0\nnext\n47 0 1 0 0 17\n",
    transcript: "week/last_days.txt",
  )
}

test "a proposal is held against the cheapest majority that it most resembles" with scenarios {
  expect_week(arguments: "--seed 10", input: "elder 14\n", transcript: "week/equally_cheap.txt")
}

test "each mistake in shares is explained, and the question is asked again" with scenarios {
  expect_week(
    arguments: "--seed 7",
    input: "dill 1.5\ndill 99\ndill 100\ndill 1 d 2\n29 10\n29 10 1\nme 28 dill 10\nquit\n",
    transcript: "week/mistakes.txt",
  )
}
