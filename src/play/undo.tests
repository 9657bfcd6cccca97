// Taking moves back.
import server/scenarios
import ../game { Game, Refusal }
import ../helpers { Sketch, named_cliff }
import ../main { expect_match, expect_week }
import ./games { at_every_prompt, four_friends, reply_to }

test "undo says whose move it takes back, and asks them again" {
  var game = four_friends()
  for line in ["bo 1", "no", "maybe", "cliff", "rules"] { _ = reply_to(edit game, line) }

  expect game.hear(each("undo", " UNDO ", "Undo")) == ["Bo's vote is taken back."]
  expect game.prompt() == "> Bo, do you accept? Type yes or no."
  expect game.hear("undo") == ["Ann's proposal is taken back."]
  expect game.hear("undo") fails Refusal { advice: "There's nothing to take back." }
  expect game == four_friends()
}

test "undo lets nobody vote again after seeing the others' votes" {
  var game = four_friends()
  for line in ["keep", "no", "no"] { _ = game.hear(line) }
  expect game.hear("no").has("  Against: Bo (2), Cy (2) and Dee (2)")
  fallen = game
  expect game.hear("undo") fails Refusal { advice: "There's nothing to take back." }

  // A move on the next ledge can be taken back, but it opens no way to those above.
  _ = game.hear("cy 2")
  expect game.hear("undo") == ["Bo's proposal is taken back."]
  expect game.hear("undo") fails Refusal { advice: "There's nothing to take back." }
  expect game == fallen
}

test "undo never reaches into a finished round" {
  var game = four_friends()
  for line in ["keep", "yes", "yes", "yes"] { _ = game.hear(line) }
  expect game.hear("undo") fails Refusal { advice: "Today's water has been shared." }
  _ = game.hear("")
  expect game.hear("undo") fails Refusal { advice: "There's nothing to take back." }
}

test "a later voter can answer again for an earlier one, and the screen says whose vote it was" {
  var game = Game.match_on(named_cliff("Ann Bo Cy", [1, 1, 1], [40, 30, 20]))
  for line in ["keep", "no"] { _ = game.hear(line) }
  expect game.hear("undo") == ["Bo's vote is taken back."]
  _ = game.hear("yes")
  expect game.hear("no")[..3]
    == ["  For:     Ann (1) and Bo (1)", "  Against: Cy (1)", "Passed, by 2 votes to 1."]
}

test "a person who plays against computers alone never has a move to take back" (sketch: Sketch) {
  cliff = sketch.match_cliff([true, false, false, false, false, false])
  if not cliff.needs_a_person() { return }
  var games = at_every_prompt(Game.match_on(cliff))
  for edit game in games { expect game.hear("undo") fails Refusal { .. } }
}

test "only a match's rules list undo" {
  var friends = four_friends(), week = Game(7, :monday)
  expect friends.hear("rules").any(line => line.starts_with("  undo "))
  expect not week.hear("rules").any(line => line.contains("undo"))
}

test "a week refuses undo as it does any other word" {
  var game = Game(7, :tuesday)
  expect game.hear("undo") fails Refusal {
    advice: "That isn't a vote. If you're stuck, type rules.",
  }

  _ = game.hear("no")
  expect game.hear("undo") fails Refusal {
    advice: "I can't read that as shares. Give each name a number, or type rules.",
  }

  _ = game.hear("dill 16")
  expect game.hear("undo") fails Refusal { advice: "Today's water has been shared." }
}

test "a slip in a proposal is taken back, but nothing between rounds or of a computer's"
    with scenarios {
  expect_match(
    file: "Ann 3 39\nDill 4 30 computer\nBo 6 20\n",
    input: "dill 1\nundo\ndill 10\nno\nundo\n\nundo\nquit\n",
    transcript: "undo/proposal.txt",
  )
}

test "a vote is taken back, and the review knows nothing of it" with scenarios {
  expect_match(
    file: "Ann 3 50\nBo 2 40\nCy 2 30\nDee 2 20\n",
    input: "bo 10 cy 10\nno\nno\nundo\nyes\nyes\nquit\n",
    transcript: "undo/vote.txt",
  )
}

test "undo passes over hints and refused lines, back to the start of the round" with scenarios {
  expect_match(
    file: "Ann 3 50\nBo 2 40\nCy 2 30\nDee 2 20\n",
    input: "bo 5\nyes\nhint\nno\nmaybe\nundo\n UNDO \nundo\nundo\ncliff\nhint\nquit\n",
    transcript: "undo/past_hints.txt",
  )
}

test "a vote on a computer's proposal is taken back, but not the proposal" with scenarios {
  expect_match(
    file: "Dill 3 39 computer\nAnn 4 30\nBo 6 20\n",
    input: "undo\nno\nundo\nundo\nyes\nno\nquit\n",
    transcript: "undo/computers_proposal.txt",
  )
}

test "moves are taken back after a fall" with scenarios {
  expect_match(
    file: "Ann 3 50\nBo 2 40\nCy 2 30\nDee 2 20\n",
    input: "keep\nno\nno\nno\ncy 2\nyes\nundo\nundo\ncy 20\nyes\nno\nquit\n",
    transcript: "undo/after_a_fall.txt",
  )
}

test "a week has no undo" with scenarios {
  expect_week(arguments: "--seed 7", input: "undo\nquit\n", transcript: "undo/in_a_week.txt")
}
