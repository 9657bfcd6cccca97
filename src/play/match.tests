// How a match is played, from its first round to its winner.
import server/scenarios
import ../game { Game, Refusal }
import ../helpers { named_cliff }
import ../main { expect_match }
import ./games { reply_to }

test "nothing that can be typed tells one earlier vote from the other" {
  line = each("cliff", "hint", "rules", "undo", "maybe", "quit", "yes", "no")
  seen = ["yes", "no"].map(vote => {
    var game = Game.match_on(named_cliff("Dill* Ann Bo Cy", [1, 2, 2, 2], [40, 30, 20, 10]))
    var lines = reply_to(edit game, vote)
    lines += reply_to(edit game, line)
    lines + [game.prompt()] + game.farewell()
  })

  expect seen[0] == seen[1]
}

test "a match has rules of its own, in and between rounds" {
  var game = Game.match_on(named_cliff("Ann Dill*", [2, 1], [9, 3]))
  rules = game.hear("rules")
  expect rules[0].starts_with("A match has a round for each ledge.")
  expect rules.all(line => line.size <= 80)
  _ = game.hear("keep")
  expect game.hear("rules") == rules
  expect game.hear(each("keep", "yes", "cliff", "hint")) fails Refusal { .. }
}

test "two people and a computer who all play their best tie" with scenarios {
  expect_match(
    file: "Ann 3 39\nDill 4 30 computer\nBo 6 20\n",
    input: "dill 10\nno\n\nyes\nno\n\nann 10\nyes\n",
    transcript: "match/all_tie.txt",
  )
}

test "three people bargain, err and let the water fall" with scenarios {
  expect_match(
    file: "Cy 2 40\nAnn 2 30\nBo 3 12\n",
    input: "ann 15\naccept\nno\n\nbo 20 cy 1\nno\nno\nkeep\nno\n\ncy 17\nyes\nno\n",
    transcript: "match/bargaining.txt",
  )
}

test "a computer can win a match" with scenarios {
  expect_match(
    file: "Pat 2 50\nAster 3 41 computer\nBriar 1 30 computer\nClover 4 18 computer\n",
    input: "aster 5 briar 2\n\nyes\n\nno\n\nno\n",
    transcript: "match/computer_wins.txt",
  )
}

test "a share may be 100, and the rules can be read between rounds" with scenarios {
  expect_match(
    file: "Ann 1 100\nBo 2 94\n",
    input: "bo 101\nbo 100\nyes\n?\nnext\nann 94\nno\n",
    transcript: "match/rules.txt",
  )
}
