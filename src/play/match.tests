// How a match is played, from its first round to its winner.
import server/scenarios
import ../main { expect_match }

test "two people and a computer who all play their best tie" with scenarios {
  expect_match(
    file: "Ann 3 39\nDill 4 30 computer\nBo 6 20\n",
    input: "dill 10\nno\n\nyes\nno\n\nann 10\nyes\n",
    transcript: "match/all_tie.txt",
  )
}

test "three people bargain, err and let the water fall" with scenarios {
  expect_match(
    file: "Cy 2 40\nAnn 2 30\nBo 3 12\n",
    input: "ann 15\naccept\nno\n\nbo 20 cy 1\nno\nno\nkeep\nno\n\ncy 17\nyes\nno\n",
    transcript: "match/bargaining.txt",
  )
}

test "a computer can win a match" with scenarios {
  expect_match(
    file: "Pat 2 50\nAster 3 41 computer\nBriar 1 30 computer\nClover 4 18 computer\n",
    input: "aster 5 briar 2\n\nyes\n\nno\n\nno\n",
    transcript: "match/computer_wins.txt",
  )
}

test "a share may be 100, and the rules can be read between rounds" with scenarios {
  expect_match(
    file: "Ann 1 100\nBo 2 94\n",
    input: "bo 101\nbo 100\nyes\n?\nnext\nann 94\nno\n",
    transcript: "match/rules.txt",
  )
}
