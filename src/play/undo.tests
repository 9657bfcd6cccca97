// Taking moves back.
import server/scenarios
import ../main { expect_match, expect_week }

test "a slip in a proposal is taken back, but nothing between rounds or of a computer's"
    with scenarios {
  expect_match(
    file: "Ann 3 39\nDill 4 30 computer\nBo 6 20\n",
    input: "dill 1\nundo\ndill 10\nno\nundo\n\nundo\nquit\n",
    transcript: "undo/proposal.txt",
  )
}

test "a vote is taken back, and the review knows nothing of it" with scenarios {
  expect_match(
    file: "Ann 3 50\nBo 2 40\nCy 2 30\nDee 2 20\n",
    input: "bo 10 cy 10\nno\nno\nundo\nyes\nyes\nquit\n",
    transcript: "undo/vote.txt",
  )
}

test "undo passes over hints and refused lines, back to the start of the round" with scenarios {
  expect_match(
    file: "Ann 3 50\nBo 2 40\nCy 2 30\nDee 2 20\n",
    input: "bo 5\nyes\nhint\nno\nmaybe\nundo\n UNDO \nundo\nundo\ncliff\nhint\nquit\n",
    transcript: "undo/past_hints.txt",
  )
}

test "a vote on a computer's proposal is taken back, but not the proposal" with scenarios {
  expect_match(
    file: "Dill 3 39 computer\nAnn 4 30\nBo 6 20\n",
    input: "undo\nno\nundo\nundo\nyes\nno\nquit\n",
    transcript: "undo/computers_proposal.txt",
  )
}

test "moves are taken back after a fall" with scenarios {
  expect_match(
    file: "Ann 3 50\nBo 2 40\nCy 2 30\nDee 2 20\n",
    input: "keep\nno\nno\nno\ncy 2\nyes\nundo\nundo\ncy 20\nyes\nno\nquit\n",
    transcript: "undo/after_a_fall.txt",
  )
}

test "a week has no undo" with scenarios {
  expect_week(arguments: "--seed 7", input: "undo\nquit\n", transcript: "undo/in_a_week.txt")
}
