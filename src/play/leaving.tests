// Which lines leave a game, and what's kept when one does.
import server/scenarios
import ../main { expect_match, expect_week }

test "the end of the input drops the unfinished round" with scenarios {
  expect_match(
    file: "\n  Ann   100 100\n\nBo\t1 1  \n",
    input: "bo 30\nno\n\nkeep\n",
    transcript: "leaving/end_of_input.txt",
  )
}

test "q and exit are refused at every prompt of a match" with scenarios {
  expect_match(
    file: "Ann 3 39\nDill 4 30 computer\nBo 6 20\n",
    input: "dill 10\nno\n\nq\nexit\nyes\nno\nq\nexit\n\nexit\ni 29 ann 10\nann 10\nyes\n",
    transcript: "leaving/q_and_exit.txt",
  )
}

test "q starts a share for Quinn, and only quit leaves" with scenarios {
  expect_match(
    file: "Ann 3 39\nQuinn 4 30 computer\nBo 6 20\n",
    input: "q\nq 10\n Q \nno\n QUIT \nyes\n",
    transcript: "leaving/quinn.txt",
  )
}

test "a finished day outlasts rules, cliff, hint and undo" with scenarios {
  expect_week(
    arguments: "--seed 7",
    input: "dill 10\nrules\n\ncliff\nhint\nrules\nundo\nq\nyes\n",
    transcript: "leaving/finished_day.txt",
  )
}
