// Which gardener a word in shares means.
import server/scenarios
import ../main { expect_match, expect_week }

test "names that start alike, refused lines, and hints between two votes" with scenarios {
  expect_match(
    file: "Al 1 45\nAlma 2 36\nMeg 2 25 computer\nbo 1 10\n",
    input: "a 5\nme 5 bo 1\nAL 30 alm 3, m12\nmaybe\nno\nhint\ncliff\nzed\nn\nal 1\nhint\nhint\nb 1\nquit\n",
    transcript: "names/alike.txt",
  )
}

test "in a week, y is short for you, and a gardener who isn't there is out of reach"
    with scenarios {
  expect_week(
    arguments: "--seed 7",
    input: "dill 500\nfern 1\ny 29 d10\nquit\n",
    transcript: "names/in_a_week.txt",
  )
}

test "a gardener may be named Undo" with scenarios {
  expect_match(
    file: "Ann 1 100\nUndo 2 10\n",
    input: "undo 5\nundo\nundo 11\nyes\n\nann 11\nundo\nkeep\nyes\n",
    transcript: "names/undo.txt",
  )
}

test "i doesn't give the proposer's share to Ivy" with scenarios {
  expect_match(
    file: "Ann 3 39\nIvy 4 30 computer\nBo 6 20\n",
    input: "I 29 bo 10\ni10\nme 29 bo 10\nundo\niv 10\nno\nquit\n",
    transcript: "names/ivy.txt",
  )
}

test "keep isn't short for Keeper, in reach or not" with scenarios {
  expect_match(
    file: "Keeper 3 39\nAnn 4 30\nBo 6 20 computer\n",
    input: "keep 29 bo 10\nk 29 bo 10\nundo\nkeep\nno\nkeep 9 bo 21\nbo 21\nquit\n",
    transcript: "names/keeper.txt",
  )
}

test "gardeners may be named I and Keep" with scenarios {
  expect_match(
    file: "Ann 3 50\nI 2 40\nKeep 2 30 computer\nIvy 2 20 computer\n",
    input: "i 5 keep 6\nyes\nquit\n",
    transcript: "names/i_and_keep.txt",
  )
}

test "i is refused in the same words where it starts two names" with scenarios {
  expect_match(
    file: "Ann 3 39\nIan 4 30 computer\nIvy 6 20 computer\n",
    input: "i 10\nia 10\nundo\n\ncliff\nhint\nundo\nmaybe\nno\nquit\n",
    transcript: "names/ian_and_ivy.txt",
  )
}
