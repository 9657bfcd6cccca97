// How a week is played, from a day's first move to the summary.
import server/scenarios
import ../main { expect_week }

test "a week can start on a later day, and ends with Sunday" with scenarios {
  expect_week(
    arguments: "--seed 7 --day saturday",
    input: "no\n19 0 23 0\nnext\n47 0 1 0 0 17\n",
    transcript: "week/last_days.txt",
  )
}

test "a proposal is held against the cheapest majority that it most resembles" with scenarios {
  expect_week(arguments: "--seed 10", input: "elder 14\n", transcript: "week/equally_cheap.txt")
}

test "each mistake in shares is explained, and the question is asked again" with scenarios {
  expect_week(
    arguments: "--seed 7",
    input: "dill 1.5\ndill 99\ndill 100\ndill 1 d 2\n29 10\n29 10 1\nme 28 dill 10\nquit\n",
    transcript: "week/mistakes.txt",
  )
}
