// What hints show, and how they're counted.
import server/scenarios
import ../main { expect_week }

test "hints carry on as the water falls, and the summary counts their steps" with scenarios {
  expect_week(
    arguments: "--seed 7 --day thursday",
    input: "hint\nno\nno\nhint\nkeep\ncliff\nexit\n",
    transcript: "hints/across_falls.txt",
  )
}
