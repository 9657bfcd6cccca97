import ./helpers { Sketch, cliff_of }

test "the picture shows who's left above, where the water is, and what's still to fall" {
  expect picture(cliff_of([3, 2, 4], [38, 27, 15], seat: 1), 1).join("\n") == """
              votes  water
      Aster       -      -  ## left above
      You         2     27  ####~~~~~~~~~ <- now
      Clover      4     15  ######.....
    """
}

test "any cliff fits a terminal" (sketch: Sketch) {
  expect picture(sketch.cliff(), 0).all(line => line.size < 80)
}

test "the forecast starts at the last ledge, and stops where it's told to" {
  cliff = cliff_of([2, 4, 4, 6], [46, 35, 22, 11], seat: 0)
  expect forecast(cliff, 3).join("\n") == """
    Working backward, each proposer's best shares are:
      If it reaches  water  You  Briar  Clover  Dill
      Dill              11    -      -       -    11
      Clover            22    -      -      10    12
      Briar             35    -     24      11     0
    """
  expect forecast(cliff, 4).last() == "  You               46   33      0      12     1"
}

test "a rejection says where the water goes" {
  turn = Turn(cliff_of([3, 2, 4], [38, 27, 15], seat: 0), [38, 0, 0], [])
  expect majority(turn.cliff) == "It takes 5 of the 9 votes in reach to pass."
  expect proposal(turn.cliff, turn.shares) == "You propose: you 38, Briar 0, Clover 0."
  expect outcome(turn) == [
    "  For:     you (3)",
    "  Against: Briar (2) and Clover (4)",
    "Rejected, with 3 votes to 6. You stay above, out of reach.",
    "The water falls to Briar's ledge, and shrinks to 27 measures.",
  ]
}

test "a proposal can pass with nobody against it" {
  turn = Turn(cliff_of([2, 4], [27, 15], seat: 1), [11, 16], [:you])
  expect proposal(turn.cliff, turn.shares) == "Aster proposes: Aster 11, you 16."
  expect outcome(turn)
    == ["  For:     Aster (2) and you (4)", "  Against: nobody", "Passed, by 6 votes to 0."]
}

test "the last ledge needs no vote" {
  turn = Turn(cliff_of([2], [9]), [9], [])
  expect proposal(turn.cliff, turn.shares) == "Aster takes all that's left."
  expect outcome(turn).is_empty()
}
