test "lists read as English" {
  expect listed([]) == "nobody"
  expect listed(["Aster"]) == "Aster"
  expect listed(["Aster", "Briar", "you"]) == "Aster, Briar and you"
}

test "names line up on the left, and figures on the right" {
  expect columns([["", "water"], ["Aster", "7"]]) == ["         water", "  Aster      7"]
}
