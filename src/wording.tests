test "lists read as English" {
  expect listed([]) == "nobody"
  expect listed(["Aster"]) == "Aster"
  expect listed(["Aster", "Briar", "you"]) == "Aster, Briar and you"
}

test "you and a gardener with a name each get their own grammar" {
  ann = Gardener.person("Ann")
  expect whose_title(:you) == "Your" and whose_title(ann) == "Ann's"
  expect was(:you) == "You were" and was(ann) == "Ann was"
  expect for_whom("Too bad", :you) == "Too bad" and for_whom("Too bad", ann) == "Too bad for Ann"
}

test "names line up on the left, and figures on the right" {
  expect columns([["", "water"], ["Aster", "7"]]) == ["         water", "  Aster      7"]
}
