import ./helpers { Sketch, named_cliff }

test "each line is a ledge, and blank lines and extra white space don't matter" {
  contents = each(
    "Ann 3 39\nDill 4 30 computer\nbo 6 20\n",
    "\n  Ann   3 39\n \t\nDill\t4 30  computer \nbo 06 20",
    "\u{feff}Ann 3 39\r\n\r\nDill\u{a0}4 30 computer\r\nbo 6 20\r\n",
  )
  expect read_cliff(contents) == named_cliff("Ann Dill* bo", [3, 4, 6], [39, 30, 20])
}

test "a file may go to the edge of every limit" {
  contents = "Abcdefghijkl 100 100 computer\nZ 1 94\nYo 1 19\nMeg 1 13\nComputer 1 7\nYours 1 1"
  expect read_cliff(contents) == named_cliff(
    "Abcdefghijkl* Z Yo Meg Computer Yours",
    [100, 1, 1, 1, 1, 1],
    [100, 94, 19, 13, 7, 1],
  )
}

// The line is the third of a file whose fourth is bad too.
fn expect_refused(line: [u8], problem: Problem) {
  _ = read_cliff(concat(["Ann 3 39 computer\n\n", line, "\nnonsense\n"])) catch bad {
    expect bad == BadFile { line: 3, problem }
    return
  }

  panic("the file was read")
}

test "the first bad line is named, counting blank ones" {
  for line in ["Bo", "Bo 1", "Bo 1 9 person", "Bo 1 9 Computer", "Bo 1 9 computer x", "B o 1 9"] {
    expect_refused(line, :not_a_ledge)
  }

  for name in ["Abcdefghijklm", "B0", "Zoë", "O'Neil", "a-b", "[", "`", "7"] {
    expect_refused("{name} 1 9", :bad_name)
  }

  for number in ["0", "101", "-1", "+1", "1.0", "1,", "x", "99999999999999999999"] {
    expect_refused("Bo {number} 9", :bad_votes)
    expect_refused("Bo 1 {number}", :bad_water)
  }

  for name in ["you", "You", "ME"] { expect_refused("{name} 1 9 computer", :reserved_name) }
  for line in ["Ann 1 9", "aNN 1 9 computer"] { expect_refused(line, :repeated_name) }
  for water in [34, 39, 45] { expect_refused("Bo 1 {water}", :small_drop) }
  expect_refused([0xff], :not_text)
}

test "a match has 2 to 6 ledges, and a person" {
  expect read_cliff(each("", "\n \n", "Ann 3 39")) fails BadFile { line: none, problem: :too_few }
  expect read_cliff("A 1 9 computer\nB 1 3 computer") fails BadFile {
    line: none,
    problem: :no_person,
  }

  seven = "A 1 70\nB 1 60\nC 1 50\nD 1 40\nE 1 30\nF 1 20\nG 1 10"
  expect read_cliff(seven) fails BadFile { line: 7, problem: :too_many }
}

test "any cliff that suits a match can be written in a file" (sketch: Sketch, people: [Bool; 6]) {
  cliff = sketch.match_cliff(people)
  lines = cliff.ledges.map(ledge => {
    player = if ledge.gardener.is_person() { "" } else { " computer" }
    "{ledge.gardener.title()} {ledge.votes} {ledge.water}{player}"
  })

  if sketch.count > 1 and people[..sketch.count].has(true) and cliff.ledges.last()?.water != 0 {
    expect read_cliff(lines.join("\n")) == cliff
  } else {
    expect read_cliff(lines.join("\n")) fails BadFile { .. }
  }
}

test "any file is read or explained" (start: Bool, rest: List<u8>) {
  _ = read_cliff(concat([if start { "Ann 3 39\nBo 1 " } else { "" }, rest])) catch bad {
    expect not bad.message().is_empty()
    return
  }
}

const readme_example: [u8] = embed "../examples/friends.txt"

test "the example that README.md plays is the cliff that it shows" {
  expect read_cliff(readme_example) == named_cliff("Ann Dill* Bo", [3, 4, 6], [39, 30, 20])
}
