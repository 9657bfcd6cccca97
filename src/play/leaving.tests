// Which lines leave a game, and what's kept when one does.
import server/scenarios
import ../deal { Weekday }
import ../game { Game }
import ../main { expect_match, expect_week }
import ./games { at_every_prompt, four_friends, reply_to, week_of }

test "every way to quit ends a week, with no move made" {
  var game = Game(7, each(Weekday.monday, Weekday.tuesday))
  expect game.hear(each("quit", "q", "exit", " Quit ")).is_empty()
  expect game.is_over() and game.day.turns.is_empty()
}

// Returns every word that the game knows, every single key, and a few other lines.
fn stray_lines() -> List<Text> {
  words = "quit exit rules help cliff hint undo next keep yes accept no reject stop bye qu quits"
  keys = List.filled_by(128, code => "{Char(u8(code))}")
  words.words().map(word => "{word}") + keys + ["", " QUIT ", " Exit ", "quit now", "me 1", "q 1"]
}

fn check_only_quit_leaves(line: Str) {
  for before in at_every_prompt(four_friends()) {
    var game = copy before
    _ = reply_to(edit game, line)
    is_left = game.is_over() and game.farewell().has("The match is unfinished, so nobody wins.")
    expect is_left == (line.trim().lower_ascii() == "quit")
  }
}

test "at every prompt of a match, quit leaves it and no other word or key does" {
  for line in stray_lines() { check_only_quit_leaves(line) }
}

test "no line but quit leaves a match" (line: Text) { check_only_quit_leaves(line) }

// Leaving shows the same after the line as before it, unless the line finishes one more day.
fn check_finished_days_stay(games: [Game], line: Str) {
  for before in games {
    var game = copy before
    _ = reply_to(edit game, line)
    if before.day.is_over() or not game.day.is_over() {
      expect game.farewell() == before.farewell()
    } else if (before.series, game.series) is (:match(was), :match(the_match)) {
      expect the_match.rounds == was.rounds + [game.day]
    } else {
      harvests = week_of(game).harvests
      expect harvests[..harvests.size - 1] == week_of(before).harvests
    }
  }
}

test "at every prompt of a week or a match, no word or key loses or alters what's finished" {
  games = at_every_prompt(each(Game(7, :monday), four_friends()))
  for line in stray_lines() { check_finished_days_stay(games, line) }
}

test "no line loses or alters a finished day or round" (seed: Int, line: Text) {
  for game in [Game(seed, :friday), four_friends()] {
    check_finished_days_stay(at_every_prompt(game), line)
  }
}

test "the end of the input drops the unfinished round" with scenarios {
  expect_match(
    file: "\n  Ann   100 100\n\nBo\t1 1  \n",
    input: "bo 30\nno\n\nkeep\n",
    transcript: "leaving/end_of_input.txt",
  )
}

test "q and exit are refused at every prompt of a match" with scenarios {
  expect_match(
    file: "Ann 3 39\nDill 4 30 computer\nBo 6 20\n",
    input: "dill 10\nno\n\nq\nexit\nyes\nno\nq\nexit\n\nexit\ni 29 ann 10\nann 10\nyes\n",
    transcript: "leaving/q_and_exit.txt",
  )
}

test "q starts a share for Quinn, and only quit leaves" with scenarios {
  expect_match(
    file: "Ann 3 39\nQuinn 4 30 computer\nBo 6 20\n",
    input: "q\nq 10\n Q \nno\n QUIT \nyes\n",
    transcript: "leaving/quinn.txt",
  )
}

test "a finished day outlasts rules, cliff, hint and undo" with scenarios {
  expect_week(
    arguments: "--seed 7",
    input: "dill 10\nrules\n\ncliff\nhint\nrules\nundo\nq\nyes\n",
    transcript: "leaving/finished_day.txt",
  )
}
