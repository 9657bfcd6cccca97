import ./cliff { week_gardeners }
import ./helpers { Sketch, named_cliff }
import ./plain
import ./play/games { reply_to, week_of }
import ./reasoning

// Returns a week whose Monday is on this cliff.
pub fn game_on(cliff: Cliff) -> Game {
  Game {
    series: :week(Week { seed: 0, weekday: :monday }),
    day: Day(cliff, plain.best(cliff.ledges)),
  }
}

// With seed 7, Monday has you, Dill and Elder, and Tuesday has Clover, you and Dill.

test "the person is told what became of their proposal" {
  var game = Game(7, :monday)
  expect game.prompt() == "> Share out 39 measures, as in \"elder 5\". You keep the rest."
  expect game.hear("  Dill 10 ")[..5] == [
    "",
    "You propose: you 29, Dill 10, Elder 0.",
    "  For:     you (3) and Dill (4)",
    "  Against: Elder (6)",
    "Passed, by 7 votes to 6.",
  ]
}

test "a person who's left above watches the others share" {
  var game = Game(7, :monday)
  reply = game.hear("dill 9")
  expect reply.has("Dill proposes: Dill 9, Elder 21.")
  expect reply.has("Passed, by 10 votes to 0.")
  expect game.day.winnings(:you) == 0
}

test "refusing an offer can make the person the proposer" {
  var game = Game(7, :tuesday)
  expect game.greeting().last() == "Clover proposes: Clover 29, you 7, Dill 0."
  expect game.hear("NO").has("The water falls to your ledge, and shrinks to 26 measures.")
  expect game.hear("clover 1") fails Refusal { advice: "Clover isn't in reach of this water." }
  reply = game.hear("dill 16")
  expect reply.has("You were right to refuse 7, since waiting was worth 10.")
  expect reply.has("No majority was cheaper.")
  expect game.day.winnings(:you) == 10
}

test "after a fall, the scene leaves out those above" {
  var game = Game(7, :thursday)
  _ = game.hear("no")
  reply = game.hear("no")
  scene = game.hear("cliff")
  expect reply.last_items(scene.size) == scene
  expect scene.join("\n") == """
             votes  water
      Aster      -      -  ## left above
      Dill       -      -  #### left above
      You        2     18  ######~~~~~~ <- now
      Elder      5      9  ########...

    It takes 4 of the 7 votes in reach to pass.
    """
  expect game.prompt() == "> Share out 18 measures, as in \"elder 5\". You keep the rest."
}

test "each vote is reviewed, however far below the proposer the person stood" {
  var game = Game(7, :thursday)
  for line in ["no", "no"] { _ = game.hear(line) }
  reply = game.hear("keep")
  expect reply.filter(line => line.ends_with(" from below.")) == [
    "Aster needed 7 votes from below.",
    "Dill needed 1 vote from below.",
    "You needed 2 votes from below.",
  ]
  expect reply.has("You were right to refuse 6, since waiting was worth 9.")
  expect reply.has("It was a mistake to refuse 9, since waiting was worth 8.")
  expect reply.last() == "You carry home 0 measures. The best play wins 9."
}

test "overpaying one of two equally cheap gardeners isn't taken for buying the wrong one" {
  // Briar and Elder each make a majority with you, and each costs 13.
  var game = Game(10, :monday)
  reply = game.hear("elder 14")
  expect reply.last_items(5)[..3] == [
    "Elder could have been won over for 13, which is 1 less.",
    "At these prices, the cheapest majority was with Elder.",
    "It costs 13, and leaves you 23.",
  ]
  expect not reply.any(line => line.starts_with("Briar could have been won over"))
}

test "a gardener who was overpaid is named, even if another was cheaper still" {
  // Dill costs 10 and Elder 22.
  var game = Game(7, :monday)
  reply = game.hear("elder 30")
  expect reply.has("Elder could have been won over for 22, which is 8 less.")
  expect reply.has("Paying Elder 30 was no part of the cheapest deal.")
}

test "the summary counts each step that a hint showed once, on its own day" {
  var game = Game(7, :monday)
  for line in ["hint", "hint", "hint", "dill 12", "", "hint", "no", "hint", "dill 16", "", "keep"] {
    _ = game.hear(line)
  }

  expect week_of(game).harvests.map(harvest => harvest.hints) == [2, 1, 0]
  expect week_of(game).harvests.map(harvest => harvest.won) == [27, 10, 0]
}

test "a day's cliff doesn't depend on where the week began" (seed: Int) {
  var game = Game(seed, :monday)
  while not game.is_over() {
    is_new_day = game.day.is_over()
    reply = game.hear(best_move(game.day))
    if is_new_day {
      expect Game(seed, week_of(game).weekday).greeting().last_items(reply.size) == reply
    }
  }
}

test "every way to say yes is a vote for the offer" {
  var game = Game(7, :tuesday)
  reply = game.hear(each("yes", "y", "accept", " Y ", "Accept"))
  expect reply[0].starts_with("  For: ") and reply[0].contains("you")
  expect game.day.is_over() and game.day.winnings(:you) == 7
}

test "every way to say no is a vote against it" {
  var game = Game(7, :tuesday)
  reply = game.hear(each("no", "n", "reject", " N ", "Reject"))
  expect reply[1].starts_with("  Against: you")
  expect game.day.cliff().proposer() == :you
}

test "a line that isn't plainly yes or no casts no vote" {
  var game = Game(7, :tuesday)
  line = each("", "ye", "yes no", "nope", "not yes", "1", "keep", "dill 5", "next")
  expect game.hear(line) fails Refusal { advice: "That isn't a vote. If you're stuck, type rules." }
  expect game.day.turns.is_empty()
}

test "a vote isn't taken for a proposal" {
  var game = Game(7, :monday)
  expect game.hear(each("yes", "y", "no", "n", "", "next")) fails Refusal { .. }
}

test "no mistake in the shares is taken for a proposal" {
  var game = Game(7, :monday)
  line = each("dill", "dill 1.5", "dill 100", "aster 1", "dill 1 dill 2", "29 10", "29 10 1")
  expect game.hear(line) fails Refusal { .. }
  expect game.day.turns.is_empty()
}

test "the rules, the cliff and a hint make no move" {
  var game = Game(7, each(Weekday.monday, Weekday.tuesday))
  expect not game.hear(each("rules", "help", "?", "cliff", "hint")).is_empty()
  expect game.day.turns.is_empty() and not game.is_over()
}

test "every way to quit ends a week, with no move made" {
  var game = Game(7, each(Weekday.monday, Weekday.tuesday))
  expect game.hear(each("quit", "q", "exit", " Quit ")).is_empty()
  expect game.is_over() and game.day.turns.is_empty()
}

test "the next day waits until the person is ready, and Sunday is the last" {
  var game = Game(7, :saturday)
  _ = game.hear("yes")
  expect game.hear("yes") fails Refusal { advice: "Today's water has been shared." }
  expect game.prompt() == "> Press Enter for the next day, or type quit."
  expect game.hear(each("", "next")).has("=== Sunday ===")
  _ = game.hear("keep")
  expect game.is_over()
}

test "each hint adds a step, and none gives the answer away" {
  var game = Game(7, :monday)
  expect game.hear("hint")[2..] == [
    "  Elder             20    -     -     20",
    "Carry on from there, or type hint for the next step.",
  ]
  second = game.hear("hint")
  expect second[3] == "  Dill              30    -     9     21"
  expect game.hear("hint") == second
  expect game.hear("keep").has("  You               39   29    10      0")
  _ = game.hear("")
  expect game.hear("hint").size == 4
}

test "hints from higher up don't give away a lower ledge's answer" {
  var game = Game(7, :tuesday)
  for line in ["hint", "hint", "no"] { _ = game.hear(line) }
  expect game.hear("hint")[2..] == [
    "  Dill              15    -    15",
    "The bottom row is what each expects from waiting. A vote costs 1 more.",
  ]
}

test "a voter's last hint is about waiting, and not about buying votes" {
  var game = Game(7, :tuesday)
  _ = game.hear("hint")
  expect game.hear("hint").last() == "The bottom row is what each can expect if the water falls."
}

test "a line that isn't text is refused" {
  var game = Game(7, :monday)
  expect game.hear([0xff]) fails Refusal { advice: "That line isn't text that I can read." }
}

// Returns the move that the backward reasoning recommends.
fn best_move(day: Day) -> Text {
  if day.is_over() { return "" }
  cliff = day.cliff()
  offer = day.offer() else return reasoning.best_shares(cliff).map(share => "{share}").join(" ")
  seat = cliff.seat_of(:you) else panic("the person is in reach")
  if offer[seat] > reasoning.expectations(cliff)[seat] { "yes" } else { "no" }
}

test "every week can be played to a full bloom" (seed: Int) {
  var game = Game(seed, :monday)
  while not game.is_over() { _ = game.hear(best_move(game.day)) }
  expect week_of(game).harvests.map(harvest => harvest.weekday) == Weekday.all
  expect week_of(game).harvests.all(harvest => harvest.won == harvest.par)
  expect game.farewell().has("Your garden is in full bloom.")
}

type Line = word(Word) | gift(Who, Measures) | noise(List<u8>)
type Who = Int where 0 <= it <= 6
type Word = yes | no | keep | next | hint | cliff | rules

test "whatever is typed, the replies are whole lines that fit a terminal" (
  seed: Int,
  weekday: Weekday,
  lines: List<Line>,
) {
  var game = Game(seed, weekday)
  var shown = game.greeting()
  for line in lines {
    if game.is_over() { break }
    shown.push(game.prompt())
    typed = match line {
      :word(word) => concat([word.name])
      :gift(who, share) => concat(["{week_gardeners[who].name()} {share}"])
      :noise(bytes) => bytes
    }

    shown += reply_to(edit game, typed)
  }

  for line in shown + game.farewell() { expect line.size < 80 and not line.has('\n') }
}

test "nothing that can be typed tells one earlier vote from the other" {
  line = each("cliff", "hint", "rules", "undo", "maybe", "quit", "yes", "no")
  seen = ["yes", "no"].map(vote => {
    var game = Game.match_on(named_cliff("Dill* Ann Bo Cy", [1, 2, 2, 2], [40, 30, 20, 10]))
    var lines = reply_to(edit game, vote)
    lines += reply_to(edit game, line)
    lines + [game.prompt()] + game.farewell()
  })

  expect seen[0] == seen[1]
}

test "a match has rules of its own, in and between rounds" {
  var game = Game.match_on(named_cliff("Ann Dill*", [2, 1], [9, 3]))
  rules = game.hear("rules")
  expect rules[0].starts_with("A match has a round for each ledge.")
  expect rules.all(line => line.size <= 80)
  _ = game.hear("keep")
  expect game.hear("rules") == rules
  expect game.hear(each("keep", "yes", "cliff", "hint")) fails Refusal { .. }
}

fn four_friends() -> Game {
  Game.match_on(named_cliff("Ann Bo Cy Dee", [3, 2, 2, 2], [50, 40, 30, 20]))
}

test "undo says whose move it takes back, and asks them again" {
  var game = four_friends()
  for line in ["bo 1", "no", "maybe", "cliff", "rules"] { _ = reply_to(edit game, line) }

  expect game.hear(each("undo", " UNDO ", "Undo")) == ["Bo's vote is taken back."]
  expect game.prompt() == "> Bo, do you accept? Type yes or no."
  expect game.hear("undo") == ["Ann's proposal is taken back."]
  expect game.hear("undo") fails Refusal { advice: "There's nothing to take back." }
  expect game == four_friends()
}

test "undo lets nobody vote again after seeing the others' votes" {
  var game = four_friends()
  for line in ["keep", "no", "no"] { _ = game.hear(line) }
  expect game.hear("no").has("  Against: Bo (2), Cy (2) and Dee (2)")
  fallen = game
  expect game.hear("undo") fails Refusal { advice: "There's nothing to take back." }

  // A move on the next ledge can be taken back, but it opens no way to those above.
  _ = game.hear("cy 2")
  expect game.hear("undo") == ["Bo's proposal is taken back."]
  expect game.hear("undo") fails Refusal { advice: "There's nothing to take back." }
  expect game == fallen
}

test "undo never reaches into a finished round" {
  var game = four_friends()
  for line in ["keep", "yes", "yes", "yes"] { _ = game.hear(line) }
  expect game.hear("undo") fails Refusal { advice: "Today's water has been shared." }
  _ = game.hear("")
  expect game.hear("undo") fails Refusal { advice: "There's nothing to take back." }
}

test "a later voter can answer again for an earlier one, and the screen says whose vote it was" {
  var game = Game.match_on(named_cliff("Ann Bo Cy", [1, 1, 1], [40, 30, 20]))
  for line in ["keep", "no"] { _ = game.hear(line) }
  expect game.hear("undo") == ["Bo's vote is taken back."]
  _ = game.hear("yes")
  expect game.hear("no")[..3]
    == ["  For:     Ann (1) and Bo (1)", "  Against: Cy (1)", "Passed, by 2 votes to 1."]
}

test "a person who plays against computers alone never has a move to take back" (sketch: Sketch) {
  cliff = sketch.match_cliff([true, false, false, false, false, false])
  if not cliff.needs_a_person() { return }
  var games = at_every_prompt(Game.match_on(cliff))
  for edit game in games { expect game.hear("undo") fails Refusal { .. } }
}

test "only a match's rules list undo" {
  var friends = four_friends(), week = Game(7, :monday)
  expect friends.hear("rules").any(line => line.starts_with("  undo "))
  expect not week.hear("rules").any(line => line.contains("undo"))
}

test "a week refuses undo as it does any other word" {
  var game = Game(7, :tuesday)
  expect game.hear("undo") fails Refusal {
    advice: "That isn't a vote. If you're stuck, type rules.",
  }

  _ = game.hear("no")
  expect game.hear("undo") fails Refusal {
    advice: "I can't read that as shares. Give each name a number, or type rules.",
  }

  _ = game.hear("dill 16")
  expect game.hear("undo") fails Refusal { advice: "Today's water has been shared." }
}

// Returns the game as it stands at each prompt, up to its end. People keep all and refuse all in
// every other day or round, so that the water falls too, and otherwise give it all away and accept.
fn at_every_prompt(take game: Game) -> List<Game> {
  var games = List<Game>(), is_greedy = false
  while not game.is_over() {
    games.push(game)
    if game.day.is_over() { is_greedy = not is_greedy }
    line: Text = if game.day.is_over() {
      ""
    } else if game.day.offer() is not none {
      if is_greedy { "no" } else { "yes" }
    } else {
      cliff = game.day.cliff()
      if is_greedy { "keep" } else { "{cliff.ledges[1].gardener.name()} {cliff.water()}" }
    }

    _ = game.hear(line)
  }

  games
}

// Returns every word that the game knows, every single key, and a few other lines.
fn stray_lines() -> List<Text> {
  words = "quit exit rules help cliff hint undo next keep yes accept no reject stop bye qu quits"
  keys = List.filled_by(128, code => "{Char(u8(code))}")
  words.words().map(word => "{word}") + keys + ["", " QUIT ", " Exit ", "quit now", "me 1", "q 1"]
}

fn check_only_quit_leaves(line: Str) {
  for before in at_every_prompt(four_friends()) {
    var game = copy before
    _ = reply_to(edit game, line)
    is_left = game.is_over() and game.farewell().has("The match is unfinished, so nobody wins.")
    expect is_left == (line.trim().lower_ascii() == "quit")
  }
}

test "at every prompt of a match, quit leaves it and no other word or key does" {
  for line in stray_lines() { check_only_quit_leaves(line) }
}

test "no line but quit leaves a match" (line: Text) { check_only_quit_leaves(line) }

// Leaving shows the same after the line as before it, unless the line finishes one more day.
fn check_finished_days_stay(games: [Game], line: Str) {
  for before in games {
    var game = copy before
    _ = reply_to(edit game, line)
    if before.day.is_over() or not game.day.is_over() {
      expect game.farewell() == before.farewell()
    } else if (before.series, game.series) is (:rounds(was), :rounds(contest)) {
      expect contest.rounds == was.rounds + [game.day]
    } else {
      harvests = week_of(game).harvests
      expect harvests[..harvests.size - 1] == week_of(before).harvests
    }
  }
}

test "at every prompt of a week or a match, no word or key loses or alters what's finished" {
  games = at_every_prompt(each(Game(7, :monday), four_friends()))
  for line in stray_lines() { check_finished_days_stay(games, line) }
}

test "no line loses or alters a finished day or round" (seed: Int, line: Text) {
  for game in [Game(seed, :friday), four_friends()] {
    check_finished_days_stay(at_every_prompt(game), line)
  }
}
