import ./cliff { Ledge, Votes, week_gardeners }
import ./harvest { Harvest }
import ./helpers { Sketch, cliff_of, named_cliff, shares_from }
import ./plain
import ./reasoning
import ./referee { Referee, closing, figures, forecast, standings }

fn Game.week(self) -> Week {
  :week(week) = @series else panic("the game is a week")
  week
}

// Returns what a player sees after the line, whether the game takes it or refuses it.
fn reply_to(edit game: Game, line: [u8]) -> List<Text> {
  game.hear(line) catch refusal { [refusal.advice] }
}

// With seed 7, Monday has you, Dill and Elder, and Tuesday has Clover, you and Dill.

test "the person is told what became of their proposal" {
  var game = Game(7, :monday)
  expect game.prompt() == "> Share out 39 measures, as in \"elder 5\". You keep the rest."
  expect game.hear("  Dill 10 ")[..5] == [
    "",
    "You propose: you 29, Dill 10, Elder 0.",
    "  For:     you (3) and Dill (4)",
    "  Against: Elder (6)",
    "Passed, by 7 votes to 6.",
  ]
}

test "a person who's left above watches the others share" {
  var game = Game(7, :monday)
  reply = game.hear("dill 9")
  expect reply.has("Dill proposes: Dill 9, Elder 21.")
  expect reply.has("Passed, by 10 votes to 0.")
  expect game.day.winnings(:you) == 0
}

test "refusing an offer can make the person the proposer" {
  var game = Game(7, :tuesday)
  expect game.greeting().last() == "Clover proposes: Clover 29, you 7, Dill 0."
  expect game.hear("NO").has("The water falls to your ledge, and shrinks to 26 measures.")
  expect game.hear("clover 1") fails Refusal { advice: "Clover isn't in reach of this water." }
  reply = game.hear("dill 16")
  expect reply.has("You were right to refuse 7, since waiting was worth 10.")
  expect reply.has("No majority was cheaper.")
  expect game.day.winnings(:you) == 10
}

test "after a fall, the scene leaves out those above" {
  var game = Game(7, :thursday)
  _ = game.hear("no")
  reply = game.hear("no")
  scene = game.hear("cliff")
  expect reply.last_items(scene.size) == scene
  expect scene.join("\n") == """
             votes  water
      Aster      -      -  ## left above
      Dill       -      -  #### left above
      You        2     18  ######~~~~~~ <- now
      Elder      5      9  ########...

    It takes 4 of the 7 votes in reach to pass.
    """
  expect game.prompt() == "> Share out 18 measures, as in \"elder 5\". You keep the rest."
}

test "each vote is reviewed, however far below the proposer the person stood" {
  var game = Game(7, :thursday)
  for line in ["no", "no"] { _ = game.hear(line) }
  reply = game.hear("keep")
  expect reply.filter(line => line.ends_with(" from below.")) == [
    "Aster needed 7 votes from below.",
    "Dill needed 1 vote from below.",
    "You needed 2 votes from below.",
  ]
  expect reply.has("You were right to refuse 6, since waiting was worth 9.")
  expect reply.has("It was a mistake to refuse 9, since waiting was worth 8.")
  expect reply.last() == "You carry home 0 measures. The best play wins 9."
}

test "overpaying one of two equally cheap gardeners isn't taken for buying the wrong one" {
  // Briar and Elder each make a majority with you, and each costs 13.
  var game = Game(10, :monday)
  reply = game.hear("elder 14")
  expect reply.last_items(5)[..3] == [
    "Elder could have been won over for 13, which is 1 less.",
    "At these prices, the cheapest majority was with Elder.",
    "It costs 13, and leaves you 23.",
  ]
  expect not reply.any(line => line.starts_with("Briar could have been won over"))
}

test "a gardener who was overpaid is named, even if another was cheaper still" {
  // Dill costs 10 and Elder 22.
  var game = Game(7, :monday)
  reply = game.hear("elder 30")
  expect reply.has("Elder could have been won over for 22, which is 8 less.")
  expect reply.has("Paying Elder 30 was no part of the cheapest deal.")
}

test "the summary counts each step that a hint showed once, on its own day" {
  var game = Game(7, :monday)
  for line in ["hint", "hint", "hint", "dill 12", "", "hint", "no", "hint", "dill 16", "", "keep"] {
    _ = game.hear(line)
  }

  expect game.week().harvests.map(harvest => harvest.hints) == [2, 1, 0]
  expect game.week().harvests.map(harvest => harvest.won) == [27, 10, 0]
}

test "a day's cliff doesn't depend on where the week began" (seed: Int) {
  var game = Game(seed, :monday)
  while not game.is_over() {
    is_new_day = game.day.is_over()
    reply = game.hear(best_move(game.day))
    if is_new_day {
      expect Game(seed, game.week().weekday).greeting().last_items(reply.size) == reply
    }
  }
}

test "every way to say yes is a vote for the offer" {
  var game = Game(7, :tuesday)
  reply = game.hear(each("yes", "y", "accept", " Y ", "Accept"))
  expect reply[0].starts_with("  For: ") and reply[0].contains("you")
  expect game.day.is_over() and game.day.winnings(:you) == 7
}

test "every way to say no is a vote against it" {
  var game = Game(7, :tuesday)
  reply = game.hear(each("no", "n", "reject", " N ", "Reject"))
  expect reply[1].starts_with("  Against: you")
  expect game.day.cliff().proposer() == :you
}

test "a line that isn't plainly yes or no casts no vote" {
  var game = Game(7, :tuesday)
  line = each("", "ye", "yes no", "nope", "not yes", "1", "keep", "dill 5", "next")
  expect game.hear(line) fails Refusal { advice: "That isn't a vote. If you're stuck, type rules." }
  expect game.day.turns.is_empty()
}

test "a vote isn't taken for a proposal" {
  var game = Game(7, :monday)
  expect game.hear(each("yes", "y", "no", "n", "", "next")) fails Refusal { .. }
}

test "no mistake in the shares is taken for a proposal" {
  var game = Game(7, :monday)
  line = each("dill", "dill 1.5", "dill 100", "aster 1", "dill 1 dill 2", "29 10", "29 10 1")
  expect game.hear(line) fails Refusal { .. }
  expect game.day.turns.is_empty()
}

test "the rules, the cliff and a hint make no move" {
  var game = Game(7, each(Weekday.monday, Weekday.tuesday))
  expect not game.hear(each("rules", "help", "?", "cliff", "hint")).is_empty()
  expect game.day.turns.is_empty() and not game.is_over()
}

test "every way to quit ends a week, with no move made" {
  var game = Game(7, each(Weekday.monday, Weekday.tuesday))
  expect game.hear(each("quit", "q", "exit", " Quit ")).is_empty()
  expect game.is_over() and game.day.turns.is_empty()
}

test "the next day waits until the person is ready, and Sunday is the last" {
  var game = Game(7, :saturday)
  _ = game.hear("yes")
  expect game.hear("yes") fails Refusal { advice: "Today's water has been shared." }
  expect game.prompt() == "> Press Enter for the next day, or type quit."
  expect game.hear(each("", "next")).has("=== Sunday ===")
  _ = game.hear("keep")
  expect game.is_over()
}

test "each hint adds a step, and none gives the answer away" {
  var game = Game(7, :monday)
  expect game.hear("hint")[2..] == [
    "  Elder             20    -     -     20",
    "Carry on from there, or type hint for the next step.",
  ]
  second = game.hear("hint")
  expect second[3] == "  Dill              30    -     9     21"
  expect game.hear("hint") == second
  expect game.hear("keep").has("  You               39   29    10      0")
  _ = game.hear("")
  expect game.hear("hint").size == 4
}

test "hints from higher up don't give away a lower ledge's answer" {
  var game = Game(7, :tuesday)
  for line in ["hint", "hint", "no"] { _ = game.hear(line) }
  expect game.hear("hint")[2..] == [
    "  Dill              15    -    15",
    "The bottom row is what each expects from waiting. A vote costs 1 more.",
  ]
}

test "a voter's last hint is about waiting, and not about buying votes" {
  var game = Game(7, :tuesday)
  _ = game.hear("hint")
  expect game.hear("hint").last() == "The bottom row is what each can expect if the water falls."
}

test "a line that isn't text is refused" {
  var game = Game(7, :monday)
  expect game.hear([0xff]) fails Refusal { advice: "That line isn't text that I can read." }
}

// Returns the move that the backward reasoning recommends.
fn best_move(day: Day) -> Text {
  if day.is_over() { return "" }
  cliff = day.cliff()
  offer = day.offer() else return reasoning.best_shares(cliff).map(share => "{share}").join(" ")
  seat = cliff.seat_of(:you) else panic("the person is in reach")
  if offer[seat] > reasoning.expectations(cliff)[seat] { "yes" } else { "no" }
}

test "every week can be played to a full bloom" (seed: Int) {
  var game = Game(seed, :monday)
  while not game.is_over() { _ = game.hear(best_move(game.day)) }
  expect game.week().harvests.map(harvest => harvest.weekday) == Weekday.all
  expect game.week().harvests.all(harvest => harvest.won == harvest.par)
  expect game.farewell().has("Your garden is in full bloom.")
}

type Line = word(Word) | gift(Who, Measures) | noise(List<u8>)
type Who = Int where 0 <= it <= 6
type Word = yes | no | keep | next | hint | cliff | rules

test "whatever is typed, the replies are whole lines that fit a terminal" (
  seed: Int,
  weekday: Weekday,
  lines: List<Line>,
) {
  var game = Game(seed, weekday)
  var shown = game.greeting()
  for line in lines {
    if game.is_over() { break }
    shown.push(game.prompt())
    typed = match line {
      :word(word) => concat([word.name])
      :gift(who, share) => concat(["{week_gardeners[who].name()} {share}"])
      :noise(bytes) => bytes
    }

    shown += reply_to(edit game, typed)
  }

  for line in shown + game.farewell() { expect line.size < 80 and not line.has('\n') }
}

// Makes each kind of move at each point of the day, and holds every reply against the referee's.
fn check_every_path(game: Game, referee: Referee) {
  var looking = copy game
  expect figures(looking.hear("cliff")) == referee.scene()

  // Hints stop short of the water's own ledge, however many are asked for.
  ledges = referee.in_reach()
  for asked in 1..=ledges.size {
    hint = figures(looking.hear("hint"))
    steps = min(asked, ledges.size - 1)
    expect hint[..hint.size - 1] == forecast(ledges, steps) and looking.hints == steps
  }

  if referee.awaits_shares() {
    expect game.prompt().starts_with("> Share out {ledges[0].water} measures")
    for shares in proposals(ledges) {
      var next = copy referee
      told = next.propose(shares)
      check_move(game, shares.map(share => "{share}").join(" "), told, next)
    }
  } else {
    expect game.prompt() == "> Do you accept? Type yes or no."
    for accept in [true, false] {
      var next = copy referee
      told = next.vote(accept)
      check_move(game, if accept { "y" } else { "n" }, told, next)
    }
  }
}

// `told` is what the referee says of the votes that this line leads to.
fn check_move(take game: Game, line: Str, told: [Text], referee: Referee) {
  reply = figures(game.hear(line))
  expect game.day.is_over() == referee.is_over()
  if referee.is_over() {
    expect reply == told + referee.evening(game.day.par())
    expect game.week().harvests == [
      Harvest {
        weekday: game.week().weekday,
        won: referee.winnings(:you),
        par: game.day.par(),
        hints: 0,
      },
    ]
  } else {
    expect reply == told + referee.scene()
    check_every_path(game, referee)
  }
}

// Returns the best shares, and those that give all of the water to one gardener.
fn proposals(ledges: [Ledge]) -> List<List<Measures>> {
  var all = [plain.best(ledges)] + List.filled(ledges.size, List.filled(ledges.size, Measures(0)))
  for seat in 0..ledges.size { all[seat + 1][seat] = ledges[0].water }
  all
}

fn check_day(game: Game) {
  referee = Referee { dawn: game.day.dawn.ledges, opening: game.day.offer() }
  expect figures(game.morning()) == ["=== {game.week().weekday.title} ==="] + referee.scene()
  check_every_path(game, referee)
}

fn game_on(cliff: Cliff) -> Game {
  Game {
    series: :week(Week { seed: 0, weekday: :monday }),
    day: Day(cliff, plain.best(cliff.ledges)),
  }
}

test "however a dealt day is played, it's shown as the referee says" {
  check_day(Game(each(0..10), each(Weekday.all)))
}

test "a day is shown as the referee says, however far the water falls" {
  seat = each(0..6)
  votes: List<Votes> = List.filled_by(6, at => if at == seat { 6 } else { 1 })
  check_day(game_on(cliff_of(votes, [60, 50, 40, 30, 20, 10], seat)))
}

test "a day on any cliff is shown as the referee says" (sketch: Sketch, seat: Size) {
  if sketch.count > 1 { check_day(game_on(sketch.cliff(seat % sketch.count))) }
}

// What a person does when asked, whether for shares or for a vote. First they ask for a hint if
// `asks`, and then they type undo `undos` times.
data Choice { asks: Bool, undos: Undos = 0, is_best: Bool, gifts: [Measures; 6], accept: Bool }
type Undos = Int where 0 <= it <= 6

// Plays a whole match, going round `choices`, and holds every reply against the referee's.
fn check_match(cliff: Cliff, choices: [Choice]) {
  var game = Game.match_on(cliff), reply = game.greeting()[3..].map(line => line)
  var dawn = cliff.ledges, rounds = List<Referee>(), made = 0
  for number in 1..=dawn.size {
    var referee = Referee { dawn, opening: none }, hints = 0, undos_left = 12
    expect figures(reply) == ["=== Round {number} of {dawn.size} ==="] + referee.scene()
    while not referee.is_over() {
      choice = choices[made % choices.size]
      made += 1
      if choice.asks {
        most = referee.in_reach().size - 1
        if hints < most { hints += 1 }
        hint = figures(game.hear("hint"))
        expect hint[..hint.size - 1] == forecast(referee.in_reach(), min(hints, most))
      }

      // A round only has so many, or going round `choices` might never end it.
      for _ in 0..min(choice.undos, undos_left) {
        undos_left -= 1
        expect reply_to(edit game, "undo") == [referee.undo()]
      }

      // This is what leaving would show.
      expect figures(game.farewell()) == closing(rounds)

      falls = referee.ballots.size
      (line, told) = answer(edit game, edit referee, choice)
      if referee.is_over() { rounds.push(referee) }
      rest: List<Text> = if referee.is_over() and number < dawn.size {
        standings(rounds)
      } else if not referee.is_over() and referee.ballots.size > falls {
        referee.scene()
      } else {
        []
      }

      expect figures(game.hear(line)) == told + rest
    }

    expect figures(game.farewell()) == closing(rounds)
    expect game.is_over() == (number == dawn.size)
    if not game.is_over() { reply = game.hear("") }
    for at in 1..dawn.size {
      climber = copy dawn[at].gardener
      dawn[at].gardener = dawn[at - 1].gardener
      dawn[at - 1].gardener = climber
    }
  }
}

// Checks who is asked for what, even after a refused line. Returns the line that makes the move,
// and what the referee says of it.
fn answer(edit game: Game, edit referee: Referee, choice: Choice) -> (Text, List<Text>) {
  expect game.hear(if referee.awaits_shares() { "yes" } else { "keep" }) fails Refusal { .. }
  expect figures(game.hear("cliff")) == referee.scene()
  if not referee.awaits_shares() {
    voter = referee.voters()[referee.answers.size]
    expect game.prompt() == "> {voter.title()}, do you accept? Type yes or no."
    return (if choice.accept { "yes" } else { "no" }, referee.vote(choice.accept))
  }

  ledges = referee.in_reach()
  expect game.prompt().starts_with("> {ledges[0].gardener.title()}, share out {ledges[0].water} ")
  shares = if choice.is_best {
    plain.best(ledges)
  } else {
    shares_from(choice.gifts, Cliff { ledges })
  }

  named = List.filled_by(ledges.size, at => "{ledges[at].gardener.title()} {shares[at]}")
  (named.join(", "), referee.propose(shares))
}

test "a match on any cliff is shown as the referee says" (
  sketch: Sketch,
  people: [Bool; 6],
  choices: [Choice; 7],
) {
  cliff = sketch.match_cliff(people)
  if cliff.needs_a_person() { check_match(cliff, choices) }
}

test "the longest match is shown as the referee says" {
  cliff = named_cliff("A B C D E F", [1, 1, 1, 1, 1, 100], [100, 94, 19, 13, 7, 1])
  check_match(cliff, [Choice { asks: true, is_best: false, gifts: [100; 6], accept: false }])
}

test "a match is shown as the referee says, however far back each slip is noticed" {
  cliff = named_cliff(
    each("A B C D E F", "A* B C* D E F"),
    [1, 1, 1, 1, 1, 100],
    [60, 50, 40, 30, 20, 10],
  )
  choice = Choice { asks: true, is_best: false, gifts: [3; 6], accept: false }
  slips = List.filled(each(1..=7), Choice { ..choice, gifts: [7; 6], accept: true })
  check_match(cliff, slips + [Choice { ..choice, undos: each(1, 2, 6) }] + List.filled(9, choice))
}

test "nothing that can be typed tells one earlier vote from the other" {
  line = each("cliff", "hint", "rules", "undo", "maybe", "quit", "yes", "no")
  seen = ["yes", "no"].map(vote => {
    var game = Game.match_on(named_cliff("Dill* Ann Bo Cy", [1, 2, 2, 2], [40, 30, 20, 10]))
    var lines = reply_to(edit game, vote)
    lines += reply_to(edit game, line)
    lines + [game.prompt()] + game.farewell()
  })

  expect seen[0] == seen[1]
}

test "a match has rules of its own, in and between rounds" {
  var game = Game.match_on(named_cliff("Ann Dill*", [2, 1], [9, 3]))
  rules = game.hear("rules")
  expect rules[0].starts_with("A match has a round for each ledge.")
  expect rules.all(line => line.size <= 80)
  _ = game.hear("keep")
  expect game.hear("rules") == rules
  expect game.hear(each("keep", "yes", "cliff", "hint")) fails Refusal { .. }
}

fn four_friends() -> Game {
  Game.match_on(named_cliff("Ann Bo Cy Dee", [3, 2, 2, 2], [50, 40, 30, 20]))
}

test "undo says whose move it takes back, and asks them again" {
  var game = four_friends()
  for line in ["bo 1", "no", "maybe", "cliff", "rules"] { _ = reply_to(edit game, line) }

  expect game.hear(each("undo", " UNDO ", "Undo")) == ["Bo's vote is taken back."]
  expect game.prompt() == "> Bo, do you accept? Type yes or no."
  expect game.hear("undo") == ["Ann's proposal is taken back."]
  expect game.hear("undo") fails Refusal { advice: "There's nothing to take back." }
  expect game == four_friends()
}

test "undo lets nobody vote again after seeing the others' votes" {
  var game = four_friends()
  for line in ["keep", "no", "no"] { _ = game.hear(line) }
  expect game.hear("no").has("  Against: Bo (2), Cy (2) and Dee (2)")
  fallen = game
  expect game.hear("undo") fails Refusal { advice: "There's nothing to take back." }

  // A move on the next ledge can be taken back, but it opens no way to those above.
  _ = game.hear("cy 2")
  expect game.hear("undo") == ["Bo's proposal is taken back."]
  expect game.hear("undo") fails Refusal { advice: "There's nothing to take back." }
  expect game == fallen
}

test "undo never reaches into a finished round" {
  var game = four_friends()
  for line in ["keep", "yes", "yes", "yes"] { _ = game.hear(line) }
  expect game.hear("undo") fails Refusal { advice: "Today's water has been shared." }
  _ = game.hear("")
  expect game.hear("undo") fails Refusal { advice: "There's nothing to take back." }
}

test "a later voter can answer again for an earlier one, and the screen says whose vote it was" {
  var game = Game.match_on(named_cliff("Ann Bo Cy", [1, 1, 1], [40, 30, 20]))
  for line in ["keep", "no"] { _ = game.hear(line) }
  expect game.hear("undo") == ["Bo's vote is taken back."]
  _ = game.hear("yes")
  expect game.hear("no")[..3]
    == ["  For:     Ann (1) and Bo (1)", "  Against: Cy (1)", "Passed, by 2 votes to 1."]
}

test "a person who plays against computers alone never has a move to take back" (sketch: Sketch) {
  cliff = sketch.match_cliff([true, false, false, false, false, false])
  if not cliff.needs_a_person() { return }
  var games = at_every_prompt(Game.match_on(cliff))
  for edit game in games { expect game.hear("undo") fails Refusal { .. } }
}

test "only a match's rules list undo" {
  var friends = four_friends(), week = Game(7, :monday)
  expect friends.hear("rules").any(line => line.starts_with("  undo "))
  expect not week.hear("rules").any(line => line.contains("undo"))
}

test "a week refuses undo as it does any other word" {
  var game = Game(7, :tuesday)
  expect game.hear("undo") fails Refusal {
    advice: "That isn't a vote. If you're stuck, type rules.",
  }

  _ = game.hear("no")
  expect game.hear("undo") fails Refusal {
    advice: "I can't read that as shares. Give each name a number, or type rules.",
  }

  _ = game.hear("dill 16")
  expect game.hear("undo") fails Refusal { advice: "Today's water has been shared." }
}

// Returns the game as it stands at each prompt, up to its end. People keep all and refuse all in
// every other day or round, so that the water falls too, and otherwise give it all away and accept.
fn at_every_prompt(take game: Game) -> List<Game> {
  var games = List<Game>(), is_greedy = false
  while not game.is_over() {
    games.push(game)
    if game.day.is_over() { is_greedy = not is_greedy }
    line: Text = if game.day.is_over() {
      ""
    } else if game.day.offer() is not none {
      if is_greedy { "no" } else { "yes" }
    } else {
      cliff = game.day.cliff()
      if is_greedy { "keep" } else { "{cliff.ledges[1].gardener.name()} {cliff.water()}" }
    }

    _ = game.hear(line)
  }

  games
}

// Returns every word that the game knows, every single key, and a few other lines.
fn stray_lines() -> List<Text> {
  words = "quit exit rules help cliff hint undo next keep yes accept no reject stop bye qu quits"
  keys = List.filled_by(128, code => "{Char(u8(code))}")
  words.words().map(word => "{word}") + keys + ["", " QUIT ", " Exit ", "quit now", "me 1", "q 1"]
}

fn check_only_quit_leaves(line: Str) {
  for before in at_every_prompt(four_friends()) {
    var game = copy before
    _ = reply_to(edit game, line)
    is_left = game.is_over() and game.farewell().has("The match is unfinished, so nobody wins.")
    expect is_left == (line.trim().lower_ascii() == "quit")
  }
}

test "at every prompt of a match, quit leaves it and no other word or key does" {
  for line in stray_lines() { check_only_quit_leaves(line) }
}

test "no line but quit leaves a match" (line: Text) { check_only_quit_leaves(line) }

// Leaving shows the same after the line as before it, unless the line finishes one more day.
fn check_finished_days_stay(games: [Game], line: Str) {
  for before in games {
    var game = copy before
    _ = reply_to(edit game, line)
    if before.day.is_over() or not game.day.is_over() {
      expect game.farewell() == before.farewell()
    } else if (before.series, game.series) is (:rounds(was), :rounds(contest)) {
      expect contest.rounds == was.rounds + [game.day]
    } else {
      harvests = game.week().harvests
      expect harvests[..harvests.size - 1] == before.week().harvests
    }
  }
}

test "at every prompt of a week or a match, no word or key loses or alters what's finished" {
  games = at_every_prompt(each(Game(7, :monday), four_friends()))
  for line in stray_lines() { check_finished_days_stay(games, line) }
}

test "no line loses or alters a finished day or round" (seed: Int, line: Text) {
  for game in [Game(seed, :friday), four_friends()] {
    check_finished_days_stay(at_every_prompt(game), line)
  }
}
