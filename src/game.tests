// How the game takes one line. Tests of whole games are in play/, by subject.
import ./cliff { Measures, week_gardeners }
import ./play/games { reply_to }

// Returns a week whose Monday is on this cliff.
pub fn game_on(cliff: Cliff) -> Game { Game { series: :week(Week(0, :monday)), day: Day(cliff) } }

// With seed 7, Monday has you, Dill and Elder, and Tuesday has Clover, you and Dill.

test "every way to say yes is a vote for the offer" {
  var game = Game(7, :tuesday)
  reply = game.hear(each("yes", "y", "accept", " Y ", "Accept"))
  expect reply[0].starts_with("  For: ") and reply[0].contains("you")
  expect game.day.is_over() and game.day.winnings(:you) == 7
}

test "every way to say no is a vote against it" {
  var game = Game(7, :tuesday)
  reply = game.hear(each("no", "n", "reject", " N ", "Reject"))
  expect reply[1].starts_with("  Against: you")
  expect game.day.cliff().proposer() == :you
}

test "a line that isn't plainly yes or no casts no vote" {
  var game = Game(7, :tuesday)
  line = each("", "ye", "yes no", "nope", "not yes", "1", "keep", "dill 5", "next")
  expect game.hear(line) fails Refusal { advice: "That isn't a vote. If you're stuck, type rules." }
  expect game.day.turns.is_empty()
}

test "a vote isn't taken for a proposal" {
  var game = Game(7, :monday)
  expect game.hear(each("yes", "y", "no", "n", "", "next")) fails Refusal { .. }
}

test "no mistake in the shares is taken for a proposal" {
  var game = Game(7, :monday)
  line = each("dill", "dill 1.5", "dill 100", "aster 1", "dill 1 dill 2", "29 10", "29 10 1")
  expect game.hear(line) fails Refusal { .. }
  expect game.day.turns.is_empty()
}

test "the rules, the cliff and a hint make no move" {
  var game = Game(7, each(Weekday.monday, Weekday.tuesday))
  expect not game.hear(each("rules", "help", "?", "cliff", "hint")).is_empty()
  expect game.day.turns.is_empty() and not game.is_over()
}

test "a line that isn't text is refused" {
  var game = Game(7, :monday)
  expect game.hear([0xff]) fails Refusal { advice: "That line isn't text that I can read." }
}

type Line = word(Word) | gift(Who, Measures) | noise(List<u8>)
type Who = Int where 0 <= it <= 6
type Word = yes | no | keep | next | hint | cliff | rules

test "whatever is typed, the replies are whole lines that fit a terminal" (
  seed: Int,
  weekday: Weekday,
  lines: List<Line>,
) {
  var game = Game(seed, weekday)
  var shown = game.greeting()
  for line in lines {
    if game.is_over() { break }
    shown.push(game.prompt())
    typed = match line {
      :word(word) => concat([word.name])
      :gift(who, share) => concat(["{week_gardeners[who].name()} {share}"])
      :noise(bytes) => bytes
    }

    shown += reply_to(edit game, typed)
  }

  for line in shown + game.farewell() { expect line.size < 80 and not line.has('\n') }
}
