// Plays whole matches, and holds each reply against the referee's.
import ../cliff { Cliff, Measures }
import ../game { Game, Refusal }
import ../helpers { Sketch, named_cliff, shares_from }
import ../plain
import ../referee { Referee, closing, figures, forecast, standings }
import ./games { reply_to }

// What a person does when asked, whether for shares or for a vote. First they ask for a hint if
// `asks`, and then they type undo `undos` times.
data Choice { asks: Bool, undos: Undos = 0, is_best: Bool, gifts: [Measures; 6], accept: Bool }
type Undos = Int where 0 <= it <= 6

// Plays a whole match, going round `choices`, and holds every reply against the referee's.
fn check_match(cliff: Cliff, choices: [Choice]) {
  var game = Game.match_on(cliff), reply = game.greeting()[3..].map(line => line)
  var dawn = cliff.ledges, rounds = List<Referee>(), made = 0
  for number in 1..=dawn.size {
    var referee = Referee { dawn, opening: none }, hints = 0, undos_left = 12
    expect figures(reply) == ["=== Round {number} of {dawn.size} ==="] + referee.scene()
    while not referee.is_over() {
      choice = choices[made % choices.size]
      made += 1
      if choice.asks {
        most = referee.in_reach().size - 1
        if hints < most { hints += 1 }
        hint = figures(game.hear("hint"))
        expect hint[..hint.size - 1] == forecast(referee.in_reach(), min(hints, most))
      }

      // A round only has so many, or going round `choices` might never end it.
      for _ in 0..min(choice.undos, undos_left) {
        undos_left -= 1
        expect reply_to(edit game, "undo") == [referee.undo()]
      }

      // This is what leaving would show.
      expect figures(game.farewell()) == closing(rounds)

      falls = referee.ballots.size
      (line, told) = answer(edit game, edit referee, choice)
      if referee.is_over() { rounds.push(referee) }
      rest: List<Text> = if referee.is_over() and number < dawn.size {
        standings(rounds)
      } else if not referee.is_over() and referee.ballots.size > falls {
        referee.scene()
      } else {
        []
      }

      expect figures(game.hear(line)) == told + rest
    }

    expect figures(game.farewell()) == closing(rounds)
    expect game.is_over() == (number == dawn.size)
    if not game.is_over() { reply = game.hear("") }
    for at in 1..dawn.size {
      climber = copy dawn[at].gardener
      dawn[at].gardener = dawn[at - 1].gardener
      dawn[at - 1].gardener = climber
    }
  }
}

// Checks who is asked for what, even after a refused line. Returns the line that makes the move,
// and what the referee says of it.
fn answer(edit game: Game, edit referee: Referee, choice: Choice) -> (Text, List<Text>) {
  expect game.hear(if referee.awaits_shares() { "yes" } else { "keep" }) fails Refusal { .. }
  expect figures(game.hear("cliff")) == referee.scene()
  if not referee.awaits_shares() {
    voter = referee.voters()[referee.answers.size]
    expect game.prompt() == "> {voter.title()}, do you accept? Type yes or no."
    return (if choice.accept { "yes" } else { "no" }, referee.vote(choice.accept))
  }

  ledges = referee.in_reach()
  expect game.prompt().starts_with("> {ledges[0].gardener.title()}, share out {ledges[0].water} ")
  shares = if choice.is_best {
    plain.best(ledges)
  } else {
    shares_from(choice.gifts, Cliff { ledges })
  }

  named = List.filled_by(ledges.size, at => "{ledges[at].gardener.title()} {shares[at]}")
  (named.join(", "), referee.propose(shares))
}

test "a match on any cliff is shown as the referee says" (
  sketch: Sketch,
  people: [Bool; 6],
  choices: [Choice; 7],
) {
  cliff = sketch.match_cliff(people)
  if cliff.needs_a_person() { check_match(cliff, choices) }
}

test "the longest match is shown as the referee says" {
  cliff = named_cliff("A B C D E F", [1, 1, 1, 1, 1, 100], [100, 94, 19, 13, 7, 1])
  check_match(cliff, [Choice { asks: true, is_best: false, gifts: [100; 6], accept: false }])
}

test "a match is shown as the referee says, however far back each slip is noticed" {
  cliff = named_cliff(
    each("A B C D E F", "A* B C* D E F"),
    [1, 1, 1, 1, 1, 100],
    [60, 50, 40, 30, 20, 10],
  )
  choice = Choice { asks: true, is_best: false, gifts: [3; 6], accept: false }
  slips = List.filled(each(1..=7), Choice { ..choice, gifts: [7; 6], accept: true })
  check_match(cliff, slips + [Choice { ..choice, undos: each(1, 2, 6) }] + List.filled(9, choice))
}
