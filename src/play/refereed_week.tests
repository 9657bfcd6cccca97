// Plays the days of a week, and holds each reply against the referee's.
import ../cliff { Ledge, Measures, Votes }
import ../deal { Weekday }
import ../game { Game, game_on }
import ../harvest { Harvest }
import ../helpers { Sketch, cliff_of }
import ../plain
import ../referee { Referee, figures, forecast }
import ../screens
import ./games { week_of }

// Makes each kind of move at each point of the day, and holds every reply against the referee's.
fn check_every_path(game: Game, referee: Referee) {
  var looking = copy game
  expect figures(looking.hear("cliff")) == referee.scene()

  // Hints stop short of the water's own ledge, however many are asked for.
  ledges = referee.in_reach()
  for asked in 1..=ledges.size {
    hint = figures(looking.hear("hint"))
    steps = min(asked, ledges.size - 1)
    expect hint[..hint.size - 1] == forecast(ledges, steps) and looking.hints == steps
  }

  if referee.awaits_shares() {
    expect game.prompt().starts_with("> Share out {ledges[0].water} measures")
    for shares in proposals(ledges) {
      var next = copy referee
      told = next.propose(shares)
      check_move(game, shares.map(share => "{share}").join(" "), told, next)
    }
  } else {
    expect game.prompt() == "> Do you accept? Type yes or no."
    for accept in [true, false] {
      var next = copy referee
      told = next.vote(accept)
      check_move(game, if accept { "y" } else { "n" }, told, next)
    }
  }
}

// `told` is what the referee says of the votes that this line leads to.
fn check_move(take game: Game, line: Str, told: [Text], referee: Referee) {
  reply = figures(game.hear(line))
  expect game.day.is_over() == referee.is_over()
  if referee.is_over() {
    expect reply == told + referee.evening(game.day.best_winnings())
    expect week_of(game).harvests == [
      Harvest {
        weekday: week_of(game).weekday,
        won: referee.winnings(:you),
        best: game.day.best_winnings(),
        hints: 0,
      },
    ]
  } else {
    expect reply == told + referee.scene()
    check_every_path(game, referee)
  }
}

// Returns the best shares, and those that give all of the water to one gardener.
fn proposals(ledges: [Ledge]) -> List<List<Measures>> {
  var all = [plain.best(ledges)] + List.filled(ledges.size, List.filled(ledges.size, Measures(0)))
  for seat in 0..ledges.size { all[seat + 1][seat] = ledges[0].water }
  all
}

fn check_day(game: Game) {
  referee = Referee { dawn: game.day.dawn.ledges, opening: game.day.offer() }
  morning = game.greeting()[screens.welcome.lines().size..].map(line => line)
  expect figures(morning) == ["=== {week_of(game).weekday.title} ==="] + referee.scene()
  check_every_path(game, referee)
}

test "however a dealt day is played, it's shown as the referee says" {
  check_day(Game(each(0..10), each(Weekday.all)))
}

test "a day is shown as the referee says, however far the water falls" {
  seat = each(0..6)
  votes: List<Votes> = List.filled_by(6, at => if at == seat { 6 } else { 1 })
  check_day(game_on(cliff_of(votes, [60, 50, 40, 30, 20, 10], seat)))
}

test "a day on any cliff is shown as the referee says" (sketch: Sketch, seat: Size) {
  if sketch.count > 1 { check_day(game_on(sketch.cliff(seat % sketch.count))) }
}
