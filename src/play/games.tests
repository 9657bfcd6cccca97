// Helpers for the tests that play whole games.
import ../game { Game }
import ../helpers { named_cliff }
import ../week { Week }

pub fn week_of(game: Game) -> Week {
  :week(week) = game.series else panic("the game is a week")
  week
}

// Returns what a player sees after the line, whether the game takes it or refuses it.
pub fn reply_to(edit game: Game, line: [u8]) -> List<Text> {
  game.hear(line) catch refusal { [refusal.advice] }
}

pub fn four_friends() -> Game {
  Game.match_on(named_cliff("Ann Bo Cy Dee", [3, 2, 2, 2], [50, 40, 30, 20]))
}

// Returns the game as it stands at each prompt, up to its end. People keep all and refuse all in
// every other day or round, so that the water falls too, and otherwise give it all away and accept.
pub fn at_every_prompt(take game: Game) -> List<Game> {
  var games = List<Game>(), is_greedy = false
  while not game.is_over() {
    games.push(game)
    if game.day.is_over() { is_greedy = not is_greedy }
    line: Text = if game.day.is_over() {
      ""
    } else if game.day.offer() is not none {
      if is_greedy { "no" } else { "yes" }
    } else {
      cliff = game.day.cliff()
      if is_greedy { "keep" } else { "{cliff.ledges[1].gardener.name()} {cliff.water()}" }
    }

    _ = game.hear(line)
  }

  games
}
