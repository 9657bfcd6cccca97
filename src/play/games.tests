// Helpers for the tests that play whole games.
import ../game { Game }
import ../series { Week }

pub fn week_of(game: Game) -> Week {
  :week(week) = game.series else panic("the game is a week")
  week
}

// Returns what a player sees after the line, whether the game takes it or refuses it.
pub fn reply_to(edit game: Game, line: [u8]) -> List<Text> {
  game.hear(line) catch refusal { [refusal.advice] }
}
