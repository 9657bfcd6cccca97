// Plays the game on standard input and output, a whole line at a time.
import cli
import io
import ./deal { Weekday }
import ./game { Game }

// Fresh seeds stay short, so that they're easy to pass on.
const fresh_seeds = 1_000_000

// Share a waterfall with computer gardeners before it evaporates.
data Options {
  seed: Int?,              // play the week that this number deals
  day: Weekday = :monday,  // the day to start on
}

Options is cli.Cli { seed as "--seed N", day as "--day" }

fn say(lines: [Text]) {
  for line in lines { Console.print(line) }
}

fn play(edit game: Game) {
  var input = io.stdin()
  say(game.greeting())
  while not game.is_over() {
    Console.print(game.prompt())
    line = input.read_line() else break
    say(game.hear(line) catch refusal { [refusal.advice] })
  }

  say(game.farewell())
}

fn main() -> u8 {
  options = cli.read<Options>("waterfall") catch e { return cli.report(e) }
  var game = Game(options.seed else Random.below(fresh_seeds), options.day)
  play(edit game) catch e { return io.report(2, "waterfall: {e}") }

  0
}
