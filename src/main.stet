// Plays the game on standard input and output, a whole line at a time.
import cli
import io
import system
import ./cliff_file { BadFile, read_cliff }
import ./deal { Weekday }
import ./game { Game }

// Fresh seeds stay short, so that they're easy to pass on.
const fresh_seeds = 1_000_000

// Share a waterfall with computer gardeners before it evaporates.
data Options {
  seed: Int?,             // play the week that this number deals
  day: Weekday?,          // the day to start on, monday by default
  match_file: cli.File?,  // play a match with friends, on the cliff in this file
}
  where match_file is none or (seed is none and day is none),
    "--match can't be used with --seed or --day"

Options is cli.Cli {
  seed as "--seed N", day as "--day", match_file as "--match FILE"
}

fn say(lines: [Text]) {
  for line in lines { Console.print(line) }
}

fn play(edit game: Game) {
  var input = io.stdin()
  say(game.greeting())
  while not game.is_over() {
    Console.print(game.prompt())
    line = input.read_line() else break
    say(game.hear(line) catch refusal { [refusal.advice] })
  }

  say(game.farewell())
}

fn start(options: Options) -> Game {
  if options.match_file is some(file) { return Game.match_on(read_cliff(io.read(file.path()))) }
  Game(options.seed else Random.below(fresh_seeds), options.day else :monday)
}

fn main() -> u8 {
  options = cli.read<Options>("waterfall") catch e { return cli.report(e) }
  var game = start(options) catch e {
    return match e {
      BadFile(bad) => io.report(2, "waterfall: {system.unquoted_line(bad.message())}")
      io.Error(reason) => io.report(2, "waterfall: {reason}")
    }
  }

  play(edit game) catch e { return io.report(2, "waterfall: {e}") }

  0
}
