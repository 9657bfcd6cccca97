// The examples in README.md run as they're shown.
import ../cliff_file { read_cliff }
import ../game { Game }

const readme: Str = embed "../../README.md"
const friends: Str = embed "../../examples/friends.txt"

// Returns what a terminal shows as these lines are typed, until a proposal passes.
fn session(take game: Game, typed: [Str]) -> List<Text> {
  var lines = List<Text>()
  for line in typed { lines += [game.prompt(), "{line}"] + game.hear(line) }
  last = lines.find_where(line => line.starts_with("Passed")) else panic("a proposal passes")
  copy lines[..last + 1]
}

fn is_in_readme(lines: [Text]) -> Bool {
  indented = lines.map(line => if line.is_empty() { "" } else { "    {line}" })
  readme.contains("\n\n{indented.join("\n")}\n\n")
}

test "the week in README.md runs as shown" {
  game = Game(7, :monday)
  greeting = game.greeting()
  first = greeting.find("=== Monday ===") else panic("the week starts on Monday")
  expect is_in_readme(greeting[first..] + session(game, ["dill 10"]))
}

test "the match in README.md runs as shown" {
  expect is_in_readme(friends.lines().map(line => "{line}"))
  expect is_in_readme(session(Game.match_on(read_cliff(friends)), ["dill 10", "no"]))
}
