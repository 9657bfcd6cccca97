// Reads the cliff of a match from its file, which has a line such as "Dill 4 30 computer" for each
// ledge, from the top.
import unicode
import ./cliff { Cliff, Gardener, Ledge, max_gardeners, max_votes, max_water, min_loss }

const min_gardeners = 2
const max_name_letters = 12

// A message never repeats the file, which could hold anything.
pub table Problem | message: Str {
  not_text        | "this isn't UTF-8 text"
  not_a_ledge     | "expected a name, votes and water, and then computer unless a person plays"
  bad_name        | "a name is 1 to 12 letters, A to Z"
  reserved_name   | "nobody can be named you or me"
  repeated_name   | "a gardener above has this name"
  bad_votes       | "votes are a whole number from 1 to 100"
  bad_water       | "water is a whole number from 1 to 100"
  small_drop      | "each ledge has at least 6 less water than the one above"
  too_many        | "a match has at most 6 ledges"
  too_few         | "a match has at least 2 ledges"
  no_person       | "a match has at least one person"
}

// `line` is the first bad one, counting from 1, or none if the fault is the whole file's.
pub data BadFile { line: Int?, problem: Problem }

pub fn BadFile.message(self) -> Text {
  if @line is some(line) { "line {line}: {@problem.message}" } else { @problem.message }
}

pub fn read_cliff(contents: [u8]) -> Cliff {
  claim if succeeds { result.needs_a_person() }

  var ledges = List<Ledge>(), line_number = 0
  for line in (contents.strip_prefix("\u{feff}") else contents).split('\n') {
    line_number += 1
    ledge = read_ledge(line, ledges) catch problem { fail BadFile { line: line_number, problem } }
    if ledge is some(next) { ledges.push(next) }
  }

  if ledges.size < min_gardeners { fail BadFile { line: none, problem: :too_few } }
  cliff = Cliff { ledges }
  if not cliff.needs_a_person() { fail BadFile { line: none, problem: :no_person } }
  cliff
}

// Returns none for a blank line.
fn read_ledge(line: [u8], above: [Ledge]) -> Ledge? {
  text = line.utf8() else fail Problem.not_text
  ledge = match unicode.words(text) {
    [] => return none
    [name, votes, water] => ledge_of(:person(name), votes, water)
    [name, votes, water, "computer"] => ledge_of(:computer(name), votes, water)
    else => fail Problem.not_a_ledge
  }

  if above.size == max_gardeners { fail Problem.too_many }
  if above.any(other => other.gardener.name() == ledge.gardener.name()) {
    fail Problem.repeated_name
  }

  if above.last() is some(last) and ledge.water > last.water - min_loss { fail Problem.small_drop }
  ledge
}

fn ledge_of(gardener: Gardener, votes: Str, water: Str) -> Ledge {
  name = gardener.name()
  if name.size > max_name_letters or not name.bytes.all(byte => byte is 'a'..='z') {
    fail Problem.bad_name
  }

  if name is "you" | "me" { fail Problem.reserved_name }
  vote_count = whole_number(votes, max_votes) else fail Problem.bad_votes
  measures = whole_number(water, max_water) else fail Problem.bad_water
  Ledge { gardener, votes: vote_count, water: measures }
}

// Returns none unless the word is a number from 1 to `most`.
fn whole_number(word: Str, most: Int) -> Int? {
  number = try word.bytes.parse_digits(10)
  if 1 <= number <= most { number } else { none }
}
