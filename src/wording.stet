// The grammar that the screens share. The person in a week is "you", and everyone else has a name.
import unicode
import ./cliff { Gardener }

// For the middle of a sentence. A gardener's `title()` starts one.
pub fn whom(gardener: Gardener) -> Str {
  if gardener == :you { "you" } else { gardener.title() }
}

pub fn whose(gardener: Gardener) -> Text {
  if gardener == :you { "your" } else { "{gardener.title()}'s" }
}

// Starts a sentence, as in "Your" or "Aster's".
pub fn whose_title(gardener: Gardener) -> Text {
  if gardener == :you { "Your" } else { "{gardener.title()}'s" }
}

// Starts a sentence, as in "You were" or "Aster was".
pub fn was(gardener: Gardener) -> Text {
  if gardener == :you { "You were" } else { "{gardener.title()} was" }
}

// Starts a sentence, as in "You propose" or "Aster proposes".
pub fn does(gardener: Gardener, verb: Str) -> Text {
  if gardener == :you { "You {verb}" } else { "{gardener.title()} {verb}s" }
}

// Starts a prompt, as in "Share" or "Ann, share".
pub fn addressed(person: Gardener, word: Str) -> Text {
  if person == :you { word } else { "{person.title()}, {word.lower_ascii()}" }
}

// Adds whom a phrase is about, as in "It was a mistake for Ann". For you, that goes without saying.
pub fn for_whom(phrase: Str, person: Gardener) -> Text {
  if person == :you { phrase } else { "{phrase} for {person.title()}" }
}

pub fn measures(count: Int) -> Text { count.with_noun("measure", "measures") }
pub fn votes(count: Int) -> Text { count.with_noun("vote", "votes") }

// Joins as in "Aster, Briar and you".
pub fn listed(items: [Text]) -> Text {
  last = items.last() else return "nobody"
  if items.size == 1 { last } else { "{items[..items.size - 1].join(", ")} and {last}" }
}

// Lines up rows that each have a name and then figures.
pub fn columns(rows: [List<Text>]) -> List<Text> {
  width = rows.map(row => row.size).max() else 0
  alignments = List.filled_by(width, at => if at == 0 { unicode.Align.left } else { :right })
  unicode.format_table(rows, alignments).lines().map(line => "  {line}")
}
