// Reads the shares that a person proposes.
import ./cliff { Cliff, Gardener, Measures }

pub type Mistake =
  | not_shares
  | not_whole
  | over_the_water
  | ambiguous_name
  | self_or_name
  | out_of_reach(Gardener)
  | named_twice(Gardener)
  | wrong_count
  | wrong_total(Int)

// Takes "aster 5 briar 3" or "a5 b3", which leave the rest to the proposer, or a number for each
// gardener in reach, as in "22 5 3", or "keep". The line is in lower case. `known` has
// everyone who can be named, in reach or not.
pub fn read_shares(line: Str, cliff: Cliff, known: [Gardener]) -> List<Measures> {
  claim if succeeds { cliff.is_divided_by(result) }

  // Where shares are given by name, no water goes to another who isn't plainly named.
  claim if succeeds and words_of(line).any(word => is_name(word)) {
    pays_only_those_named(result, cliff, words_of(line))
  }

  words = words_of(line)
  shares = if words == ["keep"] {
    named_shares([], cliff, known)
  } else if words.all(word => not is_name(word)) {
    listed_shares(words, cliff)
  } else {
    named_shares(words, cliff, known)
  }

  total = shares.sum(share => Int(share))
  if total != cliff.water() { fail Mistake.wrong_total(total) }
  shares
}

spec fn pays_only_those_named(shares: [Measures], cliff: Cliff, words: [Str]) -> Bool {
  shares.size == cliff.ledges.size and every seat in 1..shares.size {
    shares[seat] == 0 or any word in words { plainly_names(word, cliff.ledges[seat].gardener) }
  }
}

// Says whether the word is their whole name, or a start of it that's no word for one's own share.
spec fn plainly_names(word: Str, gardener: Gardener) -> Bool {
  gardener.name() == word
    or (gardener.name().starts_with(word) and word is not "me" | "you" | "i" | "keep")
}

const separators = ascii_set(" \t,=:")
const letters = ascii_set_where(c => c is 'a'..='z')

fn is_name(word: Str) -> Bool { word.skip(0, letters) > 0 }

// Splits at separators, and between a name and a number that's joined to it.
fn words_of(line: Str) -> List<Str> {
  var words = List<Str>()
  for part in line.split_in(separators) {
    name_end = part.skip(0, letters)
    if name_end > 0 { words.push(part[..name_end]) }
    if name_end < part.size { words.push(part[name_end..]) }
  }

  words
}

fn listed_shares(words: [Str], cliff: Cliff) -> List<Measures> {
  if not words.any(word => word.bytes.any(byte => byte.is_digit())) { fail Mistake.not_shares }
  shares = words.map(word => read_measures(word, cliff))
  if shares.size != cliff.ledges.size { fail Mistake.wrong_count }
  shares
}

fn named_shares(words: [Str], cliff: Cliff, known: [Gardener]) -> List<Measures> {
  claim if succeeds { pays_only_those_named(result, cliff, words) }

  var shares: List<Measures> = List.filled(cliff.ledges.size, 0), named = List<Gardener>()
  for pair in words.chunks(2) {
    [name, number] = pair else fail Mistake.not_shares
    gardener = if name is "me" | "you" { cliff.proposer() } else { gardener_named(name, known) }
    if is_name(number) { fail Mistake.not_shares }
    seat = cliff.seat_of(gardener) else fail Mistake.out_of_reach(gardener)
    if named.has(gardener) { fail Mistake.named_twice(gardener) }
    named.push(gardener)
    shares[seat] = read_measures(number, cliff)
  }

  if not named.has(cliff.proposer()) {
    given = shares.sum(share => Int(share))
    shares[0] = Measures.of(cliff.water() - given) else fail Mistake.wrong_total(given)
  }

  shares
}

// A whole name means its owner, even if another starts with it. `i` and `keep` are short for no
// name, since the proposer may have meant their own share.
fn gardener_named(word: Str, known: [Gardener]) -> Gardener {
  if known.first_where(gardener => gardener.name() == word) is some(owner) { return owner }
  match known.filter(gardener => gardener.name().starts_with(word)) {
    [] => fail Mistake.not_shares
    _ if word is "i" | "keep" => fail Mistake.self_or_name
    [only] => only
    else => fail Mistake.ambiguous_name
  }
}

fn read_measures(word: Str, cliff: Cliff) -> Measures {
  if not word.bytes.all(byte => byte.is_digit()) { fail Mistake.not_whole }
  number = word.to_int() else fail Mistake.over_the_water

  // A share that's too large is let through if it can be, since it helps more to hear what the
  // shares add up to. Measures has room for 100 as well, but only for a match's sake. It once
  // stopped at 99, and the advice on a share of 100 with less water has been kept from then.
  if number > 99 and number > cliff.water() { fail Mistake.over_the_water }
  Measures(number)
}

// Says what was wrong. It never repeats the line, which could hold anything.
pub fn Mistake.advice(self, cliff: Cliff) -> Text {
  match self {
    :not_shares => "I can't read that as shares. Give each name a number, or type rules."
    :not_whole => "Shares are whole measures, such as 0, 1 or 12."
    :over_the_water => "There are only {cliff.water()} measures to share."
    :ambiguous_name => "More than one name starts that way."
    :self_or_name => "Type me for your own share, or more of a gardener's name."
    :out_of_reach(gardener) => "{gardener.title()} isn't in reach of this water."
    :named_twice(gardener) => "That gives two shares to one gardener: {gardener.title()}."
    :wrong_count =>
      "Without names, give {cliff.ledges.size} numbers: yours, and then one for each ledge below."
    :wrong_total(total) =>
      "That adds up to {total}, but there are {cliff.water()} measures to share."
  }
}
