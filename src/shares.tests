import ./cliff { week_gardeners }
import ./helpers { Sketch, cliff_of, named_cliff, shares_from }

// Aster was left above. In reach are you, Clover and Dill, with 30 measures.
fn read(line: Str) -> List<Measures> {
  read_shares(line, cliff_of([1, 2, 2, 2], [40, 30, 20, 10], seat: 1).below(), week_gardeners)
}

test "the proposer keeps what they don't give away" {
  line = each("clover 5 dill 3", "dill 3, clover 5", "c5 d3", "clo=5 d: 3", "c 05\td 3")
  expect read(line) == [22, 5, 3]
  expect read("dill 30") == [0, 0, 30]
  expect read(each("keep", "keep,", ": keep")) == [30, 0, 0]
}

test "any start of a name means that gardener and no other" {
  gardener = each(week_gardeners)
  for size in 1..=gardener.name().size {
    expect gardener_named(gardener.name()[..size], week_gardeners) == gardener
  }
}

test "shares that include the proposer's have to add up exactly" {
  expect read(each("22 5 3", "you 22 c 5 d 3", "c5 me22 d3")) == [22, 5, 3]
  expect read(each("21 5 3", "you 21 clover 8")) fails Mistake.wrong_total(29)
  expect read(each("23 5 3", "clover 30 dill 1")) fails Mistake.wrong_total(31)
}

test "shares are whole, and never negative" {
  expect read(
    each("clover 2.5", "clover -1", "c-1", "31 -1 0", "clover 1/2", "c 1e1", "c +1")
  ) fails Mistake.not_whole
  expect read(each("clover 100", "clover 99999999999999999999")) fails Mistake.over_the_water
}

test "only gardeners in reach get a share, and just one" {
  expect read("aster 1") fails Mistake.out_of_reach(:computer("Aster"))
  expect read("fern 0") fails Mistake.out_of_reach(:computer("Fern"))
  expect read("clover 1 c 2") fails Mistake.named_twice(:computer("Clover"))
  expect read(each("30", "15 15", "0 30 0 0")) fails Mistake.wrong_count
}

test "other lines aren't shares" {
  expect read(
    each("", ",", "!", "clover", "clover dill", "5 clover", "zed 5", "clovers 5", "é", "keep 5")
  ) fails Mistake.not_shares
}

test "each mistake is explained with the figures of the ledge that the water is on" {
  cliff = cliff_of([1, 2, 2, 2], [40, 30, 20, 10], seat: 1).below()
  expect Mistake.over_the_water.advice(cliff) == "There are only 30 measures to share."
  expect Mistake.wrong_count.advice(cliff).starts_with("Without names, give 3 numbers")
  expect Mistake.named_twice(:computer("Dill")).advice(cliff)
    == "That gives two shares to one gardener: Dill."
}

test "any division can be typed, with names or without" (sketch: Sketch, gifts: [Measures; 6]) {
  cliff = sketch.cliff(seat: 0)
  shares = shares_from(gifts, cliff)
  var named = "keep"
  for seat in 1..cliff.ledges.size {
    named = "{cliff.ledges[seat].gardener.name()} {shares[seat]} {named.trim_suffix("keep")}"
  }

  expect read_shares(named, cliff, week_gardeners) == shares
  expect read_shares(shares.map(share => "{share}").join(" "), cliff, week_gardeners) == shares
}

test "any line is read or explained" (line: Text, sketch: Sketch) {
  cliff = sketch.cliff(seat: 0)
  _ = read_shares(line, cliff, week_gardeners) catch mistake {
    expect mistake.advice(cliff).ends_with(".")
    return
  }
}

// Mo was left above. In reach are Al, Alma, Meg and Keep, with 40 measures.
fn read_in_match(line: Str) -> List<Measures> {
  dawn = named_cliff("Mo Al Alma Meg* Keep", [1, 1, 1, 1, 1], [50, 40, 30, 20, 10])
  read_shares(line, dawn.below(), dawn.ledges.map(ledge => ledge.gardener))
}

test "in a match, a whole name means its owner, and me and you mean the proposer" {
  expect read_in_match(each("al", "me", "you") + " 30 alma 10") == [30, 10, 0, 0]
  expect read_in_match("me 30 al 10") fails Mistake.named_twice(:person("Al"))
  expect read_in_match("keep 5") == [35, 0, 0, 5]
  expect read_in_match("keep") == [40, 0, 0, 0]
}

test "in a match, any other start of a name has to fit just one gardener, in reach or not" {
  expect read_in_match("alm 3 k 1") == [36, 3, 0, 1]
  expect read_in_match(each("a 5", "m 5")) fails Mistake.ambiguous_name
  expect read_in_match("mo 5") fails Mistake.out_of_reach(:person("Mo"))
  expect read_in_match(each("y 40", "yo 40", "fern 1", "almas 1")) fails Mistake.not_shares
}

test "only i and keep themselves are refused as starts of names, and only in shares" {
  cliff = named_cliff("Ann Ivy Keeper", [1, 1, 1], [30, 20, 10])
  line = each("iv 1 k 2", "ivy 1 ke 2", "iv1 kee2", "iv 1 keepe 2", "ivy 1 keeper 2")
  expect read_shares(line, cliff, cliff.gardeners()) == [27, 1, 2]
  expect read_shares("keep", cliff, cliff.gardeners()) == [30, 0, 0]
  expect read_shares("i", cliff, cliff.gardeners()) fails Mistake.not_shares
  expect read_shares("i keep 29", cliff, cliff.gardeners()) fails Mistake.self_or_name
}

test "a share of 100 is read where there's that much water, and is over the water elsewhere" {
  cliff = cliff_of([1, 1, 1], [100, 94, 1], seat: 0)
  expect read_shares(each("clover 100", "0 0 100"), cliff, week_gardeners) == [0, 0, 100]
  expect read_shares("clover 101", cliff, week_gardeners) fails Mistake.over_the_water
  expect read(each("clover 100", "0 100 0")) fails Mistake.over_the_water
  expect read("clover 99") fails Mistake.wrong_total(99)
}

// Names that start alike, and with each word for one's own share.
type Name = i | ian | ivy | k | kee | keep | keeper | keepsake | m | meg | young | ann
type Falls = Int where 0 <= it <= 2

test "what a proposer means to keep never goes to another, whatever the names" (
  drawn: [Name; 4],
  falls: Falls,
) {
  names = Set.of(drawn.map(name => name.name)).keys() + ["zed"]
  water: List<Measures> = [50, 40, 30, 20, 10]
  dawn = named_cliff(names.join(" ").upper_ascii(), List.filled(names.size, 1), water)
  cliff = Cliff { ledges: copy dawn.ledges[min(falls, names.size - 2)..] }
  for word in ["me", "you", "i", "keep"] {
    for line in ["{word} 7 zed {cliff.water() - 7}", "zed={cliff.water() - 7},{word}7"] {
      shares = read_shares(line, cliff, dawn.gardeners()) catch mistake {
        expect word is "i" | "keep"
        expect mistake.advice(cliff)
          == if names.has(word) {
            "{word.upper_ascii()} isn't in reach of this water."
          } else if names.any(name => name.starts_with(word)) {
            "Type me for your own share, or more of a gardener's name."
          } else {
            "I can't read that as shares. Give each name a number, or type rules."
          }

        continue
      }

      owner = if word is "me" | "you" { cliff.proposer().name() } else { word }
      expect shares.find(7) == cliff.ledges.find_where(ledge => ledge.gardener.name() == owner)
    }
  }
}
