// A week or a match, for the game to play without asking which. A round is played like a day.
// They also differ in a few words (command.stet), and in who plays: `you` in a week, and people
// with names in a match (cliff.stet and wording.stet).
import ./cliff { Gardener, week_gardeners }
import ./day { Day }
import ./harvest { ledger }
import ./match { Match, is_round }
import ./review { review_day }
import ./screens
import ./standings { closing, standings }
import ./week { Week }

pub type Series = week(Week) | match(Match)

// Says whether there's another day after the one that was last recorded.
pub fn Series.has_next(self) -> Bool {
  match self {
    :week(week) => week.has_next()
    :match(the_match) => not the_match.is_finished()
  }
}

pub fn Series.start_next(edit self) -> Day {
  require @has_next()
  claim result.is_unplayed() and @is_at(result)

  match edit self {
    :week(week) => week.start_next_day()
    :match(the_match) => the_match.next_round()
  }
}

// Records a finished day, and returns what's said of it at once.
pub fn Series.record(edit self, day: Day, hints: Size) -> List<Text> {
  require day.is_over()
  proved require @awaits(day)
  claim @is_at(day)

  match edit self {
    :week(week) => {
      harvest = week.record(day, hints)
      ["", "--- Review ---"] + review_day(day) + ["", harvest.sentence()]
    }
    :match(the_match) => {
      the_match.record(day)

      // The last standings follow the reviews, in the farewell.
      if the_match.is_finished() { [] } else { standings(the_match) }
    }
  }
}

// Returns everyone who can be named in shares.
pub fn Series.gardeners(self) -> List<Gardener> {
  match self {
    :week(_) => week_gardeners
    :match(the_match) => the_match.cliff.gardeners()
  }
}

pub fn Series.welcome(self) -> Str {
  if self is :week(_) { screens.welcome } else { screens.match_welcome }
}

pub fn Series.rules(self) -> Str {
  if self is :week(_) { screens.rules } else { screens.match_rules }
}

pub fn Series.word_for_day(self) -> Str {
  if self is :week(_) { "day" } else { "round" }
}

// Names the day that's being played.
pub fn Series.heading(self) -> Text {
  match self {
    :week(week) => "=== {week.weekday.title} ==="
    :match(the_match) =>
      "=== Round {the_match.rounds.size + 1} of {the_match.cliff.ledges.size} ==="
  }
}

pub fn Series.farewell(self) -> List<Text> {
  match self {
    :week(week) =>
      ledger(week.harvests) + ["To play these cliffs again, start with --seed {week.seed}."]
    :match(the_match) => closing(the_match)
  }
}

// Says whether this day is one that could be recorded next.
pub spec fn Series.awaits(self, day: Day) -> Bool {
  if self is :match(the_match) { is_round(day, the_match.cliff, the_match.rounds.size) }
}

// Says whether this day is the one that's being played, or else the last to be recorded.
pub spec fn Series.is_at(self, day: Day) -> Bool {
  match self {
    :week(week) => week.is_at(day)
    :match(the_match) => the_match.is_at(day)
  }
}

// Says whether this is the week or match `before`, with just `added` more days or rounds recorded.
pub spec fn Series.keeps_days_of(self, before: Series, added: Size) -> Bool {
  match before {
    :week(was) => self is :week(week) and week.keeps_days_of(was, added)
    :match(was) => self is :match(the_match) and the_match.keeps_rounds_of(was, added)
  }
}
