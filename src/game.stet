// A week or a match at the waterfall, as a conversation: a line comes in, and lines go out.
part specs/game, proofs/game

import ./cliff { Cliff }
import ./command { command_for }
import ./day { Day }
import ./deal { Weekday }
import ./match { Match }
import ./screens
import ./series { Series }
import ./shares { read_shares }
import ./week { Week }
import ./wording { addressed, measures, whose_title }

pub type Game {
  pub readonly series: Series,
  pub readonly day: Day,
  pub readonly hints: Size = 0,  // how many steps of today's reasoning have been shown
  has_quit: Bool = false,
}
  claim @series.is_at(@day)
  // A day or a round is recorded once, as it ends, and nothing loses or alters it afterwards.
  claim every pub method {
    @series.keeps_days_of(
      old @series,
      if @day.is_over() and not (old @day).is_over() { 1 } else { 0 },
    )
  }

// A line that the game can't use.
pub data Refusal { advice: Text }

pub fn Game.new(seed: Int, weekday: Weekday) -> Game {
  claim result.day.is_unplayed()

  week = Week(seed, weekday)
  Game { day: week.today(), series: :week(week) }
}

pub fn Game.match_on(cliff: Cliff) -> Game {
  require cliff.needs_a_person()
  claim result.day.is_unplayed()

  the_match = Match(cliff)
  Game { day: the_match.next_round(), series: :match(the_match) }
}

pub fn Game.is_over(self) -> Bool { @has_quit or (@day.is_over() and not @series.has_next()) }

pub fn Game.greeting(self) -> List<Text> {
  @series.welcome().lines().map(line => "{line}") + @morning()
}

pub fn Game.farewell(self) -> List<Text> { @series.farewell() }

// Asks for the next line.
pub fn Game.prompt(self) -> Text {
  if @day.is_over() {
    return "> Press Enter for the next {@series.word_for_day()}, or type quit."
  }

  if not @day.awaits_shares() {
    voter = @day.voter() else panic("an offer only waits for a person's vote")
    return "> {addressed(voter, "Do")} you accept? Type yes or no."
  }

  cliff = @day.cliff()
  task = "{addressed(cliff.proposer(), "Share")} out {measures(cliff.water())}"
  example = "{cliff.ledges[cliff.ledges.size - 1].gardener.name()} 5"
  "> {task}, as in \"{example}\". You keep the rest."
}

// Acts on a line, and returns the reply.
pub fn Game.hear(edit self, line: [u8]) -> List<Text> {
  require not @is_over()
  claim if fails { identical(self, old self) }
  claim @is_only_left_by_quit(line)
  claim match (old self).meaning_of(line) {
    // A move is taken back if there's one whose votes are yet to be shown.
    :undo => succeeds == (old @day).has_an_open_move() and (fails or @is_a_move_back_from(old self))
    // Looking and hints cost no water.
    :look => succeeds and identical(@day, old @day)
    // A vote counts for the person who was asked, and gets no reply until it's the last.
    :vote(accept) => succeeds
      and @day.is_a_vote_after(old @day, accept)
      and (@day.turns.size > (old @day).turns.size or result.is_empty())
      and @could_go_back_to(old self)
    :other => @is_at_most_a_proposal_after(old self) and @could_go_back_to(old self)
  }

  request = request_in(line) else fail Refusal { advice: "That line isn't text that I can read." }
  match command_for(request, @series) {
    :quit => @quit()
    :rules => @series.rules().lines().map(rule => "{rule}")
    :next if @day.is_over() => @start_next_day()
    _ if @day.is_over() => fail Refusal { advice: "Today's water has been shared." }
    :cliff => screens.scene(@day)
    :hint => @hint()
    :undo => @undo()
    _ if @day.awaits_shares() => @propose(request)
    :vote(accept) => @vote(accept)
    :next | :other => fail Refusal { advice: "That isn't a vote. If you're stuck, type rules." }
  }
}

// Returns none if the line isn't text.
fn request_in(line: [u8]) -> Text? { (try line.utf8()).trim().lower_ascii() }

fn Game.quit(edit self) -> List<Text> {
  @has_quit = true
  []
}

fn Game.start_next_day(edit self) -> List<Text> {
  @day = @series.start_next()
  @hints = 0
  @morning()
}

fn Game.morning(self) -> List<Text> { ["", @series.heading()] + screens.scene(@day) }

fn Game.propose(edit self, request: Str) -> List<Text> {
  require not @day.is_over()
  proved require @day.awaits_shares()

  cliff = @day.cliff()
  shares = read_shares(request, cliff, @series.gardeners()) catch mistake {
    fail Refusal { advice: mistake.advice(cliff) }
  }

  seen = @day.turns.size
  @day.propose(shares)
  ["", screens.proposal(cliff, shares)] + follow_up(edit @series, @day, @hints, seen)
}

fn Game.vote(edit self, accept: Bool) -> List<Text> {
  require not @day.is_over()
  proved require not @day.awaits_shares()

  seen = @day.turns.size
  @day.vote(accept)
  follow_up(edit @series, @day, @hints, seen)
}

// Tells of the turns after the first `seen`, and records the day if they ended it. There are none
// until everyone has voted. It takes fields, since a method couldn't be called until the day is
// recorded.
fn follow_up(edit series: Series, day: Day, hints: Size, seen: Size) -> List<Text> {
  proved require series.awaits(day)

  if day.turns.size == seen { return [] }
  outcomes = screens.outcomes(day.turns[seen..])
  outcomes + if day.is_over() { series.record(day, hints) } else { [""] + screens.scene(day) }
}

// Shows one more step each time, but leaves the step for the water's own ledge to the person.
fn Game.hint(edit self) -> List<Text> {
  cliff = @day.cliff()
  ledges_below = cliff.ledges.size - 1
  if @hints < ledges_below { @hints += 1 }
  nudge = if @hints < ledges_below {
    "Carry on from there, or type hint for the next step."
  } else if @day.awaits_shares() {
    "The bottom row is what each expects from waiting. A vote costs 1 more."
  } else {
    "The bottom row is what each can expect if the water falls."
  }

  screens.forecast(cliff, min(@hints, ledges_below)) + [nudge]
}

fn Game.undo(edit self) -> List<Text> {
  require not @day.is_over()

  move = @day.take_back() else fail Refusal { advice: "There's nothing to take back." }
  match move {
    :proposal(proposer) => ["{whose_title(proposer)} proposal is taken back."]
    :vote(voter) => ["{whose_title(voter)} vote is taken back."]
  }
}
