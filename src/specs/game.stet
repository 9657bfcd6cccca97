// The terms that claims about the game use. None of this runs.
part of game

spec type Meaning = undo | look | vote(Bool) | other

// Returns what a line means at this point in the game. It spells the words out for itself, so that
// a slip in command.stet can't change the claims too.
spec fn Game.meaning_of(self, line: [u8]) -> Meaning {
  if @day.is_over() { return :other }
  match request_in(line) {
    some("undo") if @series is :match(_) => :undo
    some("cliff" | "hint" | "rules") => :look
    some("yes" | "y" | "accept") if not @day.awaits_shares() => :vote(true)
    some("no" | "n" | "reject") if not @day.awaits_shares() => :vote(false)
    else => :other
  }
}

// Says whether a match is over just if its last round is, or the line was `quit`.
spec fn Game.is_only_left_by_quit(self, line: [u8]) -> Bool {
  if @series is :match(the_match) {
    @is_over() == (the_match.is_finished() or request_in(line) is some("quit"))
  }
}

// Says whether this is the game `before`, without the last move on the water's ledge. The hints and
// the finished rounds are the same.
spec fn Game.is_a_move_back_from(self, before: Game) -> Bool {
  @day.is_a_move_back_from(before.day)
    and identical(@series, before.series)
    and @hints == before.hints
    and @has_quit == before.has_quit
}

// Says whether the day has changed since `before`, with no vote counted.
spec fn Game.has_an_open_move_after(self, before: Game) -> Bool {
  not before.day.is_over() and @day != before.day and @day.turns.size == before.day.turns.size
}

// Says whether any open move since `before` has added just what `undo` takes away.
spec fn Game.could_go_back_to(self, before: Game) -> Bool {
  if @has_an_open_move_after(before) { before.is_a_move_back_from(self) }
}

// Says whether the day is as it was `before`, or is a new one with no move made, or has had just
// the proposal that it was waiting for.
spec fn Game.is_at_most_a_proposal_after(self, before: Game) -> Bool {
  identical(@day, before.day)
    or if before.day.is_over() {
      @day.is_unplayed()
    } else {
      before.day.awaits_shares() and @day.is_a_proposal_after(before.day)
    }
}
