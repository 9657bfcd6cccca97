// What's true of a move that's taken back.
part of game

// Any move that leaves the votes unshown can be taken back, and then the game is just what it was
// before. So it goes on as if the move had never been typed, and the next `undo` does the same for
// the move before.
pub fn undo_restores_the_game(before: Game, line: [u8], undo: [u8]) -> ProofOnly<Bool> {
  require not before.is_over()
  proved require before.takes_as_undo(undo), not before.takes_as_undo(line)
  claim result

  var game = copy before
  _ = game.hear(line) catch _ { return proof_only(true) }
  is_open_move = game.day != before.day and game.day.turns.size == before.day.turns.size
  if not is_open_move { return proof_only(true) }

  _ = game.hear(undo) catch _ { return proof_only(false) }
  proof_only(identical(game, before))
}
