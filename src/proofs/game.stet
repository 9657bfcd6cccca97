// What's true of a move that's taken back.
part of game

// Any move that leaves the votes unshown can be taken back, and then the game is just what it was
// before. So it goes on as if the move had never been typed, and the next `undo` does the same for
// the move before.
pub fn undo_restores_the_game(before: Game, line: [u8], undo: [u8]) -> ProofOnly<Bool> {
  require not before.is_over()
  proved require before.meaning_of(undo) is :undo, before.meaning_of(line) is not :undo
  claim result

  var game = copy before
  _ = game.hear(line) catch _ { return proof_only(true) }
  spec is_open_move = game.has_an_open_move_after(before)
  if game.is_over() { return proof_only(not is_open_move) }

  _ = game.hear(undo) catch _ { return proof_only(not is_open_move) }
  proof_only(not is_open_move or identical(game, before))
}
