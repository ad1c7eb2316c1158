// An unfinished try at a bowl, with its Undo steps.
import extra/undo
import ./bowls { Bowl }
import ./rules/game { Game }
import ./rules/move { Move }

pub data Attempt { game: Game, history: undo.History<Game> }

pub fn new_history() -> undo.History<Game> { undo.History<Game>.new(max_steps: 60) }

pub fn Attempt.new(bowl: Bowl) -> Attempt {
  Attempt { game: Game(bowl.design()), history: new_history() }
}

// Makes these cracks on bare glaze, and adds a step of Undo for each to those in `history`. It's
// none if the moves are damaged.
pub fn Attempt.replayed(
  bowl: Bowl,
  moves: [Move],
  take history: undo.History<Game> = new_history(),
) -> Attempt? {
  claim if result is some(attempt) {
    identical(attempt.game.design, bowl.design()) and attempt.game.glaze.crack_count == moves.size
  }

  // Whatever was saved or shown, it can't become a piece that might replace one on the shelf.
  claim if result is some(attempt) { attempt.game.phase() is :aiming | :spent }

  var attempt = Attempt { game: Game(bowl.design()), history }
  for move in moves {
    attempt.history.record(attempt.game)
    if not attempt.game.replay(move) { return none }
  }

  if attempt.game.phase() == :finished { none } else { attempt }
}
