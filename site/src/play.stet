// The bowl on the table, and everything that changes it.
import extra/undo
import ./bowls { Bowl }
import ./rules/game { Game }
import ./rules/tip { Steering }
import ./rules/vector { Vector, xy }

pub var bowl = Bowl.first_frost
pub var game = Game(Bowl.first_frost.design())

var history = undo.History<Game>.new(max_steps: 60)

pub live phase = @game.phase()
pub live can_undo = @history.can_undo()
pub live can_start_over = @game.glaze.crack_count > 0

pub fn start_crack(aim: Vector) {
  if @phase != :aiming { return }
  @history.record(@game)
  _ = @game.start(aim)
}

// Takes back the last crack, even if it's still running.
pub fn undo_crack() { @history.undo(edit @game) }

// This can be undone too, unless a crack is running, which is dropped first.
pub fn start_over() {
  if @phase == :running { undo_crack() }
  if not @can_start_over { return }
  @history.record(@game)
  @game = Game(@bowl.design())
}

pub fn advance(seconds: F64, steering: Steering) {
  if @phase != :running { return }
  _ = @game.run(seconds, steering)
}
