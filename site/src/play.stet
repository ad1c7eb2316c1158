// The bowl on the table, and everything that changes it.
import ./bowls { Bowl }
import ./rules/game { Game }
import ./rules/tip { Steering }
import ./rules/vector { Vector, xy }

pub var bowl = Bowl.first_frost
pub var game = Game(Bowl.first_frost.design())

pub live phase = @game.phase()

pub fn start_crack(aim: Vector) { _ = @game.start(aim) }

pub fn advance(seconds: F64, steering: Steering) {
  if @phase != :running { return }
  _ = @game.run(seconds, steering)
}
