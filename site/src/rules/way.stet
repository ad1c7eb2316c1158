// A way to finish a bowl, as what a hand does for each crack.
import ./design { Design }
import ./game { Game }
import ./vector { Vector }

// Press at one place, then hold the pointer at another until the crack ends. That needs no timing.
pub data Stroke { press: Vector, lead: Vector }

// No crack takes this many seconds, even at its slowest.
pub const ample_time = 120.0

pub fn after_stroke(take game: Game, stroke: Stroke) -> Game {
  _ = game.start(stroke.press)
  _ = game.run(ample_time, :toward(stroke.lead))
  game
}

pub fn played(design: Design, way: [Stroke]) -> Game {
  var game = Game(design)
  for stroke in way { game = after_stroke(game, stroke) }
  game
}

pub fn is_flawless(game: Game) -> Bool {
  game.phase() == :finished and game.glaze.crack_count == game.design.fewest_cracks()
}
