// A way to finish a bowl, as what a hand does for each crack.
import ./design { Design }
import ./game { Game }
import ./vector { Vector }

// Press at one place, then hold the pointer at another until the crack ends. That needs no timing.
pub data Stroke { press: Vector, lead: Vector }

// No crack takes this many seconds, even at its slowest.
pub const ample_time = 120.0

pub fn after_stroke(take game: Game, stroke: Stroke) -> Game {
  _ = game.start(stroke.press)
  _ = game.run(ample_time, :toward(stroke.lead))
  game
}

// The game that these strokes make of bare glaze.
pub spec fn outcome(design: Design, way: [Stroke]) -> Game? {
  last = way.last() else return bare_if_it_returns(design)
  after_if_it_returns(try outcome(design, way[..way.size - 1]), last)
}

// To a proof, these are none where the rules would panic, which it needn't then rule out.
fn bare_if_it_returns(design: Design) -> Game? { Game(design) }
fn after_if_it_returns(game: Game, stroke: Stroke) -> Game? { after_stroke(game, stroke) }

// Whether they finish the bowl, with one crack fewer than it has flowers.
pub spec fn is_flawless_way(design: Design, way: [Stroke]) -> Bool {
  game = outcome(design, way) else return false
  game.phase() == :finished and game.glaze.crack_count == design.flowers.size - 1
}

pub fn played(design: Design, way: [Stroke]) -> Game {
  claim identical(some(result), outcome(design, way))

  var game = Game(design)
  for i, stroke in way {
    invariant identical(some(game), outcome(design, way[..i]))

    game = after_stroke(game, stroke)
  }

  game
}
