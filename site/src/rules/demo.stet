// A way being played out on bare glaze, for someone to watch.
import ./design { Design }
import ./game { Game }
import ./move { Move }
import ./way { Stroke, played }

// There's this long to see where to press, before each crack starts.
const aiming_seconds = 1.4

pub type Demo { pub readonly game: Game, pub readonly way: List<Stroke>, seconds_aimed: F64 = 0.0 }

pub fn Demo.new(take design: Design, take way: List<Stroke>) -> Demo {
  Demo { game: Game(design), way }
}

pub fn Demo.already_over(design: Design, take way: List<Stroke>) -> Demo {
  Demo { game: played(design, way), way }
}

// The stroke that's being made or is about to be. It's none once they all have been.
pub fn Demo.stroke(self) -> Stroke? { @way.get(@game.ends.size) }

pub fn Demo.advance(edit self, seconds: F64) {
  stroke = @stroke() else return
  if @game.phase() == :running {
    _ = @game.run(seconds, :toward(stroke.lead))
    return
  }

  @seconds_aimed += seconds
  if @seconds_aimed < aiming_seconds { return }
  @seconds_aimed = 0.0
  _ = @game.start(stroke.press)
}

// The cracks that a player may take over. One that's running is left out, and so is the one that
// finishes the bowl, since watching never earns a piece.
pub fn Demo.moves_on_offer(self) -> List<Move> {
  spec shown = @game.moves
  claim if @game.phase() is :aiming | :spent {
    identical(result, shown)
  } else {
    shown.is_empty() or identical(result[..], shown[..shown.size - 1])
  }

  var moves = @game.moves
  if @game.phase() is :running | :finished { _ = moves.pop() }
  moves
}
