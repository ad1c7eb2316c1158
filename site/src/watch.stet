// Show me. It has a game of its own, and this file can't reach the player's, or the shelf.
import ./rules/demo { Demo }
import ./rules/design { Design }
import ./rules/move { Move }
import ./rules/way { Stroke }
import ./scenes

pub var demo: Demo? = none
pub live is_on = @demo is not none
pub live moves_on_offer: List<Move> = @demo?.moves_on_offer() else []

pub fn start(design: Design, way: [Stroke]) {
  claim never uses Storage

  is_calm = Window.matches_media("(prefers-reduced-motion: reduce)")
  @demo = if is_calm { Demo.already_over(design, way) } else { Demo(design, way) }
  scenes.begin_fresh()
}

pub fn advance(seconds: F64) {
  claim never uses Storage

  if edit @demo is some(running) { running.advance(seconds) }
}

pub fn stop() {
  if @is_on { scenes.begin_fresh() }
  @demo = none
}

// The player carries on with the bowl that's in the picture, so the scene goes on.
pub fn hand_over() { @demo = none }
