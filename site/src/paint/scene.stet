// Puts the whole picture together, and keeps what's needed to animate it.
import browser
import ../bowls { Bowl }
import ../collection { Piece }
import ../rules/demo { Demo }
import ../rules/game { Game, Phase }
import ../rules/vector { Vector }
import ./body
import ./camera { Camera, display_tilt, overhead }
import ./colors { palette_of }
import ./cracks
import ./drawing { Pen, circle, ease }
import ./flowers { paint_flower }
import ./marks { marks_for, paint_marks }
import ./showpiece { Showing, paint_showpiece }
import ./stalls { paint_stalling_glaze }
import ./stress { Wash, paint_grain, paint_halo, paint_wash }

const cooling_seconds = 1.6
const unveiling_seconds = 1.5

pub type Scene {
  pub readonly bowl: Bowl,

  // This is for someone who has asked their device for less motion.
  is_calm: Bool,
  seconds: F64 = 0.0,
  wash: Wash,
  blooms: List<F64>,
  seconds_since_ending: F64 = 0.0,
  ends_seen: Int = 0,
}

pub fn Scene.new(bowl: Bowl, is_calm: Bool) -> Scene {
  Scene { bowl, is_calm, wash: Wash(), blooms: bowl.design().flowers.map(_ => 0.0) }
}

pub fn Scene.advance(edit self, seconds: F64, game: Game) {
  @seconds += seconds

  // A very short branch can start and end between two frames.
  is_fresh = game.phase() == :running or game.ends.size > @ends_seen
  @seconds_since_ending = if is_fresh { 0.0 } else { @seconds_since_ending + seconds }
  @ends_seen = game.ends.size

  rate = 1.0 + 5.0 * ease(@seconds, 0.0, cooling_seconds)
  @wash.follow(game.glaze.tension, min(rate * seconds, 1.0))
  for i, is_alone in game.is_alone {
    @blooms[i] = (@blooms[i] + (if is_alone { 1.4 } else { -4.0 }) * seconds).clamp(0.0, 1.0)
  }
}

// Whether the picture would go on changing, if nobody touched it.
pub fn Scene.is_moving(self, phase: Phase) -> Bool {
  phase == :running or (phase == :finished and not @is_calm)
}

// Skips the opening of the last flower, for a bowl that was finished earlier.
pub fn Scene.unveil(edit self) { @seconds_since_ending = unveiling_seconds }

pub fn Scene.paint_finished(self, pen: Pen, game: Game, piece: Piece) {
  // The last flower has a moment to open, before the finished bowl fades in over the one in play.
  unveiled = ease(@seconds_since_ending, 0.7, unveiling_seconds)
  if unveiled < 1.0 { @paint_play(pen, game) }
  pen.global_alpha = unveiled
  paint_showpiece(pen, @bowl, piece.lines(), @showing())
  pen.global_alpha = 1
}

// The gold runs in, and then the bowl tips up and slowly turns.
fn Scene.showing(self) -> Showing {
  seconds = @seconds_since_ending
  if @is_calm { return Showing { camera: Camera { tilt: display_tilt } } }
  camera = Camera {
    tilt: display_tilt * ease(seconds, 3.0, 5.2),
    spin: 0.11 * max(seconds - 3.0, 0.0) * ease(seconds, 3.0, 6.0),
  }

  Showing { camera, gilded: ease(seconds, 1.2, 3.6), seconds }
}

pub fn Scene.paint_play(self, pen: Pen, game: Game) {
  palette = palette_of(@bowl.finish())
  pen.save()
  body.clip_to_glaze(pen, overhead)
  paint_wash(pen, @wash, palette)
  paint_stalling_glaze(pen, game.glaze.tension)
  for flower in game.design.flowers { paint_halo(pen, flower, palette) }
  body.paint_texture(pen, overhead)
  paint_grain(pen, game.glaze.tension, palette)
  @paint_heat(pen)
  for i, flower in game.design.flowers {
    paint_flower(pen, overhead, flower, @bowl.species(), palette, ease(@blooms[i], 0.0, 1.0))
  }

  cracks.paint_cracks(pen, game.lines(), palette)
  body.paint_light(pen, overhead)
  pen.restore()
  body.paint_rim(pen, overhead, palette)
  @paint_ripples(pen, game)
}

fn Scene.paint_ripples(self, pen: Pen, game: Game) {
  if game.ends.last() is some(end) {
    cracks.paint_ripple(pen, end.place, 1.0, @seconds_since_ending / 0.6)
  }

  for i, flower in game.design.flowers {
    if game.is_alone[i] {
      cracks.paint_ripple(pen, flower.place, flower.radius, @blooms[i])
    }
  }
}

pub fn Scene.paint_guides(self, pen: Pen, game: Game, aim: Vector, is_using_keys: Bool) {
  cracks.paint_loose_ends(pen, game.ends)
  if game.start_near(aim) is some(start) {
    if is_using_keys { cracks.paint_cursor(pen, aim) }
    cracks.paint_start(pen, start, 0.5 + 0.5 * (4.0 * @seconds).sin())
  }

  if game.phase() == :running and game.tip is some(tip) {
    if not is_using_keys and tip.is_led_by(aim) { cracks.paint_tether(pen, tip.place, aim) }
    cracks.paint_tip(pen, tip, tip.tightness(game.glaze), @seconds)
  }
}

// The marks are for the crack in hand, and then for them all, so that the way can be studied.
pub fn Scene.paint_demo(self, pen: Pen, demo: Demo) {
  @paint_play(pen, demo.game)
  if demo.stroke() is some(stroke) {
    aim = if demo.game.phase() == :running { stroke.lead } else { stroke.press }
    @paint_guides(pen, demo.game, aim, false)
    paint_marks(pen, marks_for([stroke], first_number: demo.game.ends.size + 1))
  } else {
    paint_marks(pen, marks_for(demo.way))
  }
}

// A bowl comes out of the kiln glowing.
fn Scene.paint_heat(self, pen: Pen) {
  heat = 1.0 - ease(@seconds, 0.0, cooling_seconds)
  if heat == 0.0 { return }
  glow = pen.create_radial_gradient(0, 0, 0, 0, 0, 82)
  glow.add_color_stop(0, "rgb(255 196 96 / {heat.to_fixed(3)})")
  glow.add_color_stop(1, "rgb(206 62 18 / {(heat * heat).to_fixed(3)})")
  pen.fill_style = glow
  circle(pen, Vector {}, 82.0)
  pen.fill()
}
