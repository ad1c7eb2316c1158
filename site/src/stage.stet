// The canvas, and the loop that moves and paints it.
import browser
import ./commands
import ./hand
import ./paint/drawing { Pen, wipe }
import ./paint/scene { Scene }
import ./play
import ./rules/game { Phase }
import ./rules/vector { Vector }
import ./watch

// Once nothing has changed for this many milliseconds, the picture has settled, and is painted only
// now and then. That spares the battery while the player thinks.
const settling_time = 4000.0
const resting_frame_time = 1000.0

// Everything that the picture depends on, apart from the time.
data Outlook {
  firing: Int,
  cuts: Int,
  is_watching: Bool,
  phase: Phase,
  steps: Int,
  aim: Vector,
  is_using_keys: Bool,
  size: Int,
}

fn animate(canvas: HTMLCanvasElement) {
  pen = canvas.get_context("2d") else return
  var scene = new_scene(), outlook = outlook_now()
  var last_frame = await Window.next_frame()
  var changed_at = last_frame, painted_at = last_frame
  loop {
    now = await Window.next_frame()

    // A hidden tab gets no frames, so a long gap counts as a short one.
    gap = now - last_frame
    seconds = min(gap, 100.0) / 1000.0
    last_frame = now
    hand.move_aim(seconds)
    if not commands.is_paused {
      play.advance(seconds, hand.steering)
      watch.advance(seconds)
    }

    if outlook.firing != play.firing or outlook.cuts != watch.cuts { scene = new_scene() }
    if outlook != outlook_now() or gap > 100.0 or is_moving(scene) { changed_at = now }
    outlook = outlook_now()
    is_resting = now - changed_at > settling_time
    if not is_resting { advance(edit scene, seconds) }
    if not is_resting or now - painted_at > resting_frame_time {
      paint(pen, scene, outlook.size)
      painted_at = now
    }
  }
}

fn is_moving(scene: Scene) -> Bool {
  if watch.demo is some(demo) { demo.stroke() is not none } else { scene.is_moving(play.phase) }
}

fn advance(edit scene: Scene, seconds: F64) {
  if watch.demo is some(demo) {
    scene.advance(seconds, demo.game)
  } else {
    scene.advance(seconds, play.game)
  }
}

fn outlook_now() -> Outlook {
  // The canvas is never wider or taller than the window, so this gives it all the pixels it can
  // use.
  (width, height) = Window.size()
  size = (F64(min(width, height)) * window.device_pixel_ratio).to_int_clamped(300, 1800)
  Outlook {
    firing: play.firing,
    cuts: watch.cuts,
    is_watching: watch.is_on,
    phase: play.phase,
    steps: play.game.glaze.steps.size,
    aim: hand.aim,
    is_using_keys: hand.is_using_keys,
    size,
  }
}

fn new_scene() -> Scene {
  var scene = Scene(play.bowl, Window.matches_media("(prefers-reduced-motion: reduce)"))
  if play.on_display is not none and not watch.is_on { scene.unveil() }
  scene
}

fn paint(pen: Pen, scene: Scene, size: Int) {
  if pen.canvas.width != size {
    pen.canvas.width = size
    pen.canvas.height = size
  }

  wipe(pen)
  if watch.demo is some(demo) {
    scene.paint_demo(pen, demo)
  } else if play.on_display is some(piece) {
    scene.paint_finished(pen, play.game, piece)
  } else {
    scene.paint_play(pen, play.game)
    scene.paint_guides(pen, play.game, hand.aim, hand.is_using_keys)
  }
}

pub view Stage() {
  <canvas
    id="bowl"
    role="application"
    tabindex="0"
    autofocus
    aria-label="The bowl. The arrow keys aim and steer, and Space starts a crack."
    on.mount={await animate(element)}
    on.keydown.space.prevent={hand.start_by_key(event)}
    on.keydown.enter={hand.start_by_key(event)}
    on.pointerdown={hand.press(event)}
    on.mousedown={hand.count_press(event)}
    on.pointermove={hand.follow(event)}
    on.pointerup={hand.lift(event)}
    on.pointercancel={hand.lose(event)}
  ></canvas>
}
