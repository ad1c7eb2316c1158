// The canvas, and the loop that moves and paints it.
import browser
import ./commands
import ./hand
import ./paint/drawing { Pen, wipe }
import ./paint/scene { Scene }
import ./play

fn animate(canvas: HTMLCanvasElement) {
  pen = canvas.get_context("2d") else return
  var scene = new_scene(), firing = play.firing
  var last_frame = await Window.next_frame()
  loop {
    now = await Window.next_frame()

    // A hidden tab gets no frames, so a long gap counts as a short one.
    seconds = min(now - last_frame, 100.0) / 1000.0
    last_frame = now
    if firing != play.firing {
      scene = new_scene()
      firing = play.firing
    }

    hand.move_aim(seconds)
    if not commands.shows_help { play.advance(seconds, hand.steering) }
    scene.advance(seconds, play.game)
    fit_to_screen(canvas)
    paint(pen, scene)
  }
}

fn new_scene() -> Scene {
  var scene = Scene(play.bowl, Window.matches_media("(prefers-reduced-motion: reduce)"))
  if play.on_display is not none { scene.unveil() }
  scene
}

fn paint(pen: Pen, scene: Scene) {
  wipe(pen)
  if play.on_display is some(piece) {
    scene.paint_finished(pen, play.game, piece)
  } else {
    scene.paint_play(pen, play.game)
    scene.paint_guides(pen, play.game, hand.aim, hand.is_using_keys)
  }
}

// The canvas is never wider or taller than the window, so this gives it a pixel for each of the
// screen's.
fn fit_to_screen(canvas: HTMLCanvasElement) {
  (width, height) = Window.size()
  size = (F64(min(width, height)) * window.device_pixel_ratio).to_int_clamped(300, 1800)
  if canvas.width != size {
    canvas.width = size
    canvas.height = size
  }
}

pub view Stage() {
  <canvas
    id="bowl"
    role="application"
    tabindex="0"
    autofocus
    aria-label="The bowl. The arrow keys aim and steer, and Space starts a crack."
    on.mount={await animate(element)}
    on.keydown.space.prevent={hand.start_by_key(event)}
    on.keydown.enter={hand.start_by_key(event)}
    on.pointerdown={hand.press(event)}
    on.pointermove={hand.follow(event)}
    on.pointerup={hand.lift(event)}
    on.pointercancel={hand.lose(event)}
  ></canvas>
}
