// The canvas, and the loop that moves and paints it.
import browser
import ./dialogs
import ./hand
import ./on_view { Subject }
import ./orders
import ./paint/drawing { Pen, wipe }
import ./paint/scene { Scene }
import ./play
import ./rules/game { Phase }
import ./rules/vector { Vector }
import ./scenes
import ./watch

// Once nothing has changed for this many milliseconds, the picture has settled, and is painted only
// now and then. That spares the battery while the player thinks.
const settling_time = 4000.0
const resting_frame_time = 1000.0

// A running crack waits while the player's attention is elsewhere, and so does Show me.
live is_paused = dialogs.is_open or orders.in_kiln is not none

// Everything that the picture depends on, apart from the time.
data Outlook {
  scene_number: Int,
  is_watching: Bool,
  phase: Phase,
  steps: Int,
  aim: Vector,
  is_using_keys: Bool,
  size: Int,
}

// What's kept from one frame to the next.
data Picture { scene: Scene, outlook: Outlook, changed_at: F64, painted_at: F64 }

fn animate(canvas: HTMLCanvasElement) {
  pen = canvas.get_context("2d") else return
  (scene, outlook) = on_view.lend(subject => (new_scene(subject), outlook_on(subject)))
  var last_frame = await Window.next_frame()
  var picture = Picture { scene, outlook, changed_at: last_frame, painted_at: last_frame }
  loop {
    now = await Window.next_frame()

    // A hidden tab gets no frames, so a long gap counts as a short one.
    gap = now - last_frame
    seconds = min(gap, 100.0) / 1000.0
    last_frame = now
    hand.move_aim(seconds)
    if not @is_paused {
      play.advance(seconds, hand.steering)
      watch.advance(seconds)
    }

    if gap > 100.0 { picture.changed_at = now }
    on_view.lend(subject => picture.show(pen, subject, now, seconds))
  }
}

fn Picture.show(edit self, pen: Pen, subject: Subject, now: F64, seconds: F64) {
  outlook = outlook_on(subject)
  if outlook.scene_number != @outlook.scene_number { @scene = new_scene(subject) }
  if outlook != @outlook or is_moving(@scene, subject) { @changed_at = now }
  @outlook = outlook
  is_resting = now - @changed_at > settling_time
  if not is_resting { @scene.advance(seconds, subject.game()) }
  if not is_resting or now - @painted_at > resting_frame_time {
    paint(pen, @scene, subject, outlook.size)
    @painted_at = now
  }
}

fn is_moving(scene: Scene, subject: Subject) -> Bool {
  if subject is :demo(demo) { demo.stroke() is not none } else { scene.is_moving(play.phase) }
}

fn outlook_on(subject: Subject) -> Outlook {
  // The canvas is never wider or taller than the window, so this gives it all the pixels it can
  // use.
  (width, height) = Window.size()
  size = (F64(min(width, height)) * window.device_pixel_ratio).to_int_clamped(300, 1800)
  Outlook {
    scene_number: scenes.number,
    is_watching: subject is :demo(_),
    phase: play.phase,
    steps: play.game.glaze.steps.size,
    aim: hand.aim,
    is_using_keys: hand.is_using_keys,
    size,
  }
}

fn new_scene(subject: Subject) -> Scene {
  var scene = Scene(play.bowl, Window.matches_media("(prefers-reduced-motion: reduce)"))
  if subject is :piece(_, _) { scene.unveil() }
  scene
}

fn paint(pen: Pen, scene: Scene, subject: Subject, size: Int) {
  if pen.canvas.width != size {
    pen.canvas.width = size
    pen.canvas.height = size
  }

  wipe(pen)
  match subject {
    :demo(demo) => scene.paint_demo(pen, demo)
    :piece(piece, game) => scene.paint_finished(pen, game, piece)
    :own_try(game) => {
      scene.paint_play(pen, game)
      scene.paint_guides(pen, game, hand.aim, hand.is_using_keys)
    }
  }
}

pub view Stage() {
  <canvas
    id="bowl"
    role="application"
    tabindex="0"
    autofocus
    aria-label="The bowl. The arrow keys aim and steer, and Space starts a crack."
    on.mount={await animate(element)}
    on.keydown.space.prevent={hand.start_by_key(event)}
    on.keydown.enter={hand.start_by_key(event)}
    on.pointerdown={hand.press(event)}
    on.mousedown={hand.start_unless_second_click(event)}
    on.pointermove={hand.follow(event)}
    on.pointerup={hand.lift(event)}
    on.pointercancel={hand.lose(event)}
  ></canvas>
}
