// What the player's hand is doing, and how that aims and steers a crack.
import ./double_click
import ./paint/drawing { half_view }
import ./play
import ./rules/lattice { bowl_radius }
import ./rules/tip { Steering }
import ./rules/vector { Vector, polar, xy }
import ./sound

// Between cracks, this chooses where the next one starts. While one runs, it's led toward this.
pub var aim = xy(-62.0, 0.0)

// While a finger or a button is down, other pointers are ignored.
var held_pointer: Int? = none

// This is set from a pointerdown that may be half of a double click, until its mousedown tells.
var is_start_put_off = false

var held_keys = Set<Text>()
pub var is_using_keys = false

// The arrow keys move the aim this many cells a second.
const aim_speed = 45.0

live key_direction = xy(axis("ArrowLeft", "ArrowRight"), axis("ArrowUp", "ArrowDown"))

pub live steering: Steering = if not @is_using_keys {
  :toward(@aim)
} else if @key_direction == Vector {} {
  :straight
} else {
  :along(@key_direction.angle())
}

pub fn press(event: PointerEvent) {
  if event.button != 0 or @held_pointer is not none { return }
  verdict = double_click.judge(event)
  if verdict == :second_half { return event.prevent_default() }
  @held_pointer = event.id
  follow(event)
  if not event.touch { sound.wake() }
  @is_start_put_off = verdict == :unknown_until_mousedown
  if verdict == :separate { start_at_pointer() }
}

pub fn start_unless_second_click(mousedown: PointerEvent) {
  if @is_start_put_off and not double_click.is_second_click(mousedown) { start_at_pointer() }
  @is_start_put_off = false
}

fn start_at_pointer() {
  // The canvas is square, and its corners aren't part of the bowl.
  if @aim.length() < half_view { play.start_crack(@aim) }
}

pub fn follow(event: PointerEvent) {
  if @held_pointer is some(id) and id != event.id { return }
  @is_using_keys = false
  @aim = xy(event.x / event.width - 0.5, event.y / event.height - 0.5) * (2.0 * half_view)
}

pub fn lift(event: PointerEvent) {
  // To a browser, a finger hasn't pressed until it's lifted, so no sound is allowed before that.
  if event.touch { sound.wake() }
  lose(event)
}

pub fn lose(event: PointerEvent) {
  if @held_pointer == event.id { @held_pointer = none }
}

pub fn hold_key(event: KeyEvent) {
  if event.key == "Tab" { @is_using_keys = true }
  if not event.key.starts_with("Arrow") or event.alt or event.ctrl or event.meta { return }
  event.prevent_default()
  @held_keys.add(event.key)
  @is_using_keys = true

  // Space should now start a crack, and not press whichever button was clicked last.
  Window.focus("bowl")
}

pub fn release_key(event: KeyEvent) { @held_keys.swap_remove(event.key) }

pub fn start_by_key(event: KeyEvent) {
  // A key that's still held when a crack ends mustn't start the next.
  if event.repeat { return }
  @is_using_keys = true
  sound.wake()
  play.start_crack(@aim)
}

pub fn move_aim(seconds: F64) {
  if play.phase != :aiming or @key_direction == Vector {} { return }
  moved = @aim + polar(aim_speed * seconds, @key_direction.angle())
  @aim = polar(min(moved.length(), F64(bowl_radius)), moved.angle())
}

// On a phone, the shelf is a long way below the bowl.
pub fn turn_to_bowl() {
  Window.focus("bowl")
  Window.scroll_into_view("bowl")
}

// A key or a button that's let go in another window is never reported.
task let_go {
  loop {
    await Window.wait_for(["blur"])
    @held_keys = Set<Text>()
    @held_pointer = none
  }
}

fn axis(backward: Str, forward: Str) -> F64 {
  (if @held_keys.has(forward) { 1.0 } else { 0.0 })
    - (if @held_keys.has(backward) { 1.0 } else { 0.0 })
}
