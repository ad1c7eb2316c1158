// What the player's hand is doing, and how that aims and steers a crack.
import ./paint/drawing { half_view }
import ./play
import ./rules/tip { Steering }
import ./rules/vector { Vector, xy }

// Between cracks, this chooses where the next one starts. While one runs, it's led toward this.
pub var aim = xy(-62.0, 0.0)

// While a finger or a button is down, other pointers are ignored.
var held_pointer: Int? = none

pub live steering = Steering.toward(@aim)

pub fn press(event: PointerEvent) {
  if event.button != 0 or @held_pointer is not none { return }
  @held_pointer = event.id
  follow(event)

  // The canvas is square, and its corners aren't part of the bowl.
  if @aim.length() < half_view { play.start_crack(@aim) }
}

pub fn follow(event: PointerEvent) {
  if @held_pointer is some(id) and id != event.id { return }
  @aim = xy(event.x / event.width - 0.5, event.y / event.height - 0.5) * (2.0 * half_view)
}

pub fn lift(event: PointerEvent) {
  if @held_pointer == event.id { @held_pointer = none }
}
