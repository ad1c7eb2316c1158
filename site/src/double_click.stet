// The first half of a double click can close a dialog, and leave the second to land on what was
// behind it. Stet drops that if it lands on a button, and this is for everything else.
import browser
import ./rules/vector { Vector, xy }

// A browser counts a mouse's clicks as its button goes down, but taps only as the finger lifts,
// which is too late for the bowl. So a second tap is told by these, in milliseconds and pixels.
const tap_time = 500.0
const tap_reach = 30.0

data Press { place: Vector, time: F64 }

// This is set from a press on a dialog's button or backdrop until a separate one.
var in_dialog: Press? = none
pub live may_follow = @in_dialog is not none

// For every mousedown on the page.
pub fn hear(event: PointerEvent) {
  // A second click would otherwise move the focus, or select a word.
  if is_second_click(event) { event.prevent_default() } else { @in_dialog = none }
  target = browser.event_of(event.handle)?.target?.as<Element>() else return
  if target.matches("dialog, dialog button, dialog button *") {
    @in_dialog = Press { place: place_of(event), time: event.time_stamp }
  }
}

// For a mousedown.
pub fn is_second_click(event: PointerEvent) -> Bool { @may_follow and event.click_count > 1 }

// For a finger's or a pen's pointerdown.
pub fn is_second_tap(event: PointerEvent) -> Bool {
  first = @in_dialog else return false
  event.time_stamp - first.time < tap_time and place_of(event).distance_to(first.place) < tap_reach
}

fn place_of(event: PointerEvent) -> Vector { xy(event.client_x, event.client_y) }
