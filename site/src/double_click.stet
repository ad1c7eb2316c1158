// The first half of a double click can close a dialog, and leave the second to land on what was
// behind it. Stet drops that if it lands on a button, and this is for everything else.
import browser
import ./rules/vector { Vector, xy }

// A browser counts a mouse's clicks as its button goes down, but taps only as the finger lifts,
// which is too late for the bowl. So a second tap is told by these, in milliseconds and pixels.
const tap_time = 500.0
const tap_reach = 30.0

data Press { place: Vector, time: F64 }

// A press on a dialog's button or backdrop. It outlasts the dialog, until a separate press comes.
var first_half: Press? = none

// This hears every mousedown on the page.
pub fn hear(mousedown: PointerEvent) {
  // A second click would otherwise move the focus, or select a word.
  if is_second_click(mousedown) { mousedown.prevent_default() } else { @first_half = none }
  target = browser.event_of(mousedown.handle)?.target?.as<Element>() else return
  if target.matches("dialog, dialog button, dialog button *") {
    @first_half = Press { place: place_of(mousedown), time: mousedown.time_stamp }
  }
}

// A mouse's pointerdown has no count of clicks, but the mousedown that follows it does.
pub type Verdict = separate | second_half | unknown_until_mousedown

pub fn judge(pointerdown: PointerEvent) -> Verdict {
  first = @first_half else return :separate
  if not pointerdown.touch and not pointerdown.pen { return :unknown_until_mousedown }
  is_soon = pointerdown.time_stamp - first.time < tap_time
  is_near = place_of(pointerdown).distance_to(first.place) < tap_reach
  if is_soon and is_near { :second_half } else { :separate }
}

pub fn is_second_click(mousedown: PointerEvent) -> Bool {
  @first_half is not none and mousedown.click_count > 1
}

fn place_of(event: PointerEvent) -> Vector { xy(event.client_x, event.client_y) }
