// The bowls that the player asks the kiln for, on their way to the table.
import worker
import widgets/toasts
import ./bowls { Bowl }
import ./kiln/firing { Fired }
import ./kiln/label { Label }
import ./kiln_shelf
import ./play
import ./rules/way { Stroke }
import ./ways
import ./words

var last_asked: Label? = none
pub live in_kiln: Label? = if fire.running { @last_asked } else { none }

// This is never saved, so nothing that's in the browser can change what a label gives.
var fired = Map<Label, Fired>()

// This is set until a firing succeeds or is called off, so that a failure isn't tried for ever.
var has_failed = false

// This isn't fired until the player has given another bowl away.
pub var waiting_for_room: Label? = none
pub live is_pending = fire.running or @waiting_for_room is not none

pub fn request(label: Label) {
  cancel()
  if kiln_shelf.is_too_full_for(label) { @waiting_for_room = label } else { fire(label) }
}

pub fn make_room(unwanted: Bowl) {
  label = @waiting_for_room.take() else return
  play.give_away(unwanted)
  fire(label)
}

pub fn cancel() {
  fire.stop()
  @has_failed = false
  @waiting_for_room = none
}

action fire(label: Label) {
  restart if running

  @last_asked = label
  if not @fired.has(label) {
    @has_failed = true
    result = await worker.run(() => firing.fire(label))
      else return toasts.show(words.kiln_failure, kind: :error, duration: 15s)
    @has_failed = false
    @fired[label] = result
  }

  play.choose(:kiln(@fired[label].draft))
}

// The page may open on a kiln bowl that was saved. Only firing it again gives its way, and shows
// that it's the bowl that its label gives.
task fire_what_was_saved {
  run while not fire.running and not @has_failed and way_of(play.bowl) is none

  if play.bowl.label() is some(label) { fire(label) }
}

// It's none for a kiln bowl that hasn't been fired since the page opened.
pub fn way_of(bowl: Bowl) -> List<Stroke>? {
  if bowl.label() is some(label) { @fired.get(label)?.way } else { ways.way_of(bowl) }
}
