// The bowls that the player asks the kiln for, on their way to the table.
import worker
import widgets/toasts
import ./bowls { Bowl }
import ./kiln/draft { Draft }
import ./kiln/firing { Fired }
import ./kiln/label { Label }
import ./kiln_shelf
import ./play
import ./rules/way { Stroke }
import ./ways
import ./words

// The latest order for the kiln, unless it has been called off.
var last_asked: Label? = none
pub live in_kiln: Label? = if fire.running { @last_asked } else { none }

// This is never saved, so nothing that's in the browser can change what a label gives.
var fired = Map<Label, Fired>()

live has_failed = not fire.running and @last_asked is some(label) and not @fired.has(label)

// This isn't fired until the player has given another bowl away.
pub var waiting_for_room: Label? = none
pub live is_pending = fire.running or @waiting_for_room is not none

pub fn request(label: Label) {
  cancel()
  if kiln_shelf.is_too_full_for(label) { @waiting_for_room = label } else { fire(label) }
}

pub fn make_room(unwanted: Draft) {
  label = @waiting_for_room.take() else return
  play.give_away(unwanted)
  fire(label)
}

pub fn cancel() {
  fire.stop()
  @last_asked = none
  @waiting_for_room = none
}

action fire(label: Label) {
  restart if running

  @last_asked = label
  if not @fired.has(label) {
    result = await worker.run(() => firing.fire(label))
      else return toasts.show(words.kiln_failure, kind: :error, duration: 15s)
    @fired[label] = result
  }

  play.choose(:kiln(@fired[label].draft))
}

// The page may open on a kiln bowl that was saved. Only firing it again gives its way, and shows
// that it's the bowl that its label gives. After a failure it waits, so as not to try for ever.
task fire_what_was_saved {
  run while not fire.running and not @has_failed and way_of(play.bowl) is none

  if play.bowl is :kiln(draft) { fire(draft.label) }
}

// It's none for a kiln bowl that hasn't been fired since the page opened.
pub fn way_of(bowl: Bowl) -> List<Stroke>? { ways.known_way(bowl, @fired) }
