import icons { Icon }
import site
import widgets/dialog
import widgets/toasts
import ./card { Card }
import ./commands
import ./dialogs
import ./double_click
import ./hand
import ./help { Help }
import ./kiln_dialog { KilnDialog }
import ./kiln_shelf
import ./orders
import ./pieces
import ./play
import ./rules/glaze { Glaze }
import ./rules/tip { Tip }
import ./shelf { KilnShelf, RoomDialog, Shelf }
import ./sound
import ./stage { Stage }

// Firing takes a third of the time as Wasm, and gives the same bowls.
const config = site.Config { wasm: ["site/src/kiln/firing"] }

// The glaze takes its caller's word for a crack's bearing, so only the tip may move a crack on.
claim never uses Glaze.advance except [Tip.creep]

// A bowl leaves the kiln shelf only when the player has been asked, in one of these two ways.
claim never uses kiln_shelf.remove except [play.give_away]
claim never uses pieces.give_away except [play.give_away]
claim never uses play.give_away except [dialogs.ask_to_give_away, dialogs.make_room]

with sound.Speaker = sound.WebAudio {}

view Page() {
  <main
    class="dark studio"
    on.keydown={
      hand.hold_key(event)
      commands.hear(event)
    }
    on.keyup={hand.release_key(event)}
    on.mousedown={double_click.hear(event)}
  >
    <header>
      <div>
        <h1>"Steer the Crack"</h1>
        <p>"Give every flower an island of its own."</p>
      </div>
      <button
        class="ghost icon"
        aria-label="Sound"
        title="Sound"
        aria-pressed={sound.is_on}
        on.click={commands.run(:toggle_sound)}
      >
        <Icon name={if sound.is_on { icons.volume_2 } else { icons.volume_x }}/>
      </button>
      <button
        class="ghost icon"
        aria-label="How to play"
        title="How to play"
        on.click={commands.run(:help)}
      >
        <Icon name={icons.circle_question_mark}/>
      </button>
    </header>
    <div class="stage" class.keyed={hand.is_using_keys} class.firing={orders.in_kiln is not none}>
      <Stage/>
    </div>
    <Card/>
    <Shelf/>
    <KilnShelf/>
    if dialogs.shows_help { <Help on.close={dialogs.close_help()}/> }
    if dialogs.shows_kiln {
      <KilnDialog on.fire={commands.go_to(:to_fire(value))} on.close={dialogs.close_kiln()}/>
    }
    if orders.waiting_for_room is some(wanted) {
      <RoomDialog
        wanted={wanted}
        on.give_away={dialogs.make_room(value)}
        on.close={orders.cancel()}
      />
    }
    <dialog.ConfirmDialog/>
    <toasts.ToastList/>
  </main>
}
