// The shelf, which shows every bowl and is how one is chosen.
import browser
import widgets/dialog
import ./bowls { Bowl, nine }
import ./collection { Piece }
import ./commands
import ./dialogs
import ./kiln/draft { Draft }
import ./kiln/label { Label }
import ./kiln_shelf { place_count }
import ./paint/camera { Camera, display_tilt }
import ./paint/drawing { wipe }
import ./paint/showpiece { Showing, paint_showpiece }
import ./pieces
import ./play
import ./tries

pub view Shelf() {
  <nav class="ledge shelf" aria-label="Bowls">
    <h3>"Your shelf" <span>"{pieces.shown.finished_count()} of {nine.size} finished"</span></h3>
    <ul>
      for bowl in nine key bowl.name() {
        <li>
          <Place
            bowl={bowl}
            is_current={bowl == play.bowl}
            on.pick={commands.go_to(bowl.choice())}
          />
        </li>
      }
    </ul>
  </nav>
}

pub view KilnShelf() {
  <nav class="ledge kiln-shelf" aria-label="Kiln bowls" tabindex="-1">
    <h3>"Kiln shelf" <span>"{kiln_shelf.drafts.size} of {place_count} places"</span></h3>
    if kiln_shelf.drafts.is_empty() { <p>"A new bowl joins this shelf with its first crack."</p> }
    <ul>
      for draft in kiln_shelf.drafts key draft.label.name() {
        bowl = Bowl.kiln(draft)
        <li>
          <Place
            bowl={bowl}
            is_current={bowl == play.bowl}
            on.pick={commands.go_to(bowl.choice())}
          />
          <button
            class="link"
            aria-label="Give away {bowl.title()}"
            on.click={dialogs.ask_to_give_away(draft)}
          >
            "Give away"
          </button>
        </li>
      }
      for _ in kiln_shelf.drafts.size..place_count {
        <li class="vacant" aria-hidden="true"></li>
      }
    </ul>
  </nav>
}

// Picking a bowl and giving it away are two presses, so that a stray one costs nothing.
pub view RoomDialog(wanted: Label, on.give_away: Draft, on.close) {
  var picked: Draft? = none

  <dialog.AlertDialog
    class="ledge making-room"
    aria-label="Which to give away"
    on.close={on.close()}
  >
    <h2 tabindex="-1" autofocus>"Which will you give away?"</h2>
    <p>
      "The kiln shelf is full. To fire {wanted.title()}, pick a bowl to give away, with its piece and its cracks."
    </p>
    <ul>
      for draft in kiln_shelf.drafts key draft.label.name() {
        bowl = Bowl.kiln(draft)
        <li><Place bowl={bowl} is_current={@picked == draft} on.pick={@picked = draft}/></li>
      }
    </ul>
    <footer>
      <button on.click={on.close()}>"Cancel"</button>
      <button
        class="danger"
        disabled={@picked is none}
        on.click={on.give_away(@picked else return)}
      >
        if @picked is some(draft) { "Give away {draft.label.title()}" } else { "Give away" }
      </button>
    </footer>
  </dialog.AlertDialog>
}

view Place(bowl: Bowl, is_current: Bool, on.pick) {
  live piece = pieces.shown.piece_of(bowl)
  live cracks = tries.cracks_to_resume(bowl)
  live progress = if @cracks == 0 {
    ""
  } else {
    ", half finished with {@cracks.with_noun("crack", "cracks")}"
  }

  <button
    class="plain"
    class.finished={@piece is not none}
    class.flawless={@piece?.is_flawless() else false}
    aria-label="{bowl.title()}, {caption(bowl, @piece)}{@progress}"
    aria-current={is_current}
    title="{bowl.title()}{@progress}"
    on.click={on.pick()}
  >
    <canvas
      width="160"
      height="160"
      key={@piece}
      on.mount={paint_small(element, bowl, @piece)}
    ></canvas>
    if @cracks > 0 { <span class="begun">"half finished"</span> }
    if bowl is :kiln(_) { <span class="name">{bowl.title()}</span> }
    <span class="caption">{caption(bowl, @piece)}</span>
  </button>
}

fn caption(bowl: Bowl, piece: Piece?) -> Text {
  finished = piece else return "{bowl.design().flowers.size} flowers"
  if finished.is_flawless() { "flawless" } else { "{finished.crack_count()} cracks" }
}

fn paint_small(canvas: HTMLCanvasElement, bowl: Bowl, piece: Piece?) {
  pen = canvas.get_context("2d") else return
  wipe(pen)
  showing = Showing { camera: Camera { tilt: display_tilt }, boldness: 2.6 }
  paint_showpiece(pen, bowl, piece?.lines() else [], showing)
}
