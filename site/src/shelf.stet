// The shelf, which shows every bowl and is how one is chosen.
import browser
import ./bowls { Bowl, nine }
import ./collection { Piece }
import ./commands
import ./kiln_shelf { place_count }
import ./paint/camera { Camera, display_tilt }
import ./paint/drawing { wipe }
import ./paint/showpiece { Showing, paint_showpiece }
import ./play
import ./tries

pub view Shelf() {
  <nav class="ledge shelf" aria-label="Bowls">
    <h3>"Your shelf" <span>"{play.shelf.finished_count()} of {nine.size} finished"</span></h3>
    <ul>
      for bowl in nine key bowl.name() {
        <li><Place bowl={bowl} piece={play.shelf.piece_of(bowl)}/></li>
      }
    </ul>
  </nav>
}

pub view KilnShelf() {
  <nav class="ledge kiln-shelf" aria-label="Kiln bowls">
    <h3>"Kiln shelf" <span>"{kiln_shelf.bowls.size} of {place_count} places"</span></h3>
    if kiln_shelf.bowls.is_empty() { <p>"A new bowl joins this shelf with its first crack."</p> }
    <ul>
      for bowl in kiln_shelf.bowls key bowl.name() {
        <li><Place bowl={bowl} piece={kiln_shelf.piece_of(bowl)}/></li>
      }
      for _ in kiln_shelf.bowls.size..place_count {
        <li class="vacant" aria-hidden="true"></li>
      }
    </ul>
  </nav>
}

view Place(bowl: Bowl, piece: Piece?) {
  live cracks = tries.crack_count(bowl)
  live progress = if @cracks == 0 {
    ""
  } else {
    ", half finished with {@cracks.with_noun("crack", "cracks")}"
  }

  <button
    class="plain"
    class.finished={piece is not none}
    class.flawless={piece?.is_flawless() else false}
    aria-label="{bowl.title()}, {caption(bowl, piece)}{@progress}"
    aria-current={bowl == play.bowl}
    title="{bowl.title()}{@progress}"
    on.click={commands.go_to(bowl)}
  >
    <canvas
      width="160"
      height="160"
      key={piece}
      on.mount={paint_small(element, bowl, piece)}
    ></canvas>
    if @cracks > 0 { <span class="begun">"half finished"</span> }
    if bowl is :kiln(_) { <span class="name">{bowl.title()}</span> }
    <span class="caption">{caption(bowl, piece)}</span>
  </button>
}

fn caption(bowl: Bowl, piece: Piece?) -> Text {
  finished = piece else return "{bowl.design().flowers.size} flowers"
  if finished.is_flawless() { "flawless" } else { "{finished.crack_count()} cracks" }
}

fn paint_small(canvas: HTMLCanvasElement, bowl: Bowl, piece: Piece?) {
  pen = canvas.get_context("2d") else return
  wipe(pen)
  showing = Showing { camera: Camera { tilt: display_tilt }, boldness: 2.6 }
  paint_showpiece(pen, bowl, piece?.lines() else [], showing)
}
